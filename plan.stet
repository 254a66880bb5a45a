// A decision tree that has been checked and priced. The claims on Plan are the package's promises.

part forecast, forecast_lemmas, journey, outline

import ./check { Flaw, branches_of }
import ./days { chances_add_as_days, costs_add_as_days, per_day, total_cost }
import ./fraction {
  Fraction, Ratio, is_less, product_keeps_value, ratio_product, same_value, sum_keeps_value,
}
import ./route_lemmas { routes_join }
import ./rules {
  agrees, are_independent, closes_no_sure_road, cost_of, dearest_cost, end_of, ending_of, far_end,
  has_a_chance, is_chance_of, is_in_doubt, is_safe, is_sure, is_well_formed, route_cost, route_of,
  seen_closed, seen_open, surrender_chance, times_of, total_chance, weighted_sum,
}
import ./tree { Branch, Ending, Look, Sighting, Tree }
import ./trip { Chance, Road, Trip, shown_name }

pub type Plan {
  // The plans from one request share their trip, since a map can be far larger than a plan.
  pub readonly trip: Frozen<Trip>,
  pub readonly tree: Tree,
  pub readonly branches: List<Branch>,
  pub readonly expected_cost: Fraction,
  pub readonly worst_case: Int,
}
  // Whichever roads are closed, the traveler sees a road before acting on it, drives no closed
  // road, and arrives or gives up.
  claim every closed: SpecSet<Int> {
    if closes_no_sure_road(@trip.roads, closed) { is_safe(@trip, @tree, @trip.start, closed) }
  }
  claim is_well_formed(@trip, @tree, @trip.start, [])

  // Each combination of closures belongs to exactly one branch, which says how it turns out.
  claim every closed: SpecSet<Int> {
    @branches.count(branch => agrees(branch.sightings, closed)) == 1
  }
  claim every closed: SpecSet<Int> {
    every branch in @branches {
      if agrees(branch.sightings, closed) {
        branch.cost == cost_of(@trip, @tree, closed) and branch.ending == ending_of(@tree, closed)
      }
    }
  }

  // The branches' chances add up to 1, and the expected cost is exactly their weighted sum.
  claim every branch in @branches { is_chance_of(@trip.roads, branch.sightings, branch.chance) }
  claim same_value(total_chance(@branches), Ratio { top: 1, bottom: 1 })
  claim same_value(@expected_cost.ratio(), weighted_sum(@branches))

  // No trip costs more than the worst case, and some trip that can happen costs just that.
  claim every closed: SpecSet<Int> { cost_of(@trip, @tree, closed) <= @worst_case }
  claim any closed: SpecSet<Int> {
    has_a_chance(@trip.roads, closed) and cost_of(@trip, @tree, closed) == @worst_case
  }

  // Both prices can be worked out from the tree alone, which lets a proof compare two plans.
  claim same_value(@expected_cost.ratio(), per_day(@trip.roads, total_cost(@trip, @tree, [])))
  claim @worst_case == dearest_cost(@trip, @tree)

internal spec fn Plan.is_no_worse_than(self, other: Plan) -> Bool {
  (mine, theirs) = (@expected_cost.ratio(), other.expected_cost.ratio())
  is_less(mine, theirs) or (same_value(mine, theirs) and @worst_case <= other.worst_case)
}

// Checks and prices any tree, such as one that was written by hand.
pub fn Plan.from_tree(take trip: Trip, take tree: Tree) -> Plan fails Flaw {
  claim succeeds == is_well_formed(trip, tree, trip.start, [])
  claim if succeeds {
    identical(result.trip.value, old trip) and identical(result.tree, old tree)
  }

  Plan.sharing(Frozen.of(trip), tree)
}

// The same, for a trip that other plans may share.
internal fn Plan.sharing(take trip: Frozen<Trip>, take tree: Tree) -> Plan fails Flaw {
  claim succeeds == is_well_formed(trip, tree, trip.start, [])
  claim if succeeds {
    identical(result.trip, old trip) and identical(result.tree, old tree)
  }

  branches = branches_of(trip, tree)
  proof chances_add_as_days(trip.roads, branches)
  proof costs_add_as_days(trip.roads, branches)

  expected_cost = expected_cost_of(branches)
  dearest = branches.max_by(branch => branch.cost) else panic("a tree has a leaf")
  worst_case = dearest.cost

  spec worst_day = day_with(trip.roads, dearest.sightings)
  prove has_a_chance(trip.roads, worst_day) and cost_of(trip, tree, worst_day) == worst_case
  Plan { trip, tree, branches, expected_cost, worst_case }
}

// Returns how likely it is that a traveler who follows the plan is told to give up.
pub fn Plan.chance_of_giving_up(self) -> Fraction {
  claim same_value(result.ratio(), surrender_chance(@branches))

  var total = Fraction.of(0)
  for at, branch in @branches {
    if branch.ending != :gave_up { continue }
    sum = total.add(branch.chance)

    spec chance = branch.chance.ratio()
    proof sum_keeps_value(
      sum.ratio(),
      total.ratio(),
      chance,
      surrender_chance(@branches[..at]),
      chance,
    )
    total = sum
  }

  total
}

// A combination of closures that gives these sightings.
spec fn day_with(roads: [Road], sightings: [Sighting]) -> SpecSet<Int> {
  claim if are_independent(roads, sightings) {
    has_a_chance(roads, result) and agrees(sightings, result)
  }

  closed = range_list(0, roads.size).filter(number => {
    roads[number].is_always_closed()
      or any sighting in sightings { sighting.road == number and sighting.is_closed }
  })

  prove every number in 0..roads.size { range_list(0, roads.size)[number] == number }
  prove every number in 0..roads.size {
    closed.has(number)
      == (roads[number].is_always_closed()
        or any sighting in sightings { sighting.road == number and sighting.is_closed })
  }

  SpecSet.of(closed)
}

fn expected_cost_of(branches: [Branch]) -> Fraction {
  claim same_value(result.ratio(), weighted_sum(branches))

  var total = Fraction.of(0)
  for at, branch in branches {
    // The total is reduced at each step and the claim's sum isn't, so only their values are equal.
    invariant same_value(total.ratio(), weighted_sum(branches[..at]))

    cost = Fraction.of(branch.cost)
    share = branch.chance.mul(cost)
    sum = total.add(share)

    spec chance = branch.chance.ratio()
    spec whole_cost = Ratio { top: branch.cost, bottom: 1 }
    spec earlier = weighted_sum(branches[..at])
    proof product_keeps_value(share.ratio(), chance, cost.ratio(), chance, whole_cost)
    proof sum_keeps_value(
      sum.ratio(),
      total.ratio(),
      share.ratio(),
      earlier,
      ratio_product(chance, whole_cost),
    )
    total = sum
  }

  total
}
