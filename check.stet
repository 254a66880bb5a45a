// Decides whether a tree is safe to follow, whoever made it, and lists its branches.

import ./days { branch_total, days_with, look_splits_days, total_cost }
import ./fraction { Fraction, Ratio, product_keeps_value }
import ./rules {
  agrees, are_independent, chance_of, closes_no_sure_road, cost_of, dearest_cost, end_of, ending_of,
  is_chance_of, is_safe, is_sure, is_well_formed, route_cost,
}
import ./tree { Branch, Sighting, Tree }
import ./trip { Road, Trip, shown_name }

// Why a tree was refused. Each number is a road's.
pub type Flaw =
  | no_such_road(Int)
  | out_of_reach(Int)
  | may_be_closed(Int)
  | already_known(Int)
  | stops_short(Text)

pub Flaw is Shown {
  fn text(self) -> Text {
    match self {
      :no_such_road(road) => "there's no road {road}"
      :out_of_reach(road) => "road {road} can't be entered from where the traveler is"
      :may_be_closed(road) => "road {road} is driven though it may be closed"
      :already_known(road) => "road {road} is looked at though its state is known"
      :stops_short(place) =>
        "the traveler is said to arrive at {shown_name(place)}, which isn't the destination"
    }
  }
}

// Checks a tree, and returns its branches, with the open side of each look first.
internal fn branches_of(trip: Trip, tree: Tree) -> List<Branch> fails Flaw {
  branches_from(trip, tree, trip.start, [], Fraction.of(1), 0)
}

// Does that for the part of a tree that a traveler reaches at `start`, with the given chance,
// having seen what's in `seen` and paid `spent`.
fn branches_from(
  trip: Trip,
  tree: Tree,
  start: Str,
  seen: [Sighting],
  chance: Fraction,
  spent: Int,
) -> List<Branch> fails Flaw {
  proved require is_chance_of(trip.roads, seen, chance)
  claim succeeds == is_well_formed(trip, tree, start, seen)
  claim if succeeds {
    every closed: SpecSet<Int> {
      if closes_no_sure_road(trip.roads, closed) and agrees(seen, closed) {
        is_safe(trip, tree, start, closed)
      }
    }
  }

  claim if succeeds {
    every closed: SpecSet<Int> {
      result.count(branch => agrees(branch.sightings, closed)) == Int(agrees(seen, closed))
    }
  }

  claim if succeeds {
    every closed: SpecSet<Int> {
      every branch in result {
        if agrees(branch.sightings, closed) {
          agrees(seen, closed)
            and branch.cost == spent + cost_of(trip, tree, closed)
            and branch.ending == ending_of(tree, closed)
        }
      }
    }
  }

  claim if succeeds {
    every branch in result { is_chance_of(trip.roads, branch.sightings, branch.chance) }
  }

  claim if succeeds {
    result.sum(branch => days_with(trip.roads, branch.sightings)) == days_with(trip.roads, seen)
  }

  claim if succeeds {
    result.sum(branch => branch_total(trip.roads, branch))
      == spent * days_with(trip.roads, seen) + total_cost(trip, tree, seen)
  }

  claim if succeeds {
    (every branch in result { branch.cost <= spent + dearest_cost(trip, tree) })
      and any branch in result { branch.cost == spent + dearest_cost(trip, tree) }
  }

  (here, driven) = check_route(trip.roads, tree.route, start, seen)
  cost = spent + driven
  match tree.then {
    :arrive => {
      if here != trip.destination { fail Flaw.stops_short(here) }
      [Branch { sightings: seen, chance, cost, ending: :arrived }]
    }
    :give_up => [Branch { sightings: seen, chance, cost: cost + trip.penalty, ending: :gave_up }]
    :look(look) => {
      check_look(trip.roads, look.road, here, seen)
      proof look_splits_days(trip.roads, seen, look.road)

      open = Sighting { road: look.road, is_closed: false }
      open_chance = chance_with(trip.roads, seen, chance, open)
      if_open = branches_from(trip, look.if_open, here, seen + [open], open_chance, cost)

      shut = Sighting { road: look.road, is_closed: true }
      shut_chance = chance_with(trip.roads, seen, chance, shut)
      if_closed = branches_from(trip, look.if_closed, here, seen + [shut], shut_chance, cost)
      if_open + if_closed
    }
  }
}

fn check_look(roads: [Road], number: Int, here: Str, seen: [Sighting]) fails Flaw {
  road = roads.get(number) else fail Flaw.no_such_road(number)
  if road.leads_from(here) is none { fail Flaw.out_of_reach(number) }

  // One side of such a look could never happen, and would still count toward the worst case.
  if not road.is_uncertain() or seen.any(sighting => sighting.road == number) {
    fail Flaw.already_known(number)
  }
}

// Returns where the route ends, and what it costs.
fn check_route(roads: [Road], route: [Int], start: Str, seen: [Sighting]) -> (Str, Int) fails Flaw {
  claim succeeds
    == (end_of(roads, route, start) is not none
      and every number in route { is_sure(roads, number, seen) })
  claim if succeeds {
    end_of(roads, route, start) == result.0 and route_cost(roads, route) == result.1
  }

  var here = start, cost = 0
  for at, number in route {
    invariant end_of(roads, route[..at], start) == here

    road = roads.get(number) else fail Flaw.no_such_road(number)
    here = road.leads_from(here) else fail Flaw.out_of_reach(number)
    if not is_known_open(roads, number, seen) { fail Flaw.may_be_closed(number) }
    cost += road.cost
  }

  (here, cost)
}

fn is_known_open(roads: [Road], number: Int, seen: [Sighting]) -> Bool {
  roads[number].is_always_open() or seen.has(Sighting { road: number, is_closed: false })
}

// Given the chance of what has been seen, returns the chance of seeing `next` too.
fn chance_with(roads: [Road], seen: [Sighting], chance: Fraction, next: Sighting) -> Fraction {
  proved require is_chance_of(roads, seen, chance), are_independent(roads, seen + [next])
  claim is_chance_of(roads, seen + [next], result)

  closure = roads[next.road].closure
  times = if next.is_closed { closure.times } else { closure.out_of - closure.times }
  factor = Fraction.of(times, closure.out_of)
  product = chance.mul(factor)

  spec exact = Ratio { top: times, bottom: closure.out_of }
  proof product_keeps_value(
    product.ratio(),
    chance.ratio(),
    factor.ratio(),
    chance_of(roads, seen),
    exact,
  )
  product
}
