// Plans a trip over roads that may turn out to be closed.

pub module

import system
import ./check
import ./fraction { is_less }
import ./plan as plans
import ./rules { cost_of, has_direct_drives }
import ./search as searches { Found, Search }
import ./tree
import ./trip as trips

pub type Chance = trips.Chance
pub type Road = trips.Road
pub type Penalty = trips.Penalty
pub type Trip = trips.Trip

pub type Plan = plans.Plan
pub type Tree = tree.Tree
pub type Next = tree.Next
pub type Look = tree.Look
pub type Sighting = tree.Sighting
pub type Ending = tree.Ending
pub type Branch = tree.Branch
pub type Flaw = check.Flaw
pub type Fraction = fraction.Fraction

pub type Journey = plans.Journey
pub type ImpossibleClosure = plans.ImpossibleClosure
pub type UnknownRoad = plans.UnknownRoad
pub type DrivenWithoutLooking = plans.DrivenWithoutLooking
pub type TooManyStates = searches.TooManyStates

// No road begins or ends at the trip's start or destination. That's most likely a misspelled name,
// which a plan to give up would hide.
pub data UnknownPlace { name: Text }

UnknownPlace is Shown {
  fn text(self) -> Text { "no road begins or ends at {trips.shown_name(@name)}" }
}

// Every plan for the trip can cost more than the ceiling.
pub data CeilingTooLow { ceiling: Int, lowest_worst_case: Int }

CeilingTooLow is Shown {
  fn text(self) -> Text {
    "no plan is within the ceiling of {@ceiling}, since the lowest worst case is {@lowest_worst_case}"
  }
}

// Returns the plan with the lowest expected cost, and of those, one with the lowest worst case.
//
// Each uncertain road can triple the search's time and memory, unless it's a side road, which no
// route to the destination can use without passing a place twice. If the trip comes from someone
// else, set `max_states`, where a state is a place together with what has been seen. Limit its
// number of roads and of uncertain roads too, since those decide what each state costs.
pub fn plan(take trip: Trip, max_states: Size = system.no_limit) -> Plan
    fails UnknownPlace | TooManyStates {
  claim (fails UnknownPlace) == has_unknown_place(trip)
  claim if succeeds { identical(result.trip.value, old trip) }

  // No other plan for the trip is expected to cost less, or the same with a lower worst case.
  claim if succeeds {
    every other: Plan {
      if identical(other.trip.value, result.trip.value) { result.is_no_worse_than(other) }
    }
  }

  // The traveler never comes back to a place without a look in between.
  claim if succeeds { has_direct_drives(result.trip.roads, result.tree) }

  require_places(trip)
  var search = Search(trip, max_states)
  found = search.best_tree(trip, none)
  checked(Frozen.of(trip), found)
}

// Of the plans that never cost more than the ceiling, returns the one with the lowest expected
// cost, and of those, one with the lowest worst case. If `plan` gives such a plan, this gives the
// same.
//
// `max_states` covers the whole call. A state counts again each time that it's tried with less of
// the ceiling left than its best plan needs.
pub fn plan_within(take trip: Trip, ceiling: Int, max_states: Size = system.no_limit) -> Plan
    fails UnknownPlace | CeilingTooLow | TooManyStates {
  claim (fails UnknownPlace) == has_unknown_place(trip)
  claim if succeeds {
    identical(result.trip.value, old trip) and is_best_within(result, ceiling)
  }

  claim if succeeds { has_direct_drives(result.trip.roads, result.tree) }

  // Whichever roads are closed, the traveler pays no more than the ceiling.
  claim if succeeds {
    every closed: SpecSet<Int> { cost_of(result.trip, result.tree, closed) <= ceiling }
  }

  // The ceiling is refused just when no plan is within it, whatever `max_states` is.
  claim (fails CeilingTooLow)
    == (not has_unknown_place(trip) and is_below_every_plan(trip, ceiling))
  claim if fails CeilingTooLow(refusal) {
    refusal.ceiling == ceiling
      and is_below_every_plan(trip, refusal.lowest_worst_case - 1)
      and not is_below_every_plan(trip, refusal.lowest_worst_case)
  }

  require_places(trip)
  var search = Search(trip, max_states)
  shared_trip = Frozen.of(trip)
  lowest_worst_case = checked(shared_trip, search.safest_tree(shared_trip)).worst_case
  if ceiling < lowest_worst_case { fail CeilingTooLow { ceiling, lowest_worst_case } }

  best_within(edit search, shared_trip, ceiling)
}

// Returns the plans that some ceiling makes the best, from the lowest worst case to the plan with
// no ceiling. Each has a higher worst case and a lower expected cost than the one before.
//
// `max_states` covers the whole call. States count as they do in `plan_within`, and so does each
// branch of every plan but the last, since the plans can be far larger than the search.
pub fn trade_offs(trip: Trip, max_states: Size = system.no_limit) -> List<Plan>
    fails UnknownPlace | TooManyStates {
  claim (fails UnknownPlace) == has_unknown_place(trip)
  claim if succeeds {
    every plan in result {
      identical(plan.trip.value, trip) and has_direct_drives(trip.roads, plan.tree)
    }
  }

  claim if succeeds {
    result.size > 0 and is_below_every_plan(trip, result[0].worst_case - 1)
  }

  claim if succeeds {
    every at in 1..result.size { is_traded_for(result[at - 1], result[at]) }
  }

  // None is missing: under any ceiling, the last one that's within it is as good as any plan.
  claim if succeeds {
    every ceiling: Int {
      every at, plan in result {
        if plan.worst_case <= ceiling
            and (at == result.size - 1 or ceiling < result[at + 1].worst_case) {
          is_best_within(plan, ceiling)
        }
      }
    }
  }

  require_places(trip)
  var search = Search(trip, max_states)
  shared_trip = Frozen.of(trip)
  lowest_worst_case = checked(shared_trip, search.safest_tree(shared_trip)).worst_case

  var plans: List<Plan> = [checked(shared_trip, search.best_tree(trip, none))]
  while plans[plans.size - 1].worst_case > lowest_worst_case {
    // Each plan is the best of those that are safer than the one before, so none lies between them.
    invariant every plan in plans {
      identical(plan.trip.value, trip) and has_direct_drives(trip.roads, plan.tree)
    }

    invariant is_best_within(plans[0], Int.max_value())
    invariant every at in 1..plans.size {
      is_best_within(plans[at], plans[at - 1].worst_case - 1)
        and is_traded_for(plans[at], plans[at - 1])
    }

    safer = best_within(edit search, shared_trip, plans[plans.size - 1].worst_case - 1)
    search.count_states(safer.branches.size)
    plans.push(safer)
  }

  plans.reverse()
  plans
}

fn best_within(edit search: Search, take trip: Frozen<Trip>, ceiling: Int) -> Plan
    fails TooManyStates {
  proved require search.is_for(trip)
  claim search.is_for(trip)
  claim if succeeds {
    identical(result.trip, old trip) and is_best_within(result, ceiling)
  }

  claim if succeeds { has_direct_drives(result.trip.roads, result.tree) }

  found = search.best_tree(trip, ceiling)
  if found.worst_case > ceiling { panic("the search went over the ceiling") }
  checked(trip, found)
}

// Writing out the search's tree isn't proved, so this checks that it's safe and costs what it
// should.
fn checked(take trip: Frozen<Trip>, take found: Found) -> Plan {
  plan = Plan.sharing(trip, take found.tree) catch flaw {
    panic("the search made an unsafe tree: {flaw}")
  }

  if plan.expected_cost != found.expected_cost or plan.worst_case != found.worst_case {
    panic("the search's tree doesn't cost what the search worked out")
  }

  plan
}

// The plan is within the ceiling, and no other plan for its trip that's within it is better.
spec fn is_best_within(plan: Plan, ceiling: Int) -> Bool {
  plan.worst_case <= ceiling and every other: Plan {
    if identical(other.trip.value, plan.trip.value) and other.worst_case <= ceiling {
      plan.is_no_worse_than(other)
    }
  }
}

// The first plan has the lower worst case, and the second has the lower expected cost.
spec fn is_traded_for(safer: Plan, cheaper: Plan) -> Bool {
  safer.worst_case < cheaper.worst_case
    and is_less(cheaper.expected_cost.ratio(), safer.expected_cost.ratio())
}

// No plan for the trip is within the ceiling.
spec fn is_below_every_plan(trip: Trip, ceiling: Int) -> Bool {
  every other: Plan {
    if identical(other.trip.value, trip) { ceiling < other.worst_case }
  }
}

spec fn has_unknown_place(trip: Trip) -> Bool {
  trip.start != trip.destination
    and not (is_on_map(trip.roads, trip.start) and is_on_map(trip.roads, trip.destination))
}

spec fn is_on_map(roads: [Road], name: Str) -> Bool {
  any road in roads { road.from == name or road.to == name }
}

fn require_places(trip: Trip) fails UnknownPlace {
  if trip.start == trip.destination { return }
  require_place(trip.roads, trip.start)
  require_place(trip.roads, trip.destination)
}

fn require_place(roads: [Road], name: Str) fails UnknownPlace {
  if not roads.any(road => road.from == name or road.to == name) { fail UnknownPlace { name } }
}
