// No claim says when a request may fail with TooManyStates, so these tests do.

import detours { Road, TooManyStates, Trip }
import ./helpers/maps { eight_stages, random_trip }
import ./helpers/states { states_for_plan, states_for_trade_offs, states_within }

// A state is a place, and for each uncertain road, whether it's unseen, open or closed.
fn possible_states(trip: Trip) -> Size {
  places = Set.of(trip.roads.flat_map(road => [road.from, road.to]))
  places.size * 3.pow(trip.roads.count(road => road.closure.times > 0))
}

// `states_for_plan` checks each refusal, and the trees that a high enough limit gives.
test "a limit is reported if it's too low, and otherwise changes nothing" (seed: u32) {
  trip = random_trip(seed, 20, 5)
  expect states_for_plan(trip) <= possible_states(trip)
}

test "a ceiling takes more states than none, just when it changes the plan" (seed: u32) {
  set_time_limit(120s)
  trip = random_trip(seed, 20, 5)
  plans = detours.trade_offs(trip)
  unlimited = states_for_plan(trip)

  expect states_within(trip, Int.max_value()) == unlimited
  for at, plan in plans {
    needed = states_within(trip, plan.worst_case)
    expect if at == plans.size - 1 { needed == unlimited } else { needed > unlimited }
  }
}

test "one limit covers all the trade-offs" (seed: u32) {
  set_time_limit(120s)
  trip = random_trip(seed, 20, 5)
  plans = detours.trade_offs(trip)
  (needed, unlimited) = (states_for_trade_offs(trip), states_for_plan(trip))

  // Each further plan takes a state to find, and has a branch.
  expect needed >= unlimited + 2 * (plans.size - 1)
  if plans.size == 1 { expect needed == unlimited }
}

test "larger costs take no more states" (seed: u32) {
  set_time_limit(120s)
  trip = random_trip(seed, 20, 5)
  roads = trip.roads.map(road => Road { ..road, cost: road.cost * 1_000_000 })
  scaled = Trip { ..trip, roads, penalty: trip.penalty * 1_000_000 }

  expect states_for_trade_offs(scaled) == states_for_trade_offs(trip)
  for plan in detours.trade_offs(trip) {
    expect states_within(scaled, plan.worst_case * 1_000_000)
      == states_within(trip, plan.worst_case)
  }
}

// Its search takes about 6,000 states, and its plans have about 24,000 branches between them.
test "trade-offs that are far larger than their search are refused" {
  expect detours.trade_offs(eight_stages(), max_states: 20_000) fails TooManyStates {
    max_states: 20_000,
  }
}
