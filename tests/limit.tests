// No claim says when a request may fail with TooManyStates, so these tests do.

import detours { Plan, Road, TooManyStates, Trip }
import ./helpers/maps { eight_stages, random_trip }

// A state is a place, and for each uncertain road, whether it's unseen, open or closed.
fn possible_states(trip: Trip) -> Size {
  places = Set.of(trip.roads.flat_map(road => [road.from, road.to]))
  places.size * 3.pow(trip.roads.count(road => road.closure.times > 0))
}

test "a limit is reported if it's too low, and otherwise changes nothing" (seed: u32) {
  trip = random_trip(seed, 20, 5)
  best = detours.plan(trip)

  var limit: Size = 0
  loop {
    plan = detours.plan(trip, limit) catch TooManyStates(refusal) {
      expect refusal.max_states == limit and limit < possible_states(trip)
      limit += 1
      continue
    }

    // Each branch has its own state, so the limit also bounds the size of the tree.
    expect plan.tree == best.tree and plan.branches.size <= limit
    expect detours.plan(trip, limit + 1).tree == best.tree
    return
  }
}

// Returns the lowest limit that a request succeeds with. Each lower one has to be reported, and
// this one and the next have to give the trees that no limit does.
fn states_needed(request: fn(Size) -> List<Plan> fails TooManyStates) -> Size {
  trees = request(Size.largest()).map(plan => plan.tree)

  var limit: Size = 0
  loop {
    plans = request(limit) catch refusal {
      expect refusal.max_states == limit
      limit += 1
      continue
    }

    expect plans.map(plan => plan.tree) == trees
    expect request(limit + 1).map(plan => plan.tree) == trees

    // The limit bounds the size of all the trees together.
    expect plans.sum(plan => plan.branches.size) <= limit
    return limit
  }
}

pub fn states_for_plan(trip: Trip) -> Size {
  states_needed(limit => [detours.plan(trip, limit) catch detours.UnknownPlace(e) { panic("{e}") }])
}

pub fn states_within(trip: Trip, ceiling: Int) -> Size {
  states_needed(limit => [
    detours.plan_within(trip, ceiling, limit) catch e {
      match e {
        TooManyStates(refusal) => fail refusal
        else => panic("{e}")
      }
    },
  ])
}

pub fn states_for_trade_offs(trip: Trip) -> Size {
  states_needed(limit => detours.trade_offs(trip, limit) catch detours.UnknownPlace(e) {
    panic("{e}")
  })
}

test "a ceiling takes more states than none, just when it changes the plan" (seed: u32) {
  set_time_limit(120s)
  trip = random_trip(seed, 20, 5)
  plans = detours.trade_offs(trip)
  unlimited = states_for_plan(trip)

  expect states_within(trip, Int.max_value()) == unlimited
  for at, plan in plans {
    needed = states_within(trip, plan.worst_case)
    expect if at == plans.size - 1 { needed == unlimited } else { needed > unlimited }
  }
}

test "one limit covers all the trade-offs" (seed: u32) {
  set_time_limit(120s)
  trip = random_trip(seed, 20, 5)
  plans = detours.trade_offs(trip)
  (needed, unlimited) = (states_for_trade_offs(trip), states_for_plan(trip))

  // Each further plan takes a state to find, and has a branch.
  expect needed >= unlimited + 2 * (plans.size - 1)
  if plans.size == 1 { expect needed == unlimited }
}

test "larger costs take no more states" (seed: u32) {
  set_time_limit(120s)
  trip = random_trip(seed, 20, 5)
  roads = trip.roads.map(road => Road { ..road, cost: road.cost * 1_000_000 })
  scaled = Trip { ..trip, roads, penalty: trip.penalty * 1_000_000 }

  expect states_for_trade_offs(scaled) == states_for_trade_offs(trip)
  for plan in detours.trade_offs(trip) {
    expect states_within(scaled, plan.worst_case * 1_000_000)
      == states_within(trip, plan.worst_case)
  }
}

// Its search takes about 6,000 states, and its plans have about 24,000 branches between them.
test "trade-offs that are far larger than their search are refused" {
  expect detours.trade_offs(eight_stages(), max_states: 20_000) fails TooManyStates {
    max_states: 20_000,
  }
}
