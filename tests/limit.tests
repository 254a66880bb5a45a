// No claim says when `plan` may fail with TooManyStates, so these tests do.

import detours { TooManyStates, Trip }
import ./trips { random_trip }

// A state is a place, and for each uncertain road, whether it's unseen, open or closed.
fn possible_states(trip: Trip) -> Size {
  places = Set.of(trip.roads.flat_map(road => [road.from, road.to]))
  places.size * 3.pow(trip.roads.count(road => road.closure.times > 0))
}

test "a limit is reported if it's too low, and otherwise changes nothing" (seed: u32) {
  trip = random_trip(seed, 20, 5)
  best = detours.plan(trip)

  var limit: Size = 0
  loop {
    plan = detours.plan(trip, limit) catch TooManyStates(refusal) {
      expect refusal.max_states == limit and limit < possible_states(trip)
      limit += 1
      continue
    }

    // Each branch has its own state, so the limit also bounds the size of the tree.
    expect plan.tree == best.tree and plan.branches.size <= limit
    expect detours.plan(trip, limit + 1).tree == best.tree
    return
  }
}
