// Measures how many states a request takes, by trying each limit in turn.

import detours { Plan, TooManyStates, Trip }

// Returns the lowest limit that a request succeeds with. Each lower one has to be reported, and
// this one and the next have to give the trees that no limit does.
fn states_needed(request: fn(Size) -> List<Plan> fails TooManyStates) -> Size {
  trees = request(Size.largest()).map(plan => plan.tree)

  var limit: Size = 0
  loop {
    plans = request(limit) catch refusal {
      expect refusal.max_states == limit
      limit += 1
      continue
    }

    expect plans.map(plan => plan.tree) == trees
    expect request(limit + 1).map(plan => plan.tree) == trees

    // The limit bounds the size of all the trees together.
    expect plans.sum(plan => plan.branches.size) <= limit
    return limit
  }
}

pub fn states_for_plan(trip: Trip) -> Size {
  states_needed(limit => [detours.plan(trip, limit) catch detours.UnknownPlace(e) { panic("{e}") }])
}

pub fn states_within(trip: Trip, ceiling: Int) -> Size {
  states_needed(limit => [
    detours.plan_within(trip, ceiling, limit) catch e {
      match e {
        TooManyStates(refusal) => fail refusal
        else => panic("{e}")
      }
    },
  ])
}

pub fn states_for_trade_offs(trip: Trip) -> Size {
  states_needed(limit => detours.trade_offs(trip, limit) catch detours.UnknownPlace(e) {
    panic("{e}")
  })
}
