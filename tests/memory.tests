// `max_states` only limits the search, so the work before it has to stay small by itself.

import detours { Chance, Road, Trip }
import tasks

// Returns the trip's worst case. The test fails if planning it takes more memory than this.
fn worst_case_within(trip: Trip, memory: Int) -> Int {
  tasks.isolated(
    limits: tasks.Limits { memory },
    () => detours.plan(trip, max_states: 1).worst_case,
  )
}

fn highway(length: Int) -> List<Road> {
  List.filled_by(length, at => Road { from: "{at}", to: "{at + 1}", cost: 1 })
}

// Adds a lane from the highway to a farm, whose own road is uncertain.
fn add_farm(edit roads: List<Road>, at: Int) {
  (lane, farm) = ("Lane {roads.size}", "Farm {roads.size}")
  roads.push(Road { from: "{at}", to: lane, cost: 1 })
  roads.push(Road { from: lane, to: farm, cost: 1, closure: Chance.percent(50) })
}

test "a highway isn't stored again for each pair of farms at its two ends" {
  var roads = highway(1000)
  for farm in 0..120 { add_farm(edit roads, farm % 2 * 1000) }

  trip = Trip { roads, start: "Lane 1000", destination: "Lane 1002", penalty: 5000 }
  expect worst_case_within(trip, 16 << 20) == 1002
}
