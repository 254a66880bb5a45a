// `max_states` only limits the search, so the work before it has to stay small by itself.

import detours { Chance, Road, Trip }
import random
import tasks
import ./helpers/maps { eight_stages, gate_map }
import ./helpers/trees { prices }

// Returns the trip's worst case. The test fails if planning it takes more memory than this.
fn worst_case_within(trip: Trip, memory: Int) -> Int {
  tasks.isolated(
    limits: tasks.Limits { memory },
    () => detours.plan(trip, max_states: 1).worst_case,
  )
}

fn highway(length: Int) -> List<Road> {
  List.filled_by(length, at => Road { from: "{at}", to: "{at + 1}", cost: 1 })
}

// Adds a lane from the highway to a farm, whose own road is uncertain. A track that's too dear to
// drive leads on to the destination, so that these aren't side roads.
fn add_farm(edit trip: Trip, at: Int) {
  (lane, farm) = ("Lane {trip.roads.size}", "Farm {trip.roads.size}")
  trip.roads.push(Road { from: "{at}", to: lane, cost: 1 })
  trip.roads.push(Road { from: lane, to: farm, cost: 1, closure: Chance.percent(50) })
  trip.roads.push(Road { from: farm, to: trip.destination, cost: 5000, is_one_way: true })
}

test "a highway isn't stored again for each pair of farms at its two ends" {
  var trip = Trip {
    roads: highway(1000),
    start: "Lane 1000",
    destination: "Lane 1003",
    penalty: 5000,
  }

  for farm in 0..120 { add_farm(edit trip, farm % 2 * 1000) }

  expect worst_case_within(trip, 16 << 20) == 1002
}

// The highway has some bypasses, and farms anywhere along it. The trip needs only one state.
test "memory grows no faster than the uncertain roads times all the roads" (seed: u32) {
  set_time_limit(120s)
  var rng = random.new(seed)
  (length, farm_count) = (1 + rng.below(1000), rng.below(120))
  var roads = highway(length)
  for _ in 0..rng.below(4) {
    roads.push(Road { from: "{rng.below(length)}", to: "{rng.below(length)}", cost: u32(length) })
  }

  var trip = Trip { roads, start: "0", destination: "{length}", penalty: 5000 }
  for _ in 0..farm_count { add_farm(edit trip, rng.below(length + 1)) }

  memory = (1 << 20) + 100 * farm_count * trip.roads.count(road => not road.is_one_way)
  expect worst_case_within(trip, memory) == length
}

// The region's roads join any of its places, and its only way out is through Home.
test "side roads take memory in step with their number, however many are uncertain" (seed: u32) {
  set_time_limit(120s)
  var rng = random.new(seed), trip = gate_map()
  (place_count, uncertain_percent) = (1 + rng.below(1000), rng.below(101))
  trip.roads.push(Road { from: "Home", to: "0", cost: 1 })
  for _ in 0..rng.below(3000) {
    (from, to) = ("{rng.below(place_count)}", "{rng.below(place_count)}")
    closure = Chance.percent(if rng.below(100) < uncertain_percent { 50 } else { 0 })
    trip.roads.push(Road { from, to, cost: 1, closure })
  }

  limits = tasks.Limits { memory: (1 << 20) + 1000 * trip.roads.size }
  expect tasks.isolated(limits, () => detours.trade_offs(trip, max_states: 100).size) == 2
}

test "200,000 unused roads aren't stored again for each of 175 trade-offs" {
  set_time_limit(120s)
  var trip = eight_stages()
  for at in 0..200_000 {
    trip.roads.push(Road { from: "far {at}", to: "far {at + 1}", cost: 7 })
  }

  found = tasks.isolated(limits: tasks.Limits { memory: 300_000_000 }, () => {
    detours.trade_offs(trip).map(plan => (prices(plan), plan.trip.roads.size))
  })

  expect found.size == 175 and found.all(((_, road_count)) => road_count == 200_024)
  expect found[0].0 == "(12750, 12750)" and found[174].0 == "(17850, 16575/2)"
}

// The extra roads are too dear to drive. They may be cut off, a dead end or another way through,
// and the map's bulk may be in their number or in their names.
test "a request pays for the map about once, however many plans it returns" (seed: u32) {
  set_time_limit(120s)
  var rng = random.new(seed), trip = eight_stages()
  stage_count = 1 + rng.below(5)
  trip.destination = "{stage_count}"

  (length, name) = (1 + rng.below(2000), "x".repeat(rng.below(500)))
  var here: Text = if rng.below(3) == 0 { "Island" } else { trip.start }
  for at in 1..=length {
    next: Text = if at == length and rng.below(2) == 0 { trip.destination } else { "{name} {at}" }
    trip.roads.push(Road { from: here, to: next, cost: 1_000_000 })
    here = next
  }

  map_size = trip.roads.sum(road => 100 + road.from.size + road.to.size)
  are_whole = tasks.isolated(limits: tasks.Limits { memory: (2 << 20) + 4 * map_size }, () => {
    detours.trade_offs(trip).all(plan => plan.trip.roads == trip.roads)
  })

  expect are_whole
}
