// A side road is on no route from the start to the destination that passes each place once.

import detours { Chance, Plan, Road, Tree, Trip, plan_within, trade_offs }
import system
import ./helpers/maps { gate_map, rambling_trip, road, to_the_lake }
import ./helpers/states { states_for_plan, states_for_trade_offs, states_within }
import ./helpers/trees { arrive, give_up, look, prices, try_the_pass }

fn town_behind_home() -> Trip {
  var roads: List<Road> = [
    road("Home", "Gate", 60_000),
    road("Gate", "Lake", 20_000, 5, 100),
    road("Home", "Lake", 200_000),
    road("Home", "0,0", 10_000),
  ]

  for x in 0..12 {
    for y in 0..12 {
      cost = u32(200 + (137 * x + 59 * y * y) % 400)
      times = if x < 11 and y == 5 * x % 12 { 3 } else { 0 }
      roads.push(road("{x},{y}", "{x + 1},{y}", cost, times, 10))
      roads.push(road("{x},{y}", "{x},{y + 1}", 800 - cost))
    }
  }

  to_the_lake(roads, 1_000_000)
}

fn city_behind_home(pass_count: Int) -> Trip {
  var roads: List<Road> = [
    road("Home", "Gate", 10),
    road("Gate", "Lake", 10, 1, 4),
    road("Home", "City", 100),
  ]

  for at in 0..pass_count {
    roads.push(road("City", "Foot {at}", 10))
    roads.push(road("Foot {at}", "Top {at}", 10, 1, 2))
  }

  to_the_lake(roads, 1000)
}

// The limited request comes first, so that a search which is too large fails and doesn't hang.
const limits: List<Size> = [100, system.no_limit]

test "a town with one way out costs nothing under a ceiling" {
  for limit in limits {
    for ceiling in [300_000, 220_000] {
      plan = plan_within(town_behind_home(), ceiling, limit)
      expect plan.tree == arrive([2]) and prices(plan) == "(200000, 200000)"
    }

    expect trade_offs(town_behind_home(), limit).map(prices)
      == ["(200000, 200000)", "(320000, 92000)"]
  }
}

test "passes that lead nowhere cost nothing" {
  trip = city_behind_home(each(13, 1000))
  for limit in limits {
    plan = detours.plan(trip, limit)
    expect plan.tree == look([0], 1, arrive([1]), give_up()) and prices(plan) == "(1010, 535/2)"

    safest = plan_within(trip, 1000, limit)
    expect safest.tree == give_up() and prices(safest) == "(1000, 1000)"
    expect trade_offs(trip, limit).map(choice => choice.tree) == [safest.tree, plan.tree]
  }
}

test "dead ends at the start cost nothing" {
  var trip = gate_map()
  for at in 0..22 { trip.roads.push(road("Home", "End {at}", 1, 1, 2)) }

  for limit in limits {
    plan = detours.plan(trip, limit)
    expect plan.tree == look([0], 1, arrive([1]), arrive([0, 2])) and prices(plan) == "(70, 65/2)"
    expect trade_offs(trip, limit).map(prices) == ["(50, 50)", "(70, 65/2)"]
  }
}

// The gate map, and 22 other ways to the lake, each of whose second road is always closed.
fn shut_ways_to_the_lake() -> Trip {
  var trip = gate_map()
  for at in 0..22 {
    trip.roads.push(road("Home", "End {at}", 1, 1, 2))
    trip.roads.push(road("End {at}", "Lake", 1, 1, 1))
  }

  trip
}

test "a road that's always closed can leave others as side roads" {
  trip = shut_ways_to_the_lake()
  plan = detours.plan(trip, max_states: 4)
  expect plan.tree == try_the_pass() and prices(plan) == "(70, 65/2)"
  expect plan_within(trip, 60, max_states: 100).tree == arrive([2])
  expect trade_offs(trip, max_states: 100).map(prices) == ["(50, 50)", "(70, 65/2)"]
}

test "a side road is searched again once an update has opened the way on from it" {
  plan = detours.plan(shut_ways_to_the_lake(), max_states: 4)
  updated = plan.with_forecast(4, Chance.percent(0))
  expect updated.tree == plan.tree and prices(updated) == prices(plan)

  fresh = detours.plan(updated.trip)
  expect fresh.tree == look([], 3, arrive([3, 4]), try_the_pass()) and prices(fresh) == "(70, 69/4)"
}

test "a pass isn't a side road if the trip starts beyond it" {
  plan = detours.plan(Trip { ..city_behind_home(2), start: "Top 1" })
  expect plan.tree.route.is_empty() and plan.tree.then is :look(first) and first.road == 6
  expect prices(plan) == "(1130, 2775/4)"
}

test "a pass isn't a side road if a one-way road leads on from it" {
  var trip = city_behind_home(2)
  trip.roads.push(Road { ..road("Top 0", "Lake", 10), is_one_way: true })

  plan = detours.plan(trip)
  expect plan.tree == look([0], 1, arrive([1]), look([0, 2, 3], 4, arrive([4, 7]), give_up()))
  expect prices(plan) == "(1130, 175)"
  expect trade_offs(trip).map(prices) == ["(1000, 1000)", "(1010, 535/2)", "(1130, 175)"]
}

test "a side road can be reported closed, updated, or driven in a hand-written plan" {
  trip = city_behind_home(2)
  plan = detours.plan(trip)
  journey = plan.follow(Set.of([4]))
  expect journey.route == [0, 1] and journey.cost == 20

  updated = plan.with_forecast(4, Chance.percent(100))
  expect updated.tree == plan.tree and prices(updated) == prices(plan)

  by_hand = look([2, 3], 4, Tree { route: [4], then: :give_up }, give_up())
  expect prices(Plan.from_tree(trip, by_hand)) == "(1120, 1115)"
}

// Adds the roads of each route that begins with `route` and passes no place twice, as if all roads
// were open and two-way. `places` has those that it has passed.
fn add_through_roads(trip: Trip, places: [Text], route: [Int], edit found: Set<Int>) {
  here = places[places.size - 1]
  if here == trip.destination {
    found.extend(route)
    return
  }

  for number, next in trip.roads {
    two_way = Road { ..next, is_one_way: false }
    beyond: Text = two_way.leads_from(here) else continue
    if places.has(beyond) { continue }
    add_through_roads(trip, places + [beyond], route + [number], edit found)
  }
}

// The same trip, with each side road shut for good. They stay so that its places are still known.
fn without_side_roads(take trip: Trip) -> Trip {
  var through = Set<Int>()
  add_through_roads(trip, [trip.start], [], edit through)
  for number in 0..trip.roads.size {
    if not through.has(number) { trip.roads[number].closure = Chance.percent(100) }
  }

  trip
}

fn expect_side_roads_are_free(trip: Trip) {
  bare = without_side_roads(trip)
  expect states_for_plan(trip) == states_for_plan(bare)
  expect states_for_trade_offs(trip) == states_for_trade_offs(bare)

  plans = trade_offs(bare)
  expect trade_offs(trip).map(prices) == plans.map(prices)
  for plan in plans {
    expect states_within(trip, plan.worst_case) == states_within(bare, plan.worst_case)
  }
}

test "side roads change no request's prices or states" {
  set_time_limit(120s)
  dearest = each(3, 50)
  for seed in 0..500 { expect_side_roads_are_free(rambling_trip(seed, dearest)) }
}

test "side roads change no request's prices or states, on a map from any seed" (seed: u32) {
  set_time_limit(120s)
  expect_side_roads_are_free(rambling_trip(seed, 20))
}
