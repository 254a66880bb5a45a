// A search's plan never comes back to a place without a look in between.

import detours { Chance, Plan, Road, Trip, plan_within, trade_offs }
import random
import ./helpers/maps { rambling_trip, random_trip, road, to_the_lake }
import ./helpers/searched { expect_direct_drives_and_settled_ties }
import ./helpers/trees { arrive, give_up, look, prices }

fn free_road_to_farm(take beyond: Road) -> Trip {
  to_the_lake(
    [road("Home", "Farm", 0), beyond, road("Home", "Gate", 10), road("Gate", "Lake", 10, 1, 2)],
    100,
  )
}

test "a free road isn't driven out and straight back, so it can be given a forecast" {
  trip = free_road_to_farm(each(road("Farm", "Barn", 0, 1, 2), road("Farm", "Lake", 500, 1, 2)))
  for plan in [detours.plan(trip), plan_within(trip, 110)] {
    expect plan.tree == look([2], 3, arrive([3]), give_up()) and prices(plan) == "(110, 65)"

    updated = plan.with_forecast(0, Chance.percent(50))
    expect updated.tree == plan.tree and prices(updated) == "(110, 65)"
  }
}

test "a hand-written plan keeps such a drive, and so does its update" {
  tree = look([0, 0, 2], 3, arrive([3]), give_up())
  plan = Plan.from_tree(free_road_to_farm(road("Farm", "Barn", 0, 1, 2)), tree)
  expect plan.tree == tree

  updated = plan.with_forecast(3, Chance.percent(25))
  expect updated.tree == tree and prices(updated) == "(110, 85/2)"
}

test "a free road is driven out and back for a look that matters" {
  plan = detours.plan(free_road_to_farm(road("Farm", "Lake", 50, 1, 2)))
  if_open = look([0, 2], 3, arrive([3]), arrive([2, 0, 1]))
  expect plan.tree == look([0], 1, if_open, look([0, 2], 3, arrive([3]), give_up()))
  expect plan.branches.size == 4 and prices(plan) == "(110, 55)"
}

// Makes about half of the roads free, and tries every kind of search.
fn expect_no_needless_drives(take trip: Trip, seed: Int) {
  var rng = random.new(u64(seed) + 2)
  for edit any_road in trip.roads {
    if rng.below(2) == 0 { any_road.cost = 0 }
  }

  expect_direct_drives_and_settled_ties(detours.plan(trip))
  for plan in trade_offs(trip) {
    expect_direct_drives_and_settled_ties(plan)
    expect_direct_drives_and_settled_ties(plan_within(trip, plan.worst_case))
  }
}

test "no search's drive visits a place twice, however many roads are free" {
  set_time_limit(120s)
  for seed in 0..500 {
    expect_no_needless_drives(rambling_trip(seed, 20), seed)
    expect_no_needless_drives(random_trip(seed, 20, 7), seed)
  }
}
