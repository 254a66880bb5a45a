// Answers that may surprise a user, each on a small map. The trees and prices that are expected
// here were worked out apart from the program.

import detours { CeilingTooLow, Fraction, Plan, Road, plan_within, trade_offs }
import ./helpers/maps { climb, gate_map, pass, road, to_the_lake, valley }
import ./helpers/trees { arrive, give_up, look, prices }

test "with no turning back, the gate is tried only while giving up there is cheap enough" {
  var trip = gate_map(penalty: 100)
  trip.roads[climb].is_one_way = true

  plan = detours.plan(trip)
  expect plan.tree == look([climb], pass, arrive([pass]), give_up())
  expect prices(plan) == "(110, 85/2)"
  expect trade_offs(trip).map(prices) == ["(50, 50)", "(110, 85/2)"]

  trip.penalty = 129
  expect prices(detours.plan(trip)) == "(139, 199/4)"

  // The expected costs tie, so the lower worst case wins.
  trip.penalty = 130
  expect detours.plan(trip).tree == arrive([valley])
  expect trade_offs(trip).map(choice => choice.tree) == [arrive([valley])]
}

test "a destination whose only road is shut, or only leads out, gets a plan to give up" {
  last_road = each(road("Gate", "Lake", 10, 1, 1), Road {
    ..road("Lake", "Gate", 10, 1, 2),
    is_one_way: true,
  })

  trip = to_the_lake([road("Home", "Gate", 10), last_road], 1000)

  plan = detours.plan(trip)
  expect plan.tree == give_up() and prices(plan) == "(1000, 1000)"
  expect trade_offs(trip).map(choice => choice.tree) == [give_up()]
  expect plan_within(trip, 999) fails CeilingTooLow { ceiling: 999, lowest_worst_case: 1000 }
}

fn plan_by_way_of(name: Str, second_name: Str) -> Plan {
  detours.plan(to_the_lake([road("Home", name, 10), road(second_name, "Lake", 10)], 1000))
}

test "two spellings of an accent are two places, so they cut a route without a failure" {
  cut = plan_by_way_of("Z\u{fc}rich", "Zu\u{308}rich")
  expect cut.tree == give_up() and prices(cut) == "(1000, 1000)"

  whole = plan_by_way_of("Z\u{fc}rich", "Z\u{fc}rich")
  expect whole.tree == arrive([0, 1]) and prices(whole) == "(20, 20)"
}

test "with a penalty of 0, every search gives up at once unless a free road arrives" {
  (cost, tree) = each((50, give_up()), (0, arrive([valley])))
  var trip = gate_map(penalty: 0)
  trip.roads[valley].cost = u32(cost)

  plans = trade_offs(trip)
  expect plans.size == 1
  for plan in [detours.plan(trip), plan_within(trip, 0), plans[0]] {
    expect plan.tree == tree and prices(plan) == "(0, 0)"
  }
}

test "a tie may go to giving up, where a look could have arrived at the same prices" {
  trip = to_the_lake([road("Home", "Lake", 100, 1, 100)], 100)
  plan = detours.plan(trip)
  expect plan.tree == give_up() and prices(plan) == "(100, 100)"
  expect prices(Plan.from_tree(trip, look([], 0, arrive([0]), give_up()))) == "(100, 100)"
}

test "a hand-written plan may go on from the destination, and even give up there" {
  plan = Plan.from_tree(gate_map(), look([valley], pass, arrive([pass, pass]), give_up()))
  expect prices(plan) == "(1050, 315)" and plan.chance_of_giving_up() == Fraction.of(1, 4)
  expect plan.outline().lines()[1] == "If road 1 to Gate is open:"
}
