import detours {
  CeilingTooLow, Chance, Fraction, TooManyStates, Tree, Trip, UnknownPlace, plan_within,
}
import system
import ./helpers/maps {
  alps, eight_stages, gate_map, no_sure_way, nothing_in_doubt, two_ways_to_mid,
}
import ./helpers/trees { prices }

test "a ceiling that the best plan is within changes nothing" {
  plan = plan_within(gate_map(), each(70, Int.max_value()))
  expect plan.tree == detours.plan(gate_map()).tree and prices(plan) == "(70, 65/2)"
}

test "a lower ceiling rules out a gamble, however unlikely it is to fail" {
  plan = plan_within(gate_map(Chance { times: 1, out_of: each(4, 1_000_000) }), each(69, 50))
  expect plan.tree == Tree { route: [2], then: :arrive } and prices(plan) == "(50, 50)"
}

test "a ceiling that can't be met is reported, even with no states to spend" {
  ceiling = each(49, -1, Int.min_value())
  expect plan_within(gate_map(), ceiling, each(0, system.no_limit)) fails CeilingTooLow(refusal)
    and refusal == CeilingTooLow { ceiling, lowest_worst_case: 50 }
}

expect "{CeilingTooLow { ceiling: 49, lowest_worst_case: 50 }}"
  == "no plan is within the ceiling of 49, since the lowest worst case is 50"

test "an unknown place is reported before a ceiling that can't be met" {
  trip = Trip { ..gate_map(), destination: "Lkae" }
  expect plan_within(trip, 49, each(0, system.no_limit)) fails UnknownPlace { name: "Lkae" }
}

test "the penalty counts toward the ceiling, which may be met by giving up sooner" {
  at_the_gate = plan_within(gate_map(penalty: 45), 55)
  expect prices(at_the_gate) == "(55, 115/4)"
  expect at_the_gate.chance_of_giving_up() == Fraction.of(1, 4)

  at_home = plan_within(gate_map(penalty: 45), 54)
  expect at_home.tree == Tree { then: :give_up } and prices(at_home) == "(45, 45)"
  expect at_home.chance_of_giving_up() == Fraction.of(1)

  expect plan_within(gate_map(penalty: 45), 44) fails CeilingTooLow {
    ceiling: 44,
    lowest_worst_case: 45,
  }
}

test "a way that costs just the penalty and the ceiling is driven" {
  plan = plan_within(gate_map(penalty: 50), 50)
  expect plan.tree == Tree { route: [2], then: :arrive }
  expect plan.chance_of_giving_up() == Fraction.of(0)
}

test "the move at a place depends on what was spent getting there" {
  plan = plan_within(two_ways_to_mid(), each(80, 99))
  expect prices(plan) == "(80, 245/4)"
  expect plan.follow(Set()).route == [0, 2, 3]
  expect plan.follow(Set.of([0])).route == [1, 4]

  turned_back = plan.follow(Set.of([3]))
  expect turned_back.route == [0, 2, 2, 4] and turned_back.cost == 80
}

test "a ceiling that can be met may need too many states" {
  expect plan_within(no_sure_way(), 110, max_states: 1) fails TooManyStates { max_states: 1 }
}

test "what can't happen doesn't count toward a ceiling" {
  expect prices(plan_within(nothing_in_doubt(), 20)) == "(20, 20)"
  expect plan_within(nothing_in_doubt(), 19) fails CeilingTooLow {
    ceiling: 19,
    lowest_worst_case: 20,
  }
}

test "a trip that starts at its destination is within a ceiling of 0" {
  trip = Trip { ..nothing_in_doubt(), destination: "Home", penalty: each(0, 100) }
  plan = plan_within(trip, 0)
  expect plan.tree == Tree { then: :arrive } and prices(plan) == "(0, 0)"
  expect plan_within(trip, -1) fails CeilingTooLow { ceiling: -1, lowest_worst_case: 0 }
}

test "the largest penalty counts in full" {
  trip = Trip { ..no_sure_way(), penalty: 1 << 62 }
  (ceiling, worst) = each((0, 0), (29, 10), (30, 30))
  expect plan_within(trip, (1 << 62) + ceiling).worst_case == (1 << 62) + worst
}

test "a haul over the Alps can promise 700" {
  plan = plan_within(alps(), 700)
  expect prices(plan) == "(654, 12767/50)" and plan.chance_of_giving_up() == Fraction.of(0)
}

test "larger costs only make the prices larger" {
  scale = each(1, 100_000)
  plan = plan_within(eight_stages(scale), 15_000 * scale)
  expect plan.worst_case == 15_000 * scale
  expect plan.expected_cost == Fraction.of(2_209_345 * scale, 256)
}
