import detours { Fraction, Plan, TooManyStates, Trip, UnknownPlace, trade_offs }
import ./cases { alps, eight_stages, no_sure_way, nothing_in_doubt, prices, two_ways_to_mid }

test "the trade-offs go from the safest plan to the one with no ceiling" {
  plans = trade_offs(two_ways_to_mid())
  expect plans.map(prices) == ["(80, 245/4)", "(100, 105/2)"]
  expect plans[1].tree == detours.plan(two_ways_to_mid()).tree
}

test "with no sure way, each step of safety gives up sooner" {
  plans = trade_offs(no_sure_way())
  expect plans.map(prices) == ["(100, 100)", "(110, 65)", "(130, 105/2)"]
  expect plans.map(plan => "{plan.chance_of_giving_up()}") == ["1", "1/2", "1/4"]
  expect Plan.from_tree(no_sure_way(), plans[1].tree).chance_of_giving_up() == Fraction.of(1, 2)
}

test "a trip with nothing in doubt has one trade-off" {
  expect trade_offs(nothing_in_doubt()).map(prices) == ["(20, 20)"]
  expect trade_offs(Trip { ..nothing_in_doubt(), destination: "Home" }).map(prices) == ["(0, 0)"]
}

test "the trade-offs fail as one plan does" {
  expect trade_offs(no_sure_way(), max_states: 1) fails TooManyStates { max_states: 1 }
  expect trade_offs(
    Trip { ..no_sure_way(), destination: "Lkae" },
    max_states: 0,
  ) fails UnknownPlace { name: "Lkae" }
}

test "a haul over the Alps has seven trade-offs" {
  expect trade_offs(alps()).map(prices) == [
    "(450, 450)",
    "(630, 549/2)",
    "(654, 12767/50)",
    "(742, 100219/400)",
    "(822, 248563/1000)",
    "(904, 245773/1000)",
    "(1024, 1961297/8000)",
  ]
}

test "eight stages have 175 trade-offs, however large their costs are" {
  set_time_limit(120s)
  plans = trade_offs(eight_stages())
  expect plans.size == 175
  expect prices(plans[0]) == "(12750, 12750)" and prices(plans[174]) == "(17850, 16575/2)"

  scaled = trade_offs(eight_stages(100_000))
  expect scaled.size == 175
  for at, plan in plans {
    expect scaled[at].worst_case == plan.worst_case * 100_000
    expect scaled[at].expected_cost == plan.expected_cost.mul(Fraction.of(100_000))
  }
}
