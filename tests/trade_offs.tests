import detours { Chance, Fraction, Plan, TooManyStates, Trip, UnknownPlace, trade_offs }
import tasks
import ./helpers/maps { alps, eight_stages, no_sure_way, nothing_in_doubt, two_ways_to_mid }
import ./helpers/trees { prices }

test "the trade-offs go from the safest plan to the one with no ceiling" {
  plans = trade_offs(two_ways_to_mid())
  expect plans.map(prices) == ["(80, 245/4)", "(100, 105/2)"]
  expect plans[1].tree == detours.plan(two_ways_to_mid()).tree
}

test "with no sure way, each step of safety gives up sooner" {
  plans = trade_offs(no_sure_way())
  expect plans.map(prices) == ["(100, 100)", "(110, 65)", "(130, 105/2)"]
  expect plans.map(plan => "{plan.chance_of_giving_up()}") == ["1", "1/2", "1/4"]
  expect Plan.from_tree(no_sure_way(), plans[1].tree).chance_of_giving_up() == Fraction.of(1, 2)
}

test "a trip with nothing in doubt has one trade-off" {
  expect trade_offs(nothing_in_doubt()).map(prices) == ["(20, 20)"]
  expect trade_offs(Trip { ..nothing_in_doubt(), destination: "Home" }).map(prices) == ["(0, 0)"]
}

test "the trade-offs fail as one plan does" {
  expect trade_offs(no_sure_way(), max_states: 1) fails TooManyStates { max_states: 1 }
  expect trade_offs(
    Trip { ..no_sure_way(), destination: "Lkae" },
    max_states: 0,
  ) fails UnknownPlace { name: "Lkae" }
}

test "a haul over the Alps has seven trade-offs" {
  expect trade_offs(alps()).map(prices) == [
    "(450, 450)",
    "(630, 549/2)",
    "(654, 12767/50)",
    "(742, 100219/400)",
    "(822, 248563/1000)",
    "(904, 245773/1000)",
    "(1024, 1961297/8000)",
  ]
}

test "eight stages have 175 trade-offs, however large their costs are" {
  set_time_limit(120s)
  plans = trade_offs(eight_stages())
  expect plans.size == 175
  expect prices(plans[0]) == "(12750, 12750)" and prices(plans[174]) == "(17850, 16575/2)"

  scaled = trade_offs(eight_stages(100_000))
  expect scaled.size == 175
  for at, plan in plans {
    expect scaled[at].worst_case == plan.worst_case * 100_000
    expect scaled[at].expected_cost == plan.expected_cost.mul(Fraction.of(100_000))
  }
}

test "a plan's trip can be read and planned from, and changing a copy changes no plan" {
  plans = trade_offs(no_sure_way())
  plan = plans[0]
  expect plan.trip.value == no_sure_way() and plan.trip == plans[1].trip
  expect plan.trip.roads[2].to == "Pass" and plan.trip.penalty == 100

  expect detours.plan(plan.trip).tree == plans[2].tree
  expect detours.plan_within(plan.trip, 110).tree == plans[1].tree
  expect trade_offs(plan.trip).map(prices) == plans.map(prices)
  expect prices(Plan.from_tree(plan.trip, plan.tree)) == prices(plan)
  expect prices(detours.plan(Trip { ..plan.trip, penalty: 5 })) == "(5, 5)"

  var changed: Trip = plan.trip
  changed.roads[1].closure = Chance.percent(0)
  expect prices(detours.plan(changed)) == "(20, 20)"
  expect plan.with_forecast(1, Chance.percent(0)).trip.value == changed
  expect plans.all(other => other.trip.value == no_sure_way())
}

test "tasks can update and plan from plans that share a trip, all at once" {
  plans = trade_offs(alps())
  found = tasks.map(plans, plan => {
    updated = plan.with_forecast(4, Chance.percent(100))
    (updated.trip.roads[4].closure.times, prices(detours.plan_within(plan.trip, plan.worst_case)))
  })

  expect found == plans.map(plan => (100, prices(plan)))
  expect plans.all(plan => plan.trip.value == alps())
}
