import detours {
  Chance, DrivenWithoutLooking, Fraction, ImpossibleClosure, Plan, Road, Tree, Trip, UnknownRoad,
}
import ./helpers/maps { alps, gate_map, no_sure_way, road, to_the_lake }
import ./helpers/trees { arrive, give_up, look, prices }

const open = Chance { times: 0, out_of: 1 }
const even = Chance { times: 1, out_of: 2 }
const shut = Chance { times: 1, out_of: 1 }

test "a new chance keeps the tree and changes the prices, even if another way is now better" {
  (closure, priced) = each((even, "(70, 45)"), (Chance { times: 9, out_of: 10 }, "(70, 65)"))
  plan = detours.plan(gate_map())
  updated = plan.with_forecast(1, closure)
  expect updated.tree == plan.tree and prices(updated) == priced

  var trip = gate_map()
  trip.roads[1].closure = closure
  expect updated.trip.value == trip
  expect plan.trip.value == gate_map() and prices(plan) == "(70, 65/2)"
}

test "a number that isn't a road's is refused" {
  number = each(3, -1, Int.max_value(), Int.min_value())
  expect detours.plan(gate_map()).with_forecast(number, even) fails UnknownRoad(refusal)
    and refusal.road == number
    and "{refusal}" == "there's no road {number}"
}

test "a road that's reported open is driven without a look" {
  updated = detours.plan(gate_map()).with_forecast(1, each(open, Chance.percent(0)))
  expect updated.tree == arrive([0, 1]) and prices(updated) == "(20, 20)"
  expect updated.follow(Set.of([1])) fails ImpossibleClosure { road: 1 }
}

test "the drive up to a gate that's reported shut stays in" {
  updated = detours.plan(gate_map()).with_forecast(1, each(shut, Chance.percent(100)))
  expect updated.tree == arrive([0, 0, 2]) and prices(updated) == "(70, 70)"
  expect updated.outline().lines() == [
    "Drive to Gate by road 0.",
    "Drive to Home by road 0.",
    "Drive to Lake by road 2.",
    "Arrive. (chance 1, cost 70)",
  ]
}

test "the chance of giving up follows the forecast" {
  plan = detours.plan(no_sure_way())
  expect prices(plan) == "(130, 105/2)"

  hopeful = plan.with_forecast(3, Chance { times: 1, out_of: 10 })
  expect prices(hopeful) == "(130, 69/2)" and hopeful.chance_of_giving_up() == Fraction.of(1, 20)

  hopeless = plan.with_forecast(3, shut)
  expect prices(hopeless) == "(130, 75)"
  expect hopeless.tree == look([0], 1, arrive([1]), Tree { route: [2], then: :give_up })
}

test "an updated plan can be updated again" {
  once = detours.plan(no_sure_way()).with_forecast(1, shut)
  expect prices(once) == "(130, 85)"

  twice = once.with_forecast(3, open)
  expect twice.tree == arrive([0, 2, 3]) and prices(twice) == "(40, 40)"
}

fn three_ways() -> Trip {
  to_the_lake(
    [road("Home", "Lake", 10, 1, 2), road("Home", "Lake", 20, 1, 2), road("Home", "Lake", 50)],
    1000,
  )
}

test "a look is left out if its sides end up the same" {
  tree = look([], 1, look([], 0, arrive([0]), arrive([1])), look([], 0, arrive([0]), arrive([2])))
  plan = Plan.from_tree(three_ways(), tree)
  expect prices(plan) == "(50, 45/2)"

  if_open = plan.with_forecast(0, open)
  expect if_open.tree == arrive([0]) and prices(if_open) == "(10, 10)"

  if_shut = plan.with_forecast(0, shut)
  expect if_shut.tree == look([], 1, arrive([1]), arrive([2])) and prices(if_shut) == "(50, 35)"
}

test "a hand-written look whose sides were always the same is left out by any update" {
  tree = look([2], 1, look([2], 0, give_up(), give_up()), Tree { route: [2], then: :give_up })
  plan = Plan.from_tree(three_ways(), tree)
  (number, closure) = each((2, open), (1, even), (0, even))
  expect plan.with_forecast(number, closure).tree == Tree { route: [2, 2], then: :give_up }
  expect plan.tree == tree
}

test "a haul over the Alps keeps its promise" {
  plan = detours.plan_within(alps(), 700)
  expect prices(plan) == "(654, 12767/50)"

  tunnel_in_doubt = plan.with_forecast(4, even)
  expect tunnel_in_doubt.tree == plan.tree and prices(tunnel_in_doubt) == "(654, 3367/10)"

  pass_open = plan.with_forecast(3, open)
  expect pass_open.branches.size == 2 and prices(pass_open) == "(262, 2377/10)"
}

test "news of a road that the plan doesn't use changes nothing" {
  plan = detours.plan_within(alps(), 700)
  (number, closure) = each((8, shut), (7, even))
  updated = plan.with_forecast(number, closure)
  expect updated.tree == plan.tree and prices(updated) == prices(plan)
}

test "a shortcut that opens isn't taken" {
  plan = detours.plan(to_the_lake([road("Home", "Lake", 20), road("Home", "Lake", 5, 1, 1)], 100))
  updated = plan.with_forecast(1, open)
  expect plan.tree == arrive([0]) and updated.tree == arrive([0]) and prices(updated) == "(20, 20)"
}

// Road 2 is only driven if road 1 is closed.
test "a road that's driven without a look can't be given a chance of closure" {
  (number, closure) = (each(0, 2), each(even, shut, Chance { times: 1, out_of: Int.max_value() }))
  expect detours.plan(gate_map()).with_forecast(number, closure) fails DrivenWithoutLooking(refusal)
    and refusal.road == number
}

expect "{DrivenWithoutLooking { road: 2 }}"
  == "road 2 may now be closed, and the plan drives it without looking"

test "a look that was left out doesn't come back" {
  plan = detours.plan(gate_map())
  expect plan.with_forecast(1, open).with_forecast(1, even) fails DrivenWithoutLooking { road: 1 }
  expect plan.with_forecast(1, shut).with_forecast(1, each(even, open)).tree == arrive([0, 0, 2])
}

test "a sure road can close once no branch drives it" {
  updated = detours.plan(gate_map()).with_forecast(1, open).with_forecast(2, shut)
  expect updated.tree == arrive([0, 1])
}

test "a plan of 65,536 branches is updated" {
  set_time_limit(120s)
  var roads = List<Road>()
  for at in 0..16 {
    roads.push(road("{at}", "{at + 1}", 10, 1, 2))
    roads.push(road("{at}", "{at + 1}", 50))
  }

  plan = detours.plan(Trip { roads, start: "0", destination: "16", penalty: 1_000_000 })
  expect plan.branches.size == 65_536 and prices(plan) == "(800, 480)"

  updated = plan.with_forecast(30, open)
  expect updated.branches.size == 32_768 and prices(updated) == "(760, 460)"
}
