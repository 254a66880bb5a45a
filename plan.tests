import ./tests/helpers/maps { climb, gate_map, pass, valley }
import ./tests/helpers/trees { arrive, give_up, look, try_the_pass }
import ./trip { Chance, Road }

test "a gamble is priced exactly" {
  plan = Plan.from_tree(gate_map(Chance { times: 1, out_of: 3 }), try_the_pass())
  expect plan.expected_cost == Fraction.of(2 * 20 + 70, 3)
  expect plan.worst_case == 70
}

test "a plan without looks has one cost" {
  (tree, cost) = each((arrive([valley]), 50), (give_up(), 1000))
  plan = Plan.from_tree(gate_map(), tree)
  expect plan.expected_cost == Fraction.of(cost) and plan.worst_case == cost
}

test "the chance of giving up is that of all the branches that do, in lowest terms" {
  (tree, chance) = each(
    (try_the_pass(), "0"),
    (look([climb], pass, arrive([pass]), give_up()), "1/4"),
    (look([climb], pass, give_up(), arrive([climb, valley])), "3/4"),
    (look([climb], pass, give_up(), give_up()), "1"),
    (give_up(), "1"),
  )

  expect "{Plan.from_tree(gate_map(), tree).chance_of_giving_up()}" == chance
}

test "an unsafe tree doesn't become a plan" {
  expect Plan.from_tree(gate_map(), arrive([climb, pass])) fails :may_be_closed(1)
}

test "a journey turns back at a closed pass" {
  plan = Plan.from_tree(gate_map(), try_the_pass())
  expect plan.follow(Set()) == Journey { route: [climb, pass], cost: 20, ending: :arrived }
  expect plan.follow(Set.of([pass]))
    == Journey { route: [climb, climb, valley], cost: 70, ending: :arrived }
}

test "giving up costs the penalty on top of the drive" {
  plan = Plan.from_tree(gate_map(), look([climb], pass, arrive([pass]), give_up()))
  expect plan.follow(Set.of([pass])) == Journey { route: [climb], cost: 1010, ending: :gave_up }
}

test "a road that can't close is refused" {
  road = each(climb, -1, 3)
  plan = Plan.from_tree(gate_map(), try_the_pass())
  expect plan.follow(Set.of([road])) fails ImpossibleClosure(refusal) and refusal.road == road
}

expect "{ImpossibleClosure { road: 3 }}" == "road 3 can't be closed"

test "an outline shows each step, and each branch's chance and cost" {
  plan = Plan.from_tree(gate_map(), look([climb], pass, arrive([pass]), give_up()))
  expect plan.outline().lines() == [
    "Drive to Gate by road 0.",
    "If road 1 to Lake is open:",
    "  Drive to Lake by road 1.",
    "  Arrive. (chance 3/4, cost 20)",
    "If it's closed:",
    "  Give up. (chance 1/4, cost 1010)",
  ]
}

// This is README.md's example.
test "an outline turns back from where the look was made" {
  expect Plan.from_tree(gate_map(), try_the_pass()).outline() == """
    Drive to Gate by road 0.
    If road 1 to Lake is open:
      Drive to Lake by road 1.
      Arrive. (chance 3/4, cost 20)
    If it's closed:
      Drive to Home by road 0.
      Drive to Lake by road 2.
      Arrive. (chance 1/4, cost 70)

    """
}

test "an outline indents looks inside looks, and gives each leaf its own branch" {
  var trip = gate_map()
  trip.roads[valley].closure = Chance { times: 1, out_of: 3 }
  trip.roads.push(Road { from: "Lake", to: "Gate", cost: 15, closure: Chance.percent(50) })
  tunnel = look([], 3, arrive([3]), give_up())
  tree = look([], valley, look([climb], pass, arrive([pass]), tunnel), give_up())

  expect Plan.from_tree(trip, tree).outline().lines() == [
    "If road 2 to Lake is open:",
    "  Drive to Gate by road 0.",
    "  If road 1 to Lake is open:",
    "    Drive to Lake by road 1.",
    "    Arrive. (chance 1/2, cost 20)",
    "  If it's closed:",
    "    If road 3 to Lake is open:",
    "      Drive to Lake by road 3.",
    "      Arrive. (chance 1/12, cost 25)",
    "    If it's closed:",
    "      Give up. (chance 1/12, cost 1010)",
    "If it's closed:",
    "  Give up. (chance 1/3, cost 1000)",
  ]
}

test "a place's name can't add a line to an outline" {
  var trip = gate_map()
  trip.roads[climb].to = "Gate\nArrive.\n"
  expect Plan.from_tree(trip, Tree { route: [climb], then: :give_up }).outline().lines()
    == ["Drive to Gate\u{fffd}Arrive.\u{fffd} by road 0.", "Give up. (chance 1, cost 1010)"]
}

test "any tree is either refused or has chances that add up to 1" (tree: Tree) {
  plan = Plan.from_tree(gate_map(), tree) catch _ { return }
  var total = Fraction.of(0)
  for branch in plan.branches { total = total.add(branch.chance) }
  expect total == Fraction.of(1)
}
