import ./tests/helpers/maps { climb, gate_map, pass, valley }
import ./tests/helpers/trees { arrive, give_up, look, try_the_pass }

test "a pass that's usually open is worth a look" {
  best = plan(gate_map(Chance.percent(25)))
  expect best.tree == try_the_pass()
  expect best.expected_cost == Fraction.of(65, 2) and best.worst_case == 70
}

// At 60%, both ways are expected to cost 50.
test "a pass that's often closed isn't worth a look, and a tie goes to the lower worst case" {
  expect plan(gate_map(Chance.percent(59))).tree == try_the_pass()
  expect plan(gate_map(Chance.percent(each(60, 61, 100)))).tree == arrive([valley])
}

test "chances are told apart more finely than floats could" {
  out_of = 5_000_000_000_000_000_000
  times = 3_000_000_000_000_000_000
  expect plan(gate_map(Chance { times: times - 1, out_of })).tree == try_the_pass()
  expect plan(gate_map(Chance { times, out_of })).tree == arrive([valley])
}

test "a road that never closes needs no look" {
  expect plan(gate_map(Chance.percent(0))).tree == arrive([climb, pass])
}

test "the traveler gives up only where that's cheaper than going on" {
  expect plan(gate_map(penalty: 60)).tree == try_the_pass()
  expect plan(gate_map(penalty: 59)).tree == look([climb], pass, arrive([pass]), give_up())
  expect plan(gate_map(penalty: 23)).tree == give_up()
}

test "a traveler who's cut off gives up, whatever the penalty" {
  var trip = gate_map(penalty: 1 << 62)
  trip.roads[valley].closure = Chance.percent(100)
  best = plan(trip)
  expect best.tree == look([climb], pass, arrive([pass]), give_up())
  expect best.worst_case == 10 + (1 << 62)
}

test "a second pass is tried after the first, if it's near" {
  var trip = gate_map()
  trip.roads.push(Road { from: "Gate", to: "Ridge", cost: 5 })
  trip.roads.push(Road { from: "Ridge", to: "Lake", cost: 10, closure: Chance.percent(50) })
  second_try = look([3], 4, arrive([4]), arrive([3, climb, valley]))

  best = plan(trip)
  expect best.tree == look([climb], pass, arrive([pass]), second_try)
  expect best.expected_cost == Fraction.of(6 * 20 + 25 + 80, 8) and best.worst_case == 80
}

// A dead end is a side road. With this way on from it, it isn't, though it's still of no use.
fn dear_track(from: Str, to: Str) -> Road { Road { from, to, cost: 5000 } }

test "a look that changes nothing is left out" {
  var trip = gate_map()
  trip.roads.push(Road { from: "Home", to: "Farm", cost: 1, closure: Chance.percent(50) })
  if each(false, true) { trip.roads.push(dear_track("Farm", "Lake")) }
  expect plan(trip).tree == try_the_pass()
}

test "a trip that starts at its destination costs nothing" {
  best = plan(Trip { roads: [], start: "Home", destination: "Home", penalty: 0 })
  expect best.tree == arrive([]) and best.expected_cost == Fraction.of(0)
}

test "a misspelled place is refused" {
  expect plan(Trip { ..gate_map(), start: "home" }) fails UnknownPlace { name: "home" }
  expect plan(Trip { ..gate_map(), destination: "Lak" }) fails UnknownPlace { name: "Lak" }
}

expect "{UnknownPlace { name: "Lak" }}" == "no road begins or ends at Lak"

test "roads that can't matter aren't searched" {
  var trip = gate_map()
  has_tracks = each(false, true)
  for farm in 0..60 {
    closure = Chance.percent(50)
    trip.roads.push(Road { from: "Home", to: "Lane {farm}", cost: 30 })
    trip.roads.push(Road { from: "Lane {farm}", to: "Farm {farm}", cost: 1, closure })
    if has_tracks { trip.roads.push(dear_track("Farm {farm}", "Lake")) }
  }

  expect plan(trip).tree == try_the_pass()
}

test "of many roads from one place, the cheapest that's open is taken" {
  closure = Chance.percent(50)
  roads = List.filled_by(60, n => Road { from: "A", to: "B", cost: u32(60 - n), closure })
  best = plan(Trip { roads, start: "A", destination: "B", penalty: 100 })
  expect best.branches.map(branch => branch.cost) == List.filled_by(60, n => n + 1) + [100]
}

// The states are Home, and Gate with the pass unseen, open and closed.
test "a search that's over its limit fails, and doesn't settle for a worse plan" {
  expect plan(gate_map(), max_states: 4).tree == try_the_pass()
  expect plan(gate_map(), max_states: 3) fails TooManyStates { max_states: 3 }
}

expect "{TooManyStates { max_states: 3 }}"
  == "the search needs more than 3 states, which is max_states"

test "a sure way past uncertain roads is driven without a look, even if it costs just the penalty" {
  var roads = List<Road>()
  for at in 0..40 {
    roads.push(Road { from: "{at}", to: "{at + 1}", cost: 1 })
    roads.push(Road { from: "{at}", to: "Farm {at}", cost: 1, closure: Chance.percent(50) })
  }

  if each(false, true) {
    roads.append(List.filled_by(40, at => dear_track("Farm {at}", "40")))
  }

  trip = Trip { roads, start: "0", destination: "40", penalty: each(40, 1000) }
  expect plan(trip, max_states: 1).tree == arrive(List.filled_by(40, at => 2 * at))
}

test "a way that costs just the penalty is driven after a road has been seen open too" {
  closure = Chance.percent(50)
  roads: List<Road> = [
    Road { from: "A", to: "B", cost: 1, closure },
    Road { from: "B", to: "C", cost: 1, closure },
    Road { from: "B", to: "C", cost: 20 },
  ]

  best = plan(Trip { roads, start: "A", destination: "C", penalty: 20 })
  expect best.tree == look([], 0, look([0], 1, arrive([1]), arrive([2])), give_up())
}

test "a sure stretch can cost more than a u32" {
  roads: List<Road> = [
    Road { from: "A", to: "B", cost: 3_000_000_000 },
    Road { from: "B", to: "C", cost: 3_000_000_000 },
  ]

  trip = Trip { roads, start: "A", destination: "C", penalty: 6_000_000_000 }
  expect plan(trip).tree == arrive([0, 1]) and plan(trip).worst_case == 6_000_000_000
  expect plan(Trip { ..trip, penalty: each(5_000_000_000, 5_999_999_999) }).tree == give_up()
}
