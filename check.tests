import ./tests/helpers/maps { climb, gate_map, pass, valley }
import ./tests/helpers/trees { arrive, give_up, look, try_the_pass }
import ./trip { Chance }

fn flaw(tree: Tree, trip: Trip = gate_map()) -> Flaw? {
  _ = branches_of(trip, tree) catch e { return e }
  none
}

test "safe trees are accepted" {
  expect flaw(each(try_the_pass(), arrive([valley]), give_up())) is none
  expect flaw(arrive([climb, pass]), gate_map(Chance.percent(0))) is none
}

test "a road is only driven once it's known to be open" {
  expect flaw(arrive([climb, pass])) == :may_be_closed(pass)
  expect flaw(look([climb], pass, give_up(), arrive([pass]))) == :may_be_closed(pass)
  expect flaw(arrive([climb, pass]), gate_map(Chance.percent(100))) == :may_be_closed(pass)
}

test "a road can't be seen or driven from afar" {
  expect flaw(look([], pass, arrive([climb, pass]), arrive([valley]))) == :out_of_reach(pass)
  expect flaw(arrive([valley, climb])) == :out_of_reach(climb)
}

test "a one-way road can't be seen or driven from its exit" {
  var trip = gate_map()
  trip.roads[climb].is_one_way = true
  trip.roads[pass].is_one_way = true
  expect flaw(try_the_pass(), trip) == :out_of_reach(climb)
  expect flaw(look([valley], pass, arrive([]), arrive([])), trip) == :out_of_reach(pass)
}

test "a tree can't arrive anywhere but at the destination" {
  expect flaw(look([climb], pass, arrive([pass]), arrive([]))) == :stops_short("Gate")
}

test "a look has to be able to go either way" {
  again = look([], pass, arrive([pass]), give_up())
  expect flaw(look([climb], pass, again, give_up())) == :already_known(pass)
  expect flaw(try_the_pass(), gate_map(Chance.percent(each(0, 100)))) == :already_known(pass)
}

test "a road has to exist" {
  number = each(-1, 3)
  expect flaw(arrive([number])) == :no_such_road(number)
  expect flaw(look([], number, give_up(), give_up())) == :no_such_road(number)
}

test "a tree has a branch for each leaf" {
  expect branches_of(gate_map(), look([climb], pass, arrive([pass]), give_up())) == [
    Branch {
      sightings: [Sighting { road: pass, is_closed: false }],
      chance: Fraction.of(3, 4),
      cost: 20,
      ending: :arrived,
    },
    Branch {
      sightings: [Sighting { road: pass, is_closed: true }],
      chance: Fraction.of(1, 4),
      cost: 1010,
      ending: :gave_up,
    },
  ]
}

test "a flaw says what's wrong, and where" {
  (tree, text) = each(
    (arrive([7]), "there's no road 7"),
    (arrive([pass]), "road 1 can't be entered from where the traveler is"),
    (arrive([climb, pass]), "road 1 is driven though it may be closed"),
    (look([], valley, give_up(), give_up()), "road 2 is looked at though its state is known"),
    (arrive([climb]), "the traveler is said to arrive at Gate, which isn't the destination"),
  )

  expect flaw(tree).map(found => "{found}") == text
}
