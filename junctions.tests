import ./samples { climb, mountain, pass, valley }
import ./trip { Chance, Road }

// In the mountain trip, Lake is junction 0, Home is 1 and Gate is 2.
test "a link is an uncertain road, or a route that passes no junction" {
  junctions = Junctions.of(mountain())
  expect junctions.risks == [pass] and junctions.start == 1
  expect junctions.links == [
    Link { from: 2, to: 0, cost: 10, route: [pass], risk: 0 },
    Link { from: 1, to: 0, cost: 50, route: [valley] },
    Link { from: 1, to: 2, cost: 10, route: [climb] },
    Link { from: 2, to: 1, cost: 10, route: [climb] },
  ]

  expect junctions.all[2] == Junction { exits: [0, 3], entries: [2] }
}

test "a road that never closes is part of a route, and one that's always closed is left out" {
  open = Junctions.of(mountain(Chance.percent(0)))
  expect open.links == [Link { from: 1, to: 0, cost: 20, route: [climb, pass] }]

  closed = Junctions.of(mountain(Chance.percent(100)))
  expect closed.links == [Link { from: 1, to: 0, cost: 50, route: [valley] }]
}

test "a one-way road is only linked forward" {
  var trip = mountain()
  trip.roads[climb].is_one_way = true
  trip.roads[pass] = Road { ..trip.roads[pass], from: "Lake", to: "Gate", is_one_way: true }
  expect Junctions.of(trip).all[2].exits.is_empty()
}
