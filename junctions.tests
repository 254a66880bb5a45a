import ./tests/helpers/maps { climb, gate_map, pass, valley }
import ./trip { Chance, Road }

// A link with its roads written out.
data FullLink { from: Size, to: Size, cost: Int, route: List<Int>, risk: Size? = none }

fn Junctions.full_links(self) -> List<FullLink> {
  @links.map(link => {
    Link { from, to, cost, route, risk } = link
    var roads = List<Int>()
    @routes.write(route, edit roads)
    FullLink { from, to, cost, route: roads, risk }
  })
}

// In the gate map, Lake is junction 0, Home is 1 and Gate is 2.
test "a link is an uncertain road, or a route that passes no junction" {
  junctions = Junctions.of(gate_map())
  expect junctions.risks == [pass] and junctions.atlas.start == 1
  expect junctions.full_links() == [
    FullLink { from: 2, to: 0, cost: 10, route: [pass], risk: 0 },
    FullLink { from: 1, to: 0, cost: 50, route: [valley] },
    FullLink { from: 1, to: 2, cost: 10, route: [climb] },
    FullLink { from: 2, to: 1, cost: 10, route: [climb] },
  ]

  expect junctions.all[2] == Junction { exits: [0, 3], entries: [2] }
}

test "a road that never closes is part of a route, and one that's always closed is left out" {
  open = Junctions.of(gate_map(Chance.percent(0)))
  expect open.full_links() == [FullLink { from: 1, to: 0, cost: 20, route: [climb, pass] }]

  closed = Junctions.of(gate_map(Chance.percent(100)))
  expect closed.full_links() == [FullLink { from: 1, to: 0, cost: 50, route: [valley] }]
}

test "routes that begin the same way each keep their own roads" {
  var trip = gate_map()
  trip.roads[climb].from = "Fork"
  trip.roads[valley].from = "Fork"
  trip.roads.push(Road { from: "Home", to: "Bridge", cost: 1 })
  trip.roads.push(Road { from: "Bridge", to: "Fork", cost: 1 })
  expect Junctions.of(trip).full_links().filter(link => link.from == 1) == [
    FullLink { from: 1, to: 0, cost: 52, route: [3, 4, valley] },
    FullLink { from: 1, to: 2, cost: 12, route: [3, 4, climb] },
  ]
}

test "a one-way road is only linked forward" {
  var trip = gate_map()
  trip.roads[climb].is_one_way = true
  trip.roads[pass] = Road { ..trip.roads[pass], from: "Lake", to: "Gate", is_one_way: true }
  expect Junctions.of(trip).all[2].exits.is_empty()
}
