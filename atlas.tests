import ./tests/helpers/maps { gate_map, road }

// Lake is node 0, Home is 1 and Gate is 2.
test "a road that loops back, a side road and a road that's always closed are all left out" {
  var trip = gate_map()
  trip.roads.push(
    each(road("Gate", "Gate", 1), road("Gate", "Farm", 1, 1, 2), road("Home", "Lake", 1, 1, 1))
  )

  atlas = Atlas.of(trip)
  expect atlas.ends
    == [Ends { from: 1, to: 2 }, Ends { from: 2, to: 0 }, Ends { from: 1, to: 0 }, none]
  expect atlas.junction_count == 3 and atlas.node_count == 3
}
