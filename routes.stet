// Stores the links' routes. Those from one junction share the roads that they begin with, since a
// list for each pair of junctions would repeat a long highway once for every pair.

import graph

internal type Routes { stretches: List<Stretch> }

// Some roads in a row, which may go on from an earlier route.
type Stretch { after: Route?, roads: List<Int> }

// The route that ends with the first `size` roads of a stretch.
internal type Route { stretch: Size, size: Size }

internal fn Routes.new() -> Routes { Routes { stretches: [] } }

internal fn Routes.add(edit self, take roads: List<Int>, after: Route? = none) -> Route {
  route = Route { stretch: @stretches.size, size: roads.size }
  @stretches.push(Stretch { after, roads })
  route
}

// Adds the path to a node. `added` has the route to each node that's on an earlier one of `paths`.
internal fn Routes.add_path(
  edit self,
  paths: graph.ShortestPaths,
  to: Size,
  road_of_edge: [Int],
  edit added: Map<Size, Route>,
) -> Route {
  var nodes = List<Size>(), roads = List<Int>(), at = to
  while not added.has(at) and paths.last_step(at) is some((before, edge)) {
    nodes.push(at)
    roads.push(road_of_edge[edge])
    at = before
  }

  route = @add(roads.reversed(), added.get(at))
  for back, node in nodes { added[node] = Route { ..route, size: route.size - back } }
  route
}

// Adds a route's roads to a list, in the order that they're driven.
internal fn Routes.write(self, route: Route, edit roads: List<Int>) {
  var parts = List<Route>(), next: Route? = route
  while next is some(part) {
    parts.push(part)
    next = @stretches[part.stretch].after
  }

  for part in reverse parts { roads.extend(@stretches[part.stretch].roads[..part.size]) }
}
