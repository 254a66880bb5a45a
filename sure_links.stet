// Links the junctions by roads that never close, with a search for shortest paths from each one.
//
// A link passes through no junction. So in the graph that's searched, the roads out of a junction
// leave from a second node, its *exit*, which no edge leads to.

import graph
import ./atlas { Atlas, Ends, destination }
import ./legs { Leg, covers_legs, has_sure_link, leg_end }
import ./link { Link }
import ./routes { Route, Routes }
import ./rules { route_cost }
import ./trip { Road, Trip }

// Returns the links, and stores their roads in `routes`.
internal fn sure_links(trip: Trip, atlas: Atlas, edit routes: Routes) -> List<Link> {
  claim every link in result { link.risk is none }
  claim every from in destination + 1..atlas.junction_count {
    covers_legs(trip, atlas, result, from)
  }

  edges = Edges.of(trip, atlas)
  costs = edges.roads.map(number => trip.roads[number].cost)
  graph_size = atlas.node_count + atlas.junction_count
  network =
    graph.Network.from_edges(graph_size, edges.pairs) else panic("a map has fewer than 2^29 roads")

  var links = List<Link>()
  for from in destination + 1..atlas.junction_count {
    // Adding this junction's links keeps those of the earlier ones.
    invariant every earlier in destination + 1..from { covers_legs(trip, atlas, links, earlier) }

    paths = network.shortest_paths([exit_of(atlas, from)], costs)
    links.append(links_from(from, atlas.junction_count, paths, edges.roads, edit routes))

    // No edge is a shortcut to the costs that were found, so no road is, and so no leg is.
    spec found = range_list(0, graph_size).map(node => paths.cost(node))
    prove every index, pair in edges.pairs {
      is_relaxed(found, pair.0, pair.1, costs[index], trip.penalty)
    }

    prove are_cheapest(trip, atlas, found)
    proof cheapest_links_cover_legs(trip, atlas, found, links, from)
  }

  links
}

// Returns a link to each other junction that the paths from this one reach.
fn links_from(
  from: Size,
  junction_count: Size,
  paths: graph.ShortestPaths,
  road_of_edge: [Int],
  edit routes: Routes,
) -> List<Link> {
  claim every link in result { link.risk is none }
  claim every to in 0..junction_count {
    if to != from and paths.cost(to) is some(cost) { has_sure_link(result, from, to, cost) }
  }

  var links = List<Link>(), added = Map<Size, Route>()
  for to in 0..junction_count {
    if to == from { continue }
    cost = paths.cost(to) else continue
    route = routes.add_path(paths, to, road_of_edge, edit added)
    links.push(Link { from, to, cost, route })
  }

  links
}

// The graph's edges. Each has a pair of nodes, and the number of its road.
type Edges { pairs: List<(Int, Int)> = [], roads: List<Int> = [] }

fn Edges.of(trip: Trip, atlas: Atlas) -> Edges {
  claim result.cover(trip.roads, atlas)

  var edges = Edges {}
  for number, road in trip.roads {
    invariant edges.cover(trip.roads[..number], atlas)

    if not road.is_always_open() { continue }
    Ends { from, to } = atlas.ends[number] else continue
    edges.add(number, exit_of(atlas, from), to)
    if not road.is_one_way { edges.add(number, exit_of(atlas, to), from) }
  }

  edges
}

fn Edges.add(edit self, road: Int, from: Int, to: Int) {
  @pairs.push((from, to))
  @roads.push(road)
}

// The exits come after the atlas's nodes. A node that isn't a junction is its own exit.
fn exit_of(atlas: Atlas, node: Size) -> Int {
  if node < atlas.junction_count { atlas.node_count + node } else { node }
}

// The rest of this file is for the proof that the links cover every leg.

spec fn exit_node(atlas: Atlas, node: Int) -> Int {
  if node < atlas.junction_count { node + atlas.node_count } else { node }
}

spec fn Edges.has(self, number: Int, from: Int, to: Int) -> Bool {
  any index, pair in @pairs {
    pair.0 == from and pair.1 == to and @roads.get(index) == number
  }
}

// Each sure road that isn't left out has an edge for each way that it can be driven.
spec fn Edges.cover(self, roads: [Road], atlas: Atlas) -> Bool {
  @pairs.size == @roads.size and every number, road in roads {
    if road.closure.times == 0 and atlas.ends_of(number) is some(ends) {
      @has(number, exit_node(atlas, ends.from), ends.to)
        and (road.is_one_way or @has(number, exit_node(atlas, ends.to), ends.from))
    }
  }
}

spec fn reaches(costs: [Int?], node: Int, limit: Int) -> Bool {
  0 <= node < costs.size and costs[node] is some(cost) and cost <= limit
}

// No sure road is a shortcut to these costs, which are from one node to each of the others.
spec fn are_cheapest(trip: Trip, atlas: Atlas, costs: [Int?]) -> Bool {
  every number, road in trip.roads {
    if road.closure.times == 0 and atlas.ends_of(number) is some(ends) {
      is_relaxed(costs, exit_node(atlas, ends.from), ends.to, road.cost, trip.penalty)
        and (road.is_one_way
          or is_relaxed(costs, exit_node(atlas, ends.to), ends.from, road.cost, trip.penalty))
    }
  }
}

spec fn is_relaxed(costs: [Int?], from: Int, to: Int, step: Int, limit: Int) -> Bool {
  if 0 <= from < costs.size and costs[from] is some(cost) and cost <= limit {
    reaches(costs, to, cost + step)
  }
}

// Then no leg is a shortcut either.
proof fn leg_is_no_shortcut(trip: Trip, atlas: Atlas, costs: [Int?], start: Int, route: [Int]) {
  require are_cheapest(trip, atlas, costs), reaches(costs, exit_node(atlas, start), 0)

  spec cost = route_cost(trip.roads, route)
  claim if route.size > 0
      and cost <= trip.penalty
      and leg_end(trip.roads, atlas, start, route) is some(to) {
    reaches(costs, to, cost)
  }

  if route.size > 1 {
    leg_is_no_shortcut(trip, atlas, costs, start, route[..route.size - 1])
  }
}

// So links that cost no more than these cover every leg from their junction.
proof fn cheapest_links_cover_legs(
  trip: Trip,
  atlas: Atlas,
  costs: [Int?],
  links: [Link],
  from: Int,
) {
  require are_cheapest(trip, atlas, costs), reaches(costs, exit_node(atlas, from), 0)
  require every to, found in costs {
    if to < atlas.junction_count and to != from and found is some(cost) {
      has_sure_link(links, from, to, cost)
    }
  }

  claim covers_legs(trip, atlas, links, from)

  prove every leg: Leg {
    cost = route_cost(trip.roads, leg.route)
    if leg.start == from
        and cost <= trip.penalty
        and leg_end(trip.roads, atlas, leg.start, leg.route) is some(to)
        and to < atlas.junction_count
        and to != from {
      has_sure_link(links, from, to, cost)
    }
  } by {
    leg_is_no_shortcut(trip, atlas, costs, leg.start, leg.route)
  }
}
