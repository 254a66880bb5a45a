// Shrinks a road map to the few places where something can be learned or decided, so that the
// search takes the same time however many ordinary roads there are.

import graph
import ./atlas { Atlas, Ends, destination }
import ./legs {
  Leg, are_cheapest, covers_legs, covers_risks, exit_node, has_edges, has_sure_link, is_relaxed,
  leg_end, leg_is_no_shortcut,
}
import ./routes { Route, Routes }
import ./rules { is_in_doubt, route_cost }
import ./trip { Road, Trip }

// A way from one junction to another that passes through none. It's either one uncertain road,
// whose index in `Junctions.risks` is `risk`, or the cheapest route over roads that never close.
// Its roads are in `Junctions.routes`.
internal data Link { from: Size, to: Size, cost: Int, route: Route, risk: Size? = none }
  where cost >= 0

// The links that begin and end at a junction, as indexes in `Junctions.links`.
internal data Junction { exits: List<Size> = [], entries: List<Size> = [] }

// `risks` has the numbers of the uncertain roads that the atlas hasn't left out. No link leaves the
// destination, since the trip ends there.
internal type Junctions {
  internal readonly all: List<Junction>,
  internal readonly links: List<Link>,
  internal readonly routes: Routes,
  internal readonly risks: List<Int>,
  internal readonly atlas: Atlas,
}
  claim are_listed(@all, @links)
  claim every at, junction in @all {
    every index in junction.exits { index < @links.size and @links[index].from == at }
  }
  claim every link in @links {
    if link.risk is some(risk) { risk < @risks.size }
  }

// Each link is among the exits of one junction, and among the entries of another.
internal spec fn are_listed(all: [Junction], links: [Link]) -> Bool {
  every index, link in links {
    link.from < all.size
      and all[link.from].exits.has(index)
      and link.to < all.size
      and all[link.to].entries.has(index)
  }
}

// The links leave out nothing that a traveler could do on the trip's roads.
internal spec fn Junctions.covers(self, trip: Trip) -> Bool {
  @atlas.is_of(trip)
    and (every number in @risks { is_risk(trip.roads, @atlas, number) })
    and (every later in 0..@risks.size {
      every earlier in 0..later { @risks[earlier] < @risks[later] }
    })
    and covers_risks(trip.roads, @atlas, @links, @risks)
    and every from in destination + 1..@atlas.junction_count {
      covers_legs(trip, @atlas, @links, from)
    }
}

spec fn is_risk(roads: [Road], atlas: Atlas, number: Int) -> Bool {
  is_in_doubt(roads, number, []) and atlas.ends_of(number) is not none
}

internal fn Junctions.of(trip: Trip) -> Junctions {
  claim result.covers(trip)

  atlas = Atlas.of(trip)
  var risks = List<Int>(), links = List<Link>(), routes = Routes()
  for number, road in trip.roads {
    invariant every earlier in risks { earlier < number and is_risk(trip.roads, atlas, earlier) }
    invariant covers_risks(trip.roads[..number], atlas, links, risks)

    if not road.is_uncertain() { continue }
    Ends { from, to } = atlas.ends[number] else continue
    link = Link { from, to, cost: road.cost, route: routes.add([number]), risk: risks.size }
    links.push(link)
    if not road.is_one_way { links.push(Link { ..link, from: to, to: from }) }
    risks.push(number)
  }

  var all = List.filled(atlas.junction_count, Junction {})
  links.retain(link => link.from != destination)
  sure = sure_links(trip, atlas, edit routes)
  prove every from in destination + 1..atlas.junction_count {
    covers_legs(trip, atlas, links + sure, from)
  }

  links.append(sure)
  for index, link in links {
    all[link.from].exits.push(index)
    all[link.to].entries.push(index)
  }

  Junctions { all, links, routes, risks, atlas }
}

// The cheapest way between a junction and the origin of a search, by its cost and the link at the
// junction's end of it. The origin has no link.
internal data Way { cost: Int, link: Size? }

internal type Direction = from_origin | to_origin

// The link's ends, with the one that a search from the origin reaches first.
internal spec fn Link.ends(self, direction: Direction) -> (Int, Int) {
  if direction == :from_origin { (@from, @to) } else { (@to, @from) }
}

// There's a way to the junction, and it costs no more than the limit.
internal spec fn is_within(ways: [Way?], at: Int, limit: Int) -> Bool {
  0 <= at < ways.size and ways[at] is some(way) and way.cost <= limit
}

// Taking this link wouldn't improve on any of the ways.
internal spec fn is_no_shortcut(link: Link, direction: Direction, ways: [Way?]) -> Bool {
  (near, far) = link.ends(direction)
  if near < ways.size and ways[near] is some(way) { is_within(ways, far, way.cost + link.cost) }
}

// The junction's way has changed since its links were last tried.
spec fn is_waiting(queue: [(Int, Size)], ways: [Way?], at: Int) -> Bool {
  0 <= at < ways.size
    and ways[at] is some(way)
    and any entry in queue { entry.0 == way.cost and entry.1 == at }
}

// Returns the cheapest way for each junction that has one, by Dijkstra's algorithm. `graph.Search`
// won't do here, since a link can cost more than a u32.
internal fn Junctions.ways(
  self,
  origin: Size,
  direction: Direction,
  can_use: fn(Link) -> Bool,
) -> List<Way?> {
  // No route is cheaper than the way that's found.
  claim result.size == @all.size and is_within(result, origin, 0)
  claim every link in @links {
    if can_use(link) returns true { is_no_shortcut(link, direction, result) }
  }

  var ways = List<Way?>.filled(@all.size, none), queue = Heap<(Int, Size)>()
  ways[origin] = Way { cost: 0, link: none }
  queue.push((0, origin), is_cheaper)

  is_forward = direction == :from_origin
  while queue.pop(is_cheaper) is some((cost, at)) {
    invariant every link in @links {
      if can_use(link) returns true {
        is_no_shortcut(link, direction, ways)
          or is_waiting(queue.items(), ways, link.ends(direction).0)
      }
    }

    if ways[at]?.cost != cost { continue }
    indexes = if is_forward { @all[at].exits[..] } else { @all[at].entries[..] }
    for done, index in indexes {
      invariant ways[at] is some(way) and way.cost == cost
      invariant every other, link in @links {
        if can_use(link) returns true {
          is_no_shortcut(link, direction, ways)
            or is_waiting(queue.items(), ways, link.ends(direction).0)
            or (link.ends(direction).0 == at and indexes[done..].has(other))
        }
      }

      link = @links[index]
      next = if is_forward { link.to } else { link.from }
      total = cost + link.cost
      if ways[next] is some(way) and way.cost <= total { continue }
      if not can_use(link) { continue }
      ways[next] = Way { cost: total, link: index }
      queue.push((total, next), is_cheaper)
    }
  }

  ways
}

// Returns the roads that lead to a junction, given the ways from an origin.
internal fn Junctions.route_to(self, to: Size, ways: [Way?]) -> List<Int> {
  var links = List<Size>(), at = to
  loop {
    way = ways[at] else panic("a junction that's driven to has a way")
    index = way.link else break
    links.push(index)
    at = @links[index].from
  }

  var roads = List<Int>()
  for index in reverse links { @routes.write(@links[index].route, edit roads) }
  roads
}

fn is_cheaper(a: (Int, Size), b: (Int, Size)) -> Bool { a.0 < b.0 }

// Returns the links over roads that never close.
fn sure_links(trip: Trip, atlas: Atlas, edit routes: Routes) -> List<Link> {
  claim every link in result { link.risk is none }
  claim every from in destination + 1..atlas.junction_count {
    covers_legs(trip, atlas, result, from)
  }

  junction_count = atlas.junction_count
  var edges = List<(Int, Int)>(), road_of_edge = List<Int>()
  for number, road in trip.roads {
    invariant edges.size == road_of_edge.size
    invariant has_edges(trip.roads[..number], atlas, edges, road_of_edge)

    if not road.is_always_open() { continue }
    Ends { from, to } = atlas.ends[number] else continue
    edges.push((from, to))
    road_of_edge.push(number)
    if road.is_one_way { continue }
    edges.push((to, from))
    road_of_edge.push(number)
  }

  // The roads out of a junction leave from a second node, so that no path can pass through it.
  first_exit = atlas.node_count
  spec plain_edges = edges
  for edit edge in edges {
    if edge.0 < junction_count { edge.0 += first_exit }
  }

  prove every index, edge in plain_edges {
    edges[index].0 == exit_node(atlas, edge.0) and edges[index].1 == edge.1
  }

  network = graph.Network.from_edges(first_exit + junction_count, edges)
    else panic("a map has fewer than 2^29 roads")
  costs = road_of_edge.map(number => trip.roads[number].cost)

  var links = List<Link>()
  for from in destination + 1..junction_count {
    // Adding this junction's links keeps those of the earlier ones.
    invariant every earlier in destination + 1..from { covers_legs(trip, atlas, links, earlier) }

    paths = network.shortest_paths([first_exit + from], costs)
    spec found = range_list(0, first_exit + junction_count).map(node => paths.cost(node))
    prove every index, edge in edges {
      is_relaxed(found, edge.0, edge.1, costs[index], trip.penalty)
    }

    prove are_cheapest(trip, atlas, found)

    var added = Map<Size, Route>()
    spec before = links
    for to in 0..junction_count {
      invariant before.is_prefix_of(links)
      invariant every earlier in 0..to {
        if earlier != from and found[earlier] is some(cost) {
          has_sure_link(links, from, earlier, cost)
        }
      }

      if to == from { continue }
      cost = paths.cost(to) else continue
      route = routes.add_path(paths, to, road_of_edge, edit added)
      links.push(Link { from, to, cost, route })
    }

    prove every leg: Leg {
      cost = route_cost(trip.roads, leg.route)
      if leg.start == from
          and cost <= trip.penalty
          and leg_end(trip.roads, atlas, leg.start, leg.route) is some(to)
          and to < junction_count
          and to != from {
        has_sure_link(links, from, to, cost)
      }
    } by {
      leg_is_no_shortcut(trip, atlas, found, leg.start, leg.route)
    }
  }

  links
}
