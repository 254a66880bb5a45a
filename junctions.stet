// Shrinks a road map to the few places where something can be learned or decided, so that the
// search takes the same time however many ordinary roads there are.

import graph
import ./atlas { Atlas, Ends, destination }
import ./legs {
  Leg, are_cheapest, covers_legs, covers_risks, exit_node, has_edges, has_sure_link, is_relaxed,
  leg_end, leg_is_no_shortcut,
}
import ./routes { Route, Routes }
import ./rules { is_in_doubt, route_cost }
import ./trip { Road, Trip }

// A way from one junction to another that passes through none. It's either one uncertain road,
// whose index in `Junctions.risks` is `risk`, or the cheapest route over roads that never close.
// Its roads are in `Junctions.routes`.
internal data Link { from: Size, to: Size, cost: Int, route: Route, risk: Size? = none }
  where cost >= 0

// The links that begin and end at a junction, as indexes in `Junctions.links`.
internal data Junction { exits: List<Size> = [], entries: List<Size> = [] }

// `risks` has the numbers of the uncertain roads that the atlas hasn't left out. No link leaves the
// destination, since the trip ends there.
internal type Junctions {
  internal readonly all: List<Junction>,
  internal readonly links: List<Link>,
  internal readonly routes: Routes,
  internal readonly risks: List<Int>,
  internal readonly atlas: Atlas,
}
  claim are_listed(@all, @links)
  claim every at, junction in @all {
    every index in junction.exits { index < @links.size and @links[index].from == at }
  }
  claim every link in @links {
    if link.risk is some(risk) { risk < @risks.size }
  }

// Each link is among the exits of one junction, and among the entries of another.
internal spec fn are_listed(all: [Junction], links: [Link]) -> Bool {
  every index, link in links {
    link.from < all.size
      and all[link.from].exits.has(index)
      and link.to < all.size
      and all[link.to].entries.has(index)
  }
}

// The links leave out nothing that a traveler could do on the trip's roads.
internal spec fn Junctions.covers(self, trip: Trip) -> Bool {
  @atlas.is_of(trip)
    and (every number in @risks { is_risk(trip.roads, @atlas, number) })
    and (every later in 0..@risks.size {
      every earlier in 0..later { @risks[earlier] < @risks[later] }
    })
    and covers_risks(trip.roads, @atlas, @links, @risks)
    and every from in destination + 1..@atlas.junction_count {
      covers_legs(trip, @atlas, @links, from)
    }
}

spec fn is_risk(roads: [Road], atlas: Atlas, number: Int) -> Bool {
  is_in_doubt(roads, number, []) and atlas.ends_of(number) is not none
}

internal fn Junctions.of(trip: Trip) -> Junctions {
  claim result.covers(trip)

  atlas = Atlas.of(trip)
  var risks = List<Int>(), links = List<Link>(), routes = Routes()
  for number, road in trip.roads {
    invariant every earlier in risks { earlier < number and is_risk(trip.roads, atlas, earlier) }
    invariant covers_risks(trip.roads[..number], atlas, links, risks)

    if not road.is_uncertain() { continue }
    Ends { from, to } = atlas.ends[number] else continue
    link = Link { from, to, cost: road.cost, route: routes.add([number]), risk: risks.size }
    links.push(link)
    if not road.is_one_way { links.push(Link { ..link, from: to, to: from }) }
    risks.push(number)
  }

  var all = List.filled(atlas.junction_count, Junction {})
  links.retain(link => link.from != destination)
  sure = sure_links(trip, atlas, edit routes)
  prove every from in destination + 1..atlas.junction_count {
    covers_legs(trip, atlas, links + sure, from)
  }

  links.append(sure)
  for index, link in links {
    all[link.from].exits.push(index)
    all[link.to].entries.push(index)
  }

  Junctions { all, links, routes, risks, atlas }
}

// Returns the links over roads that never close.
fn sure_links(trip: Trip, atlas: Atlas, edit routes: Routes) -> List<Link> {
  claim every link in result { link.risk is none }
  claim every from in destination + 1..atlas.junction_count {
    covers_legs(trip, atlas, result, from)
  }

  junction_count = atlas.junction_count
  var edges = List<(Int, Int)>(), road_of_edge = List<Int>()
  for number, road in trip.roads {
    invariant edges.size == road_of_edge.size
    invariant has_edges(trip.roads[..number], atlas, edges, road_of_edge)

    if not road.is_always_open() { continue }
    Ends { from, to } = atlas.ends[number] else continue
    edges.push((from, to))
    road_of_edge.push(number)
    if road.is_one_way { continue }
    edges.push((to, from))
    road_of_edge.push(number)
  }

  // The roads out of a junction leave from a second node, so that no path can pass through it.
  first_exit = atlas.node_count
  spec plain_edges = edges
  for edit edge in edges {
    if edge.0 < junction_count { edge.0 += first_exit }
  }

  prove every index, edge in plain_edges {
    edges[index].0 == exit_node(atlas, edge.0) and edges[index].1 == edge.1
  }

  network = graph.Network.from_edges(first_exit + junction_count, edges)
    else panic("a map has fewer than 2^29 roads")
  costs = road_of_edge.map(number => trip.roads[number].cost)

  var links = List<Link>()
  for from in destination + 1..junction_count {
    // Adding this junction's links keeps those of the earlier ones.
    invariant every earlier in destination + 1..from { covers_legs(trip, atlas, links, earlier) }

    paths = network.shortest_paths([first_exit + from], costs)
    spec found = range_list(0, first_exit + junction_count).map(node => paths.cost(node))
    prove every index, edge in edges {
      is_relaxed(found, edge.0, edge.1, costs[index], trip.penalty)
    }

    prove are_cheapest(trip, atlas, found)

    var added = Map<Size, Route>()
    spec before = links
    for to in 0..junction_count {
      invariant before.is_prefix_of(links)
      invariant every earlier in 0..to {
        if earlier != from and found[earlier] is some(cost) {
          has_sure_link(links, from, earlier, cost)
        }
      }

      if to == from { continue }
      cost = paths.cost(to) else continue
      route = routes.add_path(paths, to, road_of_edge, edit added)
      links.push(Link { from, to, cost, route })
    }

    prove every leg: Leg {
      cost = route_cost(trip.roads, leg.route)
      if leg.start == from
          and cost <= trip.penalty
          and leg_end(trip.roads, atlas, leg.start, leg.route) is some(to)
          and to < junction_count
          and to != from {
        has_sure_link(links, from, to, cost)
      }
    } by {
      leg_is_no_shortcut(trip, atlas, found, leg.start, leg.route)
    }
  }

  links
}
