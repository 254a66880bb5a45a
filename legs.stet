// Says what it means for the links between junctions to leave out nothing that the roads allow.

import ./atlas { Atlas, destination }
import ./junctions { Link }
import ./rules { is_sure, route_cost }
import ./trip { Road, Trip }

// What a traveler has driven since they were last at a junction, apart from roads that the atlas
// leaves out.
internal spec data Leg { start: Int, route: [Int] }

// The other node that a road leads to, or none if it's left out or can't be entered here.
internal spec fn far_node(roads: [Road], atlas: Atlas, number: Int, here: Int) -> Int? {
  road = try roads.get(number)
  ends = try atlas.ends_of(number)
  if here == ends.from { return ends.to }
  if here == ends.to and not road.is_one_way { return ends.from }
  none
}

// Where a route leads, or none unless its roads join up, never close and pass through no junction.
internal spec fn leg_end(roads: [Road], atlas: Atlas, start: Int, route: [Int]) -> Int? {
  last = route.last() else return start
  here = try leg_end(roads, atlas, start, route[..route.size - 1])
  if (route.size > 1 and here < atlas.junction_count) or not is_sure(roads, last, []) {
    return none
  }

  far_node(roads, atlas, last, here)
}

internal spec fn has_sure_link(links: [Link], from: Int, to: Int, limit: Int) -> Bool {
  any link in links {
    link.from == from and link.to == to and link.risk is none and link.cost <= limit
  }
}

// Each leg from this junction to another has a link that's no dearer, unless it costs more than
// the penalty.
internal spec fn covers_legs(trip: Trip, atlas: Atlas, links: [Link], from: Int) -> Bool {
  opaque
  every leg: Leg {
    cost = route_cost(trip.roads, leg.route)
    if leg.start == from
        and cost <= trip.penalty
        and leg_end(trip.roads, atlas, leg.start, leg.route) is some(to)
        and to < atlas.junction_count
        and to != from {
      has_sure_link(links, from, to, cost)
    }
  }
}

// The road is a link from one junction to the other, if the trip goes on.
internal spec fn covers_risk(
  links: [Link],
  risks: [Int],
  number: Int,
  cost: Int,
  from: Int,
  to: Int,
) -> Bool {
  from == destination or any link in links {
    link.from == from
      and link.to == to
      and link.cost == cost
      and link.risk is some(risk)
      and risks.get(risk) == number
  }
}

// Each uncertain road that isn't left out has a link for each way that it can be driven.
internal spec fn covers_risks(roads: [Road], atlas: Atlas, links: [Link], risks: [Int]) -> Bool {
  every number, road in roads {
    if 0 < road.closure.times < road.closure.out_of and atlas.ends_of(number) is some(ends) {
      covers_risk(links, risks, number, road.cost, ends.from, ends.to)
        and (road.is_one_way or covers_risk(links, risks, number, road.cost, ends.to, ends.from))
    }
  }
}

// A path leaves a junction from a second node, so that none can pass through it.
internal spec fn exit_node(atlas: Atlas, node: Int) -> Int {
  if node < atlas.junction_count { node + atlas.node_count } else { node }
}

internal spec fn has_edge(
  edges: [(Int, Int)],
  road_of_edge: [Int],
  number: Int,
  from: Int,
  to: Int,
) -> Bool {
  any index, edge in edges {
    edge.0 == from and edge.1 == to and road_of_edge.get(index) == number
  }
}

// Each sure road that isn't left out has an edge for each way that it can be driven.
internal spec fn has_edges(
  roads: [Road],
  atlas: Atlas,
  edges: [(Int, Int)],
  road_of_edge: [Int],
) -> Bool {
  every number, road in roads {
    if road.closure.times == 0 and atlas.ends_of(number) is some(ends) {
      has_edge(edges, road_of_edge, number, ends.from, ends.to)
        and (road.is_one_way or has_edge(edges, road_of_edge, number, ends.to, ends.from))
    }
  }
}

internal spec fn reaches(costs: [Int?], node: Int, limit: Int) -> Bool {
  0 <= node < costs.size and costs[node] is some(cost) and cost <= limit
}

// No sure road is a shortcut to these costs, which are from one node to each of the others.
internal spec fn are_cheapest(trip: Trip, atlas: Atlas, costs: [Int?]) -> Bool {
  every number, road in trip.roads {
    if road.closure.times == 0 and atlas.ends_of(number) is some(ends) {
      is_relaxed(costs, exit_node(atlas, ends.from), ends.to, road.cost, trip.penalty)
        and (road.is_one_way
          or is_relaxed(costs, exit_node(atlas, ends.to), ends.from, road.cost, trip.penalty))
    }
  }
}

internal spec fn is_relaxed(costs: [Int?], from: Int, to: Int, step: Int, limit: Int) -> Bool {
  if 0 <= from < costs.size and costs[from] is some(cost) and cost <= limit {
    reaches(costs, to, cost + step)
  }
}

// Then no leg is a shortcut either.
internal proof fn leg_is_no_shortcut(
  trip: Trip,
  atlas: Atlas,
  costs: [Int?],
  start: Int,
  route: [Int],
) {
  require are_cheapest(trip, atlas, costs), reaches(costs, exit_node(atlas, start), 0)

  spec cost = route_cost(trip.roads, route)
  claim if route.size > 0
      and cost <= trip.penalty
      and leg_end(trip.roads, atlas, start, route) is some(to) {
    reaches(costs, to, cost)
  }

  if route.size > 1 {
    leg_is_no_shortcut(trip, atlas, costs, start, route[..route.size - 1])
  }
}
