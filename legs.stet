// Says what it means for the links between junctions to leave out nothing that the roads allow.
// Throughout, `places` has the number of each place that's a junction.

import ./junctions { Link, destination }
import ./rules { far_end, is_in_doubt, is_sure, route_cost }
import ./trip { Road, Trip }

// What a traveler has driven since they were last at a junction.
internal spec data Leg { start: Text, route: [Int] }

// Where a route leads, or none unless its roads join up, never close and pass through no junction.
internal spec fn leg_end(roads: [Road], places: Map<Text, Size>, start: Str, route: [Int]) -> Str? {
  last = route.last() else return start
  here = try leg_end(roads, places, start, route[..route.size - 1])
  if (route.size > 1 and places.has(here)) or not is_sure(roads, last, []) { return none }
  far_end(roads, last, here)
}

internal spec fn has_sure_link(links: [Link], from: Int, to: Int, limit: Int) -> Bool {
  any link in links {
    link.from == from and link.to == to and link.risk is none and link.cost <= limit
  }
}

// Each leg from this junction to another has a link that's no dearer, unless it costs more than
// the penalty.
internal spec fn covers_legs(
  trip: Trip,
  places: Map<Text, Size>,
  links: [Link],
  from: Int,
) -> Bool {
  opaque
  every leg: Leg {
    cost = route_cost(trip.roads, leg.route)
    if places.get(leg.start) == from
        and cost <= trip.penalty
        and leg_end(trip.roads, places, leg.start, leg.route) is some(end)
        and places.get(end) is some(to)
        and to != from {
      has_sure_link(links, from, to, cost)
    }
  }
}

internal proof fn more_links_cover_legs(
  trip: Trip,
  places: Map<Text, Size>,
  links: [Link],
  more: [Link],
  from: Int,
) {
  require covers_legs(trip, places, links, from), every link in links { more.has(link) }
  claim covers_legs(trip, places, more, from)
}

// Both places are junctions, and the road is a link from one to the other, if the trip goes on.
internal spec fn covers_risk(
  places: Map<Text, Size>,
  links: [Link],
  risks: [Int],
  number: Int,
  cost: Int,
  entrance: Str,
  exit: Str,
) -> Bool {
  from = places.get(entrance) else return false
  to = places.get(exit) else return false
  from == destination or any link in links {
    link.from == from
      and link.to == to
      and link.cost == cost
      and link.risk is some(risk)
      and risks.get(risk) == number
  }
}

// Each uncertain road has a link for each way that it can be driven.
internal spec fn covers_risks(
  roads: [Road],
  places: Map<Text, Size>,
  links: [Link],
  risks: [Int],
) -> Bool {
  every number, road in roads {
    if 0 < road.closure.times < road.closure.out_of {
      covers_risk(places, links, risks, number, road.cost, road.from, road.to)
        and (road.is_one_way
          or covers_risk(places, links, risks, number, road.cost, road.to, road.from))
    }
  }
}

// The places were numbered after the junctions, which kept their numbers.
internal spec fn extends(all: Map<Text, Size>, places: Map<Text, Size>) -> Bool {
  all.size >= places.size
    and (every name, number in places { all.get(name) == number and number < places.size })
    and every name, number in all { places.has(name) or number >= places.size }
}

// A path leaves a junction from a second node, which is `first_exit` higher.
internal spec fn exit_node(node: Int, junction_count: Int, first_exit: Int) -> Int {
  if node < junction_count { node + first_exit } else { node }
}

internal spec fn has_edge(
  edges: [(Int, Int)],
  road_of_edge: [Int],
  number: Int,
  from: Int,
  to: Int,
) -> Bool {
  any index, edge in edges {
    edge.0 == from and edge.1 == to and road_of_edge.get(index) == number
  }
}

// Each sure road has an edge for each way that it can be driven.
internal spec fn has_edges(
  roads: [Road],
  all: Map<Text, Size>,
  edges: [(Int, Int)],
  road_of_edge: [Int],
) -> Bool {
  every number, road in roads {
    if road.closure.times == 0 {
      all.get(road.from) is some(from)
        and all.get(road.to) is some(to)
        and has_edge(edges, road_of_edge, number, from, to)
        and (road.is_one_way or has_edge(edges, road_of_edge, number, to, from))
    }
  }
}

internal spec fn reaches(costs: [Int?], node: Int, limit: Int) -> Bool {
  0 <= node < costs.size and costs[node] is some(cost) and cost <= limit
}

// No sure road is a shortcut to these costs, which are from one node to each of the others.
internal spec fn are_cheapest(
  trip: Trip,
  all: Map<Text, Size>,
  junction_count: Int,
  costs: [Int?],
) -> Bool {
  every road in trip.roads {
    if road.closure.times == 0 {
      all.get(road.from) is some(from)
        and all.get(road.to) is some(to)
        and is_relaxed(
          costs,
          exit_node(from, junction_count, all.size),
          to,
          road.cost,
          trip.penalty,
        )
        and (road.is_one_way
          or is_relaxed(
            costs,
            exit_node(to, junction_count, all.size),
            from,
            road.cost,
            trip.penalty,
          ))
    }
  }
}

internal spec fn is_relaxed(costs: [Int?], from: Int, to: Int, step: Int, limit: Int) -> Bool {
  if 0 <= from < costs.size and costs[from] is some(cost) and cost <= limit {
    reaches(costs, to, cost + step)
  }
}

// Then no leg is a shortcut either.
internal proof fn leg_is_no_shortcut(
  trip: Trip,
  places: Map<Text, Size>,
  all: Map<Text, Size>,
  costs: [Int?],
  start: Str,
  route: [Int],
) {
  require extends(all, places), are_cheapest(trip, all, places.size, costs)
  require places.get(start) is some(from) and reaches(costs, all.size + from, 0)

  spec cost = route_cost(trip.roads, route)
  claim if route.size > 0
      and cost <= trip.penalty
      and leg_end(trip.roads, places, start, route) is some(end) {
    all.get(end) is some(to) and reaches(costs, to, cost)
  }

  if route.size > 1 {
    leg_is_no_shortcut(trip, places, all, costs, start, route[..route.size - 1])
  }
}
