// Says what it means for the links between junctions to leave out nothing that the roads allow.

import ./atlas { Atlas, destination }
import ./link { Link }
import ./rules { is_sure, route_cost }
import ./trip { Road, Trip }

// What a traveler has driven since they were last at a junction, apart from roads that the atlas
// leaves out.
internal spec data Leg { start: Int, route: [Int] }

// The other node that a road leads to, or none if it's left out or can't be entered here.
internal spec fn far_node(roads: [Road], atlas: Atlas, number: Int, here: Int) -> Int? {
  road = try roads.get(number)
  ends = try atlas.ends_of(number)
  if here == ends.from { return ends.to }
  if here == ends.to and not road.is_one_way { return ends.from }
  none
}

// Where a route leads, or none unless its roads join up, never close and pass through no junction.
internal spec fn leg_end(roads: [Road], atlas: Atlas, start: Int, route: [Int]) -> Int? {
  last = route.last() else return start
  here = try leg_end(roads, atlas, start, route[..route.size - 1])
  if (route.size > 1 and here < atlas.junction_count) or not is_sure(roads, last, []) {
    return none
  }

  far_node(roads, atlas, last, here)
}

internal spec fn has_sure_link(links: [Link], from: Int, to: Int, limit: Int) -> Bool {
  any link in links {
    link.from == from and link.to == to and link.risk is none and link.cost <= limit
  }
}

// Each leg from this junction to another has a link that's no dearer, unless it costs more than
// the penalty.
internal spec fn covers_legs(trip: Trip, atlas: Atlas, links: [Link], from: Int) -> Bool {
  opaque
  every leg: Leg {
    cost = route_cost(trip.roads, leg.route)
    if leg.start == from
        and cost <= trip.penalty
        and leg_end(trip.roads, atlas, leg.start, leg.route) is some(to)
        and to < atlas.junction_count
        and to != from {
      has_sure_link(links, from, to, cost)
    }
  }
}

// The road is a link from one junction to the other, if the trip goes on.
internal spec fn covers_risk(
  links: [Link],
  risks: [Int],
  number: Int,
  cost: Int,
  from: Int,
  to: Int,
) -> Bool {
  from == destination or any link in links {
    link.from == from
      and link.to == to
      and link.cost == cost
      and link.risk is some(risk)
      and risks.get(risk) == number
  }
}

// Each uncertain road that isn't left out has a link for each way that it can be driven.
internal spec fn covers_risks(roads: [Road], atlas: Atlas, links: [Link], risks: [Int]) -> Bool {
  every number, road in roads {
    if 0 < road.closure.times < road.closure.out_of and atlas.ends_of(number) is some(ends) {
      covers_risk(links, risks, number, road.cost, ends.from, ends.to)
        and (road.is_one_way or covers_risk(links, risks, number, road.cost, ends.to, ends.from))
    }
  }
}
