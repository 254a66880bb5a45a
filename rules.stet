// The terms that the claims use. They describe a traveler who follows a tree on a day when the
// roads in `closed` are shut, and they call none of the code that they judge.

import ./tree { Sighting, Tree }
import ./trip { Road, Trip }

// No road is closed that has no chance of it.
internal spec fn can_happen(roads: [Road], closed: Set<Int>) -> Bool {
  every number in 0..roads.size {
    if closed.has(number) { roads[number].closure.times > 0 }
  }
}

internal spec fn agrees(sightings: [Sighting], closed: Set<Int>) -> Bool {
  every sighting in sightings { sighting.is_closed == closed.has(sighting.road) }
}

// Where a road leads from `here`, or none if the traveler isn't at a way into it.
internal spec fn far_end(roads: [Road], number: Int, here: Str) -> Str? {
  road = try roads.get(number)
  if here == road.from { return road.to }
  if here == road.to and not road.is_one_way { return road.from }
  none
}

// Where a route leads, or none if its roads don't join up.
internal spec fn end_of(roads: [Road], route: [Int], start: Str) -> Str? {
  last = route.last() else return start
  far_end(roads, last, try end_of(roads, route[..route.size - 1], start))
}

// The traveler drives only open roads that join up, looks only at a road that's in front of them,
// and either gives up or stops at the destination.
internal spec fn is_safe(trip: Trip, tree: Tree, start: Str, closed: Set<Int>) -> Bool {
  here = end_of(trip.roads, tree.route, start) else return false
  if any number in tree.route { closed.has(number) } { return false }

  match tree.then {
    :arrive => here == trip.destination
    :give_up => true
    :look(look) if far_end(trip.roads, look.road, here) is none => false
    :look(look) if closed.has(look.road) => is_safe(trip, look.if_closed, here, closed)
    :look(look) => is_safe(trip, look.if_open, here, closed)
  }
}
