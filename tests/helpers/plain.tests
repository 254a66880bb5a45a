// Slow, plain facts about a trip, for the models and checks that judge the package's answers. They
// follow the rules directly, and call none of the code that plans.

import detours { Chance, Fraction, Road, Trip }

// Each way that a road can be driven, from one place to another.
pub fn directions(road: Road) -> List<(Text, Text)> {
  if road.is_one_way {
    [(road.from, road.to)]
  } else {
    [(road.from, road.to), (road.to, road.from)]
  }
}

// The product of the `out_of` of each road that hasn't been seen.
pub fn scale_of(trip: Trip, is_closed: [Bool?]) -> Int {
  var scale = 1
  for number, road in trip.roads {
    if is_closed[number] is none { scale *= road.closure.out_of }
  }

  scale
}

// Returns whether the road is closed, or none if that takes a look.
pub fn known_at_first(road: Road) -> Bool? {
  if road.closure.times == 0 { return false }
  if road.closure.times == road.closure.out_of { return true }
  none
}

// Returns none if the trip has an unknown place.
pub fn places_of(trip: Trip) -> List<Text>? {
  places = Set.of(trip.roads.flat_map(road => [road.from, road.to]))
  if trip.start != trip.destination
      and not (places.has(trip.start) and places.has(trip.destination)) {
    return none
  }

  places.keys()
}

// Returns each combination of closures that can happen, with its chance.
pub fn every_day(trip: Trip) -> List<(Set<Int>, Fraction)> {
  var days: List<(Set<Int>, Fraction)> = [(Set(), Fraction.of(1))]
  for number, road in trip.roads {
    Chance { times, out_of } = road.closure
    if times == 0 { continue }
    days = days.flat_map(((closed, chance)) => [
      (closed, chance.mul(Fraction.of(out_of - times, out_of))),
      (closed.union(Set.of([number])), chance.mul(Fraction.of(times, out_of))),
    ])
  }

  days.filter(((_, chance)) => chance != Fraction.of(0))
}
