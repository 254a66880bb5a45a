// Slow, plain facts about a trip, for the models and checks that judge the package's answers. They
// follow the rules directly, and call none of the code that plans.

import detours { Chance, Fraction, Road, Trip }

// Returns each combination of closures that can happen, with its chance.
pub fn every_day(trip: Trip) -> List<(Set<Int>, Fraction)> {
  var days: List<(Set<Int>, Fraction)> = [(Set(), Fraction.of(1))]
  for number, road in trip.roads {
    Chance { times, out_of } = road.closure
    if times == 0 { continue }
    days = days.flat_map(((closed, chance)) => [
      (closed, chance.mul(Fraction.of(out_of - times, out_of))),
      (closed.union(Set.of([number])), chance.mul(Fraction.of(times, out_of))),
    ])
  }

  days.filter(((_, chance)) => chance != Fraction.of(0))
}
