// Gives each place on a map a number, so that later steps needn't look up names.

import ./trip { Road, Trip }

// The numbers of a road's two places.
internal data PlacePair { from: u32, to: u32 }

// `pairs` has each road's places, or none if it's always closed and so joins nothing.
internal type Places {
  internal readonly pairs: List<PlacePair?>,
  internal readonly start: Size,
  internal readonly destination: Size,
  internal readonly count: Size,
  numbers: ProofOnly<Map<Text, Size>>,
}

internal spec fn Places.number(self, name: Str) -> Size? { @numbers.get(name) }

internal spec fn Places.are_of(self, trip: Trip) -> Bool {
  @number(trip.destination) == @destination
    and @number(trip.start) == @start
    and @pairs.size == trip.roads.size
    and every at, road in trip.roads { is_pair_of(@pairs[at], road, @numbers) }
}

spec fn is_pair_of(found: PlacePair?, road: Road, numbers: Map<Text, Size>) -> Bool {
  pair = found else return road.is_always_closed()
  not road.is_always_closed()
    and numbers.get(road.from) == pair.from
    and numbers.get(road.to) == pair.to
}

internal fn Places.of(trip: Trip) -> Places {
  claim result.are_of(trip)

  var numbers = Map<Text, Size>()
  destination = number_of(edit numbers, trip.destination)
  start = number_of(edit numbers, trip.start)

  var pairs = List<PlacePair?>.filled(trip.roads.size, none)
  for at, road in trip.roads {
    invariant numbers.get(trip.destination) == destination and numbers.get(trip.start) == start
    invariant every earlier in 0..at { is_pair_of(pairs[earlier], trip.roads[earlier], numbers) }
    invariant every later in at..pairs.size { pairs[later] is none }

    if road.is_always_closed() { continue }
    from = number_of(edit numbers, road.from)
    pairs[at] = PlacePair { from: u32(from), to: u32(number_of(edit numbers, road.to)) }
  }

  Places { pairs, start, destination, count: numbers.size, numbers: proof_only(numbers) }
}

fn number_of(edit numbers: Map<Text, Size>, name: Str) -> Size {
  next = numbers.size
  numbers.get_or_insert(name, next)
}
