// Made-up trips that the tests in this folder share.

import detours { Chance, Fraction, Road, Trip }
import random

// Roads join places whose numbers are close, and the uncertain ones are cheap, so that most plans
// have to gamble. With a low `dearest`, many choices tie. The places are numbered from 0 to `last`,
// and `last - 1` of the roads are uncertain.
pub fn random_trip(seed: Int, dearest: Int, last: Int = 6) -> Trip {
  var rng = random.new(u64(seed)), roads = List<Road>()
  for number in 0..2 * last - 1 {
    from = if number < last { number } else { rng.below(last) }
    to = min(from + 1 + rng.below(3), last)
    is_one_way = rng.below(5) == 0
    if number % 2 == 0 {
      cost = u32(rng.below(3 * dearest))
      roads.push(Road { from: "{from}", to: "{to}", cost, is_one_way })
    } else {
      out_of = 2 + rng.below(6)
      closure = Chance { times: 1 + rng.below(out_of - 1), out_of }
      cost = u32(rng.below(dearest))
      roads.push(Road { from: "{from}", to: "{to}", cost, closure, is_one_way })
    }
  }

  Trip { roads, start: "0", destination: "{last}", penalty: rng.below(2 * last * dearest) }
}

// A small random trip, with more roads among its places and some new ones. They make dead ends,
// loops, islands and other ways through. One trip in four starts and ends anywhere.
pub fn rambling_trip(seed: Int, dearest: Int) -> Trip {
  var trip = random_trip(seed, dearest, 4), rng = random.new(u64(seed) + 1)
  for added in 0..rng.below(8) {
    trip.roads.push(Road {
      from: "{rng.below(6 + added)}",
      to: "{3 + rng.below(4 + added)}",
      cost: u32(rng.below(3)),
      closure: Chance { times: [0, 0, 1, 1, 2, 3][rng.below(6)], out_of: 3 },
      is_one_way: rng.below(5) == 0,
    })
  }

  rng.shuffle(edit trip.roads)
  if rng.below(4) == 0 {
    trip.start = trip.roads[0].from
    trip.destination = trip.roads[1].to
  }

  trip
}

// Returns each combination of closures that can happen, with its chance.
pub fn every_day(trip: Trip) -> List<(Set<Int>, Fraction)> {
  var days: List<(Set<Int>, Fraction)> = [(Set(), Fraction.of(1))]
  for number, road in trip.roads {
    Chance { times, out_of } = road.closure
    if times == 0 { continue }
    days = days.flat_map(((closed, chance)) => [
      (closed, chance.mul(Fraction.of(out_of - times, out_of))),
      (closed.union(Set.of([number])), chance.mul(Fraction.of(times, out_of))),
    ])
  }

  days.filter(((_, chance)) => chance != Fraction.of(0))
}
