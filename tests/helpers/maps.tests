// The trips that several files of tests share. First come the fixed maps, and then random ones.
//
// The prices that the tests of ceilings, trade-offs and forecasts expect on the fixed maps were
// worked out apart from the program. So if one of those tests fails, suspect the program.

import detours { Chance, Road, Trip }
import random

pub fn road(from: Str, to: Str, cost: u32, times: Int = 0, out_of: Int = 1) -> Road {
  Road { from, to, cost, closure: Chance { times, out_of } }
}

pub fn to_the_lake(take roads: List<Road>, penalty: Int) -> Trip {
  Trip { roads, start: "Home", destination: "Lake", penalty }
}

// The roads of the gate map.
pub const climb = 0
pub const pass = 1
pub const valley = 2

// The way through the gate costs 20 if the pass is open, and 70 if the traveler has to turn back.
pub fn gate_map(closure: Chance = Chance.percent(25), penalty: Int = 1000) -> Trip {
  roads: List<Road> = [
    road("Home", "Gate", 10),
    Road { ..road("Gate", "Lake", 10), closure },
    road("Home", "Lake", 50),
  ]

  to_the_lake(roads, penalty)
}

// Getting to Mid costs 10 or 30, which decides whether there's enough left to try the gate.
pub fn two_ways_to_mid() -> Trip {
  roads: List<Road> = [
    road("Home", "Mid", 10, 1, 2),
    road("Home", "Mid", 30),
    road("Mid", "Gate", 10),
    road("Gate", "Lake", 10, 1, 4),
    road("Mid", "Lake", 50),
  ]

  to_the_lake(roads, 1000)
}

pub fn no_sure_way() -> Trip {
  roads: List<Road> = [
    road("Home", "Gate", 10),
    road("Gate", "Lake", 10, 1, 2),
    road("Gate", "Pass", 20),
    road("Pass", "Lake", 10, 1, 2),
  ]

  to_the_lake(roads, 100)
}

pub fn nothing_in_doubt() -> Trip {
  to_the_lake(
    [road("Home", "Gate", 10), road("Gate", "Lake", 10, 0, 1), road("Home", "Lake", 5, 1, 1)],
    100,
  )
}

pub fn alps() -> Trip {
  roads: List<Road> = [
    road("Zurich", "Altdorf", 65),
    road("Altdorf", "Wassen", 25),
    road("Wassen", "Andermatt", 12),
    road("Andermatt", "Airolo", 35, 45, 100),
    road("Wassen", "Airolo", 20, 10, 100),
    road("Airolo", "Bellinzona", 45),
    road("Zurich", "Chur", 85),
    road("Chur", "Splugen", 40),
    road("Splugen", "Bellinzona", 55, 15, 100),
    road("Andermatt", "Disentis", 45, 1, 2),
    road("Disentis", "Chur", 60),
    road("Disentis", "Biasca", 65, 3, 10),
    road("Biasca", "Bellinzona", 20),
    road("Bellinzona", "Milan", 80),
    road("Zurich", "Brenner", 230),
    road("Brenner", "Milan", 220),
  ]

  Trip { roads, start: "Zurich", destination: "Milan", penalty: 2000 }
}

// Each stage has a gate to try, and is twice as long as the one before.
pub fn eight_stages(scale: Int = 1) -> Trip {
  var roads = List<Road>()
  for at in 0..8 {
    unit = u32(scale << at)
    roads.push(road("{at}", "{at + 1}", 50 * unit))
    roads.push(road("{at}", "gate {at}", 10 * unit))
    roads.push(road("gate {at}", "{at + 1}", 10 * unit, 1, 4))
  }

  Trip { roads, start: "0", destination: "8", penalty: 1_000_000 * scale }
}

// Roads join places whose numbers are close, and the uncertain ones are cheap, so that most plans
// have to gamble. With a low `dearest`, many choices tie. The places are numbered from 0 to `last`,
// and `last - 1` of the roads are uncertain.
pub fn random_trip(seed: Int, dearest: Int, last: Int = 6) -> Trip {
  var rng = random.new(u64(seed)), roads = List<Road>()
  for number in 0..2 * last - 1 {
    from = if number < last { number } else { rng.below(last) }
    to = min(from + 1 + rng.below(3), last)
    is_one_way = rng.below(5) == 0
    if number % 2 == 0 {
      cost = u32(rng.below(3 * dearest))
      roads.push(Road { from: "{from}", to: "{to}", cost, is_one_way })
    } else {
      out_of = 2 + rng.below(6)
      closure = Chance { times: 1 + rng.below(out_of - 1), out_of }
      cost = u32(rng.below(dearest))
      roads.push(Road { from: "{from}", to: "{to}", cost, closure, is_one_way })
    }
  }

  Trip { roads, start: "0", destination: "{last}", penalty: rng.below(2 * last * dearest) }
}

// A small random trip, with more roads among its places and some new ones. They make dead ends,
// loops, islands and other ways through. One trip in four starts and ends anywhere.
pub fn rambling_trip(seed: Int, dearest: Int) -> Trip {
  var trip = random_trip(seed, dearest, 4), rng = random.new(u64(seed) + 1)
  for added in 0..rng.below(8) {
    trip.roads.push(Road {
      from: "{rng.below(6 + added)}",
      to: "{3 + rng.below(4 + added)}",
      cost: u32(rng.below(3)),
      closure: Chance { times: [0, 0, 1, 1, 2, 3][rng.below(6)], out_of: 3 },
      is_one_way: rng.below(5) == 0,
    })
  }

  rng.shuffle(edit trip.roads)
  if rng.below(4) == 0 {
    trip.start = trip.roads[0].from
    trip.destination = trip.roads[1].to
  }

  trip
}

type Place = Int where 0 <= it < 4
type Thirds = Int where 0 <= it <= 3
type SmallRoad { from: Place, to: Place, cost: u32, thirds: Thirds, is_one_way: Bool }
type SmallMap = List<SmallRoad> where it.size <= 6

// This reaches the odd maps: empty ones, loops, twin roads, and free or very dear ones.
pub type SmallTrip { map: SmallMap, start: Place, end: Place, penalty: u32 }

pub fn SmallTrip.trip(self) -> Trip {
  roads = @map.map(small => Road {
    from: "{small.from}",
    to: "{small.to}",
    cost: small.cost,
    closure: Chance { times: small.thirds, out_of: 3 },
    is_one_way: small.is_one_way,
  })

  Trip { roads, start: "{@start}", destination: "{@end}", penalty: @penalty }
}
