// The maps of the owner's cases, which the tests of ceilings, trade-offs and forecasts share.

import detours { Chance, Plan, Road, Trip }

// A plan's worst case and expected cost.
pub fn prices(plan: Plan) -> Text { "({plan.worst_case}, {plan.expected_cost})" }

pub fn road(from: Str, to: Str, cost: u32, times: Int = 0, out_of: Int = 1) -> Road {
  Road { from, to, cost, closure: Chance { times, out_of } }
}

pub fn to_the_lake(take roads: List<Road>, penalty: Int) -> Trip {
  Trip { roads, start: "Home", destination: "Lake", penalty }
}

pub fn one_gate(penalty: Int = 1000, out_of: Int = 4) -> Trip {
  to_the_lake(
    [road("Home", "Gate", 10), road("Gate", "Lake", 10, 1, out_of), road("Home", "Lake", 50)],
    penalty,
  )
}

// Getting to Mid costs 10 or 30, which decides whether there's enough left to try the gate.
pub fn two_ways_to_mid() -> Trip {
  roads: List<Road> = [
    road("Home", "Mid", 10, 1, 2),
    road("Home", "Mid", 30),
    road("Mid", "Gate", 10),
    road("Gate", "Lake", 10, 1, 4),
    road("Mid", "Lake", 50),
  ]

  to_the_lake(roads, 1000)
}

pub fn no_sure_way() -> Trip {
  roads: List<Road> = [
    road("Home", "Gate", 10),
    road("Gate", "Lake", 10, 1, 2),
    road("Gate", "Pass", 20),
    road("Pass", "Lake", 10, 1, 2),
  ]

  to_the_lake(roads, 100)
}

pub fn nothing_in_doubt() -> Trip {
  to_the_lake(
    [road("Home", "Gate", 10), road("Gate", "Lake", 10, 0, 1), road("Home", "Lake", 5, 1, 1)],
    100,
  )
}

pub fn alps() -> Trip {
  roads: List<Road> = [
    road("Zurich", "Altdorf", 65),
    road("Altdorf", "Wassen", 25),
    road("Wassen", "Andermatt", 12),
    road("Andermatt", "Airolo", 35, 45, 100),
    road("Wassen", "Airolo", 20, 10, 100),
    road("Airolo", "Bellinzona", 45),
    road("Zurich", "Chur", 85),
    road("Chur", "Splugen", 40),
    road("Splugen", "Bellinzona", 55, 15, 100),
    road("Andermatt", "Disentis", 45, 1, 2),
    road("Disentis", "Chur", 60),
    road("Disentis", "Biasca", 65, 3, 10),
    road("Biasca", "Bellinzona", 20),
    road("Bellinzona", "Milan", 80),
    road("Zurich", "Brenner", 230),
    road("Brenner", "Milan", 220),
  ]

  Trip { roads, start: "Zurich", destination: "Milan", penalty: 2000 }
}

// Each stage has a gate to try, and is twice as long as the one before.
pub fn eight_stages(scale: Int = 1) -> Trip {
  var roads = List<Road>()
  for at in 0..8 {
    unit = u32(scale << at)
    roads.push(road("{at}", "{at + 1}", 50 * unit))
    roads.push(road("{at}", "gate {at}", 10 * unit))
    roads.push(road("gate {at}", "{at + 1}", 10 * unit, 1, 4))
  }

  Trip { roads, start: "0", destination: "8", penalty: 1_000_000 * scale }
}
