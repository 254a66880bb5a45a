// Times the planner on one made-up map. The arguments are a shape, how many roads are uncertain,
// and optionally a ceiling, the word trade-offs, or a road's number and its new percent chance of
// closure.
//
//     grid      a town of 250,000 places, with uncertain shortcuts along the way
//     passes    a row of passes, any one of which will do
//     stages    a line of stages, each with an uncertain shortcut, so the tree doubles at each
//     tangle    a few places, with only uncertain roads between them
//     bridges   a river with uncertain bridges, and then one more uncertain road
//     farms     one pass, and uncertain dead ends at the start, none of which matters
//     banks     a river with uncertain bridges, and a road between any two places on a bank
//     doubling  stages with a gate to try, each twice as long as the last, so trade-offs abound
//     town      one pass, a sure road, and a town behind the start, whose streets are all side roads
//     suburb    the same, but the town has a second way out, which is too long to be of use
//     region    eight doubling stages, and COUNT sure roads that no plan touches

import detours { Chance, Plan, Road, Trip }
import random

fn grid(count: Int, edit rng: random.Rng) -> Trip {
  side = 500
  var roads = List<Road>()
  for x in 0..side {
    for y in 0..side {
      if x > 0 {
        roads.push(sure("{x - 1},{y}", "{x},{y}", 10 + rng.below(90)))
      }

      if y > 0 {
        roads.push(sure("{x},{y - 1}", "{x},{y}", 10 + rng.below(90)))
      }
    }
  }

  for _ in 0..count {
    (x, y) = (rng.below(side - 80), rng.below(side - 80))
    roads.push(uncertain("{x},{y}", "{x + 80},{y + 80}", 1000, edit rng))
  }

  Trip { roads, start: "0,0", destination: "{side - 1},{side - 1}", penalty: 1_000_000 }
}

fn passes(count: Int, edit rng: random.Rng) -> Trip {
  var roads = List<Road>()
  for at in 0..count {
    if at > 0 {
      roads.push(sure("gate {at - 1}", "gate {at}", 5 + rng.below(20)))
    }

    roads.push(uncertain("gate {at}", "end", 50 + rng.below(50), edit rng))
  }

  Trip { roads, start: "gate {count / 2}", destination: "end", penalty: 10_000 }
}

fn stages(count: Int, edit rng: random.Rng) -> Trip {
  var roads = List<Road>()
  for at in 0..count {
    roads.push(sure("{at}", "{at + 1}", 50 + rng.below(50)))
    roads.push(uncertain("{at}", "{at + 1}", 10 + rng.below(20), edit rng))
  }

  Trip { roads, start: "0", destination: "{count}", penalty: 10_000 }
}

fn tangle(count: Int, edit rng: random.Rng) -> Trip {
  var roads = List<Road>(), last = 0
  while roads.size < count {
    last += 1
    for from in 0..min(last, count - roads.size) {
      roads.push(uncertain("{from}", "{last}", (last - from) * (10 + rng.below(20)), edit rng))
    }
  }

  Trip { roads, start: "0", destination: "{last}", penalty: 10_000 }
}

fn bridges(count: Int, edit rng: random.Rng) -> Trip {
  var roads = List<Road>()
  for at in 1..count {
    roads.push(sure("start", "near {at}", 1 + rng.below(3)))
    roads.push(uncertain("near {at}", "far {at}", 100 + rng.below(10), edit rng))
    roads.push(sure("far {at}", "gate", 1 + rng.below(3)))
  }

  roads.push(uncertain("gate", "end", 10, edit rng))
  roads.push(sure("gate", "end", 1000))
  Trip { roads, start: "start", destination: "end", penalty: 10_000 }
}

fn farms(count: Int, edit rng: random.Rng) -> Trip {
  var roads: List<Road> = [sure("start", "gate", 10), uncertain("gate", "end", 10, edit rng)]
  for at in 1..count { roads.push(uncertain("start", "farm {at}", 10, edit rng)) }

  Trip { roads, start: "start", destination: "end", penalty: 10_000 }
}

fn banks(count: Int, edit rng: random.Rng) -> Trip {
  var roads = List<Road>()
  for at in 0..count {
    for other in 0..at {
      roads.push(sure("near {other}", "near {at}", 1000 + rng.below(3000)))
      roads.push(sure("far {other}", "far {at}", 1000 + rng.below(3000)))
    }

    // The first two places on the far bank have a road to the end, in place of a bridge.
    roads.push(
      if at < 2 {
        uncertain("far {at}", "end", 100, edit rng)
      } else {
        uncertain("near {at}", "far {at}", 10_000 + rng.below(30_000), edit rng)
      }
    )
  }

  roads.push(sure("near 0", "end", 1_000_000))
  Trip { roads, start: "near 0", destination: "end", penalty: 10_000_000 }
}

fn doubling(count: Int) -> Trip {
  var roads = List<Road>()
  for at in 0..count {
    roads.push(sure("{at}", "{at + 1}", 50 << at))
    roads.push(sure("{at}", "gate {at}", 10 << at))
    roads.push(Road { ..sure("gate {at}", "{at + 1}", 10 << at), closure: Chance.percent(25) })
  }

  Trip { roads, start: "0", destination: "{count}", penalty: 1_000_000 }
}

fn town(count: Int) -> Trip {
  var roads: List<Road> = [
    sure("start", "gate", 60_000),
    Road { ..sure("gate", "end", 20_000), closure: Chance.percent(5) },
    sure("start", "end", 200_000),
    sure("start", "0,0", 10_000),
  ]

  for x in 0..=count {
    for y in 0..12 {
      cost = 200 + (137 * x + 59 * y * y) % 400
      closure = Chance.percent(if x < count and y == 5 * x % 12 { 30 } else { 0 })
      roads.push(Road { ..sure("{x},{y}", "{x + 1},{y}", cost), closure })
      roads.push(sure("{x},{y}", "{x},{y + 1}", 800 - cost))
    }
  }

  Trip { roads, start: "start", destination: "end", penalty: 1_000_000 }
}

fn suburb(count: Int) -> Trip {
  var trip = town(count)
  trip.roads.push(sure("{count},11", "end", 500_000))
  trip
}

fn region(count: Int) -> Trip {
  var trip = doubling(8)
  for at in 0..count { trip.roads.push(sure("far {at}", "far {at + 1}", 7)) }
  trip
}

fn sure(from: Str, to: Str, cost: Int) -> Road { Road { from, to, cost: u32(cost) } }

fn uncertain(from: Str, to: Str, cost: Int, edit rng: random.Rng) -> Road {
  Road { ..sure(from, to, cost), closure: Chance.percent(10 + rng.below(60)) }
}

// Times an update, and a check of the same tree to compare it with.
fn timed_update(plan: Plan, road: Int, closure: Chance) -> Plan {
  began = Clock.monotonic()
  _ = Plan.from_tree(plan.trip, plan.tree)
  checked = Clock.monotonic()
  updated = plan.with_forecast(road, closure)
  Log.line("checked in {checked - began}, updated in {Clock.monotonic() - checked}")
  updated
}

fn usage() -> u8 {
  shapes = "grid|passes|stages|tangle|bridges|farms|banks|doubling|town|suburb|region"
  Log.line("usage: bench {shapes} COUNT [CEILING|trade-offs|ROAD PERCENT]")
  2
}

fn main() -> u8 {
  args = Env.args()
  [shape, number, ..] = args else return usage()
  count = number.to_int() else return usage()
  if count < 1 { return usage() }

  var rng = random.new(1)
  trip = match shape {
    "grid" => grid(count, edit rng)
    "passes" => passes(count, edit rng)
    "stages" => stages(count, edit rng)
    "tangle" => tangle(count, edit rng)
    "bridges" => bridges(count, edit rng)
    "farms" => farms(count, edit rng)
    "banks" => banks(count, edit rng)
    "doubling" => doubling(count)
    "town" => town(count)
    "suburb" => suburb(count)
    "region" => region(count)
    else => return usage()
  }

  began = Clock.monotonic()
  plans: List<Plan> = match args[2..] {
    [] => [detours.plan(trip)]
    ["trade-offs"] => detours.trade_offs(trip)
    [ceiling] => [detours.plan_within(trip, ceiling.to_int() else return usage())]
    [road, percent] => {
      closure = Chance.of(percent.to_int() else return usage(), 100) else return usage()
      [timed_update(detours.plan(trip), road.to_int() else return usage(), closure)]
    }
    else => return usage()
  }

  Log.line("planned in {Clock.monotonic() - began}")
  for plan in plans {
    expected = plan.expected_cost.to_float().to_fixed(6)
    Console.print("expected {expected}, worst {plan.worst_case}, {plan.branches.size} branches")
  }

  0
}
