// Compares `with_forecast` with a slow model that's written from the rules in README.md. It works
// out each updated tree and refusal apart from the program, from a flat list of steps for each
// branch. The prices that it expects come from following the old plan on every possible day.

import detours { Chance, DrivenWithoutLooking, Ending, Fraction, Plan, Sighting, Tree, Trip }
import random
import ./helpers/maps { SmallTrip, random_trip }
import ./helpers/plain { every_day }
import ./helpers/trees { look }

type Step = drive(Int) | see(Int, Bool) | end(Ending)

// What the driver does on each branch, with the open side of a look first.
fn scripts_of(tree: Tree) -> List<List<Step>> {
  rests: List<List<Step>> = match tree.then {
    :arrive => [[:end(:arrived)]]
    :give_up => [[:end(:gave_up)]]
    :look(look) => scripts_of(look.if_open).map(rest => [Step.see(look.road, false)] + rest)
      + scripts_of(look.if_closed).map(rest => [Step.see(look.road, true)] + rest)
  }

  rests.map(rest => tree.route.map(number => Step.drive(number)) + rest)
}

// The rest of each script that begins with these steps.
fn after(scripts: [List<Step>], steps: [Step]) -> List<List<Step>> {
  scripts
    .filter(script => script.first_items(steps.size) == steps)
    .map(script => copy script[steps.size..])
}

// Keeps one side of a look, without the look itself, in the scripts that reach it by `before`.
fn keep_side(
  scripts: [List<Step>],
  before: [Step],
  road: Int,
  is_closed: Bool,
) -> List<List<Step>> {
  var kept = List<List<Step>>()
  for script in scripts {
    if script.first_items(before.size) != before {
      kept.push(script)
    } else if script[before.size] == :see(road, is_closed) {
      kept.push(before + script[before.size + 1..])
    }
  }

  kept
}

// Takes out the first look that the new chance settles, or whose two sides are the same, wherever
// it is. Returns none if there isn't one.
fn without_one_look(scripts: [List<Step>], road: Int, closure: Chance) -> List<List<Step>>? {
  for script in scripts {
    for at, step in script {
      :see(seen, _) = step else continue
      before = script[..at]
      if seen == road and closure.times == closure.out_of {
        return keep_side(scripts, before, seen, true)
      }

      if (seen == road and closure.times == 0)
          or after(scripts, before + [Step.see(seen, false)])
            == after(scripts, before + [Step.see(seen, true)]) {
        return keep_side(scripts, before, seen, false)
      }
    }
  }

  none
}

// Returns the updated plan, or none if the update is rightly refused.
fn expect_updated(plan: Plan, road: Int, closure: Chance) -> Plan? {
  var scripts = scripts_of(plan.tree)
  if closure.times > 0
      and scripts.any(script => script.has(:drive(road)) and not script.has(:see(road, false))) {
    expect plan.with_forecast(road, closure) fails DrivenWithoutLooking(refusal)
      and refusal.road == road
    return none
  }

  while without_one_look(scripts, road, closure) is some(fewer) { scripts = fewer }

  var trip: Trip = plan.trip
  trip.roads[road].closure = closure
  updated = plan.with_forecast(road, closure)
  expect updated.trip.value == trip and scripts_of(updated.tree) == scripts
  expect updated.worst_case <= plan.worst_case

  // The prices are those of living through every day of the new forecast with the old plan.
  var mean = Fraction.of(0), giving_up = Fraction.of(0), worst = 0
  for (closed, chance) in every_day(trip) {
    // The old plan can't be told of a closure that it thought impossible.
    journey = plan.follow(closed.filter(at => plan.trip.roads[at].closure.times > 0))
    expect updated.follow(closed) == journey and not journey.route.any(at => closed.has(at))
    mean = mean.add(chance.mul(Fraction.of(journey.cost)))
    worst = max(worst, journey.cost)
    if journey.ending == :gave_up { giving_up = giving_up.add(chance) }
  }

  expect updated.expected_cost == mean and updated.worst_case == worst
  expect updated.chance_of_giving_up() == giving_up
  updated
}

const forecasts: List<Chance> = [
  Chance { times: 0, out_of: 5 },
  Chance { times: 2, out_of: 7 },
  Chance { times: 3, out_of: 3 },
]

fn expect_every_update(plan: Plan) {
  for road in 0..plan.trip.roads.size {
    for closure in forecasts { _ = expect_updated(plan, road, closure) }
  }
}

// A safe tree that wanders, and often looks at a road for little or no reason. `is_closed` has the
// roads that have been seen. The same `style` gives the same tree, but for the odd whim.
fn wander(
  trip: Trip,
  start: Str,
  is_closed: Map<Int, Bool>,
  style: Int,
  edit whims: random.Rng,
) -> Tree {
  var rng = random.new(u64(style) + if whims.below(8) == 0 { 1 } else { 0 })
  var route = List<Int>(), here = start
  for _ in 0..rng.below(3) {
    for number, road in trip.roads {
      if rng.below(3) > 0 { continue }
      if road.closure.times > 0 and is_closed.get(number) != false { continue }
      here = road.leads_from(here) else continue
      route.push(number)
    }
  }

  for number, road in trip.roads {
    if not (0 < road.closure.times < road.closure.out_of) or is_closed.has(number) { continue }
    if road.leads_from(here) is none or rng.below(4) == 0 { continue }

    var seen = copy is_closed
    next_style = rng.below(1_000_000)
    seen[number] = false
    if_open = wander(trip, here, seen, next_style, edit whims)
    seen[number] = true
    return look(route, number, if_open, wander(trip, here, seen, next_style, edit whims))
  }

  Tree { route, then: if here == trip.destination { :arrive } else { :give_up } }
}

fn written_by_hand(trip: Trip, seed: Int) -> Plan {
  var whims = random.new(u64(seed))
  Plan.from_tree(trip, wander(trip, trip.start, Map(), seed, edit whims))
}

test "a plan for any small map is updated as the model says" (small: SmallTrip, seed: u32) {
  expect_every_update(written_by_hand(small.trip(), seed))
}

test "the search's plans are updated as the model says" {
  set_time_limit(120s)
  for seed in 0..60 {
    for plan in detours.trade_offs(random_trip(seed, 50)) { expect_every_update(plan) }
  }
}

test "hand-written plans are updated as the model says" {
  set_time_limit(120s)
  for seed in 0..100 {
    expect_every_update(written_by_hand(random_trip(seed, 50), seed))
  }
}

test "wandering plans often have looks whose sides are the same, or become so" {
  var always_same = 0, newly_same = 0
  for seed in 0..1000 {
    plan = written_by_hand(random_trip(seed, 50), seed)
    tidy = plan.with_forecast(0, plan.trip.roads[0].closure)
    if tidy.tree != plan.tree { always_same += 1 }

    for road in 1..plan.trip.roads.size by 2 {
      seen_open = Sighting { road, is_closed: false }
      possible = tidy.branches.count(branch => not branch.sightings.has(seen_open))
      if tidy.with_forecast(road, Chance.percent(100)).branches.size < possible { newly_same += 1 }
    }
  }

  expect always_same >= 20 and newly_same >= 20
}

test "a run of forecasts is applied as the model says" (seed: u32) {
  var rng = random.new(seed)
  var plan = written_by_hand(random_trip(seed, 50), seed)
  for _ in 0..8 {
    (road, closure) = (rng.below(plan.trip.roads.size), forecasts[rng.below(forecasts.size)])
    plan = expect_updated(plan, road, closure) else continue
  }
}
