// Compares ceilings and trade-offs with a slow model that's written from the rules. The model lists
// the prices of every plan that no other beats. It moves one road at a time, may skip any look, and
// knows nothing of junctions, bounds or budgets.

import detours { CeilingTooLow, Chance, Fraction, Plan, Trip, UnknownPlace }
import ./helpers/maps { SmallTrip, rambling_trip, random_trip }
import ./helpers/plain { directions, every_day, known_at_first, places_of, scale_of }
import ./helpers/searched { expect_direct_drives_and_settled_ties }

// A worst case, and an expected cost that's multiplied by the `out_of` of each unseen road.
type Prices = (Int, Int)

// The prices that can be had from each place.
type Offers = Map<Text, List<Prices>>

type Model { trip: Trip, places: List<Text>, solved: Map<List<Bool?>, Offers> }

fn Model.solve(edit self, is_closed: List<Bool?>) -> Offers {
  if @solved.get(is_closed) is some(found) { return found }

  scale = scale_of(@trip, is_closed)
  var offers = Offers()
  for place in @places {
    _ = offer(edit offers, place, (@trip.penalty, @trip.penalty * scale))
  }

  _ = offer(edit offers, @trip.destination, (0, 0))

  for number, road in copy @trip.roads {
    if is_closed[number] is not none { continue }
    var after = copy is_closed
    after[number] = true
    if_closed = @solve(after)
    after[number] = false
    if_open = @solve(after)

    Chance { times, out_of } = road.closure
    for (place, _) in directions(road) {
      for shut in offers_at(if_closed, place) {
        for open in offers_at(if_open, place) {
          looking = (max(shut.0, open.0), times * shut.1 + (out_of - times) * open.1)
          _ = offer(edit offers, place, looking)
        }
      }
    }
  }

  var has_changed = true
  while has_changed {
    has_changed = false
    for number, road in @trip.roads {
      if is_closed[number] != false { continue }
      for (from, to) in directions(road) {
        for rest in offers_at(offers, to) {
          driving = (rest.0 + road.cost, rest.1 + road.cost * scale)
          if offer(edit offers, from, driving) { has_changed = true }
        }
      }
    }
  }

  @solved[is_closed] = offers
  offers
}

// Returns false if the place already has prices that are as good in both ways.
fn offer(edit offers: Offers, place: Str, prices: Prices) -> Bool {
  edit kept = offers.get_or_insert(place, [])
  if kept.any(other => other.0 <= prices.0 and other.1 <= prices.1) { return false }
  kept.retain(other => other.0 < prices.0 or other.1 < prices.1)
  kept.push(prices)
  true
}

fn offers_at(offers: Offers, place: Str) -> List<Prices> {
  offers.get(place) else panic("every place has an offer")
}

// Returns the trip's unbeaten prices, with the lowest worst case first.
fn unbeaten_prices(trip: Trip, places: List<Text>) -> List<(Int, Fraction)> {
  var model = Model { trip, places, solved: Map() }
  known = trip.roads.map(known_at_first)
  offers_at(model.solve(known), trip.start)
    .sorted()
    .map(((worst, expected)) => { (worst, Fraction.of(expected, scale_of(trip, known))) })
}

fn expect_priced(plan: Plan, prices: (Int, Fraction)) {
  expect (plan.worst_case, plan.expected_cost) == prices
  expect_direct_drives_and_settled_ties(plan)
}

// The answer can only change at a worst case, so this tries each end of every range between two.
fn expect_best(trip: Trip) {
  places = places_of(trip) else {
    expect detours.plan_within(trip, -1) fails UnknownPlace { .. }
    expect detours.trade_offs(trip) fails UnknownPlace { .. }
    return
  }

  unbeaten = unbeaten_prices(trip, places)
  lowest = unbeaten[0].0
  expect detours.plan_within(trip, lowest - 1, max_states: 0) fails CeilingTooLow(refusal)
    and refusal == CeilingTooLow { ceiling: lowest - 1, lowest_worst_case: lowest }

  unlimited = detours.plan(trip)
  trade_offs = detours.trade_offs(trip)
  expect trade_offs.size == unbeaten.size and trade_offs.last()?.tree == unlimited.tree

  for at, prices in unbeaten {
    expect_priced(trade_offs[at], prices)
    highest = unbeaten.get(at + 1).map(next => next.0 - 1) else Int.max_value()
    for ceiling in [prices.0, highest] {
      plan = detours.plan_within(trip, ceiling)
      expect_priced(plan, prices)
      if unlimited.worst_case <= ceiling { expect plan.tree == unlimited.tree }
    }
  }
}

test "any small map gets its trade-offs, and the best plan under each ceiling" (small: SmallTrip) {
  expect_best(small.trip())
}

test "maps with several gambles get their trade-offs, and the best plan under each ceiling" {
  set_time_limit(120s)
  dearest = each(3, 50, 1_400_000_000)
  for seed in 0..150 { expect_best(random_trip(seed, dearest)) }
}

test "any map of eight places gets its trade-offs, and the best plan under each ceiling" (
  seed: u32,
) {
  set_time_limit(120s)
  expect_best(random_trip(seed, 20, 7))
}

test "maps with side roads get their trade-offs, and the best plan under each ceiling" {
  set_time_limit(120s)
  dearest = each(3, 50)
  for seed in 0..150 { expect_best(rambling_trip(seed, dearest)) }
}

test "random maps often have several trade-offs" {
  sizes = List.filled_by(150, seed => detours.trade_offs(random_trip(seed, 50)).size)
  expect sizes.count(size => size >= 3) >= 15
}

test "no combination of closures costs more than the ceiling" {
  for seed in 0..200 {
    trip = random_trip(seed, 50)
    ceiling = detours.plan(trip).worst_case - 1
    plan = detours.plan_within(trip, ceiling) catch CeilingTooLow(_) { continue }
    for (closed, _) in every_day(trip) { expect plan.follow(closed).cost <= ceiling }
  }
}

// A random penalty seldom ties with a way that's found partway through a trip.
test "ties under a ceiling are settled by the rules, whatever the penalty" {
  set_time_limit(120s)
  for seed in 0..200 {
    for penalty in 0..12 {
      trip = Trip { ..random_trip(seed, 3), penalty }
      for plan in detours.trade_offs(trip) { expect_direct_drives_and_settled_ties(plan) }
    }
  }
}

// These are too large for the model, but each plan is checked against a proved lower bound. A
// search for the trade-offs reuses its answers for other budgets, and one for a single ceiling
// starts afresh.
test "on maps of twelve places, a ceiling gets the last trade-off that's within it" {
  set_time_limit(120s)
  dearest = each(3, 1_400_000_000)
  var count = 0
  for seed in 0..30 {
    trip = random_trip(seed, dearest, 11)
    plans = detours.trade_offs(trip)
    for at in 1..plans.size {
      safer = plans[at - 1]
      plan = detours.plan_within(trip, plans[at].worst_case - 1)
      expect_priced(plan, (safer.worst_case, safer.expected_cost))
      count += 1
    }
  }

  expect count >= 20
}
