// Compares `plan` with a slow model that's written from the spec. The model moves one road at a
// time, may skip any look, and knows nothing of junctions or bounds.

import detours { Chance, Fraction, Trip, UnknownPlace }
import ./helpers/maps { SmallTrip, rambling_trip, random_trip }
import ./helpers/plain { directions, every_day, known_at_first, places_of, scale_of }
import ./helpers/searched { expect_direct_drives_and_settled_ties }

// `expected` is multiplied by the `out_of` of each road that hasn't been seen. As a pair, the two
// compare as plans do.
type Outlook = (Int, Int)

type Model { trip: Trip, places: List<Text>, solved: Map<List<Bool?>, Map<Text, Outlook>> }

// Returns the best outlook from each place, given which roads are known to be closed or open.
fn Model.solve(edit self, is_closed: List<Bool?>) -> Map<Text, Outlook> {
  if @solved.get(is_closed) is some(found) { return found }

  scale = scale_of(@trip, is_closed)
  var best = Map.of(@places, place => (place, (Int(@trip.penalty) * scale, Int(@trip.penalty))))
  best[@trip.destination] = (0, 0)

  for number, road in copy @trip.roads {
    if is_closed[number] is not none { continue }
    var after = copy is_closed
    after[number] = true
    if_closed = @solve(after)
    after[number] = false
    if_open = @solve(after)

    Chance { times, out_of } = road.closure
    for (place, _) in directions(road) {
      (shut, open) = (outlook(if_closed, place), outlook(if_open, place))
      looking = (times * shut.0 + (out_of - times) * open.0, max(shut.1, open.1))
      if looking < outlook(best, place) { best[place] = looking }
    }
  }

  for _ in @places {
    for number, road in @trip.roads {
      if is_closed[number] != false { continue }
      for (from, to) in directions(road) {
        rest = outlook(best, to)
        driving = (rest.0 + road.cost * scale, rest.1 + road.cost)
        if driving < outlook(best, from) { best[from] = driving }
      }
    }
  }

  @solved[is_closed] = best
  best
}

fn outlook(outlooks: Map<Text, Outlook>, place: Str) -> Outlook {
  outlooks.get(place) else panic("every place has an outlook")
}

fn expect_best(trip: Trip) {
  places = places_of(trip) else {
    expect detours.plan(trip) fails UnknownPlace { .. }
    return
  }

  var model = Model { trip, places, solved: Map() }
  known = trip.roads.map(known_at_first)
  (expected, worst) = outlook(model.solve(known), trip.start)

  plan = detours.plan(trip)
  expect plan.expected_cost == Fraction.of(expected, scale_of(trip, known))
  expect plan.worst_case == worst
  expect_direct_drives_and_settled_ties(plan)
}

test "any small map gets the best plan" (small: SmallTrip) { expect_best(small.trip()) }

// With the highest `dearest`, two roads in a row often cost more than a u32.
test "maps with several gambles get the best plan" {
  set_time_limit(120s)
  dearest = each(3, 50, 1_400_000_000)
  for seed in 0..200 { expect_best(random_trip(seed, dearest)) }
}

test "any map of nine places gets the best plan" (seed: u32) {
  set_time_limit(120s)
  expect_best(random_trip(seed, 20, 8))
}

test "maps with side roads get the best plan" {
  set_time_limit(120s)
  dearest = each(3, 50)
  for seed in 0..200 { expect_best(rambling_trip(seed, dearest)) }
}

// These are too large for the model. But `plan` panics unless its tree is safe and meets a proved
// lower bound, so any plan that it returns is the best.
test "maps of fourteen places get a plan" {
  set_time_limit(120s)
  dearest = each(3, 50, 1_400_000_000)
  var branch_count = 0
  for seed in 0..40 {
    plan = detours.plan(random_trip(seed, dearest, 13))
    expect_direct_drives_and_settled_ties(plan)
    branch_count += plan.branches.size
  }

  expect branch_count >= 1000
}

// A random penalty seldom ties with a way that's found partway through a trip.
test "ties are settled by the rules, whatever the penalty" {
  for seed in 0..200 {
    for penalty in 0..12 {
      trip = Trip { ..random_trip(seed, 3), penalty }
      expect_direct_drives_and_settled_ties(detours.plan(trip))
    }
  }
}

test "random maps often give plans with several branches" {
  sizes = List.filled_by(200, seed => detours.plan(random_trip(seed, 50)).branches.size)
  expect sizes.count(size => size >= 4) >= 20
}

test "the expected cost and worst case are those of living through every combination" {
  for seed in 0..200 {
    trip = random_trip(seed, 50)
    plan = detours.plan(trip)

    var mean = Fraction.of(0), worst = 0
    for (closed, chance) in every_day(trip) {
      cost = plan.follow(closed).cost
      mean = mean.add(chance.mul(Fraction.of(cost)))
      worst = max(worst, cost)
    }

    expect plan.expected_cost == mean and plan.worst_case == worst
  }
}

test "the chance of giving up is that of all the combinations on which the traveler does" {
  for seed in 0..200 {
    trip = random_trip(seed, 50)
    plan = detours.plan(trip)

    var total = Fraction.of(0)
    for (closed, chance) in every_day(trip) {
      if plan.follow(closed).ending == :gave_up { total = total.add(chance) }
    }

    expect plan.chance_of_giving_up() == total
  }
}
