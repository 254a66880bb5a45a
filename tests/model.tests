// Compares `plan` with a slow model that's written from the spec. The model moves one road at a
// time, may skip any look, and knows nothing of junctions or bounds.

import detours { Chance, Fraction, Road, Tree, Trip, UnknownPlace }
import ./helpers/maps { SmallTrip, rambling_trip, random_trip }
import ./helpers/plain { every_day }

// `expected` is multiplied by the `out_of` of each road that hasn't been seen. As a pair, the two
// compare as plans do.
type Outlook = (Int, Int)

type Model { trip: Trip, places: List<Text>, solved: Map<List<Bool?>, Map<Text, Outlook>> }

// Returns the best outlook from each place, given which roads are known to be closed or open.
fn Model.solve(edit self, is_closed: List<Bool?>) -> Map<Text, Outlook> {
  if @solved.get(is_closed) is some(found) { return found }

  scale = scale_of(@trip, is_closed)
  var best = Map.of(@places, place => (place, (Int(@trip.penalty) * scale, Int(@trip.penalty))))
  best[@trip.destination] = (0, 0)

  for number, road in copy @trip.roads {
    if is_closed[number] is not none { continue }
    var after = copy is_closed
    after[number] = true
    if_closed = @solve(after)
    after[number] = false
    if_open = @solve(after)

    Chance { times, out_of } = road.closure
    for (place, _) in directions(road) {
      (shut, open) = (outlook(if_closed, place), outlook(if_open, place))
      looking = (times * shut.0 + (out_of - times) * open.0, max(shut.1, open.1))
      if looking < outlook(best, place) { best[place] = looking }
    }
  }

  for _ in @places {
    for number, road in @trip.roads {
      if is_closed[number] != false { continue }
      for (from, to) in directions(road) {
        rest = outlook(best, to)
        driving = (rest.0 + road.cost * scale, rest.1 + road.cost)
        if driving < outlook(best, from) { best[from] = driving }
      }
    }
  }

  @solved[is_closed] = best
  best
}

fn outlook(outlooks: Map<Text, Outlook>, place: Str) -> Outlook {
  outlooks.get(place) else panic("every place has an outlook")
}

pub fn directions(road: Road) -> List<(Text, Text)> {
  if road.is_one_way {
    [(road.from, road.to)]
  } else {
    [(road.from, road.to), (road.to, road.from)]
  }
}

pub fn scale_of(trip: Trip, is_closed: [Bool?]) -> Int {
  var scale = 1
  for number, road in trip.roads {
    if is_closed[number] is none { scale *= road.closure.out_of }
  }

  scale
}

pub fn known_at_first(road: Road) -> Bool? {
  if road.closure.times == 0 { return false }
  if road.closure.times == road.closure.out_of { return true }
  none
}

// Returns none if the trip has an unknown place.
pub fn places_of(trip: Trip) -> List<Text>? {
  places = Set.of(trip.roads.flat_map(road => [road.from, road.to]))
  if trip.start != trip.destination
      and not (places.has(trip.start) and places.has(trip.destination)) {
    return none
  }

  places.keys()
}

fn expect_best(trip: Trip) {
  places = places_of(trip) else {
    expect detours.plan(trip) fails UnknownPlace { .. }
    return
  }

  var model = Model { trip, places, solved: Map() }
  known = trip.roads.map(known_at_first)
  (expected, worst) = outlook(model.solve(known), trip.start)

  plan = detours.plan(trip)
  expect plan.expected_cost == Fraction.of(expected, scale_of(trip, known))
  expect plan.worst_case == worst
  expect_ties_settled(trip, plan.tree, trip.start, known.map(is_closed => is_closed == false))
}

// Costs alone don't show these three rules: no drive visits a place twice, no look has two sides
// that are the same, and nobody gives up while a way that's known to be open costs no more than the
// penalty.
pub fn expect_ties_settled(trip: Trip, tree: Tree, start: Str, is_open: [Bool]) {
  var here = start, visited: List<Text> = [start]
  for number in tree.route {
    here = trip.roads[number].leads_from(here) else panic("a plan's roads join up")
    expect not visited.has(here)
    visited.push(here)
  }

  match tree.then {
    :arrive => {}
    :give_up => if cheapest_open_way(trip, here, is_open) is some(cost) {
      expect cost > trip.penalty
    }
    :look(look) => {
      expect look.if_open != look.if_closed
      expect_ties_settled(trip, look.if_closed, here, is_open)

      var after = copy is_open
      after[look.road] = true
      expect_ties_settled(trip, look.if_open, here, after)
    }
  }
}

fn cheapest_open_way(trip: Trip, start: Str, is_open: [Bool]) -> Int? {
  var costs = Map<Text, Int>()
  costs[start] = 0
  for _ in trip.roads {
    for number, road in trip.roads {
      if not is_open[number] { continue }
      for (from, to) in directions(road) {
        cost = road.cost + (costs.get(from) else continue)
        costs[to] = min(cost, costs.get(to) else cost)
      }
    }
  }

  costs.get(trip.destination)
}

test "any small map gets the best plan" (small: SmallTrip) { expect_best(small.trip()) }

// With the highest `dearest`, two roads in a row often cost more than a u32.
test "maps with several gambles get the best plan" {
  set_time_limit(120s)
  dearest = each(3, 50, 1_400_000_000)
  for seed in 0..200 { expect_best(random_trip(seed, dearest)) }
}

test "any map of nine places gets the best plan" (seed: u32) {
  set_time_limit(120s)
  expect_best(random_trip(seed, 20, 8))
}

test "maps with side roads get the best plan" {
  set_time_limit(120s)
  dearest = each(3, 50)
  for seed in 0..200 { expect_best(rambling_trip(seed, dearest)) }
}

// These are too large for the model. But `plan` panics unless its tree is safe and meets a proved
// lower bound, so any plan that it returns is the best.
test "maps of fourteen places get a plan" {
  set_time_limit(120s)
  dearest = each(3, 50, 1_400_000_000)
  var branch_count = 0
  for seed in 0..40 {
    trip = random_trip(seed, dearest, 13)
    plan = detours.plan(trip)
    is_open = trip.roads.map(road => road.closure.times == 0)
    expect_ties_settled(trip, plan.tree, trip.start, is_open)
    branch_count += plan.branches.size
  }

  expect branch_count >= 1000
}

// A random penalty seldom ties with a way that's found partway through a trip.
test "ties are settled by the rules, whatever the penalty" {
  for seed in 0..200 {
    for penalty in 0..12 {
      trip = Trip { ..random_trip(seed, 3), penalty }
      is_open = trip.roads.map(road => road.closure.times == 0)
      expect_ties_settled(trip, detours.plan(trip).tree, trip.start, is_open)
    }
  }
}

test "those maps do make plans branch" {
  sizes = List.filled_by(200, seed => detours.plan(random_trip(seed, 50)).branches.size)
  expect sizes.count(size => size >= 4) >= 20
}

test "the expected cost and worst case are those of living through every combination" {
  for seed in 0..200 {
    trip = random_trip(seed, 50)
    plan = detours.plan(trip)

    var mean = Fraction.of(0), worst = 0
    for (closed, chance) in every_day(trip) {
      cost = plan.follow(closed).cost
      mean = mean.add(chance.mul(Fraction.of(cost)))
      worst = max(worst, cost)
    }

    expect plan.expected_cost == mean and plan.worst_case == worst
  }
}

test "the chance of giving up is that of all the combinations on which the traveler does" {
  for seed in 0..200 {
    trip = random_trip(seed, 50)
    plan = detours.plan(trip)

    var total = Fraction.of(0)
    for (closed, chance) in every_day(trip) {
      if plan.follow(closed).ending == :gave_up { total = total.add(chance) }
    }

    expect plan.chance_of_giving_up() == total
  }
}
