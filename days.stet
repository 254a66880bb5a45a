// Lets proofs count days in place of adding and multiplying fractions.
//
// Picture a calendar with one day for each way of picking one of every road's `out_of` cases. Its
// days are all equally likely, so a chance is a number of days, over the length of the calendar.

import ./fraction {
  Ratio, is_less, product_keeps_value, ratio_product, ratio_sum, same_value, sum_keeps_value,
}
import ./rules {
  are_independent, chance_of, dearest_cost, is_chance_of, route_cost, seen_closed, seen_open,
  times_of, total_chance, weighted_sum,
}
import ./state { Status }
import ./tree { Branch, Sighting, Tree }
import ./trip { Chance, Road, Trip }

// How many of a road's cases fit its status.
internal spec fn cases_of(closure: Chance, status: Status) -> Int {
  if status == :unseen { closure.out_of } else { times_of(closure, status == :closed) }
}

// How many days fit what's known, which has a status for each of the closures.
internal spec fn day_count(closures: [Chance], known: [Status]) -> Int {
  claim result >= 0
  claim if every status in known { status == :unseen } { result > 0 }
  claim if every closure in closures { 0 < closure.times < closure.out_of } { result > 0 }

  closure = closures.last() else return 1
  status = known.last() else return 1
  day_count(closures[..closures.size - 1], known[..known.size - 1]) * cases_of(closure, status)
}

// Seeing a road keeps the share of the days that its chance says.
internal proof fn seeing_shares_days(closures: [Chance], known: [Status], at: Int, status: Status) {
  require closures.size == known.size, 0 <= at < known.size, known[at] == :unseen
  claim day_count(closures, known.with_item_at(at, status)) * closures[at].out_of
    == day_count(closures, known) * cases_of(closures[at], status)

  last = known.size - 1
  if at < last {
    seeing_shares_days(closures[..last], known[..last], at, status)
  }
}

// On each day, a road is either open or closed.
internal proof fn seeing_splits_days(closures: [Chance], known: [Status], at: Int) {
  require closures.size == known.size, 0 <= at < known.size, known[at] == :unseen
  claim day_count(closures, known)
    == day_count(closures, known.with_item_at(at, :open))
      + day_count(closures, known.with_item_at(at, :closed))

  // The days when it's open are one share.
  seeing_shares_days(closures, known, at, :open)

  // Those when it's closed make up the whole.
  seeing_shares_days(closures, known, at, :closed)
}

internal spec fn status_seen(sighting: Sighting) -> Status {
  if sighting.is_closed { :closed } else { :open }
}

// Each road's status after these sightings.
spec fn statuses(roads: [Road], seen: [Sighting]) -> [Status] {
  claim result.size == roads.size
  claim every number in 0..roads.size {
    if every sighting in seen { sighting.road != number } { result[number] == :unseen }
  }

  last = seen.last() else return roads.map(_ => Status.unseen)
  earlier = statuses(roads, seen[..seen.size - 1])
  if 0 <= last.road < roads.size {
    earlier.with_item_at(last.road, status_seen(last))
  } else {
    earlier
  }
}

// How many days give these sightings. With none, that's the whole calendar.
internal spec fn days_with(roads: [Road], seen: [Sighting]) -> Int {
  opaque

  claim result >= 0, if seen.is_empty() { result > 0 }

  day_count(roads.map(road => road.closure), statuses(roads, seen))
}

internal proof fn sighting_shares_days(roads: [Road], seen: [Sighting], next: Sighting) {
  require 0 <= next.road < roads.size, every sighting in seen { sighting.road != next.road }
  claim days_with(roads, seen + [next]) * roads[next.road].closure.out_of
    == days_with(roads, seen) * cases_of(roads[next.road].closure, status_seen(next))

  closures = roads.map(road => road.closure)
  seeing_shares_days(closures, statuses(roads, seen), next.road, status_seen(next))
}

internal proof fn look_splits_days(roads: [Road], seen: [Sighting], road: Int) {
  require 0 <= road < roads.size, every sighting in seen { sighting.road != road }
  claim days_with(roads, seen)
    == days_with(roads, seen + [Sighting { road, is_closed: false }])
      + days_with(roads, seen + [Sighting { road, is_closed: true }])

  // The two shares make up the whole.
  sighting_shares_days(roads, seen, Sighting { road, is_closed: false })
  sighting_shares_days(roads, seen, Sighting { road, is_closed: true })
}

// A number of days, as a share of the calendar.
internal spec fn per_day(roads: [Road], count: Int) -> Ratio {
  Ratio { top: count, bottom: days_with(roads, []) }
}

proof fn chance_is_share_of_days(roads: [Road], seen: [Sighting]) {
  require are_independent(roads, seen)
  claim same_value(chance_of(roads, seen), per_day(roads, days_with(roads, seen)))

  if seen.last() is some(last) {
    earlier = seen[..seen.size - 1]
    chance_is_share_of_days(roads, earlier)
    sighting_shares_days(roads, earlier, last)
    prove earlier + [last] == seen
  }
}

internal proof fn chances_add_as_days(roads: [Road], branches: [Branch]) {
  require every branch in branches { is_chance_of(roads, branch.sightings, branch.chance) }
  claim same_value(
    total_chance(branches),
    per_day(roads, branches.sum(branch => days_with(roads, branch.sightings))),
  )

  if branches.last() is some(last) {
    chances_add_as_days(roads, branches[..branches.size - 1])
    chance_is_share_of_days(roads, last.sightings)
  }
}

// What following a tree costs, added up over all the days that give the sightings in `seen`.
internal spec fn total_cost(trip: Trip, tree: Tree, seen: [Sighting]) -> Int {
  route_cost(trip.roads, tree.route) * days_with(trip.roads, seen) + match tree.then {
    :arrive => 0
    :give_up => trip.penalty * days_with(trip.roads, seen)
    :look(look) => total_cost(trip, look.if_open, seen + [seen_open(look)])
      + total_cost(trip, look.if_closed, seen + [seen_closed(look)])
  }
}

// The tree is expected to cost more than this, or else the same with a worst case that's no lower.
internal spec fn is_lower_bound(expected: Ratio, worst: Int, trip: Trip, tree: Tree) -> Bool {
  mean = per_day(trip.roads, total_cost(trip, tree, []))
  is_less(expected, mean) or (same_value(expected, mean) and worst <= dearest_cost(trip, tree))
}

// What a branch costs, added up over its days.
internal spec fn branch_total(roads: [Road], branch: Branch) -> Int {
  branch.cost * days_with(roads, branch.sightings)
}

internal proof fn costs_add_as_days(roads: [Road], branches: [Branch]) {
  require every branch in branches { is_chance_of(roads, branch.sightings, branch.chance) }
  claim same_value(
    weighted_sum(branches),
    per_day(roads, branches.sum(branch => branch_total(roads, branch))),
  )

  if branches.last() is some(last) {
    costs_add_as_days(roads, branches[..branches.size - 1])
    chance_is_share_of_days(roads, last.sightings)
  }
}
