// The terms that the claims use. They describe a traveler who follows a tree on a day when the
// roads in `closed` are shut, and they call none of the code that they judge.

import ./fraction { Fraction, Ratio, ratio_product, ratio_sum, same_value }
import ./tree { Branch, Ending, Look, Sighting, Tree }
import ./trip { Chance, Road, Trip }

// No road is closed that has no chance of it. That's all that safety needs to assume of a day.
internal spec fn closes_no_sure_road(roads: [Road], closed: SpecSet<Int>) -> Bool {
  every number in 0..roads.size {
    if closed.has(number) { roads[number].closure.times > 0 }
  }
}

// The chance of just this combination isn't 0. So it closes no sure road, but it also closes every
// road that's always closed, and names no road that doesn't exist.
internal spec fn has_a_chance(roads: [Road], closed: SpecSet<Int>) -> Bool {
  (every number in closed.keys() { 0 <= number < roads.size })
    and every number, road in roads { times_of(road.closure, closed.has(number)) > 0 }
}

// How many times a road is closed, or else open, out of its chance's `out_of`.
internal spec fn times_of(closure: Chance, is_closed: Bool) -> Int {
  if is_closed { closure.times } else { closure.out_of - closure.times }
}

internal spec fn agrees(sightings: [Sighting], closed: SpecSet<Int>) -> Bool {
  every sighting in sightings { sighting.is_closed == closed.has(sighting.road) }
}

// Where a road leads from `here`, or none if the traveler isn't at a way into it.
internal spec fn far_end(roads: [Road], number: Int, here: Str) -> Str? {
  road = try roads.get(number)
  if here == road.from { return road.to }
  if here == road.to and not road.is_one_way { return road.from }
  none
}

// Where a route leads, or none if its roads don't join up.
internal spec fn end_of(roads: [Road], route: [Int], start: Str) -> Str? {
  last = route.last() else return start
  far_end(roads, last, try end_of(roads, route[..route.size - 1], start))
}

// The traveler drives only open roads that join up, looks only at a road that's in front of them,
// and either gives up or stops at the destination.
internal spec fn is_safe(trip: Trip, tree: Tree, start: Str, closed: SpecSet<Int>) -> Bool {
  here = end_of(trip.roads, tree.route, start) else return false
  if any number in tree.route { closed.has(number) } { return false }

  match tree.then {
    :arrive => here == trip.destination
    :give_up => true
    :look(look) if far_end(trip.roads, look.road, here) is none => false
    :look(look) if closed.has(look.road) => is_safe(trip, look.if_closed, here, closed)
    :look(look) => is_safe(trip, look.if_open, here, closed)
  }
}

// The same rules, as they look to a traveler who knows only what's in `seen`. They drive only roads
// that they know to be open, and look only at a road that could be either open or closed.
internal spec fn is_well_formed(trip: Trip, tree: Tree, start: Str, seen: [Sighting]) -> Bool {
  here = end_of(trip.roads, tree.route, start) else return false
  if any number in tree.route { not is_sure(trip.roads, number, seen) } { return false }

  match tree.then {
    :arrive => here == trip.destination
    :give_up => true
    :look(look) => far_end(trip.roads, look.road, here) is not none
      and is_in_doubt(trip.roads, look.road, seen)
      and is_well_formed(trip, look.if_open, here, seen + [seen_open(look)])
      and is_well_formed(trip, look.if_closed, here, seen + [seen_closed(look)])
  }
}

// No drive, from the start or a look to the next look or the end, visits a place twice.
internal spec fn has_direct_drives(roads: [Road], tree: Tree) -> Bool {
  is_direct(roads, tree.route)
    and if tree.then is :look(look) {
      has_direct_drives(roads, look.if_open) and has_direct_drives(roads, look.if_closed)
    }
}

// Wherever it's driven from, the route never comes back to that place or to one that it has passed.
internal spec fn is_direct(roads: [Road], route: [Int]) -> Bool {
  every start: Text {
    every later in 1..=route.size {
      if end_of(roads, route[..later], start) is some(here) {
        every earlier in 0..later { end_of(roads, route[..earlier], start) != here }
      }
    }
  }
}

internal spec fn seen_open(look: Look) -> Sighting {
  Sighting { road: look.road, is_closed: false }
}

internal spec fn seen_closed(look: Look) -> Sighting {
  Sighting { road: look.road, is_closed: true }
}

internal spec fn is_sure(roads: [Road], number: Int, seen: [Sighting]) -> Bool {
  road = roads.get(number) else return false
  road.closure.times == 0
    or any sighting in seen { sighting.road == number and not sighting.is_closed }
}

internal spec fn is_in_doubt(roads: [Road], number: Int, seen: [Sighting]) -> Bool {
  road = roads.get(number) else return false
  0 < road.closure.times < road.closure.out_of
    and every sighting in seen { sighting.road != number }
}

internal spec fn route_cost(roads: [Road], route: [Int]) -> Int {
  route.sum(number => Int(roads.get(number)?.cost else 0))
}

// The roads that the traveler drives, in order.
internal spec fn route_of(tree: Tree, closed: SpecSet<Int>) -> [Int] {
  tree.route + match tree.then {
    :arrive | :give_up => []
    :look(look) if closed.has(look.road) => route_of(look.if_closed, closed)
    :look(look) => route_of(look.if_open, closed)
  }
}

// What the traveler pays in all.
internal spec fn cost_of(trip: Trip, tree: Tree, closed: SpecSet<Int>) -> Int {
  route_cost(trip.roads, tree.route) + match tree.then {
    :arrive => 0
    :give_up => trip.penalty
    :look(look) if closed.has(look.road) => cost_of(trip, look.if_closed, closed)
    :look(look) => cost_of(trip, look.if_open, closed)
  }
}

// What the traveler pays on the dearest way through a tree.
internal spec fn dearest_cost(trip: Trip, tree: Tree) -> Int {
  route_cost(trip.roads, tree.route) + match tree.then {
    :arrive => 0
    :give_up => trip.penalty
    :look(look) => max(dearest_cost(trip, look.if_open), dearest_cost(trip, look.if_closed))
  }
}

// A limit of none allows any cost.
internal spec fn fits(cost: Int, limit: Int?) -> Bool {
  if limit is some(most) { cost <= most }
}

internal spec fn ending_of(tree: Tree, closed: SpecSet<Int>) -> Ending {
  match tree.then {
    :arrive => :arrived
    :give_up => :gave_up
    :look(look) if closed.has(look.road) => ending_of(look.if_closed, closed)
    :look(look) => ending_of(look.if_open, closed)
  }
}

// The sightings are of different roads, each of which could be either open or closed.
internal spec fn are_independent(roads: [Road], sightings: [Sighting]) -> Bool {
  every at, sighting in sightings {
    roads.get(sighting.road) is some(road)
      and 0 < road.closure.times < road.closure.out_of
      and every earlier in 0..at { sightings[earlier].road != sighting.road }
  }
}

// The chance of making all of these sightings, if they're independent.
internal spec fn chance_of(roads: [Road], sightings: [Sighting]) -> Ratio {
  last = sightings.last() else return Ratio { top: 1, bottom: 1 }
  closure = roads.get(last.road)?.closure else return Ratio { top: 0, bottom: 1 }
  earlier = chance_of(roads, sightings[..sightings.size - 1])
  ratio_product(earlier, Ratio { top: times_of(closure, last.is_closed), bottom: closure.out_of })
}

internal spec fn is_chance_of(roads: [Road], sightings: [Sighting], chance: Fraction) -> Bool {
  are_independent(roads, sightings) and same_value(chance.ratio(), chance_of(roads, sightings))
}

internal spec fn total_chance(branches: [Branch]) -> Ratio {
  last = branches.last() else return Ratio { top: 0, bottom: 1 }
  ratio_sum(total_chance(branches[..branches.size - 1]), last.chance.ratio())
}

// The sum of the chances of the branches that give up.
internal spec fn surrender_chance(branches: [Branch]) -> Ratio {
  last = branches.last() else return Ratio { top: 0, bottom: 1 }
  earlier = surrender_chance(branches[..branches.size - 1])
  if last.ending == :gave_up { ratio_sum(earlier, last.chance.ratio()) } else { earlier }
}

// The sum of each branch's chance times its cost.
internal spec fn weighted_sum(branches: [Branch]) -> Ratio {
  last = branches.last() else return Ratio { top: 0, bottom: 1 }
  share = ratio_product(last.chance.ratio(), Ratio { top: last.cost, bottom: 1 })
  ratio_sum(weighted_sum(branches[..branches.size - 1]), share)
}
