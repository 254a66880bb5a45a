// The lemmas behind the claims in forecast.stet. Most of them show that an updated tree is well
// formed, unless it drives a road that used to be sure and no longer is.

part of plan

// All that `with_forecast` needs to know, when `new` is `tree` without its needless looks.
proof fn update_is_sound(
  before: Trip,
  after: Trip,
  road: Int,
  closure: Chance,
  tree: Tree,
  new: Tree,
) {
  require differs_only_at(before, after, road), after.roads[road].closure == closure
  require is_well_formed(before, tree, before.start, []), is_safe_in_place_of(after, new, tree)

  claim after.roads == with_chance(before.roads, road, closure)

  // The old tree's worst case stands, and so do its looks if the road is still in doubt.
  claim dearest_cost(after, tree) == dearest_cost(before, tree)
  claim if 0 < closure.times < closure.out_of { looks_are_in_doubt(after, tree) }

  // The new tree is refused only if the old one could now meet a closure,
  claim is_well_formed(after, new, after.start, [])
    or any closed: SpecSet<Int> { meets_closure(after.roads, tree, road, closed) }

  // and if it's accepted, it meets none.
  claim every closed: SpecSet<Int> {
    if is_safe(after, new, after.start, closed) {
      every number in route_of(new, closed) { not closed.has(number) }
    }
  } by {
    avoids_closed_roads(after, new, after.start, closed)
  }

  dearest_cost_ignores_chances(before, after, tree)
  looks_stay_in_doubt(before, after, tree, before.start, [])

  // Either the tree can still be followed, or it counts on the road, and fails when that's closed.
  stays_followable(before, after, road, tree, before.start, [], [])
  closed_day = day_with(after.roads, []).with_key(road)
  drive_can_meet_closure(before, after, road, tree, before.start, [], closed_day)
}

spec fn looks_are_in_doubt(trip: Trip, tree: Tree) -> Bool {
  :look(look) = tree.then else return true
  is_in_doubt(trip.roads, look.road, [])
    and looks_are_in_doubt(trip, look.if_open)
    and looks_are_in_doubt(trip, look.if_closed)
}

proof fn looks_stay_in_doubt(before: Trip, after: Trip, tree: Tree, start: Str, seen: [Sighting]) {
  require is_well_formed(before, tree, start, seen)
  claim if (every number in 0..before.roads.size {
    if is_in_doubt(before.roads, number, []) { is_in_doubt(after.roads, number, []) }
  }) {
    looks_are_in_doubt(after, tree)
  }

  if tree.then is :look(look) and end_of(before.roads, tree.route, start) is some(here) {
    looks_stay_in_doubt(before, after, look.if_open, here, seen + [seen_open(look)])
    looks_stay_in_doubt(before, after, look.if_closed, here, seen + [seen_closed(look)])
  }
}

proof fn dearest_cost_ignores_chances(before: Trip, after: Trip, tree: Tree) {
  require differs_only_in_chances(before, after)
  claim dearest_cost(after, tree) == dearest_cost(before, tree)

  if tree.then is :look(look) {
    dearest_cost_ignores_chances(before, after, look.if_open)
    dearest_cost_ignores_chances(before, after, look.if_closed)
  }
}

// The tree is well formed, except that it may look at a road that's always open or always closed.
spec fn can_be_followed(trip: Trip, tree: Tree, start: Str, seen: [Sighting]) -> Bool {
  :look(look) = tree.then else return is_well_formed(trip, tree, start, seen)
  here = end_of(trip.roads, tree.route, start) else return false
  if any number in tree.route { not is_sure(trip.roads, number, seen) } { return false }

  road = trip.roads.get(look.road) else return false
  if times_of(road.closure, is_closed: true) == 0 {
    return can_be_followed(trip, look.if_open, here, seen)
  }

  if times_of(road.closure, is_closed: false) == 0 {
    return can_be_followed(trip, look.if_closed, here, seen)
  }

  far_end(trip.roads, look.road, here) is not none
    and is_in_doubt(trip.roads, look.road, seen)
    and can_be_followed(trip, look.if_open, here, seen + [seen_open(look)])
    and can_be_followed(trip, look.if_closed, here, seen + [seen_closed(look)])
}

// The tree counts on a road that never closed before, and now may.
spec fn loses_a_road(before: Trip, after: Trip, road: Int, tree: Tree) -> Bool {
  is_sure(before.roads, road, []) and not is_sure(after.roads, road, []) and drives(tree, road)
}

spec fn drives(tree: Tree, road: Int) -> Bool {
  tree.route.has(road)
    or (tree.then is :look(look) and (drives(look.if_open, road) or drives(look.if_closed, road)))
}

spec fn differs_only_at(before: Trip, after: Trip, road: Int) -> Bool {
  differs_only_in_chances(before, after)
    and 0 <= road < before.roads.size
    and every number, now in after.roads {
      if number != road { now.closure == before.roads[number].closure }
    }
}

// `seen` is what the driver would have seen before, and `known` leaves out what's now certain.
proof fn stays_followable(
  before: Trip,
  after: Trip,
  road: Int,
  tree: Tree,
  start: Str,
  seen: [Sighting],
  known: [Sighting],
) {
  require differs_only_at(before, after, road), is_well_formed(before, tree, start, seen)
  require every sighting in known { seen.has(sighting) }
  require every sighting in seen {
    if not sighting.is_closed { is_sure(after.roads, sighting.road, known) }
  }

  claim loses_a_road(before, after, road, tree) or can_be_followed(after, tree, start, known)

  end_ignores_chances(before, after, tree.route, start)
  if tree.then is :look(look) and end_of(before.roads, tree.route, start) is some(here) {
    (open, shut) = ([seen_open(look)], [seen_closed(look)])
    if times_of(after.roads[look.road].closure, is_closed: true) == 0 {
      stays_followable(before, after, road, look.if_open, here, seen + open, known)
    } else if times_of(after.roads[look.road].closure, is_closed: false) == 0 {
      stays_followable(before, after, road, look.if_closed, here, seen + shut, known)
    } else {
      stays_followable(before, after, road, look.if_open, here, seen + open, known + open)
      stays_followable(before, after, road, look.if_closed, here, seen + shut, known + shut)
    }
  }
}

proof fn end_ignores_chances(before: Trip, after: Trip, route: [Int], start: Str) {
  require differs_only_in_chances(before, after)
  claim end_of(after.roads, route, start) == end_of(before.roads, route, start)

  if not route.is_empty() {
    end_ignores_chances(before, after, route[..route.size - 1], start)
  }
}

// A tree that suits both sides of a look needs only what the two sides both know.
proof fn needs_no_look(
  trip: Trip,
  tree: Tree,
  start: Str,
  one: [Sighting],
  other: [Sighting],
  both: [Sighting],
) {
  require every sighting in both { one.has(sighting) }
  require every sighting in one {
    if other.has(sighting) { both.has(sighting) }
  }

  claim if is_well_formed(trip, tree, start, one) and is_well_formed(trip, tree, start, other) {
    is_well_formed(trip, tree, start, both)
  }

  if tree.then is :look(look) and end_of(trip.roads, tree.route, start) is some(here) {
    (open, shut) = ([seen_open(look)], [seen_closed(look)])
    needs_no_look(trip, look.if_open, here, one + open, other + open, both + open)
    needs_no_look(trip, look.if_closed, here, one + shut, other + shut, both + shut)
  }
}

// Every branch can happen, so a road that's driven anywhere is driven on some day when it's closed.
proof fn drive_can_meet_closure(
  before: Trip,
  after: Trip,
  road: Int,
  tree: Tree,
  start: Str,
  seen: [Sighting],
  day: SpecSet<Int>,
) {
  require differs_only_at(before, after, road), is_well_formed(before, tree, start, seen)
  require if loses_a_road(before, after, road, tree) {
    has_a_chance(after.roads, day) and day.has(road) and agrees(seen, day)
  }

  claim if loses_a_road(before, after, road, tree) {
    any closed: SpecSet<Int> {
      agrees(seen, closed) and meets_closure(after.roads, tree, road, closed)
    }
  }

  if not tree.route.has(road)
      and tree.then is :look(look)
      and end_of(before.roads, tree.route, start) is some(here) {
    drive_can_meet_closure(
      before,
      after,
      road,
      look.if_open,
      here,
      seen + [seen_open(look)],
      day.without(look.road),
    )
    drive_can_meet_closure(
      before,
      after,
      road,
      look.if_closed,
      here,
      seen + [seen_closed(look)],
      day.with_key(look.road),
    )
  }
}

proof fn avoids_closed_roads(trip: Trip, tree: Tree, start: Str, closed: SpecSet<Int>) {
  claim if is_safe(trip, tree, start, closed) {
    every number in route_of(tree, closed) { not closed.has(number) }
  }

  if tree.then is :look(look) and end_of(trip.roads, tree.route, start) is some(here) {
    avoids_closed_roads(trip, look.if_open, here, closed)
    avoids_closed_roads(trip, look.if_closed, here, closed)
  }
}

// Where a driver is, and what they've seen.
spec data Viewpoint { place: Text, seen: List<Sighting> }

// Wherever the old tree can be followed, the new one is well formed.
spec fn is_safe_in_place_of(trip: Trip, new: Tree, tree: Tree) -> Bool {
  every view: Viewpoint { is_safe_at(trip, new, tree, view) }
}

spec fn is_safe_at(trip: Trip, new: Tree, tree: Tree, view: Viewpoint) -> Bool {
  if can_be_followed(trip, tree, view.place, view.seen) {
    is_well_formed(trip, new, view.place, view.seen)
  }
}

spec fn is_joined(whole: Tree, route: [Int], rest: Tree) -> Bool {
  whole.route == route + rest.route and identical(whole.then, rest.then)
}

// A look can give way to a tree that's safe in place of each side that can happen.
proof fn look_can_go(trip: Trip, tree: Tree, rest: Tree) {
  require tree.then is :look(look)
    and trip.roads.get(look.road) is some(road)
    and (times_of(road.closure, is_closed: false) == 0
      or is_safe_in_place_of(trip, rest, look.if_open))
    and (times_of(road.closure, is_closed: true) == 0
      or is_safe_in_place_of(trip, rest, look.if_closed))
  claim every new: Tree {
    if is_joined(new, tree.route, rest) { is_safe_in_place_of(trip, new, tree) }
  }

  prove every new: Tree {
    every view: Viewpoint {
      if is_joined(new, tree.route, rest) { is_safe_at(trip, new, tree, view) }
    }
  } by {
    routes_join(trip.roads, tree.route, rest.route, view.place)
    if tree.then is :look(look) and end_of(trip.roads, tree.route, view.place) is some(here) {
      (open, shut) = (view.seen + [seen_open(look)], view.seen + [seen_closed(look)])
      if is_in_doubt(trip.roads, look.road, []) {
        needs_no_look(trip, rest, here, open, shut, view.seen)
      }
    }
  }
}

// A look can stay, with a safe tree in place of each of its sides.
proof fn look_can_stay(trip: Trip, tree: Tree, new: Tree) {
  require tree.then is :look(look)
    and new.then is :look(kept)
    and new.route == tree.route
    and kept.road == look.road
    and is_in_doubt(trip.roads, look.road, [])
    and is_safe_in_place_of(trip, kept.if_open, look.if_open)
    and is_safe_in_place_of(trip, kept.if_closed, look.if_closed)
  claim is_safe_in_place_of(trip, new, tree)
}
