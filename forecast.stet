// Brings a plan up to date with a new forecast for one road, without a search.

part of plan

// A forecast was given for a number that isn't one of the trip's roads.
pub data UnknownRoad { road: Int }

pub UnknownRoad is Shown {
  fn text(self) -> Text { "there's no road {@road}" }
}

// The plan counts on a road that had no chance of closure, and the forecast gives it one. The plan
// doesn't say what to do if it's closed, so the driver needs a new one.
pub data DrivenWithoutLooking { road: Int }

pub DrivenWithoutLooking is Shown {
  fn text(self) -> Text {
    "road {@road} may now be closed, and the plan drives it without looking"
  }
}

// Returns a plan with the same instructions, priced for a new chance that one road is closed. It
// needn't be the best plan, but its worst case is no higher than this one's.
//
// A look is left out if the new chance settles it, or if its two sides end up the same.
pub fn Plan.with_forecast(self, road: Int, closure: Chance) -> Plan
    fails UnknownRoad | DrivenWithoutLooking {
  claim (fails UnknownRoad) == not (0 <= road < @trip.roads.size)
  claim if fails UnknownRoad(refusal) { refusal.road == road }

  // It's refused just when the old instructions could now send the driver down a closed road.
  claim (fails DrivenWithoutLooking)
    == (0 <= road < @trip.roads.size and any closed: SpecSet<Int> {
      meets_closure(with_chance(@trip.roads, road, closure), @tree, road, closed)
    })

  claim if fails DrivenWithoutLooking(refusal) { refusal.road == road }

  // The trip has the new chance, so Plan's own claims say that it's priced exactly by that.
  claim if succeeds {
    differs_only_in_chances(@trip, result.trip) and every number, now in result.trip.roads {
      now.closure == if number == road { closure } else { @trip.roads[number].closure }
    }
  }

  claim if succeeds { result.worst_case <= @worst_case }

  // On any day that the new forecast allows, the driver does just what they would have done before.
  claim if succeeds {
    every closed: SpecSet<Int> {
      if has_a_chance(result.trip.roads, closed) { is_same_journey(result.tree, @tree, closed) }
    }
  }

  claim if succeeds { every_look_matters(result.tree) }

  // Unless the road is now known to be open or shut, a tree whose looks all matter is kept whole.
  claim if succeeds and 0 < closure.times < closure.out_of and every_look_matters(@tree) {
    result.tree == @tree
  }

  var trip: Trip = @trip
  edit changed = trip.roads.get(road) else fail UnknownRoad { road }
  changed.closure = closure

  tree = without_needless_looks(trip, @tree)
  proof update_is_sound(@trip, trip, road, closure, @tree, tree)

  // Checking the tree prices it by the new chance, and finds any drive that's no longer safe.
  Plan.from_tree(trip, tree) catch flaw {
    if flaw == :may_be_closed(road) { fail DrivenWithoutLooking { road } }
    panic("an update made an unsafe tree: {flaw}")
  }
}

// Leaves out each look that can only go one way on this trip, or whose sides end up the same.
fn without_needless_looks(trip: Trip, tree: Tree) -> Tree {
  claim dearest_cost(trip, result) <= dearest_cost(trip, tree)
  claim every closed: SpecSet<Int> {
    if has_a_chance(trip.roads, closed) { is_same_journey(result, tree, closed) }
  }

  claim is_safe_in_place_of(trip, result, tree)
  claim every_look_matters(result)
  claim if every_look_matters(tree) and looks_are_in_doubt(trip, tree) { result == tree }

  :look(look) = tree.then else return tree
  road = trip.roads[look.road]
  if not road.is_uncertain() {
    side = if road.is_always_open() { look.if_open } else { look.if_closed }
    rest = without_needless_looks(trip, side)
    proof look_can_go(trip, tree, rest)
    return joined(tree.route, rest)
  }

  if_open = without_needless_looks(trip, look.if_open)
  if_closed = without_needless_looks(trip, look.if_closed)
  if if_open == if_closed {
    proof look_can_go(trip, tree, if_open)
    return joined(tree.route, if_open)
  }

  kept = Tree { route: tree.route, then: :look(Look { road: look.road, if_open, if_closed }) }
  proof look_can_stay(trip, tree, kept)
  kept
}

// Returns a tree that drives `route`, and goes straight on with `rest`.
fn joined(route: [Int], take rest: Tree) -> Tree {
  Tree { route: route + rest.route, then: take rest.then }
}

spec fn differs_only_in_chances(before: Trip, after: Trip) -> Bool {
  after.start == before.start
    and after.destination == before.destination
    and after.penalty == before.penalty
    and after.roads.size == before.roads.size
    and every number, road in after.roads {
      road == Road { ..before.roads[number], closure: road.closure }
    }
}

spec fn with_chance(roads: [Road], number: Int, closure: Chance) -> [Road] {
  road = roads.get(number) else return roads
  roads.with_item_at(number, Road { ..road, closure })
}

// The day can happen, and the tree drives the road on it though it's closed.
spec fn meets_closure(roads: [Road], tree: Tree, road: Int, closed: SpecSet<Int>) -> Bool {
  has_a_chance(roads, closed) and closed.has(road) and route_of(tree, closed).has(road)
}

spec fn is_same_journey(tree: Tree, other: Tree, closed: SpecSet<Int>) -> Bool {
  route_of(tree, closed) == route_of(other, closed)
    and ending_of(tree, closed) == ending_of(other, closed)
}

// No look has two sides that are the same.
spec fn every_look_matters(tree: Tree) -> Bool {
  :look(look) = tree.then else return true
  look.if_open != look.if_closed
    and every_look_matters(look.if_open)
    and every_look_matters(look.if_closed)
}
