// Brings a plan up to date with a new forecast for one road, without a search.

part of plan

// A forecast was given for a number that isn't one of the trip's roads.
pub data UnknownRoad { road: Int }

pub UnknownRoad is Shown {
  fn text(self) -> Text { "there's no road {@road}" }
}

// The plan counts on a road that had no chance of closure, and the forecast gives it one. The plan
// doesn't say what to do if it's closed, so the driver needs a new one.
pub data DrivenWithoutLooking { road: Int }

pub DrivenWithoutLooking is Shown {
  fn text(self) -> Text {
    "road {@road} may now be closed, and the plan drives it without looking"
  }
}

// Returns a plan with the same instructions, priced for a new chance that one road is closed. It
// needn't be the best plan, but its worst case is no higher than this one's.
//
// A look is left out if the new chance settles it, or if its two sides end up the same.
pub fn Plan.with_forecast(self, road: Int, closure: Chance) -> Plan
    fails UnknownRoad | DrivenWithoutLooking {
  var trip = @trip
  edit changed = trip.roads.get(road) else fail UnknownRoad { road }
  changed.closure = closure

  tree = without_needless_looks(trip, @tree)
  Plan.from_tree(trip, tree) catch flaw {
    if flaw == :may_be_closed(road) { fail DrivenWithoutLooking { road } }
    panic("an update made an unsafe tree: {flaw}")
  }
}

// Leaves out each look that can only go one way on this trip, or whose sides end up the same.
fn without_needless_looks(trip: Trip, tree: Tree) -> Tree {
  :look(look) = tree.then else return tree
  road = trip.roads[look.road]
  if not road.is_uncertain() {
    side = if road.is_always_open() { look.if_open } else { look.if_closed }
    return joined(tree.route, without_needless_looks(trip, side))
  }

  if_open = without_needless_looks(trip, look.if_open)
  if_closed = without_needless_looks(trip, look.if_closed)
  if if_open == if_closed { return joined(tree.route, if_open) }
  Tree { route: tree.route, then: :look(Look { road: look.road, if_open, if_closed }) }
}

// Returns a tree that drives `route`, and goes straight on with `rest`.
fn joined(route: [Int], take rest: Tree) -> Tree {
  Tree { route: route + rest.route, then: take rest.then }
}
