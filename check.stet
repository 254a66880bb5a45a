// Decides whether a tree is safe to follow, whoever made it.

import ./rules { agrees, can_happen, end_of, is_safe }
import ./tree { Sighting, Tree }
import ./trip { Road, Trip }

// Why a tree was refused. Each number is a road's.
pub type Flaw =
  | no_such_road(Int)
  | out_of_reach(Int)
  | may_be_closed(Int)
  | already_known(Int)
  | stops_short(Text)

pub Flaw is Shown {
  fn text(self) -> Text {
    match self {
      :no_such_road(road) => "there's no road {road}"
      :out_of_reach(road) => "road {road} can't be entered from where the traveler is"
      :may_be_closed(road) => "road {road} is driven though it may be closed"
      :already_known(road) => "road {road} is looked at though its state is known"
      :stops_short(place) =>
        "the traveler is said to arrive at {place}, which isn't the destination"
    }
  }
}

// Checks the part of a tree that a traveler reaches at `start`, having seen what's in `seen`.
internal fn check(trip: Trip, tree: Tree, start: Str, seen: [Sighting]) fails Flaw {
  claim if succeeds {
    every closed: Set<Int> {
      if can_happen(trip.roads, closed) and agrees(seen, closed) {
        is_safe(trip, tree, start, closed)
      }
    }
  }

  here = check_route(trip.roads, tree.route, start, seen)
  match tree.then {
    :arrive => if here != trip.destination { fail Flaw.stops_short(here) }
    :give_up => {}
    :look(look) => {
      road = trip.roads.get(look.road) else fail Flaw.no_such_road(look.road)
      if road.leads_from(here) is none { fail Flaw.out_of_reach(look.road) }

      // One side of such a look could never happen, and would still count toward the worst case.
      if not road.is_uncertain() or seen.any(sighting => sighting.road == look.road) {
        fail Flaw.already_known(look.road)
      }

      check(trip, look.if_open, here, seen + [Sighting { road: look.road, is_closed: false }])
      check(trip, look.if_closed, here, seen + [Sighting { road: look.road, is_closed: true }])
    }
  }
}

// Returns where the route ends.
fn check_route(roads: [Road], route: [Int], start: Str, seen: [Sighting]) -> Str fails Flaw {
  claim if succeeds { end_of(roads, route, start) == result }
  claim if succeeds {
    every number in route { is_known_open(roads, number, seen) }
  }

  var here = start
  for at, number in route {
    invariant end_of(roads, route[..at], start) == here

    road = roads.get(number) else fail Flaw.no_such_road(number)
    here = road.leads_from(here) else fail Flaw.out_of_reach(number)
    if not is_known_open(roads, number, seen) { fail Flaw.may_be_closed(number) }
  }

  here
}

fn is_known_open(roads: [Road], number: Int, seen: [Sighting]) -> Bool {
  road = roads.get(number) else return false
  road.is_always_open() or seen.has(Sighting { road: number, is_closed: false })
}
