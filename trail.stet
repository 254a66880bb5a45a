// Cuts the round trips out of a route. The search drives somewhere only to look, but if the look
// changes nothing and is left out, a drive there and back by free roads would stay in the plan.

import ./atlas { Atlas, Ends }
import ./rules { end_of, is_direct }
import ./trip { Trip }

// Room to list the nodes that a route has passed, and where each one is in that list. A position
// only counts if the list agrees, so nothing has to be cleared between routes, and a short one is
// quick even on a large map.
internal type Trail { nodes: List<Size>, positions: List<Size> }

internal fn Trail.new(atlas: Atlas) -> Trail {
  Trail { nodes: List.filled(atlas.node_count, 0), positions: List.filled(atlas.node_count, 0) }
}

// Removes each stretch of the route that ends where it began.
internal fn Trail.straighten(edit self, atlas: Atlas, start: Size, edit route: List<Int>) {
  claim every trip: Trip {
    if atlas.is_of(trip) { is_direct(trip.roads, route) }
  }

  var here = start, kept: Size = 0
  @nodes[0] = start
  @positions[start] = 0
  for at in 0..route.size {
    // The listed nodes differ, since each has its own position,
    invariant kept <= at and kept < @nodes.size and @nodes[kept] == here
    invariant every step in 0..=kept { @positions.get(@nodes[step]) == step }

    // and the roads that are kept join them.
    invariant every step in 0..kept { joins(atlas, route[step], @nodes[step], @nodes[step + 1]) }

    ends = atlas.ends[route[at]] else panic("the search drives no road that's left out")
    here = other_end(ends, here)
    position = @positions[here]
    if position <= kept and @nodes[position] == here {
      kept = position
    } else {
      route[kept] = route[at]
      kept += 1
      @nodes[kept] = here
      @positions[here] = kept
    }
  }

  route.truncate(kept)
  prove every trip: Trip {
    if atlas.is_of(trip) { is_direct(trip.roads, route) }
  } by {
    path_is_direct(trip, atlas, route, @nodes)
  }
}

fn other_end(ends: Ends, here: Size) -> Size {
  if here == ends.from { return ends.to }
  if here != ends.to { panic("a route's roads join up") }
  ends.from
}

// The road is between these two nodes, in one direction or the other.
spec fn joins(atlas: Atlas, number: Int, one: Int, other: Int) -> Bool {
  Ends { from, to } = atlas.ends_of(number) else return false
  (from == one and to == other) or (from == other and to == one)
}

// The route goes through the first of these nodes in order, and none of those is there twice.
spec fn is_path(atlas: Atlas, route: [Int], nodes: [Size]) -> Bool {
  route.size < nodes.size
    and (every step, number in route { joins(atlas, number, nodes[step], nodes[step + 1]) })
    and every later in 0..=route.size {
      every earlier in 0..later { nodes[earlier] != nodes[later] }
    }
}

// Where the first `size` roads of a path begin and end. Just one might be driven backward.
spec fn is_along(nodes: [Size], size: Int, from: Int, to: Int) -> Bool {
  (nodes.get(0) == from and nodes.get(size) == to)
    or (size == 1 and nodes.get(1) == from and nodes.get(0) == to)
}

// Places that have different nodes are different places.
proof fn path_is_direct(trip: Trip, atlas: Atlas, route: [Int], nodes: [Size]) {
  require atlas.is_of(trip), is_path(atlas, route, nodes)
  claim is_direct(trip.roads, route)

  prove every start: Text {
    every size in 1..=route.size {
      if end_of(trip.roads, route[..size], start) is some(here) {
        is_along(nodes, size, atlas.node(start), atlas.node(here))
      }
    }
  }
}
