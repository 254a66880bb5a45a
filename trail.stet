// Cuts the round trips out of a route. The search drives somewhere only to look, but if the look
// changes nothing and is left out, a drive there and back by free roads would stay in the plan.

import ./atlas { Atlas, Ends }

// Room to list the nodes that a route has passed, and where each one is in that list. A position
// only counts if the list agrees, so nothing has to be cleared between routes, and a short one is
// quick even on a large map.
internal type Trail { nodes: List<Size>, positions: List<Size> }

internal fn Trail.new(atlas: Atlas) -> Trail {
  Trail { nodes: List.filled(atlas.node_count, 0), positions: List.filled(atlas.node_count, 0) }
}

// Removes each stretch of the route that ends where it began.
internal fn Trail.straighten(edit self, atlas: Atlas, start: Size, edit route: List<Int>) {
  var here = start, kept: Size = 0
  @nodes[0] = start
  @positions[start] = 0
  for at in 0..route.size {
    here = other_end(atlas.ends[route[at]], here)
    position = @positions[here]
    if position <= kept and @nodes[position] == here {
      kept = position
    } else {
      route[kept] = route[at]
      kept += 1
      @nodes[kept] = here
      @positions[here] = kept
    }
  }

  route.truncate(kept)
}

fn other_end(ends: Ends, here: Size) -> Size {
  if here == ends.from { return ends.to }
  if here != ends.to { panic("a route's roads join up") }
  ends.from
}
