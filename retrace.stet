// Writes out the tree that the search has chosen, by retracing its decisions.

part of search

// Writes out the decisions that follow from a state that has been searched.
// allow(may-not-terminate): it retraces calls of `value_within` that have returned.
fn Search.tree_from(self, state: State, budget: Int?, edit trail: Trail) -> Tree {
  proved require state.known.size == @closures.size
  claim every trip: Trip {
    if @junctions.atlas.is_of(trip) { has_direct_drives(trip.roads, result) }
  }

  :found(decision) = @memo.recall(state, budget) else panic("a chosen state has been searched")
  match decision.choice {
    :give_up => Tree { then: :give_up }
    :finish => {
      var tree = @finish_from(state)
      trail.straighten(@junctions.atlas, state.at, edit tree.route)
      tree
    }
    :drive_to(to) => {
      ways = @ways_to_stops(state)
      way = ways[to] else panic("a junction that's driven to has a way")
      stop = State { at: to, known: copy state.known }
      var tree = @tree_from(stop, after(budget, way.cost), edit trail)
      tree.route = route_to(@junctions, to, ways) + tree.route
      trail.straighten(@junctions.atlas, state.at, edit tree.route)
      tree
    }
    // A look adds no roads, and both of its sides start here, so there's nothing to straighten.
    :look(risk) => {
      if_open = @tree_from(state.having_seen(risk, :open), budget, edit trail)
      if_closed = @tree_from(state.having_seen(risk, :closed), budget, edit trail)
      look_if_it_matters(@junctions.risks[risk], if_open, if_closed)
    }
  }
}

fn Search.finish_from(self, state: State) -> Tree {
  proved require state.known.size == @closures.size

  Tree { route: route_to(@junctions, destination, @open_ways(state)), then: :arrive }
}

// A look that changes nothing is left out.
fn look_if_it_matters(road: Int, take if_open: Tree, take if_closed: Tree) -> Tree {
  if if_open == if_closed {
    if_open
  } else {
    Tree { then: :look(Look { road, if_open, if_closed }) }
  }
}
