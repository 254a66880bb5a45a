// Chooses the best move from one state.
//
// Looking is free, so a traveler looks at all that they can before moving. With nothing left to
// look at, they either give up, or drive by known roads to the destination or to another junction
// where there's something to see. Each step learns something or leads to one that does, so the
// search ends. It skips a choice that would lose even if every unseen road were open. Under a
// budget, the traveler only goes where they could still finish if every unseen road were closed.

part of search

// A junction to drive to. It costs `cost` to get there, and at least `floor` to finish that way.
type Stop { at: Size, cost: Int, floor: Int }

// The budget has to cover the state's sure cost.
fn Search.decide(edit self, state: State, budget: Int?) -> Decision {
  proved require state.known.size == @closures.size
  claim if succeeds {
    @game().is_unbeatable(result.value.price(), state.at, state.known, budget)
  }

  spec game = @game()
  var best = Decision { choice: :give_up, value: @certain(@penalty) }
  open_ways = @open_ways(state)
  if open_ways[destination] is some(way) and way.cost <= @penalty {
    best = Decision { choice: :finish, value: @certain(way.cost) }
  }

  // If the best that could happen is already certain, there's nothing to gain by looking.
  floors = @floors(state.known)
  if best.value.worst <= floors[state.at] {
    proof floor_is_unbeatable(game, state.at, state.known, budget, floors)
    return best
  }

  if @next_look(state, floors) is some(risk) {
    return Decision { choice: :look(risk), value: @value_of_look(state, risk, budget) }
  }

  ways_to_stops = @ways_to_stops(state)
  stops = @stops(ways_to_stops, state.known, budget, floors)
  spec sure = best.value.price()
  for done, stop in stops {
    // The best so far is no worse than giving up or finishing, or than any stop that's been tried.
    invariant @game() == game and best.value.price().is_at_most(sure)
    invariant every earlier in stops[..done] {
      game.is_unbeatable(
        game.less(best.value.price(), earlier.cost),
        earlier.at,
        state.known,
        left_of(budget, earlier.cost),
      )
    }

    if not @certain(stop.floor).is_better_than(best.value) {
      prove every later in stops[done..] {
        game.is_unbeatable(
          game.less(best.value.price(), later.cost),
          later.at,
          state.known,
          left_of(budget, later.cost),
        )
      } by {
        floor_is_unbeatable(game, later.at, state.known, left_of(budget, later.cost), floors)
      }

      break
    }

    rest = @value_within(State { at: stop.at, known: copy state.known }, after(budget, stop.cost))
    value = @certain(stop.cost).add(rest)
    if value.is_better_than(best.value) { best = Decision { choice: :drive_to(stop.at), value } }
  }

  proof best_move_is_unbeatable(
    game,
    state.at,
    best.value.price(),
    state.known,
    budget,
    open_ways,
    ways_to_stops,
  )
  best
}

fn Search.value_of_look(edit self, state: State, risk: Size, budget: Int?) -> Value {
  proved require state.known.size == @closures.size, state.known.get(risk) == :unseen
  claim if succeeds {
    @game().is_unbeatable(result.price(), state.at, state.known, budget)
  }

  if_open = @value_within(state.having_seen(risk, :open), budget)
  if_closed = @value_within(state.having_seen(risk, :closed), budget)

  // Neither side's cost depends on this road's chance, so its part of the scale still divides both.
  Chance { times, out_of } = @closures[risk]
  total = if_closed.expected.mul(nat(times)).add(if_open.expected.mul(nat(out_of - times)))
  expected = divide_exactly(total, nat(out_of))
  value = Value { expected, worst: max(if_open.worst, if_closed.worst) }
  proof looking_is_unbeatable(
    @game(),
    state.at,
    state.known,
    budget,
    risk,
    value.price(),
    if_open.price(),
    if_closed.price(),
  )
  value
}

// Returns the cheapest way to each junction by roads that are known to be open.
fn Search.open_ways(self, state: State) -> List<Way?> {
  proved require state.known.size == @closures.size
  claim is_within(result, state.at, 0) and @game().are_open_ways(result, state.known)

  cheapest_ways(@junctions, state.at, :from_origin, link => status_of(link, state.known) == :open)
}

// The same, but no way goes on from a junction that has something to see, since stopping there to
// look can't make a plan worse.
fn Search.ways_to_stops(self, state: State) -> List<Way?> {
  proved require state.known.size == @closures.size
  claim result.size == @junctions.all.size
  claim is_within(result, state.at, 0) and @game().are_ways_to_stops(result, state.known)

  is_stop = List.filled_by(@junctions.all.size, at => @has_unseen(at, state.known))
  cheapest_ways(@junctions, state.at, :from_origin, link => {
    status_of(link, state.known) == :open and not is_stop[link.from]
  })
}

// Returns the most promising unseen road here. If it's open, the others may not matter.
fn Search.next_look(self, state: State, floors: [Int]) -> Size? {
  claim if result is some(risk) { state.known.get(risk) == :unseen }

  links = @junctions.links
  unseen = @junctions.all[state.at].exits.filter(index => @is_unseen(index, state.known))
  best = try unseen.min_by(index => links[index].cost + floors[links[index].to])
  risk = links[best].risk else panic("an unseen link is an uncertain road")
  risk
}

// Returns the junctions that are in reach and have something to see, the most promising first. It
// leaves out those from which the trip might not be finished within the budget.
fn Search.stops(self, ways: [Way?], known: [Status], budget: Int?, floors: [Int]) -> List<Stop> {
  proved require known.size == @closures.size
  claim every at, found in ways {
    if found is some(way) and @game().is_stop(at, known) {
      @game().is_over_budget(at, known, left_of(budget, way.cost))
        or any stop in result { stop.at == at and stop.cost == way.cost }
    }
  }

  claim every stop in result {
    stop.at < floors.size and stop.floor == stop.cost + floors[stop.at]
  }

  claim every later in 0..result.size {
    every earlier in 0..later { result[earlier].floor <= result[later].floor }
  }

  var stops = List<Stop>()
  for at, found in ways {
    if found is some(way) and @has_unseen(at, known) {
      stops.push(Stop { at, cost: way.cost, floor: way.cost + floors[at] })
    }
  }

  if budget is some(limit) {
    sure_costs = @sure_costs(known)
    prove every stop in stops {
      if stop.at < sure_costs.size and stop.cost + sure_costs[stop.at] > limit {
        @game().is_over_budget(stop.at, known, left_of(budget, stop.cost))
      }
    } by {
      sure_cost_is_needed(@game(), stop.at, known, left_of(budget, stop.cost), sure_costs)
    }

    stops.retain(stop => stop.cost + sure_costs[stop.at] <= limit)
  }

  stops.sort_by(stop => stop.floor)
  stops
}

fn Search.has_unseen(self, at: Size, known: [Status]) -> Bool {
  claim result == @game().is_stop(at, known)

  @junctions.all[at].exits.any(index => @is_unseen(index, known))
}

fn Search.is_unseen(self, link: Size, known: [Status]) -> Bool {
  status_of(@junctions.links[link], known) == :unseen
}
