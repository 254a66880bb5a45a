// Finds the best tree, by searching over where the traveler is and what they've learned.
//
// Looking is free, so a traveler looks at all that they can before moving. With nothing left to
// look at, they either give up, or drive by known roads to the destination or to another junction
// where there's something to see. Each step learns something or leads to one that does, so the
// search ends. It skips a choice that would lose even if every unseen road were open.
//
// Under a ceiling, the best choice also depends on the *budget*, which is what's left of the
// ceiling. A budget of none has no limit. The traveler only goes where they could still finish
// within it if every unseen road were closed.

part bounds, retrace

import big { Nat }
import ./atlas { destination }
import ./days { is_lower_bound }
import ./fraction { Fraction, divide_exactly, reduced }
import ./imitation { Imitation, no_tree_is_better, no_tree_is_within }
import ./junctions { Junctions, Link, Way, is_within }
import ./memo { Decision, Memo, Value }
import ./rules { dearest_cost, fits, has_direct_drives, is_well_formed }
import ./state { State, Status }
import ./strategy {
  Game, best_move_is_unbeatable, floor_is_unbeatable, left_of, looking_is_unbeatable,
  sure_cost_is_needed,
}
import ./trail { Trail }
import ./tree { Look, Tree }
import ./trip { Chance, Trip }

// The search needed more states than the caller allowed.
pub data TooManyStates { max_states: Size }

pub TooManyStates is Shown {
  fn text(self) -> Text {
    "the search needs more than {@max_states} states, which is max_states"
  }
}

// A junction to drive to. It costs `cost` to get there, and at least `floor` to finish that way.
type Stop { at: Size, cost: Int, floor: Int }

internal type Search {
  junctions: Junctions,
  closures: List<Chance>,
  penalty: Int,
  scale: Nat,
  memo: Memo = Memo(),
  state_count: Size = 0,
  max_states: Size,
}
  claim @game().is_valid() and @closures.size == @junctions.risks.size

  // No strategy is better than a value that has been worked out.
  claim @memo.is_sound(@game())

spec fn Search.game(self) -> Game {
  Game { links: @junctions.links, closures: @closures, penalty: @penalty, scale: @scale.value() }
}

// A tree, and what the search says that it costs.
internal data Found { tree: Tree, expected_cost: Fraction, worst_case: Int }

internal fn Search.new(trip: Trip, max_states: Size) -> Search {
  claim result.is_for(trip)

  junctions = Junctions.of(trip)
  closures = junctions.risks.map(number => trip.roads[number].closure)

  var scale = Nat.from_u64(1)
  for closure in closures { scale = scale.mul(nat(closure.out_of)) }

  Search { junctions, closures, penalty: trip.penalty, scale, max_states }
}

spec fn Search.imitation(self, trip: Trip) -> Imitation {
  Imitation { trip, junctions: @junctions, game: @game() }
}

internal spec fn Search.is_for(self, trip: Trip) -> Bool { @imitation(trip).is_valid() }

fn Search.start(self) -> State {
  State { at: @junctions.atlas.start, known: List.filled(@closures.size, Status.unseen) }
}

// Returns a tree with the lowest worst case. Every unseen road may be closed, so no look can lower
// that, and this needs no states.
internal fn Search.safest_tree(self, trip: Trip) -> Found {
  proved require @is_for(trip)
  claim every other: Tree {
    if is_well_formed(trip, other, trip.start, []) {
      result.worst_case <= dearest_cost(trip, other)
    }
  }

  start = @start()
  sure_costs = @sure_costs(start.known)
  cost = sure_costs[start.at]

  proof sure_cost_is_needed(@game(), start.at, start.known, cost - 1, sure_costs)
  prove every other: Tree {
    if is_well_formed(trip, other, trip.start, []) { cost <= dearest_cost(trip, other) }
  } by {
    no_tree_is_within(@imitation(trip), start.known, cost - 1, other)
  }

  // This tree is only priced, so it doesn't matter which way a tie with the penalty goes.
  tree = if cost < @penalty { @finish_from(start) } else { Tree { then: :give_up } }
  Found { tree, expected_cost: Fraction.of(cost), worst_case: cost }
}

// Of the trees within the ceiling, returns the one with the lowest expected cost, and of those, one
// with the lowest worst case. The safest tree has to be within it.
internal fn Search.best_tree(edit self, trip: Trip, ceiling: Int?) -> Found fails TooManyStates {
  proved require @is_for(trip)

  claim if succeeds { has_direct_drives(trip.roads, result.tree) }

  // No tree is better than those costs. It's left to the caller to check that this one meets them.
  claim if succeeds {
    every other: Tree {
      if is_well_formed(trip, other, trip.start, []) and fits(dearest_cost(trip, other), ceiling) {
        is_lower_bound(result.expected_cost.ratio(), result.worst_case, trip, other)
      }
    }
  }

  start = @start()
  value = @value_within(start, ceiling)
  expected_cost = reduced(value.expected, @scale)

  prove every other: Tree {
    if is_well_formed(trip, other, trip.start, []) and fits(dearest_cost(trip, other), ceiling) {
      is_lower_bound(expected_cost.ratio(), value.worst, trip, other)
    }
  } by {
    no_tree_is_better(
      @imitation(trip),
      value.price(),
      start.known,
      ceiling,
      expected_cost.ratio(),
      other,
    )
  }

  var trail = Trail(@junctions.atlas)
  Found { tree: @tree_from(start, ceiling, edit trail), expected_cost, worst_case: value.worst }
}

// Returns the best value within the budget, and searches for it unless it's remembered.
// allow(may-not-terminate): every second search at the latest has seen one more road.
fn Search.value_within(edit self, state: State, budget: Int?) -> Value {
  proved require state.known.size == @closures.size
  claim if succeeds {
    @game().is_unbeatable(result.price(), state.at, state.known, budget)
  }

  if @memo.recall(state, budget) is some(decision) { return decision.value }

  // A state is first searched with no limit, since that answer serves every budget that it fits.
  if budget is not none and not @memo.has(state) {
    _ = @value_within(state, none)
    return @value_within(state, budget)
  }

  @count_states(1)
  decision = @decide(state, budget)
  @memo.remember(state, budget, decision)
  decision.value
}

internal fn Search.count_states(edit self, count: Size) fails TooManyStates {
  if count > @max_states - @state_count { fail TooManyStates { max_states: @max_states } }
  @state_count += count
}

// The budget has to cover the state's sure cost.
fn Search.decide(edit self, state: State, budget: Int?) -> Decision {
  proved require state.known.size == @closures.size
  claim if succeeds {
    @game().is_unbeatable(result.value.price(), state.at, state.known, budget)
  }

  spec game = @game()
  var best = Decision { choice: :give_up, value: @certain(@penalty) }
  open_ways = @open_ways(state)
  if open_ways[destination] is some(way) and way.cost <= @penalty {
    best = Decision { choice: :finish, value: @certain(way.cost) }
  }

  // If the best that could happen is already certain, there's nothing to gain by looking.
  floors = @floors(state.known)
  if best.value.worst <= floors[state.at] {
    proof floor_is_unbeatable(game, state.at, state.known, budget, floors)
    return best
  }

  if @next_look(state, floors) is some(risk) {
    return Decision { choice: :look(risk), value: @value_of_look(state, risk, budget) }
  }

  ways_to_stops = @ways_to_stops(state)
  stops = @stops(ways_to_stops, state.known, budget, floors)
  spec sure = best.value.price()
  for done, stop in stops {
    // The best so far is no worse than giving up or finishing, or than any stop that's been tried.
    invariant @game() == game and best.value.price().is_at_most(sure)
    invariant every earlier in stops[..done] {
      game.is_unbeatable(
        game.less(best.value.price(), earlier.cost),
        earlier.at,
        state.known,
        left_of(budget, earlier.cost),
      )
    }

    if not @certain(stop.floor).is_better_than(best.value) {
      prove every later in stops[done..] {
        game.is_unbeatable(
          game.less(best.value.price(), later.cost),
          later.at,
          state.known,
          left_of(budget, later.cost),
        )
      } by {
        floor_is_unbeatable(game, later.at, state.known, left_of(budget, later.cost), floors)
      }

      break
    }

    rest = @value_within(State { at: stop.at, known: copy state.known }, after(budget, stop.cost))
    value = @certain(stop.cost).add(rest)
    if value.is_better_than(best.value) { best = Decision { choice: :drive_to(stop.at), value } }
  }

  proof best_move_is_unbeatable(
    game,
    state.at,
    best.value.price(),
    state.known,
    budget,
    open_ways,
    ways_to_stops,
  )
  best
}

fn Search.value_of_look(edit self, state: State, risk: Size, budget: Int?) -> Value {
  proved require state.known.size == @closures.size, state.known.get(risk) == :unseen
  claim if succeeds {
    @game().is_unbeatable(result.price(), state.at, state.known, budget)
  }

  if_open = @value_within(state.having_seen(risk, :open), budget)
  if_closed = @value_within(state.having_seen(risk, :closed), budget)

  // Neither side's cost depends on this road's chance, so its part of the scale still divides both.
  Chance { times, out_of } = @closures[risk]
  total = if_closed.expected.mul(nat(times)).add(if_open.expected.mul(nat(out_of - times)))
  expected = divide_exactly(total, nat(out_of))
  value = Value { expected, worst: max(if_open.worst, if_closed.worst) }
  proof looking_is_unbeatable(
    @game(),
    state.at,
    state.known,
    budget,
    risk,
    value.price(),
    if_open.price(),
    if_closed.price(),
  )
  value
}

// Returns the cheapest way to each junction by roads that are known to be open.
fn Search.open_ways(self, state: State) -> List<Way?> {
  proved require state.known.size == @closures.size
  claim is_within(result, state.at, 0) and @game().are_open_ways(result, state.known)

  @junctions.ways(state.at, :from_origin, link => status_of(link, state.known) == :open)
}

// The same, but no way goes on from a junction that has something to see, since stopping there to
// look can't make a plan worse.
fn Search.ways_to_stops(self, state: State) -> List<Way?> {
  proved require state.known.size == @closures.size
  claim result.size == @junctions.all.size
  claim is_within(result, state.at, 0) and @game().are_ways_to_stops(result, state.known)

  is_stop = List.filled_by(@junctions.all.size, at => @has_unseen(at, state.known))
  @junctions.ways(state.at, :from_origin, link => {
    status_of(link, state.known) == :open and not is_stop[link.from]
  })
}

// Returns the most promising unseen road here. If it's open, the others may not matter.
fn Search.next_look(self, state: State, floors: [Int]) -> Size? {
  claim if result is some(risk) { state.known.get(risk) == :unseen }

  links = @junctions.links
  unseen = @junctions.all[state.at].exits.filter(index => @is_unseen(index, state.known))
  best = try unseen.min_by(index => links[index].cost + floors[links[index].to])
  risk = links[best].risk else panic("an unseen link is an uncertain road")
  risk
}

// Returns the junctions that are in reach and have something to see, the most promising first. It
// leaves out those from which the trip might not be finished within the budget.
fn Search.stops(self, ways: [Way?], known: [Status], budget: Int?, floors: [Int]) -> List<Stop> {
  proved require known.size == @closures.size
  claim every at, found in ways {
    if found is some(way) and @game().is_stop(at, known) {
      @game().is_over_budget(at, known, left_of(budget, way.cost))
        or any stop in result { stop.at == at and stop.cost == way.cost }
    }
  }

  claim every stop in result {
    stop.at < floors.size and stop.floor == stop.cost + floors[stop.at]
  }

  claim every later in 0..result.size {
    every earlier in 0..later { result[earlier].floor <= result[later].floor }
  }

  var stops = List<Stop>()
  for at, found in ways {
    if found is some(way) and @has_unseen(at, known) {
      stops.push(Stop { at, cost: way.cost, floor: way.cost + floors[at] })
    }
  }

  if budget is some(limit) {
    sure_costs = @sure_costs(known)
    prove every stop in stops {
      if stop.at < sure_costs.size and stop.cost + sure_costs[stop.at] > limit {
        @game().is_over_budget(stop.at, known, left_of(budget, stop.cost))
      }
    } by {
      sure_cost_is_needed(@game(), stop.at, known, left_of(budget, stop.cost), sure_costs)
    }

    stops.retain(stop => stop.cost + sure_costs[stop.at] <= limit)
  }

  stops.sort_by(stop => stop.floor)
  stops
}

fn Search.has_unseen(self, at: Size, known: [Status]) -> Bool {
  claim result == @game().is_stop(at, known)

  @junctions.all[at].exits.any(index => @is_unseen(index, known))
}

fn Search.is_unseen(self, link: Size, known: [Status]) -> Bool {
  status_of(@junctions.links[link], known) == :unseen
}

// What's left of a budget once this much has been paid.
fn after(budget: Int?, paid: Int) -> Int? { budget.map(limit => limit - paid) }

fn Search.certain(self, cost: Int) -> Value {
  Value { expected: @scale.mul(nat(cost)), worst: cost }
}

fn status_of(link: Link, known: [Status]) -> Status {
  if link.risk is some(risk) { known[risk] } else { :open }
}

fn nat(number: Int) -> Nat { Nat.from_u64(u64(number)) }
