// Finds the best tree, by searching over where the traveler is and what they've learned.
//
// Under a ceiling, the best choice also depends on the *budget*, which is what's left of the
// ceiling. A budget of none has no limit.
//
// This file takes requests and counts states. moves.stet chooses each move, with the help of
// bounds.stet, memo.stet remembers the choices, and retrace.stet writes them out as a tree.

part bounds, moves, retrace

import big { Nat }
import ./atlas { destination }
import ./days { is_lower_bound }
import ./fraction { Fraction, divide_exactly, reduced }
import ./imitation { Imitation, no_tree_is_better, no_tree_is_within }
import ./junctions { Junctions }
import ./link { Link }
import ./memo { Decision, Memo, Value }
import ./rules { dearest_cost, fits, has_direct_drives, is_well_formed }
import ./state { State, Status }
import ./strategy {
  Game, best_move_is_unbeatable, floor_is_unbeatable, left_of, looking_is_unbeatable,
  sure_cost_is_needed,
}
import ./trail { Trail }
import ./tree { Look, Tree }
import ./trip { Chance, Trip }
import ./ways { Way, cheapest_ways, is_within, route_to }

// The search needed more states than the caller allowed.
pub data TooManyStates { max_states: Size }

pub TooManyStates is Shown {
  fn text(self) -> Text {
    "the search needs more than {@max_states} states, which is max_states"
  }
}

internal type Search {
  junctions: Junctions,
  closures: List<Chance>,
  penalty: Int,
  scale: Nat,
  memo: Memo = Memo(),
  state_count: Size = 0,
  max_states: Size,
}
  claim @game().is_valid() and @closures.size == @junctions.risks.size

  // No strategy is better than a value that has been worked out.
  claim @memo.is_sound(@game())

spec fn Search.game(self) -> Game {
  Game { links: @junctions.links, closures: @closures, penalty: @penalty, scale: @scale.value() }
}

// A tree, and what the search says that it costs.
internal data Found { tree: Tree, expected_cost: Fraction, worst_case: Int }

internal fn Search.new(trip: Trip, max_states: Size) -> Search {
  claim result.is_for(trip)

  junctions = Junctions.of(trip)
  closures = junctions.risks.map(number => trip.roads[number].closure)

  var scale = Nat.from_u64(1)
  for closure in closures { scale = scale.mul(nat(closure.out_of)) }

  Search { junctions, closures, penalty: trip.penalty, scale, max_states }
}

spec fn Search.imitation(self, trip: Trip) -> Imitation {
  Imitation { trip, junctions: @junctions, game: @game() }
}

internal spec fn Search.is_for(self, trip: Trip) -> Bool { @imitation(trip).is_valid() }

fn Search.start(self) -> State {
  State { at: @junctions.atlas.start, known: List.filled(@closures.size, Status.unseen) }
}

// Returns a tree with the lowest worst case. Every unseen road may be closed, so no look can lower
// that, and this needs no states.
internal fn Search.safest_tree(self, trip: Trip) -> Found {
  proved require @is_for(trip)
  claim every other: Tree {
    if is_well_formed(trip, other, trip.start, []) {
      result.worst_case <= dearest_cost(trip, other)
    }
  }

  start = @start()
  sure_costs = @sure_costs(start.known)
  cost = sure_costs[start.at]

  proof sure_cost_is_needed(@game(), start.at, start.known, cost - 1, sure_costs)
  prove every other: Tree {
    if is_well_formed(trip, other, trip.start, []) { cost <= dearest_cost(trip, other) }
  } by {
    no_tree_is_within(@imitation(trip), start.known, cost - 1, other)
  }

  // This tree is only priced, so it doesn't matter which way a tie with the penalty goes.
  tree = if cost < @penalty { @finish_from(start) } else { Tree { then: :give_up } }
  Found { tree, expected_cost: Fraction.of(cost), worst_case: cost }
}

// Of the trees within the ceiling, returns the one with the lowest expected cost, and of those, one
// with the lowest worst case. The safest tree has to be within it.
internal fn Search.best_tree(edit self, trip: Trip, ceiling: Int?) -> Found fails TooManyStates {
  proved require @is_for(trip)

  claim if succeeds { has_direct_drives(trip.roads, result.tree) }

  // No tree is better than those costs. It's left to the caller to check that this one meets them.
  claim if succeeds {
    every other: Tree {
      if is_well_formed(trip, other, trip.start, []) and fits(dearest_cost(trip, other), ceiling) {
        is_lower_bound(result.expected_cost.ratio(), result.worst_case, trip, other)
      }
    }
  }

  start = @start()
  value = @value_within(start, ceiling)
  expected_cost = reduced(value.expected, @scale)

  prove every other: Tree {
    if is_well_formed(trip, other, trip.start, []) and fits(dearest_cost(trip, other), ceiling) {
      is_lower_bound(expected_cost.ratio(), value.worst, trip, other)
    }
  } by {
    no_tree_is_better(
      @imitation(trip),
      value.price(),
      start.known,
      ceiling,
      expected_cost.ratio(),
      other,
    )
  }

  var trail = Trail(@junctions.atlas)
  Found { tree: @tree_from(start, ceiling, edit trail), expected_cost, worst_case: value.worst }
}

// Returns the best value within the budget, and searches for it unless it's remembered.
// allow(may-not-terminate): every second search at the latest has seen one more road.
fn Search.value_within(edit self, state: State, budget: Int?) -> Value {
  proved require state.known.size == @closures.size
  claim if succeeds {
    @game().is_unbeatable(result.price(), state.at, state.known, budget)
  }

  next_budget = match @memo.recall(state, budget) {
    :found(decision) => return decision.value
    :needs_search(next) => next
  }

  @count_states(1)
  decision = @decide(state, next_budget)
  @memo.remember(state, next_budget, decision)
  if next_budget == budget { decision.value } else { @value_within(state, budget) }
}

internal fn Search.count_states(edit self, count: Size) fails TooManyStates {
  if count > @max_states - @state_count { fail TooManyStates { max_states: @max_states } }
  @state_count += count
}

// What's left of a budget once this much has been paid.
fn after(budget: Int?, paid: Int) -> Int? { budget.map(limit => limit - paid) }

fn Search.certain(self, cost: Int) -> Value {
  Value { expected: @scale.mul(nat(cost)), worst: cost }
}

fn status_of(link: Link, known: [Status]) -> Status {
  if link.risk is some(risk) { known[risk] } else { :open }
}

fn nat(number: Int) -> Nat { Nat.from_u64(u64(number)) }
