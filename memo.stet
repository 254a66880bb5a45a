// Remembers the search's decisions, and says which of them serves a budget.

import big { Nat }
import ./state { State }
import ./strategy { Game, Price, tighter_is_unbeatable }

// The expected cost is multiplied by the search's scale, which makes it a whole number.
internal data Value { expected: Nat, worst: Int }

internal spec fn Value.price(self) -> Price { Price { expected: @expected.value(), worst: @worst } }

internal fn Value.add(self, other: Value) -> Value {
  Value { expected: @expected.add(other.expected), worst: @worst + other.worst }
}

internal fn Value.is_better_than(self, other: Value) -> Bool {
  order = @expected.compare(other.expected)
  order < 0 or (order == 0 and @worst < other.worst)
}

internal type Choice = give_up | finish | look(Size) | drive_to(Size)
internal data Decision { choice: Choice, value: Value }

// The best decision within a budget that the state's unlimited decision doesn't fit.
type Compromise { budget: Int, decision: Decision }

// Each state's compromises have the largest budget first.
internal type Memo { unlimited: Map<State, Decision>, compromises: Map<State, List<Compromise>> }

// No strategy is better than a decision that's remembered, within the budget that it was made for.
internal spec fn Memo.is_sound(self, game: Game) -> Bool {
  (every state, decision in @unlimited { is_best(game, decision, state, none) })
    and every state, list in @compromises {
      every kept in list { is_best(game, kept.decision, state, kept.budget) }
    }
}

spec fn is_best(game: Game, decision: Decision, state: State, budget: Int?) -> Bool {
  game.is_unbeatable(decision.value.price(), state.at, state.known, budget)
}

internal fn Memo.new() -> Memo { Memo { unlimited: Map(), compromises: Map() } }

// The decision that serves a budget, or else the budget that the state has to be searched with
// next.
internal type Recall = found(read Decision) | needs_search(Int?)

// The best decision for a budget is also the best for any smaller one that it fits, so the search
// never has to count through budgets. For the same reason, a state is first searched with no limit.
//
// Pricing a tree and writing it out both ask this, so that the tree is the one that was priced.
// What's found never changes, since a decision is only added for a budget that had none.
internal fn Memo.recall(self, state: State, budget: Int?) -> Recall {
  claim every game: Game {
    if @is_sound(game) and result is :found(decision) { is_best(game, decision, state, budget) }
  }

  unlimited = @unlimited.get(state) else return :needs_search(none)
  limit = budget else return :found(unlimited)
  if unlimited.value.worst <= limit { return :found(unlimited) }

  if @compromises.get(state) is some(list)
      and list.get(count_at_least(list, limit) - 1) is some(nearest)
      and nearest.decision.value.worst <= limit {
    return :found(nearest.decision)
  }

  :needs_search(limit)
}

// Keeps a decision from a search that `recall` asked for.
internal fn Memo.remember(edit self, state: State, budget: Int?, take decision: Decision) {
  claim every game: Game {
    if (old self).is_sound(game) and is_best(game, old decision, state, budget) { @is_sound(game) }
  }

  if budget is some(limit) {
    edit list = @compromises.get_or_insert(state, [])
    list.insert(count_at_least(list, limit), Compromise { budget: limit, decision })
  } else {
    @unlimited[state] = decision
  }
}

// Returns how many of a state's compromises are for this budget or a larger one.
fn count_at_least(list: [Compromise], budget: Int) -> Size {
  list.partition_point(kept => kept.budget >= budget)
}
