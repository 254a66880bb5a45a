// Describes every way of traveling between junctions, so that the search can claim that none is
// better than its answer. The lemmas here are the reasons why it may skip so many of them.

import ./atlas { destination }
import ./days { cases_of, day_count, seeing_shares_days, seeing_splits_days }
import ./link { Link }
import ./rules { fits }
import ./state { Status }
import ./trip { Chance }
import ./ways { Way, is_no_shortcut, is_within }

// All that a strategy's price depends on. There's a closure for each risk.
internal spec data Game { links: [Link], closures: [Chance], penalty: Int, scale: Int }

internal spec fn Game.is_valid(self) -> Bool {
  @scale > 0
    and (every closure in @closures { 0 < closure.times < closure.out_of })
    and every link in @links {
      if link.risk is some(risk) { risk < @closures.size }
    }
}

// Like a Tree, but it takes one link at a time, and it may look at a link whose state is known.
internal spec type Strategy =
  | give_up
  | arrive
  | drive(Link, Strategy)
  | look(Link, Strategy, Strategy)

internal spec fn link_status(link: Link, known: [Status]) -> Status {
  risk = link.risk else return :open
  known.get(risk) else :closed
}

internal spec fn with_status(known: [Status], link: Link, status: Status) -> [Status] {
  if link.risk is some(risk) and risk < known.size {
    known.with_item_at(risk, status)
  } else {
    known
  }
}

// A traveler who's at this junction, and knows this much, can follow the strategy.
internal spec fn Game.allows(self, strategy: Strategy, at: Int, known: [Status]) -> Bool {
  match strategy {
    :give_up => true
    :arrive => at == destination
    :drive(link, rest) => @links.has(link)
      and link.from == at
      and link_status(link, known) == :open
      and @allows(rest, link.to, known)
    :look(link, if_open, if_closed) => @links.has(link)
      and link.from == at
      and match link_status(link, known) {
        :open => @allows(if_open, at, known)
        :closed => @allows(if_closed, at, known)
        :unseen => @allows(if_open, at, with_status(known, link, :open))
          and @allows(if_closed, at, with_status(known, link, :closed))
      }
  }
}

internal spec fn Game.days(self, known: [Status]) -> Int { day_count(@closures, known) }

// What a strategy costs, added up over all the days that fit what's known.
internal spec fn Game.total(self, strategy: Strategy, known: [Status]) -> Int {
  match strategy {
    :give_up => @penalty * @days(known)
    :arrive => 0
    :drive(link, rest) => link.cost * @days(known) + @total(rest, known)
    :look(link, if_open, if_closed) => match link_status(link, known) {
      :open => @total(if_open, known)
      :closed => @total(if_closed, known)
      :unseen => @total(if_open, with_status(known, link, :open))
        + @total(if_closed, with_status(known, link, :closed))
    }
  }
}

// What it costs on the worst of those days.
internal spec fn Game.worst(self, strategy: Strategy, known: [Status]) -> Int {
  match strategy {
    :give_up => @penalty
    :arrive => 0
    :drive(link, rest) => link.cost + @worst(rest, known)
    :look(link, if_open, if_closed) => match link_status(link, known) {
      :open => @worst(if_open, known)
      :closed => @worst(if_closed, known)
      :unseen => max(
        @worst(if_open, with_status(known, link, :open)),
        @worst(if_closed, with_status(known, link, :closed)),
      )
    }
  }
}

// The expected cost is multiplied by the game's scale.
internal spec data Price { expected: Int, worst: Int }

internal spec fn Price.is_at_most(self, other: Price) -> Bool {
  @expected < other.expected or (@expected == other.expected and @worst <= other.worst)
}

internal spec fn Game.certain(self, cost: Int) -> Price {
  Price { expected: cost * @scale, worst: cost }
}

// What's left of a price once this much has been paid.
internal spec fn Game.less(self, price: Price, paid: Int) -> Price {
  Price { expected: price.expected - paid * @scale, worst: price.worst - paid }
}

internal spec fn Game.costs_at_least(
  self,
  strategy: Strategy,
  known: [Status],
  price: Price,
) -> Bool {
  Price { expected: price.expected * @days(known), worst: price.worst }.is_at_most(Price {
    expected: @total(strategy, known) * @scale,
    worst: @worst(strategy, known),
  })
}

// What's left of a budget once this much has been paid.
internal spec fn left_of(budget: Int?, paid: Int) -> Int? { (try budget) - paid }

// The traveler can follow the strategy, and it never costs more than the budget.
internal spec fn Game.affords(
  self,
  strategy: Strategy,
  at: Int,
  known: [Status],
  budget: Int?,
) -> Bool {
  @allows(strategy, at, known) and fits(@worst(strategy, known), budget)
}

// No strategy from here that's within the budget is better than this price.
internal spec fn Game.is_unbeatable(
  self,
  price: Price,
  at: Int,
  known: [Status],
  budget: Int?,
) -> Bool {
  opaque
  every strategy: Strategy {
    if @affords(strategy, at, known, budget) { @costs_at_least(strategy, known, price) }
  }
}

// No strategy from here is within the budget.
internal spec fn Game.is_over_budget(self, at: Int, known: [Status], budget: Int?) -> Bool {
  opaque
  every strategy: Strategy { not @affords(strategy, at, known, budget) }
}

proof fn lower_is_unbeatable(
  game: Game,
  low: Price,
  high: Price,
  at: Int,
  known: [Status],
  budget: Int?,
) {
  about game.is_unbeatable(low, at, known, budget), game.is_unbeatable(high, at, known, budget)
  claim if game.is_valid()
      and low.is_at_most(high)
      and game.is_unbeatable(high, at, known, budget) {
    game.is_unbeatable(low, at, known, budget)
  }
}

// A smaller budget only rules strategies out.
internal proof fn tighter_is_unbeatable(
  game: Game,
  price: Price,
  at: Int,
  known: [Status],
  tight: Int,
  loose: Int?,
) {
  require fits(tight, loose), game.is_unbeatable(price, at, known, loose)
  claim game.is_unbeatable(price, at, known, tight)
}

// A strategy can ignore a risk that has been seen, and then it does just as it would have.
proof fn seeing_is_free(game: Game, strategy: Strategy, at: Int, known: [Status], risk: Int) {
  require known.size == game.closures.size, 0 <= risk < known.size, known[risk] == :unseen

  spec open = known.with_item_at(risk, :open)
  spec closed = known.with_item_at(risk, :closed)
  claim if game.allows(strategy, at, known) {
    game.allows(strategy, at, open) and game.allows(strategy, at, closed)
  }

  claim game.total(strategy, known) == game.total(strategy, open) + game.total(strategy, closed)
  claim game.worst(strategy, known) == max(game.worst(strategy, open), game.worst(strategy, closed))

  seeing_splits_days(game.closures, known, risk)
  if strategy is :drive(link, rest) { seeing_is_free(game, rest, link.to, known, risk) }
  if strategy is :look(link, if_open, if_closed) {
    if link_status(link, known) != :unseen {
      seeing_is_free(game, if_open, at, known, risk)
      seeing_is_free(game, if_closed, at, known, risk)
    } else if link.risk != risk {
      seeing_is_free(game, if_open, at, with_status(known, link, :open), risk)
      seeing_is_free(game, if_closed, at, with_status(known, link, :closed), risk)

      // It makes no difference which of two risks is seen first.
      prove with_status(open, link, :open)
        == with_status(known, link, :open).with_item_at(risk, :open)

      // The same goes for the other three ways that they can turn out.
      prove with_status(open, link, :closed)
        == with_status(known, link, :closed).with_item_at(risk, :open)
      prove with_status(closed, link, :open)
        == with_status(known, link, :open).with_item_at(risk, :closed)
      prove with_status(closed, link, :closed)
        == with_status(known, link, :closed).with_item_at(risk, :closed)
    }
  }
}

// So nothing beats looking at a risk at once, and then doing what's best on each side.
internal proof fn looking_is_unbeatable(
  game: Game,
  at: Int,
  known: [Status],
  budget: Int?,
  risk: Int,
  price: Price,
  if_open: Price,
  if_closed: Price,
) {
  require game.is_valid(), known.size == game.closures.size
  require 0 <= risk < known.size, known[risk] == :unseen

  spec closure = game.closures[risk]
  spec open = known.with_item_at(risk, :open)
  spec closed = known.with_item_at(risk, :closed)

  require game.is_unbeatable(if_open, at, open, budget)
  require game.is_unbeatable(if_closed, at, closed, budget)
  require price.expected * closure.out_of
    == if_open.expected * cases_of(closure, :open) + if_closed.expected * cases_of(closure, :closed)
  require price.worst == max(if_open.worst, if_closed.worst)

  claim game.is_unbeatable(price, at, known, budget)

  // Weighing the two sides by their chances is the same as adding up their days.
  seeing_shares_days(game.closures, known, risk, :open)
  seeing_shares_days(game.closures, known, risk, :closed)
  prove price.expected * game.days(known)
    == if_open.expected * game.days(open) + if_closed.expected * game.days(closed)
  prove every strategy: Strategy {
    if game.affords(strategy, at, known, budget) { game.costs_at_least(strategy, known, price) }
  } by {
    seeing_is_free(game, strategy, at, known, risk)
  }
}

// Nothing beats these floors in one step: by arriving, by giving up, or by a link that may be open.
internal spec fn Game.are_floors(self, floors: [Int], known: [Status]) -> Bool {
  floors.size > 0
    and floors[destination] <= 0
    and (every floor in floors { floor <= @penalty })
    and every link in @links {
      link.from < floors.size
        and link.to < floors.size
        and if link_status(link, known) != :closed {
          floors[link.from] <= link.cost + floors[link.to]
        }
    }
}

proof fn costs_its_floor(game: Game, strategy: Strategy, at: Int, known: [Status], floors: [Int]) {
  require known.size == game.closures.size, game.are_floors(floors, known)
  require 0 <= at < floors.size, game.allows(strategy, at, known)
  claim game.total(strategy, known) >= floors[at] * game.days(known)
  claim game.worst(strategy, known) >= floors[at]

  if strategy is :drive(link, rest) { costs_its_floor(game, rest, link.to, known, floors) }
  if strategy is :look(link, if_open, if_closed) {
    status = link_status(link, known)
    if status == :open { costs_its_floor(game, if_open, at, known, floors) }
    if status == :closed { costs_its_floor(game, if_closed, at, known, floors) }
    if status == :unseen and link.risk is some(risk) {
      seeing_splits_days(game.closures, known, risk)
      costs_its_floor(game, if_open, at, with_status(known, link, :open), floors)
      costs_its_floor(game, if_closed, at, with_status(known, link, :closed), floors)
    }
  }
}

// So nothing beats them in any number of steps.
internal proof fn floor_is_unbeatable(
  game: Game,
  at: Int,
  known: [Status],
  budget: Int?,
  floors: [Int],
) {
  require game.is_valid(), known.size == game.closures.size
  require game.are_floors(floors, known), 0 <= at < floors.size
  claim game.is_unbeatable(game.certain(floors[at]), at, known, budget)

  prove every strategy: Strategy {
    if game.allows(strategy, at, known) {
      game.costs_at_least(strategy, known, game.certain(floors[at]))
    }
  } by {
    costs_its_floor(game, strategy, at, known, floors)
  }
}

// Nothing beats these costs in one step: by arriving, by giving up, or by a link that's known open.
internal spec fn Game.are_sure_costs(self, costs: [Int], known: [Status]) -> Bool {
  costs.size > 0
    and costs[destination] <= 0
    and (every cost in costs { cost <= @penalty })
    and every link in @links {
      link.from < costs.size
        and link.to < costs.size
        and if link_status(link, known) == :open { costs[link.from] <= link.cost + costs[link.to] }
    }
}

// Every road that a strategy looks at may turn out to be closed.
proof fn may_cost_its_sure_cost(
  game: Game,
  strategy: Strategy,
  at: Int,
  known: [Status],
  costs: [Int],
) {
  require game.are_sure_costs(costs, known), 0 <= at < costs.size, game.allows(strategy, at, known)
  claim game.worst(strategy, known) >= costs[at]

  if strategy is :drive(link, rest) { may_cost_its_sure_cost(game, rest, link.to, known, costs) }
  if strategy is :look(link, if_open, if_closed) {
    status = link_status(link, known)
    if status == :open { may_cost_its_sure_cost(game, if_open, at, known, costs) }
    if status == :closed { may_cost_its_sure_cost(game, if_closed, at, known, costs) }
    if status == :unseen {
      may_cost_its_sure_cost(game, if_closed, at, with_status(known, link, :closed), costs)
    }
  }
}

// So no smaller budget will do.
internal proof fn sure_cost_is_needed(
  game: Game,
  at: Int,
  known: [Status],
  budget: Int?,
  costs: [Int],
) {
  require game.are_sure_costs(costs, known), 0 <= at < costs.size, not fits(costs[at], budget)
  claim game.is_over_budget(at, known, budget)

  prove every strategy: Strategy {
    if game.allows(strategy, at, known) { game.worst(strategy, known) >= costs[at] }
  } by {
    may_cost_its_sure_cost(game, strategy, at, known, costs)
  }
}

// There's something to see at this junction.
internal spec fn Game.is_stop(self, at: Int, known: [Status]) -> Bool {
  any link in @links { link.from == at and link_status(link, known) == :unseen }
}

// No route by open links is cheaper than these ways, unless it goes on from a stop.
internal spec fn Game.are_ways_to_stops(self, ways: [Way?], known: [Status]) -> Bool {
  every link in @links {
    if link_status(link, known) == :open and not @is_stop(link.from, known) {
      is_no_shortcut(link, :from_origin, ways)
    }
  }
}

// No route by open links is cheaper than these ways.
internal spec fn Game.are_open_ways(self, ways: [Way?], known: [Status]) -> Bool {
  every link in @links {
    if link_status(link, known) == :open { is_no_shortcut(link, :from_origin, ways) }
  }
}

// The price isn't beaten by giving up, by driving to the destination, or by driving to a stop.
internal spec fn Game.beats_each_move(
  self,
  price: Price,
  known: [Status],
  budget: Int?,
  open_ways: [Way?],
  ways_to_stops: [Way?],
) -> Bool {
  @are_open_ways(open_ways, known)
    and @are_ways_to_stops(ways_to_stops, known)
    and price.is_at_most(@certain(@penalty))
    and open_ways.size > 0
    and (if open_ways[destination] is some(way) { price.is_at_most(@certain(way.cost)) })
    and every at, found in ways_to_stops {
      if found is some(way) and @is_stop(at, known) {
        @is_over_budget(at, known, left_of(budget, way.cost))
          or @is_unbeatable(@less(price, way.cost), at, known, left_of(budget, way.cost))
      }
    }
}

// A traveler learns nothing until they reach a stop, so every strategy begins with one such move.
proof fn begins_with_a_move(
  game: Game,
  strategy: Strategy,
  at: Int,
  paid: Int,
  price: Price,
  known: [Status],
  budget: Int?,
  open_ways: [Way?],
  ways_to_stops: [Way?],
) {
  require game.is_valid(), game.beats_each_move(price, known, budget, open_ways, ways_to_stops)
  require paid >= 0, is_within(open_ways, at, paid), is_within(ways_to_stops, at, paid)
  require game.affords(strategy, at, known, left_of(budget, paid))
  claim game.costs_at_least(strategy, known, game.less(price, paid))

  prove game.days(known) > 0

  // At a stop, it's already known that nothing beats the price.
  if game.is_stop(at, known) { return }
  if strategy is :drive(link, rest) {
    begins_with_a_move(
      game,
      rest,
      link.to,
      paid + link.cost,
      price,
      known,
      budget,
      open_ways,
      ways_to_stops,
    )
  } else if strategy is :look(link, if_open, if_closed) {
    if link_status(link, known) == :open {
      begins_with_a_move(game, if_open, at, paid, price, known, budget, open_ways, ways_to_stops)
    } else {
      begins_with_a_move(game, if_closed, at, paid, price, known, budget, open_ways, ways_to_stops)
    }
  }
}

internal proof fn best_move_is_unbeatable(
  game: Game,
  at: Int,
  price: Price,
  known: [Status],
  budget: Int?,
  open_ways: [Way?],
  ways_to_stops: [Way?],
) {
  require game.is_valid(), game.beats_each_move(price, known, budget, open_ways, ways_to_stops)
  require is_within(open_ways, at, 0), is_within(ways_to_stops, at, 0)
  claim game.is_unbeatable(price, at, known, budget)

  prove every strategy: Strategy {
    if game.affords(strategy, at, known, budget) { game.costs_at_least(strategy, known, price) }
  } by {
    begins_with_a_move(game, strategy, at, 0, price, known, budget, open_ways, ways_to_stops)
  }
}
