// Shows that any tree over a trip's roads can be imitated by a strategy over its junctions, which
// costs no more. So a price that no strategy beats is one that no tree beats.

import ./atlas { destination }
import ./days {
  days_with, is_lower_bound, look_splits_days, seeing_shares_days, sighting_shares_days,
  status_seen, total_cost,
}
import ./fraction { Ratio, same_value }
import ./junctions { Junctions }
import ./legs { Leg, covers_legs, leg_end }
import ./link { Link }
import ./route_lemmas { route_begins }
import ./rules {
  dearest_cost, end_of, far_end, fits, is_in_doubt, is_sure, is_well_formed, route_cost,
  seen_closed, seen_open,
}
import ./state { Status }
import ./strategy { Game, Price, Strategy, link_status, with_status }
import ./tree { Look, Sighting, Tree }
import ./trip { Road, Trip }

// One trip, as roads and as junctions.
internal spec data Imitation { trip: Trip, junctions: Junctions, game: Game }

internal spec fn Imitation.is_valid(self) -> Bool {
  @junctions.covers(@trip)
    and @game.is_valid()
    and @game.links == @junctions.links
    and @game.penalty == @trip.penalty
    and @game.closures.size == @junctions.risks.size
    and every risk, number in @junctions.risks {
      @trip.roads.get(number)?.closure == @game.closures[risk]
    }
}

spec fn Imitation.node(self, place: Str) -> Int { @junctions.atlas.node(place) }

spec fn Imitation.is_junction(self, node: Int) -> Bool {
  0 <= node < @junctions.atlas.junction_count
}

// The strategy stays at the leg's start until the tree, which is at `here`, reaches a junction.
// Once it's at the destination, it doesn't matter where the tree goes.
spec fn Imitation.keeps_up(self, leg: Leg, here: Str) -> Bool {
  @is_junction(leg.start)
    and (leg.start == destination
      or (leg_end(@trip.roads, @junctions.atlas, leg.start, leg.route) == @node(here)
        and (leg.route.is_empty() or not @is_junction(@node(here)))))
}

// The strategy knows what the tree has seen, apart from roads that are left out.
spec fn Imitation.knows(self, known: [Status], seen: [Sighting]) -> Bool {
  known.size == @junctions.risks.size and every risk, number in @junctions.risks {
    (if is_in_doubt(@trip.roads, number, seen) { known[risk] == :unseen })
      and if is_sure(@trip.roads, number, seen) { known[risk] == :open }
  }
}

// The road loops back, is a side road or is always closed, so no strategy has a link for it.
spec fn Imitation.is_left_out(self, number: Int) -> Bool {
  @junctions.atlas.ends_of(number) is none
}

spec fn Imitation.is_link_of(self, link: Link, number: Int) -> Bool {
  link.risk is some(risk) and @junctions.risks.get(risk) == number
}

// The link for an uncertain road that's in front of the traveler.
spec fn Imitation.link_to_see(self, here: Str, number: Int) -> Link? {
  claim if result is some(link) {
    @game.links.has(link) and link.from == @node(here) and @is_link_of(link, number)
  }

  @game.links.first_where(link => link.from == @node(here) and @is_link_of(link, number))
}

// An open link that costs no more than a leg, and ends where it does.
spec fn Imitation.link_to_drive(self, leg: Leg, end: Str, known: [Status]) -> Link? {
  @game.links.first_where(link => {
    link.from == leg.start
      and link.to == @node(end)
      and link.cost <= route_cost(@trip.roads, leg.route)
      and link_status(link, known) == :open
  })
}

spec fn Imitation.can_end_leg(self, leg: Leg, end: Str, known: [Status]) -> Bool {
  @node(end) == leg.start
    or @link_to_drive(leg, end, known) is not none
    or route_cost(@trip.roads, leg.route) > @trip.penalty
}

// Catches up with a tree whose leg has reached a junction, and goes on from there with `rest`.
spec fn Imitation.end_leg(self, leg: Leg, end: Str, rest: Strategy, known: [Status]) -> Strategy {
  if @node(end) == leg.start { return rest }

  // A leg only lacks a link if it costs more than the penalty.
  link = @link_to_drive(leg, end, known) else return :give_up
  :drive(link, rest)
}

spec fn depth(tree: Tree) -> Int {
  claim result >= 0

  if tree.then is :look(look) { 1 + max(depth(look.if_open), depth(look.if_closed)) } else { 0 }
}

// Imitates the rest of a tree, when `done` roads of its route have brought the traveler to `here`.
spec fn Imitation.of(
  self,
  tree: Tree,
  done: Int,
  here: Str,
  leg: Leg,
  known: [Status],
) -> Strategy {
  require done >= 0
  decreases (depth(tree), max(tree.route.size - done, 0))

  if leg.start == destination { return :arrive }
  if tree.route.get(done) is some(number) {
    next = far_end(@trip.roads, number, here) else return :give_up
    if @is_left_out(number) { return @of(tree, done + 1, next, leg, known) }

    longer = Leg { start: leg.start, route: leg.route + [number] }
    if not @is_junction(@node(next)) { return @of(tree, done + 1, next, longer, known) }

    rest = @of(tree, done + 1, next, Leg { start: @node(next), route: [] }, known)
    return @end_leg(longer, next, rest, known)
  }

  :look(look) = tree.then else return :give_up

  // Looking at a road that's left out is like tossing a coin, so it's no worse always to take the
  // cheaper side.
  if @is_left_out(look.road) {
    heads = @of(look.if_open, 0, here, leg, known)
    tails = @of(look.if_closed, 0, here, leg, known)
    return if @game.total(heads, known) <= @game.total(tails, known) { heads } else { tails }
  }

  link = @link_to_see(here, look.road) else return :give_up
  if_open = @of(look.if_open, 0, here, leg, with_status(known, link, :open))
  if_closed = @of(look.if_closed, 0, here, leg, with_status(known, link, :closed))
  :look(link, if_open, if_closed)
}

// The strategy can be followed, and it costs no more than the tree does with `extra` added. The two
// count different days, so this compares what each costs per day.
spec fn Imitation.matches(
  self,
  strategy: Strategy,
  at: Int,
  known: [Status],
  tree: Tree,
  seen: [Sighting],
  extra: Int,
) -> Bool {
  days = days_with(@trip.roads, seen)
  @game.allows(strategy, at, known)
    and @game.worst(strategy, known) <= extra + dearest_cost(@trip, tree)
    and @game.total(strategy, known) * days
      <= (extra * days + total_cost(@trip, tree, seen)) * @game.days(known)
}

// An uncertain road that isn't left out can only be entered at a junction, where it's a link.
proof fn risk_has_link(imitation: Imitation, leg: Leg, here: Str, number: Int) {
  spec roads = imitation.trip.roads

  require imitation.is_valid(), imitation.keeps_up(leg, here), leg.start != destination
  require is_in_doubt(roads, number, []), far_end(roads, number, here) is not none
  require not imitation.is_left_out(number)

  claim leg.route.is_empty() and leg.start == imitation.node(here)
  claim far_end(roads, number, here) is some(next)
    and imitation.is_junction(imitation.node(next))
    and any link in imitation.game.links {
      link.from == imitation.node(here)
        and link.to == imitation.node(next)
        and link.cost == roads[number].cost
        and imitation.is_link_of(link, number)
    }
}

// A road that's left out doesn't change the leg. Any other makes it longer, or ends it where a link
// leads.
proof fn drive_is_imitated(
  imitation: Imitation,
  leg: Leg,
  here: Str,
  number: Int,
  next: Str,
  known: [Status],
  seen: [Sighting],
) {
  spec roads = imitation.trip.roads
  spec longer = Leg { start: leg.start, route: leg.route + [number] }

  require imitation.is_valid(), imitation.keeps_up(leg, here), leg.start != destination
  require imitation.knows(known, seen),
    every sighting in seen { is_in_doubt(roads, sighting.road, []) }
  require is_sure(roads, number, seen), far_end(roads, number, here) == next

  claim if imitation.is_left_out(number) {
    imitation.keeps_up(leg, next)
  } else if not imitation.is_junction(imitation.node(next)) {
    imitation.keeps_up(longer, next)
  } else {
    imitation.can_end_leg(longer, next, known)
  }

  if imitation.is_left_out(number) { return }
  if is_sure(roads, number, []) {
    unfold covers_legs(
      imitation.trip, imitation.junctions.atlas, imitation.junctions.links, leg.start,
    )
  }
}

// A look tells the strategy just what it tells the tree.
proof fn sighting_is_imitated(
  imitation: Imitation,
  link: Link,
  next: Sighting,
  known: [Status],
  seen: [Sighting],
) {
  require imitation.is_valid(), imitation.knows(known, seen)
  require imitation.is_link_of(link, next.road), is_in_doubt(imitation.trip.roads, next.road, seen)
  claim link_status(link, known) == :unseen
  claim imitation.knows(with_status(known, link, status_seen(next)), seen + [next])

  // Both keep the same share of their days.
  spec after = with_status(known, link, status_seen(next))
  claim imitation.game.days(after) * days_with(imitation.trip.roads, seen)
    == days_with(imitation.trip.roads, seen + [next]) * imitation.game.days(known)

  sighting_shares_days(imitation.trip.roads, seen, next)
  if link.risk is some(risk) {
    seeing_shares_days(imitation.game.closures, known, risk, status_seen(next))
  }
}

proof fn costs_its_route(trip: Trip, tree: Tree, seen: [Sighting]) {
  claim total_cost(trip, tree, seen)
    >= route_cost(trip.roads, tree.route) * days_with(trip.roads, seen)
    >= 0
  claim dearest_cost(trip, tree) >= route_cost(trip.roads, tree.route) >= 0

  if tree.then is :look(look) {
    costs_its_route(trip, look.if_open, seen + [seen_open(look)])
    costs_its_route(trip, look.if_closed, seen + [seen_closed(look)])
  }
}

// What's paid to end a leg is no more than the tree paid to drive it.
proof fn leg_is_imitated(
  imitation: Imitation,
  leg: Leg,
  end: Str,
  rest: Strategy,
  known: [Status],
  tree: Tree,
  seen: [Sighting],
  paid: Int,
) {
  spec trip = imitation.trip
  spec driven = route_cost(trip.roads, leg.route)

  require imitation.game.penalty == trip.penalty
  require imitation.can_end_leg(leg, end, known), paid <= route_cost(trip.roads, tree.route)
  require imitation.matches(rest, imitation.node(end), known, tree, seen, -paid)

  claim imitation.matches(
    imitation.end_leg(leg, end, rest, known),
    leg.start,
    known,
    tree,
    seen,
    driven - paid,
  )

  costs_its_route(trip, tree, seen)

  // The leg is dropped, driven by a link or given up, and each of those costs no more than it did.
  spec (game, days) = (imitation.game, days_with(trip.roads, seen))
  spec total = game.total(imitation.end_leg(leg, end, rest, known), known)
  prove total * days
    <= driven * game.days(known) * days
      + (total_cost(trip, tree, seen) - paid * days) * game.days(known)
}

// If each side of a look at a road that's left out is imitated, the cheaper does for the whole.
proof fn toss_is_imitated(
  imitation: Imitation,
  tree: Tree,
  look: Look,
  heads: Strategy,
  tails: Strategy,
  at: Int,
  known: [Status],
  seen: [Sighting],
  extra: Int,
) {
  spec roads = imitation.trip.roads
  spec paid = extra + route_cost(roads, tree.route)

  require tree.then is :look(its) and its == look, is_in_doubt(roads, look.road, seen)
  require imitation.matches(heads, at, known, look.if_open, seen + [seen_open(look)], paid)
  require imitation.matches(tails, at, known, look.if_closed, seen + [seen_closed(look)], paid)

  claim if imitation.game.total(heads, known) <= imitation.game.total(tails, known) {
    imitation.matches(heads, at, known, tree, seen, extra)
  } else {
    imitation.matches(tails, at, known, tree, seen, extra)
  }

  look_splits_days(roads, seen, look.road)

  spec (open, closed) = (seen + [seen_open(look)], seen + [seen_closed(look)])
  spec cheaper = min(imitation.game.total(heads, known), imitation.game.total(tails, known))

  // The cheaper side does for the open days,
  prove cheaper * days_with(roads, open)
    <= imitation.game.total(heads, known) * days_with(roads, open)

  // and for the closed ones,
  prove cheaper * days_with(roads, closed)
    <= imitation.game.total(tails, known) * days_with(roads, closed)

  // and so for all of them.
  prove cheaper * days_with(roads, seen)
    <= (
      paid * days_with(roads, seen) + total_cost(imitation.trip, look.if_open, open)
        + total_cost(imitation.trip, look.if_closed, closed)
    ) * imitation.game.days(known)
}

// The two sides of any other look share the days between them, in the tree as in its imitation.
proof fn look_is_imitated(
  imitation: Imitation,
  tree: Tree,
  look: Look,
  link: Link,
  if_open: Strategy,
  if_closed: Strategy,
  known: [Status],
  seen: [Sighting],
  extra: Int,
) {
  spec roads = imitation.trip.roads
  spec paid = extra + route_cost(roads, tree.route)
  spec open = with_status(known, link, :open)
  spec closed = with_status(known, link, :closed)

  require imitation.is_valid(), imitation.knows(known, seen)
  require tree.then is :look(its) and its == look, is_in_doubt(roads, look.road, seen)
  require imitation.game.links.has(link), imitation.is_link_of(link, look.road)
  require imitation.matches(if_open, link.from, open, look.if_open, seen + [seen_open(look)], paid)
  require imitation.matches(
    if_closed,
    link.from,
    closed,
    look.if_closed,
    seen + [seen_closed(look)],
    paid,
  )

  claim imitation.matches(:look(link, if_open, if_closed), link.from, known, tree, seen, extra)

  look_splits_days(roads, seen, look.road)
  sighting_is_imitated(imitation, link, seen_open(look), known, seen)
  sighting_is_imitated(imitation, link, seen_closed(look), known, seen)

  spec game = imitation.game
  spec (after_open, after_closed) = (seen + [seen_open(look)], seen + [seen_closed(look)])
  spec days = days_with(roads, seen)
  spec open_total =
    paid * days_with(roads, after_open) + total_cost(imitation.trip, look.if_open, after_open)
  spec closed_total =
    paid * days_with(roads, after_closed) + total_cost(imitation.trip, look.if_closed, after_closed)
  rescale(
    game.total(if_open, open),
    open_total,
    game.days(open),
    days_with(roads, after_open),
    game.days(known),
    days,
  )
  rescale(
    game.total(if_closed, closed),
    closed_total,
    game.days(closed),
    days_with(roads, after_closed),
    game.days(known),
    days,
  )

  prove extra * days + total_cost(imitation.trip, tree, seen) == open_total + closed_total
}

// If a / a_days is at most b / b_days, that stays so when both counts grow in proportion.
proof fn rescale(a: Int, b: Int, a_days: Int, b_days: Int, all_a_days: Int, all_b_days: Int) {
  require a * b_days <= b * a_days, a_days * all_b_days == b_days * all_a_days
  require a_days > 0, all_a_days >= 0
  claim a * all_b_days <= b * all_a_days
}

// The imitation has yet to pay for the leg, and the tree has already paid for part of its route.
proof fn tree_is_imitated(
  imitation: Imitation,
  tree: Tree,
  start: Str,
  done: Int,
  here: Str,
  leg: Leg,
  known: [Status],
  seen: [Sighting],
) {
  spec trip = imitation.trip

  require imitation.is_valid(), imitation.keeps_up(leg, here), imitation.knows(known, seen)
  require every sighting in seen { is_in_doubt(trip.roads, sighting.road, []) }
  require is_well_formed(trip, tree, start, seen)
  require 0 <= done <= tree.route.size, end_of(trip.roads, tree.route[..done], start) == here
  decreases (depth(tree), tree.route.size - done)

  spec extra = route_cost(trip.roads, leg.route) - route_cost(trip.roads, tree.route[..done])
  claim imitation.matches(
    imitation.of(tree, done, here, leg, known),
    leg.start,
    known,
    tree,
    seen,
    extra,
  )

  costs_its_route(trip, tree, seen)
  if leg.start == destination { return }
  if tree.route.get(done) is some(number) {
    route_begins(trip.roads, tree.route, start, done + 1)
    if far_end(trip.roads, number, here) is some(next) {
      drive_is_imitated(imitation, leg, here, number, next, known, seen)
      longer = Leg { start: leg.start, route: leg.route + [number] }
      paid = route_cost(trip.roads, tree.route[..done + 1])
      if imitation.is_left_out(number) {
        tree_is_imitated(imitation, tree, start, done + 1, next, leg, known, seen)
      } else if imitation.is_junction(imitation.node(next)) {
        fresh = Leg { start: imitation.node(next), route: [] }
        rest = imitation.of(tree, done + 1, next, fresh, known)
        tree_is_imitated(imitation, tree, start, done + 1, next, fresh, known, seen)
        leg_is_imitated(imitation, longer, next, rest, known, tree, seen, paid)
      } else {
        tree_is_imitated(imitation, tree, start, done + 1, next, longer, known, seen)
      }
    }
  } else if tree.then is :look(look) {
    (open, closed) = (seen + [seen_open(look)], seen + [seen_closed(look)])
    if imitation.is_left_out(look.road) {
      tree_is_imitated(imitation, look.if_open, here, 0, here, leg, known, open)
      tree_is_imitated(imitation, look.if_closed, here, 0, here, leg, known, closed)
      heads = imitation.of(look.if_open, 0, here, leg, known)
      tails = imitation.of(look.if_closed, 0, here, leg, known)
      toss_is_imitated(imitation, tree, look, heads, tails, leg.start, known, seen, extra)
      return
    }

    risk_has_link(imitation, leg, here, look.road)
    if imitation.link_to_see(here, look.road) is some(link) {
      (known_open, known_closed) =
        (with_status(known, link, :open), with_status(known, link, :closed))
      tree_is_imitated(imitation, look.if_open, here, 0, here, leg, known_open, open)
      tree_is_imitated(imitation, look.if_closed, here, 0, here, leg, known_closed, closed)
      if_open = imitation.of(look.if_open, 0, here, leg, known_open)
      if_closed = imitation.of(look.if_closed, 0, here, leg, known_closed)
      look_is_imitated(imitation, tree, look, link, if_open, if_closed, known, seen, extra)
    }
  }
}

// If a tree beat the price, its imitation would too.
internal proof fn no_tree_is_better(
  imitation: Imitation,
  price: Price,
  known: [Status],
  ceiling: Int?,
  expected: Ratio,
  tree: Tree,
) {
  spec trip = imitation.trip
  spec game = imitation.game

  require imitation.is_valid(), known == game.closures.map(_ => Status.unseen)
  require game.is_unbeatable(price, imitation.junctions.atlas.start, known, ceiling)
  require same_value(expected, Ratio { top: price.expected, bottom: game.scale })
  require is_well_formed(trip, tree, trip.start, []), fits(dearest_cost(trip, tree), ceiling)

  claim is_lower_bound(expected, price.worst, trip, tree)

  leg = Leg { start: imitation.node(trip.start), route: [] }
  tree_is_imitated(imitation, tree, trip.start, 0, trip.start, leg, known, [])
  prove game.costs_at_least(imitation.of(tree, 0, trip.start, leg, known), known, price)
}

// If a tree were within the ceiling, its imitation would be too.
internal proof fn no_tree_is_within(
  imitation: Imitation,
  known: [Status],
  ceiling: Int,
  tree: Tree,
) {
  spec trip = imitation.trip

  require imitation.is_valid(), known == imitation.game.closures.map(_ => Status.unseen)
  require imitation.game.is_over_budget(imitation.junctions.atlas.start, known, ceiling)
  require is_well_formed(trip, tree, trip.start, [])

  claim dearest_cost(trip, tree) > ceiling

  leg = Leg { start: imitation.node(trip.start), route: [] }
  tree_is_imitated(imitation, tree, trip.start, 0, trip.start, leg, known, [])
}
