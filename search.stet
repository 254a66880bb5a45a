// Finds the best tree, by searching over where the traveler is and what they've learned.
//
// Looking is free, so a traveler looks at all that they can before moving. With nothing left to
// look at, they either give up, or drive by known roads to the destination or to another junction
// where there's something to see. Each step learns something or leads to one that does, so the
// search ends.

import big { Nat }
import ./fraction { divide_exactly }
import ./junctions { Junctions, Link, destination }
import ./tree { Look, Tree }
import ./trip { Chance, Trip }

type Status = unseen | open | closed

// `known` has a status for each of the junctions' risks.
type State { at: Size, known: List<Status> }

// The expected cost is multiplied by `Search.scale`, which makes it a whole number.
type Value { expected: Nat, worst: Int }

type Choice = give_up | look(Size) | drive_to(Size)
type Decision { choice: Choice, value: Value }

// The cheapest way to a junction, by its cost and its last link.
type Way { cost: Int, link: Size? }

type Search {
  junctions: Junctions,
  closures: List<Chance>,
  penalty: Int,
  scale: Nat,
  decisions: Map<State, Decision>,
}

// Returns the tree with the lowest expected cost, and of those, one with the lowest worst case.
internal fn best_tree(trip: Trip) -> Tree {
  junctions = Junctions.of(trip)
  closures = junctions.risks.map(number => trip.roads[number].closure)
  start = State { at: junctions.start, known: List.filled(closures.size, Status.unseen) }

  var scale = Nat.from_u64(1)
  for closure in closures { scale = scale.mul(nat(closure.out_of)) }

  var search = Search { junctions, closures, penalty: trip.penalty, scale, decisions: Map() }
  _ = search.value_of(start)
  search.tree_from(start)
}

fn Search.value_of(edit self, state: State) -> Value {
  if state.at == destination { return @certain(0) }
  if @decisions.get(state) is some(decision) { return decision.value }

  decision = if @unseen_risk(state.at, state.known) is some(risk) {
    Decision { choice: :look(risk), value: @value_of_look(state, risk) }
  } else {
    @best_move(state)
  }

  @decisions[state] = decision
  decision.value
}

fn Search.value_of_look(edit self, state: State, risk: Size) -> Value {
  if_open = @value_of(state.having_seen(risk, :open))
  if_closed = @value_of(state.having_seen(risk, :closed))

  // Neither side's cost depends on this road's chance, so its part of the scale still divides both.
  Chance { times, out_of } = @closures[risk]
  total = if_closed.expected.mul(nat(times)).add(if_open.expected.mul(nat(out_of - times)))
  Value { expected: divide_exactly(total, nat(out_of)), worst: max(if_open.worst, if_closed.worst) }
}

fn Search.best_move(edit self, state: State) -> Decision {
  ways = @known_ways(state)
  var best = Decision { choice: :give_up, value: @certain(@penalty) }
  if ways[destination] is some(way) and way.cost <= @penalty {
    best = Decision { choice: :drive_to(destination), value: @certain(way.cost) }
  }

  for to, found in ways {
    way = found else continue
    if @unseen_risk(to, state.known) is none { continue }
    rest = @value_of(State { at: to, known: state.known })
    value = @certain(way.cost).add(rest)
    if value.is_better_than(best.value) { best = Decision { choice: :drive_to(to), value } }
  }

  best
}

// Returns the cheapest way to each junction by roads that are known to be open. No way goes on from
// a junction that has something to see, since stopping to look can't make a plan worse.
fn Search.known_ways(self, state: State) -> List<Way?> {
  var ways = List<Way?>.filled(@junctions.all.size, none), queue = Heap<(Int, Size)>()
  ways[state.at] = Way { cost: 0, link: none }
  queue.push((0, state.at), is_cheaper)

  while queue.pop(is_cheaper) is some((cost, at)) {
    if ways[at]?.cost != cost or @unseen_risk(at, state.known) is not none { continue }
    for index in @junctions.all[at].exits {
      link = @junctions.links[index]
      if status_of(link, state.known) != :open { continue }
      total = cost + link.cost
      if ways[link.to] is some(way) and way.cost <= total { continue }
      ways[link.to] = Way { cost: total, link: index }
      queue.push((total, link.to), is_cheaper)
    }
  }

  ways
}

fn Search.unseen_risk(self, at: Size, known: [Status]) -> Size? {
  exits = @junctions.all[at].exits
  index = try exits.first_where(index => status_of(@junctions.links[index], known) == :unseen)
  @junctions.links[index].risk
}

// Writes out the decisions that follow from a state that has been searched.
fn Search.tree_from(self, state: State) -> Tree {
  if state.at == destination { return Tree { then: :arrive } }

  decision = @decisions.get(state) else panic("a state that's chosen has been searched")
  match decision.choice {
    :give_up => Tree { then: :give_up }
    :drive_to(to) => {
      var rest = @tree_from(State { at: to, known: state.known })
      rest.route = @route_to(to, @known_ways(state)) + rest.route
      rest
    }
    :look(risk) => {
      if_open = @tree_from(state.having_seen(risk, :open))
      if_closed = @tree_from(state.having_seen(risk, :closed))

      // A look that changes nothing is left out.
      if if_open == if_closed { return if_open }
      Tree { then: :look(Look { road: @junctions.risks[risk], if_open, if_closed }) }
    }
  }
}

fn Search.route_to(self, to: Size, ways: [Way?]) -> List<Int> {
  var links = List<Size>(), at = to
  while ways[at]?.link is some(index) {
    links.push(index)
    at = @junctions.links[index].from
  }

  links.reversed().flat_map(index => @junctions.links[index].route)
}

fn Search.certain(self, cost: Int) -> Value {
  Value { expected: @scale.mul(nat(cost)), worst: cost }
}

fn Value.add(self, other: Value) -> Value {
  Value { expected: @expected.add(other.expected), worst: @worst + other.worst }
}

fn Value.is_better_than(self, other: Value) -> Bool {
  order = @expected.compare(other.expected)
  order < 0 or (order == 0 and @worst < other.worst)
}

fn State.having_seen(self, risk: Size, status: Status) -> State {
  var next = copy self
  next.known[risk] = status
  next
}

fn status_of(link: Link, known: [Status]) -> Status {
  if link.risk is some(risk) { known[risk] } else { :open }
}

fn is_cheaper(a: (Int, Size), b: (Int, Size)) -> Bool { a.0 < b.0 }

fn nat(number: Int) -> Nat { Nat.from_u64(u64(number)) }
