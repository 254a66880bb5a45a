// Follows a plan on one particular day.

part of plan

// The roads that were driven, in order, and what was paid, including any penalty.
pub data Journey { route: List<Int>, cost: Int, ending: Ending }

// A road was said to be closed that doesn't exist or never closes, so no plan allows for it.
pub data ImpossibleClosure { road: Int }

pub ImpossibleClosure is Shown {
  fn text(self) -> Text { "road {@road} can't be closed" }
}

// Returns how the plan turns out if just these roads are closed.
pub fn Plan.follow(self, closed: Set<Int>) -> Journey fails ImpossibleClosure {
  spec day = SpecSet.of(closed.keys())

  claim succeeds == every number in closed {
    @trip.roads.get(number) is some(road) and road.closure.times > 0
  }

  claim if succeeds {
    is_completed(@trip, @trip.start, day, result) and result.cost <= @worst_case
  }

  claim if succeeds {
    result.route == route_of(@tree, day)
      and result.cost == cost_of(@trip, @tree, day)
      and result.ending == ending_of(@tree, day)
  }

  // A road that's always closed isn't driven, even if the caller didn't list it.
  claim if succeeds {
    every number in result.route {
      @trip.roads.get(number) is some(road) and times_of(road.closure, is_closed: false) > 0
    }
  }

  for number in closed {
    road = @trip.roads.get(number) else fail ImpossibleClosure { road: number }
    if road.is_always_open() { fail ImpossibleClosure { road: number } }
  }

  proof drives_what_can_be_open(@trip, @tree, @trip.start, [], day)
  walk(@trip, @tree, closed)
}

// The route joins up and avoids every closed road. Either it ends at the destination, or the
// penalty is added to its cost.
spec fn is_completed(trip: Trip, start: Str, closed: SpecSet<Int>, journey: Journey) -> Bool {
  end = end_of(trip.roads, journey.route, start) else return false
  if any number in journey.route { closed.has(number) } { return false }

  driven = route_cost(trip.roads, journey.route)
  match journey.ending {
    :arrived => end == trip.destination and journey.cost == driven
    :gave_up => journey.cost == driven + trip.penalty
  }
}

fn walk(trip: Trip, tree: Tree, closed: Set<Int>) -> Journey {
  spec day = SpecSet.of(closed.keys())

  claim result.route == route_of(tree, day)
  claim result.cost == cost_of(trip, tree, day) and result.ending == ending_of(tree, day)
  claim every start: Text {
    if is_safe(trip, tree, start, day) { is_completed(trip, start, day, result) }
  }

  rest = match tree.then {
    :arrive => Journey { route: [], cost: 0, ending: :arrived }
    :give_up => Journey { route: [], cost: trip.penalty, ending: :gave_up }
    :look(look) if closed.has(look.road) => walk(trip, look.if_closed, closed)
    :look(look) => walk(trip, look.if_open, closed)
  }

  prove every start: Text {
    if end_of(trip.roads, tree.route, start) is some(here) {
      end_of(trip.roads, tree.route + rest.route, start) == end_of(trip.roads, rest.route, here)
    }
  } by {
    routes_join(trip.roads, tree.route, rest.route, start)
  }

  cost = add_costs(trip.roads, tree.route) + rest.cost
  Journey { route: tree.route + rest.route, cost, ending: rest.ending }
}

fn add_costs(roads: [Road], route: [Int]) -> Int {
  claim result == route_cost(roads, route)

  route.sum(number => Int(roads[number].cost))
}

proof fn drives_what_can_be_open(
  trip: Trip,
  tree: Tree,
  start: Str,
  seen: [Sighting],
  closed: SpecSet<Int>,
) {
  require is_well_formed(trip, tree, start, seen)
  require every sighting in seen { is_in_doubt(trip.roads, sighting.road, []) }
  claim every number in route_of(tree, closed) {
    trip.roads.get(number) is some(road) and times_of(road.closure, is_closed: false) > 0
  }

  if tree.then is :look(look) and end_of(trip.roads, tree.route, start) is some(here) {
    drives_what_can_be_open(trip, look.if_open, here, seen + [seen_open(look)], closed)
    drives_what_can_be_open(trip, look.if_closed, here, seen + [seen_closed(look)], closed)
  }
}
