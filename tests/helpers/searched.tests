// Checks the rules for a search's tree that its prices don't show.

import detours { Plan, Tree, Trip }
import ./plain { directions }

// No drive visits a place twice, no look has two sides that are the same, and nobody gives up while
// a way that's known to be open costs no more than the penalty.
pub fn expect_direct_drives_and_settled_ties(plan: Plan) {
  is_open = plan.trip.roads.map(road => road.closure.times == 0)
  expect_rules_from(plan.trip, plan.tree, plan.trip.start, is_open)
}

fn expect_rules_from(trip: Trip, tree: Tree, start: Str, is_open: [Bool]) {
  var here = start, visited: List<Text> = [start]
  for number in tree.route {
    here = trip.roads[number].leads_from(here) else panic("a plan's roads join up")
    expect not visited.has(here)
    visited.push(here)
  }

  match tree.then {
    :arrive => {}
    :give_up => if cheapest_open_way(trip, here, is_open) is some(cost) {
      expect cost > trip.penalty
    }
    :look(look) => {
      expect look.if_open != look.if_closed
      expect_rules_from(trip, look.if_closed, here, is_open)

      var after = copy is_open
      after[look.road] = true
      expect_rules_from(trip, look.if_open, here, after)
    }
  }
}

fn cheapest_open_way(trip: Trip, start: Str, is_open: [Bool]) -> Int? {
  var costs = Map<Text, Int>()
  costs[start] = 0
  for _ in trip.roads {
    for number, road in trip.roads {
      if not is_open[number] { continue }
      for (from, to) in directions(road) {
        cost = road.cost + (costs.get(from) else continue)
        costs[to] = min(cost, costs.get(to) else cost)
      }
    }
  }

  costs.get(trip.destination)
}
