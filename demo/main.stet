// Plans a winter drive to a lake, and shows how the plan changes with the price of giving up. Costs
// are minutes.

import detours { Chance, Plan, Road, Trip }

const pass = 1
const tunnel = 3

fn winter_roads() -> List<Road> {
  [
    Road { from: "Home", to: "Gate", cost: 20 },
    Road { from: "Gate", to: "Lake", cost: 25, closure: Chance.percent(40) },
    Road { from: "Gate", to: "Mine", cost: 15 },
    Road { from: "Mine", to: "Lake", cost: 30, closure: Chance { times: 1, out_of: 3 } },
    Road { from: "Home", to: "Coast", cost: 70 },
    Road { from: "Coast", to: "Lake", cost: 60 },
  ]
}

fn show(plan: Plan) {
  Console.print("With a penalty of {plan.trip.penalty} for giving up:\n")
  Console.print(plan.outline())

  expected = plan.expected_cost
  Console.print("Expected cost: {expected}, or about {expected.to_float().to_fixed(1)}")
  Console.print("Worst case: {plan.worst_case}")

  blizzard = plan.follow(Set.of([pass, tunnel]))
  Console.print("In a blizzard: roads {blizzard.route}, {blizzard.ending.name}\n")
}

fn main() {
  for penalty in [600, 100] {
    show(detours.plan(Trip { roads: winter_roads(), start: "Home", destination: "Lake", penalty }))
  }
}
