# detours
Plans a trip over roads that may turn out to be closed, when the only way to find out is to drive up
to them. You give it costs, a chance of closure for a few roads, and a penalty for giving up. It
returns the decision tree with the lowest expected cost, that cost as an exact fraction, and the
worst case.

Add it to your program with `stet add PATH/TO/THIS/FOLDER travel/detours`, and then:

```stet
import travel/detours { Chance, Road, Trip }

fn main() {
  roads: List<Road> = [
    Road { from: "Home", to: "Gate", cost: 10 },
    Road { from: "Gate", to: "Lake", cost: 10, closure: Chance.percent(25) },
    Road { from: "Home", to: "Lake", cost: 50 },
  ]

  plan = detours.plan(Trip { roads, start: "Home", destination: "Lake", penalty: 1000 })
  Console.print("{plan.outline()}Expected {plan.expected_cost}, at worst {plan.worst_case}.")
}
```
```text
Drive to Gate by road 0.
If road 1 to Lake is open:
  Drive to Lake by road 1.
  Arrive. (chance 3/4, cost 20)
If it's closed:
  Drive to Home by road 0.
  Drive to Lake by road 2.
  Arrive. (chance 1/4, cost 70)
Expected 65/2, at worst 70.
```

demo/main.stet is a longer example, which `stet run demo/main.stet` builds and runs.

## Using it
Places are names, and a road's number is its index in `roads`. A road is two-way unless it has
`is_one_way: true`, and its cost is a u32. A chance can be any fraction, as in
`Chance { times: 1, out_of: 3 }`. For numbers from outside, `Chance.of(1, 3)` and `Penalty.of(n)`
return none if they're out of range. The penalty is paid on top of what has been driven.

| Call or field | What it gives |
|-|-|
| `detours.plan(trip)` | The best plan. It fails with `UnknownPlace` if no road touches the start or the destination, unless they're the same place. |
| `plan.tree` | A `route` of roads to drive, and `then` one of `:arrive`, `:give_up` or `:look(look)`. A look has a `road`, and the trees `if_open` and `if_closed`. |
| `plan.expected_cost` | A `Fraction`, which has `numerator`, `denominator` and `to_float()`. |
| `plan.worst_case` | The most that following this plan can cost. |
| `plan.branches` | Each way through the tree, with its `sightings`, `chance`, `cost` and `ending`. |
| `plan.follow(closed)` | The `route`, `cost` and `ending` if just that set of roads is closed. It fails with `ImpossibleClosure` if one of them can't be. |
| `plan.outline()` | The tree as text. |
| `Plan.from_tree(trip, tree)` | A tree of your own, checked and priced. It fails with a `Flaw` if the tree is unsafe, or looks at a road whose state is known. |

## How large a map can be
Ordinary roads are cheap, but each uncertain one can triple the search and double the tree. About 15
are comfortable, and many more if few of them matter. These times are from bench/main.stet:

| Map | Uncertain roads | Branches | Time | Memory |
|-|-:|-:|-:|-:|
| A grid of 500,000 roads | 12 | 12 | 1.3 s | 120 MB |
| A row of passes | 40 | 81 | 2 ms | 2 MB |
| Seven places, all joined by uncertain roads | 21 | 61,514 | 3.5 s | 420 MB |
| A line of stages, each with a shortcut | 20 | 1,048,576 | 12 s | 670 MB |

There's no limit by default. `detours.plan(trip, max_states: 100_000)` fails with `TooManyStates`
once it has tried that many pairs of a place and what's been seen. If trips come from strangers,
limit their number of roads too, since each state takes longer with more uncertain roads.

## What's proved
These hold for every `Plan`, and for every combination of closures that can happen:
- The traveler looks only at a road that they can enter from where they stand, and nothing else
  about the closures affects what they do.
- They drive only roads that join up, and never a closed one.
- They end at the destination, or give up.
- Exactly one branch fits the combination, and it has that trip's cost and ending.
- A branch's chance is the product of the chances of what it sees, which is never 0. The expected
  cost is exactly the sum of each branch's chance times its cost.
- No trip costs more than the worst case, and some branch costs just that.
- `follow` gives that trip's cost and ending, and a route that joins up, has no closed road and ends
  at the destination unless the traveler gave up. It refuses only a closure that can't happen.

The first three are **checked on every call**: the search isn't proved, so its tree goes through the
proved check in `Plan.from_tree`, and `plan` would panic sooner than return an unsafe one. Reducing
a fraction is also checked as it runs. The claims are in plan.stet and journey.stet, and their terms
are in rules.stet.

## What's only tested
- That the search ends, that its tree passes the check, and that **no other plan is cheaper**. It's
  compared with a slow model on generated maps (tests/model.tests).
- That the check accepts safe trees, and what it says of unsafe ones.
- `UnknownPlace`, `max_states`, the outline, and that fractions are in lowest terms.
