# detours
Plans a trip over roads that may turn out to be closed, when the only way to find out is to drive up
to them. You give it costs, a chance of closure for a few roads, and a penalty for giving up. It
returns the decision tree with the lowest expected cost, that cost as an exact fraction, and the
worst case.

Add it to your program with `stet add PATH/TO/THIS/FOLDER travel/detours`, and then:

```stet
import travel/detours { Chance, Road, Trip }

fn main() {
  roads: List<Road> = [
    Road { from: "Home", to: "Gate", cost: 10 },
    Road { from: "Gate", to: "Lake", cost: 10, closure: Chance.percent(25) },
    Road { from: "Home", to: "Lake", cost: 50 },
  ]

  plan = detours.plan(Trip { roads, start: "Home", destination: "Lake", penalty: 1000 })
  Console.print("{plan.outline()}Expected {plan.expected_cost}, at worst {plan.worst_case}.")
}
```
```text
Drive to Gate by road 0.
If road 1 to Lake is open:
  Drive to Lake by road 1.
  Arrive. (chance 3/4, cost 20)
If it's closed:
  Drive to Home by road 0.
  Drive to Lake by road 2.
  Arrive. (chance 1/4, cost 70)
Expected 65/2, at worst 70.
```

demo/main.stet is a longer example, which `stet run demo/main.stet` builds and runs.

## Using it
Places are names, and a road's number is its index in `roads`. A road is two-way unless it has
`is_one_way: true`, and its cost is a u32. A chance can be any fraction, as in
`Chance { times: 1, out_of: 3 }`. For numbers from outside, `Chance.of(1, 3)` and `Penalty.of(n)`
return none if they're out of range. The penalty is paid on top of what has been driven.

| Call or field | What it gives |
|-|-|
| `detours.plan(trip)` | The best plan. It fails with `UnknownPlace` if no road touches the start or the destination, unless they're the same place. |
| `plan.tree` | A `route` of roads to drive, and `then` one of `:arrive`, `:give_up` or `:look(look)`. A look has a `road`, and the trees `if_open` and `if_closed`. |
| `plan.expected_cost` | A `Fraction`, which has `numerator`, `denominator` and `to_float()`. |
| `plan.worst_case` | The most that following this plan can cost. |
| `plan.branches` | Each way through the tree, with its `sightings`, `chance`, `cost` and `ending`. |
| `plan.follow(closed)` | The `route`, `cost` and `ending` if just that set of roads is closed. It fails with `ImpossibleClosure` if one of them can't be. |
| `plan.outline()` | The tree as text. |
| `Plan.from_tree(trip, tree)` | A tree of your own, checked and priced. It fails with a `Flaw` if the tree is unsafe, or looks at a road whose state is known. |

## How large a map can be
Each uncertain road can triple the search and double the tree. About 10 are comfortable, and beyond
that it depends on the map's shape. A road that's too far out of the way to help costs little, but
one that's seen along the way can double the search even if it's a dead end. These times are from
bench/main.stet:

| Map | Uncertain roads | Branches | Time | Memory |
|-|-:|-:|-:|-:|
| A grid of 500,000 roads | 12 | 12 | 1.3 s | 120 MB |
| A row of passes | 40 | 81 | 2 ms | 2 MB |
| A river with 12 bridges, and then a pass | 13 | 25 | 20 s | 980 MB |
| One pass, and 20 dead ends at the start | 21 | 2 | 6 s | 830 MB |
| Seven places, all joined by uncertain roads | 21 | 61,514 | 3.5 s | 420 MB |
| A line of stages, each with a shortcut | 20 | 1,048,576 | 12 s | 670 MB |

Ordinary roads don't add states, but each branch holds its own copy of the last roads that it
drives. So 32,768 branches that all end with the same 10,000 roads take 2.5 GB.

There's no limit by default. `detours.plan(trip, max_states: 100_000)` fails with `TooManyStates`
once it has tried that many pairs of a place and what's been seen. That doesn't bound memory by
itself. Preparing the map grows with the uncertain roads times all the roads, each state with the
uncertain roads, and the tree with the states times the length of a route. So if trips come from
strangers, limit both the number of roads and how many are uncertain.

## What's proved
These hold for every `Plan`, and for every combination of closures that can happen:
- The traveler looks only at a road that they can enter from where they stand, and nothing else
  about the closures affects what they do.
- They drive only roads that join up, and never a closed one.
- They end at the destination, or give up.
- Exactly one branch fits the combination, and it has that trip's cost and ending.
- A branch's chance is the product of the chances of what it sees, which is never 0. The branches'
  chances add up to 1. The expected cost is exactly the sum of each branch's chance times its cost.
- No trip costs more than the worst case, and some combination whose chance isn't 0 costs just that.
- `follow` gives that trip's route, cost and ending. The route joins up, has no road that's listed
  as closed or is always closed, and ends at the destination unless the traveler gave up. `follow`
  refuses only a closure that can't happen.

And of the two ways to get a `Plan`, on a map of any size:
- `Plan.from_tree` accepts a tree if and only if its roads join up, it drives only roads that never
  close or were seen open, it looks only at an uncertain road that's in front of the traveler and
  hasn't been seen, and it arrives only at the destination.
- If `detours.plan` returns a plan, **no other plan for that trip has a lower expected cost**, or
  the same one with a lower worst case. That covers every tree that `Plan.from_tree` accepts.
- `detours.plan` fails with `UnknownPlace` in just the cases that the table above gives.

### Where the proofs stop
The costs that the search works out are proved to be ones that no tree can beat. Writing out its
tree isn't proved, so two things are **checked on every call** of `detours.plan`: that the tree is
safe, by `Plan.from_tree`, and that it has exactly those costs. `plan` would panic sooner than
return an unsafe plan or a dearer one. The divisions that reduce a fraction or weigh a look are also
checked as they run.

The proofs are about calls that return. They rely on the claims of Stet's own `big` and `graph`
packages. `stet prove` lists the search's three filters on links as assumed to return.

### Where to find them
The claims are in detours.stet, plan.stet and journey.stet, and their terms are in rules.stet and
fraction.stet. The proof that no plan is cheaper goes through these files:

| File | What it shows |
|-|-|
| days.stet | A plan's expected cost can be worked out from its tree, in whole numbers. |
| junctions.stet, legs.stet | Shrinking the map to its junctions loses no way that's worth driving. |
| imitation.stet | So any tree has a strategy between junctions that costs no more. |
| strategy.stet, search.stet | No such strategy beats the search's answer, though it skips most. |

## What's only tested
- That `detours.plan` ends and doesn't panic, so that its tree passes both checks. It's compared
  with a slow model on generated maps of up to nine places (tests/model.tests), and run on maps of
  fourteen places and on three large ones (test/large.sh).
- That a way which is known to be open is driven if it costs just the penalty, and that a look whose
  sides are the same is left out.
- The outline, which a test follows as a traveler would (tests/outline.tests).
- Which `Flaw` an unsafe tree gets, what each failure names, and its text.
- That a place's name can't add a line to an outline or a failure's text (tests/names.tests).
- When `detours.plan` fails with `TooManyStates` (tests/limit.tests), and how much memory it takes
  to prepare a map (tests/memory.tests).
- `to_float`, and that fractions are in lowest terms.
