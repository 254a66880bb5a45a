# detours
This Stet package plans a trip over roads that may turn out to be closed, when the only way to find
out is to drive up to them. You give it each road's cost, a chance of closure for a few roads, and a
penalty for giving up. It returns the decision tree with the lowest expected cost, that cost as an
exact fraction, and the worst case. It can also keep the worst case under a ceiling, show what each
step of safety costs, and bring a plan up to date with a new forecast.

## Planning a trip
In your program's folder, run `stet add PATH/TO/THIS/FOLDER travel/detours`. Then put this in
src/main.stet, and run it with `stet run src/main.stet`:

```stet
import travel/detours { Chance, Road, Trip }

fn main() {
  roads: List<Road> = [
    Road { from: "Home", to: "Gate", cost: 10 },
    Road { from: "Gate", to: "Lake", cost: 10, closure: Chance.percent(25) },
    Road { from: "Home", to: "Lake", cost: 50 },
  ]

  trip = Trip { roads, start: "Home", destination: "Lake", penalty: 1000 }
  plan = detours.plan(trip)
  Console.print("{plan.outline()}Expected {plan.expected_cost}, at worst {plan.worst_case}.")
}
```
```text
Drive to Gate by road 0.
If road 1 to Lake is open:
  Drive to Lake by road 1.
  Arrive. (chance 3/4, cost 20)
If it's closed:
  Drive to Home by road 0.
  Drive to Lake by road 2.
  Arrive. (chance 1/4, cost 70)
Expected 65/2, at worst 70.
```

A road's number is its index in `roads`, and its cost is a u32. It's two-way unless it has
`is_one_way: true`. The traveler sees whether it's closed, for free, from any place where it can be
entered. They may give up anywhere, and then pay the penalty on top of what they've driven.

A chance can be any fraction, as in `Chance { times: 1, out_of: 3 }`, and a penalty is from 0 to
2^62. For numbers from outside, `Chance.of(1, 3)` and `Penalty.of(n)` return none if they're out of
range.

**Names are compared exactly,** so "home" isn't "Home", and even two spellings of one accent differ.
If no road touches the start or the destination, a search fails with `UnknownPlace`, unless they're
the same place. But a mismatch partway along a route silently cuts it. A destination that can't be
reached isn't an error, and gets a plan to give up.

The best plan has the lowest expected cost, and then the lowest worst case. It never comes back to a
place without a look in between, and it drives a way that's known to be open if that costs just the
penalty. Other ties may go either way. So **a tie may go to giving up,** where a look could have
arrived at the same prices.

## Keeping the worst case under a ceiling
The plan above can cost 70. To promise less, ask for the best plan within a ceiling, or for all the
trade-offs between the worst case and the expected cost. Add these lines to the end of `main`:

```stet
Console.print(detours.plan_within(trip, ceiling: 60).outline())
for choice in detours.trade_offs(trip) {
  Console.print("At worst {choice.worst_case}, expected {choice.expected_cost}.")
}
```
```text
Drive to Lake by road 2.
Arrive. (chance 1, cost 50)

At worst 50, expected 50.
At worst 70, expected 65/2.
```

The ceiling counts the penalty and every trip that can happen, however unlikely, and a trip may cost
exactly the ceiling. If the plan with no ceiling is within it, you get that very tree. If no plan
is, the call fails with `CeilingTooLow`, which has the `ceiling` and the `lowest_worst_case` of any
plan. The trade-offs run from that lowest worst case to the plan with no ceiling.

**A ceiling may be met by giving up sooner,** so look at `plan.chance_of_giving_up()` before you
promise to arrive.

## When the forecast changes
Give a plan a road's number and its new chance of closure. You get a new plan with the same
instructions, priced for that chance, and there's no search. These lines can go in `main` too:

```stet
doubtful = plan.with_forecast(1, Chance.percent(50))
Console.print("Expected {doubtful.expected_cost}, at worst {doubtful.worst_case}.")
Console.print(plan.with_forecast(1, Chance.percent(100)).outline())
```
```text
Expected 45, at worst 70.
Drive to Gate by road 0.
Drive to Home by road 0.
Drive to Lake by road 2.
Arrive. (chance 1, cost 70)
```

At a chance of 0 or 1, each look at that road gives way to the side that's now certain. Any look
whose two sides end up the same is left out too. The worst case never rises, so a ceiling that
you've promised still stands. A number that isn't a road's fails with `UnknownRoad`.

- **An updated plan needn't be the best.** This one still drives up to the shut gate and back.
- **A road that the plan drives without looking can't be given a chance of closure,** since the plan
  doesn't say what to do if it's closed. That fails with `DrivenWithoutLooking`, and the driver
  needs a new plan. Both failures have the `road`.
- **The order of several updates can matter.** Call it once for each road, and give the news of a
  road that the plan looks at first, since it may remove the branch that drives another road unseen.
  Above, road 2 can be reported shut only after road 1 has been reported open.
- **A look that an update took out doesn't come back.** If a report may be withdrawn, keep the
  earlier plan and update that.

## Reading a plan
| Field or call | What it gives |
|-|-|
| `plan.tree` | A `route` of roads to drive, and `then` one of `:arrive`, `:give_up` or `:look(look)`. A look has a `road`, and the trees `if_open` and `if_closed`. |
| `plan.expected_cost` | A `Fraction` in lowest terms, which has `numerator`, `denominator` and `to_float()`. |
| `plan.worst_case` | The most that following the plan can cost. |
| `plan.chance_of_giving_up()` | That chance, as a `Fraction`. |
| `plan.branches` | Each way through the tree, with its `sightings`, `chance`, `cost` and `ending`. |
| `plan.follow(closed)` | The `route`, `cost` and `ending` if just that set of roads is closed. It fails with `ImpossibleClosure` if one of them can't be. |
| `plan.outline()` | The tree as text. |
| `plan.trip` | The whole trip, as a `Frozen<Trip>`. |

You can read the fields of `plan.trip`, and pass it wherever a `Trip` is expected. Elsewhere, as in
a comparison, write `plan.trip.value`. To change a copy, write `var trip: Trip = plan.trip`.

`Plan.from_tree(trip, tree)` checks and prices a tree of your own, which may double back. It fails
with a `Flaw` if the tree is unsafe, or looks at a road whose state is known. A plan can't be a
`const`, but its tree can, and this call makes it a plan again.

## How large a map can be
**About 10 uncertain roads are comfortable.** More aren't refused, and the plan is still exactly the
best. But each one can triple the search and double the tree, even if it can't help. Time and memory
depend on the map's shape, and not on how large the costs or the ceiling are. bench/README.md has
timings, and the command for each.

- **Side roads don't count,** however many are uncertain. A *side road* is one that no route from
  the start to the destination can use without passing some place twice. For this, all roads count
  as open and two-way, except those that are always closed. That covers dead ends, a town with one
  way out, roads that no route reaches and whatever lies beyond the destination. They change no
  prices and add no states, and you can still report them closed, update them or drive them in a
  plan of your own.
- **Sure roads are cheap,** and half a million take about a second. But each branch holds its own
  copy of the last roads that it drives, so 32,768 branches that end with the same 10,000 roads take
  2.5 GB. The plans from one request share their trip, while an updated plan has its own copy.
- **A ceiling can be far slower than no ceiling,** and so can the trade-offs. Take a town with 11
  uncertain streets, whose second way out is one-way or too long to be of use. Its streets aren't
  side roads, and a ceiling can turn half a millisecond into 3 minutes and 2.3 GB. If you know that
  such a way out is useless, give it a chance of 1.
- **There's no limit by default.** All three searches take one, as in
  `detours.plan(trip, max_states: 100_000)`, and fail with `TooManyStates` if the whole call needs
  more. A *state* is a place together with what's been seen. It counts again each time that it's
  searched with less of the ceiling left than its best plan needs. In `trade_offs`, each branch of
  every plan but the last also counts as one.
- **That limit doesn't bound memory by itself.** Side roads aside, preparing the map grows with the
  uncertain roads times all the roads, each state with the uncertain roads, and the tree with the
  states times the length of a route. So if trips come from strangers, also limit the number of
  roads and how many are uncertain.

## What's proved
The proofs are about what a call gives back, on a map of any size. They don't show that it ends, is
quick or doesn't panic.

- **Every plan is safe,** whichever roads are closed. The traveler looks only at a road that they
  can enter from where they stand, and nothing else about the closures affects what they do. They
  drive only open roads that join up, and they arrive or give up.
- **Its prices are exact.** Each combination of closures fits just one branch, which has that trip's
  cost and ending. A branch's chance is the product of the chances of what it sees, and those add up
  to 1. The expected cost and the chance of giving up are exact sums over the branches. No trip
  costs more than the worst case, and one that can happen costs just that.
- **No plan is better than `detours.plan`'s,** even one that's written by hand or uses side roads.
- **`plan_within`'s plan never costs more than the ceiling,** and no plan within it is better. If
  both places are known, a ceiling is refused just when no plan is within it, and the failure has
  that ceiling and the true lowest worst case.
- **No trade-off is missing.** Under any ceiling, no plan is better than the last one that's within
  it. The first has the lowest worst case of any plan, and each of the others has a higher worst
  case and a lower expected cost than the one before.
- **A search's plan never comes back to a place** without a look in between. A search fails with
  `UnknownPlace` just when no road touches the start or the destination, and those differ.
- **An update changes only that road's chance, and never raises the worst case.** On any day that
  the new chances allow, the driver takes the same roads as before, to the same ending. No look is
  left whose two sides are the same. If there was none before, and the new chance is neither 0 nor
  1, the tree is unchanged. An update is refused just when the number isn't a road's, or the old
  plan could now send the driver down that road while it's closed.
- **`follow` gives the journey that the tree describes,** and refuses only a closure that can't
  happen. **`Plan.from_tree` accepts a tree** just when it's safe by what the traveler has seen, and
  looks only at roads that are in doubt.

A search's promises rest partly on a check. No tree can beat the prices that the search works out,
and that's proved. That the tree which it writes out is safe, has those prices and is within the
ceiling is **checked on every call,** as are the lowest worst case and each exact division. A call
would panic sooner than return a worse plan.

The proofs rely on the claims of Stet's own `big` and `graph` packages. They also assume that four
one-line conditions, which say whether a road may be used, don't panic. `stet prove` lists those.

## What's only tested
- Searches and updates end without a panic. They're compared with slow models on random maps of up
  to nine places, and run on some very large ones.
- Side roads are found, and add no states. A mistake in finding them could make a search slow or
  make it panic, but couldn't give a worse plan.
- A ceiling that the best plan is within gives that very tree, and so does the last trade-off. Only
  that their prices are the same is proved.
- A search drives an open way that costs just the penalty, and leaves out a look whose sides are the
  same. An update leaves out no looks but those described above.
- The outline is true, and a place's name can't add a line to it or to a failure's text.
- An unsafe tree gets the right `Flaw`. `UnknownPlace`, `TooManyStates` and `ImpossibleClosure` name
  the right thing, and each failure has the right text.
- `TooManyStates` comes when it should, and larger costs take no more states. A map takes modest
  memory to prepare, and a request pays for it about once.
- Fractions are in lowest terms, and `to_float` gives their value.

## Working on the package
Run these in this folder. A change has to pass the last two, which take about a minute together.

```sh
stet run demo/main.stet          # a longer example
stet test                        # the tests, for use as you edit
stet prove --thorough            # the proofs
stet test --thorough --scripts   # the tests in full, and the large maps in test/large.sh
```

NOTES.md has the rules that must always hold. Each source file begins by saying what it's for.

| To see | Read |
|-|-|
| What callers are promised | The claims in detours.stet, plan.stet, journey.stet and forecast.stet, and their terms in rules.stet |
| How a map is shrunk to its junctions | places.stet, side_roads.stet, atlas.stet and junctions.stet, in that order |
| How the best tree is found | search.stet, which names its parts |
| Why no tree is better | days.stet, legs.stet, strategy.stet and imitation.stet |
| The tests | The .tests file beside a module, and those in tests/. They share what's in tests/helpers/. |
