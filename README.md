# detours
Plans a trip over roads that may turn out to be closed, when the only way to find out is to drive up
to them. You give it costs, a chance of closure for a few roads, and a penalty for giving up. It
returns the decision tree with the lowest expected cost, that cost as an exact fraction, and the
worst case. It can also keep the worst case under a ceiling, show what each step of safety costs,
and bring a plan up to date with a new forecast.

Add it to your program with `stet add PATH/TO/THIS/FOLDER travel/detours`, and then:

```stet
import travel/detours { Chance, Road, Trip }

fn main() {
  roads: List<Road> = [
    Road { from: "Home", to: "Gate", cost: 10 },
    Road { from: "Gate", to: "Lake", cost: 10, closure: Chance.percent(25) },
    Road { from: "Home", to: "Lake", cost: 50 },
  ]

  plan = detours.plan(Trip { roads, start: "Home", destination: "Lake", penalty: 1000 })
  Console.print("{plan.outline()}Expected {plan.expected_cost}, at worst {plan.worst_case}.")
}
```
```text
Drive to Gate by road 0.
If road 1 to Lake is open:
  Drive to Lake by road 1.
  Arrive. (chance 3/4, cost 20)
If it's closed:
  Drive to Home by road 0.
  Drive to Lake by road 2.
  Arrive. (chance 1/4, cost 70)
Expected 65/2, at worst 70.
```

demo/main.stet is a longer example, which `stet run demo/main.stet` builds and runs.

## Keeping the worst case under a ceiling
The plan above can cost 70. To promise less, ask for the best plan within a ceiling, or for all the
trade-offs between the worst case and the expected cost:

```stet
trip = Trip { roads, start: "Home", destination: "Lake", penalty: 1000 }
Console.print(detours.plan_within(trip, ceiling: 60).outline())

for choice in detours.trade_offs(trip) {
  Console.print("At worst {choice.worst_case}, expected {choice.expected_cost}.")
}
```
```text
Drive to Lake by road 2.
Arrive. (chance 1, cost 50)

At worst 50, expected 50.
At worst 70, expected 65/2.
```

The ceiling counts the penalty and every trip that can happen, however unlikely, and a trip may cost
exactly the ceiling. **A ceiling may be met by giving up sooner,** so look at
`plan.chance_of_giving_up()` before you promise to arrive.

## When the forecast changes
Give any plan a road's number and its new chance of closure. You get a new plan with the same
instructions, priced for that chance, and there's no search. With the first example's `plan`:

```stet
doubtful = plan.with_forecast(1, Chance.percent(50))
Console.print("Expected {doubtful.expected_cost}, at worst {doubtful.worst_case}.")
Console.print(plan.with_forecast(1, Chance.percent(100)).outline())
```
```text
Expected 45, at worst 70.
Drive to Gate by road 0.
Drive to Home by road 0.
Drive to Lake by road 2.
Arrive. (chance 1, cost 70)
```

At a chance of 0 or 1, each look at that road gives way to the side that's now certain. Any look
whose two sides end up the same is left out too. Nothing else is improved, so **an updated plan
needn't be the best,** and this one still drives up to the shut gate. Its worst case never rises, so
a ceiling that you've promised still stands. For news of several roads, call it once for each.

**A road that the plan drives without looking can't be given a chance of closure,** since the plan
doesn't say what to do if it's closed. That fails with `DrivenWithoutLooking`, and the driver needs
a new plan. A look that an update took out doesn't come back, so if a report may be withdrawn, keep
the earlier plan and update that.

## Using it
Places are names, and a road's number is its index in `roads`. A road is two-way unless it has
`is_one_way: true`, and its cost is a u32. A chance can be any fraction, as in
`Chance { times: 1, out_of: 3 }`. For numbers from outside, `Chance.of(1, 3)` and `Penalty.of(n)`
return none if they're out of range. The penalty is paid on top of what has been driven.

| Call or field | What it gives |
|-|-|
| `detours.plan(trip)` | The best plan. It fails with `UnknownPlace` if no road touches the start or the destination, unless they're the same place. |
| `detours.plan_within(trip, ceiling)` | The best plan that never costs more than the ceiling. If `detours.plan`'s is within it, it's that very tree. It fails with `UnknownPlace` as above, or else with `CeilingTooLow` if no plan is within it. That has the `ceiling`, and the `lowest_worst_case` of any plan. |
| `detours.trade_offs(trip)` | A list of plans, each with a higher worst case and a lower expected cost than the one before. The first has the lowest worst case of any plan, and the last is `detours.plan`'s. It fails with `UnknownPlace` as above. |
| `plan.trip` | The whole trip, as a `Frozen<Trip>` that the plans from one request share. See below. |
| `plan.tree` | A `route` of roads to drive, and `then` one of `:arrive`, `:give_up` or `:look(look)`. A look has a `road`, and the trees `if_open` and `if_closed`. |
| `plan.expected_cost` | A `Fraction`, which has `numerator`, `denominator` and `to_float()`. |
| `plan.worst_case` | The most that following this plan can cost. |
| `plan.chance_of_giving_up()` | A `Fraction`, in lowest terms. |
| `plan.branches` | Each way through the tree, with its `sightings`, `chance`, `cost` and `ending`. |
| `plan.follow(closed)` | The `route`, `cost` and `ending` if just that set of roads is closed. It fails with `ImpossibleClosure` if one of them can't be. |
| `plan.outline()` | The tree as text. |
| `plan.with_forecast(road, closure)` | The plan, brought up to date for that road's new chance. It fails with `UnknownRoad` if the number isn't one of the trip's roads, and with `DrivenWithoutLooking` as above. Both have the `road`. |
| `Plan.from_tree(trip, tree)` | A tree of your own, checked and priced. It fails with a `Flaw` if the tree is unsafe, or looks at a road whose state is known. |

The best plan has the lowest expected cost, and then the lowest worst case. **A search's plan never
comes back to a place without a look in between,** even by roads that cost 0. Other ties may go
either way. Hand-written plans and updates keep their drives, even ones that double back.

You can read `plan.trip`'s fields and pass it wherever a `Trip` is expected, as in
`detours.plan(plan.trip)` or `Trip { ..plan.trip, penalty: 500 }`. But since it's shared:

| To | Write | In place of |
|-|-|-|
| Compare it with a `Trip` | `plan.trip.value == trip` | `plan.trip == trip` |
| Change a copy of it | `var trip: Trip = plan.trip` | `var trip = plan.trip` |
| Get a `Trip` anywhere else that no type is expected | `plans.map(plan => plan.trip.value)` | `plans.map(plan => plan.trip)` |
| Work out a plan at build time | A `const` for its tree, and `Plan.from_tree` at run time | A `const` for the plan |

## How large a map can be
**About 10 uncertain roads are comfortable.** More aren't refused, and the plan is still exactly the
best. But each one can triple the search and double the tree, even if it can't help. Time and memory
depend on the map's shape, and not on how large the costs or the ceiling are. bench/README.md has
timings, and the command for each.

- **Side roads don't count,** however many are uncertain. A *side road* is one that no route from
  the start to the destination can use without passing some place twice. For this, all roads count
  as open and two-way, except those that are always closed. Dead ends, a town with one way out and
  whatever lies beyond the destination are all side roads. They change no prices and add no states,
  and you can still report them closed, update them or drive them in a plan of your own.
- **Sure roads are cheap,** and half a million take about a second. But each branch holds its own
  copy of the last roads that it drives, so 32,768 branches that end with the same 10,000 roads take
  2.5 GB. The plans from one request share their trip, while an updated plan has its own copy.
- **A ceiling can be far slower than no ceiling,** and so can the trade-offs. Take a town with 11
  uncertain streets, whose second way out is one-way or too long to be of use. Its streets aren't
  side roads, and a ceiling can turn half a millisecond into 3 minutes and 2.3 GB. If you know that
  such a way out is useless, give it a chance of 1.
- **There's no limit by default.** All three searches take one, as in
  `detours.plan(trip, max_states: 100_000)`, and fail with `TooManyStates` if the whole call needs
  more. A *state* is a place together with what's been seen. It counts again each time that it's
  searched with less of the ceiling left than its best plan needs. In `trade_offs`, each branch of
  every plan but the last also counts as one.
- **That limit doesn't bound memory by itself.** Side roads aside, preparing the map grows with the
  uncertain roads times all the roads, each state with the uncertain roads, and the tree with the
  states times the length of a route. So if trips come from strangers, also limit the number of
  roads and how many are uncertain.

## What's proved
The proofs are about what a call gives back. That it ends, doesn't panic and is quick isn't proved.

These hold for every `Plan`, and for every combination of closures that can happen:
- The traveler looks only at a road that they can enter from where they stand, and nothing else
  about the closures affects what they do.
- They drive only roads that join up, and never a closed one.
- They end at the destination, or give up.
- Exactly one branch fits the combination, and it has that trip's cost and ending.
- A branch's chance is the product of the chances of what it sees, which is never 0. The branches'
  chances add up to 1. The expected cost is exactly the sum of each branch's chance times its cost.
- The chance of giving up is exactly the sum of the chances of the branches that give up.
- No trip costs more than the worst case, and some combination whose chance isn't 0 costs just that.
- `follow` gives that trip's route, cost and ending. The route joins up, has no road that's listed
  as closed or is always closed, and ends at the destination unless the traveler gave up. `follow`
  refuses only a closure that can't happen.

These hold for the calls that make a `Plan`, on a map of any size. A search's promises rest partly
on a check that runs on every call, as "Where the proofs stop" explains.
- `Plan.from_tree` accepts a tree if and only if its roads join up, it drives only roads that never
  close or were seen open, it looks only at an uncertain road that's in front of the traveler and
  hasn't been seen, and it arrives only at the destination.
- If `detours.plan` returns a plan, **no other plan for that trip has a lower expected cost**, or
  the same one with a lower worst case. That covers every tree that `Plan.from_tree` accepts,
  even one that drives side roads or looks at them.
- If `plan_within` returns a plan, **it never costs more than the ceiling**, whichever roads are
  closed. **No plan within the ceiling has a lower expected cost**, or the same one with a lower
  worst case.
- On a map that has both places, `plan_within` fails with `CeilingTooLow` if and only if no plan is
  within the ceiling. The failure's fields are that ceiling, and the lowest worst case of any plan.
- If `trade_offs` returns a list, it isn't empty, and each plan in it has a strictly higher worst
  case and a strictly lower expected cost than the one before. No plan has a lower worst case than
  the first. **None is missing:** under any ceiling, no plan is better than the last entry that's
  within it. So no plan at all is better than the last.
- In a plan from any of those three, **no drive visits a place twice,** from the start or a look to
  the next look or the end.
- `plan`, `plan_within` and `trade_offs` fail with `UnknownPlace` if and only if no road touches the
  start or the destination, and those are different places.
- If `with_forecast` returns a plan, its trip differs only in that road's chance, which is the new
  one. So by the list above, **it's priced exactly by the new chance. Its worst case is no higher
  than before.** For every combination of closures that the new chances allow, the driver takes the
  same roads as before, to the same ending.
- An updated plan has no look whose two sides are the same. If the old plan had no such look either,
  and the new chance is neither 0 nor 1, the tree is unchanged.
- `with_forecast` fails with `UnknownRoad` if and only if the number isn't a road's. It fails with
  `DrivenWithoutLooking` if and only if, with the new chance, the old plan could send the driver
  down that road while it's closed. Both failures have that number.

### Where the proofs stop
The costs that the search works out are proved to be ones that no tree can beat. Of the tree that it
writes out, only that no drive visits a place twice is proved. So these things are **checked on
every call**, for each plan: that the tree is safe, as `Plan.from_tree` does, that it has exactly
those costs, and that it's within any ceiling. The lowest worst case is checked in the same way,
against a tree that has it. A request would panic sooner than return an unsafe plan, a dearer one or
one that's over its ceiling. The divisions that reduce a fraction or weigh a look are also checked
as they run.

Finding the side roads is only tested. The proofs hold whichever roads are taken for side roads, so
a mistake there could make a request slow or make it panic, but couldn't give a worse plan.

The proofs rely on the claims of Stet's own `big` and `graph` packages. They also assume that four
one-line conditions in search.stet, which say whether a road may be used, don't panic. `stet prove`
lists those under "Assumed".

### Where to find them
The claims are in detours.stet, plan.stet, journey.stet and forecast.stet. Their terms are beside
them, or in rules.stet and fraction.stet. The lemmas about updates are in forecast_lemmas.stet, and
those about drives in trail.stet. The proof that no plan is cheaper goes through these files:

| File | What it shows |
|-|-|
| days.stet | A plan's expected cost can be worked out from its tree, in whole numbers. |
| atlas.stet, junctions.stet, legs.stet | Shrinking the map to its junctions loses no way that's worth driving. |
| imitation.stet | So any tree has a strategy between junctions that costs no more, and needs no side road. |
| strategy.stet, search.stet | No such strategy that's within the ceiling beats the search's answer, though it skips most. |

## What's only tested
- That `detours.plan` ends and doesn't panic, so that its tree passes those checks. It's compared
  with a slow model on generated maps of up to nine places (tests/model.tests), and run on maps of
  fourteen places and on some large ones (test/large.sh).
- The same of `plan_within` and `trade_offs`, which have a slow model of their own for maps of up to
  eight places (tests/ceiling_model.tests).
- That side roads add no states, and that the prices are the same without them. They're found by a
  slow function that follows the definition (tests/side_roads.tests).
- That a ceiling which `detours.plan`'s plan is within gives that very tree, and that it's the last
  trade-off. Only that their prices are the same is proved.
- That a way which is known to be open is driven if it costs just the penalty, and that a search
  leaves out a look whose sides are the same.
- That `with_forecast` ends and doesn't panic, and that it leaves out no looks but the ones
  described above. It's compared with a slow model, on searched and hand-written plans
  (tests/forecast_model.tests).
- The outline, which a test follows as a traveler would (tests/outline.tests).
- Which `Flaw` an unsafe tree gets, what `UnknownPlace`, `TooManyStates` and `ImpossibleClosure`
  name, and the text of every failure.
- That a place's name can't add a line to an outline or a failure's text (tests/names.tests).
- When a request fails with `TooManyStates`, and that larger costs take no more states
  (tests/limit.tests). How much memory it takes to prepare a map, with or without side roads, and
  that a request pays for the map about once (tests/memory.tests).
- `to_float`, and that fractions are in lowest terms.
