# Notes

## Open questions about the spec
None.

## Rules that must always hold
1. The plan never depends on whether a road is closed until I've stood where I can see it.
2. The plan never sends me down a closed road.
3. Whichever roads are closed, I end at my destination or am told to give up.
4. The expected cost is exactly the sum of each branch's cost times its chance.
5. No trip costs more than the worst case, and the worst case can really happen.
6. If I asked for a search and gave no ceiling, no other plan has a lower expected cost.
7. A plan that I asked for under a ceiling never costs me more than the ceiling, whichever roads
   are closed.
8. If I asked for a search under a ceiling, no plan within it has a lower expected cost, and I'm
   refused only when no plan is within it.
9. A plan that I've updated with a new forecast is priced exactly, by the new chance.
10. An update never raises the worst case, so a ceiling that I've promised still stands.
11. Side roads never change a search's prices, and never use up my limit on states.
12. A searched plan never brings me back to a place without a look in between.

## Other rules
- A road is seen from any place where it can be entered, so a one-way road only from its entrance.
- The penalty is on top of what has been driven, and the traveler may give up anywhere.
- Chances of 0 and 1 are known from the start. Such a road is never looked at, and a case that can't
  happen doesn't count toward the worst case.
- "A few" uncertain roads is about ten, not counting side roads. More aren't refused, and a plan is
  always exactly the best.
- A side road is one that no route from the start to the destination can use without passing some
  place twice, even with all roads open and two-way. In any search, an uncertain one takes about the
  time and memory of a sure one. It stays in the trip under its own number.
- A road that's always closed is no part of a route, so it can leave others as side roads.
- A road stays open or closed for the whole trip, in both directions. Looking at it is free.
- Of plans with the same expected cost, one with the lowest worst case is chosen. Other ties aren't
  settled, beyond rule 12 and the next two lines.
- If a way that's known to be open costs exactly the penalty, the traveler drives it and doesn't
  give up.
- A look whose two sides are the same is left out of a search's tree, and of any plan that's
  updated. A hand-written plan keeps it until then.
- A hand-written plan may visit a place twice in one drive, and an update takes no such drive out.
- A destination that has roads but can't be reached gets a plan to give up, and isn't an error.
- Names of places are compared exactly, so "home" isn't "Home".
- In an outline or a failure's text, a control character or a direction mark in a name is written as
  U+FFFD, so that a name can't add a line. Fields such as `UnknownPlace.name` keep the exact name.
- Twin roads between two places, roads that loop back and roads that cost 0 are all allowed.
- A penalty is from 0 to 2^62, so that a total always fits in an Int.
- A ceiling is any whole number. It counts the penalty and the unlikeliest trip, and a trip may cost
  exactly the ceiling.
- If the plan with no ceiling is within the ceiling, that very tree is returned.
- If no plan is within a ceiling, the failure gives the ceiling and the lowest worst case of any
  plan. An unknown place is reported before that, and that before too many states.
- The trade-offs are whole plans, each with a higher worst case and a lower expected cost than the
  one before. They go from the lowest worst case of any plan to the plan with no ceiling. The best
  plan under any ceiling has the prices of the last one that's within it.
- A limit on states covers a whole request, however many plans it returns.
- A request pays for the size of its map about once, and each plan still gives the whole trip.
- Time and memory don't depend on how large the costs or the ceiling are.
- Every plan gives its chance of giving up, in lowest terms. The outline doesn't show it.
- An update gives a new plan, for the same trip with one road's chance changed. It keeps the
  driver's instructions, so it needn't be the best plan, and it has no limit on states.
- If the new chance is 0 or 1, each look at that road gives way to the side that's now certain, and
  the drives around it become one route. A drive up to a gate that's known to be shut stays in.
- An update doesn't bring back a look that an earlier one took out.
- An update is refused if the number isn't one of the trip's roads, or if the plan drives that road
  without looking and the new chance isn't 0. Either failure gives the number.
