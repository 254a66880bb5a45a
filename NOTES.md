# Notes

## Open questions about the spec
None.

## Rules that must always hold
1. The plan never depends on whether a road is closed until I've stood where I can see it.
2. The plan never sends me down a closed road.
3. Whichever roads are closed, I end at my destination or am told to give up.
4. The expected cost is exactly the sum of each branch's cost times its chance, by the latest
   forecast that I gave.
5. No trip costs more than the worst case, and the worst case can really happen.
6. If I asked for a search, no plan that's within my ceiling, if I gave one, has a lower expected
   cost. A ceiling is refused only when no plan is within it.
7. A plan that I asked for under a ceiling never costs me more than that. No update raises any
   plan's worst case, so a ceiling that I've promised still stands.
8. Side roads never change a search's prices, and never use up my limit on states.
9. A searched plan never brings me back to a place without a look in between.

## Other rules
These are the ones that neither SPEC.md nor README.md gives.
- A road stays open or closed for the whole trip, in both directions.
- Chances of 0 and 1 are known from the start. Such a road is never looked at, and a case that can't
  happen doesn't count toward the worst case.
- An uncertain side road takes about the time and memory of a sure one.
- A hand-written plan keeps a look whose two sides are the same, until it's updated.
- In an outline or a failure's text, a control character or a direction mark in a name is written as
  U+FFFD. Fields such as `UnknownPlace.name` keep the exact name.
- Twin roads between two places, roads that loop back and roads that cost 0 are all allowed.
- A ceiling is any whole number, even a negative one.
- An unknown place is reported before a ceiling that's too low, and both before too many states.
