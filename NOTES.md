# Notes

## Open questions about the spec
- **From where is a road seen?** The spec says "on reaching" it. Here that's any place from which
  it can be driven: both ends of a two-way road, and only the entrance of a one-way road.
- **Is the penalty instead of what's been driven, or on top?** Here it's on top, and the traveler
  may give up anywhere, even at the start and even when a way is still open.
- **Are chances of 0 and 1 part of "every combination"?** Here they're known from the start. Such a
  road is never looked at, and a case that can't happen doesn't count toward the worst case.
- **How many is "a few" uncertain roads?** Here there's no limit, and the plan is always the best
  one, so a hard map takes 20 s with 13 of them and over a minute with 14. A dead end that's seen on
  the way counts too. More would need further pruning, with its proof, or plans that are only nearly
  the best.
- **Should a tie go to the plan that drives fewer roads?** Here it doesn't, so a plan can go out and
  back along a road that costs 0 for no gain. The alternative is a third rule for ties, after the
  expected cost and the worst case.

## Rules that must always hold
1. The plan never depends on whether a road is closed until I've stood where I can see it.
2. The plan never sends me down a closed road.
3. Whichever roads are closed, I end at my destination or am told to give up.
4. The expected cost is exactly the sum of each branch's cost times its chance.
5. No trip costs more than the worst case, and the worst case can really happen.
6. No other plan has a lower expected cost.

## Other rules
- A road stays open or closed for the whole trip, in both directions. Looking at it is free.
- Of plans with the same expected cost, one with the lowest worst case is chosen.
- If a way that's known to be open costs exactly the penalty, the traveler drives it and doesn't
  give up.
- A look whose two sides are the same is left out of the tree.
- A destination that has roads but can't be reached gets a plan to give up, and isn't an error.
- Names of places are compared exactly, so "home" isn't "Home".
- In an outline or a failure's text, a control character or a direction mark in a name is written as
  U+FFFD, so that a name can't add a line. Fields such as `UnknownPlace.name` keep the exact name.
- Twin roads between two places, roads that loop back and roads that cost 0 are all allowed.
- A penalty is from 0 to 2^62, so that a total always fits in an Int.
