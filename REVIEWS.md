# Reviews

## 2027-01-09, of commit 912802a
One bug, which is about time and memory. I saw no wrong answer and no panic.

### Bug: uncertain roads that are off the route, and can't help, take minutes and gigabytes
One pass leads to the lake. In the other direction is a city, with 13 passes of its own that lead
nowhere near the lake.

```stet
var roads: List<Road> = [
  Road { from: "Home", to: "Gate", cost: 10 },
  Road { from: "Gate", to: "Lake", cost: 10, closure: Chance.percent(25) },
  Road { from: "Home", to: "City", cost: 100 },
]
for at in 0..13 {
  roads.push(Road { from: "City", to: "Foot {at}", cost: 10 })
  roads.push(Road { from: "Foot {at}", to: "Top {at}", cost: 10, closure: Chance.percent(50) })
}

plan = detours.plan(Trip { roads, start: "Home", destination: "Lake", penalty: 1000 })
```

**The right answer** is to drive to Gate, cross if road 1 is open and else give up, at (worst 1010,
expected 535/2), and it should come at once. README.md says that "a road that's too far out of the
way to help costs little", and excepts only roads that are seen along the way. None of the 13 is
seen along the way, and none can help. README.md does warn that more than about 10 uncertain roads
can be slow, but by that sentence a user would expect to be able to pass in a whole region's map.

**The program** gives that plan after **131 s, using 3.2 GB,** in an optimized build.
- With 9 passes at the city it takes 0.8 s, and with 12 it takes 33 s and 1 GB.
- With the city at 130 in place of 100, the same plan takes 0.2 ms.
- With a penalty of 1,000,000, it's as slow with the city at 100,000, which is 5,000 times the
  length of the trip. With 14 passes and the city at 1,000, I stopped it at 200 s and 5 GB.
- `plan_within(trip, 1000)` takes 118 s. With `max_states: 100_000`, the trip is refused.

### For the owner to decide
README.md or NOTES.md names each of these, so I don't count them as bugs. Each could hurt a user.
The first three use the plan in README.md's first example, which is the ticket's case 1.

1. **Not every plan can be updated,** though the ticket says "any plan". Giving road 0 a chance of
   1/100, or road 2 a chance of 1, fails with `DrivenWithoutLooking`. This is NOTES.md's open
   question. Refusing seems right to me, since the old instructions could lead down a closed road.
2. **So the order of several updates matters,** and README.md's "call it once for each" doesn't say
   so. The news is that road 1 is open and road 2 is shut. In that order, it gives roads 0 and 1, at
   (20, 20). In the other order, the first call is refused.
3. **A withdrawn report isn't undone.** Road 1 at a chance of 1 and then of 0 gives roads 0, 0 and
   2, at (70, 70), with no warning: the driver turns back at a gate that's known to be open. At 0
   and then at 1/4, it's refused.
4. **A free road may be driven for nothing, and then blocks an update.** Home–Farm 0, Farm–Barn 0 at
   1/2, Home–Gate 10, Gate–Lake 10 at 1/2, from Home to Lake, with a penalty of 100. The plan begins
   by driving to Farm and straight back. A chance of closure for Home–Farm is then refused.
5. **A ceiling may be met by not setting out.** Home–Gate 10, Gate–Lake 10 at 1/4, Home–Lake 70,
   with a penalty of 60. Under a ceiling of 69, the plan is to give up at Home.
6. **There's no limit by default, and `max_states` doesn't bound time or memory.** One pass and 22
   uncertain dead ends at the start take 62 s and 3.3 GB. A line of 20,000 roads, each closed one
   time in a million, with a penalty of 10^12 and `max_states: 100_000`, passed 5 GB in 54 s, when I
   stopped it.

### What I tried
All of it was from a separate program that added the package as README.md says.
- 15,000 random maps of up to 10 places and 7 uncertain roads, against a new model with exact
  fractions. They had one-way, twin, looping and free roads, many ties, costs up to 2^32 − 1,
  chances out of 2^63 − 1 and penalties up to 2^62. I compared `plan`, `trade_offs`, and
  `plan_within` at each trade-off's worst case, one either side of it and the ends of Int.
- 480,000 updates on those maps, in chains of eight, on searched and hand-written plans. The trees,
  prices, floats, chances of giving up, outlines and failures' texts all matched the model.
- README.md's examples, the ticket's cases 1 (in part), 2, 5 and 7, each kind of `Flaw`, a name with
  control characters, and a trip that starts at its destination. A caller can't alter a `Plan`.
- Large plans: 65,536 branches, 1,000 nested looks and a route of a million roads. An update took
  about as long as `Plan.from_tree`, or less.
- 14 made-up towns, rows of gates and ferry crossings, each with 10 uncertain roads. All their
  trade-offs took under a second.

## 2027-01-09, second review, of commit 2005e5e
The code is the same as in the review above, so its findings stand. I found one more bug in time and
memory, and saw no wrong answer.

### Bug: a ceiling turns a plan that takes half a millisecond into five minutes
There's one pass to the lake, and a long sure road. A town lies 10 km the other way, and 11 of its
streets may be closed. Costs are in meters.

```stet
var roads: List<Road> = [
  Road { from: "Home", to: "Gate", cost: 60_000 },
  Road { from: "Gate", to: "Lake", cost: 20_000, closure: Chance.percent(5) },
  Road { from: "Home", to: "Lake", cost: 200_000 },
  Road { from: "Home", to: "0,0", cost: 10_000 },
]
for x in 0..12 {
  for y in 0..12 {
    cost = u32(200 + (x * 137 + y * y * 59) % 400)
    closure = Chance.percent(if y == x * 5 % 12 and x < 11 { 30 } else { 0 })
    roads.push(Road { from: "{x},{y}", to: "{x + 1},{y}", cost, closure })
    roads.push(Road { from: "{x},{y}", to: "{x},{y + 1}", cost: 800 - cost })
  }
}

trip = Trip { roads, start: "Home", destination: "Lake", penalty: 1_000_000 }
plan = detours.plan_within(trip, ceiling: 300_000)
```

**The right answer** is road 2 alone, at (worst 200,000, expected 200,000), since trying the pass
can cost 320,000. It should come at once. The only way out of the town is back through Home, so its
streets can't help, and none is seen along the way. README.md says that such a road "costs little",
and `detours.plan(trip)` bears that out: it takes 0.5 ms, and passes with `max_states: 10`.

**The program** gives that plan after **301 s, using 2.3 GB,** in an optimized build.
- `trade_offs(trip)` takes 290 s and 2.3 GB, for two plans with three branches between them.
- With 10 uncertain streets `plan_within` takes 55 s. With 9 it takes 11 s, though that's only the
  10 uncertain roads that README.md calls comfortable.
- Only the ceiling need change: 200,000 and 320,000 each take 0.5 ms, and 220,000 takes 26 s.
- With `max_states: 100_000`, the trip is refused.

This is akin to the first review's bug, but there `detours.plan` was slow too. Here a user who has
timed it gets no warning, and in README.md's table `plan_within` is at most five times slower. So
try a fix for that bug on this map as well.

### For the owner to decide
README.md or NOTES.md names each of these, so I don't count them as bugs.

1. **Ordinary roads multiply the memory of `trade_offs`,** as each plan has its own copy of the
   trip. The benchmark's `doubling 8` takes under 15 MB. With 200,000 sure roads added that it never
   touches, the same 175 plans take 3.5 GB, and `max_states: 100_000` doesn't stop it. A town of
   180,000 roads with 10 uncertain bridges took 2.4 GB.
2. **A name that's spelled two ways silently cuts the route.** Home–Zürich 10 and Zürich–Lake 10,
   with "ü" as one character in the first and as "u" and an accent in the second, from Home to Lake
   with a penalty of 1,000. The plan is to give up at Home, with no failure.
3. **A tie can go to giving up, where the driver could have arrived.** Home–Lake 100 at 1/100, with
   a penalty of 100. The plan gives up without looking. A free look would arrive 99 times in 100, at
   the same prices. If the road is sure, it's driven.

### What I tried
All of it was from separate programs that added the package.
- About 120 made-up maps with 10 uncertain roads: street grids cut by rivers, towns with roadworks
  before a pass, and lines of gates. `plan` took under 4 s on the 71 where I timed it. `trade_offs`
  often took 10 to 20 s, and at most 39 s.
- 4,000 random maps of up to 29 places, with 7 to 9 uncertain roads and many ties. `trade_offs`
  never panicked. Its number of plans and the prices of its first and last didn't change when I
  shuffled the roads, split each sure road in two and wrote the chances in other terms.
- A caller built for JavaScript and for Wasm. The two agreed, also with a penalty of 2^62. Both plan
  a line of 300 uncertain roads and run out of stack at 1,000, which is far past "a few".
- A caller's `stet release`, the demo, 40 tasks updating one plan, and a search 1,000 looks deep
  inside a task.
- A hand-written tree 3,000 looks deep, floats of chances down to 2^−1100, an empty name, and names
  with joiners, line separators, direction marks and emoji.
