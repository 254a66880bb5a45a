// Finds the parts of a map that hang from a single place, and so can't help a traveler.
//
// A *side road* is on no route from the start to the destination that passes each place once, even
// if all roads are two-way. Whoever drives one has to give up, or come back to the place where they
// left those routes, and nothing that they see on the way says anything about the other roads.
//
// To find them, *pretend* that one more road leads from the destination to the start. It makes each
// such route into a ring, and a depth-first walk that begins by that road finds what's on a ring.

import ./places { PlacePair, Places }

// The walk's first two visits, which are the two ends of the pretend road.
const destination_visit = 0
const start_visit = 1

// Returns each place's *anchor*. A place on such a route is its own, and any other has the one that
// it hangs from, or the destination if it's cut off. So a road is a side road just if its two ends
// have the same anchor.
//
// `graph.dominators` can find these too, but it slows the plan for a large map by a tenth or more.
internal fn anchors_of(places: Places) -> List<Size> {
  var anchors = List<Size>.filled(places.count, places.destination)
  if places.start == places.destination { return anchors }

  anchors[places.start] = places.start
  visits = walk(places)
  for visit in visits[start_visit + 1..] {
    // A route can go on from the parent to here only if there's another way back, past the parent.
    parent = visits[visit.parent].place
    is_on_a_route = anchors[parent] == parent and visit.earliest < visit.parent
    anchors[visit.place] = if is_on_a_route { visit.place } else { anchors[parent] }
  }

  anchors
}

// A place that a walk has reached from `parent`. `earliest` is the first visit that's one road from
// here, or from a place that was reached through here. Both are indexes in the list of visits.
type Visit { place: u32, parent: u32, earliest: u32 }

// Walks the map depth first from the start, having come by the pretend road. The walk ends when it
// would go back that way, so it never reaches what lies beyond the destination.
fn walk(places: Places) -> List<Visit> {
  var exits = Exits.of(places)
  var visits = List<Visit>(), visit_of = List<u32?>.filled(places.count, none)
  for place in [places.destination, places.start] {
    visit_of[place] = u32(visits.size)
    visits.push(Visit { place: u32(place), parent: destination_visit, earliest: destination_visit })
  }

  var at: u32 = start_visit
  while at != destination_visit {
    Visit { place, parent, earliest } = visits[at]
    next = exits.follow_next(place) else {
      visits[parent].earliest = min(visits[parent].earliest, earliest)
      at = parent
      continue
    }

    if visit_of[next] is some(earlier) {
      visits[at].earliest = min(earliest, earlier)
    } else {
      visits.push(Visit { place: u32(next), parent: at, earliest: at })
      at = u32(visits.size - 1)
      visit_of[next] = at
    }
  }

  visits
}

// The ways out of each place that haven't been followed, as linked lists of indexes in `all`.
type Exits { first: List<u32?>, all: List<Exit> }
type Exit { to: u32, next: u32? }

fn Exits.of(places: Places) -> Exits {
  var first = List<u32?>.filled(places.count, none), all = List<Exit>()
  all.reserve(2 * places.pairs.size)
  for pair in places.pairs {
    PlacePair { from, to } = pair else continue
    all.push(Exit { to, next: replace(edit first[from], u32(all.size)) })
    all.push(Exit { to: from, next: replace(edit first[to], u32(all.size)) })
  }

  Exits { first, all }
}

// Removes one of a place's exits, and returns where it leads.
fn Exits.follow_next(edit self, place: Size) -> Size? {
  exit = @all[try @first[place]]
  @first[place] = exit.next
  exit.to
}
