// Where a traveler is and what they've learned, which is what the search runs over.

// What a traveler knows about a road.
internal type Status = unseen | open | closed

// `at` is a junction, and `known` has a status for each of the junctions' risks.
internal data State { at: Size, known: List<Status> }

internal fn State.having_seen(self, risk: Size, status: Status) -> State {
  var next = copy self
  next.known[risk] = status
  next
}
