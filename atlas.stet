// Turns a map's places into *nodes*, which are what the search works with. A place that only side
// roads lead to shares the node of the place that it hangs from, and every other has its own.
//
// A road is *left out* if it can't take the traveler from one node to another. That's so of a road
// that loops back, a side road and a road that's always closed. The search never sees those.

import ./places { PlacePair, Places }
import ./side_roads { anchors_of }
import ./trip { Trip }

// The two different nodes that a road joins.
internal data Ends { from: u32, to: u32 }

// The destination's node, which is always the first.
internal const destination = 0

// `ends` has each road's nodes, or none if it's left out, and `start` is the start's node. The
// junctions are the lowest nodes: the destination, the start, and the ends of the uncertain roads.
internal type Atlas {
  internal readonly ends: List<Ends?>,
  internal readonly start: Size,
  internal readonly junction_count: Size,
  internal readonly node_count: Size,
  places: ProofOnly<Places>,
  numbering: ProofOnly<Numbering>,
}

internal spec fn Atlas.node(self, name: Str) -> Int {
  place = @places.number(name) else return destination
  @numbering.node(place) else destination
}

// A road's nodes, or none if it's left out.
internal spec fn Atlas.ends_of(self, number: Int) -> Ends? { try @ends.get(number) }

internal spec fn Atlas.is_of(self, trip: Trip) -> Bool {
  @node(trip.destination) == destination
    and @node(trip.start) == @start
    and @start < @junction_count
    and @ends.size == trip.roads.size
    and every number, road in trip.roads {
      (from, to) = (@node(road.from), @node(road.to))
      if @ends[number] is some(ends) {
        ends.from == from
          and ends.to == to
          and from != to
          and if road.closure.times > 0 { max(from, to) < @junction_count }
      } else {
        road.closure.times == road.closure.out_of or from == to
      }
    }
}

internal fn Atlas.of(trip: Trip) -> Atlas {
  claim result.is_of(trip)

  places = Places.of(trip)
  var numbering = Numbering { anchors: anchors_of(places), nodes: List.filled(places.count, none) }

  // The junctions get their nodes first.
  _ = numbering.add(places.destination)
  start = numbering.add(places.start)
  for number, road in trip.roads {
    invariant numbering.node(places.destination) == destination
    invariant numbering.node(places.start) == start
    invariant every earlier in 0..number {
      if trip.roads[earlier].is_uncertain() { numbering.has_ends(places.pairs[earlier]) }
    }

    if road.is_uncertain() { _ = numbering.add_ends(places.pairs[number]) }
  }

  junction_count = numbering.count
  spec junctions = numbering
  var ends = List<Ends?>.filled(trip.roads.size, none)
  for number, pair in places.pairs {
    invariant numbering.extends(junctions)
    invariant every earlier in 0..number { numbering.gives(places.pairs[earlier], ends[earlier]) }

    ends[number] = numbering.add_ends(pair)
  }

  Atlas {
    ends,
    start,
    junction_count,
    node_count: numbering.count,
    places: proof_only(places),
    numbering: proof_only(numbering),
  }
}

// Gives the anchors of places their nodes, in the order that the places are added.
type Numbering { anchors: List<Size>, nodes: List<Size?>, count: Size = 0 }
  claim every found in @nodes {
    if found is some(node) { node < @count }
  }

  // No two anchors share a node.
  claim every later in 0..@nodes.size {
    every earlier in 0..later { @nodes[later] is none or @nodes[earlier] != @nodes[later] }
  }

spec fn Numbering.node(self, place: Int) -> Size? { try @nodes.get(try @anchors.get(place)) }

spec fn Numbering.has_ends(self, road: PlacePair?) -> Bool {
  PlacePair { from, to } = road else return true
  @anchors.get(from) == @anchors.get(to) or (@node(from) is not none and @node(to) is not none)
}

// These are the nodes of the road's places, or none if it's left out.
spec fn Numbering.gives(self, road: PlacePair?, found: Ends?) -> Bool {
  PlacePair { from, to } = road else return found is none
  if @anchors.get(from) == @anchors.get(to) { return found is none }
  found is some(ends) and @node(from) == ends.from and @node(to) == ends.to
}

spec fn Numbering.extends(self, earlier: Numbering) -> Bool {
  @anchors == earlier.anchors
    and @nodes.size == earlier.nodes.size
    and every anchor, node in earlier.nodes { node is none or @nodes[anchor] == node }
}

// Returns a place's node, which is the next one unless its anchor already has one.
fn Numbering.add(edit self, place: Size) -> Size {
  anchor = @anchors[place]
  if @nodes[anchor] is some(node) { return node }
  @nodes[anchor] = @count
  @count += 1
  @count - 1
}

// Returns a road's nodes, or none if it's left out. Such a road adds no node, so that it can't
// change their order, which decides how ties go.
fn Numbering.add_ends(edit self, road: PlacePair?) -> Ends? {
  PlacePair { from, to } = try road
  if @anchors[from] == @anchors[to] { return none }
  Ends { from: u32(@add(from)), to: u32(@add(to)) }
}
