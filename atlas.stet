// Gives each place on a map a number, called its node, so that later steps needn't look up names.
// A place that only side roads lead to shares the node of the place that it hangs from. That turns
// each side road into a loop, which the search never sees.

import ./side_roads { anchors_of }
import ./trip { Road, Trip }

// The numbers of a road's two places.
internal data Ends { from: Size, to: Size }

// A road that leads from a node to the same one gets the traveler no further.
internal fn Ends.is_loop(self) -> Bool { @from == @to }

// The destination is always the first node.
internal const destination = 0

// `ends` has the nodes of each road, where one that's always closed counts as a loop. The junctions
// are the lowest nodes: the destination, the start, and the ends of the other uncertain roads.
internal type Atlas {
  internal readonly ends: List<Ends>,
  internal readonly start: Size,
  internal readonly junction_count: Size,
  internal readonly node_count: Size,
  places: ProofOnly<Map<Text, Size>>,
  nodes: ProofOnly<List<Size>>,
}

internal spec fn Atlas.node(self, place: Str) -> Int {
  @nodes.get(@places.get(place) else destination) else destination
}

internal spec fn Atlas.is_of(self, trip: Trip) -> Bool {
  @node(trip.destination) == destination
    and @node(trip.start) == @start
    and @start < @junction_count
    and @ends.size == trip.roads.size
    and every number, road in trip.roads {
      Ends { from, to } = @ends[number]
      if road.closure.times < road.closure.out_of or from != to {
        from == @node(road.from)
          and to == @node(road.to)
          and if road.closure.times > 0 and from != to { max(from, to) < @junction_count }
      }
    }
}

internal fn Atlas.of(trip: Trip) -> Atlas {
  claim result.is_of(trip)

  // Places are first numbered as they're met, since it isn't yet known which are junctions.
  var places = Map<Text, Size>()
  _ = number_of(edit places, trip.destination)
  start = number_of(edit places, trip.start)

  var ends = List.filled(trip.roads.size, Ends { from: destination, to: destination })
  for number, road in trip.roads {
    invariant places.get(trip.destination) == destination and places.get(trip.start) == start
    invariant every earlier in 0..number { are_ends_of(ends[earlier], trip.roads[earlier], places) }
    invariant every later in number..ends.size { ends[later].is_loop() }

    if road.is_always_closed() { continue }
    from = number_of(edit places, road.from)
    ends[number] = Ends { from, to: number_of(edit places, road.to) }
  }

  anchors = anchors_of(ends, places.size, start)
  var numbering = Numbering { anchors, nodes: List.filled(places.size, none) }
  numbering.add(destination)
  numbering.add(start)
  for number, road in trip.roads {
    invariant numbering.node(destination) == destination and numbering.node(start) is not none
    invariant every earlier in 0..number {
      if trip.roads[earlier].is_uncertain() { numbering.has_ends(ends[earlier]) }
    }

    if road.is_uncertain() { numbering.add_ends(ends[number]) }
  }

  junction_count = numbering.count
  spec junctions = numbering
  for pair in ends {
    invariant numbering.extends(junctions)

    numbering.add_ends(pair)
  }

  nodes =
    numbering.anchors.map(anchor => numbering.nodes[anchor] else panic("an anchor has a node"))
  spec place_ends = ends
  for edit pair in ends { pair = Ends { from: nodes[pair.from], to: nodes[pair.to] } }

  prove every number, pair in place_ends {
    nodes.get(pair.from) == ends[number].from and nodes.get(pair.to) == ends[number].to
  }

  prove every place, node in nodes { numbering.node(place) == node }

  Atlas {
    ends,
    start: nodes[start],
    junction_count,
    node_count: numbering.count,
    places: proof_only(places),
    nodes: proof_only(nodes),
  }
}

spec fn are_ends_of(ends: Ends, road: Road, places: Map<Text, Size>) -> Bool {
  if road.is_always_closed() {
    ends.is_loop()
  } else {
    places.get(road.from) == ends.from and places.get(road.to) == ends.to
  }
}

fn number_of(edit places: Map<Text, Size>, name: Str) -> Size {
  next = places.size
  places.get_or_insert(name, next)
}

// Gives the anchors of places their nodes, in the order that the places are added.
type Numbering { anchors: List<Size>, nodes: List<Size?>, count: Size = 0 }
  claim every found in @nodes {
    if found is some(node) { node < @count }
  }

spec fn Numbering.node(self, place: Int) -> Size? { try @nodes.get(try @anchors.get(place)) }

spec fn Numbering.has_ends(self, ends: Ends) -> Bool {
  @anchors.get(ends.from) == @anchors.get(ends.to)
    or (@node(ends.from) is not none and @node(ends.to) is not none)
}

spec fn Numbering.extends(self, earlier: Numbering) -> Bool {
  @anchors == earlier.anchors
    and @nodes.size == earlier.nodes.size
    and every anchor, node in earlier.nodes { node is none or @nodes[anchor] == node }
}

fn Numbering.add(edit self, place: Size) {
  edit node = @nodes[@anchors[place]]
  if node is not none { return }
  node = @count
  @count += 1
}

// A side road is skipped, so that it can't change the order, which decides how ties go.
fn Numbering.add_ends(edit self, ends: Ends) {
  if @anchors[ends.from] == @anchors[ends.to] { return }
  @add(ends.from)
  @add(ends.to)
}
