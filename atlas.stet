// Gives each place on a map a number, called its node, so that later steps needn't look up names.

import ./trip { Trip }

// The numbers of a road's two places.
internal data Ends { from: Size, to: Size }

// A road that leads from a node to the same one gets the traveler no further.
internal fn Ends.is_loop(self) -> Bool { @from == @to }

// The destination is always the first node.
internal const destination = 0

// `ends` has the nodes of each road, where one that's always closed counts as a loop. The junctions
// are the lowest nodes: the destination, the start, and the ends of the other uncertain roads.
internal type Atlas {
  internal readonly ends: List<Ends>,
  internal readonly start: Size,
  internal readonly junction_count: Size,
  internal readonly node_count: Size,
  places: ProofOnly<Map<Text, Size>>,
  nodes: ProofOnly<List<Size>>,
}

internal spec fn Atlas.node(self, place: Str) -> Int {
  @nodes.get(@places.get(place) else destination) else destination
}

internal spec fn Atlas.is_of(self, trip: Trip) -> Bool {
  @node(trip.destination) == destination
    and @node(trip.start) == @start
    and @start < @junction_count
    and @ends.size == trip.roads.size
    and every number, road in trip.roads {
      Ends { from, to } = @ends[number]
      if road.closure.times < road.closure.out_of {
        from == @node(road.from)
          and to == @node(road.to)
          and if road.closure.times > 0 and from != to { max(from, to) < @junction_count }
      }
    }
}

internal fn Atlas.of(trip: Trip) -> Atlas {
  claim result.is_of(trip)

  // Places are first numbered as they're met, since it isn't yet known which are junctions.
  var places = Map<Text, Size>()
  _ = number_of(edit places, trip.destination)
  start = number_of(edit places, trip.start)

  var ends = List.filled(trip.roads.size, Ends { from: destination, to: destination })
  for number, road in trip.roads {
    if road.is_always_closed() { continue }
    from = number_of(edit places, road.from)
    ends[number] = Ends { from, to: number_of(edit places, road.to) }
  }

  var numbering = Numbering { nodes: List.filled(places.size, none) }
  numbering.add(destination)
  numbering.add(start)
  for number, road in trip.roads {
    if road.is_uncertain() { numbering.add_ends(ends[number]) }
  }

  junction_count = numbering.count
  for pair in ends { numbering.add_ends(pair) }

  // A place that has nothing but loops can't be reached, so its node doesn't matter.
  nodes = numbering.nodes.map(node => node else destination)
  for edit pair in ends { pair = Ends { from: nodes[pair.from], to: nodes[pair.to] } }

  Atlas {
    ends,
    start: nodes[start],
    junction_count,
    node_count: numbering.count,
    places: proof_only(places),
    nodes: proof_only(nodes),
  }
}

fn number_of(edit places: Map<Text, Size>, name: Str) -> Size {
  next = places.size
  places.get_or_insert(name, next)
}

// Gives places their nodes, in the order that they're added.
type Numbering { nodes: List<Size?>, count: Size = 0 }

fn Numbering.add(edit self, place: Size) {
  if @nodes[place] is not none { return }
  @nodes[place] = @count
  @count += 1
}

fn Numbering.add_ends(edit self, ends: Ends) {
  if ends.is_loop() { return }
  @add(ends.from)
  @add(ends.to)
}
