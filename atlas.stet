// Gives each place on a map a number, called its node, so that later steps needn't look up names.
// A place that only side roads lead to shares the node of the place that it hangs from. That turns
// each side road into a loop, which the search never sees.

import ./side_roads { anchors_of }
import ./trip { Trip }

// The numbers of a road's two places.
internal data Ends { from: Size, to: Size }

// A road that leads from a node to the same one gets the traveler no further.
internal fn Ends.is_loop(self) -> Bool { @from == @to }

// The destination is always the first node.
internal const destination = 0

// `ends` has the nodes of each road, where one that's always closed counts as a loop. The junctions
// are the lowest nodes: the destination, the start, and the ends of the other uncertain roads.
internal type Atlas {
  internal readonly ends: List<Ends>,
  internal readonly start: Size,
  internal readonly junction_count: Size,
  internal readonly node_count: Size,
  places: ProofOnly<Map<Text, Size>>,
  nodes: ProofOnly<List<Size>>,
}

internal spec fn Atlas.node(self, place: Str) -> Int {
  @nodes.get(@places.get(place) else destination) else destination
}

internal spec fn Atlas.is_of(self, trip: Trip) -> Bool {
  @node(trip.destination) == destination
    and @node(trip.start) == @start
    and @start < @junction_count
    and @ends.size == trip.roads.size
    and every number, road in trip.roads {
      Ends { from, to } = @ends[number]
      if road.closure.times < road.closure.out_of {
        from == @node(road.from)
          and to == @node(road.to)
          and if road.closure.times > 0 and from != to { max(from, to) < @junction_count }
      }
    }
}

internal fn Atlas.of(trip: Trip) -> Atlas {
  claim result.is_of(trip)

  // Places are first numbered as they're met, since it isn't yet known which are junctions.
  var places = Map<Text, Size>()
  _ = number_of(edit places, trip.destination)
  start = number_of(edit places, trip.start)

  var ends = List.filled(trip.roads.size, Ends { from: destination, to: destination })
  for number, road in trip.roads {
    if road.is_always_closed() { continue }
    from = number_of(edit places, road.from)
    ends[number] = Ends { from, to: number_of(edit places, road.to) }
  }

  anchors = anchors_of(ends, places.size, start)
  var numbering = Numbering { anchors, nodes: List.filled(places.size, none) }
  numbering.add(destination)
  numbering.add(start)
  for number, road in trip.roads {
    if road.is_uncertain() { numbering.add_ends(ends[number]) }
  }

  junction_count = numbering.count
  for pair in ends { numbering.add_ends(pair) }

  nodes =
    numbering.anchors.map(anchor => numbering.nodes[anchor] else panic("an anchor has a node"))
  for edit pair in ends { pair = Ends { from: nodes[pair.from], to: nodes[pair.to] } }

  Atlas {
    ends,
    start: nodes[start],
    junction_count,
    node_count: numbering.count,
    places: proof_only(places),
    nodes: proof_only(nodes),
  }
}

fn number_of(edit places: Map<Text, Size>, name: Str) -> Size {
  next = places.size
  places.get_or_insert(name, next)
}

// Gives the anchors of places their nodes, in the order that the places are added.
type Numbering { anchors: List<Size>, nodes: List<Size?>, count: Size = 0 }

fn Numbering.add(edit self, place: Size) {
  edit node = @nodes[@anchors[place]]
  if node is not none { return }
  node = @count
  @count += 1
}

// A side road is skipped, so that it can't change the order, which decides how ties go.
fn Numbering.add_ends(edit self, ends: Ends) {
  if @anchors[ends.from] == @anchors[ends.to] { return }
  @add(ends.from)
  @add(ends.to)
}
