// Finds the cheapest ways between a junction and the others, by the links that a traveler may use.
// The search does this several times for each state.

import ./junctions { Junctions }
import ./link { Link }

// The cheapest way between a junction and the origin of a search, by its cost and the link at the
// junction's end of it. The origin has no link.
internal data Way { cost: Int, link: Size? }

internal type Direction = from_origin | to_origin

// The link's ends, with the one that a search from the origin reaches first.
spec fn near_and_far(link: Link, direction: Direction) -> (Int, Int) {
  if direction == :from_origin { (link.from, link.to) } else { (link.to, link.from) }
}

// There's a way to the junction, and it costs no more than the limit.
internal spec fn is_within(ways: [Way?], at: Int, limit: Int) -> Bool {
  0 <= at < ways.size and ways[at] is some(way) and way.cost <= limit
}

// Taking this link wouldn't improve on any of the ways.
internal spec fn is_no_shortcut(link: Link, direction: Direction, ways: [Way?]) -> Bool {
  (near, far) = near_and_far(link, direction)
  if near < ways.size and ways[near] is some(way) { is_within(ways, far, way.cost + link.cost) }
}

// The junction's way has changed since its links were last tried.
spec fn is_waiting(queue: [(Int, Size)], ways: [Way?], at: Int) -> Bool {
  0 <= at < ways.size
    and ways[at] is some(way)
    and any entry in queue { entry.0 == way.cost and entry.1 == at }
}

// Returns the cheapest way for each junction that has one, by Dijkstra's algorithm. `graph.Search`
// won't do here, since a link can cost more than a u32.
internal fn cheapest_ways(
  junctions: Junctions,
  origin: Size,
  direction: Direction,
  can_use: fn(Link) -> Bool,
) -> List<Way?> {
  // No route is cheaper than the way that's found.
  claim result.size == junctions.all.size and is_within(result, origin, 0)
  claim every link in junctions.links {
    if can_use(link) returns true { is_no_shortcut(link, direction, result) }
  }

  var ways = List<Way?>.filled(junctions.all.size, none), queue = Heap<(Int, Size)>()
  ways[origin] = Way { cost: 0, link: none }
  queue.push((0, origin), is_cheaper)

  is_forward = direction == :from_origin
  while queue.pop(is_cheaper) is some((cost, at)) {
    invariant every link in junctions.links {
      if can_use(link) returns true {
        is_no_shortcut(link, direction, ways)
          or is_waiting(queue.items(), ways, near_and_far(link, direction).0)
      }
    }

    if ways[at]?.cost != cost { continue }
    indexes = if is_forward { junctions.all[at].exits[..] } else { junctions.all[at].entries[..] }
    for done, index in indexes {
      invariant ways[at] is some(way) and way.cost == cost
      invariant every other, link in junctions.links {
        if can_use(link) returns true {
          is_no_shortcut(link, direction, ways)
            or is_waiting(queue.items(), ways, near_and_far(link, direction).0)
            or (near_and_far(link, direction).0 == at and indexes[done..].has(other))
        }
      }

      link = junctions.links[index]
      next = if is_forward { link.to } else { link.from }
      total = cost + link.cost
      if ways[next] is some(way) and way.cost <= total { continue }
      if not can_use(link) { continue }
      ways[next] = Way { cost: total, link: index }
      queue.push((total, next), is_cheaper)
    }
  }

  ways
}

// Returns the roads that lead to a junction, given the ways from an origin.
internal fn route_to(junctions: Junctions, to: Size, ways: [Way?]) -> List<Int> {
  var links = List<Size>(), at = to
  loop {
    way = ways[at] else panic("a junction that's driven to has a way")
    index = way.link else break
    links.push(index)
    at = junctions.links[index].from
  }

  var roads = List<Int>()
  for index in reverse links {
    junctions.routes.write(junctions.links[index].route, edit roads)
  }

  roads
}

fn is_cheaper(a: (Int, Size), b: (Int, Size)) -> Bool { a.0 < b.0 }
