// Lemmas about where a route leads, when it's cut short or joined to another.

import ./rules { end_of }
import ./trip { Road }

// If a route joins up, so does its beginning.
internal proof fn route_begins(roads: [Road], route: [Int], start: Str, size: Int) {
  require 0 <= size <= route.size
  claim if end_of(roads, route, start) is not none {
    end_of(roads, route[..size], start) is not none
  }

  if size < route.size { route_begins(roads, route[..route.size - 1], start, size) }
}

// Driving two routes as one leads where driving them in turn does.
internal proof fn routes_join(roads: [Road], first: [Int], second: [Int], start: Str) {
  claim if end_of(roads, first, start) is some(here) {
    end_of(roads, first + second, start) == end_of(roads, second, here)
  }

  if not second.is_empty() { routes_join(roads, first, second[..second.size - 1], start) }
}
