// Works out bounds on what the rest of a trip can cost, which let the search skip choices.

part of search

// Returns the least that the rest of the trip could cost from each junction, which is what it would
// cost if every unseen road were open.
fn Search.floors(self, known: [Status]) -> List<Int> {
  proved require known.size == @closures.size
  claim @game().are_floors(result, known)

  @costs_to_end(link => status_of(link, known) != :closed)
}

// Returns the lowest worst case from each junction, which is what the rest of the trip would cost
// if every unseen road were closed.
fn Search.sure_costs(self, known: [Status]) -> List<Int> {
  proved require known.size == @closures.size
  claim @game().are_sure_costs(result, known) and result.size == @junctions.all.size

  @costs_to_end(link => status_of(link, known) == :open)
}

// Returns what it costs from each junction to arrive by these links, or to give up if that's less.
fn Search.costs_to_end(self, can_use: fn(Link) -> Bool) -> List<Int> {
  ways = cheapest_ways(@junctions, destination, :to_origin, can_use)
  ways.map(way => min(way?.cost else @penalty, @penalty))
}
