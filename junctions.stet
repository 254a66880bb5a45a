// Shrinks a road map to the few places where something can be learned or decided, so that the
// search takes the same time however many ordinary roads there are.

import ./atlas { Atlas, Ends, destination }
import ./legs { covers_legs, covers_risks }
import ./link { Link }
import ./routes { Routes }
import ./rules { is_in_doubt }
import ./sure_links { sure_links }
import ./trip { Road, Trip }

// The links that begin and end at a junction, as indexes in `Junctions.links`.
internal data Junction { exits: List<Size> = [], entries: List<Size> = [] }

// `risks` has the numbers of the uncertain roads that the atlas hasn't left out. No link leaves the
// destination, since the trip ends there.
internal type Junctions {
  internal readonly all: List<Junction>,
  internal readonly links: List<Link>,
  internal readonly routes: Routes,
  internal readonly risks: List<Int>,
  internal readonly atlas: Atlas,
}
  claim are_listed(@all, @links)
  claim every at, junction in @all {
    every index in junction.exits { index < @links.size and @links[index].from == at }
  }
  claim every link in @links {
    if link.risk is some(risk) { risk < @risks.size }
  }

// Each link is among the exits of one junction, and among the entries of another.
internal spec fn are_listed(all: [Junction], links: [Link]) -> Bool {
  every index, link in links {
    link.from < all.size
      and all[link.from].exits.has(index)
      and link.to < all.size
      and all[link.to].entries.has(index)
  }
}

// The links leave out nothing that a traveler could do on the trip's roads.
internal spec fn Junctions.covers(self, trip: Trip) -> Bool {
  @atlas.is_of(trip)
    and (every number in @risks { is_risk(trip.roads, @atlas, number) })
    and (every later in 0..@risks.size {
      every earlier in 0..later { @risks[earlier] < @risks[later] }
    })
    and covers_risks(trip.roads, @atlas, @links, @risks)
    and every from in destination + 1..@atlas.junction_count {
      covers_legs(trip, @atlas, @links, from)
    }
}

spec fn is_risk(roads: [Road], atlas: Atlas, number: Int) -> Bool {
  is_in_doubt(roads, number, []) and atlas.ends_of(number) is not none
}

internal fn Junctions.of(trip: Trip) -> Junctions {
  claim result.covers(trip)

  atlas = Atlas.of(trip)
  var risks = List<Int>(), links = List<Link>(), routes = Routes()
  for number, road in trip.roads {
    invariant every earlier in risks { earlier < number and is_risk(trip.roads, atlas, earlier) }
    invariant covers_risks(trip.roads[..number], atlas, links, risks)

    if not road.is_uncertain() { continue }
    Ends { from, to } = atlas.ends[number] else continue
    link = Link { from, to, cost: road.cost, route: routes.add([number]), risk: risks.size }
    links.push(link)
    if not road.is_one_way { links.push(Link { ..link, from: to, to: from }) }
    risks.push(number)
  }

  var all = List.filled(atlas.junction_count, Junction {})
  links.retain(link => link.from != destination)
  sure = sure_links(trip, atlas, edit routes)
  prove every from in destination + 1..atlas.junction_count {
    covers_legs(trip, atlas, links + sure, from)
  }

  links.append(sure)
  for index, link in links {
    all[link.from].exits.push(index)
    all[link.to].entries.push(index)
  }

  Junctions { all, links, routes, risks, atlas }
}
