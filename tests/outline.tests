// Follows an outline as a traveler would, with only its text, the map and the day's closures.

import detours { Fraction, Journey, Trip }
import ./helpers/maps { random_trip }
import ./helpers/plain { every_day }

// Expects each line that the traveler reads to be true of where they are and what they've done.
fn follow_outline(lines: [Str], trip: Trip, closed: Set<Int>) -> Journey {
  var at = 0, indent = "", here = trip.start[..]
  var route = List<Int>(), cost = 0, chance = Fraction.of(1)
  loop {
    line = lines[at].strip_prefix(indent) else panic("line {at} is indented too little")
    at += 1
    words = line.words().list()
    if words[0] == "Drive" {
      number = road_number(words[5].trim_suffix("."))
      here = far_end(trip, number, here)
      expect line == "Drive to {here} by road {number}."
      route.push(number)
      cost += trip.roads[number].cost
    } else if words[0] == "If" {
      number = road_number(words[2])
      expect line == "If road {number} to {far_end(trip, number, here)} is open:"

      closure = trip.roads[number].closure
      times = if closed.has(number) { closure.times } else { closure.out_of - closure.times }
      chance = chance.mul(Fraction.of(times, closure.out_of))
      if closed.has(number) {
        while lines[at].starts_with("{indent}  ") { at += 1 }
        expect lines[at] == "{indent}If it's closed:"
        at += 1
      }

      indent.add("  ")
    } else if here == trip.destination {
      expect line == "Arrive. (chance {chance}, cost {cost})"
      return Journey { route, cost, ending: :arrived }
    } else {
      expect line == "Give up. (chance {chance}, cost {cost + trip.penalty})"
      return Journey { route, cost: cost + trip.penalty, ending: :gave_up }
    }
  }
}

fn road_number(word: Str) -> Int { word.to_int() else panic("{word} isn't a road's number") }

fn far_end(trip: Trip, number: Int, here: Str) -> Str {
  trip.roads[number].leads_from(here) else panic("road {number} doesn't leave {here}")
}

test "a traveler who reads the outline makes the planned journey, whichever roads are closed" {
  for seed in 0..200 {
    trip = random_trip(seed, 50)
    plan = detours.plan(trip)
    outline = plan.outline()
    for (closed, _) in every_day(trip) {
      expect follow_outline(outline.lines(), trip, closed) == plan.follow(closed)
    }
  }
}
