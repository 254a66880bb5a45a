// What the user supplies: the roads, where the trip starts and ends, and the price of giving up.

import printf

// An exact probability, such as 1 time out of 3.
pub data Chance { times: Int, out_of: Int } where 0 <= times <= out_of and out_of > 0

// Returns none unless the numbers make a probability. Use this for numbers from outside.
pub fn Chance.of(times: Int, out_of: Int) -> Chance? {
  if 0 <= times <= out_of and out_of > 0 { Chance { times, out_of } } else { none }
}

pub fn Chance.percent(percent: Int) -> Chance {
  require 0 <= percent <= 100

  Chance { times: percent, out_of: 100 }
}

// A road between two places, which are known by their names. Its number is its index in the trip.
pub data Road {
  from: Text,
  to: Text,
  cost: u32,
  closure: Chance = Chance { times: 0, out_of: 1 },
  is_one_way: Bool = false,
}

internal fn Road.is_always_open(self) -> Bool { @closure.times == 0 }

internal fn Road.is_always_closed(self) -> Bool { @closure.times == @closure.out_of }

internal fn Road.is_uncertain(self) -> Bool { not @is_always_open() and not @is_always_closed() }

// Returns where the road leads from a place, or none if it can't be entered there.
pub fn Road.leads_from(self, place: Str) -> Str? {
  if @from == place { @to } else if @to == place and not @is_one_way { @from } else { none }
}

// A place's name as it's written for a person, so that it can't add a line or steer a terminal.
internal fn shown_name(place: Str) -> Text { printf.replace_control_chars(place) }

// The range leaves room in an Int for the roads that were driven before giving up.
pub type Penalty = Int where 0 <= it <= 1 << 62

// A traveler who gives up pays the penalty, on top of the roads that they've driven.
pub data Trip { roads: List<Road>, start: Text, destination: Text, penalty: Penalty }
