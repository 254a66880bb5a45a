// A place's name can be any text, and may come from a stranger's map.

import detours { Chance, Flaw, Look, Plan, Road, Tree, Trip, UnknownPlace }

// The name can neither break a line nor steer a terminal, and an ordinary one is left as it is.
fn expect_shown_safely(name: Str, text: Str, line_count: Int) {
  lines = text.split('\n').list()
  expect lines.size == line_count and lines.all(is_safe_to_print)
  if is_safe_to_print(name) { expect text.contains(name) }
}

fn is_safe_to_print(text: Str) -> Bool {
  not text.char_list().any(char => char.is_unsafe_to_print())
}

test "any name is shown safely in an outline" (name: Text) {
  road = Road { from: "Home", to: name, cost: 1, closure: Chance.percent(50) }
  trip = Trip { roads: [road], start: "Home", destination: "Lake", penalty: 10 }
  if_open = Tree { route: [0], then: :give_up }
  look = Look { road: 0, if_open, if_closed: Tree { then: :give_up } }

  plan = Plan.from_tree(trip, Tree { then: :look(look) })
  expect_shown_safely(name, plan.outline().trim_suffix("\n"), 5)
}

test "any name is shown safely in a flaw" (name: Text) {
  expect_shown_safely(name, "{Flaw.stops_short(name)}", 1)
}

test "any name is shown safely when a place is unknown" (name: Text) {
  expect_shown_safely(name, "{UnknownPlace { name }}", 1)
}
