// Writes a plan out for a person to read.

part of plan

// Returns the tree as indented lines, with the chance and total cost of each branch.
pub fn Plan.outline(self) -> Text {
  var outline = Outline {}
  outline.add(self, @tree, @trip.start, "")
  outline.text
}

// Leaves are written in the order of the plan's branches, so a count finds each one's branch.
type Outline { text: Text = "", leaf_count: Size = 0 }

fn Outline.add(edit self, plan: Plan, tree: Tree, start: Str, indent: Str) {
  var here = start
  for number in tree.route {
    here = next_place(plan.trip, number, here)
    @text.add("{indent}Drive to {shown_name(here)} by road {number}.\n")
  }

  :look(look) = tree.then else {
    branch = plan.branches[@leaf_count]
    @leaf_count += 1
    verb = match branch.ending {
      :arrived => "Arrive"
      :gave_up => "Give up"
    }

    @text.add("{indent}{verb}. (chance {branch.chance}, cost {branch.cost})\n")
    return
  }

  beyond = next_place(plan.trip, look.road, here)
  @text.add("{indent}If road {look.road} to {shown_name(beyond)} is open:\n")
  @add(plan, look.if_open, here, "{indent}  ")
  @text.add("{indent}If it's closed:\n")
  @add(plan, look.if_closed, here, "{indent}  ")
}

fn next_place(trip: Trip, number: Int, here: Str) -> Str {
  trip.roads[number].leads_from(here) else panic("a plan's roads join up")
}
