// Short ways to write the trees and prices that a test expects.

import detours { Look, Plan, Tree }
import ./maps { climb, pass, valley }

pub fn arrive(take route: List<Int>) -> Tree { Tree { route, then: :arrive } }

pub fn give_up() -> Tree { Tree { then: :give_up } }

pub fn look(take route: List<Int>, road: Int, take if_open: Tree, take if_closed: Tree) -> Tree {
  Tree { route, then: :look(Look { road, if_open, if_closed }) }
}

// The best tree for the gate map.
pub fn try_the_pass() -> Tree { look([climb], pass, arrive([pass]), arrive([climb, valley])) }

// A plan's worst case and expected cost.
pub fn prices(plan: Plan) -> Text { "({plan.worst_case}, {plan.expected_cost})" }
