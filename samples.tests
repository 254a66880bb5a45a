// A trip and some trees that several modules' tests share.

import ./tree { Look, Tree }
import ./trip { Chance, Road, Trip }

pub const climb = 0
pub const pass = 1
pub const valley = 2

// The way over the pass costs 20 if it's open, and 70 if the traveler has to turn back.
pub fn mountain(closure: Chance = Chance.percent(25)) -> Trip {
  roads: List<Road> = [
    Road { from: "Home", to: "Gate", cost: 10 },
    Road { from: "Gate", to: "Lake", cost: 10, closure },
    Road { from: "Home", to: "Lake", cost: 50 },
  ]

  Trip { roads, start: "Home", destination: "Lake", penalty: 1000 }
}

pub fn arrive(take route: List<Int>) -> Tree { Tree { route, then: :arrive } }

pub fn give_up() -> Tree { Tree { then: :give_up } }

pub fn look(take route: List<Int>, road: Int, take if_open: Tree, take if_closed: Tree) -> Tree {
  Tree { route, then: :look(Look { road, if_open, if_closed }) }
}

pub fn try_the_pass() -> Tree { look([climb], pass, arrive([pass]), arrive([climb, valley])) }
