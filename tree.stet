// Decision trees, which tell a traveler what to do.

import ./fraction { Fraction }

// Drive the roads of `route` in order, and then do what `then` says. Roads are given by number.
pub data Tree { route: List<Int> = [], then: Next }

pub type Next = arrive | give_up | look(Look)

// Look at a road that can be entered from here, and go on by what you see.
pub data Look { road: Int, if_open: Tree, if_closed: Tree }

// What a look showed.
pub data Sighting { road: Int, is_closed: Bool }

pub type Ending = arrived | gave_up

// One way through a tree, from its root to a leaf. The cost includes any penalty.
pub data Branch { sightings: List<Sighting>, chance: Fraction, cost: Int, ending: Ending }
