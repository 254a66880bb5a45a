// Plans a trip over roads that may turn out to be closed.

pub module

import ./check
import ./fraction
import ./plan as plans
import ./tree
import ./trip

pub type Chance = trip.Chance
pub type Road = trip.Road
pub type Penalty = trip.Penalty
pub type Trip = trip.Trip

pub type Plan = plans.Plan
pub type Tree = tree.Tree
pub type Next = tree.Next
pub type Look = tree.Look
pub type Sighting = tree.Sighting
pub type Ending = tree.Ending
pub type Branch = tree.Branch
pub type Flaw = check.Flaw
pub type Fraction = fraction.Fraction
