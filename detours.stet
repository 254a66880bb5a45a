// Plans a trip over roads that may turn out to be closed.

pub module

import ./fraction

pub type Fraction = fraction.Fraction
