// The steps that the search takes, in place of single roads.

import ./routes { Route }

// A way from one junction to another that passes through none. It's either one uncertain road,
// whose index in `Junctions.risks` is `risk`, or the cheapest route over roads that never close.
// Its roads are in `Junctions.routes`.
internal data Link { from: Size, to: Size, cost: Int, route: Route, risk: Size? = none }
  where cost >= 0
