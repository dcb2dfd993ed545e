// Setups that the tests of several subjects start from.

import /rope { BadSetup, Rope, Setup }
import /src/body { Body }
import /src/grid { Vec }
import /src/piece { Cord }
import /src/scenery { Polygon }
import /src/shapes { anchor, climber, gravity, nylon, piton }
import /src/spool { Length }

// The load hangs from an anchor at the origin.
pub fn hanging(load: Body, paid_out: Length, cord: Cord = nylon, scenery: [Polygon] = []) -> Setup {
  Setup { scenery, gravity, cord, length: 30_000, paid_out, winch: anchor(0.0, 0.0), load }
}

// There's no gravity, and the rope is straight and just tight.
pub fn still(scenery: [Polygon] = []) -> Setup {
  Setup {
    scenery,
    gravity: Vec.zero(),
    cord: nylon,
    length: 30_000,
    paid_out: 4000,
    winch: piton(0.0, 0.0),
    load: climber(0.0, -4000.0),
  }
}

// Pays out just as much as a setup that has too little says that it needs.
pub fn with_least_rope(take setup: Setup) -> Setup {
  _ = Rope(setup) catch BadSetup.too_short(needed) { setup.paid_out = needed }
  setup
}
