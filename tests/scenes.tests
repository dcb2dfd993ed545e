// Setups that the tests of several subjects start from.

import /rope { BadSetup, Rope, Setup }
import /src/body { Body }
import /src/cord { Cord }
import /src/grid { Point, Vec }
import /src/scenery { Polygon, Vertex }
import /src/shapes { anchor, block, climber, gravity, nylon, piton, point, polygon, rim, weight }
import /src/spool { Length }

// The load hangs from an anchor at the origin.
pub fn hanging(load: Body, paid_out: Length, cord: Cord = nylon, scenery: [Polygon] = []) -> Setup {
  Setup { scenery, gravity, cord, length: 30_000, paid_out, winch: anchor(0.0, 0.0), load }
}

// There's no gravity, and the rope is straight and just tight.
pub fn still(scenery: [Polygon] = []) -> Setup {
  Setup {
    scenery,
    gravity: Vec.zero(),
    cord: nylon,
    length: 30_000,
    paid_out: 4000,
    winch: piton(0.0, 0.0),
    load: climber(0.0, -4000.0),
  }
}

// The rope is nylon, and every solid has a friction of 0.4.
pub fn scene(scenery: [Polygon], winch: Body, route: [Point], load: Body, paid_out: Int) -> Setup {
  Setup {
    scenery: scenery.map(solid => Polygon { ..solid, friction: 0.4 }),
    gravity,
    cord: nylon,
    length: 30_000,
    paid_out,
    winch,
    load,
    route,
  }
}

// Two climbers hang over a smooth wheel of 128 corners, which is solid 0.
pub fn over_wheel(others: [Polygon] = []) -> Setup {
  route = [point(-1000, 0), point(-1000, 800), point(1000, 800), point(1000, 0)]
  var setup = scene(others, climber(-500.0, -10_000.0), route, climber(500.0, -10_000.0), 21_572)
  setup.scenery.insert(0, polygon(rim(500.0, 128)))
  setup
}

// Two weights that hang straight down from the sides of a beam, so the rope turns half a circle.
pub fn over_beam(left_mass: F64, right_mass: F64, friction: F64) -> Setup {
  Setup {
    ..hanging(weight(500.0, -5000.0, right_mass), 11_000, nylon, [
      block(-500, -100, 500, 0, friction),
    ]),
    winch: weight(-500.0, -5000.0, left_mass),
    route: [point(-900, 500), point(900, 500)],
  }
}

// The rope goes straight up one beam, level across to another, and straight down that one.
pub fn over_two_beams(left: Polygon, right: Polygon, left_mass: F64, right_mass: F64) -> Setup {
  Setup { ..over_beam(left_mass, right_mass, 0.0), scenery: [left, right] }
}

pub fn left_beam(friction: F64, sharpness: F64) -> Polygon {
  tip = Vertex { x: -500, y: 0, sharpness }
  Polygon { vertices: [tip, Vertex { x: -400, y: -200 }, Vertex { x: -300, y: -100 }], friction }
}

pub fn right_beam(friction: F64, sharpness: F64) -> Polygon {
  left = left_beam(friction, sharpness)
  Polygon { ..left, vertices: left.vertices.map(vertex => Vertex { ..vertex, x: -vertex.x }) }
}

// The rope runs level from the anchor, and turns straight down over an edge 2 m away.
pub fn over_edge(sharpness: F64, cord: Cord = nylon) -> Setup {
  lip = Vertex { x: 2000, y: 0, sharpness }
  edge = Polygon { vertices: [lip, Vertex { x: 1000, y: -200 }, Vertex { x: 1500, y: -400 }] }

  Setup { ..hanging(weight(2000.0, -3000.0), 5000, cord, [edge]), route: [point(2500, 500)] }
}

// Pays out just as much as a setup that has too little says that it needs.
pub fn with_least_rope(take setup: Setup) -> Setup {
  _ = Rope(setup) catch BadSetup.too_short(needed) { setup.paid_out = needed }
  setup
}
