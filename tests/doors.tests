// Closes scenery on the rope and opens it again, through the library's exports.

import /rope { Rope, Setup, SolidState }
import /src/body { Body }
import /src/grid { Point, Vec }
import /src/piece { Cord }
import /src/scenery { Drive, Polygon }
import /src/shapes { anchor, gravity, point, polygon, vec, weight }

fn piton(x: F64, y: F64) -> Body { Body { ..anchor(x, y), radius: 50.0 } }

fn climber(x: F64, y: F64) -> Body { weight(x, y, 80.0, 200.0) }

// Its origin is the world's.
fn slab(left: Int, right: Int, bottom: Int, top: Int) -> Polygon {
  polygon([(left, bottom), (right, bottom), (right, top), (left, top)])
}

fn scene(scenery: [Polygon], winch: Body, route: [Point], load: Body, paid_out: Int) -> Setup {
  Setup {
    scenery: scenery.map(solid => Polygon { ..solid, friction: 0.4 }),
    gravity,
    cord: Cord { stiffness: 20_000.0, damping: 0.04, strength: 20_000.0, toughness: 2000.0 },
    length: 30_000,
    paid_out,
    winch,
    load,
    route,
  }
}

fn Rope.state_of(self, solid: Int) -> SolidState { @solid(solid) else panic("it's in the setup") }

fn Rope.origin_of(self, solid: Int) -> Vec { @state_of(solid).pose.origin }

test "a door that has closed on the rope goes back the way that it came" {
  rock = polygon([(-2000, -1000), (2000, -1000), (2000, 0), (0, 400), (-2000, 0)])
  var game = Rope(
    scene(
      [rock, slab(0, 1000, 1000, 2000)],
      piton(-4000.0, -500.0),
      [point(0, 600), point(3000, 600)],
      climber(3000.0, -3000.0),
      9304,
    )
  )

  game.drive(1, Drive { velocity: vec(-1500.0, -900.0) })
  expect game.step(1000) is none and game.state_of(1).is_held
  shut = game.origin_of(1)
  expect (shut - vec(-1000.0, -600.0)).length() <= 2.0

  velocity = each(vec(750.0, 450.0), vec(150.0, 90.0))
  game.drive(1, Drive { velocity })
  expect game.step(2000) is none and not game.state_of(1).is_held
  expect (game.origin_of(1) - shut - velocity * 2.0).length() <= 2.0
}
