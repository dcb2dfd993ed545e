// Checks through the library's exports that nobody gains height or speed for free, on any rope.

import /rope { End, Rope, Setup }
import /src/body { Body }
import /src/grid { Vec }
import /src/piece { Cord }
import /src/shapes { anchor, block, gravity, vec, weight }

// Returns the bodies' energy of motion and their energy of height, in joules. A body's velocity is
// the one for the coming millisecond, so it goes with the position halfway through that.
fn energies(game: Rope, setup: Setup) -> (F64, F64) {
  var motion = 0.0, height = 0.0
  for end in End.all {
    body = game.body(end)
    motion += body.mass * body.velocity.length_squared() / 2.0 / 1e6
    height -= body.mass * setup.gravity.dot(body.position + body.velocity * 0.0005) / 1e6
  }

  (motion, height)
}

// Plays a scene in which nothing is driven, and reads its energy after each millisecond.
fn expect_no_gain(setup: Setup, milliseconds: Int) {
  var game = Rope(setup)
  var (most_motion, first_height) = energies(game, setup)
  start = most_motion + first_height
  for _ in 0..milliseconds {
    expect game.step(1) is none
    (motion, height) = energies(game, setup)
    most_motion = max(most_motion, motion)
    expect motion + height <= start + max(0.1, most_motion / 1000.0)
  }
}

fn cord_of(stiffness: F64, damping: F64) -> Cord {
  Cord { stiffness, damping, strength: 1e12, toughness: 2000.0 }
}

fn thrown(body: Body, speed: F64) -> Body { Body { ..body, velocity: vec(0.0, -speed) } }

// There's no gravity, and a smooth, square post at the origin.
fn at_post(width: Int, cord: Cord, paid_out: Int, winch: Body, load: Body) -> Setup {
  scenery = [block(-width / 2, -width / 2, width / 2, width / 2)]
  Setup { scenery, gravity: Vec.zero(), cord, length: 30_000, paid_out, winch, load }
}

test "a light hook that whips around a post neither flings its thrower nor snaps the cable" {
  cable = Cord { ..cord_of(1e9, 0.0), strength: each(1e12, 200_000.0) }
  hook = thrown(weight(800.0, 300.0, 0.1, 10.0), 20_000.0)
  expect_no_gain(at_post(100, cable, 2100, weight(-1200.0, 500.0, 80.0, 200.0), hook), 1200)
}

test "a hook gains nothing on a cable with a little damping" {
  hook = thrown(weight(1300.0, 500.0, 1.0, 20.0), 30_000.0)
  thrower = weight(-500.0, 300.0, 80.0, 200.0)
  expect_no_gain(at_post(100, cord_of(1e9, 0.01), 1900, thrower, hook), 1200)
}

test "a hook gains nothing as its thrower falls past the post" {
  hook = thrown(weight(1400.0, 500.0, 0.1, 10.0), 5000.0)
  thrower = weight(-1700.0, 400.0, 20.0, 200.0)
  expect_no_gain(Setup { ..at_post(100, cord_of(1e7, 0.0), 3200, thrower, hook), gravity }, 1200)
}

test "a hook gains nothing on a cable with the usual damping" {
  hook = thrown(weight(700.0, 400.0, 0.1, 20.0), 20_000.0)
  thrower = weight(-2000.0, 400.0, 20.0, 200.0)
  expect_no_gain(at_post(200, cord_of(1e9, 0.04), 2700, thrower, hook), 1200)
}

fn hanging(load: Body, paid_out: Int, cord: Cord) -> Setup {
  winch = Body { ..anchor(0.0, 0.0), radius: 50.0 }
  Setup { scenery: [], gravity, cord, length: 30_000, paid_out, winch, load }
}

test "an undamped bungee cord brings its jumper back to the start" {
  var game = Rope(hanging(weight(0.0, -10_000.0, 80.0, 200.0), 10_000, cord_of(3800.0, 0.0)))
  for height in [-14_213.0, -10_000.0] {
    _ = game.step(1456)
    expect game.body(:load).position.y.is_near(height, 20.0)
  }
}
