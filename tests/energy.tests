// Checks through the library's exports that nobody gains height or speed for free, on any rope.

import math { tau }
import random
import /rope { End, Rope, Setup }
import /src/body { Body }
import /src/cord { Cord }
import /src/grid { Vec }
import /src/scenery { Drive, Polygon, Scenery }
import /src/shapes { anchor, block, climber, gravity, heading, polygon, spread, vec, weight }
import ./play { run }
import ./scenes { hanging }

// Returns the bodies' energy of motion and their energy of height, in joules, as they're seen from
// something that drifts. A body's velocity is the one for the coming millisecond, so it goes with
// the position halfway through that.
fn energies(game: Rope, setup: Setup, drift: Vec) -> (F64, F64) {
  var motion = 0.0, height = 0.0
  for end in End.all {
    body = game.body(end)
    motion += body.mass * (body.velocity - drift).length_squared() / 2.0 / 1e6
    height -= body.mass * setup.gravity.dot(body.position + body.velocity * 0.0005) / 1e6
  }

  (motion, height)
}

// Returns the fewest joules that could give the rope its tensions. Damping makes a sudden stretch
// harder, and the knots, which are left out, make it easier.
fn least_strain_energy(game: Rope, cord: Cord) -> F64 {
  path = game.path(:load)
  stiffness = cord.stiffness * (1.0 + cord.damping / 0.001)
  var joules = 0.0
  for i in 1..path.size {
    meters = (path[i].mark - path[i - 1].mark) / 1000.0
    joules += path[i - 1].tension.powi(2) * meters / stiffness / 2.0
  }

  joules
}

// Holds a scene to rule 4 in NOTES.md, as it's seen from something that drifts. Only a scene that
// needs it is given the rule's allowance for `settling`, since that's as large as some of the gains
// that the others look for.
type Watch { setup: Setup, drift: Vec, settling: F64, start: F64, most_motion: F64 }

fn Watch.new(game: Rope, setup: Setup, drift: Vec = Vec.zero(), settling: F64 = 0.0) -> Watch {
  (motion, height) = energies(game, setup, drift)
  Watch { setup, drift, settling, start: motion + height, most_motion: motion }
}

// Plays a millisecond. After it, the bodies have no more energy than the scene began with, and the
// rope isn't pulling harder than that could.
fn Watch.step(edit self, edit game: Rope) {
  run(edit game, 1)
  (motion, height) = energies(game, @setup, @drift)
  @most_motion = max(@most_motion, motion)
  most = @start + max(0.1, @most_motion / 1000.0) + @settling
  expect motion + height <= most
  expect least_strain_energy(game, @setup.cord) + height <= most
}

// Plays a scene in which nothing is driven, unless all of it drifts together.
fn expect_no_gain(
  take setup: Setup,
  milliseconds: Int,
  drift: Vec = Vec.zero(),
  settling: F64 = 0.0,
) {
  setup.winch.velocity += drift
  setup.load.velocity += drift
  var game = Rope(setup)
  for solid in 0..setup.scenery.size { game.drive(solid, Drive { velocity: drift }) }

  var watch = Watch(game, setup, drift, settling)
  for _ in 0..milliseconds { watch.step(edit game) }
}

fn unbreakable(stiffness: F64, damping: F64) -> Cord {
  Cord { stiffness, damping, strength: 1e12, toughness: 2000.0 }
}

fn thrown(body: Body, speed: F64) -> Body { Body { ..body, velocity: vec(0.0, -speed) } }

// There's no gravity, and a smooth, square post at the origin.
fn at_post(width: Int, cord: Cord, paid_out: Int, winch: Body, load: Body) -> Setup {
  scenery = [block(-width / 2, -width / 2, width / 2, width / 2)]
  Setup { scenery, gravity: Vec.zero(), cord, length: 30_000, paid_out, winch, load }
}

test "a light hook that whips around a post neither flings its thrower nor snaps the cable" {
  cable = Cord { ..unbreakable(1e9, 0.0), strength: each(1e12, 200_000.0) }
  hook = thrown(weight(800.0, 300.0, 0.1, 10.0), 20_000.0)
  expect_no_gain(at_post(100, cable, 2100, climber(-1200.0, 500.0), hook), 1200)
}

test "a hook gains nothing on a cable with a little damping" {
  hook = thrown(weight(1300.0, 500.0, 1.0, 20.0), 30_000.0)
  thrower = climber(-500.0, 300.0)
  expect_no_gain(at_post(100, unbreakable(1e9, 0.01), 1900, thrower, hook), 1200)
}

test "a hook gains nothing as its thrower falls past the post" {
  hook = thrown(weight(1400.0, 500.0, 0.1, 10.0), 5000.0)
  thrower = weight(-1700.0, 400.0, 20.0, 200.0)
  expect_no_gain(
    Setup { ..at_post(100, unbreakable(1e7, 0.0), 3200, thrower, hook), gravity },
    1200,
  )
}

test "a hook gains nothing on a cable with the usual damping" {
  hook = thrown(weight(700.0, 400.0, 0.1, 20.0), 20_000.0)
  thrower = weight(-2000.0, 400.0, 20.0, 200.0)
  expect_no_gain(at_post(200, unbreakable(1e9, 0.04), 2700, thrower, hook), 1200)
}

test "an undamped bungee cord brings its jumper back to the start" {
  var game = Rope(hanging(climber(0.0, -10_000.0), 10_000, unbreakable(3800.0, 0.0)))
  for height in [-14_213.0, -10_000.0] {
    _ = game.step(1456)
    expect game.body(:load).position.y.is_near(height, 20.0)
  }
}

// Half of them are the hardest kind, which is stiff and has no damping.
fn any_cord(edit rng: random.Rng) -> Cord {
  if rng.chance(0.5) { return unbreakable(spread(edit rng, 1e7, 1e9), 0.0) }
  damping = if rng.chance(0.3) { 0.0 } else { spread(edit rng, 1e-4, 10.0) }
  unbreakable(spread(edit rng, 1.0, 1e9), damping)
}

fn any_friction(edit rng: random.Rng) -> F64 {
  if rng.chance(0.5) { 0.0 } else { spread(edit rng, 0.05, 10.0) }
}

// A hook is thrown past a post, and winds its rope up until it strikes.
fn any_throw(edit rng: random.Rng) -> Setup {
  thrower = weight(F64(rng.between(-900, -400)), 250.0, spread(edit rng, 1.0, 1e9))
  hook = weight(F64(rng.between(150, 500)), 250.0, spread(edit rng, 0.001, 10.0), 10.0)
  paid_out = (hook.position.x - thrower.position.x).to_int_clamped() + rng.below(100)
  load = thrown(hook, spread(edit rng, 10_000.0, 60_000.0))
  var setup = at_post(rng.between(40, 200), any_cord(edit rng), paid_out, thrower, load)
  setup.scenery[0].friction = any_friction(edit rng)
  if rng.chance(0.5) { swap(edit setup.winch, edit setup.load) }
  setup
}

test "whatever is thrown around a post, on whatever cord, gains nothing" {
  set_time_limit(120s)
  var rng = random.new(each(0..1000))
  setup = any_throw(edit rng)
  expect_no_gain(Setup { ..setup, gravity: gravity * F64(rng.below(2)) }, 300)
}

test "nor does it if the post and the bodies are all drifting along" {
  set_time_limit(120s)
  var rng = random.new(each(1000..1500))
  expect_no_gain(any_throw(edit rng), 300, heading(tau * rng.float()) * 3000.0)
}

fn any_rock(edit rng: random.Rng) -> Polygon {
  (count, size) = (rng.between(3, 8), spread(edit rng, 30.0, 200.0))
  center = vec(F64(rng.between(-500, 500)), F64(rng.between(-800, -300)))
  corners = List.filled_by(count, i => {
    corner = center + heading(tau * F64(i) / F64(count)) * (size * (0.5 + rng.float() / 2.0))
    (corner.x.to_int_clamped(), corner.y.to_int_clamped())
  })

  Polygon { ..polygon(corners), friction: any_friction(edit rng) }
}

fn any_body(edit rng: random.Rng, x: F64) -> Body {
  Body {
    ..weight(x, 0.0, spread(edit rng, 0.001, 1e5), spread(edit rng, 10.0, 90.0)),
    velocity: heading(tau * rng.float()) * spread(edit rng, 1000.0, 99_000.0),
    drag: if rng.chance(0.8) { 0.0 } else { spread(edit rng, 0.1, 1000.0) },
  }
}

// Two bodies are flung about in a small cave. The rope may be tight from the start.
fn any_cave(edit rng: random.Rng) -> Setup {
  walls = [
    block(-900, -1200, 900, -1100),
    block(-900, 200, 900, 300),
    block(-900, -1200, -800, 300),
    block(800, -1200, 900, 300),
  ]

  Setup {
    ..hanging(any_body(edit rng, 400.0), 800 + rng.below(2) * rng.below(900), any_cord(edit rng)),
    scenery: walls + List.filled_by(8, _ => any_rock(edit rng)),
    winch: if rng.chance(0.2) { anchor(-400.0, 0.0) } else { any_body(edit rng, -400.0) },
  }
}

test "no two bodies gain anything among rocks, on any cord" {
  set_time_limit(120s)
  var rng = random.new(each(2000..3000))
  expect_no_gain(any_cave(edit rng), 500)
}

test "a heavy block that creeps onto a smooth ramp gains no height from it" {
  scenery = [block(-900, -900, 900, -100), polygon([(0, -100), (900, -100), (900, -55)])]
  start = -4.0 + 0.01 * F64(each(0..10))
  load = Body { ..weight(start, 0.0, 1e5), velocity: vec(100.0, 0.0) }
  setup = Setup {
    ..hanging(load, 9000, unbreakable(20_000.0, 0.04)),
    scenery,
    winch: anchor(0.0, 500.0),
  }

  expect_no_gain(setup, 100)
}

test "a small body that grazes a corner in strong gravity gains no height from it" {
  load = weight(F64(each(0..10)), 0.0, 80.0, 10.0)
  spike = polygon([(0, -100), (-900, -100), (-900, -150)])
  setup = Setup {
    ..hanging(load, 9000, unbreakable(20_000.0, 0.04)),
    scenery: [spike],
    winch: anchor(500.0, 0.0),
  }

  expect_no_gain(Setup { ..setup, gravity: gravity * 300.0 }, 20)
}

test "no two bodies gain anything among rocks, in any gravity" {
  set_time_limit(120s)
  var rng = random.new(each(3000..3500))
  pull = heading(tau * rng.float()) * spread(edit rng, 10_000.0, 9.9e6)
  expect_no_gain(Setup { ..any_cave(edit rng), gravity: pull }, 200)
}

// Returns the joules that the bodies would gain by falling from rest for half a millisecond.
fn settling_of(setup: Setup) -> F64 {
  (setup.winch.mass + setup.load.mass) * (setup.gravity * 0.0005).length_squared() / 2.0 / 1e6
}

test "a body that's stopped in strong gravity gains no more than half a millisecond's fall" {
  var rng = random.new(53_039)
  pull = heading(tau * rng.float()) * spread(edit rng, 10_000.0, 9.9e6)
  setup = Setup { ..any_cave(edit rng), gravity: pull }
  expect_no_gain(setup, 200, settling: settling_of(setup))
}

test "no body gains anything from a ramp, however heavy and slow it is" {
  set_time_limit(120s)
  var rng = random.new(each(4000..4300))
  ramp = polygon([(0, -100), (900, -100), (900, rng.between(-95, 200))])
  load = Body {
    ..weight(-17.0 - rng.float(), 0.0, spread(edit rng, 1.0, 1e9)),
    velocity: vec(spread(edit rng, 20.0, 1000.0), 0.0),
  }

  expect_no_gain(
    Setup {
      ..hanging(load, 9000, any_cord(edit rng)),
      scenery: [block(-900, -900, 900, -100), ramp],
      winch: anchor(0.0, 500.0),
    },
    800,
  )
}

test "a body that's turned back by strong gravity and heavy drag gains nothing" {
  load = Body { ..weight(0.0, 0.0), velocity: vec(1000.0, 8900.0), drag: 800.0 }
  setup = hanging(load, 9000, unbreakable(20_000.0, 0.04))
  expect_no_gain(Setup { ..setup, gravity: gravity * 950.0 }, 10)
}

test "a climber who slides to and fro in a smooth bowl of many sides gains nothing" {
  set_time_limit(120s)
  rim = List.filled_by(81, i => (100 * (i - 40), (i - 40).pow(2) / 4 - 100))
  load = weight(F64(each(-3500, -1500, -600)), 0.0, each(80.0, 160.0, 1000.0))
  height = (load.position.x / 100.0).powi(2) / 4.0 + 3.0
  setup =
    hanging(Body { ..load, position: vec(load.position.x, height) }, 9000, unbreakable(1e9, 0.0))
  scenery = [polygon(rim + [(4000, -900), (-4000, -900)])]
  expect_no_gain(Setup { ..setup, scenery, winch: anchor(0.0, 2000.0) }, 10_000)
}

// Plays a scene in which the load keeps letting go, and grabbing the rope again if it can.
fn expect_no_gain_from_grabbing(setup: Setup, edit rng: random.Rng, milliseconds: Int) {
  var game = Rope(setup), watch = Watch(game, setup)
  eagerness = spread(edit rng, 0.01, 1.0)
  for _ in 0..milliseconds {
    if game.parting() is none and rng.chance(eagerness) { game.let_go() }
    if rng.chance(0.7) {
      game.tie_on(game.body(:load)) catch _ {}
    }

    watch.step(edit game)
  }
}

test "nobody gains anything by letting go and grabbing the rope, however often" {
  set_time_limit(120s)
  var rng = random.new(each(5000..5600))
  setup = if rng.chance(0.5) { any_throw(edit rng) } else { any_cave(edit rng) }
  expect_no_gain_from_grabbing(setup, edit rng, 400)
}

// Plays a scene in which the bodies keep being placed. Each brings its own energy, and if that
// leaves the rope with no stretch, what the rope was holding is gone.
fn expect_no_gain_from_placing(setup: Setup, edit rng: random.Rng, milliseconds: Int) {
  var game = Rope(setup), watch = Watch(game, setup)
  eagerness = spread(edit rng, 0.01, 1.0)
  for _ in 0..milliseconds {
    if rng.chance(eagerness) {
      (motion, height) = energies(game, setup, Vec.zero())
      place_somewhere(edit game, setup, edit rng)
      (new_motion, new_height) = energies(game, setup, Vec.zero())
      watch.start += new_motion + new_height - motion - height
      if game.path(:load)[..game.path(:load).size - 1].all(node => node.slack > 0.0) {
        watch.start = new_motion + new_height
      }

      watch.most_motion = max(watch.most_motion, new_motion)
    }

    watch.step(edit game)
  }
}

// It leaves out places where the body would be squeezed, as the rule does.
fn place_somewhere(edit game: Rope, setup: Setup, edit rng: random.Rng) {
  end = End.all[rng.below(2)]
  body = game.body(end)
  position = body.position + heading(tau * rng.float()) * spread(edit rng, 0.01, 1000.0)
  thrown_again = heading(tau * rng.float()) * spread(edit rng, 1.0, 60_000.0)
  velocity = if rng.chance(0.5) { body.velocity } else { thrown_again }
  if Scenery(setup.scenery).contacts(position, body.radius).is_empty() {
    game.place(end, position, velocity) catch _ {}
  }
}

test "nobody gains more than they bring by being placed, however often" {
  set_time_limit(120s)
  var rng = random.new(each(6000..6600))
  setup = if rng.chance(0.5) { any_throw(edit rng) } else { any_cave(edit rng) }
  expect_no_gain_from_placing(setup, edit rng, 400)
}

test "the stretch that a placing takes away doesn't pay for a later jolt" {
  setup = hanging(climber(-4000.0, 0.0), 4000, unbreakable(1e9, 0.0))
  var game = Rope(Setup { ..setup, gravity: Vec.zero(), scenery: [block(5, -3818, 500, -3700)] })
  game.control(:load, :steer(vec(-1000.0, 0.0)))
  _ = game.step(20)
  game.control(:load, :push(Vec.zero()))

  // It's squeezed under the block, which pushes it out against the rope.
  game.place(:load, vec(0.0, -3999.0), vec(1.0, 0.0))
  for _ in 0..20 {
    run(edit game, 1)
    expect energies(game, setup, Vec.zero()).0 <= 0.1
  }
}
