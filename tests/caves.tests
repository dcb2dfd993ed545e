// Plays random caves through the library's exports, and checks the rules in NOTES.md from outside.

import math { tau }
import random
import /rope { CornerId, End, Rope, Setup }
import /src/body { Body }
import /src/grid { Vec }
import /src/judge { Spot }
import /src/piece { Cord }
import /src/scenery { Drive, Polygon, Vertex }
import /src/shapes { anchor, block, gravity, point, vec, weight }
import /src/winch { WinchCommand }

// A lumpy rock, which may be concave, but always has its origin well inside it.
fn rock(edit rng: random.Rng, x: Int, y: Int) -> Polygon {
  count = rng.between(4, 8)
  vertices = List.filled_by(count, i => {
    (angle, radius) = (tau * F64(i) / F64(count), F64(rng.between(200, 600)))
    Vertex {
      x: (radius * angle.cos()).to_int_clamped(),
      y: (radius * angle.sin()).to_int_clamped(),
      sharpness: rng.float() * 3.0,
    }
  })

  Polygon { origin: point(x, y), vertices, friction: rng.float() }
}

// A walled room of rocks and flush tiles, with both bodies in the open air above them.
fn cave(edit rng: random.Rng) -> Setup {
  var scenery =
    List.filled_by(10, _ => rock(edit rng, rng.between(-3000, 3000), rng.between(-4500, -900)))
  for i in -4..4 {
    scenery.push(block(1000 * i, -6000, 1000 * i + 1000, -5000, 0.4))
  }

  scenery.extend([block(-5000, -6000, -4000, 3000), block(4000, -6000, 5000, 3000)])
  Setup {
    scenery,
    gravity,
    cord: Cord { stiffness: 20_000.0, damping: 0.04, strength: 20_000.0, toughness: 2000.0 },
    length: 20_000,
    paid_out: rng.between(3500, 7000),
    winch: if rng.chance(0.5) { anchor(-500.0, 0.0) } else { weight(-500.0, 0.0, 40.0) },
    load: weight(F64(rng.between(0, 3000)), 0.0, 80.0, F64(rng.between(10, 250))),
  }
}

fn any_way(edit rng: random.Rng, size: F64) -> Vec {
  vec(2.0 * rng.float() - 1.0, 2.0 * rng.float() - 1.0) * size
}

fn give_a_command(edit game: Rope, edit rng: random.Rng) {
  match rng.below(4) {
    0 => game.run_winch(WinchCommand { speed: F64(rng.between(-3000, 3000)), max_pull: 3000.0 })
    1 => game.control(:load, :push(any_way(edit rng, 2500.0)))
    else => {
      pace = if rng.chance(0.1) { 20_000.0 } else { 1200.0 }
      game.drive(rng.below(10), Drive {
        velocity: any_way(edit rng, pace),
        spin: F64(rng.between(-4, 4)),
      })
    }
  }
}

fn spot(place: Vec) -> Spot {
  Spot { x: place.x.round().to_int_clamped(), y: place.y.round().to_int_clamped() }
}

// Returns a solid's origin and its corners, worked out from its pose as a game would.
fn placed(game: Rope, setup: Setup, solid: Size) -> (Spot, List<Spot>) {
  pose = game.solid(solid)?.pose else panic("it's in the setup")
  turn = vec(pose.angle.cos(), pose.angle.sin())
  corners =
    setup.scenery[solid].vertices.map(v => pose.origin + vec(F64(v.x), F64(v.y)).rotate(turn))
  (spot(pose.origin), corners.map(spot))
}

fn spots_of(game: Rope, end: End) -> List<Spot> { game.path(end).map(p => spot(p.at.place())) }

fn turns(game: Rope, setup: Setup) -> List<F64> {
  path = spots_of(game, :load)
  List.filled_by(
    setup.scenery.size,
    solid => judge.turns_around(path, placed(game, setup, solid).0),
  )
}

// No worn spot is bearing more than it can, and if the rope has parted, it had to.
fn expect_fair_strength(game: Rope, strength: F64) {
  (path, spots) = (game.path(:load), game.worn_spots())
  for i in 1..path.size {
    for worn in spots.filter(worn => path[i - 1].mark <= F64(worn.mark) <= path[i].mark) {
      expect path[i - 1].tension <= strength * (1.0 - worn.wear)
    }
  }

  rupture = game.parting()?.rupture else return
  expect rupture.tension > strength * (1.0 - rupture.wear)
  expect rupture.wear == 0.0
    or spots.any(worn => worn.wear == rupture.wear and 0 <= rupture.mark - worn.mark <= 50)
}

fn expect_sound(game: Rope, setup: Setup) {
  lengths = game.lengths()
  expect lengths.on_winch + lengths.paid_out + lengths.cut_off == setup.length

  // The marks along the paths have to agree with the count.
  (near, far) = (game.path(:winch), game.path(:load))
  expect near[0].mark.floor() == F64(lengths.on_winch)
  expect near[near.size - 1].mark == F64(lengths.on_winch + lengths.paid_out)
  expect far[far.size - 1].mark == F64(setup.length)
  if game.parting() is not none { expect far[0].mark == F64(setup.length - lengths.cut_off) }

  expect_fair_strength(game, setup.cord.strength)
  for end in End.all {
    path = game.path(end)
    expect path.map(p => p.mark).is_sorted()
    expect path.all(p => 0.0 <= p.tension <= setup.cord.strength)
    body = game.body(end)
    for solid in 0..setup.scenery.size {
      outline = placed(game, setup, solid).1
      expect not judge.passes_through(spots_of(game, end), outline)

      // Rounding both the body and the corners to the grid can cost 1.42 mm.
      expect judge.distance_to(outline, spot(body.position)) >= 0.9 * body.radius - 1.42
    }
  }
}

test "in a cave of moving rocks, no rope is lost, enters a solid or gets past one" {
  set_time_limit(120s)
  var rng = random.new(each(0..12))
  setup = cave(edit rng)
  var game = Rope(setup), before = turns(game, setup)
  for frame in 0..1500 {
    if frame % 40 == 0 { give_a_command(edit game, edit rng) }
    _ = game.step(4)
    if frame % 5 == 0 { expect_sound(game, setup) }
    if game.parting() is not none { continue }

    after = turns(game, setup)
    for solid, count in after { expect (count - before[solid]).abs() < 0.4 }
    before = after
  }
}

// Returns the bodies' energy of motion and height, in joules. A body's velocity is the one for the
// coming millisecond, so it goes with the position halfway through that.
fn energy(game: Rope) -> F64 {
  End.all.sum(end => {
    body = game.body(end)
    halfway = body.position + body.velocity * 0.0005
    body.mass * (body.velocity.length_squared() / 2.0 - gravity.dot(halfway)) / 1e6
  })
}

test "when nothing is driven, the bodies never have more energy than they began with" {
  set_time_limit(120s)
  var rng = random.new(each(100..112))
  var game = Rope(cave(edit rng))
  start = energy(game)
  for _ in 0..500 {
    _ = game.step(10)
    expect energy(game) <= start + 0.1
  }
}

test "the frame rate makes no difference" {
  var rng = random.new(each(200..203))
  var slow = Rope(cave(edit rng))
  var fast = copy slow
  for _ in 0..20 {
    var twin = copy rng
    give_a_command(edit slow, edit rng)
    give_a_command(edit fast, edit twin)
    _ = slow.step(100)
    for milliseconds in [0, 1, 16, 17, 33, 33] { _ = fast.step(u32(milliseconds)) }
  }

  expect slow.path(:load) == fast.path(:load) and slow.body(:load) == fast.body(:load)
  expect slow.parting() == fast.parting() and slow.worn_spots() == fast.worn_spots()
}

fn either(edit rng: random.Rng, low: F64, usual: F64, high: F64) -> F64 {
  [low, usual, high][rng.below(3)]
}

test "the rules hold with every number at either end of its range" {
  set_time_limit(120s)
  var rng = random.new(each(300..340))
  var setup = cave(edit rng)
  setup.gravity = vec(0.0, -either(edit rng, 0.0, 9810.0, 1e7))
  setup.cord = Cord {
    stiffness: either(edit rng, 1.0, 20_000.0, 1e9),
    damping: either(edit rng, 0.0, 0.04, 10.0),
    strength: either(edit rng, 1.0, 1e12, 1e12),
    toughness: either(edit rng, 1e-6, 1e12, 1e12),
  }

  for edit solid in setup.scenery { solid.friction = either(edit rng, 0.0, 0.5, 10.0) }
  setup.winch.mass = either(edit rng, 0.001, 80.0, 1e9)
  setup.load.mass = either(edit rng, 0.001, 80.0, 1e9)
  setup.load.drag = either(edit rng, 0.0, 0.0, 1000.0)
  if rng.chance(0.2) {
    (setup.load.position, setup.paid_out) = (setup.winch.position, 0)
    if rng.chance(0.5) { setup.length = 0 }
  }

  var game = Rope(setup)
  for _ in 0..10 {
    speed = either(edit rng, -100_000.0, 0.0, 100_000.0)
    game.run_winch(WinchCommand { speed, max_pull: either(edit rng, 0.0, 3000.0, 1e9) })
    game.control(:load, :push(any_way(edit rng, either(edit rng, 0.0, 1000.0, 7e8))))
    game.drive(rng.below(10), Drive {
      velocity: any_way(edit rng, 25_000.0),
      spin: either(edit rng, -100.0, 0.0, 100.0),
    })

    _ = game.step(20)
    expect_sound(game, setup)
  }
}

fn corners_of(game: Rope, end: End) -> List<CornerId> { game.path(end).filter_map(p => p.corner) }

fn length_of(game: Rope, end: End) -> F64 {
  path = game.path(end)
  var length = 0.0
  for i in 1..path.size {
    length += (path[i].at.place() - path[i - 1].at.place()).length()
  }

  length
}

test "at a parting, each piece lies where the rope did, for as far as it reaches" {
  set_time_limit(120s)
  var rng = random.new(each(400..412))
  var setup = cave(edit rng)
  setup.cord.strength = 60_000.0
  var game = Rope(setup)

  // The bodies fall among the rocks, and then stay there while the winch snaps the rope.
  game.control(:winch, :push(Vec.zero()))
  expect game.step(3000) is none
  for end in End.all { game.control(end, :steer(Vec.zero())) }
  game.run_winch(WinchCommand { speed: -5000.0, max_pull: 1e6 })
  _ = game.step(1)
  whole = corners_of(game, :load)
  for _ in 0..2000 {
    if game.step(1) is not none { break }
  }

  expect game.parting() is not none

  (lengths, near, far) = (game.lengths(), corners_of(game, :winch), corners_of(game, :load))
  expect near == whole.first_items(near.size) and far == whole.last_items(far.size)
  expect length_of(game, :winch).is_near(F64(lengths.paid_out), 20.0)
  expect length_of(game, :load).is_near(F64(lengths.cut_off), 20.0)
  expect_sound(game, setup)
}

test "a solid says that it's held just when it hasn't gone as far as it was driven" {
  set_time_limit(120s)
  var rng = random.new(each(500..512))
  var setup = cave(edit rng)
  setup.load.radius = 10.0
  var game = Rope(setup)
  _ = game.step(1500)
  for _ in 0..6 {
    // The rocks close in on the load.
    starts = List.filled_by(10, solid => origin_of(game, solid))
    velocities = starts.map(start => (game.body(:load).position - start) * F64(rng.between(1, 8)))
    for solid, velocity in velocities { game.drive(solid, Drive { velocity }) }
    for _ in 0..100 {
      before = List.filled_by(10, solid => origin_of(game, solid))
      _ = game.step(1)
      for solid, velocity in velocities {
        game.drive(solid, Drive { velocity })
        missed = (before[solid] + velocity * 0.001 - origin_of(game, solid)).length()
        expect game.solid(solid)?.is_held == (missed > 1e-6)
      }
    }
  }
}

fn origin_of(game: Rope, solid: Size) -> Vec {
  game.solid(solid)?.pose.origin else panic("it's in the setup")
}
