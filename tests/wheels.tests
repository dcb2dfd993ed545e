// Hangs two bodies over scenery that turns or drifts, through the library's exports.

import random
import /rope { End, Rope, Setup }
import /src/body { Body }
import /src/cord { Cord }
import /src/scenery { Drive, Polygon }
import /src/shapes { anchor, climber, gravity, nylon, point, polygon, rim, spread, vec, weight }
import ./play { most_tension, run }
import ./scenes { with_least_rope }

// The bodies have come to rest on either side of some scenery that's 1 m wide. The load is 80 kg.
fn hung_over(scenery: [Polygon], stiffness: F64, winch_mass: F64, paid_out: Int = 21_572) -> Rope {
  var game = Rope(Setup {
    scenery,
    gravity,
    cord: Cord { ..nylon, stiffness },
    length: 30_000,
    paid_out,
    winch: weight(-500.0, -10_000.0, winch_mass, 200.0),
    load: climber(500.0, -10_000.0),
    route: [point(-1000, 0), point(-1000, 1000), point(1000, 1000), point(1000, 0)],
  })

  run(edit game, 20_000)
  game
}

fn wheel(count: Size, friction: F64) -> Polygon {
  Polygon { ..polygon(rim(500.0, count)), friction }
}

test "a cable goes on hanging over a round wheel that turns, and bears just its bodies" {
  set_time_limit(120s)
  friction = each(0.0, 0.4)
  var game = hung_over([wheel(128, friction)], 1e8, 80.0)
  hung = End.all.map(end => game.body(end).position)
  game.drive(0, Drive { spin: 0.2 })
  for _ in 0..30_000 {
    expect game.step(1) is none and most_tension(game) <= 1600.0
    if friction > 0.0 { continue }
    for i, end in End.all { expect (game.body(end).position - hung[i]).length() <= 10.0 }
  }
}

test "a rough wheel lifts a load with its rim" {
  set_time_limit(120s)
  var game = hung_over([wheel(256, 0.4)], each(20_000.0, 1e6), 40.0)
  start = game.body(:load).position.y
  game.drive(0, Drive { spin: 0.2 })
  run(edit game, 30_000)
  expect (game.body(:load).position.y - start).is_near(3000.0, 30.0)
}

test "a beam lifts a load, though its two halves have different origins" {
  halves = [
    Polygon { ..polygon([(-300, 100), (-300, -400), (700, 100)]), origin: point(-200, -100) },
    Polygon { ..polygon([(-700, -100), (300, -100), (300, 400)]), origin: point(200, -400) },
  ]

  var game =
    hung_over(halves.map(half => Polygon { ..half, friction: 0.4 }), 20_000.0, 40.0, 21_000)
  start = game.body(:load).position.y
  for half in 0..2 { game.drive(half, Drive { velocity: vec(0.0, 50.0) }) }
  run(edit game, 60_000)
  expect (game.body(:load).position.y - start).is_near(3000.0, 1.0)
}

// A wheel with anything from 48 corners to one every 4 mm. It may be cut into slices, or be two
// wheels on one axle.
fn any_wheel(edit rng: random.Rng, radius: F64) -> List<Polygon> {
  count = spread(edit rng, 48.0, min(1.5 * radius, 400.0)).to_int_clamped()
  corners = rim(radius, count)
  match rng.below(4) {
    0 => List.filled_by(4, i => {
      slice = (corners + corners)[i * count / 4..(i + 1) * count / 4 + 1] + [(0, 0)]
      polygon(slice)
    })
    1 => [polygon(corners), polygon(rim(radius, count - rng.between(1, 9)))]
    2 => [polygon(corners.reversed())]
    else => [polygon(corners)]
  }
}

test "any wheel carries a rope with its rim if it's rough, and leaves it hanging if it's smooth" {
  set_time_limit(120s)
  var rng = random.new(each(0..24))
  (radius, is_rough) = (spread(edit rng, 60.0, 900.0), rng.chance(0.7))
  axle = point(rng.between(-90_000, 90_000), rng.between(-90_000, 90_000))
  friction = if is_rough { 0.4 + rng.float() } else { 0.0 }
  hanging = End.all.map(end => {
    at = axle.place() + vec(if end is :winch { -radius } else { radius }, -3000.0)
    Body { ..weight(at.x, at.y, if is_rough and end is :winch { 50.0 } else { 80.0 }), drag: 8.0 }
  })

  setup = with_least_rope(Setup {
    scenery: any_wheel(edit rng, radius).map(part => Polygon { ..part, origin: axle, friction }),
    gravity,
    cord: Cord { ..nylon, stiffness: spread(edit rng, 50_000.0, 1e9) },
    length: 30_000,
    paid_out: 0,
    winch: hanging[0],
    load: hanging[1],
    route: [point(axle.x - 1500, axle.y + 1500), point(axle.x + 1500, axle.y + 1500)],
  })

  var game = Rope(setup)
  run(edit game, 1200)

  // The wheel gathers speed gently, so nothing jerks the rope, and it may be lifted as it turns.
  rising = End.all[rng.below(2)]
  (pace, lift) = (spread(edit rng, 30.0, 300.0), rng.float() * F64(rng.below(2)) * 50.0)
  start = game.body(rising).position.y
  var expected = 0.0
  for millisecond in 0..1000 {
    share = min(F64(millisecond) / 600.0, 1.0)
    spin = share * pace / radius * if rising is :load { 1.0 } else { -1.0 }
    for part in 0..setup.scenery.size {
      game.drive(part, Drive { velocity: vec(0.0, share * lift), spin })
    }

    expected += share * (lift + if is_rough { pace } else { 0.0 }) * 0.001
    expect game.step(1) is none and most_tension(game) <= 1600.0
  }

  // Drag adds a little to the stretch, and the corners are only within 0.71 mm of the circle.
  give = 1.0 + 0.015 * expected + 80.0 * 8.0 * (pace + lift) * 3.5 / setup.cord.stiffness
  expect (game.body(rising).position.y - start).is_near(expected, give)
}

test "a smooth wheel never jerks a cable, however suddenly it starts, turns back or stops" {
  set_time_limit(120s)
  var rng = random.new(each(0..4))
  var game = hung_over([wheel(128, 0.0)], spread(edit rng, 1e7, 1e9), 80.0)
  for _ in 0..20 {
    game.drive(0, Drive { spin: spread(edit rng, 0.1, 10.0) * F64(rng.between(-1, 1)) })
    for _ in 0..rng.between(1, 40) {
      expect game.step(1) is none and most_tension(game).is_near(784.8, 80.0)
    }
  }
}

test "a cable that swings on and off the corners of a still wheel is never jolted" {
  set_time_limit(120s)
  var rng = random.new(each(0..12))
  setup = with_least_rope(Setup {
    scenery: [wheel(spread(edit rng, 8.0, 200.0).to_int_clamped(), rng.float() * 0.5)],
    gravity,
    cord: Cord { ..nylon, stiffness: spread(edit rng, 1e7, 1e9) },
    length: 30_000,
    paid_out: 0,
    winch: anchor(-500.0, -3000.0),
    load: weight(1200.0 + 100.0 * rng.float(), -1200.0),
    route: [point(-1000, 1000), point(1000, 1000)],
  })

  var game = Rope(setup)
  run(edit game, 300)

  // It swings by about 30 degrees, so it bears between 0.8 and 1.5 times its weight.
  for _ in 0..2500 {
    expect game.step(1) is none and 600.0 < most_tension(game) < 1200.0
  }
}

test "two wheels on one axle don't strain a cable where their corners are a millimeter apart" {
  var game = Rope(Setup {
    scenery: [62, 55].map(count => Polygon { ..polygon(rim(133.2, count)), friction: 1.1 }),
    gravity,
    cord: Cord { ..nylon, stiffness: 2.5e7 },
    length: 30_000,
    paid_out: 6419,
    winch: weight(-133.2, -3000.0, 50.0),
    load: weight(133.2, -3000.0),
    route: [point(-1500, 1500), point(1500, 1500)],
  })

  run(edit game, 500)
  for millisecond in 0..1000 {
    for solid in 0..2 { game.drive(solid, Drive { spin: 0.0014 * F64(millisecond) }) }
    expect game.step(1) is none and most_tension(game) <= 1600.0
  }
}
