// Closes scenery on the rope and opens it again, through the library's exports.

import math { tau }
import random
import /rope { End, Rope, Setup, SolidState }
import /src/grid { Vec }
import /src/scenery { Drive, Polygon }
import /src/shapes { backward, climber, heading, piton, point, polygon, rounded, slab, spread, vec }
import ./play { origin_of, points_of, run, state_of }
import ./scenes { over_wheel, scene, with_least_rope }

test "a door that has closed on the rope goes back the way that it came" {
  rock = polygon([(-2000, -1000), (2000, -1000), (2000, 0), (0, 400), (-2000, 0)])
  var game = Rope(
    scene(
      [rock, slab(0, 1000, 1000, 2000)],
      piton(-4000.0, -500.0),
      [point(0, 600), point(3000, 600)],
      climber(3000.0, -3000.0),
      9304,
    )
  )

  game.drive(1, Drive { velocity: vec(-1500.0, -900.0) })
  expect game.step(1000) is none and state_of(game, 1).is_held
  shut = origin_of(game, 1)
  expect (shut - vec(-1000.0, -600.0)).length() <= 2.0

  velocity = each(vec(750.0, 450.0), vec(150.0, 90.0))
  game.drive(1, Drive { velocity })
  expect game.step(2000) is none and not state_of(game, 1).is_held
  expect (origin_of(game, 1) - shut - velocity * 2.0).length() <= 2.0
}

// A triangle, and the drive that moves its tip at 1 mm/s. That's by sliding, or about a hinge.
data Tooth { solid: Polygon, creep: Drive }

// It points along an angle, and after 30 mm its tip is within a few of the world's origin.
fn any_tooth(angle: F64, edit rng: random.Rng) -> Tooth {
  way = heading(angle + 1.6 * rng.float() - 0.8)
  aim = way.perpendicular() * (6.0 * rng.float() - 3.0)
  var tip = aim - way * 30.0, origin = point(0, 0), creep = Drive { velocity: way }
  if rng.chance(0.5) {
    arm = spread(edit rng, 200.0, 3000.0) * if rng.chance(0.5) { 1.0 } else { -1.0 }
    origin = rounded(aim + way.perpendicular() * arm)
    tip = origin.place() + (aim - origin.place()).rotate(heading(-30.0 / arm))
    creep = Drive { spin: 1.0 / arm }
  }

  width = 0.1 + 1.2 * rng.float()
  corners = [tip, tip - heading(angle + width) * 600.0, tip - heading(angle - width) * 600.0]
  outline = corners.map(rounded).map(at => (at.x - origin.x, at.y - origin.y))
  Tooth { solid: Polygon { ..polygon(outline), origin }, creep }
}

fn Tooth.at_speed(self, speed: F64) -> Drive {
  Drive { velocity: @creep.velocity * speed, spin: @creep.spin * speed }
}

// Returns how many millimeters its tip has come.
fn Tooth.progress(self, state: SolidState) -> F64 {
  if @creep.spin == 0.0 { state.pose.origin.length() } else { state.pose.angle / @creep.spin }
}

test "a solid that has closed on the rope goes back as soon as it's driven to, at any speed" {
  set_time_limit(120s)
  var rng = random.new(each(0..400))
  angle = tau * rng.float()
  teeth = [any_tooth(angle, edit rng), any_tooth(angle + tau / 2.0, edit rng)]
  end = heading(angle).perpendicular() * 5000.0
  setup = scene(teeth.map(tooth => tooth.solid), piton(end.x, end.y), [], piton(-end.x, -end.y), 0)
  var game = Rope(with_least_rope(setup))

  // One tooth comes up to the rope from each side. The second bites on the first, or grazes it.
  for solid, tooth in teeth {
    game.drive(solid, tooth.at_speed(spread(edit rng, 500.0, 12_000.0)))
    for _ in 0..200 {
      _ = game.step(1)
      if tooth.progress(state_of(game, solid)) > if solid == 0 { 30.0 } else { 60.0 } { break }
    }

    game.drive(solid, Drive {})
  }

  speed = spread(edit rng, 30.0, 12_000.0)
  game.drive(1, teeth[1].at_speed(-speed))
  for _ in 0..500 {
    before = teeth[1].progress(state_of(game, 1))
    if before < speed * 0.001 { break }

    _ = game.step(1)
    expect not state_of(game, 1).is_held
    expect teeth[1].progress(state_of(game, 1)).is_near(before - speed * 0.001, 1e-6)
  }
}

test "a lift that's flush with a cliff is held by the rope, and one that leaves a gap isn't" {
  set_time_limit(120s)
  (side, gap) = (each(1, -1), each(0, 50))
  (cliff, lift) = (slab(0, -5000, 5000 * side, 0), slab(-1000 * side, 1000, -gap * side, 1500))
  var game = Rope(
    scene(
      [each(cliff, backward(cliff)), each(lift, backward(lift))],
      piton(2000.0 * F64(side), 300.0),
      [point(-300 * side, 300)],
      climber(-300.0 * F64(side), -8000.0),
      10_028,
    )
  )

  run(edit game, 10_000)
  game.drive(1, Drive { velocity: vec(0.0, -1000.0) })
  expect game.step(4000) is none and state_of(game, 1).is_held == (gap == 0)
  expect origin_of(game, 1).y.is_near(if gap == 0 { -1000.0 } else { -4000.0 }, 2.0)
}

// Turns, mirrors or slants a scene. These are where a step along its x and its y go.
const frames = [
  ((1, 0), (0, 1)),
  ((-1, 0), (0, 1)),
  ((1, 0), (0, -1)),
  ((0, 1), (1, 0)),
  ((0, -1), (1, 0)),
  ((1, -1), (1, 1)),
  ((-4, 3), (3, 4)),
]

test "a lift takes the rope down a cliff just when there's a gap, however they're turned and listed" {
  set_time_limit(120s)
  var rng = random.new(each(0..300))
  ((xx, xy), (yx, yy)) = frames[rng.below(frames.size)]

  // Either may be as thin as a blade, and so be past the other within a millisecond.
  (depth, height) = (spread(edit rng, 2.0, 500.0), spread(edit rng, 2.0, 500.0))
  gap = [0, 0, 1, 2, 50][rng.below(5)]
  solids = [
    slab(0, -depth.to_int_clamped(), 500, 0),
    slab(-300, 100, -gap, 100 + height.to_int_clamped()),
  ].map(solid => polygon(solid.vertices.map(v => (v.x * xx + v.y * yx, v.x * xy + v.y * yy))))

  var scenery = solids.map(solid => if rng.chance(0.5) { backward(solid) } else { solid })
  lift = rng.below(2)
  if lift == 0 { scenery.reverse() }

  (across, up) = (vec(F64(xx), F64(xy)), vec(F64(yx), F64(yy)))
  (near, far) = (across * 1000.0 + up * 50.0, across * -1000.0 + up * 50.0)
  var game = Rope(scene(scenery, piton(near.x, near.y), [], piton(far.x, far.y), 30_000))
  speed = spread(edit rng, 500.0, 12_000.0)
  game.drive(lift, Drive { velocity: up * -speed })
  milliseconds = (200_000.0 / speed).to_int_clamped()
  expect game.step(u32(milliseconds)) is none and state_of(game, lift).is_held == (gap == 0)

  gone = -origin_of(game, lift).dot(up) / up.length_squared()
  expect if gap == 0 {
    98.0 < gone < 100.0
  } else {
    gone.is_near(speed * F64(milliseconds) / 1000.0, 1e-6)
  }
}

test "jaws that close on the rope from both sides leave it a gap, and can still slide" {
  (half_gap, speed) = (each(5..15), each(50.0, 100.0, 350.0))
  jaws = [slab(-300, half_gap, 200, 200), slab(-200, -200, 300, -half_gap)]
  var game = Rope(scene(jaws, piton(-3000.0, 0.0), [], piton(3000.0, 0.0), 9000))
  game.drive(0, Drive { velocity: vec(0.0, -speed) })
  game.drive(1, Drive { velocity: vec(0.0, speed) })
  expect game.step(400) is none and state_of(game, 0).is_held and state_of(game, 1).is_held

  (upper, lower) = (origin_of(game, 0).y + F64(half_gap), origin_of(game, 1).y - F64(half_gap))
  expect upper - lower < 1.1 and upper.round() > lower.round()

  game.drive(0, Drive { velocity: vec(2000.0, 0.0) })
  expect game.step(100) is none and origin_of(game, 0).x.is_near(200.0, 1e-6)
}

test "a wheel that lifts the rope to a ceiling leaves it a gap, and comes down again" {
  set_time_limit(120s)
  var game = Rope(over_wheel([slab(-200, 1000, 200, 1500)]))
  run(edit game, 20_000)
  game.drive(0, Drive { velocity: vec(0.0, 500.0) })
  run(edit game, 2000)
  risen = origin_of(game, 0).y
  expect state_of(game, 0).is_held and 498.9 <= risen <= 499.0

  game.drive(0, Drive { velocity: vec(0.0, -100.0) })
  run(edit game, 1000)
  expect not state_of(game, 0).is_held and origin_of(game, 0).y.is_near(risen - 100.0, 1e-6)
}

test "either loose piece holds a door" {
  scenery = [slab(-3000, -1000, 3000, 0), slab(-200, 500, 200, 1500)]
  setup = scene(scenery, piton(-2000.0, 300.0), [], piton(2000.0, 300.0), 8000)
  var game = Rope(Setup { ..setup, gravity: Vec.zero() })
  (mark, end, from, to) = each((24_000, End.load, -1000, 2000), (29_000, End.winch, -2000, 1500))
  game.cut(mark)
  game.drive(1, Drive { velocity: vec(0.0, -1000.0) })
  run(edit game, 2000)
  expect state_of(game, 1).is_held and origin_of(game, 1).y.is_near(-499.0, 0.1)
  expect points_of(game, end) == [point(from, 300), point(-200, 1), point(200, 1), point(to, 300)]
}
