// Checks textbook laws through the library's exports, with numbers drawn from across their ranges.

import math { tau }
import random
import /rope { End, Rope, Setup }
import /src/body { Body }
import /src/cord { Cord }
import /src/grid { Vec }
import /src/scenery { Drive, Polygon }
import /src/shapes { anchor, any_way, block, heading, point, polygon, spread, vec, weight }
import /src/winch { WinchCommand }
import ./play { length_of, total_wear }
import ./scenes { hanging, with_least_rope }

// It settles quickly, and never parts.
fn calm_cord(stiffness: F64) -> Cord {
  Cord { stiffness, damping: 0.1, strength: 1e12, toughness: 1e12 }
}

fn on_one_meter(load: Body, cord: Cord) -> Setup {
  Setup { ..hanging(load, 1000, cord), length: 9000 }
}

test "a hanging body puts its whole weight on the rope, whatever its mass and its drag" {
  var rng = random.new(each(0..30))
  mass = spread(edit rng, 0.001, 50_000.0)
  load = Body { ..weight(0.0, -1000.0, mass), drag: spread(edit rng, 0.01, 1000.0) }
  newtons = mass * 9.81
  var game = Rope(on_one_meter(load, calm_cord(2000.0 * newtons)))
  _ = game.step(3000)
  expect (game.path(:load)[0].tension / newtons).is_near(1.0, 1e-6)
}

// A vast V, whose point is at its origin.
fn trough(edit rng: random.Rng) -> Polygon {
  (left, right) = (rng.between(0, 3_000_000), rng.between(0, 3_000_000))
  corners = [(-1_000_000, left), (0, 0), (1_000_000, right), (0, -1000)]
  Polygon { ..polygon(corners), friction: if rng.chance(0.3) { 0.0 } else { rng.float() } }
}

test "a rope's tension is what its stretch says, however its load is held, pushed or steered" {
  set_time_limit(120s)
  var rng = random.new(each(0..40))
  cord = Cord { ..calm_cord(spread(edit rng, 1000.0, 1e6)), damping: 0.0 }
  setup = Setup {
    ..on_one_meter(weight(0.0, 400.0, spread(edit rng, 0.001, 100.0)), cord),
    scenery: [trough(edit rng)],
    winch: anchor(0.0, 1200.0),
  }

  var game = Rope(setup)
  for _ in 0..8 {
    game.drive(0, Drive { velocity: any_way(edit rng, 200.0) })
    game.control(:winch, :steer(any_way(edit rng, 500.0)))
    down = any_way(edit rng, 0.7) + vec(0.0, -1.0)
    game.control(
      :load,
      if rng.chance(0.3) {
        :steer(down * 2000.0)
      } else {
        :push(down * spread(edit rng, 1.0, 3000.0))
      },
    )

    for _ in 0..200 {
      _ = game.step(1)

      // The tension is for the end of the coming millisecond, and so are the velocities.
      (winch, load) = (game.body(:winch), game.body(:load))
      reach = load.position - winch.position
      growth = (load.velocity - winch.velocity).dot(reach.normalize_or_zero()) * 0.001
      stretch = max(reach.length() + growth - 1000.0, 0.0)

      // The two knots stretch like another 200 mm of rope.
      expect stretch.is_near(1200.0 * game.path(:load)[0].tension / cord.stiffness, 1e-6)
    }
  }
}

test "however far it's stretched, no more rope slides over an edge than its load moves" {
  set_time_limit(120s)
  var rng = random.new(each(0..30))
  damping = if rng.chance(0.5) { 0.0 } else { spread(edit rng, 1e-4, 0.1) }
  cord = Cord { ..calm_cord(784.8 / spread(edit rng, 0.01, 30.0)), damping }
  edge = polygon([(500, 0), (300, -100), (400, -200)])
  var game = Rope(Setup {
    ..on_one_meter(weight(500.0, -500.0), cord),
    scenery: [Polygon { ..edge, friction: if rng.chance(0.5) { 0.0 } else { rng.float() } }],
    route: [point(800, 300)],
  })

  var slid = 0.0, moved = 0.0
  for _ in 0..3000 {
    mark = game.path(:load)[1].mark
    _ = game.step(1)
    slid += (game.path(:load)[1].mark - mark).abs()
    moved += game.body(:load).velocity.length() * 0.001
    expect slid <= moved
  }
}

test "a smooth peg only adds to the tension by lengthening the rope, wherever it catches it" {
  var rng = random.new(each(0..20))
  length = 1000.0 * (1.0 + spread(edit rng, 0.1, 10.0))
  from_end = spread(edit rng, 15.0, length / 2.0)
  x = (if rng.chance(0.5) { from_end } else { length - from_end }).to_int_clamped()
  var game = Rope(Setup {
    ..on_one_meter(
      Body { ..anchor(1000.0, 0.0), radius: 10.0 },
      Cord { ..calm_cord(1200.0), damping: 0.0 },
    ),
    scenery: [block(x - 2, -40, x + 2, -20)],
    winch: Body { ..anchor(0.0, 0.0), radius: 10.0 },
  })

  game.control(:load, :steer(vec(length - 1000.0, 0.0)))
  _ = game.step(1000)
  game.control(:load, :steer(Vec.zero()))
  game.drive(0, Drive { velocity: vec(0.0, 100.0) })
  for _ in 0..500 {
    _ = game.step(1)

    // This cord takes a newton for each millimeter. The path is rounded to the grid.
    expect game.path(:load)[0].tension.is_near(length_of(game) - 1000.0, 1.0)
  }

  expect game.path(:load).size > 2
}

// Hauls a rope over some rough, sharp scenery, while all of it drifts at one velocity. Returns the
// tensions at the two ends, and the total wear.
fn haul_over(outlines: [List<(Int, Int)>], drift: Vec) -> (F64, F64, F64) {
  var scenery = outlines.map(outline => Polygon { ..polygon(outline), friction: 0.5 })
  for edit solid in scenery {
    for edit vertex in solid.vertices { vertex.sharpness = 1.0 }
  }

  var game = Rope(Setup {
    ..on_one_meter(anchor(3000.0, -2000.0), Cord { ..calm_cord(20_000.0), toughness: 2000.0 }),
    scenery,
    paid_out: 7500,
    winch: anchor(-3000.0, -2000.0),
    route: [point(-900, 500), point(900, 500)],
  })

  for solid in 0..scenery.size { game.drive(solid, Drive { velocity: drift }) }
  for end in End.all { game.control(end, :steer(drift)) }
  game.run_winch(WinchCommand { speed: -1000.0, max_pull: 1e6 })
  _ = game.step(1000)
  path = game.path(:load)
  (path[0].tension, path[path.size - 2].tension, total_wear(game))
}

test "friction and wear are the same however a solid is cut up, and wherever the scene drifts" {
  set_time_limit(120s)
  var rng = random.new(each(0..20))
  outline = [(-400, -900), (-300, -100), (0, 0), (300, -100), (400, -900)]
  hub = (rng.between(-200, 200), rng.between(-800, -200))
  var slices = List.filled_by(5, i => [hub, outline[i], outline[(i + 1) % 5]].map(at => at))
  rng.shuffle(edit slices)

  whole = haul_over([outline], Vec.zero())
  sliced = haul_over(slices, any_way(edit rng, spread(edit rng, 100.0, 5000.0)))
  for ratio in [sliced.0 / whole.0, sliced.1 / whole.1, sliced.2 / whole.2] {
    expect ratio.is_near(1.0, 1e-6)
  }
}

test "the least rope that a setup accepts starts with no tension, and with under 1 mm to spare" {
  var rng = random.new(each(0..40))
  place = vec(2000.0, -1000.0) + any_way(edit rng, 900.0)
  setup = with_least_rope(Setup {
    ..on_one_meter(anchor(place.x, place.y), calm_cord(1e9)),
    scenery: [block(500, -100, 600, rng.between(-50, 400))],
    paid_out: 0,
    route: [point(500, 900), point(1000, 900)],
  })

  var game = Rope(setup)
  _ = game.step(1)
  path = game.path(:load)
  expect path.all(point => point.tension == 0.0) and path.sum(point => point.slack) < 1.0
}

// A slab whose face is `distance` from the origin, in the given direction.
fn jaw(direction: Vec, distance: F64, friction: F64) -> Polygon {
  corners = [(1.0, -2.0), (2.0, -2.0), (2.0, 2.0), (1.0, 2.0)].map(((x, y)) => {
    corner = (vec(x, y) * distance).rotate(direction)
    (corner.x.to_int_clamped(), corner.y.to_int_clamped())
  })

  Polygon { ..polygon(corners), friction }
}

test "a solid that has closed on a body can always go back the way that it came" {
  set_time_limit(120s)
  var rng = random.new(each(0..40))
  (radius, turn) = (spread(edit rng, 10.0, 300.0), rng.float())
  directions = List.filled_by(3, i => heading(tau * (turn + F64(i) / 3.0 + rng.float() / 12.0)))

  var game = Rope(Setup {
    ..on_one_meter(weight(0.0, 0.0, 80.0, radius), calm_cord(20_000.0)),
    scenery: directions.map(direction => jaw(direction, 1.2 * radius, rng.float())),
    winch: weight(0.0, 0.0, 1.0, 10.0),
  })

  game.drive(0, Drive { velocity: directions[0] * -spread(edit rng, 5.0, 50.0) * radius })
  _ = game.step(300)
  expect game.solid(0)?.is_held == true

  game.drive(0, Drive { velocity: directions[0] * spread(edit rng, 10.0, 1000.0) })
  for _ in 0..50 {
    _ = game.step(1)
    expect game.solid(0)?.is_held == false
  }
}

test "a squeezed body slides past the seams and ends of smooth walls without being slowed" {
  var rng = random.new(each(0..20))
  radius = spread(edit rng, 50.0, 300.0)
  half_width = (radius * (0.93 + 0.07 * rng.float())).to_int_clamped()
  var scenery = List<Polygon>()
  for (left, right) in [(-900, -half_width), (half_width, 900)] {
    var top = 0
    for _ in 0..rng.between(1, 6) {
      bottom = top - rng.between(10, 400)
      scenery.push(block(left, bottom, right, top))
      top = bottom
    }
  }

  load = Body { ..weight(0.0, -5.0, 80.0, radius), velocity: vec(0.0, -1000.0) }
  var game = Rope(Setup {
    ..on_one_meter(load, calm_cord(20_000.0)),
    scenery,
    paid_out: 9000,
    winch: anchor(0.0, 500.0),
  })

  _ = game.step(800)
  expect game.body(:load).velocity.y.is_near(-1000.0 - 9810.0 * 0.8, 0.001)
}
