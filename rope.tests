import math { pi }
import ./src/scenery { Vertex }
import ./src/shapes {
  anchor, block, laps, nylon, piton, point, polygon, steel, stiffest, vec, weight,
}
import ./src/wear { spot_length }
import ./tests/play { corners_of, length_of, origin_of, run, state_of, total_wear }
import ./tests/scenes { hanging }

// Two weights that hang straight down from the sides of a beam, so the rope turns half a circle.
fn over_beam(left_mass: F64, right_mass: F64, friction: F64) -> Setup {
  Setup {
    ..hanging(weight(500.0, -5000.0, right_mass), 11_000, nylon, [
      block(-500, -100, 500, 0, friction),
    ]),
    winch: weight(-500.0, -5000.0, left_mass),
    route: [point(-900, 500), point(900, 500)],
  }
}

test "a setup that can't be built is refused, with the reason" {
  load = weight(0.0, -3000.0)
  expect Rope(hanging(load, 30_001)) fails :more_paid_out_than_length
  expect Rope(hanging(load, 2999)) fails :too_short(3000)
  expect Rope(hanging(load, 3000, nylon, [polygon([])])) fails :bad_polygon(:too_few_vertices(0))
  expect Rope(hanging(load, 3000, nylon, [block(-999, -999, 999, 999)])) fails :no_room(:winch)
  expect Rope(hanging(load, 3000, nylon, [block(50, -4000, 99, -999)])) fails :no_room(:load)
  expect Rope(hanging(weight(F64.nan(), 0.0), 3000)) fails :no_room(:load)
  expect Rope(hanging(load, 3000, nylon, [block(-99, -999, 99, -900)])) fails :route_blocked(0)
}

test "a slack rope lets a body fall freely, and then holds its weight by stretching" {
  var rope = Rope(hanging(weight(0.0, -1000.0), 4000))
  run(edit rope, 500)
  expect rope.body(:load).velocity.y.is_near(-4905.0, 0.001)
  expect rope.path(:load)[0].tension == 0.0 and rope.path(:load)[0].slack.is_near(1776.0, 2.0)

  run(edit rope, 12_000)
  expect rope.path(:load)[0].tension.is_near(784.8, 0.1)
  expect rope.body(:load).position.y.is_near(-4000.0 - 4200.0 * 784.8 / 20_000.0, 0.1)
}

test "a pendulum keeps the time that its length says, and keeps swinging" {
  var rope = Rope(hanging(weight(100.0, -3998.7498), 4000, steel))
  period = 2.0 * pi * (4000.0 / 9810.0).sqrt()
  run(edit rope, u32((period * 2250.0).to_int_clamped()))
  expect rope.body(:load).position.x.abs() < 0.5
  expect rope.body(:load).velocity.x.is_near(-100.0 * 2.0 * pi / period, 0.5)
}

test "a swing catches on a ledge, climbs as high as it began, and comes free on the backswing" {
  ledge = polygon([(0, -2500), (-900, -2400), (-900, -2500)])
  var rope = Rope(hanging(weight(2400.0, -3200.0), 4000, steel, [ledge]))
  while rope.body(:load).velocity.x <= 0.0 { run(edit rope, 1) }
  expect corners_of(rope) == [CornerId { solid: 0, vertex: 0 }]
  expect rope.body(:load).position.y.is_near(-3200.0, 10.0)

  while rope.body(:load).position.x < 1.0 {
    expect corners_of(rope).size == 1 or rope.body(:load).position.x > -1.0
    run(edit rope, 1)
  }

  expect corners_of(rope) == []
}

test "over a smooth beam, the heavier body takes rope from the lighter as Atwood found" {
  var rope = Rope(over_beam(30.0, 50.0, 0.0))
  run(edit rope, 1500)
  (left, right) = (rope.body(:winch), rope.body(:load))
  expect (50.0 * -right.velocity.y + 30.0 * left.velocity.y).is_near(20.0 * 9810.0 * 1.5, 10.0)
  expect (right.position.y + left.position.y).is_near(-10_000.0 - 11_200.0 * 367.9 / 20_000.0, 10.0)
}

test "a rough beam holds a body by the capstan equation, and not a heavier one" {
  grip = (0.3 * pi).exp()
  var held = Rope(over_beam(20.0, 20.0 * grip * 0.95, 0.3))
  run(edit held, 5000)
  expect held.body(:load).velocity.length() < 1.0

  var sliding = Rope(over_beam(20.0, 20.0 * grip * 1.05, 0.3))
  run(edit sliding, 5000)
  path = sliding.path(:load)
  expect sliding.body(:load).velocity.y < -1000.0
  expect (path[path.size - 2].tension / path[0].tension).is_near(grip, 0.01)
}

test "a body can be steered, and let go again" {
  var rope = Rope(hanging(weight(0.0, -3000.0), 4000))
  rope.control(:load, :steer(vec(1000.0, 2000.0)))
  run(edit rope, 1000)
  expect (rope.body(:load).position - vec(1000.0, -1000.0)).length() < 1e-6
  rope.control(:load, :push(vec(-800.0, 784.8)))
  run(edit rope, 100)
  expect (rope.body(:load).velocity - vec(0.0, 2000.0)).length() < 1e-6
}

test "the fastest small body can't pass through the thinnest wall" {
  bullet = Body { ..weight(0.0, -1000.0, 1.0, 10.0), velocity: vec(100_000.0, 0.0) }
  var rope = Rope(hanging(bullet, 9000, nylon, [block(each(500, 537), -5000, 539, 5000)]))
  run(edit rope, 50)
  expect rope.body(:load).position.x < 530.0
}

test "the winch lifts a body smoothly at the speed that it's given" {
  var rope = Rope(hanging(weight(0.0, -4000.0), 4000))
  rope.run_winch(WinchCommand { speed: -125.0, max_pull: 5000.0 })
  run(edit rope, 8000)
  expect rope.lengths() == Lengths { on_winch: 27_000, paid_out: 3000, cut_off: 0 }
  for _ in 0..100 {
    run(edit rope, 1)
    expect rope.path(:load)[0].tension.is_near(784.8, 1.0)
  }
}

test "the winch stops at both ends of the rope" {
  var rope = Rope(hanging(weight(0.0, -4000.0, 1.0), 4000))
  rope.run_winch(WinchCommand { speed: 7777.7, max_pull: 0.0 })
  run(edit rope, 4000)
  expect rope.lengths() == Lengths { on_winch: 0, paid_out: 30_000, cut_off: 0 }
  rope.run_winch(WinchCommand { speed: -7777.7, max_pull: 500.0 })
  run(edit rope, 8000)
  expect rope.lengths() == Lengths { on_winch: 30_000, paid_out: 0, cut_off: 0 }
}

test "the winch stalls at its limit, and its brake holds more than it can lift" {
  var rope = Rope(hanging(anchor(0.0, -300.0), 1000))
  rope.run_winch(WinchCommand { speed: each(-500.0, -20_000.0), max_pull: 1500.0 })
  for _ in 0..3000 {
    run(edit rope, 1)
    expect rope.path(:load)[0].tension <= 1500.001
  }

  expect rope.path(:load)[0].tension.is_near(1500.0, 0.1)

  var heavy = Rope(hanging(weight(0.0, -4000.0), 4000))
  run(edit heavy, 5000)
  heavy.run_winch(WinchCommand { speed: -1000.0, max_pull: 500.0 })
  run(edit heavy, 1000)
  expect heavy.lengths().paid_out == 4000
}

test "a climber can carry the winch, and haul up to an anchor" {
  var rope = Rope(Setup { ..hanging(anchor(0.0, 4000.0), 4000), winch: weight(0.0, 0.0) })
  rope.run_winch(WinchCommand { speed: -1000.0, max_pull: 2000.0 })
  run(edit rope, 3000)
  expect rope.body(:winch).position.y.is_near(2950.0, 50.0)
}

test "a drive is refused for a solid that doesn't exist, or whose rim would be too fast" {
  var rope = Rope(hanging(weight(0.0, -900.0), 900, nylon, [block(1000, 0, 5000, 100)]))
  expect rope.drive(each(-1, 1), Drive {}) fails :no_such_solid
  expect rope.drive(0, Drive { spin: 51.0 }) fails :too_fast
  run(edit rope, 10)
  expect state_of(rope, 0).pose == Pose { origin: vec(3000.0, 50.0), angle: 0.0 }
}

test "a ram pushes the rope aside and lifts the body, and lets it down as it draws back" {
  ram = polygon([(-100, -2000), (-3000, -1900), (-3000, -2000)])
  var rope = Rope(hanging(Body { ..weight(0.0, -4000.0), drag: 4.0 }, 4000, steel, [ram]))
  rope.drive(0, Drive { velocity: vec(400.0, 0.0) })
  run(edit rope, 4000)
  rope.drive(0, Drive {})
  run(edit rope, 5000)
  expect (rope.body(:load).position - vec(1500.0, -3500.0)).length() < 1.0

  rope.drive(0, Drive { velocity: vec(-400.0, 0.0) })
  run(edit rope, 14_000)
  expect corners_of(rope) == [] and (rope.body(:load).position - vec(0.0, -4000.0)).length() < 1.0
}

test "a turning drum drags a rope by friction alone" {
  (friction, is_dragged) = each((0.0, false), (0.8, true))
  corners = List.filled_by(24, i => {
    angle = F64(i) * pi / 12.0
    ((500.0 * angle.cos()).to_int_clamped(), (500.0 * angle.sin()).to_int_clamped())
  })

  var rope = Rope(Setup {
    ..over_beam(20.0, 20.0, 0.0),
    scenery: [Polygon { ..polygon(corners), friction }],
    route: [point(-900, 900), point(900, 900)],
    paid_out: 11_570,
  })

  rope.drive(0, Drive { spin: 1.0 })
  run(edit rope, 4000)
  expect rope.body(:load).velocity.y.is_near(if is_dragged { 500.0 } else { 0.0 }, 20.0)
}

test "a lift carries a body up and along" {
  var rope = Rope(hanging(weight(0.0, -3000.0), 9000, nylon, [block(-900, -3300, 900, -3100, 0.8)]))
  velocity = vec(500.0, each(-1000.0, 1000.0))
  rope.drive(0, Drive { velocity })
  run(edit rope, 2000)
  expect (rope.body(:load).velocity - velocity).length() < 0.001
  expect (rope.body(:load).position.y - origin_of(rope, 0).y).is_near(200.0, 0.01)
}

test "a door is held rather than close on the rope or a body, and other solids go on" {
  (door_x, gap) = each((1000, 0.0), (2000, 190.0))
  floor = block(-900, -900, 3000, -100)
  door = block(door_x - 200, 500, door_x + 200, 2500)
  var rope = Rope(hanging(weight(2000.0, 0.0), 3000, nylon, [floor, door, block(0, 900, 50, 950)]))
  rope.drive(1, Drive { velocity: vec(0.0, -1000.0) })
  rope.drive(2, Drive { velocity: vec(-100.0, 0.0) })
  run(edit rope, 1000)
  expect state_of(rope, 1).is_held and not state_of(rope, 2).is_held
  expect (origin_of(rope, 1).y - 1000.0).is_near(-100.0 + gap, 1.5)
  expect origin_of(rope, 2).x.is_near(-75.0, 1e-6)

  rope.drive(1, Drive { velocity: vec(0.0, 1000.0) })
  run(edit rope, 500)
  expect not state_of(rope, 1).is_held and corners_of(rope) == []
}

test "bodies and solids stop at the edge of the world" {
  edge = F64(grid.extent)
  var rope = Rope(Setup {
    ..hanging(weight(0.0, 500.0 - edge), 900, nylon, [
      block(500, 100 - grid.extent, 900, 300 - grid.extent),
    ]),
    winch: weight(0.0, 900.0 - edge),
  })

  rope.drive(0, Drive { velocity: vec(0.0, -1000.0) })
  run(edit rope, 2000)
  expect state_of(rope, 0).is_held and rope.body(:load).position.y.is_near(-edge, 1.0)
}

// The rope runs level from the anchor, and turns straight down over an edge 2 m away.
fn over_edge(sharpness: F64, cord: Cord = nylon) -> Setup {
  lip = Vertex { x: 2000, y: 0, sharpness }
  edge = Polygon { vertices: [lip, Vertex { x: 1000, y: -200 }, Vertex { x: 1500, y: -400 }] }

  Setup { ..hanging(weight(2000.0, -3000.0), 5000, cord, [edge]), route: [point(2500, 500)] }
}

test "hauling over an edge wears just the rope that passed, by sharpness, pressure and distance" {
  sharpness = each(0.5, 2.0)
  var rope = Rope(over_edge(sharpness, steel))
  rope.run_winch(WinchCommand { speed: -500.0, max_pull: 1000.0 })
  run(edit rope, 2500)
  spots = rope.worn_spots()
  expect spots.all(spot => 27_000 - spot_length <= spot.mark < 28_250)
  for mark in 27_500..28_000 by spot_length {
    wear = spots.first_where(spot => spot.mark == mark)?.wear else 0.0
    expect wear.is_near(sharpness * 784.8 * 2.0.sqrt() * 0.05 / 2000.0, 1e-4)
  }
}

test "a smooth edge, a slack rope and a rope at rest do no harm" {
  haul = WinchCommand { speed: -500.0, max_pull: 1000.0 }
  var smooth = Rope(over_edge(0.0))
  var slack = Rope(Setup { ..over_edge(1.0), load: anchor(2000.0, -3000.0), paid_out: 6100 })
  smooth.run_winch(haul)
  slack.run_winch(haul)
  run(edit smooth, 2000)
  run(edit slack, 2000)
  expect smooth.worn_spots() == [] and slack.worn_spots() == []

  var resting = Rope(over_edge(1.0))
  run(edit resting, 20_000)
  settled = total_wear(resting)
  run(edit resting, 20_000)
  expect settled > 0.0 and total_wear(resting).is_near(settled, 1e-6)
}

test "an unworn rope holds up to its strength, and then parts in the middle, once" {
  var rope = Rope(hanging(anchor(0.0, -4000.0), 4000, Cord { ..nylon, strength: 2000.0 }))
  rope.run_winch(WinchCommand { speed: -100.0, max_pull: 1990.0 })
  run(edit rope, 9000)
  rope.run_winch(WinchCommand { speed: -100.0, max_pull: 2100.0 })
  parting = rope.step(1000) else panic("it should part")
  expect 9000 < parting.millisecond < 9100 and 2000.0 < parting.rupture.tension < 2030.0
  expect parting.rupture.wear == 0.0 and parting.rupture.position.y.is_near(-2000.0, 1.0)
  expect rope.step(1000) is none and rope.parting() == parting
}

test "swinging saws through the rope at the edge, and each body keeps its piece" {
  var rope =
    Rope(Setup { ..over_edge(4.0), load: weight(3800.0, -2400.0), route: [point(2500, 500)] })
  while rope.step(1) is none { expect rope.millisecond < 30_000 }
  rupture = rope.parting()?.rupture else panic("it has parted")
  expect rope.millisecond > 2000 and rupture.wear > 0.8
  expect rupture.tension > 20_000.0 * (1.0 - rupture.wear)
  expect (rupture.position - vec(2000.0, 0.0)).length() < 150.0

  lengths = rope.lengths()
  expect lengths
    == Lengths { on_winch: 25_000, paid_out: rupture.mark - 25_000, cut_off: 30_000 - rupture.mark }

  // The load falls freely, and its piece streams out behind it.
  speed = rope.body(:load).velocity.y
  run(edit rope, 5000)
  expect rope.body(:load).velocity.y.is_near(speed - 5.0 * 9810.0, 0.001)
  expect length_of(rope, :load).is_near(F64(lengths.cut_off), 5.0)
  expect length_of(rope, :winch) < F64(lengths.paid_out) + 5.0

  rope.run_winch(WinchCommand { speed: -1000.0 })
  run(edit rope, 3000)
  expect rope.lengths() == Lengths { ..lengths, on_winch: rupture.mark, paid_out: 0 }
  expect length_of(rope, :winch) < 5.0
}

test "a worn spot parts under a later load, away from the edge that wore it" {
  var rope = Rope(over_edge(2.0))
  run(edit rope, 5000)
  worst = rope.worn_spots().max_by(spot => spot.wear) else panic("the bounce should wear it")
  rope.drive(0, Drive { velocity: vec(-1500.0, -1500.0) })
  rope.control(:load, :steer(vec(0.0, 1000.0)))
  run(edit rope, 2000)
  rope.control(:load, :steer(vec(500.0, 0.0)))
  rupture = rope.step(30_000)?.rupture else panic("it should part")
  expect rupture.mark == worst.mark + spot_length / 2
  expect rupture.tension.is_near(20_000.0 * (1.0 - rupture.wear), 10.0)
    and rupture.tension < 19_000.0
}

test "a loose end follows its body over a beam, and doesn't hold it" {
  var rope = Rope(Setup { ..over_beam(80.0, 80.0, 0.5), cord: Cord { ..nylon, strength: 500.0 } })
  rope.control(:winch, :steer(Vec.zero()))
  expect rope.step(2000) is not none
  for _ in 0..300 {
    run(edit rope, 10)
    expect length_of(rope, :load) < F64(rope.lengths().cut_off) + 35.0
  }

  expect corners_of(rope) == [] and rope.path(:load).all(point => point.tension == 0.0)
}

test "a rope that lies along hundreds of flush tiles only rubs where it turns" {
  tiles = List.filled_by(200, i => block(10 * i - 1000, -100, 10 * i - 990, 0, 0.3))
  var rope = Rope(Setup {
    ..hanging(weight(1000.0, -5000.0), 12_000, nylon, tiles),
    winch: anchor(-1000.0, -5000.0),
    route: [point(-1500, 500), point(1500, 500)],
  })

  run(edit rope, 300)
  path = rope.path(:load)
  expect (path[path.size - 2].tension / path[0].tension).is_near((0.3 * pi).exp(), 0.01)
}

test "a winch stalls when its load reaches a lip, and a push takes the load over" {
  ledge = block(-3000, -2000, 2000, -150, 0.3)
  var rope = Rope(Setup {
    ..hanging(weight(2100.0, -1500.0), 3400, nylon, [ledge]),
    route: [point(2500, 500)],
  })

  rope.run_winch(WinchCommand { speed: -1000.0, max_pull: 1500.0 })
  run(edit rope, 3000)

  // It's against the wall, where the rope has come to pull it more inward than upward.
  load = rope.body(:load)
  expect load.position.x.is_near(2100.0, 0.01) and -250.0 < load.position.y < -150.0
  expect rope.path(:load)[0].tension >= 1499.9

  rope.control(:load, :push(vec(0.0, 1500.0)))
  run(edit rope, 300)
  rope.control(:load, :push(Vec.zero()))
  run(edit rope, 3000)
  expect rope.body(:load).position.x < 1000.0
}

test "a body that falls into a narrow crack rests there, and can be hauled out" {
  walls = [
    polygon([(0, -5000), (-300, -1000), (-900, -5000)]),
    polygon([(0, -5000), (300, -1000), (900, -5000)]),
  ]
  var rope = Rope(hanging(weight(each(0.0, 70.0), -500.0), 5000, nylon, walls))
  run(edit rope, 3000)
  expect rope.body(:load).position.y.is_near(-3660.0, 150.0)
    and rope.body(:load).velocity.length() < 0.01
  rope.run_winch(WinchCommand { speed: -1000.0, max_pull: 2000.0 })
  run(edit rope, 4500)
  expect rope.body(:load).position.y > -1000.0
}

// The rope goes straight up one beam, level across to another, and straight down that one.
fn over_two_beams(left: Polygon, right: Polygon, left_mass: F64, right_mass: F64) -> Setup {
  Setup { ..over_beam(left_mass, right_mass, 0.0), scenery: [left, right] }
}

fn left_beam(friction: F64, sharpness: F64) -> Polygon {
  tip = Vertex { x: -500, y: 0, sharpness }
  Polygon { vertices: [tip, Vertex { x: -400, y: -200 }, Vertex { x: -300, y: -100 }], friction }
}

fn right_beam(friction: F64, sharpness: F64) -> Polygon {
  left = left_beam(friction, sharpness)
  Polygon { ..left, vertices: left.vertices.map(vertex => Vertex { ..vertex, x: -vertex.x }) }
}

test "each bend grips by the friction of its own solid" {
  (left, right) = each((0.0, 0.5), (0.5, 0.0), (0.2, 0.4))
  var rope = Rope(over_two_beams(left_beam(left, 0.0), right_beam(right, 0.0), 20.0, 80.0))
  run(edit rope, 800)
  tensions = rope.path(:load).map(point => point.tension)
  expect corners_of(rope) == [CornerId { solid: 0, vertex: 0 }, CornerId { solid: 1, vertex: 0 }]
  expect (tensions[1] / tensions[0]).is_near((left * pi / 2.0).exp(), 1e-6)
  expect (tensions[2] / tensions[1]).is_near((right * pi / 2.0).exp(), 1e-6)
}

fn Rope.wear_at(self, mark: Int) -> F64 {
  @worn_spots().first_where(spot => spot.mark == mark)?.wear else 0.0
}

test "each bend saws by the sharpness of its own corner" {
  (left, right) = each((0.0, 2.0), (2.0, 0.0), (0.5, 1.5))
  var rope = Rope(Setup {
    ..over_two_beams(left_beam(0.0, left), right_beam(0.0, right), 80.0, 80.0),
    winch: anchor(-500.0, -5000.0),
    cord: steel,
  })

  // The corners start at the marks 24,000 and 25,000, and less than a meter passes over each.
  rope.run_winch(WinchCommand { speed: -500.0, max_pull: 1000.0 })
  run(edit rope, 1500)
  per_sharpness = 784.8 * 2.0.sqrt() * 0.05 / 2000.0
  expect rope.wear_at(24_400).is_near(left * per_sharpness, 1e-4)
  expect rope.wear_at(25_400).is_near(right * per_sharpness, 1e-4)
}

test "at a parting, a piece stays on the bends that it still reaches" {
  // Friction leaves the most tension on the side that's pulled, so it parts there.
  (pulled, far) = each((End.winch, End.load), (End.load, End.winch))
  beams = over_two_beams(left_beam(0.5, 0.0), right_beam(0.5, 0.0), 80.0, 80.0)
  var rope = Rope(Setup { ..beams, cord: Cord { ..nylon, strength: 500.0 } })
  rope.control(pulled, :steer(vec(0.0, -100.0)))
  rope.control(far, :steer(Vec.zero()))
  expect rope.step(5000) is not none

  lengths = rope.lengths()
  expect rope.path(pulled).size == 2
  expect rope.path(far).filter_map(point => point.corner?.solid) == [0, 1]
  expect length_of(rope, :winch).is_near(F64(lengths.paid_out), 1.0)
  expect length_of(rope, :load).is_near(F64(lengths.cut_off), 1.0)
}

test "a body that's steered in the setup has that velocity from the start" {
  var rope = Rope(hanging(Body { ..weight(0.0, -900.0), control: :steer(vec(1000.0, 0.0)) }, 4000))
  expect rope.body(:load).velocity == vec(1000.0, 0.0)
  run(edit rope, 1)
  expect rope.body(:load).position == vec(1.0, -900.0)
}

test "the fastest thin wall sweeps the smallest body along, and doesn't pass through it" {
  start = each(-300, -337, -371)
  wall = block(start - 2, -5000, start, -900)
  var rope = Rope(hanging(weight(0.0, -1000.0, 1.0, 10.0), 9000, nylon, [wall]))
  rope.drive(0, Drive { velocity: vec(each(100_000.0, 4900.0), 0.0) })
  while origin_of(rope, 0).x < 500.0 {
    run(edit rope, 1)
    expect not state_of(rope, 0).is_held
    expect rope.body(:load).position.x - origin_of(rope, 0).x > 10.99
  }
}

test "a solid pushes a large body aside at either end, however small the other is" {
  (end, x) = each((End.winch, 0.0), (End.load, 5000.0))
  large = Body { ..anchor(x, 0.0), radius: 900.0 }
  var setup = hanging(anchor(5000.0, 0.0), 9000, nylon, [block(-200, -1100, 5200, -1000)])
  if end is :winch { setup.winch = large } else { setup.load = large }

  var rope = Rope(setup)
  rope.drive(0, Drive { velocity: vec(0.0, 1000.0) })
  run(edit rope, 300)
  expect rope.body(end).position.y.is_near(200.0, 1.01)
}

test "drag only slows a heavier body, and never lets a lighter one lift it" {
  var setup = over_beam(72.0, 80.0, 0.0)
  setup.load.drag = 200.0
  var rope = Rope(setup)
  run(edit rope, 20_000)
  expect rope.body(:load).velocity.y.is_near(-9810.0 * 8.0 / 80.0 / 200.0, 0.01)
}

// A hook that sits over a slot between two rocks, with a climber hanging from it through the slot.
fn hook_over_slot(mass: F64) -> Setup {
  rocks = [block(-500, -300, -20, -98, 0.5), block(20, -300, 500, -98, 0.5)]
  Setup { ..hanging(weight(0.0, 0.0, mass), 4000, nylon, rocks), winch: weight(0.0, -4000.0) }
}

test "a light hook that's caught in the rocks holds a climber as an anchor would" {
  var setup = hook_over_slot(each(0.001, 0.1, 80.0))
  climber = each(End.all)
  if climber is :load { swap(edit setup.winch, edit setup.load) }
  var rope = Rope(setup)
  run(edit rope, 12_000)
  expect rope.body(climber).position.y.is_near(-4000.0 - 4200.0 * 784.8 / 20_000.0, 0.1)
}

test "a body that's steered into a wall doesn't strain a rope that just reaches it" {
  cable = Cord { ..steel, strength: 20_000.0 }
  var rope = Rope(hanging(anchor(4000.0, 0.0), 4000, cable, [block(4100, -500, 4500, 500)]))
  rope.control(:load, :steer(vec(3000.0, 0.0)))
  run(edit rope, 100)
  expect rope.path(:load)[0].tension == 0.0
}

test "the rope bears the whole of a push, however light the body is" {
  var rope = Rope(hanging(weight(0.0, -4000.0, 0.001), 4000))
  rope.control(:load, :push(vec(0.0, -2000.0)))
  run(edit rope, 2000)
  expect rope.path(:load)[0].tension.is_near(2000.00981, 1e-4)
}

test "a bungee cord that's stretched to three times its length comes to rest on an edge unharmed" {
  bungee = Cord { ..nylon, stiffness: 400.0, damping: 0.0 }
  var setup = over_edge(0.1, bungee)
  setup.load.drag = 3.0
  var rope = Rope(setup)
  run(edit rope, 30_000)
  expect rope.worn_spots().all(spot => spot.wear < 0.01)
}

test "a bungee cord whose far end has wound itself around a rock gives no height for free" {
  smooth = [(12, -286), (61, -224), (7, -173), (-31, -254), (-64, -305), (-42, -337), (74, -359)]
  rough = [(67, -367), (6, -351), (-20, -310), (-27, -357), (-105, -414), (-10, -382), (19, -400)]
  rocks = [
    Polygon { ..polygon(smooth), friction: 0.05 },
    Polygon { ..polygon(rough), friction: 2.0 },
  ]
  bungee = Cord { ..nylon, stiffness: 3800.0, damping: 0.0 }
  var rope = Rope(Setup {
    ..hanging(weight(245.0, -9.0, 6.0, 10.0), 647, bungee, rocks),
    winch: weight(-401.0, 0.0, 340.0, 10.0),
  })

  for _ in 0..3000 {
    run(edit rope, 1)
    jumper = rope.body(:winch)
    expect jumper.position.y + jumper.velocity.length_squared() / 2.0 / 9810.0 < 10.0
  }
}

test "a peak that's made of two polygons still grips and saws the rope while it sinks" {
  var halves = [
    polygon([(0, 0), (-500, -900), (0, -900)]),
    polygon([(0, 0), (0, -900), (500, -900)]),
  ]
  for edit half in halves { (half.friction, half.vertices[0].sharpness) = (0.8, 1.0) }
  var rope = Rope(Setup {
    ..hanging(anchor(3000.0, -1000.0), 6400, nylon, halves),
    winch: anchor(-3000.0, -1000.0),
    route: [point(0, 500)],
  })

  down = vec(0.0, -900.0)
  for half in 0..2 { rope.drive(half, Drive { velocity: down }) }
  for end in End.all { rope.control(end, :steer(down)) }
  rope.run_winch(WinchCommand { speed: -200.0, max_pull: 5000.0 })
  run(edit rope, 3000)

  path = rope.path(:load)
  grip = (0.8 * 2.0 * 1.0.atan2(3.0)).exp()
  expect (path[0].tension / path[path.size - 2].tension).is_near(grip, 0.01)
  expect total_wear(rope) > 0.07
}

test "the length that a setup is told to pay out is enough to reach its load" {
  cable = Cord { ..steel, strength: 20_000.0 }
  load = anchor(4000.9, 0.0)
  expect Rope(hanging(load, 4000, cable)) fails :too_short(4001)
  var rope = Rope(hanging(load, 4001, cable))
  run(edit rope, 10)
  expect Rope(hanging(anchor(4000.000000001, 0.0), 4000, cable)) succeeds
}

fn chimney(half_width: Int) -> Setup {
  walls = [block(-500, -4000, -half_width, -2000), block(half_width, -4000, 500, -2000)]
  hanging(weight(0.0, -3000.0), 9000, nylon, walls)
}

test "a body that's squeezed in a chimney can slide down it" {
  var rope = Rope(chimney(each(91, 94, 96)))
  run(edit rope, 1000)
  expect rope.body(:load).position.y < -7000.0
}

test "a wall that's squeezing a body can be drawn back" {
  var rope = Rope(chimney(each(90, 94, 96)))
  rope.control(:load, :steer(Vec.zero()))
  rope.drive(1, Drive { velocity: vec(100.0, 0.0) })
  run(edit rope, 1000)
  expect origin_of(rope, 1).x > 390.0
}

test "a door that's held still says so after it's given its drive again" {
  scenery = [block(-900, -900, 3000, -100), block(800, 500, 1200, 2500)]
  var rope = Rope(hanging(weight(2000.0, 0.0), 3000, nylon, scenery))
  closing = Drive { velocity: vec(0.0, -1000.0) }
  rope.drive(1, closing)
  run(edit rope, 1000)
  rope.drive(1, closing)
  expect state_of(rope, 1).is_held

  rope.drive(1, Drive {})
  run(edit rope, 1)
  expect not state_of(rope, 1).is_held
}

test "a solid that's stopped for only a part of a millisecond says that it was held" {
  // The small body is squeezed against the floor by the lid, until it's steered off the end.
  scenery = [block(-900, -1100, 0, -1010), block(-900, -991, 900, -900)]
  var rope = Rope(Setup {
    ..hanging(weight(-10.0, -1000.0, 1.0, 10.0), 9000, nylon, scenery),
    winch: anchor(500.0, -1500.0),
    route: [point(100, -1000)],
  })

  rope.control(:load, :steer(vec(50_000.0, 0.0)))
  rope.drive(1, Drive { velocity: vec(0.0, -5000.0) })
  run(edit rope, 1)
  expect origin_of(rope, 1).y > -949.9 and state_of(rope, 1).is_held
}

test "a body is already falling freely in the millisecond when its rope parts" {
  var rope = Rope(hanging(weight(0.0, -4000.0), 4000, Cord { ..nylon, strength: 500.0 }))
  var speed = 0.0
  while rope.step(1) is none { speed = rope.body(:load).velocity.y }
  expect rope.body(:load).velocity.y.is_near(speed - 9.81, 1e-9)
}

test "a piece that springs back onto a long, flat rock lies along it" {
  cord = Cord { ..nylon, strength: 10_000.0 }
  var rope = Rope(Setup {
    ..hanging(anchor(6000.0, -1.0), 12_001, cord, [block(-5000, -500, 5000, 0)]),
    winch: anchor(-6000.0, -1.0),
    route: [point(0, 500)],
  })

  rope.run_winch(WinchCommand { speed: -1000.0, max_pull: 20_000.0 })
  while rope.step(1) is none { expect rope.millisecond < 9000 }
  expect length_of(rope, :load).is_near(F64(rope.lengths().cut_off), 20.0)
}

// Returns how much longer the path is than the rope that's paid out.
fn Rope.stretch(self) -> F64 {
  @pieces[0].spans(@scenery).sum(span => span.length - span.rope)
}

// Stretches the rope without any work, as a jolt can.
fn Rope.jolt(edit self, millimeters: F64) {
  edit path = @pieces[0].path
  path[path.size - 1].mark -= millimeters
  @line[@line.size - 1].mark -= millimeters
}

test "a stiff cable swings as freely as a pendulum, however often it catches on a ledge" {
  ledge = polygon([(0, -2500), (-900, -2400), (-900, -2500)])
  var rope = Rope(hanging(weight(2400.0, -3200.0, each(0.1, 80.0), 50.0), 4000, stiffest, [ledge]))
  run(edit rope, 20_000)
  load = rope.body(:load)
  halfway = load.position + load.velocity * 0.0005
  expect (halfway.y + load.velocity.length_squared() / 2.0 / 9810.0).is_near(-3200.0, 0.1)
  expect rope.stretch() < 0.01
}

test "a stretch that nothing paid for lifts nobody, until a later loss of energy pays for it" {
  // What it loses in this fall is too long ago to count.
  var rope = Rope(hanging(Body { ..weight(0.0, -3000.0), drag: 2.0 }, 4000, stiffest))
  run(edit rope, 1000)
  rope.jolt(5.0)
  for _ in 0..1000 {
    run(edit rope, 1)
    expect rope.body(:load).position.y < -3999.95 and rope.path(:load)[0].tension < 2500.0
  }

  // It's pushed aside, and swings until the air has stopped it.
  rope.control(:load, :push(vec(200.0, 0.0)))
  run(edit rope, 1000)
  rope.control(:load, :push(Vec.zero()))
  run(edit rope, 15_000)
  expect rope.stretch().is_near(4195.0 * 784.8 / 1e9, 1e-6)
}

test "what a rope gave is gone once it has been slack" {
  var rope = Rope(hanging(anchor(0.0, -4000.0), 4000, Cord { ..stiffest, strength: 20_000.0 }))
  rope.jolt(5.0)
  run(edit rope, 100)
  rope.control(:load, :steer(vec(0.0, 1000.0)))
  run(edit rope, 6)
  rope.control(:load, :steer(vec(0.0, -10.0)))
  while rope.step(1) is none { expect rope.body(:load).position.y > -3995.1 }
}

test "a light hook that rattles in a smooth notch doesn't let its climber sink" {
  set_time_limit(120s)
  (left, right) = each((150, 150), (600, 600), (100, 1500))
  rocks = [
    polygon([(-10, -100), (-900, left), (-900, -200)]),
    polygon([(10, -100), (900, right), (900, -200)]),
  ]

  // The rattling is chaotic, so it's tried from starts that are a micrometer apart.
  mass = each(0.01, 0.1, 1.0)
  deepest = List.filled_by(9, i => {
    var rope = Rope(Setup {
      ..hanging(weight(3.0 + 0.001 * F64(i), 110.0, mass), 4000, stiffest, rocks),
      winch: weight(0.0, -3889.0),
    })

    var most = 0.0
    for _ in 0..3000 {
      run(edit rope, 1)
      most = max(most, rope.stretch())
    }

    most
  })

  // Only the two lightest hooks in the lopsided notch ever let the rope give more.
  if left != right and mass < 1.0 {
    expect deepest.sorted_by(most => most)[4] < 50.0 and deepest.all(most => most < 150.0)
  } else {
    expect deepest.all(most => most < 50.0)
  }
}

test "a hook that's squeezed out from under a closing jaw drags its climber along" {
  scenery = [block(-9000, -900, 9000, -100), polygon([(-60, -15), (840, 285), (-60, 285)])]
  var rope = Rope(Setup {
    ..hanging(weight(0.0, -50.0, 0.1, 50.0), 4000, stiffest, scenery),
    winch: weight(-4000.0, -50.0, 80.0, 50.0),
  })

  rope.drive(1, Drive { velocity: vec(0.0, -300.0) })
  for _ in 0..100 {
    run(edit rope, 1)
    expect rope.stretch() < 5.0
  }

  expect rope.body(:winch).velocity.x > 800.0
}

test "a piece doesn't jump back to a corner that the rope was only brushing" {
  rock = polygon([(1328, -1791), (1028, -1791), (1028, -2091)])
  cord = Cord { ..nylon, stiffness: 2e6, strength: 3000.0 }
  var rope = Rope(Setup {
    ..hanging(piton(4200.0, -5600.0), 7000, cord, [rock]),
    gravity: Vec.zero(),
    winch: piton(0.0, 0.0),
  })

  rope.drive(0, Drive { velocity: vec(0.0, 1000.0) })
  run(edit rope, 20)
  rope.drive(0, Drive {})
  rope.run_winch(WinchCommand { speed: -100.0, max_pull: 5000.0 })
  while rope.step(1) is none { expect rope.millisecond < 100 and corners_of(rope) == [] }

  path = rope.path(:winch)
  expect rope.lengths().paid_out == 3498 and path.sum(point => point.slack) < 20.0
  expect (path[path.size - 1].at.place() - vec(2099.0, -2798.0)).length() < 20.0
}

test "what a jammed span gave neither tightens it later nor lets the climber creep down" {
  // The rope goes up to a rough post, twice around it, and down to an anchor.
  var rope = Rope(Setup {
    ..hanging(anchor(50.0, -300.0), 2250, stiffest, [block(-50, -50, 50, 50, 1.0)]),
    winch: Body { ..weight(-650.0, -750.0), drag: 3.0 },
    route: laps(),
  })

  run(edit rope, 10)
  rope.jolt(5.0)
  run(edit rope, 1)
  jolted = rope.tensions.max() else 0.0
  for _ in 0..6000 {
    run(edit rope, 1)
    expect rope.tensions.all(tension => tension < jolted + 5000.0)
  }

  stretch = rope.stretch()
  run(edit rope, 2000)
  expect stretch < 5.1 and rope.stretch() < stretch + 0.001
}

test "what a rope held before it was let go pays for no later jolt" {
  var rope = Rope(hanging(anchor(0.0, -4000.0), 4000, stiffest))
  rope.run_winch(WinchCommand { speed: -1000.0, max_pull: 1e6 })
  run(edit rope, 100)
  rope.run_winch(WinchCommand {})
  rope.let_go()
  rope.tie_on(weight(0.0, -4000.0))
  rope.jolt(1.0)
  run(edit rope, 10)
  expect rope.body(:load).velocity.y < 20.0
}

test "tying on again and again doesn't let small jolts add up to a kick" {
  bungee = Cord { ..nylon, damping: 0.0 }
  var rope = Rope(Setup { ..hanging(weight(0.0, -4000.0), 4000, bungee), gravity: Vec.zero() })
  for _ in 0..30 {
    rope.let_go()
    rope.tie_on(rope.body(:load))
    jolt = rope.path(:load)[0].slack + 1.9
    rope.jolt(jolt)
    run(edit rope, 200)
    rope.jolt(-jolt)
  }

  // That's 0.1 J.
  expect rope.body(:load).velocity.length() < 50.0
}
