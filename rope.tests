import math { pi }
import ./src/shapes { anchor, block, gravity, point, polygon, vec, weight }

const nylon = Cord { stiffness: 20_000.0, damping: 0.04 }
const steel = Cord { ..nylon, stiffness: 1e8 }

fn hanging(load: Body, paid_out: Length, cord: Cord = nylon, scenery: [Polygon] = []) -> Setup {
  Setup { scenery, gravity, cord, length: 30_000, paid_out, winch: anchor(0.0, 0.0), load }
}

// Two weights that hang straight down from the sides of a beam, so the rope turns half a circle.
fn over_beam(left_mass: F64, right_mass: F64, friction: F64) -> Setup {
  Setup {
    ..hanging(weight(500.0, -5000.0, right_mass), 11_000, nylon, [
      block(-500, -100, 500, 0, friction),
    ]),
    winch: weight(-500.0, -5000.0, left_mass),
    route: [point(-900, 500), point(900, 500)],
  }
}

fn Rope.bends(self) -> List<CornerId> { @path(:load).filter_map(point => point.corner) }

test "a setup that can't be built is refused, with the reason" {
  load = weight(0.0, -3000.0)
  expect Rope(hanging(load, 30_001)) fails :more_paid_out_than_length
  expect Rope(hanging(load, 2999)) fails :too_short(3000)
  expect Rope(hanging(load, 3000, nylon, [polygon([])])) fails :bad_polygon(:too_few_vertices(0))
  expect Rope(hanging(load, 3000, nylon, [block(-999, -999, 999, 999)])) fails :no_room(:winch)
  expect Rope(hanging(load, 3000, nylon, [block(50, -4000, 99, -999)])) fails :no_room(:load)
  expect Rope(hanging(weight(F64.nan(), 0.0), 3000)) fails :no_room(:load)
  expect Rope(hanging(load, 3000, nylon, [block(-99, -999, 99, -900)])) fails :route_blocked(0)
}

test "a slack rope lets a body fall freely, and then holds its weight by stretching" {
  var rope = Rope(hanging(weight(0.0, -1000.0), 4000))
  rope.step(500)
  expect rope.body(:load).velocity.y.is_near(-4905.0, 0.001)
  expect rope.path(:load)[0].tension == 0.0 and rope.path(:load)[0].slack.is_near(1776.0, 2.0)

  rope.step(12_000)
  expect rope.path(:load)[0].tension.is_near(784.8, 0.1)
  expect rope.body(:load).position.y.is_near(-4000.0 - 4200.0 * 784.8 / 20_000.0, 0.1)
}

test "a pendulum keeps the time that its length says, and keeps swinging" {
  var rope = Rope(hanging(weight(100.0, -3998.75), 4000, steel))
  period = 2.0 * pi * (4000.0 / 9810.0).sqrt()
  rope.step(u32((period * 2250.0).to_int_clamped()))
  expect rope.body(:load).position.x.abs() < 0.5
  expect rope.body(:load).velocity.x.is_near(-100.0 * 2.0 * pi / period, 0.5)
}

test "a swing catches on a ledge, climbs as high as it began, and comes free on the backswing" {
  ledge = polygon([(0, -2500), (-900, -2400), (-900, -2500)])
  var rope = Rope(hanging(weight(2400.0, -3200.0), 4000, steel, [ledge]))
  while rope.body(:load).velocity.x <= 0.0 { rope.step(1) }
  expect rope.bends() == [CornerId { solid: 0, vertex: 0 }]
  expect rope.body(:load).position.y.is_near(-3200.0, 10.0)

  while rope.body(:load).position.x < 1.0 {
    expect rope.bends().size == 1 or rope.body(:load).position.x > -1.0
    rope.step(1)
  }

  expect rope.bends() == []
}

test "over a smooth beam, the heavier body takes rope from the lighter as Atwood found" {
  var rope = Rope(over_beam(30.0, 50.0, 0.0))
  rope.step(1500)
  (left, right) = (rope.body(:winch), rope.body(:load))
  expect (50.0 * -right.velocity.y + 30.0 * left.velocity.y).is_near(20.0 * 9810.0 * 1.5, 10.0)
  expect (right.position.y + left.position.y).is_near(-10_000.0 - 11_200.0 * 367.9 / 20_000.0, 10.0)
}

test "a rough beam holds a body by the capstan equation, and not a heavier one" {
  grip = (0.3 * pi).exp()
  var held = Rope(over_beam(20.0, 20.0 * grip * 0.95, 0.3))
  held.step(5000)
  expect held.body(:load).velocity.length() < 1.0

  var sliding = Rope(over_beam(20.0, 20.0 * grip * 1.05, 0.3))
  sliding.step(5000)
  path = sliding.path(:load)
  expect sliding.body(:load).velocity.y < -1000.0
  expect (path[path.size - 2].tension / path[0].tension).is_near(grip, 0.01)
}

test "a body can be steered, and let go again" {
  var rope = Rope(hanging(weight(0.0, -3000.0), 4000))
  rope.control(:load, :steer(vec(1000.0, 2000.0)))
  rope.step(1000)
  expect (rope.body(:load).position - vec(1000.0, -1000.0)).length() < 1e-6
  rope.control(:load, :push(vec(-800.0, 784.8)))
  rope.step(100)
  expect (rope.body(:load).velocity - vec(0.0, 2000.0)).length() < 1e-6
}

test "the fastest small body can't pass through the thinnest wall" {
  bullet = Body { ..weight(0.0, -1000.0, 1.0, 10.0), velocity: vec(100_000.0, 0.0) }
  var rope = Rope(hanging(bullet, 9000, nylon, [block(each(500, 537), -5000, 539, 5000)]))
  rope.step(50)
  expect rope.body(:load).position.x < 530.0
}

test "the winch lifts a body smoothly at the speed that it's given" {
  var rope = Rope(hanging(weight(0.0, -4000.0), 4000))
  rope.run_winch(WinchCommand { speed: -125.0, max_pull: 5000.0 })
  rope.step(8000)
  expect rope.lengths() == Lengths { on_winch: 27_000, paid_out: 3000, cut_off: 0 }
  for _ in 0..100 {
    rope.step(1)
    expect rope.path(:load)[0].tension.is_near(784.8, 1.0)
  }
}

test "the winch stops at both ends of the rope" {
  var rope = Rope(hanging(weight(0.0, -4000.0, 1.0), 4000))
  rope.run_winch(WinchCommand { speed: 7777.7, max_pull: 0.0 })
  rope.step(4000)
  expect rope.lengths() == Lengths { on_winch: 0, paid_out: 30_000, cut_off: 0 }
  rope.run_winch(WinchCommand { speed: -7777.7, max_pull: 500.0 })
  rope.step(8000)
  expect rope.lengths() == Lengths { on_winch: 30_000, paid_out: 0, cut_off: 0 }
}

test "the winch stalls at its limit, and its brake holds more than it can lift" {
  var rope = Rope(hanging(anchor(0.0, -300.0), 1000))
  rope.run_winch(WinchCommand { speed: each(-500.0, -20_000.0), max_pull: 1500.0 })
  for _ in 0..3000 {
    rope.step(1)
    expect rope.path(:load)[0].tension <= 1500.001
  }

  expect rope.path(:load)[0].tension.is_near(1500.0, 0.1)

  var heavy = Rope(hanging(weight(0.0, -4000.0), 4000))
  heavy.step(5000)
  heavy.run_winch(WinchCommand { speed: -1000.0, max_pull: 500.0 })
  heavy.step(1000)
  expect heavy.lengths().paid_out == 4000
}

test "a climber can carry the winch, and haul up to an anchor" {
  var rope = Rope(Setup { ..hanging(anchor(0.0, 4000.0), 4000), winch: weight(0.0, 0.0) })
  rope.run_winch(WinchCommand { speed: -1000.0, max_pull: 2000.0 })
  rope.step(3000)
  expect rope.body(:winch).position.y.is_near(2950.0, 50.0)
}

fn Rope.state_of(self, solid: Int) -> SolidState { @solid(solid) else panic("it's in the setup") }

test "a drive is refused for a solid that doesn't exist, or whose rim would be too fast" {
  var rope = Rope(hanging(weight(0.0, -900.0), 900, nylon, [block(1000, 0, 5000, 100)]))
  expect rope.drive(each(-1, 1), Drive {}) fails :no_such_solid
  expect rope.drive(0, Drive { spin: 51.0 }) fails :too_fast
  rope.step(10)
  expect rope.state_of(0).pose == Pose { origin: vec(3000.0, 50.0), angle: 0.0 }
}

test "a ram pushes the rope aside and lifts the body, and lets it down as it draws back" {
  ram = polygon([(-100, -2000), (-3000, -1900), (-3000, -2000)])
  var rope = Rope(hanging(Body { ..weight(0.0, -4000.0), drag: 4.0 }, 4000, steel, [ram]))
  rope.drive(0, Drive { velocity: vec(400.0, 0.0) })
  rope.step(4000)
  rope.drive(0, Drive {})
  rope.step(5000)
  expect (rope.body(:load).position - vec(1500.0, -3500.0)).length() < 1.0

  rope.drive(0, Drive { velocity: vec(-400.0, 0.0) })
  rope.step(14_000)
  expect rope.bends() == [] and (rope.body(:load).position - vec(0.0, -4000.0)).length() < 1.0
}

test "a turning drum drags a rope by friction alone" {
  (friction, is_dragged) = each((0.0, false), (0.8, true))
  corners = List.filled_by(24, i => {
    angle = F64(i) * pi / 12.0
    ((500.0 * angle.cos()).to_int_clamped(), (500.0 * angle.sin()).to_int_clamped())
  })

  var rope = Rope(Setup {
    ..over_beam(20.0, 20.0, 0.0),
    scenery: [Polygon { ..polygon(corners), friction }],
    route: [point(-900, 900), point(900, 900)],
    paid_out: 11_570,
  })

  rope.drive(0, Drive { spin: 1.0 })
  rope.step(4000)
  expect rope.body(:load).velocity.y.is_near(if is_dragged { 500.0 } else { 0.0 }, 20.0)
}

test "a lift carries a body up and along" {
  var rope = Rope(hanging(weight(0.0, -3000.0), 9000, nylon, [block(-900, -3300, 900, -3100, 0.8)]))
  velocity = vec(500.0, each(-1000.0, 1000.0))
  rope.drive(0, Drive { velocity })
  rope.step(2000)
  expect (rope.body(:load).velocity - velocity).length() < 0.001
  expect (rope.body(:load).position.y - rope.state_of(0).pose.origin.y).is_near(200.0, 0.01)
}

test "a door is held rather than close on the rope or a body, and other solids go on" {
  (door_x, gap) = each((1000, 0.0), (2000, 190.0))
  floor = block(-900, -900, 3000, -100)
  door = block(door_x - 200, 500, door_x + 200, 2500)
  var rope = Rope(hanging(weight(2000.0, 0.0), 3000, nylon, [floor, door, block(0, 900, 50, 950)]))
  rope.drive(1, Drive { velocity: vec(0.0, -1000.0) })
  rope.drive(2, Drive { velocity: vec(-100.0, 0.0) })
  rope.step(1000)
  expect rope.state_of(1).is_held and not rope.state_of(2).is_held
  expect (rope.state_of(1).pose.origin.y - 1000.0).is_near(-100.0 + gap, 1.5)
  expect rope.state_of(2).pose.origin.x.is_near(-75.0, 1e-6)

  rope.drive(1, Drive { velocity: vec(0.0, 1000.0) })
  rope.step(500)
  expect not rope.state_of(1).is_held and rope.bends() == []
}

test "bodies and solids stop at the edge of the world" {
  edge = F64(grid.extent)
  var rope = Rope(Setup {
    ..hanging(weight(0.0, 500.0 - edge), 900, nylon, [
      block(500, 100 - grid.extent, 900, 300 - grid.extent),
    ]),
    winch: weight(0.0, 900.0 - edge),
  })

  rope.drive(0, Drive { velocity: vec(0.0, -1000.0) })
  rope.step(2000)
  expect rope.state_of(0).is_held and rope.body(:load).position.y.is_near(-edge, 1.0)
}
