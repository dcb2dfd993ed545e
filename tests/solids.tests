// Drives solids against the rope and the bodies, through the library's exports.

import /rope { End, Rope, Setup }
import /src/body { Body }
import /src/scenery { Drive, Pose }
import /src/shapes { anchor, block, nylon, point, polygon, steel, vec, weight }
import ./play { corners_of, origin_of, run, state_of }
import ./scenes { hanging }

test "a drive is refused for a solid that doesn't exist, or whose rim would be too fast" {
  var rope = Rope(hanging(weight(0.0, -900.0), 900, nylon, [block(1000, 0, 5000, 100)]))
  expect rope.drive(each(-1, 1), Drive {}) fails :no_such_solid
  expect rope.drive(0, Drive { spin: 51.0 }) fails :too_fast
  run(edit rope, 10)
  expect state_of(rope, 0).pose == Pose { origin: vec(3000.0, 50.0), angle: 0.0 }
}

test "a ram pushes the rope aside and lifts the body, and lets it down as it draws back" {
  ram = polygon([(-100, -2000), (-3000, -1900), (-3000, -2000)])
  var rope = Rope(hanging(Body { ..weight(0.0, -4000.0), drag: 4.0 }, 4000, steel, [ram]))
  rope.drive(0, Drive { velocity: vec(400.0, 0.0) })
  run(edit rope, 4000)
  rope.drive(0, Drive {})
  run(edit rope, 5000)
  expect (rope.body(:load).position - vec(1500.0, -3500.0)).length() < 1.0

  rope.drive(0, Drive { velocity: vec(-400.0, 0.0) })
  run(edit rope, 14_000)
  expect corners_of(rope) == [] and (rope.body(:load).position - vec(0.0, -4000.0)).length() < 1.0
}

test "a lift carries a body up and along" {
  var rope = Rope(hanging(weight(0.0, -3000.0), 9000, nylon, [block(-900, -3300, 900, -3100, 0.8)]))
  velocity = vec(500.0, each(-1000.0, 1000.0))
  rope.drive(0, Drive { velocity })
  run(edit rope, 2000)
  expect (rope.body(:load).velocity - velocity).length() < 0.001
  expect (rope.body(:load).position.y - origin_of(rope, 0).y).is_near(200.0, 0.01)
}

test "the fastest thin wall sweeps the smallest body along, and doesn't pass through it" {
  start = each(-300, -337, -371)
  wall = block(start - 2, -5000, start, -900)
  var rope = Rope(hanging(weight(0.0, -1000.0, 1.0, 10.0), 9000, nylon, [wall]))
  rope.drive(0, Drive { velocity: vec(each(100_000.0, 4900.0), 0.0) })
  while origin_of(rope, 0).x < 500.0 {
    run(edit rope, 1)
    expect not state_of(rope, 0).is_held
    expect rope.body(:load).position.x - origin_of(rope, 0).x > 10.99
  }
}

test "a solid pushes a large body aside at either end, however small the other is" {
  (end, x) = each((End.winch, 0.0), (End.load, 5000.0))
  large = Body { ..anchor(x, 0.0), radius: 900.0 }
  var setup = hanging(anchor(5000.0, 0.0), 9000, nylon, [block(-200, -1100, 5200, -1000)])
  if end is :winch { setup.winch = large } else { setup.load = large }

  var rope = Rope(setup)
  rope.drive(0, Drive { velocity: vec(0.0, 1000.0) })
  run(edit rope, 300)
  expect rope.body(end).position.y.is_near(200.0, 1.01)
}

test "a door is held rather than close on the rope or a body, and other solids go on" {
  (door_x, gap) = each((1000, 0.0), (2000, 190.0))
  floor = block(-900, -900, 3000, -100)
  door = block(door_x - 200, 500, door_x + 200, 2500)
  var rope = Rope(hanging(weight(2000.0, 0.0), 3000, nylon, [floor, door, block(0, 900, 50, 950)]))
  rope.drive(1, Drive { velocity: vec(0.0, -1000.0) })
  rope.drive(2, Drive { velocity: vec(-100.0, 0.0) })
  run(edit rope, 1000)
  expect state_of(rope, 1).is_held and not state_of(rope, 2).is_held
  expect (origin_of(rope, 1).y - 1000.0).is_near(-100.0 + gap, 1.5)
  expect origin_of(rope, 2).x.is_near(-75.0, 1e-6)

  rope.drive(1, Drive { velocity: vec(0.0, 1000.0) })
  run(edit rope, 500)
  expect not state_of(rope, 1).is_held and corners_of(rope) == []
}

test "a door that's held still says so after it's given its drive again" {
  scenery = [block(-900, -900, 3000, -100), block(800, 500, 1200, 2500)]
  var rope = Rope(hanging(weight(2000.0, 0.0), 3000, nylon, scenery))
  closing = Drive { velocity: vec(0.0, -1000.0) }
  rope.drive(1, closing)
  run(edit rope, 1000)
  rope.drive(1, closing)
  expect state_of(rope, 1).is_held

  rope.drive(1, Drive {})
  run(edit rope, 1)
  expect not state_of(rope, 1).is_held
}

test "a solid that's stopped for only a part of a millisecond says that it was held" {
  // The small body is squeezed against the floor by the lid, until it's steered off the end.
  scenery = [block(-900, -1100, 0, -1010), block(-900, -991, 900, -900)]
  var rope = Rope(Setup {
    ..hanging(weight(-10.0, -1000.0, 1.0, 10.0), 9000, nylon, scenery),
    winch: anchor(500.0, -1500.0),
    route: [point(100, -1000)],
  })

  rope.control(:load, :steer(vec(50_000.0, 0.0)))
  rope.drive(1, Drive { velocity: vec(0.0, -5000.0) })
  run(edit rope, 1)
  expect origin_of(rope, 1).y > -949.9 and state_of(rope, 1).is_held
}
