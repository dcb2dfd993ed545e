// Hangs and swings bodies on the rope, through the library's exports.

import math { pi }
import /rope { CornerId, End, Rope, Setup }
import /src/cord { Cord }
import /src/scenery { Polygon }
import /src/shapes { anchor, block, nylon, polygon, steel, vec, weight }
import ./play { corners_of, run }
import ./scenes { hanging }

test "a slack rope lets a body fall freely, and then holds its weight by stretching" {
  var rope = Rope(hanging(weight(0.0, -1000.0), 4000))
  run(edit rope, 500)
  expect rope.body(:load).velocity.y.is_near(-4905.0, 0.001)
  expect rope.path(:load)[0].tension == 0.0 and rope.path(:load)[0].slack.is_near(1776.0, 2.0)

  run(edit rope, 12_000)
  expect rope.path(:load)[0].tension.is_near(784.8, 0.1)
  expect rope.body(:load).position.y.is_near(-4000.0 - 4200.0 * 784.8 / 20_000.0, 0.1)
}

test "the rope bears the whole of a push, however light the body is" {
  var rope = Rope(hanging(weight(0.0, -4000.0, 0.001), 4000))
  rope.control(:load, :push(vec(0.0, -2000.0)))
  run(edit rope, 2000)
  expect rope.path(:load)[0].tension.is_near(2000.00981, 1e-4)
}

test "a pendulum keeps the time that its length says, and keeps swinging" {
  var rope = Rope(hanging(weight(100.0, -3998.7498), 4000, steel))
  period = 2.0 * pi * (4000.0 / 9810.0).sqrt()
  run(edit rope, u32((period * 2250.0).to_int_clamped()))
  expect rope.body(:load).position.x.abs() < 0.5
  expect rope.body(:load).velocity.x.is_near(-100.0 * 2.0 * pi / period, 0.5)
}

test "a swing catches on a ledge, climbs as high as it began, and comes free on the backswing" {
  ledge = polygon([(0, -2500), (-900, -2400), (-900, -2500)])
  var rope = Rope(hanging(weight(2400.0, -3200.0), 4000, steel, [ledge]))
  while rope.body(:load).velocity.x <= 0.0 { run(edit rope, 1) }
  expect corners_of(rope) == [CornerId { solid: 0, vertex: 0 }]
  expect rope.body(:load).position.y.is_near(-3200.0, 10.0)

  while rope.body(:load).position.x < 1.0 {
    expect corners_of(rope).size == 1 or rope.body(:load).position.x > -1.0
    run(edit rope, 1)
  }

  expect corners_of(rope) == []
}

// A hook that sits over a slot between two rocks, with a climber hanging from it through the slot.
fn hook_over_slot(mass: F64) -> Setup {
  rocks = [block(-500, -300, -20, -98, 0.5), block(20, -300, 500, -98, 0.5)]
  Setup { ..hanging(weight(0.0, 0.0, mass), 4000, nylon, rocks), winch: weight(0.0, -4000.0) }
}

test "a light hook that's caught in the rocks holds a climber as an anchor would" {
  var setup = hook_over_slot(each(0.001, 0.1, 80.0))
  climber = each(End.all)
  if climber is :load { swap(edit setup.winch, edit setup.load) }
  var rope = Rope(setup)
  run(edit rope, 12_000)
  expect rope.body(climber).position.y.is_near(-4000.0 - 4200.0 * 784.8 / 20_000.0, 0.1)
}

test "a body that's steered into a wall doesn't strain a rope that just reaches it" {
  cable = Cord { ..steel, strength: 20_000.0 }
  var rope = Rope(hanging(anchor(4000.0, 0.0), 4000, cable, [block(4100, -500, 4500, 500)]))
  rope.control(:load, :steer(vec(3000.0, 0.0)))
  run(edit rope, 100)
  expect rope.path(:load)[0].tension == 0.0
}

test "a bungee cord whose far end has wound itself around a rock gives no height for free" {
  smooth = [(12, -286), (61, -224), (7, -173), (-31, -254), (-64, -305), (-42, -337), (74, -359)]
  rough = [(67, -367), (6, -351), (-20, -310), (-27, -357), (-105, -414), (-10, -382), (19, -400)]
  rocks = [
    Polygon { ..polygon(smooth), friction: 0.05 },
    Polygon { ..polygon(rough), friction: 2.0 },
  ]
  bungee = Cord { ..nylon, stiffness: 3800.0, damping: 0.0 }
  var rope = Rope(Setup {
    ..hanging(weight(245.0, -9.0, 6.0, 10.0), 647, bungee, rocks),
    winch: weight(-401.0, 0.0, 340.0, 10.0),
  })

  for _ in 0..3000 {
    run(edit rope, 1)
    jumper = rope.body(:winch)
    expect jumper.position.y + jumper.velocity.length_squared() / 2.0 / 9810.0 < 10.0
  }
}
