// Steers bodies and has them meet the scenery, through the library's exports.

import /rope { Rope, Setup }
import /src/body { Body }
import /src/grid { Vec }
import /src/scenery { Drive }
import /src/shapes { block, nylon, polygon, vec, weight }
import /src/winch { WinchCommand }
import ./play { origin_of, run, state_of }
import ./scenes { hanging, over_beam }

test "a body can be steered, and let go again" {
  var rope = Rope(hanging(weight(0.0, -3000.0), 4000))
  rope.control(:load, :steer(vec(1000.0, 2000.0)))
  run(edit rope, 1000)
  expect (rope.body(:load).position - vec(1000.0, -1000.0)).length() < 1e-6
  rope.control(:load, :push(vec(-800.0, 784.8)))
  run(edit rope, 100)
  expect (rope.body(:load).velocity - vec(0.0, 2000.0)).length() < 1e-6
}

test "drag only slows a heavier body, and never lets a lighter one lift it" {
  var setup = over_beam(72.0, 80.0, 0.0)
  setup.load.drag = 200.0
  var rope = Rope(setup)
  run(edit rope, 20_000)
  expect rope.body(:load).velocity.y.is_near(-9810.0 * 8.0 / 80.0 / 200.0, 0.01)
}

test "the fastest small body can't pass through the thinnest wall" {
  bullet = Body { ..weight(0.0, -1000.0, 1.0, 10.0), velocity: vec(100_000.0, 0.0) }
  var rope = Rope(hanging(bullet, 9000, nylon, [block(each(500, 537), -5000, 539, 5000)]))
  run(edit rope, 50)
  expect rope.body(:load).position.x < 530.0
}

test "a body that falls into a narrow crack rests there, and can be hauled out" {
  walls = [
    polygon([(0, -5000), (-300, -1000), (-900, -5000)]),
    polygon([(0, -5000), (300, -1000), (900, -5000)]),
  ]
  var rope = Rope(hanging(weight(each(0.0, 70.0), -500.0), 5000, nylon, walls))
  run(edit rope, 3000)
  expect rope.body(:load).position.y.is_near(-3660.0, 150.0)
    and rope.body(:load).velocity.length() < 0.01
  rope.run_winch(WinchCommand { speed: -1000.0, max_pull: 2000.0 })
  run(edit rope, 4500)
  expect rope.body(:load).position.y > -1000.0
}

fn chimney(half_width: Int) -> Setup {
  walls = [block(-500, -4000, -half_width, -2000), block(half_width, -4000, 500, -2000)]
  hanging(weight(0.0, -3000.0), 9000, nylon, walls)
}

test "a body that's squeezed in a chimney can slide down it" {
  var rope = Rope(chimney(each(91, 94, 96)))
  run(edit rope, 1000)
  expect rope.body(:load).position.y < -7000.0
}

test "a wall that's squeezing a body can be drawn back" {
  var rope = Rope(chimney(each(90, 94, 96)))
  rope.control(:load, :steer(Vec.zero()))
  rope.drive(1, Drive { velocity: vec(100.0, 0.0) })
  run(edit rope, 1000)
  expect origin_of(rope, 1).x > 390.0
}

test "bodies and solids stop at the edge of the world" {
  edge = F64(grid.extent)
  var rope = Rope(Setup {
    ..hanging(weight(0.0, 500.0 - edge), 900, nylon, [
      block(500, 100 - grid.extent, 900, 300 - grid.extent),
    ]),
    winch: weight(0.0, 900.0 - edge),
  })

  rope.drive(0, Drive { velocity: vec(0.0, -1000.0) })
  run(edit rope, 2000)
  expect state_of(rope, 0).is_held and rope.body(:load).position.y.is_near(-edge, 1.0)
}
