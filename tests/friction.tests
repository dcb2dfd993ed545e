// Draws the rope over smooth and rough scenery, through the library's exports.

import math { pi }
import /rope { CornerId, End, Rope, Setup }
import /src/scenery { Drive, Polygon }
import /src/shapes { anchor, block, nylon, point, polygon, vec, weight }
import /src/winch { WinchCommand }
import ./play { corners_of, run, total_wear }
import ./scenes { hanging, left_beam, over_beam, over_two_beams, right_beam }

test "over a smooth beam, the heavier body takes rope from the lighter as Atwood found" {
  var rope = Rope(over_beam(30.0, 50.0, 0.0))
  run(edit rope, 1500)
  (left, right) = (rope.body(:winch), rope.body(:load))
  expect (50.0 * -right.velocity.y + 30.0 * left.velocity.y).is_near(20.0 * 9810.0 * 1.5, 10.0)
  expect (right.position.y + left.position.y).is_near(-10_000.0 - 11_200.0 * 367.9 / 20_000.0, 10.0)
}

test "a rough beam holds a body by the capstan equation, and not a heavier one" {
  grip = (0.3 * pi).exp()
  var held = Rope(over_beam(20.0, 20.0 * grip * 0.95, 0.3))
  run(edit held, 5000)
  expect held.body(:load).velocity.length() < 1.0

  var sliding = Rope(over_beam(20.0, 20.0 * grip * 1.05, 0.3))
  run(edit sliding, 5000)
  path = sliding.path(:load)
  expect sliding.body(:load).velocity.y < -1000.0
  expect (path[path.size - 2].tension / path[0].tension).is_near(grip, 0.01)
}

test "each bend grips by the friction of its own solid" {
  (left, right) = each((0.0, 0.5), (0.5, 0.0), (0.2, 0.4))
  var rope = Rope(over_two_beams(left_beam(left, 0.0), right_beam(right, 0.0), 20.0, 80.0))
  run(edit rope, 800)
  tensions = rope.path(:load).map(point => point.tension)
  expect corners_of(rope) == [CornerId { solid: 0, vertex: 0 }, CornerId { solid: 1, vertex: 0 }]
  expect (tensions[1] / tensions[0]).is_near((left * pi / 2.0).exp(), 1e-6)
  expect (tensions[2] / tensions[1]).is_near((right * pi / 2.0).exp(), 1e-6)
}

test "a rope that lies along hundreds of flush tiles only rubs where it turns" {
  tiles = List.filled_by(200, i => block(10 * i - 1000, -100, 10 * i - 990, 0, 0.3))
  var rope = Rope(Setup {
    ..hanging(weight(1000.0, -5000.0), 12_000, nylon, tiles),
    winch: anchor(-1000.0, -5000.0),
    route: [point(-1500, 500), point(1500, 500)],
  })

  run(edit rope, 300)
  path = rope.path(:load)
  expect (path[path.size - 2].tension / path[0].tension).is_near((0.3 * pi).exp(), 0.01)
}

test "a turning drum drags a rope by friction alone" {
  (friction, is_dragged) = each((0.0, false), (0.8, true))
  corners = List.filled_by(24, i => {
    angle = F64(i) * pi / 12.0
    ((500.0 * angle.cos()).to_int_clamped(), (500.0 * angle.sin()).to_int_clamped())
  })

  var rope = Rope(Setup {
    ..over_beam(20.0, 20.0, 0.0),
    scenery: [Polygon { ..polygon(corners), friction }],
    route: [point(-900, 900), point(900, 900)],
    paid_out: 11_570,
  })

  rope.drive(0, Drive { spin: 1.0 })
  run(edit rope, 4000)
  expect rope.body(:load).velocity.y.is_near(if is_dragged { 500.0 } else { 0.0 }, 20.0)
}

test "a peak that's made of two polygons still grips and saws the rope while it sinks" {
  var halves = [
    polygon([(0, 0), (-500, -900), (0, -900)]),
    polygon([(0, 0), (0, -900), (500, -900)]),
  ]
  for edit half in halves { (half.friction, half.vertices[0].sharpness) = (0.8, 1.0) }
  var rope = Rope(Setup {
    ..hanging(anchor(3000.0, -1000.0), 6400, nylon, halves),
    winch: anchor(-3000.0, -1000.0),
    route: [point(0, 500)],
  })

  down = vec(0.0, -900.0)
  for half in 0..2 { rope.drive(half, Drive { velocity: down }) }
  for end in End.all { rope.control(end, :steer(down)) }
  rope.run_winch(WinchCommand { speed: -200.0, max_pull: 5000.0 })
  run(edit rope, 3000)

  path = rope.path(:load)
  grip = (0.8 * 2.0 * 1.0.atan2(3.0)).exp()
  expect (path[0].tension / path[path.size - 2].tension).is_near(grip, 0.01)
  expect total_wear(rope) > 0.07
}
