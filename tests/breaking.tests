// Breaks the rope and follows its pieces, through the library's exports.

import /rope { End, Rope, Setup }
import /src/cord { Cord }
import /src/grid { Vec }
import /src/scenery { Drive }
import /src/shapes { anchor, block, nylon, piton, point, polygon, vec, weight }
import /src/winch { WinchCommand }
import ./play { corners_of, length_of, run, run_until_break }
import ./scenes { hanging, left_beam, over_beam, over_two_beams, right_beam }

test "an unworn rope holds up to its strength, and then parts in the middle, once" {
  var rope = Rope(hanging(anchor(0.0, -4000.0), 4000, Cord { ..nylon, strength: 2000.0 }))
  rope.run_winch(WinchCommand { speed: -100.0, max_pull: 1990.0 })
  run(edit rope, 9000)
  rope.run_winch(WinchCommand { speed: -100.0, max_pull: 2100.0 })
  parting = rope.step(1000) else panic("it should part")
  expect 9000 < parting.millisecond < 9100 and 2000.0 < parting.rupture.tension < 2030.0
  expect parting.rupture.wear == 0.0 and parting.rupture.position.y.is_near(-2000.0, 1.0)
  expect rope.step(1000) is none and rope.parting() == parting
}

test "a body is already falling freely in the millisecond when its rope parts" {
  var rope = Rope(hanging(weight(0.0, -4000.0), 4000, Cord { ..nylon, strength: 500.0 }))
  var speed = 0.0
  while rope.step(1) is none { speed = rope.body(:load).velocity.y }
  expect rope.body(:load).velocity.y.is_near(speed - 9.81, 1e-9)
}

test "at a parting, a piece stays on the bends that it still reaches" {
  // Friction leaves the most tension on the side that's pulled, so it parts there.
  (pulled, far) = each((End.winch, End.load), (End.load, End.winch))
  beams = over_two_beams(left_beam(0.5, 0.0), right_beam(0.5, 0.0), 80.0, 80.0)
  var rope = Rope(Setup { ..beams, cord: Cord { ..nylon, strength: 500.0 } })
  rope.control(pulled, :steer(vec(0.0, -100.0)))
  rope.control(far, :steer(Vec.zero()))
  expect rope.step(5000) is not none

  lengths = rope.lengths()
  expect rope.path(pulled).size == 2
  expect rope.path(far).filter_map(point => point.corner?.solid) == [0, 1]
  expect length_of(rope, :winch).is_near(F64(lengths.paid_out), 1.0)
  expect length_of(rope, :load).is_near(F64(lengths.cut_off), 1.0)
}

test "a piece that springs back onto a long, flat rock lies along it" {
  cord = Cord { ..nylon, strength: 10_000.0 }
  var rope = Rope(Setup {
    ..hanging(anchor(6000.0, -1.0), 12_001, cord, [block(-5000, -500, 5000, 0)]),
    winch: anchor(-6000.0, -1.0),
    route: [point(0, 500)],
  })

  rope.run_winch(WinchCommand { speed: -1000.0, max_pull: 20_000.0 })
  _ = run_until_break(edit rope, 9000)
  expect length_of(rope, :load).is_near(F64(rope.lengths().cut_off), 20.0)
}

test "a piece doesn't jump back to a corner that the rope was only brushing" {
  rock = polygon([(1328, -1791), (1028, -1791), (1028, -2091)])
  cord = Cord { ..nylon, stiffness: 2e6, strength: 3000.0 }
  var rope = Rope(Setup {
    ..hanging(piton(4200.0, -5600.0), 7000, cord, [rock]),
    gravity: Vec.zero(),
    winch: piton(0.0, 0.0),
  })

  rope.drive(0, Drive { velocity: vec(0.0, 1000.0) })
  run(edit rope, 20)
  rope.drive(0, Drive {})
  rope.run_winch(WinchCommand { speed: -100.0, max_pull: 5000.0 })
  for millisecond in 21..=100 {
    if rope.step(1) is not none { break }
    expect millisecond < 100 and corners_of(rope) == []
  }

  path = rope.path(:winch)
  expect rope.lengths().paid_out == 3498 and path.sum(point => point.slack) < 20.0
  expect (path[path.size - 1].at.place() - vec(2099.0, -2798.0)).length() < 20.0
}

test "a loose end follows its body over a beam, and doesn't hold it" {
  var rope = Rope(Setup { ..over_beam(80.0, 80.0, 0.5), cord: Cord { ..nylon, strength: 500.0 } })
  rope.control(:winch, :steer(Vec.zero()))
  expect rope.step(2000) is not none
  for _ in 0..300 {
    run(edit rope, 10)
    expect length_of(rope, :load) < F64(rope.lengths().cut_off) + 35.0
  }

  expect corners_of(rope) == [] and rope.path(:load).all(point => point.tension == 0.0)
}
