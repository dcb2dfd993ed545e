// Works the winch through the library's exports.

import /rope { Lengths, Rope, Setup }
import /src/grid { Vec }
import /src/shapes { anchor, block, nylon, point, vec, weight }
import /src/winch { WinchCommand }
import ./play { run }
import ./scenes { hanging }

test "the winch lifts a body smoothly at the speed that it's given" {
  var rope = Rope(hanging(weight(0.0, -4000.0), 4000))
  rope.run_winch(WinchCommand { speed: -125.0, max_pull: 5000.0 })
  run(edit rope, 8000)
  expect rope.lengths() == Lengths { on_winch: 27_000, paid_out: 3000, cut_off: 0 }
  for _ in 0..100 {
    run(edit rope, 1)
    expect rope.path(:load)[0].tension.is_near(784.8, 1.0)
  }
}

test "the winch stops at both ends of the rope" {
  var rope = Rope(hanging(weight(0.0, -4000.0, 1.0), 4000))
  rope.run_winch(WinchCommand { speed: 7777.7, max_pull: 0.0 })
  run(edit rope, 4000)
  expect rope.lengths() == Lengths { on_winch: 0, paid_out: 30_000, cut_off: 0 }
  rope.run_winch(WinchCommand { speed: -7777.7, max_pull: 500.0 })
  run(edit rope, 8000)
  expect rope.lengths() == Lengths { on_winch: 30_000, paid_out: 0, cut_off: 0 }
}

test "the winch stalls at its limit, and its brake holds more than it can lift" {
  var rope = Rope(hanging(anchor(0.0, -300.0), 1000))
  rope.run_winch(WinchCommand { speed: each(-500.0, -20_000.0), max_pull: 1500.0 })
  for _ in 0..3000 {
    run(edit rope, 1)
    expect rope.path(:load)[0].tension <= 1500.001
  }

  expect rope.path(:load)[0].tension.is_near(1500.0, 0.1)

  var heavy = Rope(hanging(weight(0.0, -4000.0), 4000))
  run(edit heavy, 5000)
  heavy.run_winch(WinchCommand { speed: -1000.0, max_pull: 500.0 })
  run(edit heavy, 1000)
  expect heavy.lengths().paid_out == 4000
}

test "a climber can carry the winch, and haul up to an anchor" {
  var rope = Rope(Setup { ..hanging(anchor(0.0, 4000.0), 4000), winch: weight(0.0, 0.0) })
  rope.run_winch(WinchCommand { speed: -1000.0, max_pull: 2000.0 })
  run(edit rope, 3000)
  expect rope.body(:winch).position.y.is_near(2950.0, 50.0)
}

test "a winch stalls when its load reaches a lip, and a push takes the load over" {
  ledge = block(-3000, -2000, 2000, -150, 0.3)
  var rope = Rope(Setup {
    ..hanging(weight(2100.0, -1500.0), 3400, nylon, [ledge]),
    route: [point(2500, 500)],
  })

  rope.run_winch(WinchCommand { speed: -1000.0, max_pull: 1500.0 })
  run(edit rope, 3000)

  // It's against the wall, where the rope has come to pull it more inward than upward.
  load = rope.body(:load)
  expect load.position.x.is_near(2100.0, 0.01) and -250.0 < load.position.y < -150.0
  expect rope.path(:load)[0].tension >= 1499.9

  rope.control(:load, :push(vec(0.0, 1500.0)))
  run(edit rope, 300)
  rope.control(:load, :push(Vec.zero()))
  run(edit rope, 3000)
  expect rope.body(:load).position.x < 1000.0
}
