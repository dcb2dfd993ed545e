// Checks how a stiff rope gives in a jolt. These tests look inside the rope, and the ones that only
// need its exports are in tests/, with a file for each subject.

import ./src/shapes { anchor, block, laps, nylon, polygon, stiffest, vec, weight }
import ./tests/play { most_tension, run }
import ./tests/scenes { hanging }

// Returns how much longer the path is than the rope that's paid out.
fn Rope.stretch(self) -> F64 {
  @rig.near.spans(@scenery).sum(span => span.length - span.rope)
}

// Stretches the rope without any work, as a jolt can.
fn Rope.jolt(edit self, millimeters: F64) {
  var line = copy (@rig.line() else panic("the rope is tied"))
  line.nodes[line.nodes.size - 1].mark -= millimeters
  @rig.set_line(line, @scenery)
}

test "a stiff cable swings as freely as a pendulum, however often it catches on a ledge" {
  ledge = polygon([(0, -2500), (-900, -2400), (-900, -2500)])
  var rope = Rope(hanging(weight(2400.0, -3200.0, each(0.1, 80.0), 50.0), 4000, stiffest, [ledge]))
  run(edit rope, 20_000)
  load = rope.body(:load)
  halfway = load.position + load.velocity * 0.0005
  expect (halfway.y + load.velocity.length_squared() / 2.0 / 9810.0).is_near(-3200.0, 0.1)
  expect rope.stretch() < 0.01
}

test "a stretch that nothing paid for lifts nobody, until a later loss of energy pays for it" {
  // What it loses in this fall is too long ago to count.
  var rope = Rope(hanging(Body { ..weight(0.0, -3000.0), drag: 2.0 }, 4000, stiffest))
  run(edit rope, 1000)
  rope.jolt(5.0)
  for _ in 0..1000 {
    run(edit rope, 1)
    expect rope.body(:load).position.y < -3999.95 and rope.path(:load)[0].tension < 2500.0
  }

  // It's pushed aside, and swings until the air has stopped it.
  rope.control(:load, :push(vec(200.0, 0.0)))
  run(edit rope, 1000)
  rope.control(:load, :push(Vec.zero()))
  run(edit rope, 15_000)
  expect rope.stretch().is_near(4195.0 * 784.8 / 1e9, 1e-6)
}

test "what a rope gave is gone once it has been slack" {
  var rope = Rope(hanging(anchor(0.0, -4000.0), 4000, Cord { ..stiffest, strength: 20_000.0 }))
  rope.jolt(5.0)
  run(edit rope, 100)
  rope.control(:load, :steer(vec(0.0, 1000.0)))
  run(edit rope, 6)
  rope.control(:load, :steer(vec(0.0, -10.0)))
  while rope.step(1) is none { expect rope.body(:load).position.y > -3995.1 }
}

test "a light hook that rattles in a smooth notch doesn't let its climber sink" {
  set_time_limit(120s)
  (left, right) = each((150, 150), (600, 600), (100, 1500))
  rocks = [
    polygon([(-10, -100), (-900, left), (-900, -200)]),
    polygon([(10, -100), (900, right), (900, -200)]),
  ]

  // The rattling is chaotic, so it's tried from starts that are a micrometer apart.
  mass = each(0.01, 0.1, 1.0)
  deepest = List.filled_by(9, i => {
    var rope = Rope(Setup {
      ..hanging(weight(3.0 + 0.001 * F64(i), 110.0, mass), 4000, stiffest, rocks),
      winch: weight(0.0, -3889.0),
    })

    var most = 0.0
    for _ in 0..3000 {
      run(edit rope, 1)
      most = max(most, rope.stretch())
    }

    most
  })

  // Only the two lightest hooks in the lopsided notch ever let the rope give more.
  if left != right and mass < 1.0 {
    expect deepest.sorted_by(most => most)[4] < 50.0 and deepest.all(most => most < 150.0)
  } else {
    expect deepest.all(most => most < 50.0)
  }
}

test "a hook that's squeezed out from under a closing jaw drags its climber along" {
  scenery = [block(-9000, -900, 9000, -100), polygon([(-60, -15), (840, 285), (-60, 285)])]
  var rope = Rope(Setup {
    ..hanging(weight(0.0, -50.0, 0.1, 50.0), 4000, stiffest, scenery),
    winch: weight(-4000.0, -50.0, 80.0, 50.0),
  })

  rope.drive(1, Drive { velocity: vec(0.0, -300.0) })
  for _ in 0..100 {
    run(edit rope, 1)
    expect rope.stretch() < 5.0
  }

  expect rope.body(:winch).velocity.x > 800.0
}

test "what a jammed span gave neither tightens it later nor lets the climber creep down" {
  // The rope goes up to a rough post, twice around it, and down to an anchor.
  var rope = Rope(Setup {
    ..hanging(anchor(50.0, -300.0), 2250, stiffest, [block(-50, -50, 50, 50, 1.0)]),
    winch: Body { ..weight(-650.0, -750.0), drag: 3.0 },
    route: laps(),
  })

  run(edit rope, 10)
  rope.jolt(5.0)
  run(edit rope, 1)
  jolted = most_tension(rope)
  for _ in 0..6000 {
    run(edit rope, 1)
    expect most_tension(rope) < jolted + 5000.0
  }

  stretch = rope.stretch()
  run(edit rope, 2000)
  expect stretch < 5.1 and rope.stretch() < stretch + 0.001
}

test "what a rope held before it was let go pays for no later jolt" {
  var rope = Rope(hanging(anchor(0.0, -4000.0), 4000, stiffest))
  rope.run_winch(WinchCommand { speed: -1000.0, max_pull: 1e6 })
  run(edit rope, 100)
  rope.run_winch(WinchCommand {})
  rope.let_go()
  rope.tie_on(weight(0.0, -4000.0))
  rope.jolt(1.0)
  run(edit rope, 10)
  expect rope.body(:load).velocity.y < 20.0
}

test "tying on again and again doesn't let small jolts add up to a kick" {
  bungee = Cord { ..nylon, damping: 0.0 }
  var rope = Rope(Setup { ..hanging(weight(0.0, -4000.0), 4000, bungee), gravity: Vec.zero() })
  for _ in 0..30 {
    rope.let_go()
    rope.tie_on(rope.body(:load))
    jolt = rope.path(:load)[0].slack + 1.9
    rope.jolt(jolt)
    run(edit rope, 200)
    rope.jolt(-jolt)
  }

  // That's 0.1 J.
  expect rope.body(:load).velocity.length() < 50.0
}
