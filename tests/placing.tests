// Places bodies through the library's exports.

import random
import /rope { End, Rope, Setup }
import /src/body { Body }
import /src/cord { Cord }
import /src/grid { Vec }
import /src/scenery { Polygon }
import /src/shapes {
  backward, block, climber, gravity, laps, nylon, piton, point, polygon, slab, vec,
}
import /src/winch { WinchCommand }
import ./play { counts_of, marks_of, points_of, run, total_wear }
import ./scenes { scene, still }

// Places a body at rest.
fn Rope.put(edit self, end: End, x: F64, y: F64) { @place(end, vec(x, y), Vec.zero()) }

fn Rope.tensions(self) -> List<F64> { @path(:load).map(node => node.tension) }

fn Rope.load_is_at(self, x: F64, y: F64, within: F64 = 1.0) -> Bool {
  (@body(:load).position - vec(x, y)).length() <= within
}

test "a load that's placed nearer leaves slack, and has the velocity that it's given" {
  var game = Rope(still())
  game.place(:load, vec(1000.0, -2000.0), vec(500.0, 0.0))
  expect game.body(:load) == Body { ..climber(1000.0, -2000.0), velocity: vec(500.0, 0.0) }
  expect points_of(game) == [point(0, 0), point(1000, -2000)]
    and counts_of(game) == (26_000, 4000, 0)
  run(edit game, 1000)
  expect game.load_is_at(1500.0, -2000.0) and game.tensions() == [0.0, 0.0]
}

test "the winch pays out to a load that's placed further, or says how much is missing" {
  var game = Rope(still())
  game.put(:load, 3000.0, -4001.0)
  expect counts_of(game) == (24_999, 5001, 0)
  run(edit game, 1000)
  expect game.body(:load) == climber(3000.0, -4001.0) and game.tensions() == [0.0, 0.0]

  var short = Rope(Setup { ..still(), length: 4500 })
  expect short.put(:load, 3000.0, -4001.0) fails :short_by(501)
  expect short.body(:load) == still().load and counts_of(short) == (500, 4000, 0)
  short.put(:load, 0.0, -4500.0)
  expect counts_of(short) == (0, 4500, 0)
}

test "an anchor that's placed stays there, whatever velocity it's given" {
  var game = Rope(still())
  game.place(:winch, vec(0.0, 2000.0), vec(900.0, 0.0))
  expect counts_of(game) == (24_000, 6000, 0) and game.body(:winch) == piton(0.0, 2000.0)
  run(edit game, 1000)
  expect game.body(:winch) == piton(0.0, 2000.0) and game.body(:load) == still().load
}

test "a hanging load keeps its stretch when it's placed" {
  var game = Rope(Setup { ..still(), gravity })
  run(edit game, 20_000)
  expect game.load_is_at(0.0, -4164.8, 0.05)
  hung = game.body(:load).position
  game.place(:load, hung, Vec.zero())
  expect counts_of(game) == (26_000, 4000, 0)
  run(edit game, 1000)
  expect game.load_is_at(hung.x, hung.y)

  game.put(:load, 0.0, -5164.6)
  expect counts_of(game) == (25_000, 5000, 0)
  run(edit game, 20_000)
  expect game.load_is_at(0.0, -5204.0)
}

// The load has been hauled up to the lip of a ledge.
fn at_lip() -> Setup {
  Setup {
    ..still([block(-5000, -1000, 0, 0, 0.4)]),
    gravity,
    paid_out: 2221,
    winch: piton(-2000.0, 300.0),
    load: climber(200.0, 0.0),
  }
}

test "a load is placed over a lip, where there's room for it" {
  var game = Rope(at_lip())
  expect game.put(:load, -400.0, 100.0) fails :no_room
  game.put(:load, -400.0, 200.0)
  expect counts_of(game) == (27_779, 2221, 0)
  run(edit game, 1000)
  expect game.load_is_at(-400.0, 200.0) and game.tensions() == [0.0, 0.0]
}

test "a loose end stays where it is if its piece reaches, and otherwise is drawn after the load" {
  var game = Rope(still())
  game.cut(28_500)
  near = game.path(:winch)
  game.put(:load, 0.0, -3500.0)
  expect points_of(game) == [point(0, -2500), point(0, -3500)]
  game.put(:load, 0.0, -9000.0)
  expect points_of(game) == [point(0, -7500), point(0, -9000)]
  expect marks_of(game) == [28_500.0, 30_000.0] and game.path(:winch) == near
  expect counts_of(game) == (26_000, 2500, 1500)

  parting = game.parting() else panic("it was cut")
  expect parting.cause is :cut and parting.rupture.mark == 28_500 and parting.millisecond == 0
}

test "nothing is paid out for the winch's loose piece" {
  var game = Rope(still())
  if each(false, true) { game.let_go() }
  game.cut(28_500)
  (far, parting) = (game.path(:load), game.parting())
  game.put(:winch, 1000.0, -1000.0)
  expect points_of(game, :winch) == [point(1000, -1000), point(0, -2500)]
  game.put(:winch, 6000.0, -2500.0)
  expect points_of(game, :winch) == [point(6000, -2500), point(3500, -2500)]
  expect marks_of(game, :winch) == [26_000.0, 28_500.0] and counts_of(game) == (26_000, 2500, 1500)
  expect game.path(:load) == far and game.parting() == parting and game.body(:load) == still().load
}

test "a load that was let go can be placed anywhere that it has room" {
  var game = Rope(still(each([], [block(9000, -90_000, 9100, 90_000)])))
  game.let_go()
  game.place(:load, vec(50_000.0, 20_000.0), vec(0.0, 300.0))
  expect game.path(:load) == [] and counts_of(game) == (26_000, 4000, 0)
  run(edit game, 1000)
  expect game.load_is_at(50_000.0, 20_300.0) and game.parting()?.cause == :let_go
}

test "a placing is refused for the first reason that applies" {
  var game = Rope(Setup { ..still([block(1000, -90_000, 3000, 90_000)]), length: 4000 })
  end = each(End.all)
  expect game.put(end, each(970.0, 2000.0, F64.nan(), 2e8), -9000.0) fails :no_room
  expect game.put(end, 4000.0, -9000.0) fails :blocked
  expect game.put(end, 0.0, if end is :winch { 1000.0 } else { -5000.0 }) fails :short_by(1000)
}

test "the rope catches on a peg that either body is placed past, and comes free on the way back" {
  var game = Rope(still([block(300, -2100, 500, -1900)]))
  game.put(:load, 3000.0, -4000.0)
  expect points_of(game) == [point(0, 0), point(300, -2100), point(3000, -4000)]
  expect counts_of(game) == (24_577, 5423, 0)
  game.put(:load, 0.0, -4000.0)
  expect points_of(game) == [point(0, 0), point(0, -4000)] and counts_of(game) == (24_577, 5423, 0)

  game.put(:winch, 3000.0, 0.0)
  expect points_of(game) == [point(3000, 0), point(300, -1900), point(0, -4000)]
}

test "a steered body goes on as it's steered, and the winch keeps its command" {
  var game = Rope(still())
  game.control(:load, :steer(vec(0.0, -1000.0)))
  game.run_winch(WinchCommand { speed: 1000.0 })
  game.place(:load, vec(0.0, -5000.0), vec(700.0, 0.0))
  expect game.body(:load).velocity == vec(0.0, -1000.0)
  run(edit game, 1000)
  expect game.load_is_at(0.0, -6000.0, 1e-6) and counts_of(game) == (24_000, 6000, 0)
}

test "the fraction of a millimeter that's still on the drum is paid out too, if it's needed" {
  var game = Rope(Setup { ..still(), cord: Cord { ..nylon, stiffness: 1e9 } })
  game.put(:load, 0.0, -3000.0)
  game.run_winch(WinchCommand { speed: -750.0 })
  run(edit game, 1)
  game.run_winch(WinchCommand {})
  (y, mark) = each((-3999.25, 26_000.75), (-3999.5, 26_000.0), (-4000.5, 25_999.0))
  game.put(:load, 0.0, y)
  expect marks_of(game) == [mark, 30_000.0] and F64(game.lengths().on_winch) == mark.floor()
  run(edit game, 10)
  expect game.tensions() == [0.0, 0.0]
}

// The load hangs at rest from a rough, sharp lip, so the span beyond that bears less than it does.
fn hung_from_lip() -> Rope {
  var game = Rope(Setup {
    ..at_lip(),
    scenery: [block(-5000, -1000, 0, 0, 0.4, 1.0)],
    paid_out: 5100,
    load: Body { ..climber(0.0, -3000.0), drag: 2.0 },
    route: [point(100, 100)],
  })

  run(edit game, 20_000)
  game
}

fn are_near(a: [F64], b: [F64], within: F64) -> Bool {
  a.size == b.size and List.filled_by(a.size, i => a[i] - b[i]).all(gap => gap.abs() <= within)
}

test "placing a body just as it is makes no difference to a rope that friction is holding" {
  var game = hung_from_lip()
  game.control(:load, :push(vec(300.0, 0.0)))
  run(edit game, 500)
  var twin = copy game
  end = each(End.all)
  for _ in 0..100 {
    game.place(end, game.body(end).position, game.body(end).velocity)
    expect are_near(marks_of(game), marks_of(twin), 1e-6)
    expect are_near(game.tensions(), twin.tensions(), 1e-3)
    run(edit game, 10)
    run(edit twin, 10)
  }

  expect game.load_is_at(twin.body(:load).position.x, twin.body(:load).position.y, 1e-6)
}

test "rope that's paid out or slackened by a placing isn't sawn on its way over a lip" {
  var game = hung_from_lip()
  game.control(:load, :steer(Vec.zero()))
  (wear, most) = (total_wear(game), game.tensions().max() else 0.0)
  (end, x, y) = each(
    (End.load, 0.0, -9000.0),
    (End.load, 3000.0, -3000.0),
    (End.load, 0.0, -2000.0),
    (End.winch, -4000.0, 600.0),
    (End.winch, -500.0, 300.0),
  )

  game.put(end, x, y)
  expect total_wear(game) == wear
  for _ in 0..200 {
    expect game.tensions().all(tension => tension <= most + 0.01)
    run(edit game, 1)
  }

  // The spans may even out a little of their stretch. A meter sliding over the lip would add 0.4.
  expect total_wear(game) - wear < 0.01
}

test "the tension that's read after a placing is what the stretch that's left gives" {
  var game = Rope(Setup { ..still(), gravity })
  run(edit game, 20_000)
  (y, tension) = each((-3000.0, 0.0), (-4082.4, 392.4), (-5164.8, 633.8))
  game.put(:load, 0.0, y)
  expect game.tensions()[0].is_near(tension, 0.5)
  expect game.path(:load)[0].slack == max(4000.0 + y, 0.0)
  game.control(:load, :steer(Vec.zero()))
  run(edit game, 1)
  expect game.tensions()[0].is_near(tension, 0.5)
}

test "a climber who hangs below a ledge is put back on it by way of the rope" {
  tiles = [block(-5000, -500, 0, 0), block(-5000, -1000, 0, -500)]
  rounded = polygon([(-5000, 0), (-300, 0), (-90, -90), (0, -300), (-90, -900), (-5000, -900)])
  var setup = Setup {
    ..at_lip(),
    scenery: each(at_lip().scenery, tiles, [rounded]),
    paid_out: 9000,
    load: climber(each(200.0, -1500.0), -3000.0),
    route: [point(200, 200), point(200, -3000)],
  }

  end = each(End.all)
  if end is :winch {
    (setup.winch, setup.load, setup.route) = (setup.load, setup.winch, setup.route.reversed())
  }

  var game = Rope(setup)
  game.put(end, each(-400.0, -4500.0), 200.0)
  expect points_of(game).size == 2 and counts_of(game) == (21_000, 9000, 0)
}

// The rope goes over a peg, and the load is 3 m below that.
fn over_peg(obstacle: Polygon) -> Rope {
  Rope(Setup {
    ..still([block(2900, 0, 3000, 100), obstacle]),
    paid_out: 6200,
    load: climber(3000.0, -3000.0),
    route: [point(3200, 300)],
  })
}

test "a load goes around a boulder, and its rope stays hooked on a peg" {
  var game = over_peg(block(1400, -3200, 1600, -2800))
  game.put(:load, 0.0, -3000.0)
  expect points_of(game)
    == [point(0, 0), point(2900, 100), point(3000, 100), point(3000, 0), point(0, -3000)]
}

test "a load isn't placed if it would have to unhook its rope from a peg that's not in the way" {
  var game = over_peg(block(1400, -3200, 1600, -200))
  points = points_of(game)
  expect game.put(:load, 0.0, -3000.0) fails :blocked
  expect points_of(game) == points

  // The game can say which way it goes.
  for (x, y) in [(3000.0, -3500.0), (0.0, -3500.0), (0.0, -3000.0)] { game.put(:load, x, y) }
  expect points_of(game).has(point(3000, 100)) and points_of(game).has(point(1600, -3200))
}

test "a rope that's wound around a post keeps its laps when its load is put behind the post" {
  var game = Rope(Setup {
    ..still([block(-50, -50, 50, 50)]),
    winch: piton(-650.0, -750.0),
    load: piton(50.0, -300.0),
    route: laps(),
  })

  points = points_of(game)
  game.put(:load, -50.0, 300.0)
  expect points.size == 12 and points_of(game) == points[..10] + [point(-50, 300)]
}

test "a tied body can't be placed in a sealed room, however thin its walls are" {
  walls = [
    block(500, -4500, 502, -3500),
    block(1498, -4500, 1500, -3500),
    block(500, -4500, 1500, -4498),
    block(500, -3502, 1500, -3500),
  ]

  var game = Rope(still(walls))
  expect game.put(each(End.all), 1000.0, -4000.0) fails :blocked
}

test "a loose piece is gathered up at a body that's placed behind a wall, near or far" {
  var game = Rope(still([block(500, -90_000, 600, 90_000)]))
  game.cut(28_000)
  end = each(End.all)
  marks = marks_of(game, end)
  x = each(800, 2000, 2001)
  game.put(end, F64(x), -2000.0)
  expect points_of(game, end) == [point(x, -2000), point(x, -2000)] and marks_of(game, end) == marks
  expect game.path(end)[0].slack == 2000.0 and counts_of(game) == (26_000, 2000, 2000)
}

test "a fallen climber is put back on a ledge with the piece that broke off" {
  var game = Rope(Setup {
    ..at_lip(),
    scenery: [block(-5000, -1000, 0, 0, 0.4, 40.0), block(-9000, -21_000, 9000, -20_000, 0.8)],
    paid_out: 7100,
    load: climber(0.0, -5000.0),
    route: [point(100, 100)],
  })

  parting = game.step(5000) else panic("it should break")
  (spots, marks) = (game.worn_spots(), marks_of(game))
  game.put(:load, -3000.0, 200.0)
  run(edit game, 1000)
  expect game.load_is_at(-3000.0, 200.0) and marks_of(game) == marks
  expect game.parting() == parting and game.worn_spots() == spots
}

test "a loose piece is drawn around a peg, and comes off it when it no longer reaches" {
  var game = Rope(still([block(300, -3100, 500, -2900)]))
  game.cut(28_000)
  game.put(:load, 1000.0, -3500.0)
  expect points_of(game) == [point(0, -2000), point(300, -3100), point(1000, -3500)]
  game.put(:load, 1500.0, -4000.0)
  expect points_of(game) == [point(168, -2618), point(300, -3100), point(1500, -4000)]
  game.put(:load, 2700.0, -4900.0)
  expect points_of(game) == [point(1100, -3700), point(2700, -4900)]
}

test "a rope with nothing paid out can be placed, tied or loose" {
  var game = Rope(Setup { ..still(), paid_out: 0, load: climber(0.0, 0.0) })
  run(edit game, 1)
  var loose = copy game
  game.put(each(End.all), 300.0, 400.0)
  run(edit game, 10)
  expect counts_of(game) == (29_500, 500, 0) and game.tensions() == [0.0, 0.0]

  loose.let_go()
  loose.put(:winch, 300.0, 400.0)
  run(edit loose, 10)
  expect counts_of(loose) == (30_000, 0, 0)
    and points_of(loose, :winch).all(at => at == point(300, 400))
}

test "a climber whose rope was cut at a lip is put back on the ledge, with the piece gathered up" {
  var setup = Setup {
    ..at_lip(),
    scenery: [block(-5000, -1000, 0, 0, 0.4), block(-9000, -5000, 9000, -4000, 0.4)],
    paid_out: 9000,
    load: climber(-2000.0, -3800.0),
    route: [point(300, 300), point(300, -1500)],
  }

  (end, other, mark, marks, counts) = each(
    (End.load, End.winch, 25_000, [25_000.0, 30_000.0], (21_000, 4000, 5000)),
    (End.winch, End.load, 26_000, [21_000.0, 26_000.0], (21_000, 5000, 4000)),
  )

  if end is :winch {
    (setup.winch, setup.load, setup.route) = (setup.load, setup.winch, setup.route.reversed())
  }

  var game = Rope(setup)
  game.cut(mark)
  run(edit game, 5000)
  left = game.path(other)
  game.put(end, -2000.0, 200.0)
  expect points_of(game, end) == [point(-2000, 200), point(-2000, 200)]
    and marks_of(game, end) == marks
  expect game.path(other) == left and counts_of(game) == counts

  parting = game.parting() else panic("it was cut")
  expect parting.cause is :cut and parting.rupture.mark == mark and parting.millisecond == 0
}

test "a climber is put on top of a ledge with a step, which is two blocks or many tiles" {
  var tiles = List.filled_by(19, i => {
    (left, bottom) = (i % 10 * 500 - 5000, i / 10 * 500 - 1000)
    block(left, bottom, left + 500, bottom + 500, 0.4)
  })

  var rng = random.new(each(0..3))
  rng.shuffle(edit tiles)
  var game = Rope(Setup {
    ..at_lip(),
    scenery: each(tiles, [block(-5000, -500, -500, 0, 0.4), block(-5000, -1000, 0, -500, 0.4)]),
    paid_out: 5000,
    load: climber(0.0, -3000.0),
    route: [point(300, 300)],
  })

  run(edit game, each(0, 20_000))
  game.put(:load, -1000.0, 200.0)
  expect points_of(game) == [point(-2000, 300), point(-1000, 200)]
  expect counts_of(game) == (25_000, 5000, 0)
}

test "a climber is put on top of a ledge in layers, whichever way each goes around" {
  layers = [block(-5000, -1000, 0, -500, 0.4), block(-5000, -500, 0, 0, 0.4)]
  var game = Rope(Setup {
    ..at_lip(),
    scenery: [each(layers[0], backward(layers[0])), each(layers[1], backward(layers[1]))],
    paid_out: 6000,
    load: climber(-1500.0, -3000.0),
    route: [point(300, 300), point(300, -1500)],
  })

  game.put(:load, -400.0, 200.0)
  expect points_of(game) == [point(-2000, 300), point(-400, 200)]
  expect counts_of(game) == (24_000, 6000, 0)
}

test "an anchor that's placed every frame pays out each time, and one that's steered doesn't" {
  var placed = Rope(Setup { ..still(), gravity })
  run(edit placed, 20_000)
  var steered = copy placed
  for _ in 0..100 {
    placed.put(:winch, 0.0, placed.body(:winch).position.y + 0.01)
    run(edit placed, 16)
  }

  steered.control(:winch, :steer(vec(0.0, 0.625)))
  run(edit steered, 1600)
  expect counts_of(placed) == (25_900, 4100, 0) and counts_of(steered) == (26_000, 4000, 0)
  for game in [placed, steered] {
    expect (game.body(:winch).position - vec(0.0, 1.0)).length() < 1e-6
  }
}

test "a placing whose straight way is open can leave the rope looped around a ledge" {
  (x, is_looped) = each((-4000.0, true), (-2000.0, false))
  (ledge, route) = (slab(-1000, -300, 0, 0), [point(300, 100), point(300, -600)])
  var game = Rope(scene([ledge], piton(-500.0, 100.0), route, climber(x, -2000.0), 5157))
  game.put(:load, -900.0, 200.0)
  corners = [point(0, 0), point(0, -300), point(-1000, -300), point(-1000, 0)]
  bends = corners.filter(_ => is_looped)
  expect points_of(game) == [point(-500, 100)][..] + bends + [point(-900, 200)]
  expect counts_of(game) == (24_843, 5157, 0)
}
