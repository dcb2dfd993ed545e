// Lets go, cuts and ties on through the library's exports.

import /rope { End, Rope, Setup }
import /src/body { Body }
import /src/cord { Cord }
import /src/grid { Vec }
import /src/scenery { Drive }
import /src/shapes { block, climber, gravity, laps, nylon, piton, point, slab, vec, weight }
import /src/winch { WinchCommand }
import ./play { corners_of, counts_of, marks_of, points_of, run, state_of }
import ./scenes { over_wheel, scene, still }

// Returns the loose end of the piece that's tied to an end.
fn Rope.tip(self, end: End) -> Vec {
  path = @path(end)
  path[if end is :winch { path.size - 1 } else { 0 }].at.place()
}

fn is_close(a: Vec, b: Vec, within: F64 = 20.0) -> Bool { (a - b).length() <= within }

fn Rope.worn_marks(self) -> List<Int> { @worn_spots().map(spot => spot.mark) }

test "a cut parts a tied rope, and trims a loose one" {
  var game = Rope(still())
  expect game.cut(each(26_000, -1, Int.min_value())) fails :on_winch
  expect game.cut(each(30_000, Int.max_value())) fails :past_end
  expect counts_of(game) == (26_000, 4000, 0) and game.parting() is none

  game.cut(28_500)
  parting = game.parting() else panic("it was cut")
  expect counts_of(game) == (26_000, 2500, 1500)
  expect End.all.all(end => is_close(game.tip(end), vec(0.0, -2500.0)))
  expect parting.cause is :cut and parting.millisecond == 0 and parting.rupture.mark == 28_500
  expect parting.rupture.position == vec(0.0, -2500.0)
  run(edit game, 16)

  expect game.cut(29_000) fails :past_end
  far = game.path(:load)
  game.cut(28_000)
  expect counts_of(game) == (26_000, 2000, 2000) and is_close(game.tip(:winch), vec(0.0, -2000.0))
  expect marks_of(game, :load) == [28_500.0, 30_000.0] and game.path(:load) == far
  expect game.parting() == parting
}

test "a rope that's cut under load says what it bore, springs back and drops its load" {
  var game = Rope(Setup { ..still(), gravity })
  run(edit game, 12_000)
  load = game.body(:load)
  game.cut(27_000)
  rupture = game.parting()?.rupture else panic("it was cut")
  expect rupture.tension.is_near(784.8, 0.1) and rupture.position == load.position / 4.0
  expect game.body(:load) == load and game.path(:load)[0].tension == 0.0
  expect is_close(game.tip(:winch), vec(0.0, -1000.0), 1.0)
  expect is_close(game.tip(:load), load.position + vec(0.0, 3000.0), 1.0)

  run(edit game, 100)
  expect game.body(:load).velocity.y.is_near(-981.0, 0.1)
}

// The path is 3,000 mm long. It goes up one side of a beam, across it and down the other.
fn between_pitons(paid_out: Int) -> Setup {
  Setup {
    ..still([block(300, -100, 700, 0)]),
    paid_out,
    winch: piton(-200.0, -1200.0),
    load: piton(1200.0, -1200.0),
    route: [point(0, 500), point(1000, 500)],
  }
}

test "a slack rope is cut where its path has the mark, and neither piece gains a bend" {
  var game = Rope(between_pitons(9000))
  game.cut(22_950)
  expect counts_of(game) == (21_000, 1950, 7050)
  expect End.all.all(end => is_close(game.tip(end), vec(50.0, -600.0), 1.0))
  expect marks_of(game, :winch) == [21_000.0, 22_950.0] and game.path(:load).size == 4
  expect game.path(:winch)[0].slack.is_near(1300.0, 1e-6)

  game.cut(21_390)
  expect is_close(game.tip(:winch), vec(-150.0, -1080.0), 1.0)
}

// The rope has just been sawn through on the corner of a ledge.
fn frayed() -> Rope {
  var game = Rope(Setup {
    ..still([block(-5000, -1000, 0, 0, 0.4, 40.0)]),
    gravity,
    paid_out: 7100,
    winch: piton(-2000.0, 300.0),
    load: climber(0.0, -5000.0),
    route: [point(100, 100)],
  })

  parting = game.step(370) else panic("it should break")
  expect parting.cause is :broke and parting.millisecond == 370 and parting.rupture.mark == 24_875
  expect game.worn_spots().any(spot => spot.mark == 24_850 and spot.wear.is_near(0.93, 0.005))
  game
}

test "trimming keeps the wear that's on the load's piece, and the news of the break" {
  var game = frayed()
  (spots, parting) = (game.worn_spots(), game.parting())
  game.cut(24_850)
  expect game.worn_spots() == spots and game.parting() == parting
}

test "a worn spot that's trimmed away is no longer listed" {
  var setup = between_pitons(3000)
  setup.scenery = [block(300, -100, 700, 0, 0.0, 1.0)]
  setup.load = climber(1200.0, -1200.0)
  var game = Rope(setup)
  game.control(:load, :push(vec(500.0, -1200.0)))
  run(edit game, 1000)
  worn = game.worn_marks()
  expect worn.has(28_200) and worn.has(28_250) and worn.has(28_650)

  game.cut(28_500)
  expect game.worn_marks() == worn
  game.cut(28_251)
  expect game.worn_marks() == worn.filter(mark => mark <= 28_250 or mark >= 28_500)
  game.cut(28_250)
  expect game.worn_marks() == worn.filter(mark => mark < 28_250 or mark >= 28_500)
}

test "a climber who lets go in a swing flies on, and the rope springs back" {
  var game = Rope(Setup { ..still(), gravity, load: climber(2400.0, -3200.0) })
  run(edit game, 1000)
  load = game.body(:load)
  expect is_close(load.position, vec(248.0, -4216.0), 1.0)
  expect is_close(load.velocity, vec(-3970.0, -573.0), 1.0)

  game.let_go()
  expect game.body(:load) == load and game.path(:load) == []
  expect counts_of(game) == (26_000, 4000, 0) and is_close(game.tip(:winch), vec(235.0, -3993.0))
  expect game.let_go() fails :already_loose

  run(edit game, 500)
  expect is_close(game.body(:load).velocity, vec(-3970.0, -5478.0), 1.0)
  parting = game.parting() else panic("it was let go")
  expect parting.cause is :let_go and parting.millisecond == 1000
  expect parting.rupture.mark == 30_000 and parting.rupture.position == load.position
}

test "a rope that was let go can be trimmed, and one that was cut can't be let go" {
  var game = Rope(still())
  game.let_go()
  parting = game.parting()
  game.cut(29_000)
  expect counts_of(game) == (26_000, 3000, 1000) and game.parting() == parting
  expect game.path(:load) == [] and game.body(:load) == still().load

  var parted = Rope(still())
  parted.cut(29_000)
  expect parted.let_go() fails :already_loose
}

test "a slack rope that's let go stays on its bends, and one with nothing paid out is in its winch" {
  var game = Rope(between_pitons(9000))
  path = game.path(:winch)
  game.let_go()
  expect game.path(:winch) == path

  var wound = Rope(Setup { ..still(), paid_out: 0, load: climber(0.0, 0.0) })
  wound.let_go()
  run(edit wound, 10)
  expect wound.tip(:winch) == vec(0.0, 0.0) and counts_of(wound) == (30_000, 0, 0)
}

test "a load that was let go keeps its control, and can be given another" {
  var game = Rope(still())
  game.control(:load, :push(vec(80.0, 0.0)))
  game.let_go()
  run(edit game, 1000)
  expect is_close(game.body(:load).velocity, vec(1000.0, 0.0), 1e-6)
  game.control(:load, :steer(vec(0.0, -500.0)))
  run(edit game, 1000)
  expect is_close(game.body(:load).position, vec(499.5, -4500.0), 1e-6)
  expect game.tip(:winch) == vec(0.0, -4000.0)
}

test "a load that was let go lands on a lift, and rides on it" {
  var game = Rope(Setup { ..still([block(-9000, -6000, 9000, -5900, 0.8)]), gravity })
  game.let_go()
  game.drive(0, Drive { velocity: vec(500.0, 200.0) })
  run(edit game, 2000)
  expect is_close(game.body(:load).velocity, vec(500.0, 200.0), 0.001)
  expect game.body(:load).position.y.is_near(-5300.0, 0.01)
}

test "the fastest small load can't pass through the thinnest wall once it's let go" {
  bullet = Body { ..weight(0.0, -4000.0, 1.0, 10.0), velocity: vec(100_000.0, 0.0) }
  var game = Rope(Setup { ..still([block(each(500, 537), -5000, 539, 5000)]), load: bullet })
  game.let_go()
  run(edit game, 50)
  expect game.body(:load).position.x < 530.0
}

// One jaw is on each side of the load.
fn in_vise() -> Rope {
  Rope(still([block(-1300, -4500, -300, -3500), block(300, -4500, 1300, -3500)]))
}

test "a load that was let go is pushed aside by a solid, and holds back one that would crush it" {
  var game = in_vise()
  game.let_go()
  game.cut(28_000)
  game.drive(1, Drive { velocity: vec(-500.0, 0.0) })
  run(edit game, 2000)
  expect game.solid(1)?.is_held == true
  expect -120.0 <= game.body(:load).position.x <= -100.0
}

test "a body is tied on if it's within reach, and the winch pays out to it" {
  var game = Rope(still())
  expect game.tie_on(climber(0.0, -4000.0)) fails :not_loose
  game.let_go()
  expect game.tie_on(climber(0.0, -5201.0)) fails :too_far

  game.tie_on(climber(0.0, -5200.0))
  expect counts_of(game) == (24_800, 5200, 0) and game.parting() is none
  run(edit game, 1000)
  expect game.body(:load) == climber(0.0, -5200.0) and game.path(:load)[0].tension == 0.0
  expect counts_of(game) == (24_800, 5200, 0)
}

test "a winch that hasn't enough rope says how much is missing" {
  var game = Rope(Setup { ..still(), length: 5000 })
  game.let_go()
  expect game.tie_on(climber(0.0, -5200.0)) fails :short_by(200)
  expect counts_of(game) == (1000, 4000, 0)

  // What's been cut off doesn't count.
  game.cut(4900)
  expect game.tie_on(climber(0.0, -4900.5)) fails :short_by(1)
  game.tie_on(climber(0.0, -4900.0))
  expect counts_of(game) == (0, 4900, 100)
}

test "a rope is tied on around a shelf, but not in it or through it" {
  var game = Rope(still([block(300, -3700, 2000, -3600)]))
  game.let_go()
  expect game.tie_on(weight(700.0, -3650.0)) fails :no_room
  expect game.tie_on(weight(700.0, -3400.0)) fails :blocked

  game.tie_on(weight(700.0, -4000.0))
  expect points_of(game) == [point(0, 0), point(300, -3700), point(700, -4000)]
  expect counts_of(game) == (25_787, 4213, 0)
}

test "a body is refused for the first reason that applies" {
  var game = Rope(Setup { ..still([block(300, -9000, 400, -3600)]), length: 4000 })
  expect game.tie_on(weight(350.0, -8000.0)) fails :not_loose
  game.let_go()
  expect game.tie_on(weight(each(350.0, F64.nan(), 2e8), -8000.0)) fails :no_room
  expect game.tie_on(weight(700.0, -8000.0)) fails :too_far
  expect game.tie_on(weight(700.0, -4500.0)) fails :blocked
  expect game.tie_on(weight(0.0, -4500.0)) fails :short_by(500)
}

test "the line to a body has to miss the scenery by as much as a route does" {
  var grazed = Rope(still([block(2, -4400, 400, -4300)]))
  var missed = Rope(still([block(3, -4400, 400, -4300)]))
  grazed.let_go()
  missed.let_go()
  expect grazed.tie_on(weight(0.0, -5000.0)) fails :blocked
  expect missed.tie_on(weight(0.0, -5000.0)) succeeds
}

test "the fraction of a millimeter that's still on the drum is paid out too, if it's needed" {
  cable = Cord { ..nylon, stiffness: 1e9 }
  var game = Rope(Setup { ..still(), cord: cable })
  game.let_go()
  game.run_winch(WinchCommand { speed: -750.0 })
  run(edit game, 1)
  game.run_winch(WinchCommand {})
  (y, mark) = each((-3999.0, 26_000.75), (-3999.25, 26_000.75), (-3999.5, 26_000.0))
  game.tie_on(piton(0.0, y))
  expect counts_of(game) == (26_000, 4000, 0) and marks_of(game, :load) == [mark, 30_000.0]
  run(edit game, 10)
  expect game.path(:load)[0].tension == 0.0
}

test "a frayed end that's tied on breaks again in its worn spot" {
  var game = frayed()
  worn = game.worn_spots().filter(spot => spot.mark == 24_850)
  game.tie_on(piton(-500.0, 300.0))
  expect counts_of(game) == (22_900, 1975, 5125) and game.worn_spots() == worn

  game.run_winch(WinchCommand { speed: -100.0, max_pull: 3000.0 })
  parting = game.step(10_000) else panic("it should break")
  expect parting.cause is :broke and game.parting() == parting
  expect 24_850 <= parting.rupture.mark < 24_900 and 1300.0 < parting.rupture.tension < 1400.0

  // It broke at the knot, so none of the spot is left on the load.
  game.cut(24_850)
  expect game.worn_spots() == []
}

test "a frayed end that's trimmed first holds" {
  var game = frayed()
  game.cut(24_850)
  game.tie_on(piton(-500.0, 300.0))
  expect counts_of(game) == (22_900, 1950, 5150) and game.worn_spots() == []

  game.run_winch(WinchCommand { speed: -100.0, max_pull: 3000.0 })
  run(edit game, 10_000)
  expect game.parting() is none and game.path(:load)[0].tension.is_near(3000.0, 0.1)
}

test "a rope can be reeled in and thrown again" {
  var game = Rope(still())
  game.let_go()
  game.run_winch(WinchCommand { speed: -2000.0 })
  run(edit game, 2500)
  expect counts_of(game) == (30_000, 0, 0)

  game.tie_on(Body { ..weight(0.0, 0.0, 1.0, 30.0), velocity: vec(5000.0, 0.0) })
  game.run_winch(WinchCommand { speed: 6000.0 })
  run(edit game, 1000)
  expect is_close(game.body(:load).position, vec(5000.0, 0.0), 1.0)
  expect counts_of(game) == (24_000, 6000, 0)
}

test "the old load leaves the scene, and no longer holds a solid back" {
  var game = in_vise()
  if each(false, true) { game.let_go() }
  game.cut(28_000)
  game.drive(1, Drive { velocity: vec(-500.0, 0.0) })
  run(edit game, 2000)
  held = state_of(game, 1)
  expect held.is_held

  game.tie_on(climber(0.0, -2000.0))
  expect counts_of(game) == (26_000, 2000, 2000) and game.solid(1) == held
  run(edit game, 1000)
  freed = state_of(game, 1)
  expect not freed.is_held and is_close(freed.pose.origin, held.pose.origin - vec(500.0, 0.0), 1e-6)
}

test "a steered body that's tied on has that velocity at once, and the winch keeps its command" {
  var game = Rope(still())
  game.run_winch(WinchCommand { speed: 1000.0 })
  game.let_go()
  game.tie_on(Body { ..climber(0.0, -4000.0), control: :steer(vec(0.0, 1000.0)) })
  expect game.body(:load).velocity == vec(0.0, 1000.0)
  run(edit game, 1000)
  expect counts_of(game) == (25_000, 5000, 0)
}

test "a rope that's wound around a post keeps its laps" {
  var game = Rope(Setup {
    ..still([block(-50, -50, 50, 50)]),
    winch: piton(-650.0, -750.0),
    load: piton(50.0, -300.0),
    route: laps(),
  })

  corners = corners_of(game)
  game.let_go()
  game.tie_on(piton(300.0, -900.0))
  expect corners.size == 10 and corners_of(game) == corners
}

test "a load lets go over a wheel that has turned, and is tied on again" {
  set_time_limit(120s)
  var game = Rope(over_wheel())
  run(edit game, 20_000)
  game.drive(0, Drive { spin: 0.2 })
  run(edit game, 1000)
  game.drive(0, Drive {})
  run(edit game, 10_000)

  game.let_go()
  parting = game.parting() else panic("it was let go")
  expect parting.cause is :let_go and parting.millisecond == 31_000
  expect parting.rupture.mark == 30_000 and parting.rupture.tension.is_near(784.8, 0.1)

  game.tie_on(game.body(:load))
  expect counts_of(game) == (7573, 22_427, 0)
}

test "a piece that was gathered up is tied on from its body, and keeps its slack" {
  scenery = [slab(-5000, -1000, 0, 0), slab(-9000, -5000, 9000, -4000)]
  route = [point(300, -1500), point(300, 300)]
  var game = Rope(scene(scenery, climber(-2000.0, -3800.0), route, piton(-2000.0, 300.0), 9000))
  game.cut(26_000)
  run(edit game, 5000)
  game.place(:winch, vec(-2000.0, 200.0), Vec.zero())
  expect game.tie_on(piton(-949.0, 200.0)) fails :too_far

  game.tie_on(piton(-950.0, 200.0))
  expect points_of(game) == [point(-2000, 200), point(-950, 200)]
  expect game.path(:load)[0].slack == 3950.0 and counts_of(game) == (21_000, 5000, 4000)
}
