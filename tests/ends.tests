// Lets go, cuts and ties on through the library's exports.

import /rope { End, Lengths, Rope, Setup }
import /src/body { Body }
import /src/grid { Vec }
import /src/piece { Cord }
import /src/scenery { Polygon }
import /src/shapes { anchor, block, gravity, point, vec, weight }
import /src/winch { WinchCommand }

const nylon = Cord { stiffness: 20_000.0, damping: 0.04, strength: 20_000.0, toughness: 2000.0 }

fn piton(x: F64, y: F64) -> Body { Body { ..anchor(x, y), radius: 50.0 } }

fn climber(x: F64, y: F64) -> Body { weight(x, y, 80.0, 200.0) }

// There's no gravity, and the rope is straight and just tight.
fn still(scenery: [Polygon] = []) -> Setup {
  Setup {
    scenery,
    gravity: Vec.zero(),
    cord: nylon,
    length: 30_000,
    paid_out: 4000,
    winch: piton(0.0, 0.0),
    load: climber(0.0, -4000.0),
  }
}

fn Rope.run(edit self, milliseconds: u32) { expect @step(milliseconds) is none }

fn Rope.counts(self) -> (Int, Int, Int) {
  Lengths { on_winch, paid_out, cut_off } = @lengths()
  (on_winch, paid_out, cut_off)
}

// Returns the loose end of the piece that's tied to an end.
fn Rope.tip(self, end: End) -> Vec {
  path = @path(end)
  path[if end is :winch { path.size - 1 } else { 0 }].at.place()
}

fn is_close(a: Vec, b: Vec, within: F64 = 20.0) -> Bool { (a - b).length() <= within }

fn Rope.marks(self, end: End) -> List<F64> { @path(end).map(point => point.mark) }

fn Rope.worn_marks(self) -> List<Int> { @worn_spots().map(spot => spot.mark) }

test "a cut parts a tied rope, and trims a loose one" {
  var game = Rope(still())
  expect game.cut(each(26_000, -1, Int.min_value())) fails :on_winch
  expect game.cut(each(30_000, Int.max_value())) fails :past_end
  expect game.counts() == (26_000, 4000, 0) and game.parting() is none

  game.cut(28_500)
  parting = game.parting() else panic("it was cut")
  expect game.counts() == (26_000, 2500, 1500)
  expect End.all.all(end => is_close(game.tip(end), vec(0.0, -2500.0)))
  expect parting.cause is :cut and parting.millisecond == 0 and parting.rupture.mark == 28_500
  expect parting.rupture.position == vec(0.0, -2500.0)
  game.run(16)

  expect game.cut(29_000) fails :past_end
  far = game.path(:load)
  game.cut(28_000)
  expect game.counts() == (26_000, 2000, 2000) and is_close(game.tip(:winch), vec(0.0, -2000.0))
  expect game.marks(:load) == [28_500.0, 30_000.0] and game.path(:load) == far
  expect game.parting() == parting
}

test "a rope that's cut under load says what it bore, springs back and drops its load" {
  var game = Rope(Setup { ..still(), gravity })
  game.run(12_000)
  load = game.body(:load)
  game.cut(27_000)
  rupture = game.parting()?.rupture else panic("it was cut")
  expect rupture.tension.is_near(784.8, 0.1) and rupture.position == load.position / 4.0
  expect game.body(:load) == load and game.path(:load)[0].tension == 0.0
  expect is_close(game.tip(:winch), vec(0.0, -1000.0), 1.0)
  expect is_close(game.tip(:load), load.position + vec(0.0, 3000.0), 1.0)

  game.run(100)
  expect game.body(:load).velocity.y.is_near(-981.0, 0.1)
}

// The path is 3,000 mm long. It goes up one side of a beam, across it and down the other.
fn over_beam(paid_out: Int) -> Setup {
  Setup {
    ..still([block(300, -100, 700, 0)]),
    paid_out,
    winch: piton(-200.0, -1200.0),
    load: piton(1200.0, -1200.0),
    route: [point(0, 500), point(1000, 500)],
  }
}

test "a slack rope is cut where its path has the mark, and neither piece gains a bend" {
  var game = Rope(over_beam(9000))
  game.cut(22_950)
  expect game.counts() == (21_000, 1950, 7050)
  expect End.all.all(end => is_close(game.tip(end), vec(50.0, -600.0), 1.0))
  expect game.marks(:winch) == [21_000.0, 22_950.0] and game.path(:load).size == 4
  expect game.path(:winch)[0].slack.is_near(1300.0, 1e-6)

  game.cut(21_390)
  expect is_close(game.tip(:winch), vec(-150.0, -1080.0), 1.0)
}

// The rope has just been sawn through on the corner of a ledge.
fn frayed() -> Rope {
  var game = Rope(Setup {
    ..still([block(-5000, -1000, 0, 0, 0.4, 40.0)]),
    gravity,
    paid_out: 7100,
    winch: piton(-2000.0, 300.0),
    load: climber(0.0, -5000.0),
    route: [point(100, 100)],
  })

  parting = game.step(370) else panic("it should break")
  expect parting.cause is :broke and parting.millisecond == 370 and parting.rupture.mark == 24_875
  expect game.worn_spots().any(spot => spot.mark == 24_850 and spot.wear.is_near(0.93, 0.005))
  game
}

test "trimming keeps the wear that's on the load's piece, and the news of the break" {
  var game = frayed()
  (spots, parting) = (game.worn_spots(), game.parting())
  game.cut(24_850)
  expect game.worn_spots() == spots and game.parting() == parting
}

test "a worn spot that's trimmed away is no longer listed" {
  var setup = over_beam(3000)
  setup.scenery = [block(300, -100, 700, 0, 0.0, 1.0)]
  setup.load = climber(1200.0, -1200.0)
  var game = Rope(setup)
  game.control(:load, :push(vec(500.0, -1200.0)))
  game.run(1000)
  worn = game.worn_marks()
  expect worn.has(28_200) and worn.has(28_250) and worn.has(28_650)

  game.cut(28_500)
  expect game.worn_marks() == worn
  game.cut(28_251)
  expect game.worn_marks() == worn.filter(mark => mark <= 28_250 or mark >= 28_500)
  game.cut(28_250)
  expect game.worn_marks() == worn.filter(mark => mark < 28_250 or mark >= 28_500)
}
