// Hangs two bodies over scenery that turns or drifts, through the library's exports.

import /rope { End, Rope, Setup }
import /src/piece { Cord }
import /src/scenery { Drive, Polygon }
import /src/shapes { gravity, point, polygon, rim, vec, weight }

const nylon = Cord { stiffness: 20_000.0, damping: 0.04, strength: 20_000.0, toughness: 2000.0 }

// The bodies have come to rest on either side of some scenery that's 1 m wide. The load is 80 kg.
fn hung_over(scenery: [Polygon], stiffness: F64, winch_mass: F64, paid_out: Int = 21_572) -> Rope {
  var game = Rope(Setup {
    scenery,
    gravity,
    cord: Cord { ..nylon, stiffness },
    length: 30_000,
    paid_out,
    winch: weight(-500.0, -10_000.0, winch_mass, 200.0),
    load: weight(500.0, -10_000.0, 80.0, 200.0),
    route: [point(-1000, 0), point(-1000, 1000), point(1000, 1000), point(1000, 0)],
  })

  expect game.step(20_000) is none
  game
}

fn wheel(count: Size, friction: F64) -> Polygon {
  Polygon { ..polygon(rim(500.0, count)), friction }
}

fn Rope.most_tension(self) -> F64 {
  @path(:load).map(node => node.tension).max() else panic("it's tied")
}

test "a cable goes on hanging over a round wheel that turns, and bears just its bodies" {
  set_time_limit(120s)
  friction = each(0.0, 0.4)
  var game = hung_over([wheel(128, friction)], 1e8, 80.0)
  hung = End.all.map(end => game.body(end).position)
  game.drive(0, Drive { spin: 0.2 })
  for _ in 0..30_000 {
    expect game.step(1) is none and game.most_tension() <= 1600.0
    if friction > 0.0 { continue }
    for i, end in End.all { expect (game.body(end).position - hung[i]).length() <= 10.0 }
  }
}

test "a rough wheel lifts a load with its rim" {
  set_time_limit(120s)
  var game = hung_over([wheel(256, 0.4)], each(20_000.0, 1e6), 40.0)
  start = game.body(:load).position.y
  game.drive(0, Drive { spin: 0.2 })
  expect game.step(30_000) is none
  expect (game.body(:load).position.y - start).is_near(3000.0, 30.0)
}

test "a beam lifts a load, though its two halves have different origins" {
  halves = [
    Polygon { ..polygon([(-300, 100), (-300, -400), (700, 100)]), origin: point(-200, -100) },
    Polygon { ..polygon([(-700, -100), (300, -100), (300, 400)]), origin: point(200, -400) },
  ]

  var game =
    hung_over(halves.map(half => Polygon { ..half, friction: 0.4 }), 20_000.0, 40.0, 21_000)
  start = game.body(:load).position.y
  for half in 0..2 { game.drive(half, Drive { velocity: vec(0.0, 50.0) }) }
  expect game.step(60_000) is none
  expect (game.body(:load).position.y - start).is_near(3000.0, 1.0)
}
