// Checks textbook laws through the library's exports, with numbers drawn from across their ranges.

import random
import /rope { Rope, Setup }
import /src/body { Body }
import /src/piece { Cord }
import /src/shapes { anchor, gravity, weight }

// Every power of ten between the two is as likely as any other.
fn spread(edit rng: random.Rng, low: F64, high: F64) -> F64 { low * (high / low).pow(rng.float()) }

// It settles quickly, and never parts.
fn cord_of(stiffness: F64) -> Cord {
  Cord { stiffness, damping: 0.1, strength: 1e12, toughness: 1e12 }
}

fn hanging(load: Body, cord: Cord) -> Setup {
  Setup { scenery: [], gravity, cord, length: 9000, paid_out: 1000, winch: anchor(0.0, 0.0), load }
}

test "a hanging body puts its whole weight on the rope, whatever its mass and its drag" {
  var rng = random.new(each(0..30))
  mass = spread(edit rng, 0.001, 50_000.0)
  load = Body { ..weight(0.0, -1000.0, mass), drag: spread(edit rng, 0.01, 1000.0) }
  newtons = mass * 9.81
  var game = Rope(hanging(load, cord_of(2000.0 * newtons)))
  _ = game.step(3000)
  expect (game.path(:load)[0].tension / newtons).is_near(1.0, 1e-6)
}
