// Saws the rope on sharp corners, through the library's exports.

import /rope { Lengths, Parting, Rope, Setup }
import /src/cord { Cord }
import /src/scenery { Drive }
import /src/shapes { anchor, nylon, point, steel, vec, weight }
import /src/wear { spot_length }
import /src/winch { WinchCommand }
import ./play { length_of, run, run_until_break, total_wear }
import ./scenes { left_beam, over_edge, over_two_beams, right_beam }

fn Rope.wear_at(self, mark: Int) -> F64 {
  @worn_spots().first_where(spot => spot.mark == mark)?.wear else 0.0
}

test "hauling over an edge wears just the rope that passed, by sharpness, pressure and distance" {
  sharpness = each(0.5, 2.0)
  var rope = Rope(over_edge(sharpness, steel))
  rope.run_winch(WinchCommand { speed: -500.0, max_pull: 1000.0 })
  run(edit rope, 2500)
  spots = rope.worn_spots()
  expect spots.all(spot => 27_000 - spot_length <= spot.mark < 28_250)
  for mark in 27_500..28_000 by spot_length {
    expect rope.wear_at(mark).is_near(sharpness * 784.8 * 2.0.sqrt() * 0.05 / 2000.0, 1e-4)
  }
}

test "each bend saws by the sharpness of its own corner" {
  (left, right) = each((0.0, 2.0), (2.0, 0.0), (0.5, 1.5))
  var rope = Rope(Setup {
    ..over_two_beams(left_beam(0.0, left), right_beam(0.0, right), 80.0, 80.0),
    winch: anchor(-500.0, -5000.0),
    cord: steel,
  })

  // The corners start at the marks 24,000 and 25,000, and less than a meter passes over each.
  rope.run_winch(WinchCommand { speed: -500.0, max_pull: 1000.0 })
  run(edit rope, 1500)
  per_sharpness = 784.8 * 2.0.sqrt() * 0.05 / 2000.0
  expect rope.wear_at(24_400).is_near(left * per_sharpness, 1e-4)
  expect rope.wear_at(25_400).is_near(right * per_sharpness, 1e-4)
}

test "a smooth edge, a slack rope and a rope at rest do no harm" {
  haul = WinchCommand { speed: -500.0, max_pull: 1000.0 }
  var smooth = Rope(over_edge(0.0))
  var slack = Rope(Setup { ..over_edge(1.0), load: anchor(2000.0, -3000.0), paid_out: 6100 })
  smooth.run_winch(haul)
  slack.run_winch(haul)
  run(edit smooth, 2000)
  run(edit slack, 2000)
  expect smooth.worn_spots() == [] and slack.worn_spots() == []

  var resting = Rope(over_edge(1.0))
  run(edit resting, 20_000)
  settled = total_wear(resting)
  run(edit resting, 20_000)
  expect settled > 0.0 and total_wear(resting).is_near(settled, 1e-6)
}

test "a bungee cord that's stretched to three times its length comes to rest on an edge unharmed" {
  bungee = Cord { ..nylon, stiffness: 400.0, damping: 0.0 }
  var setup = over_edge(0.1, bungee)
  setup.load.drag = 3.0
  var rope = Rope(setup)
  run(edit rope, 30_000)
  expect rope.worn_spots().all(spot => spot.wear < 0.01)
}

test "swinging saws through the rope at the edge, and each body keeps its piece" {
  var rope =
    Rope(Setup { ..over_edge(4.0), load: weight(3800.0, -2400.0), route: [point(2500, 500)] })
  Parting { millisecond, rupture, .. } = run_until_break(edit rope, 30_000)
  expect millisecond > 2000 and rupture.wear > 0.8
  expect rupture.tension > 20_000.0 * (1.0 - rupture.wear)
  expect (rupture.position - vec(2000.0, 0.0)).length() < 150.0

  lengths = rope.lengths()
  expect lengths
    == Lengths { on_winch: 25_000, paid_out: rupture.mark - 25_000, cut_off: 30_000 - rupture.mark }

  // The load falls freely, and its piece streams out behind it.
  speed = rope.body(:load).velocity.y
  run(edit rope, 5000)
  expect rope.body(:load).velocity.y.is_near(speed - 5.0 * 9810.0, 0.001)
  expect length_of(rope, :load).is_near(F64(lengths.cut_off), 5.0)
  expect length_of(rope, :winch) < F64(lengths.paid_out) + 5.0

  rope.run_winch(WinchCommand { speed: -1000.0 })
  run(edit rope, 3000)
  expect rope.lengths() == Lengths { ..lengths, on_winch: rupture.mark, paid_out: 0 }
  expect length_of(rope, :winch) < 5.0
}

test "a worn spot parts under a later load, away from the edge that wore it" {
  var rope = Rope(over_edge(2.0))
  run(edit rope, 5000)
  worst = rope.worn_spots().max_by(spot => spot.wear) else panic("the bounce should wear it")
  rope.drive(0, Drive { velocity: vec(-1500.0, -1500.0) })
  rope.control(:load, :steer(vec(0.0, 1000.0)))
  run(edit rope, 2000)
  rope.control(:load, :steer(vec(500.0, 0.0)))
  rupture = rope.step(30_000)?.rupture else panic("it should part")
  expect rupture.mark == worst.mark + spot_length / 2
  expect rupture.tension.is_near(20_000.0 * (1.0 - rupture.wear), 10.0)
    and rupture.tension < 19_000.0
}
