// Makes ropes, and has bad setups refused, through the library's exports.

import /rope { Rope }
import /src/body { Body }
import /src/cord { Cord }
import /src/shapes { anchor, block, nylon, polygon, steel, vec, weight }
import ./play { run }
import ./scenes { hanging }

test "a setup that can't be built is refused, with the reason" {
  load = weight(0.0, -3000.0)
  expect Rope(hanging(load, 30_001)) fails :more_paid_out_than_length
  expect Rope(hanging(load, 2999)) fails :too_short(3000)
  expect Rope(hanging(load, 3000, nylon, [polygon([])])) fails :bad_polygon(:too_few_vertices(0))
  expect Rope(hanging(load, 3000, nylon, [block(-999, -999, 999, 999)])) fails :no_room(:winch)
  expect Rope(hanging(load, 3000, nylon, [block(50, -4000, 99, -999)])) fails :no_room(:load)
  expect Rope(hanging(weight(F64.nan(), 0.0), 3000)) fails :no_room(:load)
  expect Rope(hanging(load, 3000, nylon, [block(-99, -999, 99, -900)])) fails :route_blocked(0)
}

test "the length that a setup is told to pay out is enough to reach its load" {
  cable = Cord { ..steel, strength: 20_000.0 }
  load = anchor(4000.9, 0.0)
  expect Rope(hanging(load, 4000, cable)) fails :too_short(4001)
  var rope = Rope(hanging(load, 4001, cable))
  run(edit rope, 10)
  expect Rope(hanging(anchor(4000.000000001, 0.0), 4000, cable)) succeeds
}

test "a body that's steered in the setup has that velocity from the start" {
  var rope = Rope(hanging(Body { ..weight(0.0, -900.0), control: :steer(vec(1000.0, 0.0)) }, 4000))
  expect rope.body(:load).velocity == vec(1000.0, 0.0)
  run(edit rope, 1)
  expect rope.body(:load).position == vec(1.0, -900.0)
}
