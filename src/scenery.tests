import ./shapes { block, point, polygon }

fn start_at(x: Int, y: Int) -> Site { Site { id: grid.start_id, at: point(x, y) } }

fn end_at(x: Int, y: Int) -> Site { Site { id: grid.end_id, at: point(x, y) } }

// A U that's open at the top, in either direction.
fn cup(is_reversed: Bool) -> Scenery {
  corners = [(0, 0), (30, 0), (30, 30), (20, 30), (20, 10), (10, 10), (10, 30), (0, 30)]
  Scenery([polygon(if is_reversed { corners.reversed() } else { copy corners[..] })])
}

test "a polygon that isn't a proper solid is refused, by its index" {
  good = block(0, 0, 10, 10)
  expect Scenery([good, polygon([(0, 0), (9, 9)])]) fails :too_few_vertices(1)
  expect Scenery([Polygon { ..good, origin: point(grid.extent, 0) }]) fails :outside_world(0)

  bow_tie = polygon([(0, 0), (50, 50), (50, 0), (0, 50)])
  flat = polygon([(0, 0), (50, 0), (90, 0)])
  repeated = polygon([(0, 0), (50, 0), (50, 0), (0, 50)])
  expect Scenery([good, each(bow_tie, flat, repeated, block(0, 0, 50, 1))]) fails :touches_itself(1)
}

test "solids may be thin, sharp, flush or overlapping, and there may be none" {
  blade = polygon([(0, 0), (5000, 0), (0, 3)])
  expect Scenery([block(0, 0, 50, 2), block(50, 0, 90, 2), blade, blade]) succeeds
  expect not Scenery([]).blocks(start_at(0, 0), end_at(5, 5))
}

test "a span is blocked by a wall, but not by a hollow" {
  scenery = cup(each(false, true))
  expect scenery.blocks(start_at(-5, 20), end_at(15, 20))
  expect not scenery.blocks(start_at(15, 50), end_at(15, 15))
}

test "a rope may bend to follow an edge or bridge a gap, but not to cut through" {
  scenery = cup(false)
  outside = start_at(-5, 20)
  expect scenery.holds_bend(outside, scenery.site(0), scenery.site(1), :left)
  expect scenery.holds_bend(outside, scenery.site(7), scenery.site(2), :right)
  expect not scenery.holds_bend(outside, scenery.site(0), scenery.site(5), each(Side.all))
  expect not scenery.holds_bend(scenery.site(2), scenery.site(4), scenery.site(0), each(Side.all))
  expect not scenery.holds_bend(scenery.site(3), scenery.site(4), scenery.site(5), each(Side.all))
}

test "a rope can't be hooked on the tip of a corner from inside" {
  scenery = cup(false)
  expect not scenery.holds_bend(start_at(-9, 1), scenery.site(0), end_at(1, -9), each(Side.all))
}

test "a site is inside a wall, but not in a hollow or level with an edge outside" {
  scenery = cup(each(false, true))
  expect scenery.contains(start_at(5, 20)) and scenery.contains(start_at(5, 10))
  expect not scenery.contains(start_at(15, 20))
    and not scenery.contains(start_at(-5, each(0, 10, 30)))
  expect Scenery([block(0, 0, 10, 10), block(0, 0, 10, 10)]).contains(start_at(5, 5))
}

test "a solid that moves blocks its new place and not its old one" {
  var scenery = Scenery([block(-100, -10, 100, 10)])
  pose = Pose { origin: Vec { x: 500.0, y: 0.0 }, angle: 90.0.to_radians() }
  expect scenery.move(0, pose)?.distance == 610
  expect scenery.corners[0].at == point(510, -100)
  expect scenery.blocks(start_at(450, 90), end_at(550, 90))
  expect not scenery.blocks(start_at(0, -50), end_at(0, 50))

  expect scenery.move(0, Pose { origin: Vec { x: 1e8, y: 0.0 }, angle: 0.0 }) is none
  expect scenery.solids[0].pose == pose and scenery.corners[0].at == point(510, -100)
}

test "a solid turns about its own origin, and stands still while it's held" {
  var scenery = Scenery([block(0, 0, 10, 10), block(900, 400, 1100, 600)])
  scenery.drive(1, Drive { velocity: Vec { x: 5.0, y: 7.0 }, spin: 2.0 })
  corner = scenery.corners[6].place
  expect scenery.velocity_at(6, corner) == Vec { x: -195.0, y: 207.0 }
  scenery.set_held(1, true)
  expect scenery.velocity_at(6, corner) == Vec.zero()
}

test "a solid's rim is too fast whichever way it turns" {
  var scenery = Scenery([block(-3000, -4000, 3000, 4000)])
  way = each(1.0, -1.0)
  expect scenery.drive(0, Drive { spin: 20.0 * way }) succeeds
  expect scenery.drive(0, Drive { spin: 20.1 * way }) fails :too_fast
  expect scenery.drive(0, Drive {
    velocity: Vec { x: 1.0, y: 0.0 },
    spin: 20.0 * way,
  }) fails :too_fast
}
