import ./shapes { block, point }

test "a corner is hidden by any solid that its own is joined to, but not by one that stands apart" {
  // A wall is between the goal and a peg, which a beam may join to it.
  (beam, is_joined) = each(
    (block(100, 0, 1000, 100), true),
    (block(50, 20, 1050, 80), true),
    (block(100, 100, 1000, 200), true),
    (block(100, 0, 999, 100), false),
    (block(101, 101, 1000, 200), false),
  )

  scenery = Scenery([block(0, 0, 100, 100), beam, block(1000, -2000, 1100, 100)])
  var rock = Rock()
  corner = scenery.solids[0].first
  expect rock.hides(corner, Site { id: grid.goal_id, at: point(2000, -2000) }, scenery) == is_joined
  expect not rock.hides(corner, Site { id: grid.goal_id, at: point(500, -2000) }, scenery)
  expect rock.hides(corner, Site { id: grid.goal_id, at: point(500, 500) }, scenery)
}
