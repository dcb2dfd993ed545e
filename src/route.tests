import ./shapes { block, point, polygon }

fn points(path: [Node]) -> List<Point> { path.map(node => node.site.at) }

test "a rope goes over or under a beam as its route does" {
  scenery = Scenery([block(-50, -50, 50, 50)])
  (start, end) = (point(-900, 0), point(900, 0))
  expect points(lay(scenery, start, [point(0, 500), end]))
    == [start, point(-50, 50), point(50, 50), end]
  expect points(lay(scenery, start, [point(0, -500), end]))
    == [start, point(-50, -50), point(50, -50), end]
  expect lay(scenery, start, [point(-900, 20), end]) fails Blocked { leg: 1 }
}

test "a long slanting route stays on its own side of what it passes" {
  below = polygon([(1000, 990), (9000, 8990), (9000, 0)])
  above = polygon([(1000, 1010), (9000, 9010), (1000, 9000)])
  expect lay(Scenery([below, above]), point(0, 0), [point(grid.extent, grid.extent)]).size == 2
}

test "a route may pass a solid by the margin, but not graze it" {
  scenery = Scenery([block(0, -50, 500, 0)])
  expect lay(scenery, point(-99, 3), [point(900, 3)]).size == 2
  expect lay(scenery, point(-99, 0), [point(900, 0)]) fails Blocked { leg: 0 }
}
