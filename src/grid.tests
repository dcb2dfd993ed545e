fn site(id: Int, x: Coordinate, y: Coordinate) -> Site { Site { id, at: Point { x, y } } }

// Makes the nudges for real, on a grid that's fine enough for each to dwarf all that follow it.
fn nudged(site: Site) -> (i128, i128) {
  scale: i128 = 1 << 60
  y_nudge: i128 = [1 << 57, 1 << 48, 1 << 12][site.id]
  x_nudge: i128 = [1 << 54, 1 << 36, 1][site.id]
  (scale * site.at.x + x_nudge, scale * site.at.y + y_nudge)
}

test "ties are settled as if the sites had been nudged" {
  for ids in [[0, 1, 2], [0, 2, 1], [1, 0, 2], [1, 2, 0], [2, 0, 1], [2, 1, 0]] {
    for n in 0..729 {
      a = site(ids[0], n % 3, n / 3 % 3)
      b = site(ids[1], n / 9 % 3, n / 27 % 3)
      c = site(ids[2], n / 81 % 3, n / 243)
      ((ax, ay), (bx, by), (cx, cy)) = (nudged(a), nudged(b), nudged(c))
      expect (side_of(a, b, c) is :left) == ((bx - ax) * (cy - ay) > (by - ay) * (cx - ax))
      expect is_before(a, b, :x) == (ax < bx) and is_before(a, b, :y) == (ay < by)
    }
  }
}

test "a miss of a hair's breadth is seen across the whole world" {
  (a, b) = (site(0, -extent, -extent), site(1, extent, extent - 1))
  expect side_of(a, b, site(2, extent - 1, extent - 2)) == :right
}

test "segments cross unless they miss or share a site" {
  (a, b) = (site(0, 0, 0), site(1, 10, 10))
  expect crosses(a, b, site(2, 0, 10), site(3, 10, 0))
  expect not crosses(a, b, site(2, 0, 10), site(3, 4, 6))
  expect not crosses(a, b, site(2, 11, 11), site(3, 20, 20))
  expect not crosses(a, b, b, site(3, 10, 0))
}

test "a place outside the world has no point" {
  expect nearest(Vec { x: 1.6, y: -1.4 }) == Point { x: 2, y: -1 }
  expect nearest(Vec { x: 1e8 + 1.0, y: 0.0 }) is none
  expect nearest(Vec { x: 0.0, y: F64.nan() }) is none
}

test "the nearest point of a segment may be one of its ends" {
  (a, b) = (Vec { x: 0.0, y: 0.0 }, Vec { x: 10.0, y: 0.0 })
  expect nearest_on_segment(a, b, Vec { x: 5.0, y: 3.0 }) == Vec { x: 5.0, y: 0.0 }
  expect nearest_on_segment(a, b, Vec { x: -5.0, y: 3.0 }) == a
  expect nearest_on_segment(a, b, Vec { x: 15.0, y: 3.0 }) == b
}
