part of grid

// Ties are settled just as real nudges would settle them, anywhere in the world.
pub proof fn sides_follow_the_nudges(a: Site, b: Site, c: Site) {
  require a.id != b.id, b.id != c.id, c.id != a.id
  claim if side_of(a, b, c) is :left { nudged_area(a, b, c) > 0 } else { nudged_area(a, b, c) < 0 }

  swapping_flips(a, b, c)
  in_any_order(a, b, c)
  in_any_order(b, c, a)
  in_any_order(c, a, b)
  in_any_order(b, a, c)
  in_any_order(a, c, b)
  in_any_order(c, b, a)
}

// The same nudges settle which of two sites comes first.
pub proof fn order_follows_the_nudges(a: Site, b: Site) {
  require a.id != b.id

  spec (first, second) = (nudged_among(a, b, b), nudged_among(b, a, a))

  claim is_before(a, b, :x) == (first.0 < second.0) and is_before(a, b, :y) == (first.1 < second.1)
}

// Two segments cross exactly when they would cut each other once nudged.
pub proof fn crossings_follow_the_nudges(a: Site, b: Site, c: Site, d: Site) {
  require a.id != b.id, a.id != c.id, a.id != d.id, b.id != c.id, b.id != d.id, c.id != d.id
  claim crosses(a, b, c, d)
    == (are_opposite(nudged_area(a, b, c), nudged_area(a, b, d))
      and are_opposite(nudged_area(c, d, a), nudged_area(c, d, b)))

  sides_follow_the_nudges(a, b, c)
  sides_follow_the_nudges(a, b, d)
  sides_follow_the_nudges(c, d, a)
  sides_follow_the_nudges(c, d, b)
}

// The area once the three have really been nudged, on a grid so fine that each nudge dwarfs the
// next.
spec fn nudged_area(a: Site, b: Site, c: Site) -> Int {
  ((ax, ay), (bx, by), (cx, cy)) =
    (nudged_among(a, b, c), nudged_among(b, c, a), nudged_among(c, a, b))
  (bx - ax) * (cy - ay) - (by - ay) * (cx - ax)
}

spec fn nudged_among(site: Site, b: Site, c: Site) -> (Int, Int) {
  (x, y) = (site.at.x * (1 << 240), site.at.y * (1 << 240))
  if site.id < b.id and site.id < c.id { return (x + (1 << 180), y + (1 << 210)) }
  if site.id < b.id or site.id < c.id {
    (x + (1 << 60), y + (1 << 150))
  } else {
    (x + 1, y + (1 << 30))
  }
}

pub proof fn swapping_flips(a: Site, b: Site, c: Site) {
  claim if a.id != b.id and b.id != c.id and c.id != a.id {
    side_of(b, c, a) == side_of(a, b, c) and side_of(b, a, c) != side_of(a, b, c)
  }
}

// It's enough to look at sites whose ids rise, since swapping two changes both signs.
proof fn in_any_order(a: Site, b: Site, c: Site) {
  spec area = nudged_area(a, b, c)

  claim if a.id < b.id < c.id { area != 0 and (area > 0) == (side_of(a, b, c) is :left) }
  claim nudged_area(b, c, a) == area, nudged_area(b, a, c) == -area

  if a.id < b.id < c.id {
    prove area == expanded(a.at, b.at, c.at)
    prove if shoelace(a.at, b.at, c.at) == 0 {
      area != 0 and (area > 0) == (nudged_side(a, b, c) is :left)
    } by {
      cases c.at.x == b.at.x, b.at.y == c.at.y, a.at.x == b.at.x
    }
  }
}

// The nudged area of three sites whose ids rise, multiplied out.
spec fn expanded(a: Point, b: Point, c: Point) -> Int {
  by_y = (c.x - b.x) * (1 << 210) + (a.x - c.x) * (1 << 150) + (b.x - a.x) * (1 << 30)
  by_x = (b.y - c.y) * (1 << 180) + (c.y - a.y) * (1 << 60) + (a.y - b.y)
  by_both = (1 << 330) - (1 << 270) + (1 << 90) - (1 << 150)
  shoelace(a, b, c) * (1 << 480) + (by_y + by_x) * (1 << 240) + by_both
}

// Segments that cross have boxes that touch, even when the nudges decided it.
pub proof fn crossing_boxes_touch(a: Site, b: Site, c: Site, d: Site) {
  require crosses(a, b, c, d)
  claim overlap(a.at.x, b.at.x, c.at.x, d.at.x)
  claim overlap(a.at.y, b.at.y, c.at.y, d.at.y)

  (at_a, at_b) = (shoelace(c.at, d.at, a.at), shoelace(c.at, d.at, b.at))
  (at_c, at_d) = (shoelace(a.at, b.at, c.at), shoelace(a.at, b.at, d.at))
  if at_a > at_b {
    // The point where the lines meet is a weighted mean of the ends of either segment.
    means_overlap(a.at.x, b.at.x, c.at.x, d.at.x, -at_b, at_a, at_d, -at_c)
    means_overlap(a.at.y, b.at.y, c.at.y, d.at.y, -at_b, at_a, at_d, -at_c)
  } else if at_a < at_b {
    means_overlap(a.at.x, b.at.x, c.at.x, d.at.x, at_b, -at_a, -at_d, at_c)
    means_overlap(a.at.y, b.at.y, c.at.y, d.at.y, at_b, -at_a, -at_d, at_c)
  } else {
    // All four are in one line.
    in_line(a.at, b.at, c.at)
    in_line(a.at, b.at, d.at)
    in_line(c.at, d.at, a.at)
  }
}

// Two ranges overlap if a weighted mean of one's ends is also a weighted mean of the other's.
proof fn means_overlap(a: Int, b: Int, c: Int, d: Int, wa: Int, wb: Int, wc: Int, wd: Int) {
  require wa >= 0, wb >= 0, wc >= 0, wd >= 0, wa + wb == wc + wd, wa + wb > 0
  require wa * a + wb * b == wc * c + wd * d
  claim overlap(a, b, c, d)
}

// If c is in line with a and b and is above or below them both, it's to the same side of both.
proof fn in_line(a: Point, b: Point, c: Point) {
  require shoelace(a, b, c) == 0
  claim if c.y < min(a.y, b.y) or c.y > max(a.y, b.y) {
    (a.x < c.x) == (b.x < c.x) and (a.x > c.x) == (b.x > c.x)
  }
}

pub proof fn nearest_to_itself(at: Point, place: Vec) {
  require place == at.place()
  claim nearest(place) == at

  prove place.x == F64(at.x), place.y == F64(at.y)
  prove F64(at.x).to_int(-extent, extent) == at.x
  prove place.x.round().to_int(-extent, extent) == at.x
  prove place.y.round().to_int(-extent, extent) == at.y
}
