// Exact geometry on a grid of whole millimeters. Every decision about which side of the rope a
// corner is on is made here, without rounding.
//
// Levels are full of ties: flush tiles, shared corners, a rope that lies along an edge. To have no
// special cases for them, each site is treated as if it were nudged by an infinitely small amount
// that depends on its id, so that no two are level and no three are in line. This is Edelsbrunner
// and Mücke's "simulation of simplicity". A lower id is nudged infinitely further than a higher
// one, in the positive direction, and further in y than in x.

part proofs/grid

import vectors { Vec2 }

// The world reaches 100 km from its origin along each axis, which keeps products inside an Int.
export const extent = 100_000_000

pub type Coordinate = Int where -extent <= it <= extent
pub type Vec = Vec2<F64>
pub data Point { x: Coordinate, y: Coordinate }

// An exact place that's this little to one side of a line is only there by rounding.
pub const flush = 1e-6

// A corner or an end of the rope. Sites that are compared must have different ids.
pub data Site { id: Int, at: Point }

// Sites that aren't corners have negative ids. Changing one would change how ties are settled.
pub const start_id = -1
pub const end_id = -2

// Where a body is being placed, and a place on its rope from which that may be in sight.
pub const goal_id = -3
pub const lookout_id = -4

pub type Axis = x | y
pub type Side = left | right

pub fn Side.opposite(self) -> Side {
  if self is :left { :right } else { :left }
}

// Returns the nearest point of the grid, or none if `place` is outside the world.
pub fn nearest(place: Vec) -> Point? {
  claim if result is some(at) {
    (F64(at.x) - place.x).abs() <= 0.51 and (F64(at.y) - place.y).abs() <= 0.51
  }

  x = try place.x.round().to_int(-extent, extent)
  y = try place.y.round().to_int(-extent, extent)
  Point { x, y }
}

// The same for a place that's known to be in the world, as any on the rope is.
pub fn snap(place: Vec) -> Point { nearest(place) else panic("the place is in the world") }

pub fn Point.place(self) -> Vec { Vec { x: F64(@x), y: F64(@y) } }

pub fn Point.along(self, axis: Axis) -> Coordinate {
  claim (axis is :x and result == @x) or (axis is :y and result == @y)

  if axis is :x { @x } else { @y }
}

// Returns the larger of the distances in x and in y.
pub fn Point.steps_to(self, other: Point) -> Int {
  claim @x - result <= other.x <= @x + result and @y - result <= other.y <= @y + result

  max((other.x - @x).abs(), (other.y - @y).abs())
}

// Returns twice the triangle's area, which is positive if c is to the left of the line from a to b.
pub fn area(a: Point, b: Point, c: Point) -> Int {
  claim result == shoelace(a, b, c)

  (b.x - a.x) * (c.y - a.y) - (b.y - a.y) * (c.x - a.x)
}

pub fn is_before(a: Site, b: Site, axis: Axis) -> Bool {
  claim if a.at.along(axis) != b.at.along(axis) { result == (a.at.along(axis) < b.at.along(axis)) }

  (first, second) = (a.at.along(axis), b.at.along(axis))
  first < second or (first == second and a.id > b.id)
}

// Returns the side of the line from a to b that c is on.
pub fn side_of(a: Site, b: Site, c: Site) -> Side {
  // The nudges only ever settle a tie. proofs/grid.stet says how.
  claim if shoelace(a.at, b.at, c.at) > 0 { result is :left }
  claim if shoelace(a.at, b.at, c.at) < 0 { result is :right }

  size = area(a.at, b.at, c.at)
  if size != 0 { return side_by_sign(size) }

  if a.id < b.id and a.id < c.id { return nudged_side(a, b, c) }
  if b.id < c.id { nudged_side(b, c, a) } else { nudged_side(c, a, b) }
}

// Settles a tie among three sites in a line, of which `lowest` has the lowest id. Each test is the
// rate at which one nudge changes their area, from the largest nudge down.
fn nudged_side(lowest: Site, b: Site, c: Site) -> Side {
  if c.at.x != b.at.x { return side_by_sign(c.at.x - b.at.x) }
  if b.at.y != c.at.y { return side_by_sign(b.at.y - c.at.y) }

  side: Side = if lowest.at.x >= b.at.x { :left } else { :right }
  if b.id < c.id { side } else { side.opposite() }
}

fn side_by_sign(number: Int) -> Side {
  if number > 0 { :left } else { :right }
}

// Tests whether the segments from a to b and from c to d cross. Two that share a site don't.
pub fn crosses(a: Site, b: Site, c: Site, d: Site) -> Bool {
  spec shares_site = a.id == c.id or a.id == d.id or b.id == c.id or b.id == d.id

  claim if cuts(a.at, b.at, c.at, d.at) and not shares_site { result }
  claim if result {
    straddles(a.at, b.at, c.at, d.at) and straddles(c.at, d.at, a.at, b.at)
  }

  if a.id == c.id or a.id == d.id or b.id == c.id or b.id == d.id { return false }
  side_of(a, b, c) != side_of(a, b, d) and side_of(c, d, a) != side_of(c, d, b)
}

// Returns the point of the segment from a to b that's nearest to `place`.
pub fn nearest_on_segment(a: Vec, b: Vec, place: Vec) -> Vec {
  along = b - a
  reach = along.dot(place - a)
  if reach <= 0.0 { return a }
  if reach >= along.length_squared() { return b }
  a + along * (reach / along.length_squared())
}

pub fn distance_to_segment(a: Vec, b: Vec, place: Vec) -> F64 {
  (nearest_on_segment(a, b, place) - place).length()
}

// The rest is plain geometry for claims to use, and shares nothing with the code above.

// Twice a triangle's area by the shoelace formula, which is positive if it goes counterclockwise.
pub spec fn shoelace(a: Point, b: Point, c: Point) -> Int {
  (a.x * b.y - b.x * a.y) + (b.x * c.y - c.x * b.y) + (c.x * a.y - a.x * c.y)
}

// Says that each segment passes from one side of the other to its other side, with no tie.
pub spec fn cuts(a: Point, b: Point, c: Point, d: Point) -> Bool {
  are_opposite(shoelace(a, b, c), shoelace(a, b, d))
    and are_opposite(shoelace(c, d, a), shoelace(c, d, b))
}

spec fn are_opposite(first: Int, second: Int) -> Bool { first < 0 < second or second < 0 < first }

// Says that the line through a and b touches the segment from c to d.
pub spec fn straddles(a: Point, b: Point, c: Point, d: Point) -> Bool {
  (first, second) = (shoelace(a, b, c), shoelace(a, b, d))
  first <= 0 <= second or second <= 0 <= first
}

// Says that the range between a and b has a number in common with the range between c and d.
pub spec fn overlap(a: Int, b: Int, c: Int, d: Int) -> Bool {
  min(a, b) <= max(c, d) and min(c, d) <= max(a, b)
}
