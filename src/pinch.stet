// Finds whether a solid's move would close a gap that the rope runs through.
//
// The sweep can't be left to say. On the grid, nudges decide whether flush faces have a gap between
// them, and rounding can shut one as it's being opened. So this goes by exact places, and by the
// whole of the move, which gives the same answer for the way back at any speed.

import ./box_tree { Bounds, Reach }
import ./gap
import ./grid { Point, Vec, flush }
import ./scenery { Pose, Scenery, Shift }
import ./sweep { Node }

// If more bends than this are on the solid, as on a wheel, one search around it may save many.
const many_bends = 8

// Tests whether a solid that has just left the pose `from` has pinched a path, which is still where
// it was.
pub fn closes_on(path: [Node], solid: Size, from: Pose, shift: Shift, scenery: Scenery) -> Bool {
  bounds = shift.bounds() else return false
  to = scenery.solids[solid].pose
  back = from.angle - to.angle
  stroke = Stroke {
    scenery,
    shift,
    solid,
    from: from.origin,
    to: to.origin,
    turn: Vec { x: back.cos(), y: back.sin() },
    bounds,
    reach: reach_of(shift),
  }

  bends = path[1..path.size - 1].count(bend => stroke.has(bend.site.id))
  if bends > many_bends and stroke.is_alone() { return false }

  for i in 1..path.size {
    if stroke.pinches(path[i - 1].site.at, path[i].site.at) { return true }
  }

  false
}

// Returns how far from the rope to look for two solids that have pinched it.
fn reach_of(shift: Shift) -> Reach {
  // Along each axis, they were no further apart than the move, plus a millimeter for the gap and
  // one for rounding both to the grid.
  apart = shift.distance + 2

  // Straight across, that's less than twice as far. And the search sees where the move ends.
  2 * apart + shift.distance
}

// One move of a solid.
type Stroke {
  scenery: read Scenery,
  shift: read Shift,
  solid: Size,
  // Its origin has gone from one place to the other, and `turn` would turn it back.
  from: Vec,
  to: Vec,
  turn: Vec,
  // A box around where it was, and how far to look for what it meets.
  bounds: Bounds,
  reach: Reach,
}

fn Stroke.has(self, corner: Size) -> Bool { @scenery.corners[corner].solid == @solid }

// Returns where a place would have been before the move, if it were a part of the solid.
fn Stroke.undo(self, place: Vec) -> Vec { @from + (place - @to).rotate(@turn) }

fn Stroke.place_before(self, corner: Size) -> Vec {
  place = @scenery.corners[corner].place
  if @has(corner) { @undo(place) } else { place }
}

// Tests whether no other solid is within reach of a square around this one's bounds.
fn Stroke.is_alone(self) -> Bool {
  Bounds { low, high } = @bounds
  middle = Point { x: (low.x + high.x) / 2, y: (low.y + high.y) / 2 }
  @scenery.near(middle, middle, middle.steps_to(high) + 1 + @reach).all(edge => @has(edge))
}

// Tests whether it pinches the span from a to b against another solid. The first things to meet are
// always a corner of one solid and an edge of the other.
fn Stroke.pinches(self, a: Point, b: Point) -> Bool {
  if not @bounds.is_near(a, b, @reach) { return false }

  edges = @scenery.near(a, b, @reach)
  edges.any(other => {
    if @has(other) or not @is_near(@bounds, other) { return false }
    edges.any(own => @has(own) and (@bites(a, b, own, other) or @bites(a, b, other, own)))
  })
}

// Tests whether an edge is within reach of a box.
fn Stroke.is_near(self, bounds: Bounds, edge: Size) -> Bool {
  start = @scenery.corners[edge]
  bounds.is_near(start.at, @scenery.corners[start.next].at, @reach)
}

// Tests whether a corner and an edge close on the span from a to b.
fn Stroke.bites(self, a: Point, b: Point, corner: Size, edge: Size) -> Bool {
  @closes(corner, edge) and @is_between(a.place(), b.place(), corner, edge)
}

// A gap that's closing stops this many millimeters short of the least. At just that, two faces that
// are each half a millimeter off the grid could be rounded together.
const lookahead = 0.001

// Tests whether a corner comes too close to an edge of another solid, and closer than it was.
fn Stroke.closes(self, corner: Size, edge: Size) -> Bool {
  at = @scenery.corners[corner].at
  if not @is_near(Bounds.around(at, at), edge) { return false }

  // The corner's course is as it's seen from the edge.
  (start, place) = (@place_before(corner), @scenery.corners[corner].place)
  end = if @has(corner) { place } else { @undo(place) }
  (c, d) = (@place_before(edge), @place_before(@scenery.corners[edge].next))
  narrowest = gap.between(start, end + (end - start).normalize_or_zero() * lookahead, c, d)
  narrowest < gap.least and narrowest < gap.between(start, start, c, d) - flush
}

// Tests whether the span from a to b ran between a corner and an edge. It may have been touching
// either, so the line across the gap starts and ends just inside their solids.
fn Stroke.is_between(self, a: Vec, b: Vec, corner: Size, edge: Size) -> Bool {
  c = @inside(corner)
  d = grid.nearest_on_segment(@inside(edge), @inside(@scenery.corners[edge].next), c)
  is_left(a, b, c) != is_left(a, b, d) and is_left(c, d, a) != is_left(c, d, b)
}

fn is_left(a: Vec, b: Vec, place: Vec) -> Bool { (b - a).cross(place - a) > 0.0 }

// This many millimeters is well inside the thinnest solid.
const depth = 0.01

// Returns a place just inside a corner, as that was on the grid before the move.
fn Stroke.inside(self, corner: Size) -> Vec {
  (at, edges) = (@point_before(corner), @scenery.corners[corner])
  along = (at - @point_before(edges.previous)).normalize_or_zero()
    + (@point_before(edges.next) - at).normalize_or_zero()
  at + along.normalize_or_zero().perpendicular() * depth
}

fn Stroke.point_before(self, corner: Size) -> Vec {
  (@shift.was.get(corner - @shift.first) else @scenery.corners[corner].at).place()
}
