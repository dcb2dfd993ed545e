// The gaps between solids.

import ./grid { Vec }

// The rope needs a gap of a millimeter, less a little for rounding errors. The grid can always tell
// the two sides of such a gap apart. Solids that are any closer are touching.
pub const least = 1.0 - grid.flush

// Returns the gap between the segment from a to b and the one from c to d, which is the least that
// either would have to move along both x and y to touch the other.
pub fn between(a: Vec, b: Vec, c: Vec, d: Vec) -> F64 {
  var gap = 0.0
  for across in [
    Vec { x: 1.0, y: 0.0 },
    Vec { x: 0.0, y: 1.0 },
    (b - a).perpendicular(),
    (d - c).perpendicular(),
  ] {
    (own, one, other) = (across.dot(b - a), across.dot(c - a), across.dot(d - a))
    apart = max(min(one, other) - max(own, 0.0), min(own, 0.0) - max(one, other))
    if apart > 0.0 { gap = max(gap, apart / (across.x.abs() + across.y.abs())) }
  }

  gap
}
