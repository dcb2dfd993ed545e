// Lays a rope through the scenery, by carrying one end along a route and pulling it tight.

import ./clearance
import ./grid { Point }
import ./scenery { Scenery, Shift }
import ./sweep { Node }

// The route has to pass at least this far from every edge, so that rounding can't change its sides.
const margin = 3.0

// It has the index of the leg that's too close to a solid. Leg 0 leaves the start.
pub type Blocked { pub leg: Size }

// Returns the tight path from `start` that's threaded like the straight legs through `stops`.
pub fn lay(scenery: Scenery, start: Point, stops: [Point]) -> List<Node> fails Blocked {
  claim if succeeds {
    clearance.is_clear(result, scenery.corners) and result[0].site.at == start
  }

  claim if succeeds { result[result.size - 1].site.at == (stops.last() else start) }

  var path = sweep.straight(start, start)
  for leg, stop in stops { path = carry(path, scenery, stop) else fail Blocked { leg } }
  path
}

// Adds a straight leg to a path and pulls it tight, or returns none if the leg is blocked. A sweep
// doesn't go in a straight line, so each stride has to be within a circle of open air.
pub fn carry(take laid: List<Node>, scenery: Scenery, stop: Point) -> List<Node>? {
  proved require clearance.is_clear(laid, scenery.corners)
  claim if result is some(path) { clearance.is_clear(path, scenery.corners) }
  claim if result is some(path) {
    path[0].site.at == (old laid)[0].site.at and path[path.size - 1].site.at == stop
  }

  var path = laid, here = path[path.size - 1].site.at.place(), stride = F64.infinity()
  proof grid.nearest_to_itself(path[path.size - 1].site.at, here)
  while here != stop.place() {
    invariant grid.nearest(here) == path[path.size - 1].site.at

    rest = stop.place() - here
    stride = min(stride, rest.length())
    if scenery.contacts(here, stride + margin - 1.0).is_empty() {
      here = if stride == rest.length() {
        stop.place()
      } else {
        here + rest * (stride / rest.length())
      }

      path = try sweep.follow(path, scenery, Shift {}, path[0].site.at, try grid.nearest(here))
      stride *= 2.0
    } else if stride > 1.0 {
      stride /= 2.0
    } else {
      return none
    }
  }

  proof grid.nearest_to_itself(stop, here)
  path
}
