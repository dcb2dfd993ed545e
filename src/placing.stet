// Puts the body on one end of a piece somewhere else, and brings the rope along.

import ./body { Body }
import ./grid { Point }
import ./loose
import ./piece { Piece }
import ./route
import ./scenery { Scenery }

// Returns the piece with a new first or second body, whose center is at `stop`. Returns none if the
// rope can't follow it there. The marks of its bends are still to be shared out.
pub fn carried(piece: Piece, end: Size, body: Body, stop: Point, scenery: Scenery) -> Piece? {
  proved require piece.is_clear(scenery.corners), grid.nearest(body.position) == stop
  claim if result is some(moved) { moved.is_clear(scenery.corners) }

  turned = loose.ending_at(piece, end)
  path = try route.carry(turned.path, scenery, stop)
  loose.ending_at(Piece { bodies: [turned.bodies[0], body], path }, end)
}
