// A piece of rope with a body on each end, and its path on the grid.

import ./body { Body }
import ./chain
import ./clearance
import ./grid { Vec }
import ./scenery { Corner, Scenery, Shift }
import ./span { Span, total_length }
import ./sweep { Node }
import ./threading

// The path goes from the first body to the second, and its marks rise.
pub data Piece { bodies: [Body; 2], path: List<Node> }

// Says that the path runs from one body to the other, and is clear of the scenery.
pub spec fn Piece.is_clear(self, corners: [Corner]) -> Bool {
  clearance.is_clear(@path, corners)
    and grid.nearest(@bodies[0].position) == @path[0].site.at
    and grid.nearest(@bodies[1].position) == @path[@path.size - 1].site.at
}

// Says that two pieces lie in the same place, though their marks and their speeds may differ.
pub spec fn Piece.lies_like(self, other: Piece) -> Bool {
  clearance.lie_alike(@path, other.path)
    and identical(@bodies[0].position, other.bodies[0].position)
    and identical(@bodies[1].position, other.bodies[1].position)
}

// Ties bodies to a path, and spreads the rope between two marks evenly along it.
pub fn Piece.new(
  bodies: [Body; 2],
  take path: List<Node>,
  scenery: Scenery,
  from: F64,
  to: F64,
) -> Piece {
  claim result.lies_like(Piece { bodies, path: old path })

  var piece = Piece { bodies, path }
  spans = piece.spans(scenery)
  length = total_length(spans)

  var covered = 0.0
  for i, span in spans {
    piece.path[i].mark = if covered > 0.0 { from + (to - from) * covered / length } else { from }
    covered += span.length
  }

  piece.path[spans.size].mark = to
  piece
}

// Returns the same piece from its other end. Marks are negated so that they still rise.
pub fn Piece.reversed(self) -> Piece {
  claim every corners: List<Corner> {
    if @is_clear(corners) { result.is_clear(corners) }
  } by {
    clearance.clear_from_either_end(@path, result.path, corners)
  }

  path = @path.reversed().map(node => Node { ..node, side: node.side.opposite(), mark: -node.mark })
  Piece { bodies: [@bodies[1], @bodies[0]], path }
}

// Turns it so that its first or second body is last. Doing that again turns it back.
pub fn Piece.ending_at(self, end: Size) -> Piece {
  if end == 0 { @reversed() } else { self }
}

pub fn Piece.places(self) -> [Vec; 2] { [@bodies[0].position, @bodies[1].position] }

pub fn Piece.spans(self, scenery: Scenery) -> List<Span> { chain.spans(@path, @bodies, scenery) }

// Returns the exact position of one of its path's nodes.
pub fn Piece.place_of(self, node: Size, scenery: Scenery) -> Vec {
  chain.place_of(@path, node, @bodies, scenery)
}

// Moves the bends' marks as little as it takes to give each span the rope that it needs.
pub fn Piece.share(edit self, needs: [F64]) {
  claim @lies_like(old self)

  chain.share(edit @path, needs)
}

pub fn Piece.pull_bodies(edit self, gravity: Vec, pulls: [Vec; 2]) {
  claim @lies_like(old self)

  for end, edit body in @bodies { body.accelerate(gravity, pulls[end]) }
}

// Returns this piece with its bodies at new places, after the scenery has made a shift. Returns
// none if that would force the rope into a solid.
pub fn Piece.moved(self, places: [Vec; 2], scenery: Scenery, shift: Shift) -> Piece? {
  proved require clearance.has_ends(@path), threading.is_bounded(shift, scenery.corners)
  claim if result is some(moved) { moved.is_clear(scenery.corners) }
  claim if result is some(moved) { threading.is_swept(@path, moved.path, scenery, shift) }

  (start, end) = (try grid.nearest(places[0]), try grid.nearest(places[1]))
  var bodies = @bodies
  (bodies[0].position, bodies[1].position) = (places[0], places[1])
  Piece { bodies, path: try sweep.follow(@path, scenery, shift, start, end) }
}
