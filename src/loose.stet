// The pieces of a rope that has come apart. Each has a loose end, which falls and is dragged along,
// but carries no load.

import ./body { Body }
import ./clearance
import ./grid { Point, Site, Vec }
import ./piece { Piece, are_clear }
import ./scenery { Corner, Scenery, Shift }
import ./speed { limited, tick_seconds }
import ./sweep { Node }

const tip_radius = body.min_radius

// A loose end that's caught on something slips free once it's this far behind where it should be.
const snag_allowance = 3.0 * tip_radius

// Short of that, it makes up the distance over about this many seconds.
const catch_up_seconds = 0.05

// Returns the pieces on either side of a mark. Each springs back at once to its unstretched length.
pub fn split(whole: Piece, mark: F64, scenery: Scenery) -> List<Piece> {
  proved require whole.is_clear(scenery.corners)
  claim are_clear(result, scenery.corners) and result.size == 2

  [trimmed(whole, mark, scenery), reversed(trimmed(reversed(whole), -mark, scenery))]
}

// The same for a rope that's cut, which may be slack.
pub fn cut(whole: Piece, mark: F64, scenery: Scenery) -> List<Piece> {
  proved require whole.is_clear(scenery.corners)
  claim are_clear(result, scenery.corners) and result.size == 2

  [cut_at(whole, mark, scenery), reversed(cut_at(reversed(whole), -mark, scenery))]
}

// Returns the piece up to a mark. It springs back if it's stretched, but if it's slack it ends
// where the mark was, since going further could thread it around something new.
pub fn cut_at(piece: Piece, mark: F64, scenery: Scenery) -> Piece {
  proved require piece.is_clear(scenery.corners)
  claim result.is_clear(scenery.corners)

  (spans, (at, share)) = (piece.spans(scenery), piece.locate(mark))
  distance = spans[..at].sum(span => span.length) + spans[at].length * share
  trimmed(piece, mark, scenery, farthest: distance)
}

// Drags each piece's loose end after it for a tick. A load that was let go has no piece.
pub fn trail(edit pieces: [Piece], scenery: Scenery) {
  proved require are_clear(pieces, scenery.corners)
  claim are_clear(pieces, scenery.corners)

  drag_tip(edit pieces[0], scenery)
  var far = reversed(pieces.get(1) else return)
  drag_tip(edit far, scenery)
  pieces[1] = reversed(far)
}

// Returns a piece whose first or second body has been carried off, with its loose end drawn after
// that body if it no longer reaches.
pub fn drawn_after(piece: Piece, end: Size, scenery: Scenery) -> Piece {
  proved require piece.is_clear(scenery.corners)
  claim result.is_clear(scenery.corners) and identical(result.bodies[end], piece.bodies[end])

  var drawn = ending_at(piece, 1 - end)
  lengths = drawn.spans(scenery).map(span => span.length)
  mark = drawn.path[lengths.size].mark
  if lengths.sum() > mark - drawn.path[0].mark {
    drawn = trimmed(drawn, mark, scenery)
  } else {
    drawn.share(lengths)
  }

  ending_at(drawn, 1 - end)
}

// Turns a piece so that its first or second body is last. Doing that again turns it back.
pub fn ending_at(piece: Piece, end: Size) -> Piece {
  if end == 0 { reversed(piece) } else { piece }
}

// The rest of this module has the loose end last. Marks are negated here so that they still rise.
fn reversed(piece: Piece) -> Piece {
  claim every corners: List<Corner> {
    if piece.is_clear(corners) { result.is_clear(corners) }
  } by {
    clearance.clear_from_either_end(piece.path, result.path, corners)
  }

  path =
    piece.path.reversed().map(node => Node { ..node, side: node.side.opposite(), mark: -node.mark })
  Piece { bodies: [piece.bodies[1], piece.bodies[0]], path }
}

fn drag_tip(edit piece: Piece, scenery: Scenery) {
  proved require piece.is_clear(scenery.corners)
  claim piece.is_clear(scenery.corners)

  spans = piece.spans(scenery)
  slack = spans.sum(span => span.rope - span.length)
  if slack < -snag_allowance {
    piece = trimmed(piece, piece.path[spans.size].mark, scenery)
    return
  }

  allowed_rate = slack / (if slack > 0.0 { tick_seconds } else { catch_up_seconds })
  too_fast = max(spans.sum(span => span.rate) - allowed_rate, 0.0)
  edit tip = piece.bodies[1]
  tip.velocity = limited(tip.velocity - spans[spans.size - 1].direction * too_fast)
  piece.share(spans.map(span => span.length))
}

// Returns the piece up to a mark, with a loose end as far along the path as it reaches and fits.
fn trimmed(piece: Piece, mark: F64, scenery: Scenery, farthest: F64 = F64.infinity()) -> Piece {
  proved require piece.is_clear(scenery.corners)
  claim result.is_clear(scenery.corners)

  (path, place) = farthest_tip(piece, min(mark - piece.path[0].mark, farthest), scenery)
  tip = Body {
    position: place,
    velocity: piece.bodies[0].velocity,
    mass: 0.05,
    radius: tip_radius,
    drag: 1.0,
    control: :push(Vec.zero()),
  }

  var short = Piece { bodies: [piece.bodies[0], tip], path }
  short.path[short.path.size - 1].mark = mark
  short.share(short.spans(scenery).map(span => span.length))
  short
}

// Returns a path and a place for the tip at the end of it. The rope may be lying on a solid, so
// places just beside it are tried too. If all else fails, there's room inside the body.
pub fn farthest_tip(piece: Piece, reach: F64, scenery: Scenery) -> (List<Node>, Vec) {
  proved require piece.is_clear(scenery.corners)
  claim clearance.is_clear(result.0, scenery.corners)
  claim result.0[0].site.at == piece.path[0].site.at
  claim grid.nearest(result.1) == result.0[result.0.size - 1].site.at

  spans = piece.spans(scenery)
  var start = spans.sum(span => span.length)
  for i, span in reverse spans {
    start -= span.length
    (from, _) = piece.motion(i, scenery)
    var along = min(reach - start, span.length)
    while along > 0.0 {
      on_rope = from + span.direction * along
      for aside in [0.0, tip_radius, -tip_radius] {
        place = on_rope + span.direction.perpendicular() * aside
        if not body.fits(scenery, place, tip_radius) { continue }

        // The rope is swept aside with its tip, since that may lift it off a shallow bend.
        cut = path_to(piece, sweep.bends_before(piece.path, i, point_at(on_rope), scenery), on_rope)
        if sweep.follow(cut, scenery, Shift {}, cut[0].site.at, point_at(place)) is some(path) {
          return (path, place)
        }
      }

      along -= tip_radius
    }
  }

  (path_to(piece, [], piece.bodies[0].position), piece.bodies[0].position)
}

fn path_to(piece: Piece, bends: [Node], place: Vec) -> List<Node> {
  end = piece.path[piece.path.size - 1]
  piece.path[..1] + bends + [Node { ..end, site: Site { id: end.site.id, at: point_at(place) } }]
}

pub fn point_at(place: Vec) -> Point {
  grid.nearest(place) else panic("the rope, and a place that fits, are in the world")
}
