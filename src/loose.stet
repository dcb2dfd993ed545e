// The pieces of a rope that has come apart. Each has a loose end, which falls and is dragged along,
// but carries no load.

import ./body { Body }
import ./chain
import ./grid { Vec }
import ./piece { Piece }
import ./rig { Rig }
import ./scenery { Scenery }
import ./shorten
import ./span { total_length, total_slack }
import ./speed { limited, tick_seconds }

const tip_radius = body.min_radius

// A loose end that's caught on something slips free once it's this far behind where it should be.
const snag_allowance = 3.0 * tip_radius

// Short of that, it makes up the distance over about this many seconds.
const catch_up_seconds = 0.05

// Returns the pieces on either side of a mark. Each springs back at once to its unstretched length.
pub fn split(whole: Piece, mark: F64, scenery: Scenery) -> Rig {
  proved require whole.is_clear(scenery.corners)
  claim result.is_clear(scenery.corners) and result.load is :parted(_)

  far = trimmed(whole.reversed(), -mark, scenery).reversed()
  Rig { near: trimmed(whole, mark, scenery), load: :parted(far) }
}

// The same for a rope that's cut, which may be slack.
pub fn cut(whole: Piece, mark: F64, scenery: Scenery) -> Rig {
  proved require whole.is_clear(scenery.corners)
  claim result.is_clear(scenery.corners) and result.load is :parted(_)

  far = cut_at(whole.reversed(), -mark, scenery).reversed()
  Rig { near: cut_at(whole, mark, scenery), load: :parted(far) }
}

// Returns the piece up to a mark. It springs back if it's stretched, but if it's slack it ends
// where the mark was, since going further could thread it around something new.
pub fn cut_at(piece: Piece, mark: F64, scenery: Scenery) -> Piece {
  proved require piece.is_clear(scenery.corners)
  claim result.is_clear(scenery.corners)

  (spans, (at, share)) = (piece.spans(scenery), chain.locate(piece.path, mark))
  distance = total_length(spans[..at]) + spans[at].length * share
  trimmed(piece, mark, scenery, farthest: distance)
}

// Drags each piece's loose end after it for a tick.
pub fn trail(edit rig: Rig, scenery: Scenery) {
  proved require rig.is_clear(scenery.corners)
  claim rig.is_clear(scenery.corners) and rig.is_joined_like(old rig)

  drag_tip(edit rig.near, scenery)
  if edit rig.load is :parted(far) {
    var turned = far.reversed()
    drag_tip(edit turned, scenery)
    far = turned.reversed()
  }
}

// Returns a piece whose first or second body has been carried off, with its loose end drawn after
// that body if it no longer reaches.
pub fn drawn_after(piece: Piece, end: Size, scenery: Scenery) -> Piece {
  proved require piece.is_clear(scenery.corners)
  claim result.is_clear(scenery.corners) and identical(result.bodies[end], piece.bodies[end])

  var drawn = piece.ending_at(1 - end)
  spans = drawn.spans(scenery)
  mark = drawn.path[spans.size].mark
  if total_length(spans) > mark - drawn.path[0].mark {
    drawn = trimmed(drawn, mark, scenery)
  } else {
    drawn.share(spans.map(span => span.length))
  }

  drawn.ending_at(1 - end)
}

// The rest of this module has the loose end last.
fn drag_tip(edit piece: Piece, scenery: Scenery) {
  proved require piece.is_clear(scenery.corners)
  claim piece.is_clear(scenery.corners)

  spans = piece.spans(scenery)
  slack = total_slack(spans)
  if slack < -snag_allowance {
    piece = trimmed(piece, piece.path[spans.size].mark, scenery)
    return
  }

  allowed_rate = slack / (if slack > 0.0 { tick_seconds } else { catch_up_seconds })
  too_fast = max(spans.sum(span => span.rate) - allowed_rate, 0.0)
  edit tip = piece.bodies[1]
  tip.velocity = limited(tip.velocity - spans[spans.size - 1].direction * too_fast)
  piece.share(spans.map(span => span.length))
}

// Returns the piece up to a mark, with a loose end as far along the path as it reaches and fits.
fn trimmed(piece: Piece, mark: F64, scenery: Scenery, farthest: F64 = F64.infinity()) -> Piece {
  proved require piece.is_clear(scenery.corners)
  claim result.is_clear(scenery.corners)

  (path, place) = shorten.to_reach(piece, min(mark - piece.path[0].mark, farthest), scenery)
  tip = Body {
    position: place,
    velocity: piece.bodies[0].velocity,
    mass: 0.05,
    radius: tip_radius,
    drag: 1.0,
    control: :push(Vec.zero()),
  }

  var short = Piece { bodies: [piece.bodies[0], tip], path }
  short.path[short.path.size - 1].mark = mark
  short.share(short.spans(scenery).map(span => span.length))
  short
}
