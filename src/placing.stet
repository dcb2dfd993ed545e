// Puts the body on one end of a piece somewhere else, and brings the rope along.

import ./body { Body }
import ./chain { common_ends, ratio }
import ./clearance
import ./grid { Point, Site }
import ./line { Line }
import ./loose
import ./piece { Piece }
import ./rock { Rock }
import ./route
import ./scenery { Scenery }
import ./shorten
import ./span { Span, strains, total_length, total_slack }
import ./sweep { Node }

// Returns the piece with a new first or second body, whose center is at `stop`. Returns none if the
// rope can't follow it there. The marks of its bends are still to be shared out.
pub fn carried(piece: Piece, end: Size, body: Body, stop: Point, scenery: Scenery) -> Piece? {
  proved require end < 2, piece.is_clear(scenery.corners), grid.nearest(body.position) == stop
  claim if result is some(moved) { moved.is_clear(scenery.corners) }
  claim if result is some(moved) {
    identical(moved.bodies, piece.bodies.with_item_at(end, body))
  }

  turned = piece.ending_at(end)
  path = route.carry(turned.path, scenery, stop) else try doubled_back(turned, stop, scenery)
  Piece { bodies: [turned.bodies[0], body], path }.ending_at(end)
}

// The same for a loose piece. One that can't follow is pulled in by its free end, and gathered up.
pub fn dragged(piece: Piece, end: Size, body: Body, stop: Point, scenery: Scenery) -> Piece {
  proved require end < 2, piece.is_clear(scenery.corners), grid.nearest(body.position) == stop
  claim result.is_clear(scenery.corners) and identical(result.bodies[end], body)

  if carried(piece, end, body, stop, scenery) is some(moved) {
    return loose.drawn_after(moved, end, scenery)
  }

  turned = piece.ending_at(end)
  (first, last) = (turned.path[0], turned.path[turned.path.size - 1])
  tip = Body { ..turned.bodies[0], position: body.position, velocity: body.velocity }
  path = [first, last].map(node => Node { ..node, site: Site { ..node.site, at: stop } })
  Piece { bodies: [tip, body], path }.ending_at(end)
}

// A body that goes back along its rope looks for an open line from this many places on each span.
const looks_per_span = 32

// Returns the path if the last body goes back along it until the line to `stop` is open. It only
// passes a bend whose own rock is in the way, so the rope stays hooked on anything else.
fn doubled_back(piece: Piece, stop: Point, scenery: Scenery) -> List<Node>? {
  proved require piece.is_clear(scenery.corners)
  claim if result is some(path) { clearance.is_clear(path, scenery.corners) }
  claim if result is some(path) {
    path[0].site.at == piece.path[0].site.at and path[path.size - 1].site.at == stop
  }

  goal = Site { id: grid.goal_id, at: stop }
  (turns, distances) =
    (turns_of(piece, scenery), chain.distances(piece.path, piece.bodies, scenery))
  var underfoot = Rock()
  for i in reverse 1..turns.size {
    (node, next) = (piece.path[turns[i - 1]].site, piece.path[turns[i]].site)
    (start, end) = (distances[turns[i - 1]], distances[turns[i]])
    for look in reverse 0..looks_per_span {
      share = F64(look) / F64(looks_per_span)
      at = grid.snap(node.at.place().mix(next.at.place(), share))
      is_blocked = if look == 0 {
        not rock.solids_between(node, goal, scenery).is_empty()
      } else {
        scenery.blocks(Site { id: grid.lookout_id, at }, goal)
      }

      if is_blocked { continue }

      // It goes a millimeter further, so that at a bend it has come around the corner.
      (shorter, _) = shorten.to_reach(piece, start + (end - start) * share - 1.0, scenery)
      if route.carry(shorter, scenery, stop) is some(path) { return path }
    }

    if i > 1 and not underfoot.hides(node.id, goal, scenery) { return none }
  }

  none
}

// Returns which nodes are the ends and the real turns. Whether the path also has the corners that
// it runs straight past, or has one place twice, depends on how the rock is cut up and listed.
fn turns_of(piece: Piece, scenery: Scenery) -> List<Size> {
  places = List.filled_by(piece.path.size, node => piece.place_of(node, scenery))
  var turns = List<Size>()
  for next, place in places {
    while turns is [.., before, bend]
        and grid.distance_to_segment(places[before], place, places[bend]) <= grid.flush {
      _ = turns.pop()
    }

    turns.push(next)
  }

  turns
}

// Shares out the rope along the line of a piece that's been carried, and gives it its tensions.
// `was` is the line before that, and `before` has its spans.
//
// Friction may be holding a different stretch in each span, so the spans that stay keep theirs, and
// the new ones share what the old ones had. Otherwise the next tick would drag the difference over
// the bends, and saw the rope or snap it.
pub fn restretch(
  edit line: Line,
  bodies: [Body; 2],
  end: Size,
  was: Line,
  before: [Span],
  scenery: Scenery,
) {
  claim clearance.lie_alike(line.nodes, old line.nodes)

  after = line.spans(bodies, scenery)
  kept = spans_kept(was.nodes, line.nodes, end)
  (front, back) = if end == 0 { (0, kept) } else { (kept, 0) }
  change = Change { before, after, front, back }
  var stretches = change.spread(before.map(span => ratio(span.stretch(), span.length)))
  for i, edit stretch in stretches { stretch *= after[i].length }

  // Any rope that it has to spare now eases all of the spans alike.
  spare = max(total_slack(after) - total_slack(before), 0.0)
  left = max(before.sum(span => span.stretch()) - spare, 0.0)
  share = min(ratio(left, stretches.sum()), 1.0)
  line.share(List.filled_by(after.size, i => after[i].length - stretches[i] * share))

  // A stiff rope's stretch is too slight to work out a tension from, so the old ones are scaled.
  tensions = was.tensions else return
  most = tensions.max() else panic("a line has a span")
  (earlier, later) = (change.spread(strains(before)), strains(line.spans(bodies, scenery)))
  var eased = change.spread(tensions)
  for i, edit tension in eased { tension = min(tension * ratio(later[i], earlier[i]), most) }
  line.tensions = eased
}

// Returns how many spans stay as they were, counting from the body that wasn't moved.
fn spans_kept(was: [Node], now: [Node], end: Size) -> Int {
  (nodes, _) = if end == 0 {
    common_ends(was.reversed(), now.reversed())
  } else {
    common_ends(was, now)
  }

  min(nodes, min(was.size, now.size) - 1) - 1
}

// The spans before and after a placing. All but `front` at the start and `back` at the end are new.
type Change { before: [Span], after: [Span], front: Int, back: Int }

// Carries over a strain or a tension for each span. The new spans get the average of those that
// they replace, or less if they're longer.
fn Change.spread(self, amounts: [F64]) -> List<F64> {
  (gone, new) = (@before[@front..@before.size - @back], @after[@front..@after.size - @back])
  total = List.filled_by(gone.size, i => amounts[@front + i] * gone[i].length).sum()
  average = ratio(total, max(total_length(gone), total_length(new)))
  amounts[..@front] + List.filled(new.size, average) + amounts[amounts.size - @back..]
}
