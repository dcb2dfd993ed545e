// Works out where a rope really bends, which is what its forces go by.
//
// A path is pulled tight on the grid. But rounding moves each corner of a turned solid its own way,
// so on a round wheel the path is forever catching on corners that the rope is clear of, and
// missing others. That changes its length by more than a cable stretches. The line is the same rope
// pulled tight among the corners' exact places, so its length only changes as fast as they move.

import ./chain
import ./grid { Axis, Vec, flush }
import ./line { Line }
import ./piece { Piece }
import ./scenery { Scenery }
import ./span { shortest_span }
import ./sweep { Node }

// The line and the path are never this many millimeters apart.
const reach = 2

// Each pass about halves the corners that are left to try. A line that isn't finished by then is
// still no worse than the path.
const most_passes = 16

// Returns a piece's line. The marks come from an earlier line or path of the same rope, since a
// sweep only marks new bends roughly, by lengths on the grid.
pub fn line_of(piece: Piece, earlier: [Node], scenery: Scenery) -> Line {
  is_exact = piece.path[1..piece.path.size - 1].all(bend => is_on_grid(bend, scenery))
  var nodes = if is_exact { piece.path } else { tightened(piece, scenery) }
  chain.take_marks(edit nodes, earlier, piece.bodies, scenery)
  Line { nodes }
}

fn tightened(piece: Piece, scenery: Scenery) -> List<Node> {
  var (candidates, bends) = gather(piece, scenery)
  for _ in 0..most_passes {
    held = released(candidates, bends)
    bends = caught(candidates, held)
    if bends.size == held.size { break }
  }

  bends.map(bend => candidates[bend].node)
}

fn is_on_grid(bend: Node, scenery: Scenery) -> Bool {
  scenery.corners[bend.site.id].place == bend.site.at.place()
}

// A node that the line may have, and its exact place.
data Candidate { node: Node, place: Vec }

// Returns a path's nodes and the corners beside its spans, in order, and which of them are nodes.
// The grid says which side of the rope a corner is on.
fn gather(piece: Piece, scenery: Scenery) -> (List<Candidate>, List<Size>) {
  var candidates: List<Candidate> = [
    Candidate { node: piece.path[0], place: piece.bodies[0].position },
  ]
  var nodes: List<Size> = [0]
  for i in 1..piece.path.size {
    (a, b) = (piece.path[i - 1].site, piece.path[i].site)
    (from, to, first) =
      (piece.place_of(i - 1, scenery), piece.place_of(i, scenery), candidates.size)
    (along, length) = (to - from, (to - from).length())
    axis: Axis = if (b.at.x - a.at.x).abs() > (b.at.y - a.at.y).abs() { :x } else { :y }
    for corner in scenery.near(a.at, b.at, reach) {
      if corner == a.id or corner == b.id { continue }

      // A corner that's all but at a bend may be beside one span on the grid, and really the other.
      (site, place) = (scenery.site(corner), scenery.corners[corner].place)
      if grid.is_before(a, site, axis) == grid.is_before(site, b, axis)
          or (length >= shortest_span and 0.0 < along.dot(place - from) < length * length) {
        candidates.push(Candidate {
          node: Node { site, side: grid.side_of(a, b, site), mark: 0.0 },
          place,
        })
      }
    }

    candidates[first..].sort_by(candidate => along.dot(candidate.place - from))
    nodes.push(candidates.size)
    candidates.push(Candidate { node: piece.path[i], place: to })
  }

  (candidates, nodes)
}

// Returns how far a straight rope from a to b would be on the wrong side of a corner.
fn Candidate.depth(self, a: Candidate, b: Candidate) -> F64 {
  leftward = (b.place - a.place).normalize_or_zero().cross(@place - a.place)
  if @node.side is :left { -leftward } else { leftward }
}

// Drops the bends that the rope is really clear of.
fn released(candidates: [Candidate], bends: [Size]) -> List<Size> {
  var held = List<Size>()
  for next in bends {
    while held is [.., before, bend]
        and is_passed(candidates[bend], candidates[before], candidates[next]) {
      _ = held.pop()
    }

    held.push(next)
  }

  held
}

// A hairpin around a thin blade may seem to turn the wrong way, but it's far from going straight.
fn is_passed(bend: Candidate, a: Candidate, b: Candidate) -> Bool {
  bend.depth(a, b) <= flush and grid.distance_to_segment(a.place, b.place, bend.place) < F64(reach)
}

// Adds a bend to each span at the corner that's furthest in its way, if any is.
fn caught(candidates: [Candidate], bends: [Size]) -> List<Size> {
  var more: List<Size> = [bends[0]]
  for i in 1..bends.size {
    (a, b) = (bends[i - 1], bends[i])
    var deepest: Size? = none, most = flush
    for candidate in a + 1..b {
      depth = candidates[candidate].depth(candidates[a], candidates[b])
      if depth > most { (deepest, most) = (candidate, depth) }
    }

    if deepest is some(candidate) { more.push(candidate) }
    more.push(b)
  }

  more
}
