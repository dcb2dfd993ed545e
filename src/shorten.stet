// Ends a path sooner, as when a piece springs back or a body goes back along its rope.

import ./body { min_radius }
import ./clearance
import ./grid { Site, Vec }
import ./piece { Piece }
import ./scenery { Scenery, Shift }
import ./span { total_length }
import ./sweep { Node }

// Returns the path that goes furthest along a piece, up to `reach`, and still has room at its end
// for the smallest body. It also returns that body's place. The rope may be lying on a solid, so
// places just beside it are tried too. If all else fails, there's room inside the first body.
pub fn to_reach(piece: Piece, reach: F64, scenery: Scenery) -> (List<Node>, Vec) {
  proved require piece.is_clear(scenery.corners)
  claim clearance.is_clear(result.0, scenery.corners)
  claim result.0[0].site.at == piece.path[0].site.at
  claim grid.nearest(result.1) == result.0[result.0.size - 1].site.at

  spans = piece.spans(scenery)
  var start = total_length(spans)
  for i, span in reverse spans {
    start -= span.length
    from = piece.place_of(i, scenery)
    var along = min(reach - start, span.length)
    while along > 0.0 {
      on_rope = from + span.direction * along
      for aside in [0.0, min_radius, -min_radius] {
        place = on_rope + span.direction.perpendicular() * aside
        if not body.fits(scenery, place, min_radius) { continue }

        // The rope is swept aside with its end, since that may lift it off a shallow bend.
        bends = sweep.bends_before(piece.path, i, grid.snap(on_rope), scenery)
        cut = path_to(piece, bends, on_rope)
        if sweep.follow(cut, scenery, Shift {}, cut[0].site.at, grid.snap(place)) is some(path) {
          return (path, place)
        }
      }

      along -= min_radius
    }
  }

  (path_to(piece, [], piece.bodies[0].position), piece.bodies[0].position)
}

fn path_to(piece: Piece, bends: [Node], place: Vec) -> List<Node> {
  end = piece.path[piece.path.size - 1]
  piece.path[..1] + bends + [Node { ..end, site: Site { id: end.site.id, at: grid.snap(place) } }]
}
