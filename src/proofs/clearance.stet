part of clearance

// Says that there's a box around all that a shift moved, before and after, which no span touches.
pub spec fn is_out_of_reach(path: [Node], shift: Shift) -> Bool {
  shift.was.is_empty() or any bounds: Bounds, reach: Int { keeps_away(path, shift, bounds, reach) }
}

pub spec fn keeps_away(path: [Node], shift: Shift, bounds: Bounds, reach: Int) -> Bool {
  opaque

  reach >= shift.distance
    and (every at in shift.was { bounds.holds(at, 0) })
    and every i in 1..path.size {
      not bounds.touches(path[i - 1].site.at, path[i].site.at, reach)
    }
}

// Names the box for `is_out_of_reach`.
pub proof fn out_of_reach(path: [Node], shift: Shift, bounds: Bounds, reach: Int) {
  require keeps_away(path, shift, bounds, reach)
  claim is_out_of_reach(path, shift)
}

// Scenery that moves out of a rope's reach leaves it clear.
pub proof fn stays_clear(path: [Node], before: [Corner], after: [Corner], shift: Shift) {
  require is_clear(path, before), is_shifted(before, after, shift), is_out_of_reach(path, shift)
  claim is_clear(path, after)

  if goes_around(path, before) {
    prove every bounds: Bounds, reach: Int {
      if shift.was.is_empty() or keeps_away(path, shift, bounds, reach) { goes_around(path, after) }
    } by {
      prove every i in 1..path.size { is_open(path[i - 1].site, path[i].site, after) } by {
        stays_open(path[i - 1].site, path[i].site, before, after, shift, bounds, reach)
      }

      prove every i in 1..path.size - 1 {
        wraps(path[i - 1].site, path[i].site, path[i + 1].site, path[i].side, after)
      } by {
        box_tree.box_touches_its_own(bounds, path[i - 1].site.at, path[i].site.at, reach)

        // A bend is on a span, so its corner is outside the box, and neither of its edges has
        // moved.
        prove not shift.has(path[i].site.id)
      }
    }
  }
}

proof fn stays_open(
  a: Site,
  b: Site,
  before: [Corner],
  after: [Corner],
  shift: Shift,
  bounds: Bounds,
  reach: Int,
) {
  require is_open(a, b, before), is_shifted(before, after, shift)
  require every at in shift.was { bounds.holds(at, 0) }
  require shift.was.is_empty()
    or (reach >= shift.distance and not bounds.touches(a.at, b.at, reach))
  claim is_open(a, b, after)

  prove every edge in 0..after.size { not crosses_edge(a, b, edge, after) } by {
    next = after[edge].next
    if shift.has(edge) and next < after.size {
      box_tree.crossed_box_touches(
        bounds,
        a,
        b,
        Site { id: edge, at: after[edge].at },
        Site { id: next, at: after[next].at },
        reach,
      )
    }
  }
}

// A path is just as clear when it's followed backward, with left and right exchanged.
pub proof fn clear_from_either_end(path: [Node], back: [Node], corners: [Corner]) {
  require back.size == path.size
  require every i, node in back {
    node.site == path[path.size - 1 - i].site and node.side != path[path.size - 1 - i].side
  }

  claim if is_clear(path, corners) { is_clear(back, corners) }

  last = path.size - 1
  if has_ends(path) and goes_around(path, corners) {
    prove every i in 1..last {
      wraps(back[i - 1].site, back[i].site, back[i + 1].site, back[i].side, corners)
        and back[i - 1].site.id != back[i].site.id
        and back[i].site.id != back[i + 1].site.id
    } by {
      wraps_backward(
        path[last - i - 1].site,
        path[last - i].site,
        path[last - i + 1].site,
        path[last - i].side,
        back[i].side,
        corners,
      )
    }

    prove every i in 1..back.size { is_open(back[i - 1].site, back[i].site, corners) } by {
      open_backward(path[last - i].site, path[last - i + 1].site, corners)
    }
  }
}

proof fn wraps_backward(
  before: Site,
  bend: Site,
  after: Site,
  side: Side,
  other: Side,
  corners: [Corner],
) {
  require wraps(before, bend, after, side, corners), other != side
  claim wraps(after, bend, before, other, corners) and before.id != bend.id and bend.id != after.id

  grid.swapping_flips(before, bend, after)
}

proof fn open_backward(a: Site, b: Site, corners: [Corner]) {
  require is_open(a, b, corners), a.id != b.id
  claim is_open(b, a, corners)

  prove every edge in 0..corners.size { not crosses_edge(b, a, edge, corners) } by {
    if site_of(corners[edge].next, corners) is some(next) { grid.swapping_flips(a, b, next) }
  }
}

pub proof fn bends_at_vertex(path: [Node], i: Int, scenery: Scenery) {
  require is_clear(path, scenery.corners), 0 < i < path.size - 1

  spec bend = path[i].site

  claim scenery.corners.get(bend.id) is some(corner)
    and corner.at == bend.at
    and scenery.solids.get(corner.solid) is some(solid)
    and solid.point_of(bend.id - solid.first) == bend.at
}

// Carries the rule from corners and nudges over to the polygons and plain geometry.
pub proof fn cuts_no_polygon(path: [Node], i: Int, scenery: Scenery) {
  require is_clear(path, scenery.corners), 0 < i < path.size

  spec (a, b) = (path[i - 1].site, path[i].site)

  claim every solid in scenery.solids { spares(a.at, b.at, solid) }

  prove every index, solid in scenery.solids { spares(a.at, b.at, solid) } by {
    prove every vertex in 0..solid.size() {
      solid.point_of(vertex) is some(from)
        and solid.point_of(solid.vertex_after(vertex)) is some(to)
        and not grid.cuts(a.at, b.at, from, to)
    } by {
      (this, next) = (solid.first + vertex, solid.first + solid.vertex_after(vertex))
      is_an_edge(scenery, index, vertex)
      if scenery.corners[this].next == next {
        cuts_no_edge(a, b, this, scenery.corners)
      } else {
        cuts_no_edge(a, b, next, scenery.corners)
      }
    }
  }
}

proof fn cuts_no_edge(a: Site, b: Site, edge: Int, corners: [Corner]) {
  require 0 <= edge < corners.size, corners[edge].next < corners.size
  require a.at == b.at or is_open(a, b, corners)
  require a.id < 0 or site_of(a.id, corners) == a, b.id < 0 or site_of(b.id, corners) == b

  spec (from, to) = (corners[edge].at, corners[corners[edge].next].at)

  claim not grid.cuts(a.at, b.at, from, to) and not grid.cuts(a.at, b.at, to, from)
}
