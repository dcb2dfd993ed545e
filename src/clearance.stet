// What it means for a rope to be clear of the scenery. This is only for claims to use. It looks at
// every edge, and knows nothing of the tree or of the shortcuts that the code takes.

part proofs/clearance

import ./box_tree { Bounds }
import ./grid { Point, Side, Site, crosses, side_of }
import ./scenery { Corner, Scenery, Shift, Solid, is_an_edge, is_shifted }
import ./sweep { Node }

// The rule that every piece of rope keeps. One with no length has nothing to cross an edge with.
pub spec fn is_clear(path: [Node], corners: [Corner]) -> Bool {
  has_ends(path) and (has_no_length(path) or goes_around(path, corners))
}

// An end can't be mistaken for a corner, or for the other end.
pub spec fn has_ends(path: [Node]) -> Bool {
  path.size >= 2
    and path[0].site.id < 0
    and path[path.size - 1].site.id < 0
    and path[0].site.id != path[path.size - 1].site.id
}

pub spec fn has_no_length(path: [Node]) -> Bool {
  path.size == 2 and path[0].site.at == path[1].site.at
}

pub spec fn goes_around(path: [Node], corners: [Corner]) -> Bool {
  (every i in 1..path.size { is_open(path[i - 1].site, path[i].site, corners) })
    and every i in 1..path.size - 1 {
      wraps(path[i - 1].site, path[i].site, path[i + 1].site, path[i].side, corners)
    }
}

// Says that two paths differ only in their marks.
pub spec fn lie_alike(path: [Node], other: [Node]) -> Bool {
  path.size == other.size
    and every i, node in path { node.site == other[i].site and node.side == other[i].side }
}

// Says that a span crosses no edge.
pub spec fn is_open(a: Site, b: Site, corners: [Corner]) -> Bool {
  opaque

  every edge in 0..corners.size { not crosses_edge(a, b, edge, corners) }
}

pub spec fn crosses_edge(a: Site, b: Site, edge: Int, corners: [Corner]) -> Bool {
  corner = corners.get(edge) else return false
  next = site_of(corner.next, corners) else return false
  crosses(a, b, Site { id: edge, at: corner.at }, next)
}

spec fn site_of(id: Int, corners: [Corner]) -> Site? {
  corner = try corners.get(id)
  Site { id, at: corner.at }
}

// Says that a bend is at a convex corner, and turns toward the given side, where the solid is.
pub spec fn wraps(before: Site, bend: Site, after: Site, side: Side, corners: [Corner]) -> Bool {
  opaque

  corner = corners.get(bend.id) else return false
  previous = site_of(corner.previous, corners) else return false
  next = site_of(corner.next, corners) else return false
  bend.at == corner.at
    and before.id != bend.id
    and bend.id != after.id
    and after.id != before.id
    and side_of(previous, bend, next) is :left
    and side_of(before, bend, after) == side
    and is_beside(before, bend, previous, side)
    and is_beside(before, bend, next, side)
    and is_beside(bend, after, previous, side)
    and is_beside(bend, after, next, side)
}

// Says that a site is on the given side of a span, or is one of its ends.
spec fn is_beside(a: Site, b: Site, site: Site, side: Side) -> Bool {
  site.id == a.id or site.id == b.id or side_of(a, b, site) == side
}

// The harm itself, in plain geometry with no nudges: a span cuts through none of a solid's edges.
pub spec fn spares(a: Point, b: Point, solid: Solid) -> Bool {
  every vertex in 0..solid.size() {
    solid.point_of(vertex) is some(from)
      and solid.point_of(solid.vertex_after(vertex)) is some(to)
      and not grid.cuts(a, b, from, to)
  }
}
