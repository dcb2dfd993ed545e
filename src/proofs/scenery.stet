part of scenery

// A solid's corners are a run of their own, which no edge leaves.
proof fn stands_apart(scenery: Scenery, index: Int) {
  require 0 <= index < scenery.solids.size

  spec solid = scenery.solids[index]

  claim solid.first + solid.size() <= scenery.corners.size
  claim every i, corner in scenery.corners { (corner.solid == index) == solid.has(i) }
  claim every i, corner in scenery.corners {
    solid.has(corner.next) == solid.has(i) and solid.has(corner.previous) == solid.has(i)
  }
}

proof fn finds_crossed_edges(scenery: Scenery, a: Site, b: Site) {
  claim every edge, bounds in scenery.edges.items() {
    if clearance.crosses_edge(a, b, edge, scenery.corners) { bounds.touches(a.at, b.at, 0) }
  } by {
    box_tree.crossed_box_touches(
      bounds,
      a,
      b,
      scenery.site(edge),
      scenery.site(scenery.corners[edge].next),
      0,
    )
  }
}

// A solid that's put back in its pose has its corners back where they were.
pub proof fn same_poses(before: Scenery, after: Scenery) {
  require identical(before.solids, after.solids), before.corners.size == after.corners.size
  require every i, was in before.corners {
    after.corners[i].next == was.next and after.corners[i].previous == was.previous
  }

  claim is_shifted(before.corners, after.corners, Shift {})
}

// Each side of a polygon is an edge, in one direction or the other.
pub proof fn is_an_edge(scenery: Scenery, index: Int, vertex: Int) {
  require 0 <= index < scenery.solids.size, 0 <= vertex < scenery.solids[index].size()

  spec (solid, corners) = (scenery.solids[index], scenery.corners)
  spec (this, next) = (solid.first + vertex, solid.first + solid.vertex_after(vertex))

  claim this < corners.size and next < corners.size
  claim corners[this].next == next or corners[next].next == this
  claim solid.point_of(vertex) == corners[this].at
    and solid.point_of(solid.vertex_after(vertex)) == corners[next].at
}
