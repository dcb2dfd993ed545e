part of scenery

// A solid's corners are a run of their own, which no edge leaves.
proof fn stands_apart(scenery: Scenery, index: Int) {
  require 0 <= index < scenery.solids.size

  spec solid = scenery.solids[index]

  claim solid.first + solid.size() <= scenery.corners.size
  claim every i, corner in scenery.corners { (corner.solid == index) == solid.has(i) }
  claim every i, corner in scenery.corners {
    solid.has(corner.next) == solid.has(i) and solid.has(corner.previous) == solid.has(i)
  } by {
    prove is_in_place(corner, i, scenery.solids)
    prove is_outlined(solid, index, scenery.corners)
    prove is_outlined(scenery.solids[corner.solid], corner.solid, scenery.corners)
    prove scenery.corners[corner.next].solid == corner.solid
    prove scenery.corners[corner.previous].solid == corner.solid
  }
}

proof fn finds_crossed_edges(scenery: Scenery, a: Site, b: Site) {
  claim every edge, bounds in scenery.edges.items() {
    if clearance.crosses_edge(a, b, edge, scenery.corners) { bounds.touches(a.at, b.at, 0) }
  } by {
    box_tree.crossed_box_touches(
      bounds,
      a,
      b,
      scenery.site(edge),
      scenery.site(scenery.corners[edge].next),
      0,
    )
  }
}

// A solid that's put back in its pose has its corners back where they were.
pub proof fn same_poses(before: Scenery, after: Scenery) {
  require identical(before.solids, after.solids), before.corners.size == after.corners.size
  require every i, was in before.corners {
    after.corners[i].next == was.next and after.corners[i].previous == was.previous
  }

  claim is_shifted(before.corners, after.corners, Shift {})

  prove every i, was in before.corners { after.corners[i].at == was.at } by {
    stands_apart(after, was.solid)
    prove is_in_place(was, i, before.solids), is_in_place(after.corners[i], i, after.solids)
  }
}

// Each side of a polygon is an edge, in one direction or the other.
pub proof fn is_an_edge(scenery: Scenery, index: Int, vertex: Int) {
  require 0 <= index < scenery.solids.size, 0 <= vertex < scenery.solids[index].size()

  spec (solid, corners) = (scenery.solids[index], scenery.corners)
  spec (this, next) = (solid.first + vertex, solid.first + solid.vertex_after(vertex))

  claim this < corners.size and next < corners.size
  claim corners[this].next == next or corners[next].next == this
  claim solid.point_of(vertex) == corners[this].at
    and solid.point_of(solid.vertex_after(vertex)) == corners[next].at

  stands_apart(scenery, index)
  prove is_outlined(solid, index, corners)
  prove is_in_place(corners[this], this, scenery.solids),
    is_in_place(corners[next], next, scenery.solids)
}
