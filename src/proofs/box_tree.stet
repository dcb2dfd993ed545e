part of box_tree

// A box that holds both ends of an edge touches every segment that crosses that edge.
pub proof fn crossed_box_touches(bounds: Bounds, a: Site, b: Site, c: Site, d: Site, reach: Int) {
  require bounds.holds(c.at, reach), bounds.holds(d.at, reach)
  claim if grid.crosses(a, b, c, d) { bounds.touches(a.at, b.at, reach) }

  if grid.crosses(a, b, c, d) {
    grid.crossing_boxes_touch(a, b, c, d)
    between_extremes(bounds.low.x - reach, c.at.x, bounds.high.x + reach, b.at.y - a.at.y)
    between_extremes(bounds.low.x - reach, d.at.x, bounds.high.x + reach, b.at.y - a.at.y)
    between_extremes(bounds.low.y - reach, c.at.y, bounds.high.y + reach, b.at.x - a.at.x)
    between_extremes(bounds.low.y - reach, d.at.y, bounds.high.y + reach, b.at.x - a.at.x)
  }
}

// A box touches a segment if it holds either end.
pub proof fn box_touches_its_own(bounds: Bounds, a: Point, b: Point, reach: Int) {
  claim if bounds.holds(a, reach) or bounds.holds(b, reach) { bounds.touches(a, b, reach) }
}

// A box touches a segment if it holds a smaller box around `middle` that does.
pub proof fn wide_box_touches(
  bounds: Bounds,
  a: Point,
  b: Point,
  middle: Point,
  gap_x: Int,
  gap_y: Int,
  reach: Int,
) {
  require gap_x >= 0, gap_y >= 0
  require bounds.holds(middle, reach - gap_x - gap_y)
  require grid.overlap(a.x, b.x, middle.x - gap_x, middle.x + gap_x)
  require grid.overlap(a.y, b.y, middle.y - gap_y, middle.y + gap_y)
  require grid.shoelace(a, b, middle).abs() <= gap_x * (b.y - a.y).abs() + gap_y * (b.x - a.x).abs()
  claim bounds.touches(a, b, reach)

  between_extremes(bounds.low.x - reach + gap_x, middle.x, bounds.high.x + reach - gap_x, b.y - a.y)
  between_extremes(bounds.low.y - reach + gap_y, middle.y, bounds.high.y + reach - gap_y, b.x - a.x)
}

proof fn between_extremes(low: Int, number: Int, high: Int, factor: Int) {
  require low <= number <= high
  claim if factor >= 0 {
    factor * low <= factor * number <= factor * high
  } else {
    factor * high <= factor * number <= factor * low
  }
}

pub proof fn larger_box_touches(inner: Bounds, outer: Bounds, a: Point, b: Point, reach: Int) {
  require outer.covers(inner), inner.touches(a, b, reach)
  claim outer.touches(a, b, reach)

  between_extremes(outer.low.x, inner.low.x, inner.low.x, b.y - a.y)
  between_extremes(inner.high.x, inner.high.x, outer.high.x, b.y - a.y)
  between_extremes(outer.low.y, inner.low.y, inner.low.y, b.x - a.x)
  between_extremes(inner.high.y, inner.high.y, outer.high.y, b.x - a.x)
  unfold inner.touches(a, b, reach)
}

// Says that `leaf` is `node` or one of its descendants.
spec fn is_under(leaf: Int, node: Int) -> Bool {
  decreases leaf

  leaf >= node >= 1 and (leaf == node or is_under(leaf / 2, node))
}

// Says that a walk from left to right reaches `leaf` after it has finished with `node`.
spec fn is_after(leaf: Int, node: Int) -> Bool {
  decreases node

  node > 1 and ((node % 2 == 0 and is_under(leaf, node + 1)) or is_after(leaf, node / 2))
}

spec fn is_ahead(leaf: Int, node: Int) -> Bool { is_under(leaf, node) or is_after(leaf, node) }

proof fn under_root(leaf: Int) {
  require leaf >= 1
  claim is_under(leaf, 1)
}

proof fn under_a_child(leaf: Int, node: Int) {
  require node >= 1
  decreases max(leaf, 0)
  claim is_under(leaf, node)
    == (leaf == node or is_under(leaf, 2 * node) or is_under(leaf, 2 * node + 1))
  claim not (is_under(leaf, 2 * node) and is_under(leaf, 2 * node + 1))

  if leaf > node { under_a_child(leaf / 2, node) }
}

proof fn not_under_and_after(leaf: Int, node: Int) {
  require node >= 1
  claim not (is_under(leaf, node) and is_after(leaf, node))

  if node > 1 {
    under_a_child(leaf, node / 2)
    not_under_and_after(leaf, node / 2)
  }
}

proof fn covers_descendants(tree: BoxTree, leaf: Int, node: Int) {
  require leaf < tree.nodes.size, is_under(leaf, node)
  claim tree.nodes[node].covers(tree.nodes[leaf])

  if leaf > node { covers_descendants(tree, leaf / 2, node) }
}

// What the walk needs to know to go down from a node, or to leave it behind.
proof fn visit(tree: BoxTree, node: Int, a: Point, b: Point, reach: Int) {
  require 1 <= node < tree.nodes.size

  spec count = tree.nodes.size / 2

  claim every i in 0..count {
    not (is_under(count + i, node) and is_after(count + i, node))
  } by {
    not_under_and_after(count + i, node)
  }

  claim every i in 0..count {
    if node < count {
      is_ahead(count + i, node) == is_ahead(count + i, 2 * node)
    } else {
      is_under(count + i, node) == (count + i == node)
    }
  } by {
    under_a_child(count + i, node)
  }

  claim every i in 0..count {
    if is_under(count + i, node) and tree.nodes[count + i].touches(a, b, reach) {
      tree.nodes[node].touches(a, b, reach)
    }
  } by {
    covers_descendants(tree, count + i, node)
    larger_box_touches(tree.nodes[count + i], tree.nodes[node], a, b, reach)
  }
}
