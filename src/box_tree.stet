// Finds the items that lie near a segment, without looking at the rest.
//
// It's a binary tree of bounding boxes over the items in their given order. It's only quick if
// neighbors in that order are neighbors in space, but it never has to be rebuilt.

part proofs/box_tree

import ./grid { Point, Site }

pub data Bounds { low: Point, high: Point }

// Says that a point is inside these bounds once they've grown by `reach`.
pub spec fn Bounds.holds(self, at: Point, reach: Int) -> Bool {
  @low.x - reach <= at.x <= @high.x + reach and @low.y - reach <= at.y <= @high.y + reach
}

pub spec fn Bounds.covers(self, other: Bounds) -> Bool {
  @low.x <= other.low.x
    and other.high.x <= @high.x
    and @low.y <= other.low.y
    and other.high.y <= @high.y
}

pub fn Bounds.around(a: Point, b: Point) -> Bounds {
  claim result.holds(a, 0) and result.holds(b, 0)

  Bounds { low: a, high: a }.joined(Bounds { low: b, high: b })
}

pub fn Bounds.joined(self, other: Bounds) -> Bounds {
  claim result.covers(self) and result.covers(other)

  Bounds {
    low: Point { x: min(@low.x, other.low.x), y: min(@low.y, other.low.y) },
    high: Point { x: max(@high.x, other.high.x), y: max(@high.y, other.high.y) },
  }
}

// A distance along each axis, which may be as much as the width of the world.
pub type Reach = Int where 0 <= it <= 1 << 30

// Tests whether the segment from a to b touches these bounds once they've grown by `reach`.
pub fn Bounds.is_near(self, a: Point, b: Point, reach: Reach) -> Bool {
  claim result == @touches(a, b, reach)

  if max(a.x, b.x) < @low.x - reach or min(a.x, b.x) > @high.x + reach { return false }
  if max(a.y, b.y) < @low.y - reach or min(a.y, b.y) > @high.y + reach { return false }

  // Most of the boxes that get this far are ones that the segment starts in.
  if @low.x <= a.x <= @high.x and @low.y <= a.y <= @high.y { return true }

  // These measure across the segment, and are doubled so that the middle of the box is whole.
  (dx, dy) = (b.x - a.x, b.y - a.y)
  offset = dx * (@low.y + @high.y - 2 * a.y) - dy * (@low.x + @high.x - 2 * a.x)
  width = dx.abs() * (@high.y - @low.y + 2 * reach) + dy.abs() * (@high.x - @low.x + 2 * reach)
  offset.abs() <= width
}

// Says that the grown box overlaps the segment's own, and isn't all on one side of its line.
pub spec fn Bounds.touches(self, a: Point, b: Point, reach: Int) -> Bool {
  opaque

  (left, right, bottom, top) = (@low.x - reach, @high.x + reach, @low.y - reach, @high.y + reach)
  (dx, dy) = (b.x - a.x, b.y - a.y)
  leftmost = dx * ((if dx >= 0 { top } else { bottom }) - a.y)
    - dy * ((if dy >= 0 { left } else { right }) - a.x)
  rightmost = dx * ((if dx >= 0 { bottom } else { top }) - a.y)
    - dy * ((if dy >= 0 { right } else { left }) - a.x)
  left <= max(a.x, b.x)
    and min(a.x, b.x) <= right
    and bottom <= max(a.y, b.y)
    and min(a.y, b.y) <= top
    and rightmost <= 0 <= leftmost
}

// Node 1 is the root, node n has the children 2n and 2n + 1, and the second half are the items.
pub type BoxTree { nodes: List<Bounds> }
  claim @nodes.size % 2 == 0
  claim every node in 1..@nodes.size / 2 { covers_children(@nodes, node) }

spec fn covers_children(nodes: [Bounds], node: Int) -> Bool {
  require 0 <= node, 2 * node + 1 < nodes.size

  nodes[node].covers(nodes[2 * node]) and nodes[node].covers(nodes[2 * node + 1])
}

pub spec fn BoxTree.items(self) -> [Bounds] { @nodes[@nodes.size / 2..] }

pub fn BoxTree.new(items: [Bounds]) -> BoxTree {
  claim result.items() == items

  var nodes = items + items
  for node in reverse 1..items.size { nodes[node] = nodes[2 * node].joined(nodes[2 * node + 1]) }

  BoxTree { nodes }
}

// Gives new bounds to a run of items, starting at `first`.
pub fn BoxTree.replace(edit self, first: Size, items: [Bounds]) {
  require first + items.size <= @nodes.size / 2
  claim @items().size == (old self).items().size
  claim every i, item in @items() {
    item == if first <= i < first + items.size { items[i - first] } else { (old self).items()[i] }
  }

  if items.is_empty() { return }

  var low = @nodes.size / 2 + first, high = low + items.size - 1
  @nodes[low..high + 1].copy_from(items)
  spec filled = @nodes
  spec count = @nodes.size / 2
  while high > 1 {
    invariant @nodes.size == filled.size and 1 <= low <= high < @nodes.size

    // Only the parents of the last nodes to change can be out of date.
    invariant every other in 1..count {
      low / 2 <= other <= high / 2 or covers_children(@nodes, other)
    }

    (low, high) = (max(low / 2, 1), high / 2)
    for node in reverse low..high + 1 {
      invariant every other in 1..count {
        low <= other < node or low / 2 <= other <= high / 2 or covers_children(@nodes, other)
      }

      @nodes[node] = @nodes[2 * node].joined(@nodes[2 * node + 1])
    }
  }
}

// Returns the items whose bounds are within `reach` of the segment from a to b.
pub fn BoxTree.near(self, a: Point, b: Point, reach: Reach) -> List<Size> {
  claim every i, item in @items() { result.has(i) == item.touches(a, b, reach) }
  claim every i in result { i < @items().size }
  claim every i in 0..result.size, j in 0..i { result[i] != result[j] }

  var found = List<Size>()
  item_count = @nodes.size / 2
  if item_count == 0 { return found }

  var node = 1
  prove every i in 0..item_count { is_under(item_count + i, 1) } by { under_root(item_count + i) }
  while node > 0 {
    // It has found just those items that are near, and that the walk has left behind.
    invariant 0 <= node < @nodes.size
    invariant every i in 0..item_count {
      found.has(i)
        == (@nodes[item_count + i].touches(a, b, reach) and not is_ahead(item_count + i, node))
    }

    proof visit(self, node, a, b, reach)
    if @nodes[node].is_near(a, b, reach) {
      if node < item_count {
        node *= 2
        continue
      }

      found.push(node - item_count)
    }

    // Go up to the nearest left child, and across to its sibling. Above the root is node 0.
    spec visited = node
    while node % 2 == 1 {
      invariant 0 <= node <= visited
      invariant every i in 0..item_count {
        is_after(item_count + i, node) == is_after(item_count + i, visited)
      }

      node /= 2
    }

    if node > 0 { node += 1 }
  }

  found
}
