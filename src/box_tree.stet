// Finds the items that lie near a segment, without looking at the rest.
//
// It's a binary tree of bounding boxes over the items in their given order. That suits the edges of
// polygons, whose neighbors in order are neighbors in space, and it never has to be rebuilt.

import ./grid { Point }

pub data Bounds { low: Point, high: Point }

pub fn Bounds.around(a: Point, b: Point) -> Bounds {
  Bounds { low: a, high: a }.joined(Bounds { low: b, high: b })
}

pub fn Bounds.joined(self, other: Bounds) -> Bounds {
  Bounds {
    low: Point { x: min(@low.x, other.low.x), y: min(@low.y, other.low.y) },
    high: Point { x: max(@high.x, other.high.x), y: max(@high.y, other.high.y) },
  }
}

// A distance along each axis, which may be as much as the width of the world.
pub type Reach = Int where 0 <= it <= 1 << 30

// Tests whether the segment from a to b touches these bounds once they've grown by `reach`.
pub fn Bounds.is_near(self, a: Point, b: Point, reach: Reach) -> Bool {
  if max(a.x, b.x) < @low.x - reach or min(a.x, b.x) > @high.x + reach { return false }
  if max(a.y, b.y) < @low.y - reach or min(a.y, b.y) > @high.y + reach { return false }

  // These measure across the segment, and are doubled so that the middle of the box is whole.
  (dx, dy) = (b.x - a.x, b.y - a.y)
  offset = dx * (@low.y + @high.y - 2 * a.y) - dy * (@low.x + @high.x - 2 * a.x)
  width = dx.abs() * (@high.y - @low.y + 2 * reach) + dy.abs() * (@high.x - @low.x + 2 * reach)
  offset.abs() <= width
}

// Node 1 is the root, node n has the children 2n and 2n + 1, and the second half are the items.
pub type BoxTree { nodes: List<Bounds> }

pub fn BoxTree.new(items: [Bounds]) -> BoxTree {
  var tree = BoxTree { nodes: items + items }
  tree.replace(0, items)
  tree
}

// Gives new bounds to a run of items, starting at `first`.
pub fn BoxTree.replace(edit self, first: Size, items: [Bounds]) {
  if items.is_empty() { return }

  var low = @nodes.size / 2 + first, high = low + items.size - 1
  @nodes[low..high + 1].copy_from(items)
  while high > 1 {
    (low, high) = (max(low / 2, 1), high / 2)
    for node in reverse low..high + 1 {
      @nodes[node] = @nodes[2 * node].joined(@nodes[2 * node + 1])
    }
  }
}

// Returns the items whose bounds are within `reach` of the segment from a to b.
pub fn BoxTree.near(self, a: Point, b: Point, reach: Reach) -> List<Size> {
  var found = List<Size>()
  item_count = @nodes.size / 2
  if item_count == 0 { return found }

  var node = 1
  while node > 0 {
    if @nodes[node].is_near(a, b, reach) {
      if node < item_count {
        node *= 2
        continue
      }

      found.push(node - item_count)
    }

    // Go up to the nearest left child, and across to its sibling. Above the root is node 0.
    while node % 2 == 1 { node /= 2 }
    if node > 0 { node += 1 }
  }

  found
}
