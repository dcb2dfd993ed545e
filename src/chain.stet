// Measures and marks a chain of nodes that runs from one body to the other. A piece's path is such
// a chain, and so is the line that its forces go by.

import ./body { Body }
import ./clearance
import ./grid { Vec }
import ./scenery { Scenery }
import ./span { Span, shortest_span }
import ./sweep { Node }

// Returns the exact position of a node.
pub fn place_of(nodes: [Node], node: Size, bodies: [Body; 2], scenery: Scenery) -> Vec {
  if node == 0 { return bodies[0].position }
  if node == nodes.size - 1 { return bodies[1].position }
  scenery.corners[nodes[node].site.id].place
}

// Returns the exact position and the velocity of a node.
fn motion(nodes: [Node], node: Size, bodies: [Body; 2], scenery: Scenery) -> (Vec, Vec) {
  place = place_of(nodes, node, bodies, scenery)
  if node == 0 { return (place, bodies[0].velocity) }
  if node == nodes.size - 1 { return (place, bodies[1].velocity) }
  (place, scenery.velocity_at(nodes[node].site.id, place))
}

pub fn spans(nodes: [Node], bodies: [Body; 2], scenery: Scenery) -> List<Span> {
  var found = List<Span>(), direction = Vec.zero()
  found.reserve(nodes.size)
  var (from, from_velocity) = motion(nodes, 0, bodies, scenery)
  for i in 1..nodes.size {
    (to, to_velocity) = motion(nodes, i, bodies, scenery)
    length = (to - from).length()
    along = (to - from).normalize_or_zero()
    if i == 1 or length >= shortest_span { direction = along }

    rate = along.dot(to_velocity - from_velocity)
    found.push(Span { length, direction, rate, rope: nodes[i].mark - nodes[i - 1].mark })
    (from, from_velocity) = (to, to_velocity)
  }

  found
}

// Returns how far along the chain each node is.
pub fn distances(nodes: [Node], bodies: [Body; 2], scenery: Scenery) -> List<F64> {
  var along = List.filled(nodes.size, 0.0)
  for i in 1..nodes.size {
    span = place_of(nodes, i, bodies, scenery) - place_of(nodes, i - 1, bodies, scenery)
    along[i] = along[i - 1] + span.length()
  }

  along
}

// Returns the span that a mark is in, and what share of the way along it. The far end of the chain
// is all the way along the last span.
pub fn locate(nodes: [Node], mark: F64) -> (Size, F64) {
  starts = nodes[..nodes.size - 1]
  span = starts.find_last_where(node => node.mark <= mark) else panic("the mark is on this chain")
  (from, to) = (nodes[span].mark, nodes[span + 1].mark)
  (span, if mark < to { (mark - from) / (to - from) } else { 1.0 })
}

// Moves the bends' marks as little as it takes to give each span the rope that it needs.
pub fn share(edit nodes: [Node], needs: [F64]) {
  claim clearance.lie_alike(nodes, old nodes)

  for i in 1..needs.size {
    nodes[i].mark = max(nodes[i].mark, nodes[i - 1].mark + max(needs[i - 1], 0.0))
  }

  for i in reverse 1..needs.size {
    latest = nodes[i + 1].mark - max(needs[i], 0.0)
    nodes[i].mark = max(min(nodes[i].mark, latest), nodes[0].mark)
  }
}

// Returns how many nodes two chains have in common at their starts, and then at their ends.
pub fn common_ends(a: [Node], b: [Node]) -> (Int, Int) {
  shared = min(a.size, b.size)
  var front = 0, back = 0
  while front < shared and a[front].site.id == b[front].site.id { front += 1 }
  while front + back < shared and a[a.size - 1 - back].site.id == b[b.size - 1 - back].site.id {
    back += 1
  }

  (front, back)
}

pub fn have_same_nodes(a: [Node], b: [Node]) -> Bool { common_ends(a, b).0 == max(a.size, b.size) }

// Marks a chain as another one between the same bodies is marked, so that no rope slides. A bend
// that both have keeps its mark, and any other takes the one that's as far along.
pub fn take_marks(edit nodes: [Node], other: [Node], bodies: [Body; 2], scenery: Scenery) {
  claim clearance.lie_alike(nodes, old nodes)

  if have_same_nodes(nodes, other) {
    for i, edit node in nodes { node.mark = other[i].mark }
    return
  }

  (ours, theirs) = (distances(nodes, bodies, scenery), distances(other, bodies, scenery))
  var from = 0, span = 0
  nodes[0].mark = other[0].mark
  while from < nodes.size - 1 {
    // Find the next node that both have. Going by distance keeps one lap apart from the next.
    var to = from + 1, twin = span + 1
    while nodes[to].site.id != other[twin].site.id {
      is_behind = ours[to] - ours[from] < theirs[twin] - theirs[span]
      if twin == other.size - 1 or (is_behind and to < nodes.size - 1) {
        to += 1
      } else {
        twin += 1
      }
    }

    (start, scale) = (theirs[span], ratio(theirs[twin] - theirs[span], ours[to] - ours[from]))
    for i in from + 1..to {
      distance = start + (ours[i] - ours[from]) * scale
      while span + 1 < twin and theirs[span + 1] <= distance { span += 1 }
      (low, high) = (other[span].mark, other[span + 1].mark)
      part = ratio(distance - theirs[span], theirs[span + 1] - theirs[span])
      nodes[i].mark = min(low + (high - low) * part, high)
    }

    nodes[to].mark = other[twin].mark
    (from, span) = (to, twin)
  }
}

// A span may have no length or no stretch, and then there's nothing to scale.
pub fn ratio(part: F64, whole: F64) -> F64 {
  if whole > 0.0 { part / whole } else { 0.0 }
}
