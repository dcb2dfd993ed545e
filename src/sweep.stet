// Carries a rope's path through a small move of its ends and of the scenery.
//
// Everything moves along x first, and then along y. While things only move along x, nothing changes
// height, so each corner stays on the same side of the rope, at the same height, however far it
// goes. That's all there is to know about how the rope is threaded, and the new path is just the
// tightest one that keeps those sides. No time of impact is ever worked out, so none can be rounded
// or put in the wrong order.

part proofs/sweep

import ./box_tree { Bounds }
import ./clearance
import ./grid { Axis, Point, Side, Site }
import ./scenery { Scenery, Shift }
import ./taut { Gate }
import ./threading { Slide, is_level, is_on_side }

// An end of the rope or a bend in it. At a bend, `side` is the side of the rope that the corner is
// on. `mark` says which part of the rope is here, as a distance along it when it's unstretched.
pub data Node { site: Site, side: Side, mark: F64 }

pub fn straight(start: Point, end: Point) -> List<Node> {
  [
    Node { site: Site { id: grid.start_id, at: start }, side: :left, mark: 0.0 },
    Node { site: Site { id: grid.end_id, at: end }, side: :left, mark: 0.0 },
  ]
}

type Move { scenery: read Scenery, shift: read Shift, start: Site, end: Site, distance: Int }

spec fn Move.along(self, axis: Axis) -> Slide {
  Slide { scenery: @scenery, shift: @shift, start: @start, end: @end, distance: @distance, axis }
}

// Says that `target` can tell an end from a corner, and that no corner goes beyond `distance`.
spec fn Move.is_sound(self) -> Bool {
  @start.id < 0
    and @end.id < 0
    and @distance >= @shift.distance
    and threading.is_bounded(@shift, @scenery.corners)
}

// Returns the path after its ends have gone to `start` and `end`, and the scenery, which has
// already moved, has made its shift. Returns none if that would force the rope into a solid.
pub fn follow(
  path: [Node],
  scenery: Scenery,
  shift: Shift,
  start: Point,
  end: Point,
) -> List<Node>? {
  proved require clearance.has_ends(path), threading.is_bounded(shift, scenery.corners)
  claim if result is some(moved) { clearance.is_clear(moved, scenery.corners) }
  claim if result is some(moved) { threading.is_swept(path, moved, scenery, shift) }
  claim if result is some(moved) {
    moved[0].site.at == start and moved[moved.size - 1].site.at == end
  }

  (first, last) = (path[0].site, path[path.size - 1].site)
  move = Move {
    scenery,
    shift,
    start: Site { id: first.id, at: start },
    end: Site { id: last.id, at: end },
    distance: max(shift.distance, max(first.at.steps_to(start), last.at.steps_to(end))),
  }

  moved = move.slide(move.slide(path, :x), :y)
  if is_clear(moved, scenery) { moved } else { none }
}

// Returns the bends that a path has if it's cut short at `cut`, which is a place on one of its
// spans that's been rounded to the grid. The rounding may catch the rope on a corner that it was
// only brushing, or lift it off one, but every corner stays on the side that it was on.
pub fn bends_before(path: [Node], span: Size, cut: Point, scenery: Scenery) -> List<Node> {
  proved require clearance.has_ends(path)
  require span + 1 < path.size

  (from, to, end) = (path[span].site, path[span + 1].site, path[path.size - 1].site)
  tip = Site { id: end.id, at: cut }

  // It's as if the tip slid there from the span, along whichever axis is more nearly across it.
  is_steep = (to.at.y - from.at.y).abs() > (to.at.x - from.at.x).abs()
  (axis, along): (Axis, Axis) = if is_steep { (:x, :y) } else { (:y, :x) }
  move = Move { scenery, shift: Shift {}, start: path[0].site, end, distance: 1 }
  var Row { gates, marks, .. } = move.gather(path[..span + 2], axis)

  // The gates of that span come after its first node, which is the last but one to have a mark.
  first = marks[..marks.size - 1].find_last_where(mark => mark is not none) else panic("it's there")
  is_rising = grid.is_before(from, to, along)
  passed = gates[first + 1..gates.size - 1].count(
    gate => grid.is_before(gate.site, tip, along) == is_rising
  )
  gates.truncate(first + 1 + passed)
  marks.truncate(gates.size)
  gates.push(Gate { site: tip, side: :left, is_fixed: true })
  marks.push(path[span + 1].mark)

  // A tip that's all but at the first node may have been rounded to behind it.
  if grid.is_before(from, tip, along) != is_rising { gates[first].is_fixed = true }

  var is_bend = marks.map(mark => mark is not none)
  taut.pull(gates, edit is_bend)
  nodes = bends_of(gates, is_bend, marks)
  copy nodes[1..nodes.size - 1]
}

// Tests that no span crosses an edge, and that every bend is wrapped around the outside of a
// corner.
pub fn is_clear(path: [Node], scenery: Scenery) -> Bool {
  claim result == clearance.goes_around(path, scenery.corners)

  for i in 1..path.size {
    (before, node) = (path[i - 1].site, path[i])
    if scenery.blocks(before, node.site) { return false }
    if path.get(i + 1) is some(after)
        and not scenery.holds_bend(before, node.site, after.site, node.side) {
      return false
    }
  }

  true
}

// Makes the part of the move that's along one axis.
fn Move.slide(self, path: [Node], axis: Axis) -> List<Node> {
  spec slide = @along(axis)

  proved require path.size >= 2, @is_sound()
  claim result.size >= 2
  claim result[0].site == slide.after(path[0].site)
  claim result[result.size - 1].site == slide.after(path[path.size - 1].site)
  claim slide.keeps_sides(path, result)

  row = @gather(path, axis)
  var is_bend = row.marks.map(mark => mark is not none)
  taut.pull(row.gates, edit is_bend)
  moved = bends_of(row.gates, is_bend, row.marks)
  proof sides_are_kept(slide, path, row.gates, row.starts, is_bend, moved)
  moved
}

// The nodes of a path and the corners between them, where a slide leaves them. Only the nodes have
// marks, and `starts` says which gate each of them is.
data Row { gates: List<Gate>, marks: List<F64?>, starts: ProofOnly<List<Int>> }

fn Move.gather(self, path: [Node], axis: Axis) -> Row {
  spec slide = @along(axis)

  proved require path.size >= 2, @is_sound()
  claim is_gathered(slide, path, path.size, result.gates, result.starts)
  claim are_marked(result.gates, result.marks)

  across: Axis = if axis is :x { :y } else { :x }

  var gates = List<Gate>(), marks = List<F64?>()
  gates.reserve(2 * path.size)
  marks.reserve(2 * path.size)
  spec var starts: List<Int> = []
  for i, node in path {
    // The gates so far are those of the nodes and spans before this node.
    invariant is_gathered(slide, path, i, gates, starts)

    // Where the rope doubles back over a corner, no move along this axis can take it off.
    is_fixed = i == 0
      or i == path.size - 1
      or grid.is_before(path[i - 1].site, node.site, across)
        != grid.is_before(node.site, path[i + 1].site, across)
    own = Gate { site: @slid(node.site, axis), side: node.side, is_fixed }

    if i > 0 {
      between = @gates_between(path[i - 1].site, node.site, across)
      spec earlier = gates
      for done, gate in between {
        invariant gates == earlier + between[..done].map(each => slid_gate(slide, each))

        gates.push(Gate { ..gate, site: @slid(gate.site, axis) })
        marks.push(none)
      }

      proof gathers_a_span(slide, path, i, earlier, starts, between, own, gates + [own])
    }

    spec starts = starts + [gates.size]
    gates.push(own)
    marks.push(node.mark)
  }

  Row { gates, marks, starts: proof_only(starts) }
}

// Returns the corners that a span passes, in order, leaving out those too far away to matter.
fn Move.gates_between(self, a: Site, b: Site, across: Axis) -> List<Gate> {
  spec slide = @along(if across is :x { :y } else { :x })

  proved require @is_sound()

  // Each gate is a corner that's level with the span, on the side that it's really on.
  claim every gate in result { is_gate(gate, a, b, slide) }

  // No corner that could meet the span is left out.
  claim every corner in 0..@scenery.corners.size {
    if slide.could_meet(a, b, slide.before(corner)) {
      any gate in result { gate.site.id == corner }
    }
  }

  claim every i in 1..result.size {
    grid.is_before(result[i - 1].site, result[i].site, across) == grid.is_before(a, b, across)
  }

  // The rope and a corner can each move by `distance`, and the search sees where the corner ends
  // up.
  reach = 3 * @distance + 1
  is_rising = grid.is_before(a, b, across)

  var gates = List<Gate>()
  near = @scenery.near(a.at, b.at, reach)
  for done, corner in near {
    invariant every gate in gates {
      is_gate(gate, a, b, slide) and near[..done].has(gate.site.id)
    }

    invariant every i in 0..gates.size, j in 0..i { gates[i].site.id != gates[j].site.id }
    invariant every k in 0..done {
      if slide.could_meet(a, b, slide.before(near[k])) {
        any gate in gates { gate.site.id == near[k] }
      }
    }

    if corner == a.id or corner == b.id { continue }

    was = Site { id: corner, at: @shift.was.get(corner - @shift.first) else @target(corner) }
    site = if across is :y { was } else { @slid(was, :x) }
    if grid.is_before(a, site, across) == is_rising
        and grid.is_before(site, b, across) == is_rising {
      gates.push(Gate { site, side: grid.side_of(a, b, site), is_fixed: false })
    }
  }

  prove every corner in 0..@scenery.corners.size {
    if slide.could_meet(a, b, slide.before(corner)) { near.has(corner) }
  } by {
    is_in_reach(slide, a, b, corner, reach)
  }

  gates.sort_with(
    (p, q) => p.site.id != q.site.id and grid.is_before(p.site, q.site, across) == is_rising
  )

  // No corner is there twice, so the order is strict.
  prove every i in 1..gates.size { gates[i - 1].site.id != gates[i].site.id }
  gates
}

spec fn is_gate(gate: Gate, a: Site, b: Site, slide: Slide) -> Bool {
  0 <= gate.site.id < slide.scenery.corners.size
    and gate.site == slide.before(gate.site.id)
    and is_level(a, gate.site, b, slide.across())
    and gate.side == grid.side_of(a, b, gate.site)
    and not gate.is_fixed
}

fn Move.target(self, id: Int) -> Point {
  if id == @start.id {
    @start.at
  } else if id == @end.id {
    @end.at
  } else {
    @scenery.corners[id].at
  }
}

fn Move.slid(self, site: Site, axis: Axis) -> Site {
  claim result == @along(axis).after(site)

  target = @target(site.id)
  at = if axis is :x { Point { ..site.at, x: target.x } } else { Point { ..site.at, y: target.y } }
  Site { id: site.id, at }
}

// Keeps the gates that are bends. Old bends keep their marks, and the rope between two old ones is
// shared out evenly among the spans of any new ones.
fn bends_of(gates: [Gate], is_bend: [Bool], marks: [F64?]) -> List<Node> {
  proved require gates.size == is_bend.size
  claim has_just_the_bends(result, gates, is_bend, gates.size)

  var path = List<Node>(), last_old = 0, length = 0.0
  path.reserve(gates.size)
  for i, gate in gates {
    // So far, the path has one node for each gate that's a bend, in order, and nothing else.
    invariant has_just_the_bends(path, gates, is_bend, i)

    if not is_bend[i] { continue }
    if path.last() is some(last) {
      length += (gate.site.at.place() - last.site.at.place()).length()
    }

    // Until the next old bend is reached, a new one holds its distance from the last.
    path.push(Node { site: gate.site, side: gate.side, mark: marks[i] else length })
    mark = marks[i] else continue
    start = path[last_old].mark
    for between in last_old + 1..path.size - 1 {
      share = if length > 0.0 { path[between].mark / length } else { 0.0 }
      path[between].mark = start + (mark - start) * share
    }

    (last_old, length) = (path.size - 1, 0.0)
  }

  path
}
