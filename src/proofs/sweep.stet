part of sweep

// The search's reach takes in every corner that could meet the span, wherever that corner ends up.
proof fn is_in_reach(slide: Slide, a: Site, b: Site, corner: Size, reach: Int) {
  require corner < slide.scenery.corners.size, slide.could_meet(a, b, slide.before(corner))
  require threading.is_bounded(slide.shift, slide.scenery.corners),
    slide.distance >= slide.shift.distance
  require reach >= 3 * slide.distance

  spec goal = slide.scenery.corners[corner].at

  claim Bounds { low: goal, high: goal }.touches(a.at, b.at, reach)

  site = slide.before(corner)
  (gap_x, gap_y) = if slide.axis is :x { (2 * slide.distance, 0) } else { (0, 2 * slide.distance) }
  box_tree.wide_box_touches(
    Bounds { low: goal, high: goal },
    a.at,
    b.at,
    site.at,
    gap_x,
    gap_y,
    reach,
  )
}

spec fn slid_gate(slide: Slide, gate: Gate) -> Gate {
  Gate { ..gate, site: slide.after(gate.site) }
}

// Says that the gates are right for the first `count` nodes of a path.
spec fn is_gathered(slide: Slide, path: [Node], count: Int, gates: [Gate], starts: [Int]) -> Bool {
  if count == 0 { return gates.size == 0 and starts.size == 0 }
  across = slide.across()
  0 < count <= path.size
    and starts.size == count
    and starts[0] == 0
    and starts[count - 1] == gates.size - 1
    and (every i, start in starts {
      0 <= start < gates.size
        and gates[start].site == slide.after(path[i].site)
        and gates[start].side == path[i].side
    })
    and (every i in 1..count {
      starts[i - 1] < starts[i]
        and has_corners(slide, path[i - 1].site, path[i].site, gates, starts[i - 1], starts[i])
    })
    and (every k in 1..gates.size - 1 {
      gates[k].is_fixed or is_level(gates[k - 1].site, gates[k].site, gates[k + 1].site, across)
    })
    and gates[0].is_fixed
    and (gates[gates.size - 1].is_fixed
      or (count < path.size
        and gates.size >= 2
        and is_level(gates[gates.size - 2].site, path[count - 1].site, path[count].site, across)))
}

// Says that each corner which could meet a span is among that span's gates.
spec fn has_corners(slide: Slide, a: Site, b: Site, gates: [Gate], from: Int, to: Int) -> Bool {
  0 <= from <= to <= gates.size and every corner in 0..slide.scenery.corners.size {
    site = slide.before(corner)
    if slide.could_meet(a, b, site) {
      any k in from..to {
        gates[k].site == slide.after(site) and gates[k].side == grid.side_of(a, b, site)
      }
    }
  }
}

spec fn are_marked(gates: [Gate], marks: [F64?]) -> Bool {
  marks.size == gates.size and every k, gate in gates {
    if gate.is_fixed { marks[k] is not none }
  }
}

proof fn gathers_a_span(
  slide: Slide,
  path: [Node],
  i: Int,
  earlier: [Gate],
  starts: [Int],
  between: [Gate],
  own: Gate,
  gates: [Gate],
) {
  require 0 < i < path.size, is_gathered(slide, path, i, earlier, starts)
  require every gate in between { is_gate(gate, path[i - 1].site, path[i].site, slide) }
  require every corner in 0..slide.scenery.corners.size {
    if slide.could_meet(path[i - 1].site, path[i].site, slide.before(corner)) {
      any gate in between { gate.site.id == corner }
    }
  }

  require every k in 1..between.size {
    grid.is_before(between[k - 1].site, between[k].site, slide.across())
      == grid.is_before(path[i - 1].site, path[i].site, slide.across())
  }

  require own.site == slide.after(path[i].site), own.side == path[i].side
  require own.is_fixed
    or (i + 1 < path.size
      and is_level(path[i - 1].site, path[i].site, path[i + 1].site, slide.across()))
  require gates == earlier + between.map(gate => slid_gate(slide, gate)) + [own]
  claim is_gathered(slide, path, i + 1, gates, starts + [gates.size - 1])

  (a, b, across) = (path[i - 1].site, path[i].site, slide.across())
  prove every k in earlier.size..gates.size {
    grid.is_before(gates[k - 1].site, gates[k].site, across) == grid.is_before(a, b, across)
  }

  prove has_corners(slide, a, b, gates, earlier.size - 1, gates.size - 1)
}

// How many bends come before a gate.
spec fn rank(is_bend: [Bool], gate: Int) -> Int {
  claim 0 <= result <= max(gate, 0)

  if gate <= 0 or gate > is_bend.size {
    0
  } else {
    rank(is_bend, gate - 1) + if is_bend[gate - 1] { 1 } else { 0 }
  }
}

spec fn has_just_the_bends(path: [Node], gates: [Gate], is_bend: [Bool], count: Int) -> Bool {
  count <= gates.size == is_bend.size
    and path.size == rank(is_bend, count)
    and every k in 0..count {
      if is_bend[k] {
        rank(is_bend, k) < path.size
          and path[rank(is_bend, k)].site == gates[k].site
          and path[rank(is_bend, k)].side == gates[k].side
      }
    }
}

proof fn rank_rises(is_bend: [Bool], from: Int, to: Int) {
  require 0 <= from <= to <= is_bend.size
  claim rank(is_bend, from) <= rank(is_bend, to)
  claim if every k in from..to { not is_bend[k] } { rank(is_bend, from) == rank(is_bend, to) }

  if from < to { rank_rises(is_bend, from, to - 1) }
}

spec fn bend_before(is_bend: [Bool], gate: Int) -> Int {
  require 0 < gate <= is_bend.size, is_bend[0]
  claim 0 <= result < gate and is_bend[result] and every k in result + 1..gate { not is_bend[k] }

  if is_bend[gate - 1] { gate - 1 } else { bend_before(is_bend, gate - 1) }
}

spec fn bend_from(is_bend: [Bool], gate: Int) -> Int {
  require 0 <= gate < is_bend.size, is_bend[is_bend.size - 1]
  decreases is_bend.size - gate
  claim gate <= result < is_bend.size
    and is_bend[result]
    and every k in gate..result { not is_bend[k] }

  if is_bend[gate] { gate } else { bend_from(is_bend, gate + 1) }
}

// Gates that never double back all go the same way as the first two.
proof fn goes_one_way(gates: [Gate], from: Int, to: Int, across: Axis) {
  require 0 <= from < to < gates.size
  require every k in from + 1..to {
    is_level(gates[k - 1].site, gates[k].site, gates[k + 1].site, across)
  }

  spec is_rising = grid.is_before(gates[from].site, gates[to].site, across)

  claim grid.is_before(gates[from].site, gates[from + 1].site, across) == is_rising
  claim grid.is_before(gates[to - 1].site, gates[to].site, across) == is_rising

  if from + 1 < to { goes_one_way(gates, from, to - 1, across) }
}

// A gate that isn't a bend is level with the span between its neighbors, and clear of that span.
proof fn gate_is_passed(gates: [Gate], is_bend: [Bool], moved: [Node], k: Int, across: Axis) {
  require 0 <= k < gates.size, has_just_the_bends(moved, gates, is_bend, gates.size)
  require gates[0].is_fixed, gates[gates.size - 1].is_fixed
  require every i, gate in gates {
    if gate.is_fixed { is_bend[i] }
  }

  require every i in 1..gates.size - 1 {
    gates[i].is_fixed or is_level(gates[i - 1].site, gates[i].site, gates[i + 1].site, across)
  }

  require taut.is_right(gates, is_bend, k)
  claim is_on_side(moved, rank(is_bend, k), gates[k].site, gates[k].side, across)

  if not is_bend[k] {
    (a, b) = (bend_before(is_bend, k), bend_from(is_bend, k))
    rank_rises(is_bend, a + 1, k)
    rank_rises(is_bend, k, b)
    goes_one_way(gates, a, k, across)
    goes_one_way(gates, k, b, across)
    prove taut.are_neighbors(is_bend, a, k, b)
  }
}

// Each old node and nearby corner is a gate, and its place in the new path is that gate's rank.
proof fn sides_are_kept(
  slide: Slide,
  path: [Node],
  gates: [Gate],
  starts: [Int],
  is_bend: [Bool],
  moved: [Node],
) {
  require 2 <= path.size <= 1 << 48,
    gates.size <= 1 << 48,
    is_gathered(slide, path, path.size, gates, starts)
  require has_just_the_bends(moved, gates, is_bend, gates.size)
  require every i, gate in gates {
    if gate.is_fixed { is_bend[i] }
  }

  require every k in 0..gates.size { taut.is_right(gates, is_bend, k) }
  claim slide.keeps_sides(path, moved) and moved.size >= 2

  rank_rises(is_bend, 1, is_bend.size - 1)
  places = starts.map(start => rank(is_bend, start))
  prove every k, gate in gates {
    is_on_side(moved, rank(is_bend, k), gate.site, gate.side, slide.across())
  } by {
    gate_is_passed(gates, is_bend, moved, k, slide.across())
  }

  prove every i in 1..path.size { places[i - 1] <= places[i] }

  prove every i in 1..path.size, corner in 0..slide.scenery.corners.size {
    (a, b, site) = (path[i - 1].site, path[i].site, slide.before(corner))
    if slide.could_meet(a, b, site) {
      any place in places[i - 1]..=places[i] {
        slide.passes(moved, place, site, grid.side_of(a, b, site))
      }
    }
  } by {
    prove has_corners(slide, path[i - 1].site, path[i].site, gates, starts[i - 1], starts[i])
    prove every k in starts[i - 1]..starts[i] {
      places[i - 1] <= rank(is_bend, k) <= places[i]
        and is_on_side(moved, rank(is_bend, k), gates[k].site, gates[k].side, slide.across())
    }
  }

  unfold slide.keeps_sides_at(path, moved, places)
}
