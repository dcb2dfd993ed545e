// Pulls a rope tight through a row of corners, each of which has to stay on its own side of it.

import ./grid { Side, Site }

// A corner that the rope passes. `side` is the side of the rope that it's on. A fixed gate is a
// bend whatever happens, and from one fixed gate to the next, gates must be in order along an axis.
pub data Gate { site: Site, side: Side, is_fixed: Bool }

// Tests whether a straight rope from a to b would have a corner on the wrong side of it.
fn is_in_the_way(gate: Gate, a: Site, b: Site) -> Bool {
  grid.side_of(a, b, gate.site) != gate.side
}

// Decides which gates the rope bends at. `is_bend` starts as a guess, and a close one is quick.
//
// Correcting the first wrong gate, over and over, is Murty's least-index rule. A taut string
// minimizes a strictly convex energy, and for such a problem that rule is known to finish.
pub fn pull(gates: [Gate], edit is_bend: [Bool]) {
  require is_bend.size == gates.size, gates.size >= 2
  require gates[0].is_fixed and is_bend[0]
  require gates[gates.size - 1].is_fixed and is_bend[gates.size - 1]

  claim every i in 0..gates.size {
    if gates[i].is_fixed { is_bend[i] == (old is_bend)[i] }
  }

  // The rope bends at a corner exactly when going straight would put it on the wrong side.
  claim every i in 0..gates.size { is_right(gates, is_bend, i) }

  // So no span has passed through a corner, and no bend holds the rope back from open air.
  claim every a in 0..gates.size, i in a + 1..gates.size, b in i + 1..gates.size {
    if are_neighbors(is_bend, a, i, b) and not gates[i].is_fixed {
      area = grid.area(gates[a].site.at, gates[b].site.at, gates[i].site.at)
      clearance = if gates[i].side is :left { area } else { -area }
      if is_bend[i] { clearance <= 0 } else { clearance >= 0 }
    }
  }

  while first_wrong(gates, is_bend) is some(wrong) { is_bend[wrong] = not is_bend[wrong] }
}

// Says that a and b are the nearest bends on either side of gate i.
pub spec fn are_neighbors(is_bend: [Bool], a: Size, i: Size, b: Size) -> Bool {
  a < i < b < is_bend.size
    and is_bend[a]
    and is_bend[b]
    and every other in a + 1..b { other == i or not is_bend[other] }
}

pub spec fn is_right(gates: [Gate], is_bend: [Bool], i: Size) -> Bool {
  every a in 0..gates.size, b in 0..gates.size {
    if are_neighbors(is_bend, a, i, b) and not gates[i].is_fixed {
      is_bend[i] == (grid.side_of(gates[a].site, gates[b].site, gates[i].site) != gates[i].side)
    }
  }
}

fn first_wrong(gates: [Gate], is_bend: [Bool]) -> Size? {
  require is_bend.size == gates.size, gates.size >= 2
  require is_bend[0] and is_bend[gates.size - 1]

  claim if result is some(i) { 0 < i < gates.size - 1 and not gates[i].is_fixed }
  claim if result is none {
    every i in 0..gates.size { is_right(gates, is_bend, i) }
  }

  var before = 0, after = 0
  for i in 1..gates.size - 1 {
    // `before` and `after` are the nearest bends.
    invariant 0 <= before < i and is_bend[before] and 0 <= after < gates.size and is_bend[after]
    invariant every other in before + 1..i - 1 { not is_bend[other] }
    invariant every other in i..after { not is_bend[other] }

    // Every gate so far is right.
    invariant every done in 0..i { is_right(gates, is_bend, done) }

    if is_bend[i - 1] { before = i - 1 }
    while after <= i or not is_bend[after] { after += 1 }

    if gates[i].is_fixed { continue }
    if is_bend[i] != is_in_the_way(gates[i], gates[before].site, gates[after].site) { return i }
  }

  none
}
