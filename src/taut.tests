import random
import ./shapes { point }

// Builds a rope that climbs from (0, 0) past one corner on each row, and ends at x = 0.
fn ladder(corners: [(Int, Side)]) -> List<Gate> {
  var gates = [end_gate(grid.start_id, 0)] + List<Gate>()
  for index, (x, side) in corners {
    gates.push(Gate { site: Site { id: index, at: point(x, index + 1) }, side, is_fixed: false })
  }

  gates + [end_gate(grid.end_id, corners.size + 1)]
}

fn end_gate(id: Int, y: Int) -> Gate {
  Gate { site: Site { id, at: point(0, y) }, side: :left, is_fixed: true }
}

fn bends_from(gates: [Gate], guess: fn(Size) -> Bool) -> List<Bool> {
  var is_bend = List.filled_by(gates.size, i => gates[i].is_fixed or guess(i))
  pull(gates, edit is_bend)
  is_bend[1..gates.size - 1]
}

test "the rope bends only at the corners that are in its way" {
  gates = ladder([(-5, :left), (4, :left), (1, :left), (-4, :right), (9, :right)])
  guess = each(false, true)
  expect bends_from(gates, _ => guess) == [false, true, true, true, false]
}

// A model: each row of the rope keeps moving to the middle of its neighbors, until its corner stops
// it. Returns the x of each row.
fn relaxed(gates: [Gate]) -> List<F64> {
  var xs = List.filled(gates.size, 0.0)
  for _ in 0..1000 {
    for i in 1..gates.size - 1 {
      (middle, limit) = ((xs[i - 1] + xs[i + 1]) / 2.0, F64(gates[i].site.at.x))
      xs[i] = if gates[i].side is :left { max(middle, limit) } else { min(middle, limit) }
    }
  }

  xs
}

test "the rope ends up where a relaxing string does, from any guess" (
  rows: List<(i8, Side, Bool)>,
) {
  few = rows.first_items(10)
  gates = ladder(few.map(((x, side, _)) => (Int(x) % 4, side)))
  is_bend = bends_from(gates, i => few[i - 1].2)
  xs = relaxed(gates)
  for i in 1..gates.size - 1 {
    if is_bend[i - 1] {
      expect xs[i].is_near(F64(gates[i].site.at.x), 1e-6)
    } else {
      expect xs[i].is_near((xs[i - 1] + xs[i + 1]) / 2.0, 1e-6)
    }
  }
}

test "hundreds of corners give one answer from opposite guesses, even when they're all in line" {
  var rng = random.new(1)
  (spread, curve) = each((0, 0), (1000, 0), (3, 1), (0, -1))
  gates = ladder(List.filled_by(300, i => {
    side: Side = if rng.chance(0.8) { :left } else { :right }
    (rng.between(-spread, spread) + curve * i * (300 - i), side)
  }))

  expect bends_from(gates, _ => false) == bends_from(gates, _ => true)
}
