import random

fn solved(excesses: [F64], grips: [F64]) -> List<F64> {
  solve(excesses.map(excess => Spring { excess, give: 1.0 }), grips).map(t => t.round_to(9))
}

test "a smooth bend evens out the tension, and a rough one holds up to its grip" {
  expect solved([9.0, 3.0], [1.0]) == [6.0, 6.0]
  expect solved([9.0, 3.0], [2.0]) == [8.0, 4.0]
  expect solved([3.0, 9.0], [2.0]) == [4.0, 8.0]
  expect solved([9.0, 3.0], [4.0]) == [9.0, 3.0]
}

test "slack anywhere is drawn in before there's any tension" {
  expect solved([5.0, 0.0, -6.0], [3.0, 3.0]) == [0.0, 0.0, 0.0]
  expect solved([19.0, 0.0, -6.0], [3.0, 3.0]) == [9.0, 3.0, 1.0]
  expect solved([-1.0], []) == [0.0]
}

// Checks an answer against the laws themselves, which only one answer can satisfy.
fn expect_lawful(spans: [Spring], grips: [F64]) {
  tensions = solve(spans, grips)
  expect tensions.all(tension => tension.is_finite() and tension >= 0.0)
  if spans.sum(span => span.excess) <= 0.0 {
    expect tensions.all(tension => tension == 0.0)
    return
  }

  var drawn = 0.0
  for i, span in spans {
    drawn += span.excess - span.give * tensions[i]
    grip = grips.get(i) else break
    (here, there) = (tensions[i], tensions[i + 1])
    expect here <= there * grip * 1.000001 and there <= here * grip * 1.000001
    if drawn > 1e-6 { expect here >= there * grip * 0.999999 }
    if drawn < -1e-6 { expect there >= here * grip * 0.999999 }
  }

  expect drawn.abs() < 1e-6
}

test "rope is conserved, and only slides toward the tighter side at the limit of friction" {
  var rng = random.new(7)
  for _ in 0..3000 {
    count = rng.between(1, 12)
    spans = List.filled_by(count, _ => Spring {
      excess: F64(rng.between(-3, 5)),
      give: 10.0.powi(rng.between(-8, 0)),
    })

    expect_lawful(spans, List.filled_by(count - 1, _ => 1.0 + F64(rng.below(4)) / 2.0))
  }
}

test "a rope that's wound hundreds of times around a rough post doesn't overflow" {
  spans = List.filled_by(1000, i => Spring { excess: F64(i % 7), give: 0.01 })
  expect_lawful(spans, List.filled(999, each(1.0, 2.0, 1e13)))
}

test "taking out the spare rope brings the first span just to the limit" {
  var rng = random.new(8)
  for _ in 0..1000 {
    var spans =
      List.filled_by(rng.between(1, 6), _ => Spring { excess: F64(rng.between(-5, 5)), give: 0.1 })
    grips = List.filled_by(spans.size - 1, _ => 1.0 + F64(rng.below(4)) / 2.0)
    limit = F64(rng.below(80))
    spans[0].excess += spare_rope(spans, grips, limit)
    expect solve(spans, grips)[0].is_near(limit, 1e-6)
  }
}
