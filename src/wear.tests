fn Wear.summary(self) -> List<(Int, F64)> {
  @worn_spots().map(spot => (spot.mark, spot.wear.round_to(9)))
}

test "a slide wears each spot by as much of it as passed, in either direction" {
  var wear = Wear(200)
  wear.saw(40.0, 120.0, 0.001)
  expect wear.summary() == [(0, 0.01), (50, 0.05), (100, 0.02)]
  wear.saw(200.0, 100.0, 0.001)
  expect wear.summary() == [(0, 0.01), (50, 0.05), (100, 0.07), (150, 0.05)]
}

test "standing still wears nothing, and a spot can't be more than worn through" {
  var wear = Wear(200)
  wear.saw(70.0, 70.0, 1e9)
  expect wear.summary() == []
  wear.saw(70.0, 71.0, 1e9)
  expect wear.summary() == [(50, 1.0)]
}

test "a spot is kept for as long as any of it is left, on either piece" {
  var wear = Wear(300)
  for spot in 0..6 {
    wear.saw(F64(50 * spot), F64(50 * spot + 1), F64(spot + 1) / 10.0)
  }

  (end, from, to, marks, worst) = each(
    (51, 199.0, 201.0, [0, 50, 150, 200][..], 0.5),
    (50, 200.0, 250.0, [0, 200][..], 0.5),
    (100, 225.0, 225.0, [0, 50][..], 0.2),
    (0, 299.0, 300.0, [250][..], 0.6),
  )

  wear.keep(end, from, to)
  expect wear.worn_spots().map(spot => spot.mark) == marks and wear.worst == worst
}
