fn Wear.summary(self) -> List<(Int, F64)> {
  @worn_spots().map(spot => (spot.mark, spot.wear.round_to(9)))
}

test "a slide wears each spot by as much of it as passed, in either direction" {
  var wear = Wear(200)
  wear.saw(40.0, 120.0, 0.001)
  expect wear.summary() == [(0, 0.01), (50, 0.05), (100, 0.02)]
  wear.saw(200.0, 100.0, 0.001)
  expect wear.summary() == [(0, 0.01), (50, 0.05), (100, 0.07), (150, 0.05)]
}

test "standing still wears nothing, and a spot can't be more than worn through" {
  var wear = Wear(200)
  wear.saw(70.0, 70.0, 1e9)
  expect wear.summary() == []
  wear.saw(70.0, 71.0, 1e9)
  expect wear.summary() == [(50, 1.0)]
}
