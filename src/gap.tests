import ./shapes { vec }

test "a gap is how far two segments are from touching, along both axes at once" {
  (a, b) = (vec(0.0, 0.0), vec(10.0, 10.0))
  (c, d, gap) = each(
    (vec(0.0, 10.0), vec(10.0, 0.0), 0.0),
    (vec(10.0, 10.0), vec(20.0, 0.0), 0.0),
    (vec(4.0, 0.0), vec(14.0, 10.0), 2.0),
    (vec(13.0, 11.0), vec(13.0, 11.0), 3.0),
    (vec(12.0, 12.0), vec(20.0, 20.0), 2.0),
    (vec(6.0, 20.0), vec(20.0, 6.0), 3.0),
  )

  expect between(a, b, c, d) == gap and between(d, c, a, b) == gap
}
