fn Spool.parts(self) -> (Int, Int, Int) { (@wound, @paid_out, @cut_off) }

test "the winch stops when either side runs out" {
  var spool = Spool(100, 30)
  spool.pay_out(20)
  expect spool.parts() == (50, 50, 0)
  spool.pay_out(Int.max_value())
  expect spool.parts() == (0, 100, 0)
  spool.pay_out(Int.min_value())
  expect spool.parts() == (100, 0, 0)
}

test "after a break the winch can only take in its own piece" {
  var spool = Spool(100, 30)
  spool.part(80)
  expect spool.parts() == (70, 10, 20)
  spool.pay_out(-25)
  expect spool.parts() == (80, 0, 20)
}
