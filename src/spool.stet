// Keeps account of the rope's length, in whole millimeters of unstretched rope.

// A rope may be up to 100 km long.
pub type Length = Int where 0 <= it <= 100_000_000

// From the end that's tied to the winch's drum, the rope is `wound`, then `paid_out`, and then
// `cut_off`, which is all that it has lost.
pub type Spool {
  pub readonly total: Length,
  pub readonly wound: Length,
  pub readonly paid_out: Length,
  pub readonly cut_off: Length,
}
  claim @wound + @paid_out + @cut_off == @total
  claim every method { @total == old @total and @cut_off >= old @cut_off }

pub fn Spool.new(total: Length, paid_out: Length) -> Spool {
  require paid_out <= total
  claim result.total == total and result.paid_out == paid_out and result.cut_off == 0

  Spool { total, wound: total - paid_out, paid_out, cut_off: 0 }
}

// Returns the mark at the far end of the winch's rope.
pub fn Spool.end(self) -> Length { @wound + @paid_out }

// Pays out rope, or takes it in if `amount` is negative, until there's none left to move.
pub fn Spool.pay_out(edit self, amount: Int) {
  claim @paid_out - old @paid_out == max(-old @paid_out, min(amount, old @wound))
  claim @cut_off == old @cut_off

  moved = amount.clamp(-@paid_out, @wound)
  (@wound, @paid_out) = (@wound - moved, @paid_out + moved)
}

// Parts the rope at a distance from the end that's tied to the drum.
pub fn Spool.part(edit self, mark: Length) {
  require @wound <= mark <= @wound + @paid_out
  claim @wound == old @wound and @wound + @paid_out == mark

  kept = mark - @wound
  (@paid_out, @cut_off) = (kept, @cut_off + @paid_out - kept)
}
