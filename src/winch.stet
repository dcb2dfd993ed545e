// The motor that turns the spool.

import ./line { Strain }
import ./speed { tick_seconds, top_speed }
import ./spool { Length, Spool }
import ./tension

pub type WinchSpeed = F64 where -top_speed <= it <= top_speed
pub type WinchPull = F64 where 0.0 <= it <= 1e9

// What the winch is told to do. At a speed of 0 its brake holds any load.
pub data WinchCommand {
  // Millimeters per second. It pays out if this is positive, and takes in if it's negative.
  speed: WinchSpeed = 0.0,
  // While it's taking in, it slows or stalls rather than pull with more newtons than this.
  max_pull: WinchPull = 0.0,
}

// `mark` is the rope that's just leaving the drum. The spool counts the whole millimeters of it,
// and the fraction is kept here so that the rope isn't jerked each time that the count changes.
pub type Winch { pub command: WinchCommand, pub readonly mark: F64 }

pub fn Winch.new(spool: Spool) -> Winch {
  Winch { command: WinchCommand {}, mark: F64(spool.wound) }
}

// Turns the drum to take in some rope, or to pay it out if `intake` is negative.
pub fn Winch.turn(edit self, edit spool: Spool, intake: F64) {
  claim spool.total == old spool.total and spool.cut_off == old spool.cut_off

  // The count on the spool is the whole millimeters of the rope that's really on the drum.
  claim @mark.to_int() == spool.wound

  @mark = @mark_after(spool, intake)
  spool.pay_out(spool.wound - (@mark.to_int() else panic("a mark is finite")))
}

// Returns where a turn would leave the mark. It moves by less than `intake` if the rope runs out.
pub fn Winch.mark_after(self, spool: Spool, intake: F64) -> F64 {
  (@mark + intake).clamp(0.0, F64(spool.end()))
}

// Returns how much rope the motor would take in over a tick if nothing pulled against it.
pub fn Winch.free_intake(self) -> F64 { -@command.speed * tick_seconds }

// Returns how much it manages to take in against the rope's pull.
pub fn Winch.intake(self, strain: Strain) -> F64 {
  wanted = @free_intake()
  if wanted <= 0.0 { return wanted }
  tension.spare_rope(strain.springs, strain.grips, @command.max_pull).clamp(0.0, wanted)
}

// A game that places its load by sine and cosine may overshoot a whole distance by this much.
const rounding = 1e-6

// Returns the whole millimeters of rope that it takes to cover a distance.
pub fn length_for(distance: F64) -> Int {
  (distance - rounding).ceil().to_int() else panic("a path is finite")
}

// Even with all of the winch's rope paid out, this many millimeters would be missing.
pub data Shortfall { missing: Int }

// The rope's path has gone from one length to another. This pays out just enough, whatever the
// command is, that the rope is stretched no further than it was.
pub fn Winch.pay_out_for(edit self, edit spool: Spool, before: F64, after: F64) fails Shortfall {
  claim if fails { identical(self, old self) and identical(spool, old spool) }
  claim spool.total == old spool.total and spool.cut_off == old spool.cut_off
  claim spool.paid_out >= old spool.paid_out and identical(@command, old @command)

  stretch = max(before - F64(spool.paid_out), 0.0)
  needed = max(length_for(after - stretch), spool.paid_out)
  if needed > spool.end() { fail Shortfall { missing: needed - spool.end() } }

  // Up to a millimeter of what's counted as paid out is still on the drum.
  if after - rounding > max(before, F64(spool.end()) - @mark) {
    @unwind_to(edit spool, spool.end() - needed)
  }
}

// Turns the drum back to a whole mark.
fn Winch.unwind_to(edit self, edit spool: Spool, mark: Length) {
  require mark <= spool.wound
  claim spool.wound == mark
    and spool.total == old spool.total
    and spool.cut_off == old spool.cut_off
  claim identical(@command, old @command)

  @mark = F64(mark)
  spool.pay_out(spool.wound - mark)
}
