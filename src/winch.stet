// The motor that turns the spool.

import ./piece { Strain }
import ./speed { tick_seconds, top_speed }
import ./spool { Spool }
import ./tension

pub type WinchSpeed = F64 where -top_speed <= it <= top_speed
pub type WinchPull = F64 where 0.0 <= it <= 1e9

// What the winch is told to do. At a speed of 0 its brake holds any load.
pub data WinchCommand {
  // Millimeters per second. It pays out if this is positive, and takes in if it's negative.
  speed: WinchSpeed = 0.0,
  // While it's taking in, it slows or stalls rather than pull with more newtons than this.
  max_pull: WinchPull = 0.0,
}

// The spool only counts whole millimeters. `fraction` is how far the drum has turned toward taking
// in the next one, so that the rope isn't jerked each time that the count changes.
pub type Winch { pub command: WinchCommand, fraction: F64 }

pub fn Winch.new() -> Winch { Winch { command: WinchCommand {}, fraction: 0.0 } }

// Returns the mark of the rope that's just leaving the drum.
pub fn Winch.mark(self, spool: Spool) -> F64 { F64(spool.wound) + @fraction }

// Turns the drum to take in some rope, or to pay it out if `intake` is negative. Returns how much
// rope that paid out, which is less than asked for if there's none left.
pub fn Winch.turn(edit self, edit spool: Spool, intake: F64) -> F64 {
  claim spool.total == old spool.total and spool.cut_off == old spool.cut_off

  before = @mark(spool)
  turned = @fraction + intake
  whole = turned.floor().to_int() else panic("the speed is limited")
  is_past_the_end = whole < -spool.wound or whole >= spool.paid_out
  spool.pay_out(-whole)
  @fraction = if is_past_the_end { 0.0 } else { turned - turned.floor() }
  before - @mark(spool)
}

// Returns how much rope the motor would take in over a tick if nothing pulled against it.
pub fn Winch.free_intake(self) -> F64 { -@command.speed * tick_seconds }

// Returns how much it manages to take in against the rope's pull.
pub fn Winch.intake(self, strain: Strain) -> F64 {
  wanted = @free_intake()
  if wanted <= 0.0 { return wanted }
  tension.spare_rope(strain.demands, strain.grips, @command.max_pull).clamp(0.0, wanted)
}
