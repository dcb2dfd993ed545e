// The limits of time and speed that everything that moves has in common.

import ./grid { Vec }

// Time passes in ticks of a millisecond.
pub const tick_seconds = 0.001

// Nothing goes faster than 100 m/s, which bounds the work in a tick.
export const top_speed = 100_000.0

pub type Velocity = Vec where it.length() <= top_speed

// Rounding could leave a speed just over the limit, so this aims a little under it.
pub fn limited(velocity: Vec) -> Velocity {
  speed = velocity.length()
  if speed <= top_speed { velocity } else { velocity * ((top_speed - 1e-6) / speed) }
}
