// The rope's material.

import ./speed { tick_seconds }

pub type Stiffness = F64 where 1.0 <= it <= 1e9
pub type Damping = F64 where 0.0 <= it <= 10.0
pub type Strength = F64 where 1.0 <= it <= 1e12
pub type Toughness = F64 where 1e-6 <= it <= 1e12

// What the rope is made of.
pub data Cord {
  // The newtons that would stretch it to twice its length. A climbing rope's is about 20,000.
  stiffness: Stiffness,
  // How many seconds a stretch takes to relax. More makes it less bouncy, and 0.04 is typical.
  damping: Damping,
  // The newtons that it can bear where it isn't worn. A climbing rope's is about 20,000.
  strength: Strength,
  // How much sawing it takes to cut through one spot. That's the corner's sharpness, times the
  // newtons that press the rope on it, times the meters that slide over it.
  toughness: Toughness,
}

// Returns the share of a stretch that relaxes in a tick.
pub fn Cord.relaxing(self) -> F64 { tick_seconds / (tick_seconds + @damping) }
