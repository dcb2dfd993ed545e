// Shorthand for playing a scene and reading it back, through the library's exports.

import /rope { CornerId, End, Lengths, Parting, Rope, SolidState }
import /src/grid { Point, Vec }

// Steps a rope that isn't meant to break.
pub fn run(edit rope: Rope, milliseconds: u32) { expect rope.step(milliseconds) is none }

// Stops in the millisecond when the rope breaks, which it has to within the given time.
pub fn run_until_break(edit rope: Rope, milliseconds: Int) -> Parting {
  for _ in 0..milliseconds {
    if rope.step(1) is some(parting) { return parting }
  }

  panic("it should break")
}

// Returns what's on the winch, paid out and cut off.
pub fn counts_of(rope: Rope) -> (Int, Int, Int) {
  Lengths { on_winch, paid_out, cut_off } = rope.lengths()
  (on_winch, paid_out, cut_off)
}

pub fn points_of(rope: Rope, end: End = :load) -> List<Point> {
  rope.path(end).map(node => node.at)
}

pub fn marks_of(rope: Rope, end: End = :load) -> List<F64> { rope.path(end).map(node => node.mark) }

pub fn corners_of(rope: Rope, end: End = :load) -> List<CornerId> {
  rope.path(end).filter_map(node => node.corner)
}

pub fn length_of(rope: Rope, end: End = :load) -> F64 {
  path = rope.path(end)
  var length = 0.0
  for i in 1..path.size {
    length += (path[i].at.place() - path[i - 1].at.place()).length()
  }

  length
}

pub fn most_tension(rope: Rope) -> F64 {
  rope.path(:load).map(node => node.tension).max() else panic("the load has a rope")
}

pub fn total_wear(rope: Rope) -> F64 { rope.worn_spots().sum(spot => spot.wear) }

pub fn state_of(rope: Rope, solid: Int) -> SolidState {
  rope.solid(solid) else panic("it's in the setup")
}

pub fn origin_of(rope: Rope, solid: Int) -> Vec { state_of(rope, solid).pose.origin }
