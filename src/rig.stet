// The rope and the bodies, in each of the ways that they can be joined.

import ./body { Body }
import ./chain
import ./grid { Vec }
import ./line { Line }
import ./piece { Piece }
import ./scenery { Corner, Scenery }

// `near` is the piece that's on the winch's body.
pub data Rig { near: Piece, load: Load }

pub type Load =
  // It's on the end of the near piece, which is the whole rope and has this line.
  | tied(Line)
  // The rope broke or was cut, and it's on the end of the far piece.
  | parted(Piece)
  | let_go(Body)

pub spec fn Rig.is_clear(self, corners: [Corner]) -> Bool {
  @near.is_clear(corners) and if @load is :parted(far) { far.is_clear(corners) }
}

// Says that both are tied, both are parted or both were let go.
pub spec fn Rig.is_joined_like(self, other: Rig) -> Bool { @body_count() == other.body_count() }

// Says that two lie in the same place, though their marks and their speeds may differ.
pub spec fn Rig.lies_like(self, other: Rig) -> Bool {
  @is_joined_like(other)
    and @near.lies_like(other.near)
    and if @load is :parted(far) and other.load is :parted(twin) { far.lies_like(twin) }
}

// The bodies are numbered along the rope, from the winch's to the load, with any loose ends
// between.
pub fn Rig.body_count(self) -> Size {
  match @load {
    :tied(_) => 2
    :let_go(_) => 3
    :parted(_) => 4
  }
}

pub fn Rig.body(self, number: Size) -> edit Body {
  if number < 2 { return @near.bodies[number] }
  match edit @load {
    :tied(_) => panic("a tied rope has two bodies")
    :parted(far) => far.bodies[number - 2]
    :let_go(load) => load
  }
}

// Returns the piece that a body is on, if any. The body is that piece's first if its number is
// even.
pub fn Rig.piece_on(self, number: Size) -> edit Piece? {
  if number < 2 { return @near }
  if edit @load is :parted(far) { far } else { none }
}

pub fn Rig.line(self) -> read Line? {
  if @load is :tied(line) { line } else { none }
}

// Ties the load on with a new line, and marks the path to match. Every change to a tied rope's
// marks goes through here.
pub fn Rig.set_line(edit self, take line: Line, scenery: Scenery) {
  claim @near.lies_like(old @near) and identical(@near.bodies, old @near.bodies)
  claim @load is :tied(_)

  chain.take_marks(edit @near.path, line.nodes, @near.bodies, scenery)
  @load = :tied(line)
}

// Accelerates the bodies for a tick in which the rope doesn't pull on them.
pub fn Rig.let_fall(edit self, gravity: Vec) {
  claim @lies_like(old self)

  for i in 0..@body_count() { @body(i).accelerate(gravity) }
}
