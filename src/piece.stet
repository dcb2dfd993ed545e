// A piece of rope with a body on each end: how it's stretched, and how it slides over its bends.

import ./body { Body, Response }
import ./chain
import ./clearance
import ./grid { Vec }
import ./scenery { Corner, Scenery, Shift }
import ./span { Span, span_at, total_length }
import ./speed { tick_seconds }
import ./sweep { Node }
import ./tension
import ./threading
import ./wear { Wear }

pub type Stiffness = F64 where 1.0 <= it <= 1e9
pub type Damping = F64 where 0.0 <= it <= 10.0
pub type Strength = F64 where 1.0 <= it <= 1e12
pub type Toughness = F64 where 1e-6 <= it <= 1e12

// What the rope is made of.
pub data Cord {
  // The newtons that would stretch it to twice its length. A climbing rope's is about 20,000.
  stiffness: Stiffness,
  // How many seconds a stretch takes to relax. More makes it less bouncy, and 0.04 is typical.
  damping: Damping,
  // The newtons that it can bear where it isn't worn. A climbing rope's is about 20,000.
  strength: Strength,
  // How much sawing it takes to cut through one spot. That's the corner's sharpness, times the
  // newtons that press the rope on it, times the meters that slide over it.
  toughness: Toughness,
}

// Returns the share of a stretch that relaxes in a tick.
pub fn Cord.relaxing(self) -> F64 { tick_seconds / (tick_seconds + @damping) }

// The path goes from the first body to the second, and its marks rise.
pub data Piece { bodies: [Body; 2], path: List<Node> }

// Says that the path runs from one body to the other, and is clear of the scenery.
pub spec fn Piece.is_clear(self, corners: [Corner]) -> Bool {
  clearance.is_clear(@path, corners)
    and grid.nearest(@bodies[0].position) == @path[0].site.at
    and grid.nearest(@bodies[1].position) == @path[@path.size - 1].site.at
}

pub spec fn are_clear(pieces: [Piece], corners: [Corner]) -> Bool {
  every piece in pieces { piece.is_clear(corners) }
}

// Says that two pieces lie in the same place, though their marks and their speeds may differ.
pub spec fn Piece.lies_like(self, other: Piece) -> Bool {
  clearance.lie_alike(@path, other.path)
    and identical(@bodies[0].position, other.bodies[0].position)
    and identical(@bodies[1].position, other.bodies[1].position)
}

// Ties bodies to a path, and spreads the rope between two marks evenly along it.
pub fn Piece.new(
  bodies: [Body; 2],
  take path: List<Node>,
  scenery: Scenery,
  from: F64,
  to: F64,
) -> Piece {
  claim result.lies_like(Piece { bodies, path: old path })

  var piece = Piece { bodies, path }
  spans = piece.spans(scenery)
  length = total_length(spans)

  var covered = 0.0
  for i, span in spans {
    piece.path[i].mark = if covered > 0.0 { from + (to - from) * covered / length } else { from }
    covered += span.length
  }

  piece.path[spans.size].mark = to
  piece
}

// Returns the same piece from its other end. Marks are negated so that they still rise.
pub fn Piece.reversed(self) -> Piece {
  claim every corners: List<Corner> {
    if @is_clear(corners) { result.is_clear(corners) }
  } by {
    clearance.clear_from_either_end(@path, result.path, corners)
  }

  path = @path.reversed().map(node => Node { ..node, side: node.side.opposite(), mark: -node.mark })
  Piece { bodies: [@bodies[1], @bodies[0]], path }
}

// Turns it so that its first or second body is last. Doing that again turns it back.
pub fn Piece.ending_at(self, end: Size) -> Piece {
  if end == 0 { @reversed() } else { self }
}

pub fn Piece.places(self) -> [Vec; 2] { [@bodies[0].position, @bodies[1].position] }

pub fn Piece.spans(self, scenery: Scenery) -> List<Span> { chain.spans(@path, @bodies, scenery) }

// Returns the exact position of one of its path's nodes.
pub fn Piece.place_of(self, node: Size, scenery: Scenery) -> Vec {
  chain.place_of(@path, node, @bodies, scenery)
}

// Moves the bends' marks as little as it takes to give each span the rope that it needs.
pub fn Piece.share(edit self, needs: [F64]) {
  claim @lies_like(old self)

  chain.share(edit @path, needs)
}

// Marks its path as another chain along the same rope is marked.
pub fn Piece.take_marks(edit self, other: [Node], scenery: Scenery) {
  claim @lies_like(old self) and identical(@bodies, old @bodies)

  chain.take_marks(edit @path, other, @bodies, scenery)
}

// What the spans will lack at the end of this tick, and how well each bend between them grips.
pub data Strain { spans: List<Span>, springs: List<tension.Spring>, grips: List<F64> }

// The tension is worked out for the end of the tick, allowing for how it will have slowed the
// bodies by then. That keeps a stiff rope and a light body stable.
pub fn Piece.strain(
  self,
  spans: [Span],
  responses: [Response; 2],
  cord: Cord,
  scenery: Scenery,
) -> Strain {
  relaxing = cord.relaxing()
  length = total_length(spans)
  springs = List.filled_by(spans.size, i => {
    span = spans[i]
    stretch = span.length - span.rope
    var excess = stretch + span.rate * tick_seconds - max(stretch, 0.0) * (1.0 - relaxing)
    var body_give = 0.0
    for end, response in responses {
      if span_at(end, spans) != i { continue }
      excess -= response.gain * tick_seconds
      body_give += response.mobility * tick_seconds
    }

    springy = span.springy(length)

    // Rope that slides in is stretched too, so it covers more than its own length. Without this, a
    // span that's stretched to double would overshoot further in each tick.
    covers = 1.0 + max(stretch, 0.0) / springy * relaxing
    give = springy / cord.stiffness * relaxing + body_give
    tension.Spring { excess: excess / covers, give: give / covers }
  })

  grips = List.filled_by(spans.size - 1, i => {
    (before, after) = (spans[i].direction, spans[i + 1].direction)
    angle = before.cross(after).abs().atan2(before.dot(after))
    (scenery.friction_at(@path[i + 1].site.id) * angle).exp()
  })

  Strain { spans, springs, grips }
}

// Adds rope to the first span, or takes it away.
pub fn Strain.feed(edit self, rope: F64) {
  @spans[0].rope += rope
  @springs[0].excess -= rope
}

pub fn Strain.tensions(self) -> List<F64> { tension.solve(@springs, @grips) }

// Returns how much unstretched rope each span needs, if it's to have the given tension.
pub fn Strain.needs(self, tensions: [F64]) -> List<F64> {
  List.filled_by(
    tensions.size,
    i => @spans[i].rope + @springs[i].excess - @springs[i].give * tensions[i],
  )
}

// If some spans are slack and others are stretched, slides the rope from the first to the second.
pub fn Piece.take_up_slack(edit self, scenery: Scenery) {
  spans = @spans(scenery)
  stretch = spans.sum(span => span.stretch())
  left = max(spans.sum(span => span.length - span.rope), 0.0)
  if left < stretch {
    @share(spans.map(span => span.length - span.stretch() * (left / stretch)))
  }
}

// Wears the rope that has slid over each bend since the path was `before`.
pub fn Piece.saw(
  self,
  edit wear: Wear,
  before: [Node],
  spans: [Span],
  tensions: [F64],
  cord: Cord,
  scenery: Scenery,
) {
  for i in 1..spans.size {
    sharpness = scenery.corners[@path[i].site.id].sharpness
    pressure =
      (spans[i].direction * tensions[i] - spans[i - 1].direction * tensions[i - 1]).length()
    rate = sharpness * pressure / cord.toughness / body.millimeters_per_meter
    wear.saw(before[i].mark, @path[i].mark, rate)
  }
}

// Where the rope gives way.
pub data Rupture {
  // The first whole millimeter at or past the place, measured from the end on the winch's drum.
  mark: Int,
  position: Vec,
  // What it was bearing there, and the share of its strength that had been sawn away.
  tension: F64,
  wear: F64,
}

// Returns the place that's the most newtons over what it can bear, if any is.
pub fn Piece.rupture(self, tensions: [F64], wear: Wear, cord: Cord, scenery: Scenery) -> Rupture? {
  var found: Rupture? = none, most = 0.0
  for i, tension in tensions {
    if tension <= cord.strength * (1.0 - wear.worst) { continue }

    (from, to) = (@path[i].mark, @path[i + 1].mark)
    (mark, worn) = wear.weakest(from, to)
    overload = tension - cord.strength * (1.0 - worn)
    if overload <= most { continue }

    share = if to > from { (mark - from) / (to - from) } else { 0.0 }
    position = @place_of(i, scenery).mix(@place_of(i + 1, scenery), share)
    whole_mark = mark.ceil().to_int() else panic("a mark is finite")
    (found, most) = (Rupture { mark: whole_mark, position, tension, wear: worn }, overload)
  }

  found
}

// Describes a place where the game takes the rope apart. `tensions` may be empty if there are none.
pub fn Piece.rupture_at(self, mark: Int, tensions: [F64], wear: Wear, scenery: Scenery) -> Rupture {
  claim result.mark == mark

  (span, share) = chain.locate(@path, F64(mark))
  Rupture {
    mark,
    position: @place_of(span, scenery).mix(@place_of(span + 1, scenery), share),
    tension: tensions.get(span) else 0.0,
    wear: wear.weakest(F64(mark), F64(mark)).1,
  }
}

pub fn Piece.pull_bodies(edit self, gravity: Vec, pulls: [Vec; 2]) {
  claim @lies_like(old self)

  for end, edit body in @bodies { body.accelerate(gravity, pulls[end]) }
}

// Accelerates the bodies for a tick in which the rope doesn't pull on them.
pub fn Piece.let_fall(edit self, gravity: Vec) {
  claim @lies_like(old self)

  for edit body in @bodies { body.accelerate(gravity) }
}

// Returns this piece with its bodies at new places, after the scenery has made a shift. Returns
// none if that would force the rope into a solid.
pub fn Piece.moved(self, places: [Vec; 2], scenery: Scenery, shift: Shift) -> Piece? {
  proved require clearance.has_ends(@path), threading.is_bounded(shift, scenery.corners)
  claim if result is some(moved) { moved.is_clear(scenery.corners) }
  claim if result is some(moved) { threading.is_swept(@path, moved.path, scenery, shift) }

  (start, end) = (try grid.nearest(places[0]), try grid.nearest(places[1]))
  var bodies = @bodies
  (bodies[0].position, bodies[1].position) = (places[0], places[1])
  Piece { bodies, path: try sweep.follow(@path, scenery, shift, start, end) }
}
