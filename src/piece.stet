// A piece of rope with a body on each end: how it's stretched, and how it slides over its bends.

import ./body { Body, Response }
import ./clearance
import ./grid { Point, Site, Vec }
import ./scenery { Corner, Scenery, Shift }
import ./span { Span, shortest_span, span_at, total_length }
import ./speed { tick_seconds }
import ./sweep { Node }
import ./tension
import ./threading
import ./wear { Wear }

pub type Stiffness = F64 where 1.0 <= it <= 1e9
pub type Damping = F64 where 0.0 <= it <= 10.0
pub type Strength = F64 where 1.0 <= it <= 1e12
pub type Toughness = F64 where 1e-6 <= it <= 1e12

// What the rope is made of.
pub data Cord {
  // The newtons that would stretch it to twice its length. A climbing rope's is about 20,000.
  stiffness: Stiffness,
  // How many seconds a stretch takes to relax. More makes it less bouncy, and 0.04 is typical.
  damping: Damping,
  // The newtons that it can bear where it isn't worn. A climbing rope's is about 20,000.
  strength: Strength,
  // How much sawing it takes to cut through one spot. That's the corner's sharpness, times the
  // newtons that press the rope on it, times the meters that slide over it.
  toughness: Toughness,
}

// Returns the share of a stretch that relaxes in a tick.
pub fn Cord.relaxing(self) -> F64 { tick_seconds / (tick_seconds + @damping) }

// The path goes from the first body to the second, and its marks rise.
pub data Piece { bodies: [Body; 2], path: List<Node> }

// Says that the path runs from one body to the other, and is clear of the scenery.
pub spec fn Piece.is_clear(self, corners: [Corner]) -> Bool {
  clearance.is_clear(@path, corners)
    and grid.nearest(@bodies[0].position) == @path[0].site.at
    and grid.nearest(@bodies[1].position) == @path[@path.size - 1].site.at
}

pub spec fn are_clear(pieces: [Piece], corners: [Corner]) -> Bool {
  every piece in pieces { piece.is_clear(corners) }
}

// Says that two pieces lie in the same place, though their marks and their speeds may differ.
pub spec fn Piece.lies_like(self, other: Piece) -> Bool {
  clearance.lie_alike(@path, other.path)
    and identical(@bodies[0].position, other.bodies[0].position)
    and identical(@bodies[1].position, other.bodies[1].position)
}

// Ties bodies to a path, and spreads the rope between two marks evenly along it.
pub fn Piece.new(
  bodies: [Body; 2],
  take path: List<Node>,
  scenery: Scenery,
  from: F64,
  to: F64,
) -> Piece {
  claim result.lies_like(Piece { bodies, path: old path })

  var piece = Piece { bodies, path }
  spans = piece.spans(scenery)
  length = total_length(spans)

  var covered = 0.0
  for i, span in spans {
    piece.path[i].mark = if covered > 0.0 { from + (to - from) * covered / length } else { from }
    covered += span.length
  }

  piece.path[spans.size].mark = to
  piece
}

// Returns the same piece from its other end. Marks are negated so that they still rise.
pub fn Piece.reversed(self) -> Piece {
  claim every corners: List<Corner> {
    if @is_clear(corners) { result.is_clear(corners) }
  } by {
    clearance.clear_from_either_end(@path, result.path, corners)
  }

  path = @path.reversed().map(node => Node { ..node, side: node.side.opposite(), mark: -node.mark })
  Piece { bodies: [@bodies[1], @bodies[0]], path }
}

// Turns it so that its first or second body is last. Doing that again turns it back.
pub fn Piece.ending_at(self, end: Size) -> Piece {
  if end == 0 { @reversed() } else { self }
}

pub fn Piece.places(self) -> [Vec; 2] { [@bodies[0].position, @bodies[1].position] }

// Returns the exact position of one of its ends, or of any corner.
pub fn Piece.place_of(self, site: Site, scenery: Scenery) -> Vec {
  if site.id >= 0 { return scenery.corners[site.id].place }
  @bodies[if site.id == @path[0].site.id { 0 } else { 1 }].position
}

// Returns the exact position and the velocity of a node.
pub fn Piece.motion(self, node: Size, scenery: Scenery) -> (Vec, Vec) {
  if node == 0 { return (@bodies[0].position, @bodies[0].velocity) }
  if node == @path.size - 1 { return (@bodies[1].position, @bodies[1].velocity) }

  corner = @path[node].site.id
  place = scenery.corners[corner].place
  (place, scenery.velocity_at(corner, place))
}

pub fn Piece.spans(self, scenery: Scenery) -> List<Span> {
  var spans = List<Span>(), direction = Vec.zero()
  spans.reserve(@path.size)
  for i in 1..@path.size {
    ((from, from_velocity), (to, to_velocity)) = (@motion(i - 1, scenery), @motion(i, scenery))
    length = (to - from).length()
    along = (to - from).normalize_or_zero()
    if i == 1 or length >= shortest_span { direction = along }

    rate = along.dot(to_velocity - from_velocity)
    spans.push(Span { length, direction, rate, rope: @path[i].mark - @path[i - 1].mark })
  }

  spans
}

// What the spans will lack at the end of this tick, and how well each bend between them grips.
pub data Strain { spans: List<Span>, springs: List<tension.Spring>, grips: List<F64> }

// The tension is worked out for the end of the tick, allowing for how it will have slowed the
// bodies by then. That keeps a stiff rope and a light body stable.
pub fn Piece.strain(
  self,
  spans: [Span],
  responses: [Response; 2],
  cord: Cord,
  scenery: Scenery,
) -> Strain {
  relaxing = cord.relaxing()
  length = total_length(spans)
  springs = List.filled_by(spans.size, i => {
    span = spans[i]
    stretch = span.length - span.rope
    var excess = stretch + span.rate * tick_seconds - max(stretch, 0.0) * (1.0 - relaxing)
    var body_give = 0.0
    for end, response in responses {
      if span_at(end, spans) != i { continue }
      excess -= response.gain * tick_seconds
      body_give += response.mobility * tick_seconds
    }

    springy = span.springy(length)

    // Rope that slides in is stretched too, so it covers more than its own length. Without this, a
    // span that's stretched to double would overshoot further in each tick.
    covers = 1.0 + max(stretch, 0.0) / springy * relaxing
    give = springy / cord.stiffness * relaxing + body_give
    tension.Spring { excess: excess / covers, give: give / covers }
  })

  grips = List.filled_by(spans.size - 1, i => {
    (before, after) = (spans[i].direction, spans[i + 1].direction)
    angle = before.cross(after).abs().atan2(before.dot(after))
    (scenery.friction_at(@path[i + 1].site.id) * angle).exp()
  })

  Strain { spans, springs, grips }
}

// Adds rope to the first span, or takes it away.
pub fn Strain.feed(edit self, rope: F64) {
  @spans[0].rope += rope
  @springs[0].excess -= rope
}

pub fn Strain.tensions(self) -> List<F64> { tension.solve(@springs, @grips) }

// Returns how much unstretched rope each span needs, if it's to have the given tension.
pub fn Strain.needs(self, tensions: [F64]) -> List<F64> {
  List.filled_by(
    tensions.size,
    i => @spans[i].rope + @springs[i].excess - @springs[i].give * tensions[i],
  )
}

// Moves the bends' marks as little as it takes to give each span the rope that it needs.
pub fn Piece.share(edit self, needs: [F64]) {
  claim @lies_like(old self)

  for i in 1..needs.size {
    @path[i].mark = max(@path[i].mark, @path[i - 1].mark + max(needs[i - 1], 0.0))
  }

  for i in reverse 1..needs.size {
    latest = @path[i + 1].mark - max(needs[i], 0.0)
    @path[i].mark = max(min(@path[i].mark, latest), @path[0].mark)
  }
}

// If some spans are slack and others are stretched, slides the rope from the first to the second.
pub fn Piece.take_up_slack(edit self, scenery: Scenery) {
  spans = @spans(scenery)
  stretch = spans.sum(span => span.stretch())
  left = max(spans.sum(span => span.length - span.rope), 0.0)
  if left < stretch {
    @share(spans.map(span => span.length - span.stretch() * (left / stretch)))
  }
}

// Returns how many nodes two paths have in common at their starts, and how many more at their ends.
pub fn common_ends(a: [Node], b: [Node]) -> (Int, Int) {
  shared = min(a.size, b.size)
  var front = 0, back = 0
  while front < shared and a[front].site.id == b[front].site.id { front += 1 }
  while front + back < shared and a[a.size - 1 - back].site.id == b[b.size - 1 - back].site.id {
    back += 1
  }

  (front, back)
}

pub fn have_same_nodes(a: [Node], b: [Node]) -> Bool { common_ends(a, b).0 == max(a.size, b.size) }

// Marks this path as another one along the same rope is marked, so that no rope slides. A bend that
// both have keeps its mark, and any other takes the one that's as far along.
pub fn Piece.take_marks(edit self, other: [Node], scenery: Scenery) {
  claim @lies_like(old self) and identical(@bodies, old @bodies)

  if have_same_nodes(@path, other) {
    for i, edit node in @path { node.mark = other[i].mark }
    return
  }

  (ours, theirs) = (@distances(@path, scenery), @distances(other, scenery))
  var from = 0, span = 0
  @path[0].mark = other[0].mark
  while from < @path.size - 1 {
    // Find the next node that both have. Going by distance keeps one lap apart from the next.
    var to = from + 1, twin = span + 1
    while @path[to].site.id != other[twin].site.id {
      is_behind = ours[to] - ours[from] < theirs[twin] - theirs[span]
      if twin == other.size - 1 or (is_behind and to < @path.size - 1) {
        to += 1
      } else {
        twin += 1
      }
    }

    (start, scale) = (theirs[span], ratio(theirs[twin] - theirs[span], ours[to] - ours[from]))
    for i in from + 1..to {
      distance = start + (ours[i] - ours[from]) * scale
      while span + 1 < twin and theirs[span + 1] <= distance { span += 1 }
      (low, high) = (other[span].mark, other[span + 1].mark)
      share = ratio(distance - theirs[span], theirs[span + 1] - theirs[span])
      @path[i].mark = min(low + (high - low) * share, high)
    }

    @path[to].mark = other[twin].mark
    (from, span) = (to, twin)
  }
}

// Returns how far along a path between this piece's bodies each node is.
pub fn Piece.distances(self, path: [Node], scenery: Scenery) -> List<F64> {
  var distances = List.filled(path.size, 0.0)
  for i in 1..path.size {
    span = @place_of(path[i].site, scenery) - @place_of(path[i - 1].site, scenery)
    distances[i] = distances[i - 1] + span.length()
  }

  distances
}

// A span may have no length or no stretch, and then there's nothing to scale.
pub fn ratio(part: F64, whole: F64) -> F64 {
  if whole > 0.0 { part / whole } else { 0.0 }
}

// Wears the rope that has slid over each bend since the path was `before`.
pub fn Piece.saw(
  self,
  edit wear: Wear,
  before: [Node],
  spans: [Span],
  tensions: [F64],
  cord: Cord,
  scenery: Scenery,
) {
  for i in 1..spans.size {
    sharpness = scenery.corners[@path[i].site.id].sharpness
    pressure =
      (spans[i].direction * tensions[i] - spans[i - 1].direction * tensions[i - 1]).length()
    rate = sharpness * pressure / cord.toughness / body.millimeters_per_meter
    wear.saw(before[i].mark, @path[i].mark, rate)
  }
}

// Where the rope gives way.
pub data Rupture {
  // The first whole millimeter at or past the place, measured from the end on the winch's drum.
  mark: Int,
  position: Vec,
  // What it was bearing there, and the share of its strength that had been sawn away.
  tension: F64,
  wear: F64,
}

// Returns the place that's the most newtons over what it can bear, if any is.
pub fn Piece.rupture(self, tensions: [F64], wear: Wear, cord: Cord, scenery: Scenery) -> Rupture? {
  var found: Rupture? = none, most = 0.0
  for i, tension in tensions {
    if tension <= cord.strength * (1.0 - wear.worst) { continue }

    (from, to) = (@path[i].mark, @path[i + 1].mark)
    (mark, worn) = wear.weakest(from, to)
    overload = tension - cord.strength * (1.0 - worn)
    if overload <= most { continue }

    share = if to > from { (mark - from) / (to - from) } else { 0.0 }
    position = @motion(i, scenery).0.mix(@motion(i + 1, scenery).0, share)
    whole_mark = mark.ceil().to_int() else panic("a mark is finite")
    (found, most) = (Rupture { mark: whole_mark, position, tension, wear: worn }, overload)
  }

  found
}

// Returns the span that a mark is in, and what share of the way along it. The far end of the piece
// is all the way along the last span.
pub fn Piece.locate(self, mark: F64) -> (Size, F64) {
  starts = @path[..@path.size - 1]
  span = starts.find_last_where(node => node.mark <= mark) else panic("the mark is on this piece")
  (from, to) = (@path[span].mark, @path[span + 1].mark)
  (span, if mark < to { (mark - from) / (to - from) } else { 1.0 })
}

// Describes a place where the game takes the rope apart. `tensions` may be empty if there are none.
pub fn Piece.rupture_at(self, mark: Int, tensions: [F64], wear: Wear, scenery: Scenery) -> Rupture {
  claim result.mark == mark

  (span, share) = @locate(F64(mark))
  Rupture {
    mark,
    position: @motion(span, scenery).0.mix(@motion(span + 1, scenery).0, share),
    tension: tensions.get(span) else 0.0,
    wear: wear.weakest(F64(mark), F64(mark)).1,
  }
}

pub fn Piece.pull_bodies(edit self, gravity: Vec, pulls: [Vec; 2]) {
  claim @lies_like(old self)

  for end, edit body in @bodies { body.accelerate(gravity, pulls[end]) }
}

// Accelerates the bodies for a tick in which the rope doesn't pull on them.
pub fn Piece.let_fall(edit self, gravity: Vec) {
  claim @lies_like(old self)

  for edit body in @bodies { body.accelerate(gravity) }
}

// Returns this piece with its bodies at new places, after the scenery has made a shift. Returns
// none if that would force the rope into a solid.
pub fn Piece.moved(self, places: [Vec; 2], scenery: Scenery, shift: Shift) -> Piece? {
  proved require clearance.has_ends(@path), threading.is_bounded(shift, scenery.corners)
  claim if result is some(moved) { moved.is_clear(scenery.corners) }
  claim if result is some(moved) { threading.is_swept(@path, moved.path, scenery, shift) }

  (start, end) = (try grid.nearest(places[0]), try grid.nearest(places[1]))
  var bodies = @bodies
  (bodies[0].position, bodies[1].position) = (places[0], places[1])
  Piece { bodies, path: try sweep.follow(@path, scenery, shift, start, end) }
}
