// The tied rope as its forces see it: how it's stretched, and how it slides, wears and breaks.

import ./body { Body, Response }
import ./chain
import ./cord { Cord }
import ./grid { Vec }
import ./scenery { Scenery }
import ./span { Span, span_at, total_length }
import ./speed { tick_seconds }
import ./sweep { Node }
import ./tension
import ./wear { Wear }

pub data Line {
  // Where the rope really bends between its two bodies, as exact.stet explains.
  nodes: List<Node>,
  // The tension in each span, once a tick has found it.
  tensions: List<F64>? = none,
}

pub fn Line.spans(self, bodies: [Body; 2], scenery: Scenery) -> List<Span> {
  chain.spans(@nodes, bodies, scenery)
}

// Moves the bends' marks as little as it takes to give each span the rope that it needs.
pub fn Line.share(edit self, needs: [F64]) { chain.share(edit @nodes, needs) }

// Tests whether any span was found to have no tension.
pub fn Line.has_idle_span(self) -> Bool {
  @tensions is some(tensions) and not tensions.all(tension => tension > 0.0)
}

// If some spans are slack and others are stretched, slides the rope from the first to the second.
pub fn Line.take_up_slack(edit self, bodies: [Body; 2], scenery: Scenery) {
  spans = @spans(bodies, scenery)
  stretch = spans.sum(span => span.stretch())
  left = max(spans.sum(span => span.length - span.rope), 0.0)
  if left < stretch {
    @share(spans.map(span => span.length - span.stretch() * (left / stretch)))
  }
}

// Returns the tension in each span of the rope's path, which is the line's at the middle of that
// span.
pub fn Line.tensions_along(self, path: [Node]) -> List<F64>? {
  tensions = try @tensions
  if chain.have_same_nodes(path, @nodes) { return tensions }

  List.filled_by(path.size - 1, i => {
    middle = (path[i].mark + path[i + 1].mark) / 2.0
    tensions[@nodes[1..@nodes.size - 1].partition_point(bend => bend.mark <= middle)]
  })
}

// What the spans will lack at the end of this tick, and how well each bend between them grips.
pub data Strain { spans: List<Span>, springs: List<tension.Spring>, grips: List<F64> }

// The tension is worked out for the end of the tick, allowing for how it will have slowed the
// bodies by then. That keeps a stiff rope and a light body stable.
pub fn Line.strain(
  self,
  spans: [Span],
  responses: [Response; 2],
  cord: Cord,
  scenery: Scenery,
) -> Strain {
  relaxing = cord.relaxing()
  length = total_length(spans)
  springs = List.filled_by(spans.size, i => {
    span = spans[i]
    stretch = span.length - span.rope
    var excess = stretch + span.rate * tick_seconds - max(stretch, 0.0) * (1.0 - relaxing)
    var body_give = 0.0
    for end, response in responses {
      if span_at(end, spans) != i { continue }
      excess -= response.gain * tick_seconds
      body_give += response.mobility * tick_seconds
    }

    springy = span.springy(length)

    // Rope that slides in is stretched too, so it covers more than its own length. Without this, a
    // span that's stretched to double would overshoot further in each tick.
    covers = 1.0 + max(stretch, 0.0) / springy * relaxing
    give = springy / cord.stiffness * relaxing + body_give
    tension.Spring { excess: excess / covers, give: give / covers }
  })

  grips = List.filled_by(spans.size - 1, i => {
    (before, after) = (spans[i].direction, spans[i + 1].direction)
    angle = before.cross(after).abs().atan2(before.dot(after))
    (scenery.friction_at(@nodes[i + 1].site.id) * angle).exp()
  })

  Strain { spans, springs, grips }
}

// Adds rope to the first span, or takes it away.
pub fn Strain.feed(edit self, rope: F64) {
  @spans[0].rope += rope
  @springs[0].excess -= rope
}

pub fn Strain.tensions(self) -> List<F64> { tension.solve(@springs, @grips) }

// Returns how much unstretched rope each span needs, if it's to have the given tension.
pub fn Strain.needs(self, tensions: [F64]) -> List<F64> {
  List.filled_by(
    tensions.size,
    i => @spans[i].rope + @springs[i].excess - @springs[i].give * tensions[i],
  )
}

// Wears the rope that has slid over each bend since its nodes were `before`.
pub fn Line.saw(
  self,
  edit wear: Wear,
  before: [Node],
  spans: [Span],
  cord: Cord,
  scenery: Scenery,
) {
  tensions = @tensions else return
  for i in 1..spans.size {
    sharpness = scenery.corners[@nodes[i].site.id].sharpness
    pressure =
      (spans[i].direction * tensions[i] - spans[i - 1].direction * tensions[i - 1]).length()
    rate = sharpness * pressure / cord.toughness / body.millimeters_per_meter
    wear.saw(before[i].mark, @nodes[i].mark, rate)
  }
}

// Where the rope gives way.
pub data Rupture {
  // The first whole millimeter at or past the place, measured from the end on the winch's drum.
  mark: Int,
  position: Vec,
  // What it was bearing there, and the share of its strength that had been sawn away.
  tension: F64,
  wear: F64,
}

// Returns the place that's the most newtons over what it can bear, if any is.
pub fn Line.rupture(self, wear: Wear, cord: Cord, bodies: [Body; 2], scenery: Scenery) -> Rupture? {
  var found: Rupture? = none, most = 0.0
  for i, tension in try @tensions {
    if tension <= cord.strength * (1.0 - wear.worst) { continue }

    (from, to) = (@nodes[i].mark, @nodes[i + 1].mark)
    (mark, worn) = wear.weakest(from, to)
    overload = tension - cord.strength * (1.0 - worn)
    if overload <= most { continue }

    share = if to > from { (mark - from) / (to - from) } else { 0.0 }
    position = @place_along(i, share, bodies, scenery)
    whole_mark = mark.ceil().to_int() else panic("a mark is finite")
    (found, most) = (Rupture { mark: whole_mark, position, tension, wear: worn }, overload)
  }

  found
}

// Describes a place where the game takes the rope apart.
pub fn Line.rupture_at(
  self,
  mark: Int,
  wear: Wear,
  bodies: [Body; 2],
  scenery: Scenery,
) -> Rupture {
  claim result.mark == mark

  (span, share) = chain.locate(@nodes, F64(mark))
  Rupture {
    mark,
    position: @place_along(span, share, bodies, scenery),
    tension: if @tensions is some(tensions) { tensions[span] } else { 0.0 },
    wear: wear.weakest(F64(mark), F64(mark)).1,
  }
}

// Returns the place that's a share of the way along a span.
fn Line.place_along(self, span: Size, share: F64, bodies: [Body; 2], scenery: Scenery) -> Vec {
  from = chain.place_of(@nodes, span, bodies, scenery)
  from.mix(chain.place_of(@nodes, span + 1, bodies, scenery), share)
}
