// The straight parts of a rope, between its ends and bends.

import ./grid { Vec }

// The knot at each end stretches like this much more rope, so that no rope is ever rigid.
const knot_length = 100.0

// Even a span with no length stretches like this much rope, since the solver needs each to give.
const least_spring = 0.001

// A span that's shorter than this has no direction of its own, as when two solids share a corner.
pub const shortest_span = 1.5

// `rate` is how fast the span is getting longer, and `rope` is how much unstretched rope it has.
pub data Span { length: F64, direction: Vec, rate: F64, rope: F64 }

pub fn Span.stretch(self) -> F64 { max(@length - @rope, 0.0) }

// Returns how much rope it stretches like, in a path of the given length. The spans share the
// knots, since the one at an end may be shorter than its knot stretches.
pub fn Span.springy(self, path_length: F64) -> F64 {
  share = if path_length > 0.0 { @length / path_length } else { 1.0 }
  max(@rope + 2.0 * knot_length * share, least_spring)
}

pub fn total_length(spans: [Span]) -> F64 { spans.sum(span => span.length) }

// It's negative if the rope is stretched.
pub fn total_slack(spans: [Span]) -> F64 { spans.sum(span => span.rope - span.length) }

// Returns the share of the cord's stiffness that each span pulls with, if it's at rest.
pub fn strains(spans: [Span]) -> List<F64> {
  length = total_length(spans)
  spans.map(span => span.stretch() / span.springy(length))
}

// Returns which span is tied to the first body or to the second.
pub fn span_at(end: Size, spans: [Span]) -> Int {
  if end == 0 { 0 } else { spans.size - 1 }
}

// Returns the direction in which the rope pulls the first body or the second.
pub fn pull_at(end: Size, spans: [Span]) -> Vec {
  spans[span_at(end, spans)].direction * if end == 0 { 1.0 } else { -1.0 }
}

// Returns the force of the rope on the first body or the second.
pub fn pull_on(end: Size, spans: [Span], tensions: [F64]) -> Vec {
  pull_at(end, spans) * tensions[span_at(end, spans)]
}
