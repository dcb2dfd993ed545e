// Finds the tensions at which the rope, the winch and the bodies all agree about the coming tick.
//
// The rope can be solved exactly for bodies that respond in proportion to its pull, as they do in
// open air. One that's pressed on the scenery or is at the top speed doesn't. So each answer is
// tried on the real body, and if that doesn't move as was assumed, the rope is solved again for how
// it did respond. That's Newton's method, and it falls back on halving so that it can't cycle.

import ./body { Body, Response }
import ./cord { Cord }
import ./grid { Vec }
import ./line { Line, Strain }
import ./scenery { Scenery }
import ./span { Span, pull_at, span_at }
import ./spool { Spool }
import ./winch { Winch }

// `intake` is how much rope the winch takes in, which `strain` allows for.
pub data Balance { intake: F64, strain: Strain, tensions: List<F64>, responses: [Response; 2] }

// Everything that the answer depends on.
pub data Tick {
  line: read Line,
  bodies: [Body],
  spans: [Span],
  cord: Cord,
  scenery: read Scenery,
  gravity: Vec,
  winch: Winch,
  spool: Spool,
}

pub fn find(tick: Tick) -> Balance {
  var responses = [
    tick.bodies[0].free_response(tick.gravity, pull_at(0, tick.spans)),
    tick.bodies[1].free_response(tick.gravity, pull_at(1, tick.spans)),
  ]

  tick.settle(0, edit responses)
}

// A body's speed may differ from the rope's by this many millimeters per second.
const tolerance = 1e-4

// A response jumps where a body jams, so there may be no exact answer. Then the closest is used.
const most_rounds = 24

// Corrects the response of the body at this end, and for each try, that of any later end.
fn Tick.settle(self, end: Size, edit responses: [Response; 2]) -> Balance {
  decreases responses.size - end

  if end >= responses.size { return @solve(responses) }

  (body, direction) = (@bodies[end], pull_at(end, @spans))
  var closest: Balance? = none, least_error = F64.infinity()

  // The answer is between `low` and `high`. `guess` is where the response was last measured.
  var low = -1.0, high = F64.infinity(), guess: F64? = none
  for _ in 0..most_rounds {
    found = @settle(end + 1, edit responses)
    tension = found.tensions[span_at(end, @spans)]
    error = (body.gain(@gravity, direction, tension, @scenery) - responses[end].at(tension)).abs()
    if error <= tolerance { return found }
    if error < least_error { (closest, least_error) = (found, error) }

    if guess is some(last) {
      if tension > last { low = last } else { high = last }
    }

    next = if low < tension < high { tension } else { (max(low, 0.0) + high) / 2.0 }
    (guess, responses[end]) = (next, body.response(@gravity, direction, next, @scenery))
  }

  closest else panic("speeds are finite")
}

fn Tick.solve(self, responses: [Response; 2]) -> Balance {
  var strain = @line.strain(@spans, responses, @cord, @scenery)
  intake = @winch.intake(strain)
  strain.feed(@winch.mark - @winch.mark_after(@spool, intake))
  tensions = strain.tensions()
  Balance { intake, strain, tensions, responses }
}
