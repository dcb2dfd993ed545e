// Works out the tension in each span of a weightless, stretchy rope that rubs on its bends.
//
// A bend follows the capstan equation. The tensions on its two sides may differ by any factor up to
// its grip, and rope only slides over it at that limit, toward the tighter side. The answer is
// exact, and takes one pass along the rope and one back, so a tiny span next to a long one is no
// harder than two that are alike.

// How one span stretches. It would be `excess` millimeters short of rope if none slid in. Each
// newton of tension makes up `give` millimeters of that, so `give` must be positive.
pub data Spring { excess: F64, give: F64 }

// Returns the tension in each span. `grips` has a factor of at least 1 for each bend between them.
pub fn solve(spans: [Spring], grips: [F64]) -> List<F64> {
  require spans.size == grips.size + 1

  var tensions = walk(spans, grips).0

  // The last span really is clamped. Each bend holds if it can, and otherwise slides at its limit.
  for i, grip in reverse grips {
    tensions[i] = tensions[i].clamp(tensions[i + 1] / grip, tensions[i + 1] * grip)
  }

  tensions
}

// Returns how much rope can be taken out of the first span before its tension passes `limit`.
// That's negative if it already has.
pub fn spare_rope(spans: [Spring], grips: [F64], limit: F64) -> F64 {
  require spans.size == grips.size + 1

  -walk(spans.reversed(), grips.reversed()).1.rope_at(limit)
}

// Returns the tension that each span would have if the rope were clamped at that span's far end,
// and the demand of all of them together.
fn walk(spans: [Spring], grips: [F64]) -> (List<F64>, Demand) {
  var demand = Demand { knots: [Knot { tension: 0.0, rope: 0.0 }], last_give: 0.0 }
  var balances = List<F64>()
  for i, span in spans {
    demand.add(span)
    balance = demand.balance()
    balances.push(balance)
    if grips.get(i) is some(grip) { demand.pass_bend(balance, grip) }
  }

  (balances, demand)
}

data Knot { tension: F64, rope: F64 }

// How much rope the spans so far would draw in through their far end, for each tension there. It's
// a falling line through the knots, of which the first is at no tension. Past the last one, it
// falls by `last_give` for each newton.
type Demand { knots: List<Knot>, last_give: F64 }

// Grips multiply, so knots beyond any real tension are dropped before they can overflow.
const unreachable_tension = 1e30

fn Demand.add(edit self, span: Spring) {
  for edit knot in @knots { knot.rope += span.excess - span.give * knot.tension }
  @last_give += span.give
}

fn Demand.rope_at(self, tension: F64) -> F64 {
  after = @knots.count(knot => knot.tension <= tension)
  low = @knots[after - 1]
  high = @knots.get(after) else return low.rope - @last_give * (tension - low.tension)
  low.rope + (high.rope - low.rope) * ((tension - low.tension) / (high.tension - low.tension))
}

// Returns the tension at which no rope is drawn in, or 0 if there's slack.
fn Demand.balance(self) -> F64 {
  after = @knots.find_where(knot => knot.rope <= 0.0) else @knots.size
  if after == 0 { return 0.0 }

  low = @knots[after - 1]
  high = @knots.get(after) else return low.tension + low.rope / @last_give
  low.tension + (high.tension - low.tension) * (low.rope / (low.rope - high.rope))
}

// Looks at the same spans from across a bend. It takes less tension there to let rope slide in, and
// more to drag it out, and in between nothing moves.
fn Demand.pass_bend(edit self, balance: F64, grip: F64) {
  drawing = @knots.count(knot => knot.rope > 0.0)
  if drawing > 0 {
    @knots.insert(drawing, Knot { tension: balance, rope: 0.0 })
    @knots.insert(drawing, Knot { tension: balance, rope: 0.0 })
  }

  for i, edit knot in @knots {
    knot.tension *= if i <= drawing { 1.0 / grip } else { grip }
  }

  @last_give /= grip

  beyond = @knots.find_where(knot => knot.tension > unreachable_tension) else return
  (low, high) = (@knots[beyond - 1], @knots[beyond])
  @last_give = (low.rope - high.rope) / (high.tension - low.tension)
  @knots.truncate(beyond)
}
