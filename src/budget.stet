// Keeps the rope from giving out more energy than has been put into it.
//
// Each tension is worked out as if the spans would keep their directions through the coming tick.
// When a body whips around a corner or is pushed out of a solid, the rope ends up stretched further
// than that, though nothing has paid for it. In a stiff rope, a millimeter is hundreds of joules.
//
// So the work that's done on the rope is added up, and the rope only pulls as hard as that pays
// for. It gives the rest of its stretch, and takes that back gently as it can afford to.

import ./balance { Balance, Tick }
import ./body { Body, millimeters_per_meter, work }
import ./chain
import ./line { Line }
import ./scenery { Scenery }
import ./span { Span, pull_on, strains, total_length }
import ./speed { tick_seconds }
import ./sweep { Node }

// The rope starts with this many joules, so that it doesn't give for errors that nobody could see.
const leeway = 0.01

// To take back its give, a span pulls at up to this many times the load that's on the rope.
const hardest_recovery = 2.0

// To find how much to give, it tries a share of its stretch that's been halved this many times, and
// then doubles that.
const most_halvings = 12

pub type Budget {
  // What the rope may spend, including what its stretch holds.
  joules: F64,
  // How many millimeters of stretch it isn't pulling against, in each span of `nodes`. It's empty
  // if there are none.
  gives: List<F64>,
  nodes: List<Node>,
  // The last bill's `ahead`.
  expected: F64,
}

pub fn Budget.new() -> Budget {
  Budget { joules: leeway, gives: [], nodes: [], expected: 0.0 }
}

// Starts again for a rope that's been tied on with no stretch. Any leeway that it has spent stays
// spent, or tying on over and over would add up to a kick.
pub fn Budget.restart(edit self) { self = Budget { ..Budget(), joules: min(@joules, leeway) } }

// Goes on after a placing, which has changed the spans and left this line. The savings go with any
// stretch that it took away, and the body's new velocity is no work that the game has done on the
// rope.
pub fn Budget.allow_for_placing(edit self, before: [Span], after: [Span], line: Line) {
  (was, now) = (stored_in(before), stored_in(after))
  kept = if was > 0.0 { now / was } else { 0.0 }
  @joules = min(@joules, leeway + max(@joules - leeway, 0.0) * kept)
  @expected = if line.tensions is some(tensions) { work_on(after, tensions) } else { 0.0 }
}

// It's in proportion to the energy of their stretch.
fn stored_in(spans: [Span]) -> F64 {
  var sum = 0.0
  for i, strain in strains(spans) { sum += strain * spans[i].stretch() }
  sum
}

// The last bill counted half of the coming tick's work, at velocities that the game may since have
// changed.
pub fn Budget.allow_for_commands(edit self, line: Line, bodies: [Body; 2], scenery: Scenery) {
  tensions = line.tensions else return
  if tensions.all(tension => tension == 0.0) { return }
  @joules += (work_on(line.spans(bodies, scenery), tensions) - @expected) / 2.0
}

// Returns the tick's balance, with about as little give as the rope can afford, and pays for it.
// `earlier` has the bodies as they were before they traveled.
pub fn Budget.afford(edit self, earlier: [Body; 2], tick: Tick) -> Balance {
  least = @gives_for(tick.line.nodes, tick.spans)
  var bill = Bill(tick, earlier, least)

  // The last try gives all of the stretch, and then the rope can only slow the bodies.
  for halvings in reverse 0..=most_halvings {
    if @can_pay(bill) { break }

    share = 0.5.powi(halvings)
    gives = List.filled_by(least.size, i => least[i] + (tick.spans[i].stretch() - least[i]) * share)
    bill = Bill(tick, earlier, gives)
  }

  @pay(bill, tick)
  take bill.balance
}

// Returns what each span is still giving. Any slack goes toward that.
fn Budget.gives_for(self, nodes: [Node], spans: [Span]) -> List<F64> {
  if @gives.is_empty() { return List.filled(spans.size, 0.0) }

  // Where bends have come or gone, the new spans share what the old ones gave.
  (nodes_in_front, nodes_behind) = chain.common_ends(nodes, @nodes)
  (front, back) = (nodes_in_front - 1, max(nodes_behind - 1, 0))
  changed = spans[front..spans.size - back].map(span => span.stretch())
  shared = at_most(changed, @gives[front..@gives.size - back].sum())

  var gives = @gives[..front] + shared + @gives[@gives.size - back..]
  for i, edit give in gives { give = min(give, spans[i].stretch()) }
  at_most(gives, max(spans.sum(span => span.length - span.rope), 0.0))
}

// Shrinks some lengths in proportion, if they add up to too much.
fn at_most(lengths: [F64], most: F64) -> List<F64> {
  total = lengths.sum()
  lengths.map(length => if total > most { length * (most / total) } else { length })
}

// A tension is for the end of the coming tick, so that tick's work can go toward what it holds.
fn Budget.can_pay(self, bill: Bill) -> Bool {
  @joules + bill.income >= max(bill.held - max(bill.ahead, 0.0), 0.0)
}

fn Budget.pay(edit self, bill: Bill, tick: Tick) {
  // It can't save up much more than its stretch is worth, or an old loss could pay for a new kick.
  @joules = (@joules + bill.income + bill.heat).clamp(0.0, leeway + 2.0 * bill.worth)
  @expected = bill.ahead
  @gives.clear()
  if bill.gives.any(give => give > 0.0) {
    (@gives, @nodes) = (bill.gives, tick.line.nodes)
    @take_back(bill, tick)
  }
}

// Takes back what give it can afford to, without pulling much harder than the load does. Otherwise
// a span that's jammed could snap itself.
fn Budget.take_back(edit self, bill: Bill, tick: Tick) {
  limit = hardest_recovery * bill.load
  length = total_length(tick.spans)
  wanted = List.filled_by(@gives.size, i => {
    // Only the span that bears the load can count on its body to move.
    tension = bill.balance.tensions[i]
    per_newton = if tension >= bill.load {
      bill.balance.strain.springs[i].give
    } else {
      tick.spans[i].springy(length) / tick.cord.stiffness
    }

    min(max(limit - tension, 0.0) * per_newton, @gives[i])
  })

  (cost, spare) = (limit * wanted.sum() / millimeters_per_meter, max(@joules - bill.held, 0.0))
  share = if cost > spare { spare / cost } else { 1.0 }
  for i, edit give in @gives { give -= wanted[i] * share }
}

// The balance that the rope has with some give, and what that comes to in joules.
type Bill {
  gives: List<F64>,
  balance: Balance,
  // The work that's done on the rope, less the work that it does.
  income: F64,
  // What else the bodies lost. That only counts afterward, so that an impact can't pay for a kick.
  heat: F64 = 0.0,
  // The work that the coming tick will do on the rope.
  ahead: F64,
  // The least energy that a rope with these tensions can be holding.
  held: F64 = 0.0,
  // The energy of the stretch, plus what it would take to pull in all of it.
  worth: F64 = 0.0,
  // The most newtons that pull on a body, so far as that body is free to move along the rope.
  load: F64 = 0.0,
}

fn Bill.new(tick: Tick, earlier: [Body; 2], take gives: List<F64>) -> Bill {
  spans = List.filled_by(gives.size, i => Span {
    ..tick.spans[i],
    length: tick.spans[i].length - gives[i],
  })

  found = balance.find(Tick { ..tick, spans })

  // The rope that the winch takes in is stretched, so it's longer than its marks say.
  hauled = max(found.intake, 0.0) * (1.0 + found.tensions[0] / tick.cord.stiffness / 2.0)
  ahead = work_on(spans, found.tensions)
  income = ahead + found.tensions[0] * hauled / millimeters_per_meter

  var bill = Bill { gives, balance: found, income, ahead }
  bill.add_stretch(tick)
  for end in 0..2 { bill.add_body(tick, end, earlier[end]) }
  bill
}

fn Bill.add_stretch(edit self, tick: Tick) {
  length = total_length(tick.spans)
  for i, span in tick.spans {
    (tension, give) = (@balance.tensions[i], @gives[i])
    per_millimeter = tick.cord.stiffness / span.springy(length)
    held = tension * tension / per_millimeter * tick.cord.relaxing() / 2.0
    elastic = (span.stretch() - give).powi(2) * per_millimeter / 2.0
    @held += held / millimeters_per_meter
    @worth += (max(held, elastic) + tension * span.stretch()) / millimeters_per_meter
  }
}

// So far, the bill has this body keeping its velocity.
fn Bill.add_body(edit self, tick: Tick, end: Size, earlier: Body) {
  body = tick.bodies[end]
  pull = pull_on(end, tick.spans, @balance.tensions)
  outcome = body.outcome(earlier, tick.gravity, pull, tick.scenery)
  (before, after) =
    (work(pull, body.velocity * tick_seconds), work(pull, outcome.velocity * tick_seconds))
  average = (before + after) / 2.0

  // The rope isn't charged for work that went straight to heat, and isn't paid for stopping a body
  // that the scenery stopped. But no more can be its doing than its pull at the new velocity.
  charge = (average - outcome.heat).clamp(min(average, 0.0), max(average, after))
  @income += before - charge + max(-work(pull, outcome.shove), 0.0)
  @heat += max(outcome.heat + charge - average, 0.0)
  @ahead += before - after
  @load = max(@load, pull.length() * body.freedom(@balance.responses[end]))
}

// Returns the work that a tick would do on the spans, at the rates that they have.
fn work_on(spans: [Span], tensions: [F64]) -> F64 {
  var sum = 0.0
  for i, span in spans { sum += tensions[i] * span.rate }
  sum * tick_seconds / millimeters_per_meter
}
