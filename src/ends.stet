// Brings the winch, the line and the accounts up to date when a rope comes apart, is tied on or has
// a body placed.

part of rope

import ./exact

// `rig` has the pieces that are left after a parting.
fn Rope.come_apart(edit self, take rig: Rig, rupture: Rupture, cause: Cause) {
  proved require rig.is_clear(@scenery.corners), rig.load is not :tied(_)

  @spool.part(rupture.mark)
  (@rig, @parting) = (rig, Parting { millisecond: @millisecond, rupture, cause })
}

// Makes `whole` the tied rope, with enough paid out that no span is stretched.
fn Rope.settle_tie(edit self, take whole: Piece) fails BadTie {
  proved require whole.is_clear(@scenery.corners)

  var line = exact.line_of(whole, whole.path, @scenery)
  spans = line.spans(whole.bodies, @scenery)
  length = total_length(spans)
  @winch.pay_out_for(edit @spool, 0.0, length) catch short { fail :short_by(short.missing) }

  line.nodes[0].mark = @winch.mark
  line.share(spans.map(span => span.length))
  (@rig.near, @parting) = (whole, none)
  @rig.set_line(line, @scenery)
  @budget.restart()
  @forget_lost_wear()
}

// Makes `whole` the tied rope, with enough paid out that it's stretched no further than it was.
fn Rope.settle_placing(edit self, take whole: Piece, end: End) fails BadPlace {
  proved require whole.is_clear(@scenery.corners)

  was = @rig.line() else panic("the rope is tied")
  var line = exact.line_of(whole, whole.path, @scenery)
  spans = was.spans(@rig.near.bodies, @scenery)
  (before, after) = (total_length(spans), total_length(line.spans(whole.bodies, @scenery)))
  @winch.pay_out_for(edit @spool, before, after) catch short { fail :short_by(short.missing) }

  line.nodes[0].mark = @winch.mark
  @budget.allow_for_commands(was, @rig.near.bodies, @scenery)
  placing.restretch(edit line, whole.bodies, Int(end), was, spans, @scenery)
  @budget.allow_for_placing(spans, line.spans(whole.bodies, @scenery), line)
  @rig.near = whole
  @rig.set_line(line, @scenery)
}

fn Rope.forget_lost_wear(edit self) {
  if @rig.load is :parted(far) {
    @wear.keep(@spool.end(), far.path[0].mark, far.path[far.path.size - 1].mark)
  } else {
    @wear.keep(@spool.end(), 0.0, 0.0)
  }
}
