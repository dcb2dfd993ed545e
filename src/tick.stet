// Takes a rope through one millisecond. Everything travels first, and then the forces give the
// bodies their velocities for the next.

part of rope

import ./balance { Balance, Tick }
import ./span { pull_on }
import ./travel

fn Rope.tick(edit self) {
  @millisecond += 1
  earlier = @bodies()
  if @rig.line() is some(line) { @budget.allow_for_commands(line, earlier, @scenery) }
  travel.run(edit @scenery, edit @rig)
  traveled = @bodies()

  var pulls = [Vec.zero(); 2]
  if @parting is none { pulls = @tighten(earlier) } else { @trail() }
  @has_new_drive = false
  for i in 0..@rig.body_count() { @rig.body(i).rub(@scenery) }
  for i, end in End.all {
    @rig.body(@number_of(end)).repay(earlier[i], traveled[i], @gravity, pulls[i], @scenery)
  }
}

fn Rope.bodies(self) -> [Body; 2] { [@body(:winch), @body(:load)] }

// Finds the tied rope's tensions, slides it and breaks it if it can't bear them. Returns its pull
// on each body. `earlier` has them as they were before they traveled.
fn Rope.tighten(edit self, earlier: [Body; 2]) -> [Vec; 2] {
  (last, bodies) = (@rig.line() else panic("the rope is tied"), @rig.near.bodies)
  var line = exact.line_of(@rig.near, last.nodes, @scenery)

  // The last tick shared out the rope for the old drives. If a wheel has since started or stopped,
  // one side of it would seem slack, and the bodies would drop until they jerked the rope.
  if @has_new_drive and not last.has_idle_span() { line.take_up_slack(bodies, @scenery) }

  Balance { intake, strain, tensions, .. } = @budget.afford(earlier, Tick {
    line,
    bodies,
    spans: line.spans(bodies, @scenery),
    cord: @cord,
    scenery: @scenery,
    gravity: @gravity,
    winch: @winch,
    spool: @spool,
  })

  @winch.turn(edit @spool, intake)
  line.nodes[0].mark = @winch.mark

  pulls = [pull_on(0, strain.spans, tensions), pull_on(1, strain.spans, tensions)]
  before = line.nodes
  line.share(strain.needs(tensions))
  line.tensions = tensions
  line.saw(edit @wear, before, strain.spans, @cord, @scenery)
  rupture = line.rupture(@wear, @cord, bodies, @scenery)
  @rig.set_line(line, @scenery)
  if rupture is some(broken) {
    @rig.let_fall(@gravity)
    @come_apart(loose.split(@rig.near, F64(broken.mark), @scenery), broken, :broke)
    return [Vec.zero(); 2]
  }

  @rig.near.pull_bodies(@gravity, pulls)
  pulls
}

// Lets the bodies fall and the winch turn freely, and drags the loose ends after them.
fn Rope.trail(edit self) {
  @rig.let_fall(@gravity)
  @winch.turn(edit @spool, @winch.free_intake())
  @rig.near.path[0].mark = @winch.mark
  loose.trail(edit @rig, @scenery)
}
