// A rope that wraps around moving scenery, for a game in C to call. These are the exports and their
// claims.
//
// Lengths are in millimeters, masses in kilograms, forces in newtons and times in seconds, unless a
// name says otherwise.

part src/ends, src/tick

import ./src/body { Body, Control }
import ./src/budget { Budget }
import ./src/clearance
import ./src/cord { Cord }
import ./src/grid { Point, Vec }
import ./src/line { Line, Rupture }
import ./src/loose
import ./src/piece { Piece }
import ./src/placing
import ./src/rig { Rig }
import ./src/route
import ./src/scenery { BadDrive, BadPolygon, Drive, Polygon, Pose, Scenery }
import ./src/span { total_length }
import ./src/speed { Velocity }
import ./src/spool { Length, Spool }
import ./src/wear { Wear, WornSpot }
import ./src/winch { Winch, WinchCommand, length_for }

pub type Gravity = Vec where it.length() <= 1e7

// The rope runs from the body that carries the winch to the load. Either may be an anchor.
pub type End = winch | load

pub data Setup {
  // Solids are known by their positions in this list.
  scenery: List<Polygon>,
  // In millimeters per second squared. On Earth, its size is 9810.
  gravity: Gravity,
  cord: Cord,
  // The whole length of the rope, and how much of that starts off the winch.
  length: Length,
  paid_out: Length,
  winch: Body,
  load: Body,
  // The rope is laid from the winch through these points to the load, and then pulled tight. Each
  // leg has to miss the scenery by 3 mm. Leave it empty if the two can see each other.
  route: List<Point> = [],
}

pub type BadSetup =
  | bad_polygon(BadPolygon)
  // The body at this end overlaps the scenery, or is outside the world.
  | no_room(End)
  // This leg of the route touches the scenery. Leg 0 leaves the winch.
  | route_blocked(Size)
  // At least this much has to be paid out to reach the load.
  | too_short(Int)
  | more_paid_out_than_length

// The rope, its two bodies and the scenery.
pub type Rope {
  scenery: Scenery,
  gravity: Gravity,
  cord: Cord,
  // The whole length in the setup. Each export that edits a rope claims to leave it alone, since
  // the C header never lists a claim on `every method` among the proved ones.
  length: Length,
  spool: Spool,
  winch: Winch,
  wear: Wear,
  budget: Budget,
  rig: Rig,
  // A solid's drive has changed since the last tick.
  has_new_drive: Bool = false,
  millisecond: Int = 0,
  parting: Parting? = none,
}
  // No rope is ever gained or lost.
  claim @spool.wound + @spool.paid_out + @spool.cut_off == @length

  // All of the rope beyond a parting is cut off.
  claim if @parting is some(parting) { @spool.cut_off >= @length - parting.rupture.mark }

  // The load is on the rope just until that comes apart.
  claim (@parting is none) == (@rig.load is :tied(_))

  // Each piece runs from one body to the other without crossing an edge of the scenery, and only
  // bends around the outside of a corner.
  claim @rig.is_clear(@scenery.corners)

export fn Rope.new(setup: Setup) -> Rope fails BadSetup {
  claim if succeeds {
    result.length == setup.length
      and result.lengths().paid_out == setup.paid_out
      and result.lengths().cut_off == 0
  }

  claim if succeeds { result.scenery.is_made_of(setup.scenery) }

  if setup.paid_out > setup.length { fail :more_paid_out_than_length }
  spool = Spool(setup.length, setup.paid_out)
  scenery = Scenery(setup.scenery) catch problem { fail :bad_polygon(problem) }

  start = starting_point(setup.winch, scenery) else fail :no_room(:winch)
  end = starting_point(setup.load, scenery) else fail :no_room(:load)
  path = route.lay(scenery, start, setup.route + [end]) catch blocked {
    fail :route_blocked(blocked.leg)
  }

  var piece = Piece([setup.winch, setup.load], path, scenery, F64(spool.wound), F64(spool.total))
  distance = total_length(piece.spans(scenery))
  needed = length_for(distance)
  if setup.paid_out < needed { fail :too_short(needed) }

  for edit body in piece.bodies { body.obey(body.control) }
  Rope {
    scenery,
    gravity: setup.gravity,
    cord: setup.cord,
    length: setup.length,
    spool,
    winch: Winch(spool),
    wear: Wear(spool.total),
    budget: Budget(),
    rig: Rig { load: :tied(Line { nodes: piece.path }), near: piece },
  }
}

fn starting_point(candidate: Body, scenery: Scenery) -> Point? {
  at = try grid.nearest(candidate.position)
  has_room = body.fits(scenery, candidate.position, candidate.radius)
  if has_room and not scenery.contains(grid.Site { id: grid.start_id, at }) { at } else { none }
}

// Changes how a body is moved, until the next call for that end.
export fn Rope.control(edit self, end: End, control: Control) {
  claim identical(@body(end).control, control) and identical(@scenery, old @scenery)
  claim @lengths() == old @lengths() and @length == old @length

  @rig.body(@number_of(end)).obey(control)
}

// Changes what the winch does, until the next call. It starts with its brake on.
export fn Rope.run_winch(edit self, command: WinchCommand) {
  claim identical(@winch.command, command) and identical(@scenery, old @scenery)
  claim @lengths() == old @lengths() and @length == old @length

  @winch.command = command
}

// Changes how a solid moves, until the next call for that solid. They all start still.
export fn Rope.drive(edit self, solid: Int, drive: Drive) fails BadDrive {
  claim if succeeds { identical(@scenery.solids[solid].drive, drive) }
  claim @scenery.has_polygons_of(old @scenery)
  claim @lengths() == old @lengths() and @length == old @length

  is_new = @scenery.solids.get(solid)?.drive != drive
  @scenery.drive(solid, drive)
  if is_new { @has_new_drive = true }
}

// Returns which of the rig's bodies is at an end.
fn Rope.number_of(self, end: End) -> Size {
  if end is :winch { 0 } else { @rig.body_count() - 1 }
}

// A load that was let go has none.
fn Rope.piece_at(self, end: End) -> read Piece? { @rig.piece_on(@number_of(end)) }

pub type Cause = broke | cut | let_go

// The moment when the rope came apart, in milliseconds since it was made, the place and the cause.
pub data Parting { millisecond: Int, rupture: Rupture, cause: Cause }

pub type BadLetGo = | already_loose

// Unties the load, which goes on with no rope. The rope springs back to a loose end.
export fn Rope.let_go(edit self) fails BadLetGo {
  claim succeeds == (old @parting is none)
  claim if fails { identical(self, old self) }
  claim @leaves_alone(old self) and identical(@body(:load), old @body(:load))
  claim @lengths() == old @lengths() and identical(@wear, old @wear)
  claim if succeeds { @says(:let_go, @spool.end()) and @piece_at(:load) is none }

  line = @rig.line() else fail :already_loose
  (whole, mark) = (@rig.near, @spool.end())
  rupture = line.rupture_at(mark, @wear, whole.bodies, @scenery)
  near = loose.cut_at(whole, F64(mark), @scenery)
  @come_apart(Rig { near, load: :let_go(whole.bodies[1]) }, rupture, :let_go)
}

pub type BadCut =
  // The mark is on the winch, or is just leaving it.
  | on_winch
  // The mark is at the end of the winch's rope, or beyond it.
  | past_end

// Parts a tied rope at a mark. A loose one is trimmed there, and the trimming leaves the scene.
export fn Rope.cut(edit self, mark: Int) fails BadCut {
  claim succeeds == (old @spool.wound < mark < old @spool.end())
  claim if fails { identical(self, old self) }
  claim @leaves_alone(old self) and identical(@body(:load), old @body(:load))

  // It loses just what's beyond the mark, and what it keeps is as worn as it was.
  claim if succeeds { @spool.end() == mark and @spool.wound == old @spool.wound }
  claim @wear.is_like(old @wear, @spool.end())

  // Trimming changes neither the parting nor the load's piece.
  claim if old @parting is not none {
    identical(@parting, old @parting) and identical(@rig.load, old @rig.load)
  }

  claim if succeeds and old @parting is none { @says(:cut, mark) }

  if mark <= @spool.wound { fail :on_winch }
  if mark >= @spool.end() { fail :past_end }

  if @rig.line() is some(line) {
    rupture = line.rupture_at(mark, @wear, @rig.near.bodies, @scenery)
    @come_apart(loose.cut(@rig.near, F64(mark), @scenery), rupture, :cut)
  } else {
    @rig.near = loose.cut_at(@rig.near, F64(mark), @scenery)
    @spool.part(mark)
    @forget_lost_wear()
  }
}

// A body can be tied on if the loose end is within this many millimeters of its rim.
export const tying_reach = 1000.0

// The first of these that applies is the one that's given.
pub type BadTie =
  | not_loose
  // The body overlaps the scenery, or is outside the world.
  | no_room
  // Its center is further from the last point of the winch's path than its radius plus
  // `tying_reach`.
  | too_far
  // The line between those two doesn't miss the scenery by 3 mm.
  | blocked
  // Even with all of the winch's rope paid out, this much would be missing.
  | short_by(Int)

// Ties the winch's loose end to a body, which becomes the load. The old load and its piece leave
// the scene. If the rope doesn't reach, the winch pays out just enough, even with its brake on.
export fn Rope.tie_on(edit self, load: Body) fails BadTie {
  claim (old @parting is none) == fails :not_loose
  claim if fails { identical(self, old self) }
  claim @leaves_alone(old self)
  claim if succeeds {
    @parting is none and identical(@body(:load).position, load.position)
  }

  claim if succeeds and load.control is :push(_) { identical(@body(:load), load) }

  // No rope comes back or is taken in, and none of the winch's rope heals.
  claim @spool.cut_off == old @spool.cut_off and @spool.paid_out >= old @spool.paid_out
  claim @wear.is_like(old @wear, @spool.end())

  if @parting is none { fail :not_loose }
  center = starting_point(load, @scenery) else fail :no_room
  near = @rig.near
  loose_end = near.path[near.path.size - 1].site.at.place()
  if (load.position - loose_end).length() > load.radius + tying_reach { fail :too_far }
  path = route.carry(near.path, @scenery, center) else fail :blocked

  var tied = load
  tied.obey(load.control)
  @settle_tie(Piece { bodies: [near.bodies[0], tied], path })
}

// The first of these that applies is the one that's given.
pub type BadPlace =
  // The body would overlap the scenery, or be outside the world.
  | no_room
  // The rope is tied, and the body can get there neither straight nor back along the rope.
  | blocked
  // Even with all of the winch's rope paid out, this much would be missing.
  | short_by(Int)

// Puts a body somewhere at once. A steered one keeps the velocity that it's steered at. If a tied
// rope would be stretched further, the winch pays out just enough, even with its brake on.
export fn Rope.place(edit self, end: End, position: Vec, velocity: Velocity) fails BadPlace {
  spec other = if end is :winch { End.load } else { End.winch }

  // Either the body is exactly where it was put, or nothing has changed.
  claim if fails { identical(self, old self) }
  claim if succeeds {
    was = old @body(end)
    pace = if was.control is :steer(steered) { steered } else { velocity }
    identical(@body(end), Body { ..was, position, velocity: pace })
  }

  claim identical(@body(other), old @body(other)) and identical(@scenery, old @scenery)
  claim identical(@winch.command, old @winch.command) and identical(@parting, old @parting)

  // No rope is gained, lost, worn or taken in.
  claim @length == old @length and identical(@wear, old @wear)
  claim @spool.cut_off == old @spool.cut_off and @spool.paid_out >= old @spool.paid_out

  // While the rope is loose, a body only needs room.
  claim if @parting is not none {
    fails == (starting_point(Body { ..old @body(end), position }, @scenery) is none)
  }

  claim if @parting is not none { succeeds or fails :no_room }

  // Nothing is paid out then, and the other body's piece stays as it is.
  claim if @parting is not none { @lengths() == old @lengths() }
  claim if @parting is not none { identical(@piece_at(other), old @piece_at(other)) }

  // A load that was let go stays off the rope.
  claim @rig.is_joined_like(old @rig)

  var placed = Body { ..@body(end), position, velocity }
  placed.obey(placed.control)
  center = starting_point(placed, @scenery) else fail :no_room
  if @parting is none {
    whole = placing.carried(@rig.near, Int(end), placed, center, @scenery) else fail :blocked
    @settle_placing(whole, end)
  } else if edit @rig.piece_on(@number_of(end)) is some(piece) {
    piece = placing.dragged(piece, Int(end), placed, center, @scenery)
  } else {
    @rig.load = :let_go(placed)
  }
}

// Says that a command has changed neither the scenery, nor the winch's body and command.
spec fn Rope.leaves_alone(self, before: Rope) -> Bool {
  @length == before.length
    and identical(@scenery, before.scenery)
    and identical(@winch.command, before.winch.command)
    and identical(@body(:winch), before.body(:winch))
}

// Says that the rope has just come apart at a mark.
spec fn Rope.says(self, cause: Cause, mark: Int) -> Bool {
  @parting is some(parting)
    and parting.cause == cause
    and parting.millisecond == @millisecond
    and parting.rupture.mark == mark
}

// Advances time, and returns the parting if the rope breaks during this call. How the time is
// divided among calls makes no difference to the motion.
export fn Rope.step(edit self, milliseconds: u32) -> Parting? {
  claim @length == old @length
  claim @scenery.has_polygons_of(old @scenery)

  // Only a tied rope breaks, and that's reported by the call in which it happens.
  claim if old @parting is none { identical(result, @parting) }
  claim if old @parting is not none {
    result is none and identical(@parting, old @parting) and @spool.cut_off == old @spool.cut_off
  }

  // Just the rope beyond a break is lost, and nothing else is reported.
  claim if old @parting is none { @has_only_broken_since(old @spool.end()) }

  was_whole = @parting is none
  for _ in 0..milliseconds {
    invariant if was_whole { @has_only_broken_since(old @spool.end()) }

    @tick()
  }

  if was_whole { @parting } else { none }
}

// Says that a rope which was tied at the mark `end` either still is, or ends where it broke.
spec fn Rope.has_only_broken_since(self, end: Int) -> Bool {
  if @parting is some(parting) {
    parting.cause is :broke and @spool.end() == parting.rupture.mark <= end
  } else {
    @spool.end() == end
  }
}

// Returns how the rope came apart, or none while it's tied.
export fn Rope.parting(self) -> Parting? { @parting }

export fn Rope.body(self, end: End) -> Body { @rig.body(@number_of(end)) }

pub data SolidState {
  pose: Pose,
  // It was stopped in the last millisecond, since moving would have pinched the rope, crushed a
  // body or left the world. It goes on by itself once it can. A drive of zero clears this.
  is_held: Bool,
}

// Returns where a solid is, or none if there's no such solid.
export fn Rope.solid(self, solid: Int) -> SolidState? {
  claim identical(result?.pose, @scenery.solids.get(solid)?.pose)

  found = try @scenery.solids.get(solid)
  SolidState { pose: found.pose, is_held: found.is_held }
}

// Whole millimeters of unstretched rope. The three always add up to the setup's `length`.
pub data Lengths {
  on_winch: Length,
  // From the winch to the load, or to the loose end.
  paid_out: Length,
  // All that the winch's rope has ever lost, whether or not it's still in the scene.
  cut_off: Length,
}

export fn Rope.lengths(self) -> Lengths {
  claim result.on_winch + result.paid_out + result.cut_off == @length

  Lengths { on_winch: @spool.wound, paid_out: @spool.paid_out, cut_off: @spool.cut_off }
}

// Returns every spot that has any wear, in order of their marks, in the scene or on the winch.
export fn Rope.worn_spots(self) -> List<WornSpot> { @wear.worn_spots() }

// A vertex of the scenery, by its position in the setup.
pub data CornerId { solid: Size, vertex: Size }

// An end of the rope or a bend in it, and the straight span from there to the next.
pub data PathPoint {
  at: Point,
  // The corner that it bends at, or none at an end.
  corner: CornerId?,
  // Which part of the rope is here, as an unstretched distance from the end on the winch's drum.
  mark: F64,
  // The span's tension, and how much more rope it has than it needs. Both are 0 at the last point.
  tension: F64,
  slack: F64,
}

// Returns the path of the rope that's tied to an end, in order from the winch toward the load.
// While it's tied, both ends give the same path. A load that was let go has an empty one.
export fn Rope.path(self, end: End) -> List<PathPoint> {
  claim if @piece_at(end) is some(piece) {
    result.map(point => point.at) == piece.path.map(node => node.site.at)
  } else {
    result.is_empty()
  }

  // The path has no span that cuts through an edge of any polygon, in the pose that it has now.
  claim every i in 1..result.size, solid in @scenery.solids {
    clearance.spares(result[i - 1].at, result[i].at, solid)
  } by {
    if @piece_at(end) is some(piece) { clearance.cuts_no_polygon(piece.path, i, @scenery) }
  }

  // It starts or ends at the body, and every bend is at the vertex that it names.
  claim if @piece_at(end) is not none {
    result.size >= 2
      and grid.nearest(@body(end).position)
        == result[if end is :winch { 0 } else { result.size - 1 }].at
  }

  claim every i in 1..result.size - 1 {
    result[i].corner is some(corner)
      and @scenery.solids.get(corner.solid) is some(solid)
      and solid.point_of(corner.vertex) == result[i].at
  } by {
    if @piece_at(end) is some(piece) { clearance.bends_at_vertex(piece.path, i, @scenery) }
  }

  piece = @piece_at(end) else return []
  spans = piece.spans(@scenery)
  tensions = @rig.line()?.tensions_along(piece.path) else []
  List.filled_by(piece.path.size, i => {
    node = piece.path[i]
    corner = @scenery.corners.get(node.site.id).map(corner => CornerId {
      solid: corner.solid,
      vertex: node.site.id - @scenery.solids[corner.solid].first,
    })

    tension = tensions.get(i) else 0.0
    slack = if spans.get(i) is some(span) and tension == 0.0 {
      max(span.rope - span.length, 0.0)
    } else {
      0.0
    }

    PathPoint { at: node.site.at, corner, mark: node.mark, tension, slack }
  })
}
