// Moves everything through one tick, in hops that are too short for a body to pass through a wall.
//
// One solid or one body moves at a time, and each move is either made whole or not at all. So the
// rope is clear of the scenery after every one, and a jam only stops what's jammed.

import ./body { Body }
import ./clearance
import ./grid { Vec }
import ./piece { Piece, are_clear }
import ./pinch
import ./scenery { Pose, Scenery, Shift, is_shifted, same_poses }
import ./speed { tick_seconds }
import ./threading

// `untied` is a body that has no rope on it.
pub fn run(edit scenery: Scenery, edit pieces: List<Piece>, edit untied: Body?) {
  proved require are_clear(pieces, scenery.corners)
  claim are_clear(pieces, scenery.corners) and pieces.size == old pieces.size
  claim scenery.has_polygons_of(old scenery)
  claim (untied is none) == (old untied is none)

  hops = hop_count(scenery, pieces, untied)
  seconds = tick_seconds / F64(hops)
  moving = scenery.moving.keys()
  for hop in 0..hops {
    // The bodies aim first, so that one that's riding on a solid isn't moved twice.
    aims = pieces.map(piece => piece.bodies.map(end => end.position + end.velocity * seconds))
    untied_aim = untied.map(end => end.position + end.velocity * seconds)
    for solid in moving {
      has_moved = drive_solid(edit scenery, edit pieces, edit untied, solid, seconds)
      if hop == 0 or not has_moved { scenery.set_held(solid, not has_moved) }
    }

    for i, edit piece in pieces {
      for end, aim in aims[i] { move_body(edit piece, end, aim, scenery) }
    }

    if edit untied is some(end) and untied_aim is some(aim) { move_untied(edit end, aim, scenery) }
  }
}

// In one hop, no body and solid close on each other by more than a quarter of the body's radius.
fn hop_count(scenery: Scenery, pieces: [Piece], untied: Body?) -> Int {
  var fastest_solid = 0.0, hops = 1.0
  for _, fastest in scenery.moving { fastest_solid = max(fastest_solid, fastest) }
  for piece in pieces {
    for end in piece.bodies { hops = max(hops, hops_for(end, fastest_solid)) }
  }

  if untied is some(end) { hops = max(hops, hops_for(end, fastest_solid)) }
  hops.ceil().to_int() else panic("speeds are limited")
}

fn hops_for(end: Body, fastest_solid: F64) -> F64 {
  (end.velocity.length() + fastest_solid) * tick_seconds / (end.radius / 4.0)
}

// A body that can't go where it's aimed stops where it is.
fn move_body(edit piece: Piece, end: Size, aim: Vec, scenery: Scenery) {
  proved require piece.is_clear(scenery.corners)
  claim piece.is_clear(scenery.corners)
  claim identical(piece.path, old piece.path)
    or threading.is_swept(old piece.path, piece.path, scenery, Shift {})

  if aim == piece.bodies[end].position { return }

  if body.make_room(scenery, aim, piece.bodies[end].radius) is some(place) {
    // The path only changes when the body gets to another point of the grid.
    if grid.nearest(place) == grid.nearest(piece.bodies[end].position) {
      piece.bodies[end].position = place
      return
    }

    var places = piece.places()
    places[end] = place
    if piece.moved(places, scenery, Shift {}) is some(moved) {
      piece = moved
      return
    }
  }

  piece.bodies[end].velocity = Vec.zero()
}

fn move_untied(edit end: Body, aim: Vec, scenery: Scenery) {
  if aim == end.position { return }
  match body.make_room(scenery, aim, end.radius) {
    some(place) => end.position = place
    none => end.velocity = Vec.zero()
  }
}

// A solid that the rope is holding gets to within this many millimeters of as far as it can go.
const shortest_stride = 1.0 / 32.0

// Takes a solid through a hop, and returns whether it went all the way. A sweep goes along x and
// then along y, which may not fit through a gap where the solid's own course does. So if the rope
// is in the way, the solid feels its way forward in shorter strides.
fn drive_solid(
  edit scenery: Scenery,
  edit pieces: List<Piece>,
  edit untied: Body?,
  solid: Size,
  seconds: F64,
) -> Bool {
  proved require are_clear(pieces, scenery.corners)
  claim are_clear(pieces, scenery.corners) and pieces.size == old pieces.size
  claim scenery.has_polygons_of(old scenery)
  claim (untied is none) == (old untied is none)

  var rest = seconds, stride = seconds
  while rest > 0.0 {
    stride = min(stride, rest)
    match move_solid(edit scenery, edit pieces, edit untied, solid, stride) {
      none => (rest, stride) = (rest - stride, stride * 2.0)
      some(:no_room) => return false
      some(:rope) => {
        shortest = shortest_stride / (scenery.moving.get(solid) else panic("it's being driven"))
        if stride <= shortest { return false }
        stride = shortest
      }
    }
  }

  true
}

// With `no_room`, the solid would have crushed a body or left the world.
type Hindrance = no_room | rope

// Moves a solid, or else changes nothing and returns what hindered it.
fn move_solid(
  edit scenery: Scenery,
  edit pieces: List<Piece>,
  edit untied: Body?,
  solid: Size,
  seconds: F64,
) -> Hindrance? {
  proved require are_clear(pieces, scenery.corners)
  claim are_clear(pieces, scenery.corners) and pieces.size == old pieces.size
  claim scenery.has_polygons_of(old scenery)
  claim (untied is none) == (old untied is none)
  claim if result is none {
    any shift: Shift {
      is_shifted(old scenery.corners, scenery.corners, shift)
        and have_followed(old pieces, pieces, scenery, shift)
    }
  } else {
    identical(pieces, old pieces)
      and identical(untied, old untied)
      and identical(scenery.solids, old scenery.solids)
  }

  spec was = scenery
  before = scenery.solids[solid].pose
  shift = scenery.move(solid, scenery.solids[solid].pose_after(seconds)) else return :no_room
  aside = if untied is some(end) { pushed_by(end, solid, scenery) } else { none }
  var hindrance = Hindrance.no_room
  if untied is none or aside is not none {
    if not pieces.any(piece => is_within_reach(piece, shift)) {
      prove every piece in pieces { piece.is_clear(scenery.corners) } by {
        clearance.stays_clear(piece.path, was.corners, scenery.corners, shift)
      }

      untied = aside
      return none
    }

    var shoved = List<Piece>()
    for i, piece in pieces {
      invariant are_clear(shoved, scenery.corners)
        and have_followed(pieces[..i], shoved, scenery, shift)

      shoved.push(shoved_by(piece, solid, before, scenery, shift) catch e {
        hindrance = e
        break
      })
    }

    if shoved.size == pieces.size {
      (pieces, untied) = (shoved, aside)
      return none
    }
  }

  _ = scenery.move(solid, before) else panic("it was there a moment ago")

  // The same pose puts every corner back where it was.
  prove every piece in pieces { piece.is_clear(scenery.corners) } by { same_poses(was, scenery) }
  hindrance
}

// Says that each piece was swept along with a shift, unless the shift was out of its reach.
spec fn have_followed(before: [Piece], after: [Piece], scenery: Scenery, shift: Shift) -> Bool {
  before.size == after.size and every i, was in before {
    threading.is_swept(was.path, after[i].path, scenery, shift)
      or (clearance.is_out_of_reach(was.path, shift) and identical(after[i], was))
  }
}

fn is_within_reach(piece: Piece, shift: Shift) -> Bool {
  claim if not result { clearance.is_out_of_reach(piece.path, shift) }

  bounds = shift.bounds() else return false
  radius = max(piece.bodies[0].radius, piece.bodies[1].radius).to_int() else panic("it's finite")
  reach = radius + shift.distance + 3
  for i in 1..piece.path.size {
    (from, to) = (piece.path[i - 1].site.at, piece.path[i].site.at)
    if bounds.is_near(from, to, reach) { return true }
  }

  proof clearance.out_of_reach(piece.path, shift, bounds, reach)
  false
}

// Returns a piece where a solid that has just left the pose `from` leaves it.
fn shoved_by(piece: Piece, solid: Size, from: Pose, scenery: Scenery, shift: Shift) -> Piece
    fails Hindrance {
  proved require clearance.has_ends(piece.path), threading.is_bounded(shift, scenery.corners)
  claim if succeeds { result.is_clear(scenery.corners) }
  claim if succeeds { threading.is_swept(piece.path, result.path, scenery, shift) }

  var places = piece.places()
  for i, end in piece.bodies {
    places[i] = (pushed_by(end, solid, scenery) else fail :no_room).position
  }

  if pinch.closes_on(piece.path, solid, from, shift, scenery) { fail :rope }
  piece.moved(places, scenery, shift) else fail :rope
}

// Returns a body where a solid that has just moved leaves it, or none if it would be crushed.
fn pushed_by(end: Body, solid: Size, scenery: Scenery) -> Body? {
  contacts = scenery.contacts(end.position, end.radius)
  if not contacts.any(contact => scenery.corners[contact.edge].solid == solid) { return end }
  Body { ..end, position: try body.make_room(scenery, end.position, end.radius) }
}
