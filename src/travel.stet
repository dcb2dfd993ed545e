// Moves everything through one tick, in hops that are too short for a body to pass through a wall.
//
// One solid or one body moves at a time, and each move is either made whole or not at all. So the
// rope is clear of the scenery after every one, and a jam only stops what's jammed.

import ./body { Body }
import ./clearance
import ./grid { Vec }
import ./piece { Piece }
import ./pinch
import ./rig { Rig }
import ./scenery { Pose, Scenery, Shift, is_shifted, same_poses }
import ./speed { tick_seconds }
import ./threading

pub fn run(edit scenery: Scenery, edit rig: Rig) {
  proved require rig.is_clear(scenery.corners)
  claim rig.is_clear(scenery.corners) and rig.is_joined_like(old rig)
  claim scenery.has_polygons_of(old scenery)

  hops = hop_count(scenery, rig)
  seconds = tick_seconds / F64(hops)
  moving = scenery.moving.keys()
  for hop in 0..hops {
    // The bodies aim first, so that one that's riding on a solid isn't moved twice.
    aims =
      List.filled_by(rig.body_count(), i => rig.body(i).position + rig.body(i).velocity * seconds)
    for solid in moving {
      has_moved = drive_solid(edit scenery, edit rig, solid, seconds)
      if hop == 0 or not has_moved { scenery.set_held(solid, not has_moved) }
    }

    for i, aim in aims { move_body(edit rig, i, aim, scenery) }
  }
}

// In one hop, no body and solid close on each other by more than a quarter of the body's radius.
fn hop_count(scenery: Scenery, rig: Rig) -> Int {
  var fastest_solid = 0.0, hops = 1.0
  for _, fastest in scenery.moving { fastest_solid = max(fastest_solid, fastest) }
  for i in 0..rig.body_count() {
    closing = rig.body(i).velocity.length() + fastest_solid
    hops = max(hops, closing * tick_seconds / (rig.body(i).radius / 4.0))
  }

  hops.ceil().to_int() else panic("speeds are limited")
}

// A body that can't go where it's aimed stops where it is.
fn move_body(edit rig: Rig, number: Size, aim: Vec, scenery: Scenery) {
  proved require rig.is_clear(scenery.corners)
  claim rig.is_clear(scenery.corners) and rig.is_joined_like(old rig)
  claim if (old rig).piece_on(number) is some(was) and rig.piece_on(number) is some(now) {
    identical(now.path, was.path) or threading.is_swept(was.path, now.path, scenery, Shift {})
  }

  Body { position, radius, .. } = rig.body(number)
  if aim == position { return }

  if body.make_room(scenery, aim, radius) is some(place) {
    // A path only changes when its body gets to another point of the grid.
    if edit rig.piece_on(number) is some(piece) and grid.nearest(place) != grid.nearest(position) {
      var places = piece.places()
      places[number % 2] = place
      if piece.moved(places, scenery, Shift {}) is some(moved) {
        piece = moved
        return
      }
    } else {
      rig.body(number).position = place
      return
    }
  }

  rig.body(number).velocity = Vec.zero()
}

// A solid that the rope is holding gets to within this many millimeters of as far as it can go.
const shortest_stride = 1.0 / 32.0

// Takes a solid through a hop, and returns whether it went all the way. A sweep goes along x and
// then along y, which may not fit through a gap where the solid's own course does. So if the rope
// is in the way, the solid feels its way forward in shorter strides.
fn drive_solid(edit scenery: Scenery, edit rig: Rig, solid: Size, seconds: F64) -> Bool {
  proved require rig.is_clear(scenery.corners)
  claim rig.is_clear(scenery.corners) and rig.is_joined_like(old rig)
  claim scenery.has_polygons_of(old scenery)

  var rest = seconds, stride = seconds
  while rest > 0.0 {
    stride = min(stride, rest)
    move_solid(edit scenery, edit rig, solid, stride) catch hindrance {
      if hindrance is :no_room { return false }

      shortest = shortest_stride / (scenery.moving.get(solid) else panic("it's being driven"))
      if stride <= shortest { return false }
      stride = shortest
      continue
    }

    (rest, stride) = (rest - stride, stride * 2.0)
  }

  true
}

// With `no_room`, the solid would have crushed a body or left the world.
type Hindrance = no_room | rope

// Moves a solid and whatever it pushes, or else changes nothing.
fn move_solid(edit scenery: Scenery, edit rig: Rig, solid: Size, seconds: F64) fails Hindrance {
  proved require rig.is_clear(scenery.corners)
  claim rig.is_clear(scenery.corners) and rig.is_joined_like(old rig)
  claim scenery.has_polygons_of(old scenery)
  claim if succeeds {
    any shift: Shift {
      is_shifted(old scenery.corners, scenery.corners, shift)
        and have_followed(old rig, rig, scenery, shift)
    }
  } else {
    identical(rig, old rig) and identical(scenery.solids, old scenery.solids)
  }

  spec was = scenery
  from = scenery.solids[solid].pose
  shift = scenery.move(solid, scenery.solids[solid].pose_after(seconds)) else fail :no_room
  make_way(edit rig, solid, from, scenery, shift) catch hindrance {
    _ = scenery.move(solid, from) else panic("it was there a moment ago")

    // The same pose puts every corner back where it was.
    proof same_poses(was, scenery)
    fail hindrance
  }
}

// Moves the bodies and the rope out of the way of a solid that has just left the pose `from`.
// Nothing is moved until all of it can be.
fn make_way(edit rig: Rig, solid: Size, from: Pose, scenery: Scenery, shift: Shift)
    fails Hindrance {
  is_near = is_within_reach(rig.near, shift)
  match edit rig.load {
    :tied(_) => if is_near { rig.near = shoved_by(rig.near, solid, from, scenery, shift) }
    :parted(far) => if is_near or is_within_reach(far, shift) {
      near = shoved_by(rig.near, solid, from, scenery, shift)
      (rig.near, far) = (near, shoved_by(far, solid, from, scenery, shift))
    }
    :let_go(load) => {
      place = pushed_by(load, solid, scenery)
      if is_near { rig.near = shoved_by(rig.near, solid, from, scenery, shift) }
      load.position = place
    }
  }
}

spec fn have_followed(before: Rig, after: Rig, scenery: Scenery, shift: Shift) -> Bool {
  has_followed(before.near, after.near, scenery, shift)
    and if before.load is :parted(was) {
      after.load is :parted(now) and has_followed(was, now, scenery, shift)
    }
}

// Says that a piece was swept along with a shift, unless the shift was out of its reach.
spec fn has_followed(was: Piece, now: Piece, scenery: Scenery, shift: Shift) -> Bool {
  threading.is_swept(was.path, now.path, scenery, shift)
    or (clearance.is_out_of_reach(was.path, shift) and identical(now, was))
}

fn is_within_reach(piece: Piece, shift: Shift) -> Bool {
  claim if not result { clearance.is_out_of_reach(piece.path, shift) }

  bounds = shift.bounds() else return false
  radius = max(piece.bodies[0].radius, piece.bodies[1].radius).to_int() else panic("it's finite")
  reach = radius + shift.distance + 3
  for i in 1..piece.path.size {
    (from, to) = (piece.path[i - 1].site.at, piece.path[i].site.at)
    if bounds.is_near(from, to, reach) { return true }
  }

  proof clearance.out_of_reach(piece.path, shift, bounds, reach)
  false
}

// Returns a piece where a solid that has just left the pose `from` leaves it.
fn shoved_by(piece: Piece, solid: Size, from: Pose, scenery: Scenery, shift: Shift) -> Piece
    fails Hindrance {
  proved require clearance.has_ends(piece.path), threading.is_bounded(shift, scenery.corners)
  claim if succeeds { result.is_clear(scenery.corners) }
  claim if succeeds { threading.is_swept(piece.path, result.path, scenery, shift) }

  places = [pushed_by(piece.bodies[0], solid, scenery), pushed_by(piece.bodies[1], solid, scenery)]
  if pinch.closes_on(piece.path, solid, from, shift, scenery) { fail :rope }
  piece.moved(places, scenery, shift) else fail :rope
}

// Returns where a solid that has just moved leaves a body.
fn pushed_by(end: Body, solid: Size, scenery: Scenery) -> Vec fails Hindrance {
  contacts = scenery.contacts(end.position, end.radius)
  if not contacts.any(contact => scenery.corners[contact.edge].solid == solid) {
    return end.position
  }

  body.make_room(scenery, end.position, end.radius) else fail :no_room
}
