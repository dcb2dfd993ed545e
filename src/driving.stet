// Drives a solid, which pushes the bodies and the rope out of its way, or is held if it can't.

part proofs/driving

import ./body { Body }
import ./clearance
import ./grid { Vec }
import ./piece { Piece }
import ./pinch
import ./rig { Rig }
import ./scenery { Corner, Pose, Scenery, Shift, is_shifted, same_poses }
import ./threading

// A solid that the rope is holding gets to within this many millimeters of as far as it can go.
const shortest_stride = 1.0 / 32.0

// Takes a solid through a hop, and returns whether it went all the way. A sweep goes along x and
// then along y, which may not fit through a gap where the solid's own course does. So if the rope
// is in the way, the solid feels its way forward in shorter strides.
pub fn drive(edit scenery: Scenery, edit rig: Rig, solid: Size, seconds: F64) -> Bool {
  proved require rig.is_clear(scenery.corners)
  claim rig.is_clear(scenery.corners) and rig.is_joined_like(old rig)
  claim scenery.has_polygons_of(old scenery)

  var rest = seconds, stride = seconds
  while rest > 0.0 {
    stride = min(stride, rest)
    move_solid(edit scenery, edit rig, solid, stride) catch hindrance {
      if hindrance is :no_room { return false }

      shortest = shortest_stride / (scenery.moving.get(solid) else panic("it's being driven"))
      if stride <= shortest { return false }
      stride = shortest
      continue
    }

    (rest, stride) = (rest - stride, stride * 2.0)
  }

  true
}

// With `no_room`, the solid would have crushed a body or left the world.
type Hindrance = no_room | rope

// Moves a solid and whatever it pushes, or else changes nothing.
fn move_solid(edit scenery: Scenery, edit rig: Rig, solid: Size, seconds: F64) fails Hindrance {
  proved require rig.is_clear(scenery.corners)
  claim rig.is_clear(scenery.corners) and rig.is_joined_like(old rig)
  claim scenery.has_polygons_of(old scenery)
  claim if succeeds {
    any shift: Shift {
      is_shifted(old scenery.corners, scenery.corners, shift)
        and have_followed(old rig, rig, scenery, shift)
    }
  } else {
    identical(rig, old rig) and identical(scenery.solids, old scenery.solids)
  }

  spec was = scenery
  from = scenery.solids[solid].pose
  shift = scenery.move(solid, scenery.solids[solid].pose_after(seconds)) else fail :no_room
  proof stay_clear(rig, was.corners, scenery, shift)
  make_way(edit rig, solid, from, scenery, shift) catch hindrance {
    _ = scenery.move(solid, from) else panic("it was there a moment ago")

    // The same pose puts every corner back where it was.
    proof same_poses(was, scenery)
    fail hindrance
  }
}

// Moves the bodies and the rope out of the way of a solid that has just left the pose `from`.
// Nothing is moved until all of it can be.
fn make_way(edit rig: Rig, solid: Size, from: Pose, scenery: Scenery, shift: Shift)
    fails Hindrance {
  proved require are_clear_if_out_of_reach(rig, scenery, shift)
  proved require threading.is_bounded(shift, scenery.corners)
  claim if succeeds {
    rig.is_clear(scenery.corners)
      and rig.is_joined_like(old rig)
      and have_followed(old rig, rig, scenery, shift)
  } else {
    identical(rig, old rig)
  }

  is_near = is_within_reach(rig.near, shift)
  match edit rig.load {
    :tied(_) => if is_near { rig.near = shoved_by(rig.near, solid, from, scenery, shift) }
    :parted(far) => if is_near or is_within_reach(far, shift) {
      near = shoved_by(rig.near, solid, from, scenery, shift)
      (rig.near, far) = (near, shoved_by(far, solid, from, scenery, shift))
    }
    :let_go(load) => {
      place = pushed_by(load, solid, scenery)
      if is_near { rig.near = shoved_by(rig.near, solid, from, scenery, shift) }
      load.position = place
    }
  }
}

// Tests whether a shift may have come near enough to touch a piece or either of its bodies.
fn is_within_reach(piece: Piece, shift: Shift) -> Bool {
  claim if not result { clearance.is_out_of_reach(piece.path, shift) }

  bounds = shift.bounds() else return false
  radius = max(piece.bodies[0].radius, piece.bodies[1].radius).to_int() else panic("it's finite")

  // A body touches by exact places. So this adds a millimeter for the radius's fraction, one for
  // rounding both its center and the solid to the grid, and one to spare.
  reach = radius + shift.distance + 3
  for i in 1..piece.path.size {
    (from, to) = (piece.path[i - 1].site.at, piece.path[i].site.at)
    if bounds.is_near(from, to, reach) { return true }
  }

  proof clearance.out_of_reach(piece.path, shift, bounds, reach)
  false
}

// Returns a piece where a solid that has just left the pose `from` leaves it.
fn shoved_by(piece: Piece, solid: Size, from: Pose, scenery: Scenery, shift: Shift) -> Piece
    fails Hindrance {
  proved require clearance.has_ends(piece.path), threading.is_bounded(shift, scenery.corners)
  claim if succeeds { result.is_clear(scenery.corners) }
  claim if succeeds { threading.is_swept(piece.path, result.path, scenery, shift) }

  places = [pushed_by(piece.bodies[0], solid, scenery), pushed_by(piece.bodies[1], solid, scenery)]
  if pinch.closes_on(piece.path, solid, from, shift, scenery) { fail :rope }
  piece.moved(places, scenery, shift) else fail :rope
}

// Returns where a solid that has just moved leaves a body.
fn pushed_by(end: Body, solid: Size, scenery: Scenery) -> Vec fails Hindrance {
  contacts = scenery.contacts(end.position, end.radius)
  if not contacts.any(contact => scenery.corners[contact.edge].solid == solid) {
    return end.position
  }

  body.make_room(scenery, end.position, end.radius) else fail :no_room
}
