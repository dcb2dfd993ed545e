// Moves everything through one tick, in hops that are too short for a body to pass through a wall.
//
// One solid or one body moves at a time, and each move is either made whole or not at all. So the
// rope is clear of the scenery after every one, and a jam only stops what's jammed.

import ./body { Body }
import ./driving
import ./grid { Vec }
import ./rig { Rig }
import ./scenery { Scenery, Shift }
import ./speed { tick_seconds }
import ./threading

pub fn run(edit scenery: Scenery, edit rig: Rig) {
  proved require rig.is_clear(scenery.corners)
  claim rig.is_clear(scenery.corners) and rig.is_joined_like(old rig)
  claim scenery.has_polygons_of(old scenery)

  hops = hop_count(scenery, rig)
  seconds = tick_seconds / F64(hops)
  moving = scenery.moving.keys()
  for hop in 0..hops {
    // The bodies aim first, so that one that's riding on a solid isn't moved twice.
    aims =
      List.filled_by(rig.body_count(), i => rig.body(i).position + rig.body(i).velocity * seconds)
    for solid in moving {
      has_moved = driving.drive(edit scenery, edit rig, solid, seconds)
      if hop == 0 or not has_moved { scenery.set_held(solid, not has_moved) }
    }

    for i, aim in aims { move_body(edit rig, i, aim, scenery) }
  }
}

// In one hop, no body and solid close on each other by more than a quarter of the body's radius.
fn hop_count(scenery: Scenery, rig: Rig) -> Int {
  var fastest_solid = 0.0, hops = 1.0
  for _, fastest in scenery.moving { fastest_solid = max(fastest_solid, fastest) }
  for i in 0..rig.body_count() {
    closing = rig.body(i).velocity.length() + fastest_solid
    hops = max(hops, closing * tick_seconds / (rig.body(i).radius / 4.0))
  }

  hops.ceil().to_int() else panic("speeds are limited")
}

// A body that can't go where it's aimed stops where it is.
fn move_body(edit rig: Rig, number: Size, aim: Vec, scenery: Scenery) {
  proved require rig.is_clear(scenery.corners)
  claim rig.is_clear(scenery.corners) and rig.is_joined_like(old rig)
  claim every i in 0..rig.body_count() {
    if (old rig).piece_on(i) is some(was) and rig.piece_on(i) is some(now) {
      identical(now.path, was.path) or threading.is_swept(was.path, now.path, scenery, Shift {})
    }
  }

  Body { position, radius, .. } = rig.body(number)
  if aim == position { return }

  if body.make_room(scenery, aim, radius) is some(place) {
    // A path only changes when its body gets to another point of the grid.
    if edit rig.piece_on(number) is some(piece) and grid.nearest(place) != grid.nearest(position) {
      var places = piece.places()
      places[number % 2] = place
      if piece.moved(places, scenery, Shift {}) is some(moved) {
        piece = moved
        return
      }
    } else {
      rig.body(number).position = place
      return
    }
  }

  rig.body(number).velocity = Vec.zero()
}
