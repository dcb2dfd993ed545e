// Moves everything through one tick, in hops that are too short for a body to pass through a wall.

import arrays
import ./body { tick_seconds }
import ./grid { Vec }
import ./piece { Piece }
import ./scenery { Scenery, Shift }

pub fn run(scenery: Scenery, edit pieces: [Piece]) {
  hops = hop_count(pieces)
  seconds = tick_seconds / F64(hops)
  for _ in 0..hops {
    for edit piece in pieces {
      aims = arrays.map(piece.bodies, body => body.position + body.velocity * seconds)
      move_bodies(edit piece, aims, scenery)
    }
  }
}

// In one hop, no body goes further than a quarter of its radius.
fn hop_count(pieces: [Piece]) -> Int {
  var hops = 1.0
  for piece in pieces {
    for body in piece.bodies {
      hops = max(hops, body.velocity.length() * tick_seconds / (body.radius / 4.0))
    }
  }

  hops.ceil().to_int() else panic("speeds are limited")
}

// A body that can't go where it's aimed stops where it is.
fn move_bodies(edit piece: Piece, aims: [Vec; 2], scenery: Scenery) {
  for i, aim in aims {
    if aim == piece.bodies[i].position { continue }

    var places = arrays.map(piece.bodies, body => body.position)
    places[i] = aim
    match piece.moved(places, scenery, Shift {}) {
      some(moved) => piece = moved
      none => piece.bodies[i].velocity = Vec.zero()
    }
  }
}
