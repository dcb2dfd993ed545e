part of driving

spec fn have_followed(before: Rig, after: Rig, scenery: Scenery, shift: Shift) -> Bool {
  has_followed(before.near, after.near, scenery, shift)
    and if before.load is :parted(was) {
      after.load is :parted(now) and has_followed(was, now, scenery, shift)
    }
}

// Says that a piece was swept along with a shift, unless the shift was out of its reach.
spec fn has_followed(was: Piece, now: Piece, scenery: Scenery, shift: Shift) -> Bool {
  threading.is_swept(was.path, now.path, scenery, shift)
    or (clearance.is_out_of_reach(was.path, shift) and identical(now, was))
}

// Says that a shift has left each piece that it can't reach clear of the scenery.
spec fn are_clear_if_out_of_reach(rig: Rig, scenery: Scenery, shift: Shift) -> Bool {
  is_clear_if_out_of_reach(rig.near, scenery, shift)
    and if rig.load is :parted(far) { is_clear_if_out_of_reach(far, scenery, shift) }
}

spec fn is_clear_if_out_of_reach(piece: Piece, scenery: Scenery, shift: Shift) -> Bool {
  clearance.has_ends(piece.path)
    and if clearance.is_out_of_reach(piece.path, shift) { piece.is_clear(scenery.corners) }
}

proof fn stay_clear(rig: Rig, was: [Corner], scenery: Scenery, shift: Shift) {
  require rig.is_clear(was), is_shifted(was, scenery.corners, shift)
  claim are_clear_if_out_of_reach(rig, scenery, shift)

  if clearance.is_out_of_reach(rig.near.path, shift) {
    clearance.stays_clear(rig.near.path, was, scenery.corners, shift)
  }

  // The same goes for the far piece.
  if rig.load is :parted(far) and clearance.is_out_of_reach(far.path, shift) {
    clearance.stays_clear(far.path, was, scenery.corners, shift)
  }
}
