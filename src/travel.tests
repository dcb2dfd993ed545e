import ./line { Line }
import ./piece { Piece }
import ./route
import ./scenery { Drive }
import ./shapes { anchor, block, point, vec, weight }

test "a hop never closes a body on a solid by more than a quarter of its radius" {
  var scenery = Scenery([block(5000, 0, 6000, 1000)])
  scenery.drive(0, Drive { velocity: vec(-4000.0, 0.0) })
  (speed, hops) = each((0.0, 1), (6000.0, 1), (6001.0, 2), (16_001.0, 3))
  load = Body { ..weight(900.0, 0.0, 80.0, 40.0), velocity: vec(speed, 0.0) }
  path = route.lay(scenery, point(0, 0), [point(900, 0)])
  piece = Piece([anchor(0.0, 0.0), load], path, scenery, 0.0, 900.0)
  at_rest = Piece { ..piece, bodies: [anchor(0.0, 0.0), anchor(900.0, 0.0)] }
  rig = each(
    Rig { near: piece, load: :tied(Line { nodes: path }) },
    Rig { near: at_rest, load: :parted(piece) },
    Rig { near: at_rest, load: :let_go(load) },
  )

  expect hop_count(scenery, rig) == hops
}
