import ./scenery { Pose }
import ./shapes { block, point, vec }

fn bends(path: [Node]) -> List<(Int, Int)> {
  path[1..path.size - 1].map(node => (Int(node.site.at.x), Int(node.site.at.y)))
}

fn drag(edit path: List<Node>, scenery: Scenery, stops: [(Int, Int)]) {
  for (x, y) in stops {
    path = follow(path, scenery, Shift {}, path[0].site.at, point(x, y)) else panic("it's stuck")
  }
}

fn shove(path: [Node], edit scenery: Scenery, solid: Size, x: F64, y: F64) -> List<Node>? {
  shift = try scenery.move(solid, Pose { origin: vec(x, y), angle: 0.0 })
  follow(path, scenery, shift, path[0].site.at, path[path.size - 1].site.at)
}

test "a rope catches on a ledge, and comes free only once it has swung clear" {
  scenery = Scenery([block(-100, -60, 0, -50)])
  var path = straight(point(-10, 0), point(50, -100))
  drag(edit path, scenery, [(11, -100)])
  expect bends(path) == []
  drag(edit path, scenery, [(-80, -100)])
  expect bends(path) == [(0, -50), (0, -60)]
  drag(edit path, scenery, [(9, -100)])
  expect bends(path) == [(0, -50)]
  drag(edit path, scenery, [(11, -100)])
  expect bends(path) == []
}

test "a rope winds around a post many times, and unwinds again" {
  scenery = Scenery([block(-10, -10, 10, 10)])
  var path = straight(point(-100, 50), point(50, 50))
  for _ in 0..20 {
    drag(edit path, scenery, [(50, -50), (-50, -50), (-50, 50), (50, 50)])
  }

  expect bends(path).size == 4 * 20
  for _ in 0..20 {
    drag(edit path, scenery, [(-50, 50), (-50, -50), (50, -50), (50, 50)])
  }

  expect bends(path) == []
}

test "a thin solid can't jump through the rope, however far it goes" {
  var scenery = Scenery([block(-1, -100, 1, -98)])
  path = shove(straight(point(-50, 0), point(50, 0)), edit scenery, 0, 0.0, 1e6) else panic("stuck")
  expect bends(path) == [(-1, 1_000_001), (1, 1_000_001)]
}

test "a lift that's flush with a ledge takes the rope from it, and hands it back" {
  var scenery = Scenery([block(-100, -100, 0, 0), block(0, -120, 100, -20)])
  var path = straight(point(-200, -50), point(-200, 50))
  drag(edit path, scenery, [(200, 50), (200, -50)])
  before = bends(path)
  expect before == [(-100, 0), (0, 0), (100, -20)]

  for y in -70..=-30 {
    path = shove(path, edit scenery, 1, 50.0, F64(y)) else panic("stuck")
  }

  expect bends(path) == [(-100, 0), (0, 20), (100, 20)]
  for y in reverse -70..-30 {
    path = shove(path, edit scenery, 1, 50.0, F64(y)) else panic("stuck")
  }

  expect bends(path) == before
}

test "there's no path if a door closes on the rope, or an end goes through a wall" {
  var scenery = Scenery([block(-100, -100, 100, 0), block(-10, 50, 10, 150)])
  path = straight(point(-200, 20), point(200, 20))
  expect follow(path, scenery, Shift {}, point(-200, 20), point(200, 90)) is not none
  expect follow(
    straight(point(0, 20), point(1, 20)),
    scenery,
    Shift {},
    point(0, 20),
    point(1, -200),
  ) is none
  expect shove(path, edit scenery, 1, 0.0, 49.0) is none
}

test "a new bend is marked by how far along its span it is" {
  var scenery = Scenery([block(-60, -20, 60, -10)])
  var path = straight(point(-90, 0), point(90, 0))
  (path[0].mark, path[1].mark) = (1000.0, 1110.0)
  path = shove(path, edit scenery, 0, 0.0, 35.0) else panic("stuck")
  expect path.map(node => node.mark) == [1000.0, 1025.0, 1085.0, 1110.0]
}
