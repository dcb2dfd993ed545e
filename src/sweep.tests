import random
import ./judge { Spot }
import ./scenery { Polygon, Pose }
import ./shapes { block, point, polygon, vec }

fn bends(path: [Node]) -> List<(Int, Int)> {
  path[1..path.size - 1].map(node => (Int(node.site.at.x), Int(node.site.at.y)))
}

fn drag(edit path: List<Node>, scenery: Scenery, stops: [(Int, Int)]) {
  for (x, y) in stops {
    path = follow(path, scenery, Shift {}, path[0].site.at, point(x, y)) else panic("it's stuck")
  }
}

fn shove(path: [Node], edit scenery: Scenery, solid: Size, x: F64, y: F64) -> List<Node>? {
  shift = try scenery.move(solid, Pose { origin: vec(x, y), angle: 0.0 })
  follow(path, scenery, shift, path[0].site.at, path[path.size - 1].site.at)
}

test "a rope catches on a ledge, and comes free only once it has swung clear" {
  scenery = Scenery([block(-100, -60, 0, -50)])
  var path = straight(point(-10, 0), point(50, -100))
  drag(edit path, scenery, [(11, -100)])
  expect bends(path) == []
  drag(edit path, scenery, [(-80, -100)])
  expect bends(path) == [(0, -50), (0, -60)]
  drag(edit path, scenery, [(9, -100)])
  expect bends(path) == [(0, -50)]
  drag(edit path, scenery, [(11, -100)])
  expect bends(path) == []
}

test "a rope winds around a post many times, and unwinds again" {
  scenery = Scenery([block(-10, -10, 10, 10)])
  var path = straight(point(-100, 50), point(50, 50))
  for _ in 0..20 {
    drag(edit path, scenery, [(50, -50), (-50, -50), (-50, 50), (50, 50)])
  }

  expect bends(path).size == 4 * 20
  for _ in 0..20 {
    drag(edit path, scenery, [(-50, 50), (-50, -50), (50, -50), (50, 50)])
  }

  expect bends(path) == []
}

test "a thin solid can't jump through the rope, however far it goes" {
  var scenery = Scenery([block(-1, -100, 1, -98)])
  path = shove(straight(point(-50, 0), point(50, 0)), edit scenery, 0, 0.0, 1e6) else panic("stuck")
  expect bends(path) == [(-1, 1_000_001), (1, 1_000_001)]
}

test "a lift that's flush with a ledge takes the rope from it, and hands it back" {
  var scenery = Scenery([block(-100, -100, 0, 0), block(0, -120, 100, -20)])
  var path = straight(point(-200, -50), point(-200, 50))
  drag(edit path, scenery, [(200, 50), (200, -50)])
  before = bends(path)
  expect before == [(-100, 0), (0, 0), (100, -20)]

  for y in -70..=-30 {
    path = shove(path, edit scenery, 1, 50.0, F64(y)) else panic("stuck")
  }

  expect bends(path) == [(-100, 0), (0, 20), (100, 20)]
  for y in reverse -70..-30 {
    path = shove(path, edit scenery, 1, 50.0, F64(y)) else panic("stuck")
  }

  expect bends(path) == before
}

test "there's no path if a door closes on the rope, or an end goes through a wall" {
  var scenery = Scenery([block(-100, -100, 100, 0), block(-10, 50, 10, 150)])
  path = straight(point(-200, 20), point(200, 20))
  expect follow(path, scenery, Shift {}, point(-200, 20), point(200, 90)) is not none
  expect follow(
    straight(point(0, 20), point(1, 20)),
    scenery,
    Shift {},
    point(0, 20),
    point(1, -200),
  ) is none
  expect shove(path, edit scenery, 1, 0.0, 49.0) is none
}

test "a new bend is marked by how far along its span it is" {
  var scenery = Scenery([block(-60, -20, 60, -10)])
  var path = straight(point(-90, 0), point(90, 0))
  (path[0].mark, path[1].mark) = (1000.0, 1110.0)
  path = shove(path, edit scenery, 0, 0.0, 35.0) else panic("stuck")
  expect path.map(node => node.mark) == [1000.0, 1025.0, 1085.0, 1110.0]
}

test "an end that clips a corner is refused, and doesn't hook it" {
  scenery = Scenery([block(0, 0, 10, 10)])
  path = straight(point(-20, -20), point(-1, 2))
  expect follow(path, scenery, Shift {}, point(-20, -20), point(2, -1)) is none
}

// A tiny board of squares and diamonds, on which nearly every move makes a tie. Each solid reaches
// two steps from its middle. The first `moving` solids can move, and the rest may touch and
// overlap.
type Board { scenery: Scenery, path: List<Node>, moving: Int }

fn Board.new(edit rng: random.Rng) -> Board {
  diamond = polygon([(0, -2), (2, 0), (0, 2), (-2, 0)])
  var polygons = List<Polygon>()
  for index in 0..9 {
    origin = if index < 3 {
      point(6 * index - 6, 10)
    } else {
      point(rng.between(-3, 3) * 2, rng.between(-3, 1) * 2)
    }

    polygons.push(Polygon {
      ..(if rng.chance(0.3) { diamond } else { block(-2, -2, 2, 2) }),
      origin,
    })
  }

  Board { scenery: Scenery(polygons), path: straight(point(-4, 6), point(4, 6)), moving: 3 }
}

fn spot_at(at: Point) -> Spot { Spot { x: at.x, y: at.y } }

fn Board.middle(self, solid: Size) -> Point {
  grid.nearest(@scenery.solids[solid].pose.origin) else panic("it's on the board")
}

fn Board.has_room(self, at: Point, room: Int, except: Int) -> Bool {
  at.steps_to(point(0, 0)) <= 12
    and List.filled_by(9, i => i).all(i => i == except or @middle(i).steps_to(at) > room)
}

// Moves an end or a solid by one step, unless it would touch a solid or an end on the way.
fn Board.jiggle(edit self, which: Int, dx: Int, dy: Int) {
  var ends = [@path[0].site.at, @path[@path.size - 1].site.at], shift = Shift {}
  from = if which < @moving { @middle(which) } else { ends[which - @moving] }
  to = point(from.x + dx, from.y + dy)
  stops = [point(to.x, from.y), to]
  if which < @moving {
    if not stops.all(at => @has_room(at, 4, which) and ends.all(end => end.steps_to(at) > 2)) {
      return
    }

    shift = @scenery.move(which, Pose { origin: to.place(), angle: 0.0 }) else panic("on the board")
  } else {
    if not stops.all(at => @has_room(at, 2, -1)) { return }
    ends[which - @moving] = to
  }

  @path = follow(@path, @scenery, shift, ends[0], ends[1]) else panic("a free move was refused")
}

fn Board.turns(self) -> List<F64> {
  path = @path.map(node => spot_at(node.site.at))
  List.filled_by(9, solid => judge.turns_around(path, spot_at(@middle(solid))))
}

test "among ties, the rope never enters a solid, slips past one or refuses a free move" {
  var rng = random.new(each(0..12))
  var board = Board(edit rng), most_bends = 0
  for _ in 0..2000 {
    (which, dx, dy) = (rng.below(5), rng.between(-1, 1), rng.between(-1, 1))
    for _ in 0..rng.below(12) {
      before = board.turns()
      board.jiggle(which, dx, dy)
      for solid, turns in board.turns() { expect (turns - before[solid]).abs() < 0.3 }
    }

    path = board.path.map(node => spot_at(node.site.at))
    for corners in board.scenery.corners.chunks(4) {
      expect not judge.passes_through(path, corners.map(corner => spot_at(corner.at)))
    }

    most_bends = max(most_bends, path.size - 2)
  }

  expect most_bends >= 8
}

// The proofs only cover the corners that could meet a span. This version gathers all of them, by
// taking the move to be longer than the board.
fn follow_plainly(
  path: [Node],
  scenery: Scenery,
  shift: Shift,
  start: Point,
  end: Point,
) -> List<Node>? {
  follow(path, scenery, Shift { ..shift, distance: 100_000 }, start, end)
}

// Small pegs of every slant, at any spacing, and some that overlap.
fn pegs(edit rng: random.Rng) -> Scenery {
  Scenery(List.filled_by(40, _ => Polygon {
    ..polygon([(-4, rng.between(-6, -3)), (rng.between(4, 7), -2), (rng.between(-3, 3), 6)]),
    origin: point(rng.between(-100, 100), rng.between(-100, 100)),
  }))
}

test "leaving out the corners that are too far away never changes the path" {
  set_time_limit(120s)
  var rng = random.new(each(0..8))
  var scenery = pegs(edit rng), path = straight(point(-60, 120), point(60, 120)), most_bends = 0
  for _ in 0..150 {
    (which, pace) = (rng.below(4), [1, 4, 30][rng.below(3)])
    (solid, dx, dy) = (rng.below(40), rng.between(-pace, pace), rng.between(-pace, pace))
    for _ in 0..10 {
      var ends = [path[0].site.at, path[path.size - 1].site.at], shift = Shift {}
      pose = scenery.solids[solid].pose
      if which < 2 {
        ends[which] =
          point((ends[which].x + dx).clamp(-120, 120), (ends[which].y + dy).clamp(-120, 120))
      } else {
        next = Pose { origin: pose.origin + point(dx, dy).place(), angle: pose.angle + 0.1 }
        shift = scenery.move(solid, next) else panic("it's in the world")
      }

      moved = follow(path, scenery, shift, ends[0], ends[1])
      expect moved == follow_plainly(path, scenery, shift, ends[0], ends[1])
      match moved {
        some(next) => path = next
        none => _ = scenery.move(solid, pose)
      }

      most_bends = max(most_bends, path.size - 2)
    }
  }

  expect most_bends >= 8
}
