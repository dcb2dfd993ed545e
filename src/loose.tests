import math { tau }
import random
import ./line { Line }
import ./route
import ./scenery { Drive, Polygon }
import ./shapes { anchor, block, heading, point, polygon, three_spans, vec }
import ./travel

fn Rig.pieces(self) -> [Piece; 2] {
  :parted(far) = @load else panic("it has parted")
  [@near, far]
}

fn Piece.corners(self) -> List<Int> { @path[1..@path.size - 1].map(node => node.site.id) }

test "both loose ends are where the rope parted, and each piece keeps the bends on its side" {
  (whole, scenery) = three_spans()
  (mark, place, near, far) = each(
    (400.0, vec(0.0, -600.0), 0, 2),
    (1300.0, vec(300.0, 10.0), 1, 1),
    (2900.0, vec(1000.0, -900.0), 2, 0),
  )

  pieces = split(whole, mark, scenery).pieces()
  expect pieces[0].bodies[1].position == place and pieces[1].bodies[0].position == place
  expect pieces[0].corners() == [0, 1].first_items(near)
  expect pieces[1].corners() == [0, 1].last_items(far)
  expect pieces[0].path.last()?.mark == mark and pieces[1].path[0].mark == mark
}

test "a stretched piece springs back, and comes off just the bends that it no longer reaches" {
  var (whole, scenery) = three_spans()
  for edit node in whole.path { node.mark /= 2.0 }
  pieces = split(whole, 1200.0, scenery).pieces()
  expect pieces[0].corners() == [0] and pieces[0].bodies[1].position == vec(200.0, 10.0)
  expect pieces[1].corners() == [] and pieces[1].bodies[0].position == vec(1000.0, -700.0)
}

test "each loose end sets off with the velocity of its own piece's body" {
  var (whole, scenery) = three_spans()
  (whole.bodies[0].velocity, whole.bodies[1].velocity) = (vec(1.0, 2.0), vec(3.0, 4.0))
  pieces = split(whole, 400.0, scenery).pieces()
  expect pieces[0].bodies[1].velocity == vec(1.0, 2.0)
    and pieces[1].bodies[0].velocity == vec(3.0, 4.0)
}

test "a piece with no room for its loose end keeps it inside the body" {
  (whole, scenery) = three_spans()
  pieces = split(whole, 0.0, scenery).pieces()
  expect pieces[0].path.size == 2 and pieces[0].bodies[1].position == vec(0.0, -1000.0)
}

test "a loose end that's a little behind is drawn along, and one that's snagged slips free" {
  (whole, scenery) = three_spans()
  var rig = split(whole, 400.0, scenery)
  (behind, place, speed) = each((20.0, -600.0, -400.0), (40.0, -640.0, 0.0))

  // The winch has taken in that much.
  rig.near.path[0].mark = behind
  trail(edit rig, scenery)
  expect rig.near.bodies[1].position == vec(0.0, place)
  expect rig.near.bodies[1].velocity == vec(0.0, speed)
}

test "wherever a rope on a tiled floor parts, and however it meets the floor, no piece jumps back" {
  var rng = random.new(each(0..40))
  width = [100, 500, 4000][rng.below(3)]
  scenery = Scenery(List.filled_by(4000 / width, i => block(width * i, -500, width * (i + 1), 0)))
  (left, right) = (-(1 << rng.below(10)), -(1 << rng.below(10)))
  stops = [point(-500, 500), point(4500, 500), point(5000, right)]
  path = route.lay(scenery, point(-1000, left), stops)
  bodies = [anchor(-1000.0, F64(left)), anchor(5000.0, F64(right))]
  mark = F64(rng.between(0, 6000))
  for piece in split(Piece(bodies, path, scenery, 0.0, 6000.0), mark, scenery).pieces() {
    expect total_slack(piece.spans(scenery)).abs() < 2.0 * tip_radius
  }
}

// A thorn whose tip is `gap` to one side of a place on a line, which has the given direction.
fn thorn(place: Vec, direction: Vec, side: F64, gap: F64) -> Polygon {
  corners = [(0.0, gap), (-15.0, 60.0), (15.0, 60.0)].map(((along, aside)) => {
    corner = place + direction * along + direction.perpendicular() * (aside * side)
    (corner.x.round().to_int_clamped(), corner.y.round().to_int_clamped())
  })

  polygon(corners)
}

test "whatever corners a rope is brushing, each piece lies along it as far as it reaches" {
  set_time_limit(120s)
  var rng = random.new(each(0..2000))
  turn = if rng.chance(0.3) { F64(rng.below(8)) / 8.0 } else { rng.float() }
  direction = heading(tau * turn)
  (start, end) = (vec(rng.float(), rng.float()), direction * 3000.0 + vec(rng.float(), rng.float()))

  // The thorns close in from both sides, until each is brushing the rope or just bending it.
  sides = List.filled_by(rng.between(1, 9), _ => if rng.chance(0.5) { 1.0 } else { -1.0 })
  places = sides.map(_ => 100.0 + F64(rng.below(28)) * 100.0)
  var scenery = Scenery(
    List.filled_by(
      sides.size,
      i => thorn(direction * places[i], direction, sides[i], 7.0 + 2.0 * rng.float()),
    )
  )

  bodies = [start, end].map(at => Body { ..anchor(at.x, at.y), radius: 10.0 })
  path = route.lay(scenery, grid.snap(start), [grid.snap(end)])
  whole = Piece([bodies[0], bodies[1]], path, scenery, 0.0, 3000.0)
  var rig = Rig { near: whole, load: :tied(Line { nodes: whole.path }) }
  for i, side in sides {
    scenery.drive(i, Drive { velocity: direction.perpendicular() * (-1000.0 * side) })
  }

  for _ in 0..8 { travel.run(edit scenery, edit rig) }

  // There's no room for a loose end between two thorns that face each other.
  var mark = 100.0 + 2800.0 * rng.float()
  if places.count(place => place.is_near(mark, 30.0)) > 1 { mark += 60.0 }
  halves = split(rig.near, mark, scenery).pieces()
  for tip in [halves[0].bodies[1], halves[1].bodies[0]] {
    expect (tip.position - direction * mark).length() < 2.0 * tip_radius
  }

  for piece in halves {
    expect total_slack(piece.spans(scenery)).abs() < 2.0 * tip_radius
  }
}
