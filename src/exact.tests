import random
import ./grid { Point }
import ./route
import ./scenery { Pose }
import ./shapes { anchor, laps, point, polygon, rim, vec }
import ./span { total_length }

// Lays a rope between two anchors.
fn laid(scenery: Scenery, from: Point, stops: [Point]) -> Piece {
  to = stops[stops.size - 1]
  bodies = [anchor(F64(from.x), F64(from.y)), anchor(F64(to.x), F64(to.y))]
  Piece(bodies, route.lay(scenery, from, stops), scenery, 0.0, 10_000.0)
}

fn turn(edit scenery: Scenery, solid: Size, origin: Vec, angle: F64) {
  expect scenery.move(solid, Pose { origin, angle }) is not none
}

// The length of the tightest rope over some places, by wrapping them like a gift.
fn length_over(places: [Vec], from: Vec, to: Vec) -> F64 {
  var here = from, length = 0.0
  while here != to {
    var next = to
    for place in places.filter(place => place.x > here.x) {
      if (next - here).cross(place - here) > 0.0 { next = place }
    }

    (here, length) = (next, length + (next - here).length())
  }

  length
}

test "a line is as long as the tightest rope over the exact corners, however they're turned" {
  var rng = random.new(each(0..60))
  count = rng.between(1, 3)
  var scenery = Scenery(List.filled_by(count, _ => polygon(rim(300.0, rng.between(3, 500)))))
  for solid in 0..count {
    turn(edit scenery, solid, vec(rng.float(), rng.float()), rng.float())
  }

  whole = laid(scenery, point(-900, -700), [point(-900, 900), point(900, 900), point(900, -700)])
  line = line_of(whole, whole.path, scenery)
  places = scenery.corners.map(corner => corner.place)
  expect total_length(line.spans(whole.bodies, scenery))
    .is_near(length_over(places, vec(-900.0, -700.0), vec(900.0, -700.0)), 1e-6)
  expect line.nodes.map(node => node.mark).is_sorted()
}

test "a line keeps every lap around a wheel, and each keeps its own marks as the wheel turns" {
  var scenery = Scenery([polygon(rim(100.0, 128))])
  stops = laps() + [point(900, -700)]
  turn(edit scenery, 0, Vec.zero(), 0.3)
  first = laid(scenery, point(-900, -700), stops)
  before = line_of(first, first.path, scenery).nodes

  turn(edit scenery, 0, Vec.zero(), 0.5)
  after = line_of(laid(scenery, point(-900, -700), stops), before, scenery).nodes
  corner = before[before.size / 2].site.id
  marks = [before, after].map(line => line.filter(node => node.site.id == corner).map(n => n.mark))
  expect marks[0].size == 3 and marks[1] == marks[0]
}
