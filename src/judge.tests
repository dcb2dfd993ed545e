// Judges a rope's path by plain geometry. It shares no code with the library, and has no nudges.

import math { pi }

pub data Spot { x: Int, y: Int }

fn cross(a: Spot, b: Spot, c: Spot) -> Int { (b.x - a.x) * (c.y - a.y) - (b.y - a.y) * (c.x - a.x) }

fn is_on(a: Spot, b: Spot, c: Spot) -> Bool {
  cross(a, b, c) == 0 and (c.x - a.x) * (c.x - b.x) + (c.y - a.y) * (c.y - b.y) <= 0
}

fn is_strictly_inside(outline: [Spot], spot: Spot) -> Bool {
  var is_inside = false
  for i, a in outline {
    b = outline[(i + 1) % outline.size]
    if is_on(a, b, spot) { return false }
    if (a.y > spot.y) != (b.y > spot.y) and (cross(a, b, spot) > 0) == (b.y > a.y) {
      is_inside = not is_inside
    }
  }

  is_inside
}

// Tests whether any part of a path is strictly inside a polygon.
pub fn passes_through(path: [Spot], outline: [Spot]) -> Bool {
  doubled = outline.map(spot => Spot { x: 2 * spot.x, y: 2 * spot.y })
  for i in 1..path.size {
    (a, b) = (path[i - 1], path[i])
    for j, c in outline {
      d = outline[(j + 1) % outline.size]
      if cross(a, b, c).sign() * cross(a, b, d).sign() < 0
          and cross(c, d, a).sign() * cross(c, d, b).sign() < 0 {
        return true
      }
    }

    // It crosses no edge, so between the corners that it touches it's all inside or all outside.
    stops = (outline.filter(corner => is_on(a, b, corner)) + [a, b]).sorted_by(s => (s.x, s.y))
    for k in 1..stops.size {
      middle = Spot { x: stops[k - 1].x + stops[k].x, y: stops[k - 1].y + stops[k].y }
      if is_strictly_inside(doubled, middle) { return true }
    }
  }

  false
}

// Returns how far a spot is from the nearest side of a polygon.
pub fn distance_to(outline: [Spot], spot: Spot) -> F64 {
  var least = F64.infinity()
  for i, a in outline {
    b = outline[(i + 1) % outline.size]
    least = min(least, distance(a, spot))
    if dot(a, b, spot) > 0 and dot(b, a, spot) > 0 {
      least = min(least, F64(cross(a, b, spot).abs()) / distance(a, b))
    }
  }

  least
}

fn dot(a: Spot, b: Spot, c: Spot) -> Int { (b.x - a.x) * (c.x - a.x) + (b.y - a.y) * (c.y - a.y) }

fn distance(a: Spot, b: Spot) -> F64 { F64(dot(a, b, b)).sqrt() }

// Returns how many turns a path makes around a spot. If the spot is inside a solid, this changes
// smoothly as things move, but jumps by a whole turn if the rope gets to the solid's other side.
pub fn turns_around(path: [Spot], spot: Spot) -> F64 {
  var angle = 0.0
  for i in 1..path.size {
    (a, b) = (path[i - 1], path[i])
    angle += F64(cross(spot, a, b)).atan2(F64(dot(spot, a, b)))
  }

  angle / (2.0 * pi)
}

fn spots(pairs: [(Int, Int)]) -> List<Spot> { pairs.map(((x, y)) => Spot { x, y }) }

test "the judge tells touching from passing through, and one side from the other" {
  square = spots([(0, 0), (4, 0), (4, 4), (0, 4)])
  expect passes_through(spots([(-1, 2), (5, 2)]), square)
  expect passes_through(spots([(-1, -1), (9, 9)]), square)
  expect passes_through(spots([(1, 1), (2, 1)]), square)
  expect not passes_through(spots([(-1, 4), (4, 4), (4, -3), (-4, 3)]), square)

  expect spots([(2, 9), (7, 8), (1, 2)]).map(spot => distance_to(square, spot)) == [5.0, 5.0, 1.0]

  over = turns_around(spots([(-5, 2), (2, 9), (9, 2)]), Spot { x: 2, y: 2 })
  under = turns_around(spots([(-5, 2), (2, -5), (9, 2)]), Spot { x: 2, y: 2 })
  expect (under - over).is_near(1.0, 1e-9)
}
