import ./route
import ./shapes { anchor, point, polygon }

const cord = Cord { stiffness: 20_000.0, damping: 0.04, strength: 1000.0, toughness: 2000.0 }

// Three spans of 1000 mm each, which go up one side of a beam, across it and down the other.
fn over_beam() -> (Piece, Scenery) {
  scenery = Scenery([polygon([(0, 0), (1000, 0), (500, -100)])])
  path =
    route.lay(scenery, point(0, -1000), [point(-500, 500), point(1500, 500), point(1000, -1000)])
  (Piece([anchor(0.0, -1000.0), anchor(1000.0, -1000.0)], path, scenery, 0.0, 3000.0), scenery)
}

test "the rope parts in the span that's furthest over its strength, wherever that is" {
  (piece, scenery) = over_beam()
  (tensions, mark, x, y) = each(
    ([1300.0, 1200.0, 1100.0], 500, 0.0, -500.0),
    ([1100.0, 1300.0, 1200.0], 1500, 500.0, 0.0),
    ([1200.0, 1100.0, 1300.0], 2500, 1000.0, -500.0),
    ([1300.0, 1100.0, 1200.0], 500, 0.0, -500.0),
  )

  expect piece.rupture(tensions, Wear(3000), cord, scenery)
    == Rupture { mark, position: Vec { x, y }, tension: 1300.0, wear: 0.0 }
}

test "a worn spot parts before a tighter span only if it's further over what it can bear" {
  (piece, scenery) = over_beam()
  var wear = Wear(3000)
  wear.saw(2200.0, 2250.0, 0.01)
  expect piece.rupture([1100.0, 0.0, 700.0], wear, cord, scenery)
    == Rupture { mark: 2225, position: Vec { x: 1000.0, y: -225.0 }, tension: 700.0, wear: 0.5 }
  expect piece.rupture([1300.0, 0.0, 700.0], wear, cord, scenery)?.mark == 500
}

test "a span holds just what its own weakest spot can bear, however worn the others are" {
  (piece, scenery) = over_beam()
  var wear = Wear(3000)
  wear.saw(2200.0, 2250.0, 0.01)
  expect piece.rupture([1000.0, 1000.0, 500.0], wear, cord, scenery) is none
  expect piece.rupture([1000.0, 1000.0, 500.001], wear, cord, scenery)?.mark == 2225
}
