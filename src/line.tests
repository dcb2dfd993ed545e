import ./piece { Piece }
import ./route
import ./scenery { Polygon, Vertex }
import ./shapes { anchor, nylon, point, three_spans }

const twine = Cord { ..nylon, strength: 1000.0 }

fn rupture_of(piece: Piece, tensions: [F64], wear: Wear, scenery: Scenery) -> Rupture? {
  Line { nodes: piece.path, tensions }.rupture(wear, twine, piece.bodies, scenery)
}

test "the rope parts in the span that's furthest over its strength, wherever that is" {
  (piece, scenery) = three_spans()
  (tensions, mark, x, y) = each(
    ([1300.0, 1200.0, 1100.0], 500, 0.0, -500.0),
    ([1100.0, 1300.0, 1200.0], 1500, 500.0, 0.0),
    ([1200.0, 1100.0, 1300.0], 2500, 1000.0, -500.0),
    ([1300.0, 1100.0, 1200.0], 500, 0.0, -500.0),
  )

  expect rupture_of(piece, tensions, Wear(3000), scenery)
    == Rupture { mark, position: Vec { x, y }, tension: 1300.0, wear: 0.0 }
}

test "a worn spot parts before a tighter span only if it's further over what it can bear" {
  (piece, scenery) = three_spans()
  var wear = Wear(3000)
  wear.saw(2200.0, 2250.0, 0.01)
  expect rupture_of(piece, [1100.0, 0.0, 700.0], wear, scenery)
    == Rupture { mark: 2225, position: Vec { x: 1000.0, y: -225.0 }, tension: 700.0, wear: 0.5 }
  expect rupture_of(piece, [1300.0, 0.0, 700.0], wear, scenery)?.mark == 500
}

test "a span holds just what its own weakest spot can bear, however worn the others are" {
  (piece, scenery) = three_spans()
  var wear = Wear(3000)
  wear.saw(2200.0, 2250.0, 0.01)
  expect rupture_of(piece, [1000.0, 1000.0, 500.0], wear, scenery) is none
  expect rupture_of(piece, [1000.0, 1000.0, 500.001], wear, scenery)?.mark == 2225
}

test "a spot at the very end of a span counts, and the parting is at the next whole millimeter" {
  var (piece, scenery) = three_spans()
  piece.path[1].mark = 1010.25
  var wear = Wear(3000)
  wear.saw(1000.0, 1050.0, 0.01)
  rupture = rupture_of(piece, [600.0, 0.0, 0.0], wear, scenery) else panic("it should part")
  expect rupture.mark == 1011 and rupture.position == Vec { x: 0.0, y: 0.0 }
}

test "rope that the winch feeds in is the first span's, and eases it" {
  (piece, scenery) = three_spans()
  still = Response { gain: 0.0, mobility: 0.0 }
  var strain =
    Line { nodes: piece.path }.strain(piece.spans(scenery), [still, still], twine, scenery)
  strain.feed(-30.0)
  tensions = strain.tensions()
  expect strain.spans[0].rope == 970.0 and tensions[0] > 0.0
  expect strain.needs(tensions).sum().is_near(2970.0, 1e-6)
}

test "a bend is pressed by the pull of its own two spans, and only the rope that slid is worn" {
  // Each corner turns the rope by the angle whose cosine is 0.6.
  vertices = [(0, 0, 1.0), (1000, 0, 2.0), (500, -100, 9.0)]
  beam = Polygon { vertices: vertices.map(((x, y, sharpness)) => Vertex { x, y, sharpness }) }
  scenery = Scenery([beam])
  path =
    route.lay(scenery, point(-600, -800), [point(-500, 500), point(1500, 500), point(1600, -800)])
  piece = Piece([anchor(-600.0, -800.0), anchor(1600.0, -800.0)], path, scenery, 0.0, 3000.0)

  var line = Line { nodes: piece.path, tensions: [500.0, 300.0, 180.0] }
  (line.nodes[1].mark, line.nodes[2].mark) = (1010.0, 1980.0)
  var wear = Wear(3000)
  line.saw(edit wear, piece.path, line.spans(piece.bodies, scenery), twine, scenery)

  // By the law of cosines, the pressures are 400 and 240 newtons.
  spots = wear.worn_spots()
  expect spots.map(spot => spot.mark) == [1000, 1950]
  expect spots[0].wear.is_near(1.0 * 400.0 * 0.01 / 2000.0, 1e-12)
  expect spots[1].wear.is_near(2.0 * 240.0 * 0.02 / 2000.0, 1e-12)
}

test "a span of the path has the tension that the line has halfway along it" {
  nodes = List.filled_by(5, id => Node {
    site: grid.Site { id, at: point(0, 0) },
    side: :left,
    mark: 100.0 * F64(id),
  })

  line = Line { nodes: [nodes[0], nodes[1], nodes[3], nodes[4]], tensions: [1.0, 2.0, 3.0] }
  expect line.tensions_along([nodes[0], nodes[1], nodes[2], nodes[4]]) == [1.0, 2.0, 3.0]
  expect line.tensions_along([nodes[0], nodes[3], nodes[4]]) == [2.0, 3.0]
  expect Line { nodes: line.nodes }.tensions_along(nodes) is none
}
