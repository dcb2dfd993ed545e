// Places bodies around one rock that's cut up and listed in many ways, through the library's
// exports.

import random
import /rope { BadPlace, End, Rope, Setup }
import /src/body { Body }
import /src/grid { Point, Vec }
import /src/scenery { Polygon }
import /src/shapes { backward, nylon, piton, point, polygon }
import ./scenes { with_least_rope }

// Everything is laid out on a lattice, so that corners are often in line. Its rows may slant.
data Lattice { across: (Int, Int), up: (Int, Int) }

// A step along either is a fifth of a tile.
const lattices = [
  Lattice { across: (100, 0), up: (0, 100) },
  Lattice { across: (-100, 0), up: (0, 100) },
  Lattice { across: (0, 100), up: (100, 0) },
  Lattice { across: (80, 60), up: (-60, 80) },
  Lattice { across: (100, 0), up: (37, -91) },
]

fn Lattice.at(self, x: Int, y: Int) -> Point {
  point(x * @across.0 + y * @up.0, x * @across.1 + y * @up.1)
}

fn Lattice.piton(self, x: Int, y: Int) -> Body {
  place = @at(x, y).place()
  piton(place.x, place.y)
}

fn Lattice.outline(self, tile_corners: [(Int, Int)]) -> Polygon {
  points = tile_corners.map(((x, y)) => @at(5 * x, 5 * y))
  polygon(points.map(at => (Int(at.x), Int(at.y))))
}

fn Lattice.block(self, left: Int, bottom: Int, right: Int, top: Int) -> Polygon {
  @outline([(left, bottom), (right, bottom), (right, top), (left, top)])
}

// A ragged cliff is a stack of rows of tiles. This is where each row starts and ends.
data Row { left: Int, right: Int }

fn in_one_piece(rows: [Row], lattice: Lattice) -> Polygon {
  var corners = List<(Int, Int)>()
  for y, row in rows {
    if corners.last() == (row.right, y) { _ = corners.pop() } else { corners.push((row.right, y)) }
    corners.push((row.right, y + 1))
  }

  for y, row in reverse rows {
    start = (row.left, y + 1)
    if corners.last() == start { _ = corners.pop() } else { corners.push(start) }
    corners.push((row.left, y))
  }

  lattice.outline(corners)
}

// The parts may be tiles or longer blocks, and may overlap or be halved into triangles.
fn in_parts(rows: [Row], lattice: Lattice, edit rng: random.Rng) -> List<Polygon> {
  var parts = List<Polygon>()
  longest = rng.between(1, 5)
  for y, row in rows {
    var left = row.left
    while left < row.right {
      right = min(left + rng.between(1, longest), row.right)
      start = if left > row.left and rng.chance(0.2) { left - 1 } else { left }
      if rng.chance(0.2) {
        parts.push(lattice.outline([(start, y), (right, y), (right, y + 1)]))
        parts.push(lattice.outline([(start, y), (right, y + 1), (start, y + 1)]))
      } else {
        parts.push(lattice.block(start, y, right, y + 1))
      }

      left = right
    }
  }

  parts
}

fn listed_anyhow(solids: [Polygon], edit rng: random.Rng) -> List<Polygon> {
  var listed = solids.map(solid => {
    first = rng.below(solid.vertices.size)
    turned = Polygon { ..solid, vertices: solid.vertices[first..] + solid.vertices[..first] }
    if rng.chance(0.5) { backward(turned) } else { turned }
  })

  rng.shuffle(edit listed)
  listed
}

// The ends of the rope, and the places between them where it really turns.
fn Rope.turns(self, end: End) -> List<Point> {
  var turns = List<Point>()
  for node in @path(end) {
    while turns is [.., a, b] and (b == node.at or grid.area(a, b, node.at) == 0) {
      _ = turns.pop()
    }

    turns.push(node.at)
  }

  turns
}

fn Rope.refusal(edit self, end: End, at: Point) -> BadPlace? {
  @place(end, at.place(), Vec.zero()) catch refusal { return refusal }
  none
}

test "a placing has the same answer, path and lengths however the rock is cut up and listed" {
  set_time_limit(120s)
  var rng = random.new(each(0..150))
  lattice = lattices[rng.below(lattices.size)]
  rows = List.filled_by(rng.between(1, 6), _ => Row {
    left: -rng.between(2, 4),
    right: rng.between(0, 2),
  })

  // The rope goes over the cliff and down its face. A boulder stands apart from it.
  boulder = lattice.block(4, rng.between(-2, 1), 5, rng.between(2, 4))
  top = 5 * rows.size + rng.between(1, 5)
  var setup = with_least_rope(Setup {
    scenery: [in_one_piece(rows, lattice), boulder],
    gravity: Vec.zero(),
    cord: nylon,
    length: 30_000,
    paid_out: 0,
    winch: lattice.piton(rng.between(-20, 0), top),
    load: lattice.piton(5 * rng.between(-4, 2), -5 * rng.between(1, 4)),
    route: [lattice.at(13, top), lattice.at(13, -3)],
  })

  var whole = Rope(setup)
  setup.scenery = listed_anyhow(in_parts(rows, lattice, edit rng) + [boulder], edit rng)
  var cut_up = Rope(setup)
  if rng.chance(0.2) {
    mark = 30_000 - rng.between(1, setup.paid_out - 1)
    whole.cut(mark)
    cut_up.cut(mark)
  }

  for _ in 0..12 {
    end = End.all[rng.below(2)]
    stride = if rng.chance(0.5) { 5 } else { 1 }
    at = lattice.at(
      rng.between(-30, 35) / stride * stride,
      rng.between(-15, top + 10) / stride * stride,
    )

    expect cut_up.refusal(end, at) == whole.refusal(end, at)
    expect cut_up.turns(end) == whole.turns(end) and cut_up.lengths() == whole.lengths()
  }
}
