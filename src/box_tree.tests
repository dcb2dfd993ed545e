import ./grid

data SmallPoint { x: i8, y: i8 }

fn SmallPoint.point(self) -> Point { Point { x: @x, y: @y } }

fn boxes(corners: [(SmallPoint, SmallPoint)]) -> List<Bounds> {
  corners.map(((a, b)) => Bounds.around(a.point(), b.point()))
}

test "the tree finds what a search of every item does, after some have moved" (
  corners: List<(SmallPoint, SmallPoint)>,
  moved: List<(SmallPoint, SmallPoint)>,
  first: u8,
  a: SmallPoint,
  b: SmallPoint,
  reach: u8,
) {
  var items = boxes(corners)
  var tree = BoxTree(items)
  start = Int(first) % (items.size + 1)
  run = boxes(moved.first_items(items.size - start))
  tree.replace(start, run)
  items[start..start + run.size].copy_from(run)

  var expected = List<Size>()
  for index, item in items {
    if item.is_near(a.point(), b.point(), reach / 16) { expected.push(index) }
  }

  expect tree.near(a.point(), b.point(), reach / 16).sorted() == expected
}

test "a box is near a slanting segment only if it's within reach along both axes" {
  (a, b) = (Point { x: 0, y: 0 }, Point { x: 100, y: 100 })
  box = Bounds.around(Point { x: 60, y: 40 }, Point { x: 70, y: 30 })
  expect box.is_near(a, b, 10) and box.is_near(b, a, 10) and not box.is_near(a, b, 9)
  expect box.is_near(a, a, 60) and not box.is_near(a, a, 59)
}

test "the largest box, segment and reach don't overflow" {
  (a, b) = (Point { x: -grid.extent, y: grid.extent }, Point { x: grid.extent, y: -grid.extent })
  expect Bounds.around(a, b).is_near(a, b, 1 << 30)
}
