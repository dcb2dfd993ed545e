import ./shapes { three_spans }

fn marks_in(nodes: [Node]) -> List<F64> { nodes.map(node => node.mark) }

test "rope only slides over a bend as far as some span needs it to" {
  var nodes = three_spans().0.path
  (needs, marks) = each(
    ([900.0, 900.0, 900.0], [0.0, 1000.0, 2000.0, 3000.0]),
    ([1200.0, 500.0, 500.0], [0.0, 1200.0, 2000.0, 3000.0]),
    ([1200.0, 900.0, 500.0], [0.0, 1200.0, 2100.0, 3000.0]),
    ([500.0, 1200.0, 500.0], [0.0, 1000.0, 2200.0, 3000.0]),
    ([500.0, 900.0, 1200.0], [0.0, 900.0, 1800.0, 3000.0]),
    ([-50.0, -50.0, 3500.0], [0.0, 0.0, 0.0, 3000.0]),
  )

  share(edit nodes, needs)
  expect marks_in(nodes) == marks
}

test "bends get their marks back on either side of one that's new, which takes its share between" {
  var (piece, scenery) = three_spans()
  (missing, marks, restored) = each(
    (1, [0.0, 900.0, 3000.0], [0.0, 450.0, 900.0, 3000.0]),
    (2, [0.0, 1100.0, 3000.0], [0.0, 1100.0, 2050.0, 3000.0]),
  )

  var earlier = copy piece.path
  _ = earlier.remove(missing)
  for i, edit node in earlier { node.mark = marks[i] }
  take_marks(edit piece.path, earlier, piece.bodies, scenery)
  expect marks_in(piece.path) == restored
}
