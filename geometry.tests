// Whole-number trails that span no more than this along each axis have true ties.
const exact_span = 9_741

type ExactCell = Int where 0 <= it <= exact_span

// Compares a score with the squared distance times the weight, as whole numbers give it.
fn expect_exact(cells: [(Int, Int); 3], origin: F64) {
  (x, y) = (cells[2].0 - cells[0].0, cells[2].1 - cells[0].1)
  (dx, dy) = (cells[1].0 - cells[0].0, cells[1].1 - cells[0].1)
  (along, weight) = (x * dx + y * dy, max(dx * dx + dy * dy, 1))
  exact = if along <= 0 {
    (x * x + y * y) * weight
  } else if along >= weight {
    ((x - dx).pow(2) + (y - dy).pow(2)) * weight
  } else {
    (x * dy - y * dx).pow(2)
  }

  points = cells.map(cell => Point { x: origin + F64(cell.0), y: origin + F64(cell.1) })
  expect Segment.new(points[0], points[1]).score(points[2]).to_int() == exact
  expect exact <= 1 << 53
}

test "a score is exact on a small enough grid, wherever that is" (
  start: (ExactCell, ExactCell),
  end: (ExactCell, ExactCell),
  point: (ExactCell, ExactCell),
) {
  expect_exact([start, end, point], each(0.0, -1e12))
}

test "a score is exact at that grid's corners, where it's greatest" {
  edges = [0, 1, exact_span - 1, exact_span]
  corners = edges.flat_map(x => edges.map(y => (x, y)))
  for start in corners {
    for end in corners {
      for point in corners { expect_exact([start, end, point], 0.0) }
    }
  }
}
