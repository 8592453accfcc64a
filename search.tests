import ./tests/shapes { with_peaks }

test "the earlier of two equal peaks wins, whichever lanes and rows they're in" {
  for end in 2..=4 * lanes {
    for first in 1..end {
      for second in first..end {
        expect split_point(with_peaks(end + 1, [first, second]), 0, end, 1.0) == first
      }
    }
  }
}

test "a later peak wins if it's farther by the least that a float can be" {
  end = 4 * lanes
  for first in 1..end {
    for second in first + 1..end {
      var trail = with_peaks(end + 1, [first])
      trail[second].y = -F64(5.0).nextafter(6.0)
      expect split_point(trail, 0, end, 1.0) == second
    }
  }
}

test "the points outside a stretch aren't measured" {
  size = 4 * lanes
  for start in 1..size {
    for end in start + 1..size {
      expect split_point(with_peaks(size, [start - 1, end + 1]), start, end, 0.0) == start
    }
  }
}
