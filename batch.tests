import ./tests/shapes { with_peaks }

test "the earlier of two equal peaks wins, and only in its own stretch" {
  span = each(2..=9)
  starts = [0, span, 2 * span, 3 * span, 4 * span, 5 * span, 6 * span, 7 * span]
  for lane, start in starts {
    for first in 1..span {
      for second in first..span {
        trail = with_peaks(lanes * span + 1, [start + first, start + second])
        var expected = [0; lanes]
        expected[lane] = first
        expect split_offsets(trail, starts, span, 0.0) == expected
        expect split_offsets(trail, starts, span, 5.0) == [0; lanes]
      }
    }
  }
}

test "a later peak wins if it's farther by the least that a float can be" {
  span = 8
  for first in 1..span {
    for second in first + 1..span {
      var trail = with_peaks(span + 1, [first])
      trail[second].y = -F64(5.0).nextafter(6.0)
      expect split_offsets(trail, [0; lanes], span, 1.0) == [second; lanes]
    }
  }
}
