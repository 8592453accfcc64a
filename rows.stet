// Rows of numbers that are worked on together, one in each lane of a vector.

// How many points are measured together: one AVX-512 vector, or two of AVX2's.
pub const lanes = 8

pub type Row = [F64; lanes]

// This is one vector instruction. `max` takes more, to pass on a NaN.
pub inline fn higher(a: F64, b: F64) -> F64 {
  if a > b { a } else { b }
}

pub inline fn highest_in_every_lane(row: Row) -> Row {
  var halves = [0.0; lanes], quarters = [0.0; lanes], highest = [0.0; lanes]
  for lane in 0..lanes { halves[lane] = higher(row[lane], row[lane ^ 4]) }
  for lane in 0..lanes { quarters[lane] = higher(halves[lane], halves[lane ^ 2]) }
  for lane in 0..lanes { highest[lane] = higher(quarters[lane], quarters[lane ^ 1]) }
  highest
}

// Returns the highest number of the first row in the first lane, and so on.
pub inline fn highest_of_each(rows: [Row; lanes]) -> Row {
  claim if every row in rows {
    every x in row { not x.is_nan() }
  } {
    every at, row in rows {
      (every x in row { x <= result[at] }) and any x in row { identical(x, result[at]) }
    }
  }

  low = folded([folded([rows[0], rows[1]], 1), folded([rows[2], rows[3]], 1)], 2)
  high = folded([folded([rows[4], rows[5]], 1), folded([rows[6], rows[7]], 1)], 2)
  folded([low, high], 4)
}

// Halves each of two rows, by keeping the higher of each two lanes whose numbers differ only in
// `bit`. The first row's go in the lanes without that bit, and the second's in those with it.
inline fn folded(pair: [Row; 2], bit: Size) -> Row {
  var row = [0.0; lanes]
  for lane in 0..lanes {
    row[lane] = higher(pair[lane / bit % 2][lane & ~bit], pair[lane / bit % 2][lane | bit])
  }

  row
}
