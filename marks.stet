// Records which points of a trail are kept, so that stretches can be finished in any order.

import masks

// A point is kept unless its mark is `dropped`. short.stet stores its queues in the other values.
pub type Mark = u16

pub const dropped: Mark = 0xffff
pub const kept: Mark = 0xfffe

// Marks are read this many at a time.
const word = 64

// Returns marks that drop every point of a trail.
pub fn all_dropped(size: Size) -> List<Mark> { List.filled(size.round_up(word), dropped) }

// Returns `item(index)` for each point that's kept, in order.
pub simd fn collect<T>(marks: [Mark], item: fn(Size) -> T) -> List<T> {
  var count = 0
  for first in 0..marks.size by word { count += kept_bits(marks, first).count_ones() }

  var items = List<T>()
  items.reserve_exact(count)
  for first in 0..marks.size by word {
    var bits = kept_bits(marks, first)
    while bits != 0 {
      items.push(item(first + masks.first_set_bit(bits)))
      bits = masks.clear_first_set_bit(bits)
    }
  }

  items
}

inline fn kept_bits(marks: [Mark], first: Size) -> u64 {
  require first + word <= marks.size

  masks.bitmask_x64(bit => marks[first + bit] != dropped)
}
