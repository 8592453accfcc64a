// Records which points of a section are kept, so that its stretches can be finished in any order.

import masks

// A point is kept unless its mark is `dropped`. short.stet stores its queues in the other values.
pub type Mark = u16

pub const dropped: Mark = 0xffff
pub const kept: Mark = 0xfffe

// Marks are read this many at a time.
const word = 64

// For each byte, the positions of the bits that are set in it.
const set_bits: List<[u8; 8]> = List.filled_by(256, byte => {
  var positions = [u8(0); 8], count = 0
  for bit in 0..8 {
    if (byte >> bit) % 2 == 1 {
      positions[count] = u8(bit)
      count += 1
    }
  }

  positions
})

// Returns marks that drop every point of a section.
pub fn all_dropped(size: Size) -> List<Mark> {
  // Each thread caches freed blocks of each size, so a few sizes waste less memory than many.
  var marks = List<Mark>()
  marks.reserve_exact(1 << u64(size + word - 1).bit_width())
  marks.grow_to(size.round_up(word), dropped)
  marks
}

// Returns the offsets of the points that are kept, in order. They're written over the marks.
pub simd fn kept_offsets(take marks: List<Mark>) -> List<u16> {
  require marks.size <= 1 << 15

  var count: Size = 0, first: Size = 0
  while first + word <= marks.size {
    bits = masks.bitmask_x64(bit => marks[first + bit] != dropped)
    for eighth in 0..8 {
      byte = u8.wrap(bits >> (eighth * 8))
      positions = set_bits[byte]
      for slot in 0..8 {
        marks[count + slot] = u16(first + eighth * 8) + positions[slot]
      }

      count += byte.count_ones()
    }

    first += word
  }

  marks.truncate(count)
  marks
}
