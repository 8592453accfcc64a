// Records which points of a section are kept, so that its stretches can be finished in any order.

part proofs/marks

import masks

// A point is kept unless its mark is `dropped`. short.stet stores its queues in the other values.
pub type Mark = u16

pub const dropped: Mark = 0xffff
pub const kept: Mark = 0xfffe

// The most marks that a section can have. Its offsets then fit in 16 bits, clear of those two.
pub const max_size = 1 << 15

// Marks are read this many at a time.
const word = 64

// For each byte, the positions of the bits that are set in it.
const set_bits: List<[u8; 8]> = List.filled_by(256, byte => {
  var positions = [u8(0); 8], count = 0
  for bit in 0..8 {
    if (byte >> bit) % 2 == 1 {
      positions[count] = u8(bit)
      count += 1
    }
  }

  positions
})

// Returns marks that drop every point of a section.
pub fn all_dropped(size: Size) -> List<Mark> {
  proved require size <= max_size
  claim size <= result.size <= max_size and result.size % word == 0
  claim every mark in result { mark == dropped }

  // Each thread caches freed blocks of each size, so a few sizes waste less memory than many.
  var marks = List<Mark>()
  marks.reserve_exact(1 << u64(size + word - 1).bit_width())
  marks.grow_to(size.round_up(word), dropped)
  marks
}

// Returns the offsets of the points that are kept, in order. They're written over the marks.
pub simd fn kept_offsets(take marks: List<Mark>) -> List<u16> {
  require marks.size <= max_size
  claim if marks.size % word == 0 { result == kept_before(marks, marks.size) }

  spec given = marks
  var count: Size = 0, first: Size = 0
  while first + word <= marks.size {
    invariant marks.size == given.size and count <= first <= given.size and first % word == 0
    invariant marks[..count] == kept_before(given, first)
    invariant every at in first..given.size { marks[at] == given[at] }

    bits = masks.bitmask_x64(bit => marks[first + bit] != dropped)
    for eighth in 0..8 {
      invariant marks.size == given.size and count <= first + eighth * 8
      invariant marks[..count] == kept_before(given, first + eighth * 8)

      byte = u8.wrap(bits >> (eighth * 8))
      positions = set_bits[byte]
      proof byte_lists_kept(given, first + eighth * 8, byte, 8)
      for slot in 0..8 {
        marks[count + slot] = u16(first + eighth * 8) + positions[slot]
      }

      count += byte.count_ones()
    }

    first += word
  }

  marks.truncate(count)
  marks
}

// The offsets before `stop` whose points are kept, in order.
pub spec fn kept_before(marks: [Mark], stop: Int) -> [Int] {
  require 0 <= stop <= marks.size

  if stop == 0 { return [] }
  earlier = kept_before(marks, stop - 1)
  if marks[stop - 1] == dropped { earlier } else { earlier + [stop - 1] }
}
