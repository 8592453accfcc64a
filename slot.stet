// Records which points of a section are kept, so that its stretches can be finished in any order.

part proofs/slot

import masks

// Each point has a slot, and is kept unless that holds `dropped`. A kept point's slot holds `kept`,
// or a link in one of short.stet's queues.
pub type Slot = u16

pub const dropped: Slot = 0xffff
pub const kept: Slot = 0xfffe

// The most slots that a section can have. Its offsets then fit in 16 bits, clear of those two.
pub const max_size = 1 << 15

// Slots are read this many at a time.
const word = 64

// For each byte, the positions of the bits that are set in it.
const set_bits: List<[u8; 8]> = List.filled_by(256, byte => {
  var positions = [u8(0); 8], count = 0
  for bit in 0..8 {
    if (byte >> bit) % 2 == 1 {
      positions[count] = u8(bit)
      count += 1
    }
  }

  positions
})

// Returns slots that drop every point of a section.
pub fn all_dropped(size: Size) -> List<Slot> {
  proved require size <= max_size
  claim size <= result.size <= max_size and result.size % word == 0
  claim every slot in result { slot == dropped }

  // Each thread caches freed blocks of each size, so a few sizes waste less memory than many.
  var slots = List<Slot>()
  slots.reserve_exact(1 << u64(size + word - 1).bit_width())
  slots.grow_to(size.round_up(word), dropped)
  slots
}

// Returns the offsets of the points that are kept, in order. They're written over the slots.
pub simd fn kept_offsets(take slots: List<Slot>) -> List<u16> {
  require slots.size <= max_size
  claim if slots.size % word == 0 { result == kept_before(slots, slots.size) }

  spec given = slots
  var count: Size = 0, first: Size = 0
  while first + word <= slots.size {
    invariant slots.size == given.size and count <= first <= given.size and first % word == 0
    invariant slots[..count] == kept_before(given, first)
    invariant every at in first..given.size { slots[at] == given[at] }

    bits = masks.bitmask_x64(bit => slots[first + bit] != dropped)
    for eighth in 0..8 {
      invariant slots.size == given.size and count <= first + eighth * 8
      invariant slots[..count] == kept_before(given, first + eighth * 8)

      byte = u8.wrap(bits >> (eighth * 8))
      positions = set_bits[byte]
      proof byte_lists_kept(given, first + eighth * 8, byte, 8)
      for at in 0..8 { slots[count + at] = u16(first + eighth * 8) + positions[at] }

      count += byte.count_ones()
    }

    first += word
  }

  slots.truncate(count)
  slots
}

// The offsets before `stop` whose points are kept, in order.
pub spec fn kept_before(slots: [Slot], stop: Int) -> [Int] {
  require 0 <= stop <= slots.size

  if stop == 0 { return [] }
  earlier = kept_before(slots, stop - 1)
  if slots[stop - 1] == dropped { earlier } else { earlier + [stop - 1] }
}
