// Why reading slots a byte at a time lists the points that are kept.

part of slot

// How many of the byte's lowest `count` bits are set.
fn set_below(byte: u8, count: Int) -> Int {
  require 0 <= count <= 8

  (u64(byte) & ((u64(1) << count) - 1)).count_ones()
}

// The build checks the whole table.
const set_bits_are_right = lists_set_bits(set_bits)

fn lists_set_bits(table: [[u8; 8]]) -> Bool {
  table.size == 256 and every byte in 0..256 {
    every bit in 0..8 {
      (byte >> bit) % 2 == 0 or table[byte].get(set_below(u8(byte), bit)) == u8(bit)
    }
  }
}

proof fn set_bit_is_listed(byte: u8, bit: Int) {
  require 0 <= bit < 8
  claim set_below(byte, bit + 1) == set_below(byte, bit) + Int(has_bit(byte, bit))
  claim 0 <= set_below(byte, bit) <= bit
  claim if has_bit(byte, bit) { set_bits[byte][set_below(byte, bit)] == bit }

  prove set_bits_are_right
}

proof fn byte_lists_kept(slots: [Slot], first: Int, byte: u8, bits: Int) {
  spec earlier = kept_before(slots, first)
  spec now = kept_before(slots, first + bits)

  require 0 <= first <= slots.size - 8, 0 <= bits <= 8
  require every bit in 0..8 { has_bit(byte, bit) == (slots[first + bit] != dropped) }

  claim 0 <= set_below(byte, bits) <= bits
  claim now.size == earlier.size + set_below(byte, bits)
  claim every at in 0..now.size {
    now[at]
      == if at < earlier.size { earlier[at] } else { first + set_bits[byte][at - earlier.size] }
  }

  if bits > 0 {
    byte_lists_kept(slots, first, byte, bits - 1)
    set_bit_is_listed(byte, bits - 1)
  }
}
