// Decides how the work on one trail is shared between cores. No answer depends on it.

// A shorter trail is done before other cores could help.
const min_shared = 2_048

// A section can be a quarter longer than its share, and its offsets still fit in 16 bits, as
// `cut` in sections.stet proves.
pub const max_share = 16_384

// Returns how many shares a trail of this size is cut into. A multiple of four keeps two or four
// cores evenly busy. More shares would be shorter, and fill their lanes less well.
pub fn count(size: Size) -> Size {
  claim result > 0 and size <= result * max_share
  claim result == 1 or result * 128 <= size

  if size < min_shared { 1 } else { size.ceil_div(max_share).round_up(4) }
}
