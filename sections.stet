// Cuts a trail into sections at points that are kept, and slims the sections on several cores.

import parallel
import ./geometry { Point }
import ./outline { Outline }
import ./rounds
import ./sharing

// A section's stretches run from `start` to each of `ends` in turn. With no ends, it's a single
// stretch, of any length, that's known to be within the tolerance.
type Section { start: Size, ends: List<Size> = [] }

// The points that a section keeps, apart from its last, which starts the next section.
data Kept { start: Size, offsets: List<u16> }

// Returns `item(index)` for each point that's kept, in order.
pub fn slim<T>(trail: [Point], outline: Outline, tolerance: F64, item: fn(Size) -> T) -> List<T> {
  parts = parallel.map(cut(trail, outline, tolerance), section => {
    offsets = rounds.kept_offsets(trail, outline, section.start, section.ends, tolerance)
    Kept { start: section.start, offsets }
  })

  var items = List<T>()
  items.reserve_exact(parts.sum(part => part.offsets.size) + 1)
  for part in parts {
    for offset in part.offsets { items.push(item(part.start + offset)) }
  }

  items.push(item(trail.size - 1))
  items
}

// Splits just the stretches that it has to, to get a kept point near each multiple of a share.
fn cut(trail: [Point], outline: Outline, tolerance: F64) -> List<Section> {
  share = trail.size.ceil_div(sharing.count(trail.size))
  leeway = share / 8

  // The trail is cut up to `start`, and `ends` has the end of each stretch after it, with the
  // nearest on top.
  var sections = List<Section>(), section = Section { start: 0 }, scratch = List<F64>()
  var ends: List<Size> = [trail.size - 1], start: Size = 0
  while ends.last() is some(end) {
    goal = (section.start + leeway + 1).round_up(share)
    if end <= goal + leeway {
      section.ends.push(end)
    } else if start >= goal - leeway {
      sections.push(replace(edit section, Section { start }))
      continue
    } else {
      split = outline.split_point(trail, start, end, tolerance, edit scratch)
      if split > start {
        ends.push(split)
        continue
      }

      if section.start < start { sections.push(section) }
      sections.push(Section { start })
      section = Section { start: end }
    }

    start = end
    _ = ends.pop()
  }

  if section.start < start { sections.push(section) }
  sections
}
