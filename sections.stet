// Cuts a trail into sections at points that are kept, and slims the sections on several cores.

part proofs/sections

import parallel
import ./geometry { Point }
import ./outline { Outline }
import ./proofs/progress { Job }
import ./rounds
import ./sharing

// A smaller trail is done sooner than its outline and queues could be set up.
pub const min_size = 128

// A section's stretches run from `start` to each of `ends` in turn. With no ends, it's a single
// stretch, of any length, that's known to be within the tolerance.
type Section { start: Size, ends: List<Size> = [] }

// The points that a section keeps, apart from its last, which starts the next section.
pub data Part { start: Size, offsets: List<u16> }

// Returns the points that are kept, apart from the finish.
pub fn kept_parts(trail: [Point], outline: Outline, tolerance: F64) -> List<Part> {
  spec job = Outline.job(trail, tolerance)

  proved require outline.describes(trail), trail.size >= min_size
  claim job.is_route(joined(result) + [trail.size - 1], 0, trail.size - 1)
  claim terminates

  sections = cut(trail, outline, tolerance)

  // With `parallel.map`, an app that imports this would have to prove the pass for any section at
  // all, and so couldn't show that it never panics.
  var parts = sections.map(section => Part { start: section.start, offsets: [] })
  parallel.each_index(sections.size, at => {
    section = sections[at]
    parts[at].offsets = rounds.kept_offsets(trail, outline, section.start, section.ends, tolerance)
  })

  proof parts_make_a_route(job, parts, trail.size - 1)
  parts
}

// Returns how many points these parts keep.
pub fn joined_size(parts: [Part]) -> Size {
  proved require joined(parts).size <= 1 << 56

  var count: Size = 0
  for number, part in parts {
    proof part_is_in_place(parts, number)
    count += part.offsets.size
  }

  count
}

// Joins these parts into one list of the indices that they keep.
pub spec fn joined(parts: [Part]) -> [Int] {
  last = parts.last() else return []
  joined(parts[..parts.size - 1]) + last.offsets.map(offset => last.start + offset)
}

// Splits just the stretches that it has to, to get a kept point near each multiple of a share.
fn cut(trail: [Point], outline: Outline, tolerance: F64) -> List<Section> {
  spec job = Outline.job(trail, tolerance)

  proved require outline.describes(trail), trail.size >= min_size
  claim are_cut_up_to(job, result, trail.size - 1)

  // A section's offsets fit in 16 bits.
  claim every section in result { rounds.is_section(job, section.start, section.ends) }

  share = trail.size.ceil_div(sharing.count(trail.size))
  leeway = share / 8
  prove min_size <= share <= sharing.max_share

  // The trail is cut up to `start`, and `ends` has the end of each stretch after it, with the
  // nearest on top.
  var sections = List<Section>(), section = Section { start: 0 }, scratch = List<F64>()
  var ends: List<Size> = [trail.size - 1], start: Size = 0
  while ends.last() is some(end) {
    invariant job.is_left(start, ends) and are_cut_up_to(job, sections, section.start)

    // A section only takes a stretch that ends near its goal, which keeps its offsets in 16 bits.
    invariant rounds.is_section(job, section.start, section.ends)
    invariant (section.ends.last() else section.start) == start
    invariant section.start <= start and (section.ends.size == 0 or section.start < start)
    decreases (trail.size - start, start - section.start, ends.last() else 0)

    goal = (section.start + leeway + 1).round_up(share)
    if end <= goal + leeway {
      section.ends.push(end)
    } else if start >= goal - leeway {
      sections.push(replace(edit section, Section { start }))
      continue
    } else {
      split = outline.split_point(trail, start, end, tolerance, edit scratch)
      proof progress.search_makes_progress(job, start, end, split)
      if split > start {
        ends.push(split)
        continue
      }

      if section.start < start { sections.push(section) }
      sections.push(Section { start })
      section = Section { start: end }
    }

    start = end
    _ = ends.pop()
  }

  if section.start < start { sections.push(section) }
  sections
}
