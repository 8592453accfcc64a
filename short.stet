// Finishes the short stretches of a section of a trail.
//
// At a tolerance near the receiver's noise, most stretches have only a few points. Searching those
// one after another leaves most lanes empty, and each search has to wait for the last one's answer.
// So they're queued by span, which is how many steps they cover, and searched several at a time.
// A split only makes shorter stretches, so one pass from the longest span down finishes them all.

import hint
import ./batch
import ./geometry { Point }
import ./marks { Mark }
import ./rows { lanes }
import ./search

// The longest span that's queued.
pub const max_span = 128

type Span = Int where 0 <= it <= max_span

// The most steps in a section. Its indices have to fit in a mark.
pub const max_section = 16_384

// Longer stretches fill a row well enough by themselves.
const max_batched_span = 33

// For each span, a linked list of the stretches that wait to be searched. A stretch is known by its
// start, whose mark is the link, so queuing a stretch also keeps that point. `marks.kept` ends a
// list. Spans 0 and 1 have nothing to search, and their lists are never read.
pub type Queues { firsts: [Mark; max_span + 1] }

pub fn Queues.new() -> Queues { Queues { firsts: [marks.kept; max_span + 1] } }

pub inline fn Queues.add(edit self, edit links: [Mark], start: Int, span: Int) {
  links[start] = @firsts[span]
  @firsts[span] = Mark(start)
}

// Marks the points that are kept in the queued stretches. `links` leaves out the section's last
// point, which starts the next section.
pub simd fn Queues.finish(edit self, section: [Point], edit links: [Mark], tolerance: F64) {
  require section.size == links.size + 1, links.size <= max_section

  for span in reverse 2..=min(max_span, links.size) {
    if @firsts[span] == marks.kept { continue }
    if span <= max_batched_span { @split_batches(section, edit links, span, tolerance) }

    var next = Int(replace(edit @firsts[span], marks.kept))
    while next + span < section.size {
      start = next
      next = links[start]
      split = search.split_point(section, start, start + span, tolerance) else start
      @add_halves(edit links, start, span, split - start)
    }
  }
}

// Searches full batches from the front of a queue, and leaves the few stretches that are over.
simd fn Queues.split_batches(
  edit self,
  section: [Point],
  edit links: [Mark],
  span: Span,
  tolerance: F64,
) {
  require section.size == links.size + 1, links.size <= max_section, span >= 2

  hint.no_inline()

  last_start = links.size - span
  var next = Int(@firsts[span])
  loop {
    var starts = [0; lanes]
    @firsts[span] = Mark(next)
    for lane in 0..lanes {
      if next > last_start { return }
      starts[lane] = next
      next = links[next]
    }

    offsets = batch.split_offsets(section, starts, span, tolerance)
    if span == 2 {
      for lane in 0..lanes { links[starts[lane] + offsets[lane]] = marks.kept }
    } else {
      for lane in 0..lanes { @add_halves(edit links, starts[lane], span, offsets[lane]) }
    }
  }
}

// An offset of 0 means that the stretch isn't split. Its halves then go in the list for span 0,
// which is quicker than a branch that can't be predicted.
inline fn Queues.add_halves(edit self, edit links: [Mark], start: Int, span: Int, offset: Int) {
  @add(edit links, start, offset)
  @add(edit links, start + offset, (span - offset) * Int(offset != 0))
}
