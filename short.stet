// Finishes the short stretches of a section of a trail.
//
// At a tolerance near the receiver's noise, most stretches have only a few points. Searching those
// one after another leaves most lanes empty, and each search has to wait for the last one's answer.
// So they're queued by span, which is how many steps they cover, and searched several at a time.
// A split only makes shorter stretches, so one pass from the longest span down finishes them all.

import ./batch
import ./geometry { Point }
import ./marks { Mark }
import ./rows { lanes }

// Longer stretches fill a row well enough by themselves.
pub const max_span = 24

type Span = Int where 2 <= it <= max_span

// For each span, a linked list of the stretches that wait to be searched. A stretch is known by its
// start, whose mark is the link, so queuing a stretch also keeps that point. `marks.kept` ends a
// list. Spans 0 and 1 have nothing to search, and their lists are never read.
pub type Queues { firsts: [Mark; max_span + 1] }

pub fn Queues.new() -> Queues { Queues { firsts: [marks.kept; max_span + 1] } }

pub inline fn Queues.add(edit self, edit links: [Mark], start: Int, span: Int) {
  links[start] = @firsts[span]
  @firsts[span] = Mark(start)
}

// Returns the span of what comes after a split. An offset of 0 means that there's no split, and
// then both parts have a span of 0. Queuing those is quicker than a branch that can't be predicted.
pub inline fn rest(span: Int, offset: Int) -> Int { (span - offset) * Int(offset != 0) }

// Marks the points that are kept in the queued stretches. `links` leaves out the section's last
// point, which starts the next section.
pub fn Queues.finish(edit self, section: [Point], edit links: [Mark], tolerance: F64) {
  require section.size == links.size + 1, links.size < marks.kept

  var found = Found {}
  for span in reverse 2..=max_span {
    while @firsts[span] != marks.kept {
      count = found.search(section, links, edit @firsts[span], span, tolerance)
      for at in 0..count {
        (start, offset) = (Int(found.starts[at]), Int(found.offsets[at]))
        if span == 2 {
          links[start + offset] = marks.kept
        } else {
          @add(edit links, start, offset)
          @add(edit links, start + offset, rest(span, offset))
        }
      }
    }
  }
}

// Many batches are searched before any is split, so that the processor can overlap the searches.
const max_found = 16 * lanes

type Found { starts: [u16; max_found] = [0; max_found], offsets: [u8; max_found] = [0; max_found] }

// Takes stretches from the list that begins at `first`, and searches them. Returns how many.
simd fn Found.search(
  edit self,
  section: [Point],
  links: [Mark],
  edit first: Mark,
  span: Span,
  tolerance: F64,
) -> Size {
  require section.size == links.size + 1

  // The end of a list is past every start.
  last_start = links.size - span
  var next = Int(first), count: Size = 0
  while count + lanes <= max_found and next <= last_start {
    // If the list runs out, the spare lanes search its last stretch again.
    var starts = [0; lanes], start = next
    at = count
    for lane in 0..lanes {
      // This keeps the batch's loads free of guards, which would double its time.
      invariant 0 <= start <= last_start and 0 <= next

      if next <= last_start {
        (start, next) = (next, links[next])
        count += 1
      }

      starts[lane] = start
      @starts[at + lane] = u16(start)
    }

    offsets = batch.split_offsets(section, starts, span, tolerance)
    for lane in 0..lanes { @offsets[at + lane] = u8(offsets[lane]) }
  }

  first = Mark(next)
  count
}
