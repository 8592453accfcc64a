// Finishes the short stretches of a section of a trail.
//
// At a tolerance near the receiver's noise, most stretches have only a few points. Searching those
// one after another leaves most lanes empty, and each search has to wait for the last one's answer.
// So they're queued by span, which is how many steps they cover, and searched several at a time.
// A split only makes shorter stretches, so one pass from the longest span down finishes them all.

part proofs/short

import ./batch
import ./geometry { Point }
import ./proofs/ledger { Ledger }
import ./slot { Slot }
import ./model
import ./proofs/progress
import ./rows { lanes }

// Longer stretches fill a row well enough by themselves.
pub const max_span = 24

type Span = Int where 2 <= it <= max_span

// For each span, a linked list of the stretches that wait to be searched. A stretch is known by its
// start, whose slot has the link, so queuing a stretch also keeps that point. `slot.kept` ends a
// list. Spans 0 and 1 have nothing to search, and their lists are never read.
pub type Queues {
  firsts: [Slot; max_span + 1],
  lists: ProofOnly<List<List<Int>>>,
  pub readonly queued: ProofOnly<List<Int>>,
}

// Returns empty queues for a section of this many steps.
pub fn Queues.new(steps: Size) -> Queues {
  claim result.queued.size == steps and every span in result.queued { span == 0 }
  claim every slots: List<Slot> {
    if steps <= slots.size <= slot.max_size { result.is_linked(slots) }
  }

  Queues {
    firsts: [slot.kept; max_span + 1],
    lists: proof_only(range_list(0, max_span + 1).map(_ => List<Int>())),
    queued: proof_only(range_list(0, steps).map(_ => 0)),
  }
}

pub inline fn Queues.add(edit self, edit slots: [Slot], start: Int, span: Int) {
  proved require @is_linked(slots), 0 <= start < @queued.size, @queued[start] == 0
  proved require 0 <= span <= max_span, start + span <= @queued.size
  claim @is_linked(slots) and @queued == (old @queued).with_item_at(start, ledger.open_span(span))
  claim slots == (old slots).with_item_at(start, slots[start]) and slots[start] != slot.dropped
  claim every longer in span + 1..=max_span { @waiting(longer) == (old self).waiting(longer) }

  slots[start] = @firsts[span]
  @firsts[span] = Slot(start)
  @lists = proof_only(@lists.with_item_at(span, [start] + @lists[span]))
  @queued = proof_only(@queued.with_item_at(start, ledger.open_span(span)))
}

// Returns the span of what comes after a split. An offset of 0 means that there's no split, and
// then both parts have a span of 0. Queuing those is quicker than a branch that can't be predicted.
pub inline fn rest(span: Int, offset: Int) -> Int {
  proved require 0 <= offset < span

  (span - offset) * Int(offset != 0)
}

// Keeps the points that the queued stretches need. `slots` leaves out the section's last
// point, which starts the next section.
pub fn Queues.finish(
  edit self,
  section: [Point],
  edit slots: [Slot],
  tolerance: F64,
  edit book: ProofOnly<Ledger>,
) {
  require section.size == slots.size + 1, slots.size < slot.kept
  proved require @is_in_step(slots, book), book.open == @queued, book.is_of(section, tolerance)
  claim book.is_finished() and book.matches(slots) and book.is_like(old book)
  claim terminates

  var found = Found {}
  for span in reverse 2..max_span + 1 {
    while @firsts[span] != slot.kept {
      invariant @is_in_step(slots, book) and book.open == @queued and book.is_like(old book)
      invariant every longer in span + 1..max_span + 1 { @waiting(longer) == 0 }
      decreases @waiting(span)

      count = @search_next(section, slots, span, tolerance, edit found)
      spec left = @waiting(span)
      for at in 0..count {
        invariant @is_in_step(slots, book) and book.is_like(old book) and @waiting(span) == left
        invariant every later in at..count {
          book.open[found.starts[later]] == span and @queued[found.starts[later]] == 0
        }

        invariant every start in 0..slots.size {
          book.open[start] == @queued[start]
            or any later in at..count { found.starts[later] == start }
        }

        (start, offset) = (Int(found.starts[at]), Int(found.offsets[at]))
        spec first = book.origin + start
        proof progress.slice_splits_alike(
          book.job.trail,
          book.origin,
          book.origin + slots.size,
          tolerance,
          first,
          first + span,
        )
        proof ledger.open_stretch_is_clear(book, start)
        @split(edit slots, start, span, offset, edit book)
      }
    }
  }
}

// Takes stretches of this span from their queue, and searches them. Returns how many.
inline fn Queues.search_next(
  edit self,
  section: [Point],
  slots: [Slot],
  span: Span,
  tolerance: F64,
  edit found: Found,
) -> Size {
  proved require @is_linked(slots), @firsts[span] != slot.kept
  proved require section.size == slots.size + 1, slots.size == @queued.size
  claim 0 < result <= max_found and @is_linked(slots) and @queued.size == slots.size
  claim @waiting(span) < (old self).waiting(span)
  claim every longer in span + 1..=max_span { @waiting(longer) == (old self).waiting(longer) }
  claim every at in 0..result {
    found.has_split(at, section, span, tolerance)
      and (old @queued)[found.starts[at]] == span
      and @queued[found.starts[at]] == 0
      and every earlier in 0..at { found.starts[earlier] != found.starts[at] }
  }

  claim every start in 0..slots.size {
    @queued[start] == old @queued[start] or any at in 0..result { found.starts[at] == start }
  }

  count =
    found.search(section, slots, edit @firsts[span], span, tolerance, proof_only(@lists[span]))
  @queued = proof_only(without(@queued, @lists[span][..count]))
  @lists = proof_only(@lists.with_item_at(span, @lists[span][count..]))
  count
}

// Queues the parts of a stretch that has been searched.
inline fn Queues.split(
  edit self,
  edit slots: [Slot],
  start: Int,
  span: Span,
  offset: Int,
  edit book: ProofOnly<Ledger>,
) {
  spec first = old book.origin + start

  proved require @is_in_step(slots, book), slots.size == @queued.size
  proved require 0 <= start < slots.size, book.open[start] == span, @queued[start] == 0
  proved require book.job.splits_at(first, first + span, first + offset)
  claim @is_in_step(slots, book) and book.is_like(old book)
  claim every longer in span..=max_span { @waiting(longer) == (old self).waiting(longer) }
  claim every at in 0..slots.size {
    if at == start or at == start + offset {
      book.open[at] == @queued[at]
    } else {
      book.open[at] == old book.open[at] and @queued[at] == old @queued[at]
    }
  }

  proof ledger.splitting_keeps_valid(book, start, offset)
  book = proof_only(book.split(start, offset))
  if span == 2 {
    slots[start + offset] = slot.kept
  } else {
    @add(edit slots, start, offset)
    @add(edit slots, start + offset, rest(span, offset))
  }
}

// Many batches are searched before any is split, so that the processor can overlap the searches.
const max_found = 16 * lanes

type Found { starts: [u16; max_found] = [0; max_found], offsets: [u8; max_found] = [0; max_found] }

// Takes stretches from the list that begins at `first`, and searches them. Returns how many.
simd fn Found.search(
  edit self,
  section: [Point],
  slots: [Slot],
  edit first: Slot,
  span: Span,
  tolerance: F64,
  list: ProofOnly<List<Int>>,
) -> Size {
  require section.size == slots.size + 1
  proved require is_chain(slots, first, list), slots.size <= slot.max_size
  proved require every start in list { start + span <= slots.size }
  claim result <= min(list.size, max_found) and (result > 0 or list.size == 0)
  claim first == link_to(list, result)
  claim every at in 0..result {
    @starts[at] == list[at] and @has_split(at, section, span, tolerance)
  }

  claim terminates

  // The end of a list is past every start.
  last_start = slots.size - span
  var next = Int(first), count: Size = 0
  while count + lanes <= max_found and next <= last_start {
    invariant count <= min(list.size, max_found) and next == link_to(list, count)

    decreases max_found - count

    // If the list runs out, the spare lanes search its last stretch again.
    var starts = [0; lanes], start = next
    at = count
    for lane in 0..lanes {
      // This keeps the batch's loads free of guards, which would double its time.
      invariant 0 <= start <= last_start and 0 <= next
      invariant count <= list.size and next == link_to(list, count)
      invariant count == min(at + lane, list.size)
      invariant every done in 0..lane {
        0 <= starts[done] <= last_start and @starts[at + done] == starts[done]
      }

      invariant every taken in 0..count { @starts[taken] == list[taken] }

      if next <= last_start {
        (start, next) = (next, slots[next])
        count += 1
      }

      starts[lane] = start
      @starts[at + lane] = u16(start)
    }

    offsets = batch.split_offsets(section, starts, span, tolerance)
    for lane in 0..lanes { @offsets[at + lane] = u8(offsets[lane]) }
  }

  first = Slot(next)
  count
}
