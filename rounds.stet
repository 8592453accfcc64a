// Slims one section of a trail. Its longer stretches are searched in rounds, with all of a round's
// searches before any of its splits, so that no search waits for the last one's answer. Its short
// stretches are left to short.stet.

part proofs/rounds

import ./geometry { Point }
import ./proofs/ledger { Ledger }
import ./slot { Slot }
import ./outline { Outline }
import ./proofs/progress { Job }
import ./search
import ./short

// In a stretch of up to this many steps, the outline saves less than it costs.
const max_direct_span = 160

// Returns how far each point that's kept is from `start`, in order, leaving out the section's last
// point. The section's stretches run from `start` to each of `ends` in turn.
pub fn kept_offsets(
  trail: [Point],
  outline: Outline,
  start: Size,
  ends: [Size],
  tolerance: F64,
) -> List<u16> {
  spec job = Outline.job(trail, tolerance)

  proved require outline.describes(trail), is_section(job, start, ends)
  claim if ends.last() is some(last) { job.leads_by(result, start, last) } else { result == [0] }
  claim terminates

  last = ends.last() else return [0]
  section = trail[start..last + 1]

  proof ends_rise(job, start, ends)
  var work = Work.new(last - start, proof_only(job), start), from = start
  for at, end in ends {
    invariant from == if at == 0 { start } else { ends[at - 1] }
    invariant work.is_of(job, start, last - start) and work.book.covered == from - start

    work.extend(from - start, end - from)
    from = end
  }

  // A round only leaves shorter stretches than it was given.
  spec var longest = last - start
  var round = copy work.waiting, scratch = List<F64>()
  while work.waiting_count > 0 {
    invariant work.is_of(job, start, last - start) and work.book.covered == last - start
    invariant work.is_in_step() and work.has_lined_up(last - start, longest)
    decreases longest

    spec given = work.waiting[..work.waiting_count]
    prove given[0].span <= longest
    swap(edit round, edit work.waiting)
    edit stretches = round[..replace(edit work.waiting_count, 0)]
    for at, edit stretch in stretches {
      invariant every done in 0..at { stretches[done].is_searched(job, start) }

      first = start + stretch.start
      split = if stretch.span > max_direct_span {
        outline.split_point(trail, first, first + stretch.span, tolerance, edit scratch)
      } else {
        search.split_point(trail, first, first + stretch.span, tolerance)
      }

      stretch.offset = u16(split - first)
    }

    for at, stretch in stretches {
      spec reached = if at < stretches.size { Int(stretches[at].start) } else { last - start }

      invariant work.is_of(job, start, last - start) and work.book.covered == last - start
      invariant work.is_in_step() and work.has_lined_up(reached, longest - 1)
      invariant every later in at..stretches.size {
        work.book.open[stretches[later].start] == stretches[later].span
      }

      invariant every point in reached..last - start {
        work.book.open[point] == work.queues.queued[point]
          or any later in at..stretches.size { stretches[later].start == point }
      }

      proof ledger.open_stretch_is_clear(work.book, stretch.start)
      work.split(stretch, proof_only(longest - 1))
    }

    spec longest -= 1
  }

  proof short.slots_can_be_cut(work.queues, work.slots)
  work.queues.finish(section, edit work.slots[..last - start], tolerance, edit work.book)
  proof ledger.finished_slots_are_a_route(work.book, work.slots, work.slots.size)
  slot.kept_offsets(take work.slots)
}

// Says that the section is a run of the job's stretches, and that its offsets fit in 16 bits.
pub spec fn is_section(job: Job, start: Int, ends: [Int]) -> Bool {
  ends.size == 0
    or (job.has_stretch(start, ends[0])
      and (every at in 1..ends.size { job.has_stretch(ends[at - 1], ends[at]) })
      and ends[ends.size - 1] - start <= slot.max_size)
}

// `offset` is how far along the stretch it's split, or 0 if it isn't.
data Stretch { start: u16 = 0, span: u16 = 0, offset: u16 = 0 }

// The first `waiting_count` of `waiting` are the next round's stretches.
type Work {
  slots: List<Slot>,
  queues: short.Queues,
  waiting: List<Stretch>,
  waiting_count: Size,
  book: ProofOnly<Ledger>,
}

// A round's stretches don't overlap, which limits their number.
fn Work.new(steps: Size, job: ProofOnly<Job>, start: Size) -> Work {
  proved require steps <= slot.max_size
  claim result.is_of(job, start, steps) and result.book.covered == 0
  claim result.is_in_step() and result.has_lined_up(0, steps)

  Work {
    slots: slot.all_dropped(steps),
    queues: short.Queues.new(steps),
    waiting: List.filled(steps / (short.max_span + 1) + 1, Stretch {}),
    waiting_count: 0,
    book: proof_only(Ledger.new(job, start, steps)),
  }
}

// Adds the section's next stretch.
inline fn Work.extend(edit self, start: Int, span: Int) {
  spec steps = old @book.spans.size

  proved require @is_of(@book.job, @book.origin, steps), @is_in_step(), @has_lined_up(start, steps)
  proved require start == @book.covered, start + span <= steps
  proved require @book.job.has_stretch(@book.origin + start, @book.origin + start + span)
  claim @is_of(old @book.job, old @book.origin, steps) and @book.covered == start + span
  claim @is_in_step() and @has_lined_up(start + span, steps)

  @book = proof_only(@book.extended(span))
  @add(start, span, proof_only(steps))
}

// Adds the parts of a stretch that has been searched.
inline fn Work.split(edit self, stretch: Stretch, longest: ProofOnly<Int>) {
  spec end = stretch.start + stretch.span

  proved require @is_of(@book.job, @book.origin, @book.spans.size), @is_in_step()
  proved require @has_lined_up(stretch.start, longest), stretch.is_searched(@book.job, @book.origin)
  proved require short.max_span < stretch.span <= longest + 1,
    end <= @book.spans.size,
    @book.open[stretch.start] == stretch.span
  claim @is_of(old @book.job, old @book.origin, old @book.spans.size)
    and @book.covered == old @book.covered
  claim @is_in_step() and @has_lined_up(end, longest)
  claim every point in end..@book.spans.size {
    @book.open[point] == (old @book.open)[point]
      and @queues.queued[point] == (old @queues.queued)[point]
  }

  proof ledger.open_stretch_is_clear(@book, stretch.start)
  proof ledger.splitting_keeps_valid(@book, stretch.start, stretch.offset)
  @book = proof_only(@book.split(stretch.start, stretch.offset))
  @add(stretch.start, stretch.offset, longest)
  @add(Int(stretch.start) + stretch.offset, short.rest(stretch.span, stretch.offset), longest)
}

// Keeps the stretch's start, and has the stretch searched later. It's written to both places, and
// only counts in one, which is quicker than a branch that can't be predicted.
inline fn Work.add(edit self, start: Int, span: Int, longest: ProofOnly<Int>) {
  spec steps = old @book.spans.size

  proved require @is_of(@book.job, @book.origin, steps),
    @queues.is_linked(@slots),
    @has_lined_up(start, longest)
  proved require 0 <= start < steps,
    0 <= span <= longest,
    start + span <= steps,
    @queues.queued[start] == 0
  proved require @book.open[start] == ledger.open_span(span),
    every inner in start + 1..start + span { @book.open[inner] == 0 and @queues.queued[inner] == 0 }
  claim identical(@book, old @book) and @is_of(@book.job, @book.origin, steps)
  claim @queues.is_linked(@slots) and @has_lined_up(start + span, longest)
  claim @queues.queued == (old @queues.queued).with_item_at(
    start,
    if span <= short.max_span { @book.open[start] } else { 0 },
  )
  claim @slots == (old @slots).with_item_at(start, @slots[start]) and @slots[start] != slot.dropped

  is_short = span <= short.max_span
  @queues.add(edit @slots, start, span * Int(is_short))
  @waiting[@waiting_count] = Stretch { start: u16(start), span: u16(span) }
  @waiting_count += Int(not is_short)
}
