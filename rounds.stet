// Slims one section of a trail. Its longer stretches are searched in rounds, with all of a round's
// searches before any of its splits, so that no search waits for the last one's answer. Its short
// stretches are left to short.stet.

import ./geometry { Point }
import ./ledger { Ledger }
import ./marks { Mark }
import ./outline { Outline }
import ./progress { Job }
import ./search
import ./short

// In a stretch of up to this many steps, the outline saves less than it costs.
const max_direct_span = 160

// Returns how far each point that's kept is from `start`, in order, leaving out the section's last
// point. The section's stretches run from `start` to each of `ends` in turn.
pub fn kept_offsets(
  trail: [Point],
  outline: Outline,
  start: Size,
  ends: [Size],
  tolerance: F64,
) -> List<u16> {
  last = ends.last() else return [0]
  section = trail[start..last + 1]

  var work = Work.new(last - start), from = start
  for end in ends {
    work.add(from - start, end - from)
    from = end
  }

  var book: ProofOnly<Ledger> =
    proof_only(Ledger.new(Job { trail, tolerance, is_exact: false }, start, last - start))
  var round = copy work.waiting, scratch = List<F64>()
  while work.waiting_count > 0 {
    swap(edit round, edit work.waiting)
    edit stretches = round[..replace(edit work.waiting_count, 0)]
    for edit stretch in stretches {
      first = start + stretch.start
      split = if stretch.span > max_direct_span {
        outline.split_point(trail, first, first + stretch.span, tolerance, edit scratch)
      } else {
        search.split_point(trail, first, first + stretch.span, tolerance)
      }

      stretch.offset = u16(split - first)
    }

    for stretch in stretches {
      work.add(stretch.start, stretch.offset)
      work.add(Int(stretch.start) + stretch.offset, short.rest(stretch.span, stretch.offset))
    }
  }

  work.queues.finish(section, edit work.marks[..last - start], tolerance, edit book)
  marks.kept_offsets(take work.marks)
}

// `offset` is how far along the stretch it's split, or 0 if it isn't.
data Stretch { start: u16 = 0, span: u16 = 0, offset: u16 = 0 }

// The first `waiting_count` of `waiting` are the next round's stretches.
type Work { marks: List<Mark>, queues: short.Queues, waiting: List<Stretch>, waiting_count: Size }

// A round's stretches don't overlap, which limits their number.
fn Work.new(steps: Size) -> Work {
  waiting = List.filled(steps / (short.max_span + 1) + 1, Stretch {})
  Work {
    marks: marks.all_dropped(steps),
    queues: short.Queues.new(steps),
    waiting,
    waiting_count: 0,
  }
}

// Keeps the stretch's start, and has the stretch searched later. It's written to both places, and
// only counts in one, which is quicker than a branch that can't be predicted.
inline fn Work.add(edit self, start: Int, span: Int) {
  is_short = span <= short.max_span
  @queues.add(edit @marks, start, span * Int(is_short))
  @waiting[@waiting_count] = Stretch { start: u16(start), span: u16(span) }
  @waiting_count += Int(not is_short)
}
