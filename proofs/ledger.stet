// What the proofs know about a section while it's being slimmed. None of this is built.

import ../geometry { Point }
import ../slot { Slot }
import ./progress { Job }

// A section's points are counted from `origin`, and its last one is left out. Its stretches so far
// cover the first `covered`. For each point, `spans` has the span of the stretch that starts there,
// and `open` has the same if that stretch is still to be searched. Otherwise they have 0.
pub spec data Ledger { job: Job, origin: Int, covered: Int, spans: List<Int>, open: List<Int> }

pub spec fn Ledger.new(job: Job, origin: Int, size: Int) -> Ledger {
  require size >= 0

  zeros = range_list(0, size).map(_ => 0)
  Ledger { job, origin, covered: 0, spans: zeros, open: zeros }
}

// Says that the stretches meet end to end, and that each is settled unless it's open.
pub spec fn Ledger.is_valid(self) -> Bool {
  opaque

  claim if result { 0 <= @covered <= @spans.size and @open.size == @spans.size }

  0 <= @covered <= @spans.size
    and @open.size == @spans.size
    and (@covered == 0 or @spans[0] > 0)
    and every start in 0..@spans.size {
      if @spans[start] == 0 { @open[start] == 0 } else { @has_stretch_at(start) }
    }
}

pub spec fn Ledger.has_stretch_at(self, start: Int) -> Bool {
  require 0 <= start < @spans.size, @covered <= @spans.size, @open.size == @spans.size

  end = start + @spans[start]
  start < end <= @covered
    and (end == @covered or @spans[end] > 0)
    and (every inner in start + 1..end { @spans[inner] == 0 })
    and if @open[start] == 0 {
      @job.is_settled(@origin + start, @origin + end)
    } else {
      @open[start] == @spans[start]
        and @open[start] > 1
        and @job.has_stretch(@origin + start, @origin + end)
    }
}

// Says that this is the ledger of this section, and has all of it.
pub spec fn Ledger.is_of(self, section: [Point], tolerance: F64) -> Bool {
  @covered == @spans.size
    and section.size == @covered + 1
    and 0 <= @origin < @job.trail.size - @covered
    and identical(section, @job.trail[@origin..][..section.size])
    and identical(tolerance, @job.tolerance)
}

// Says that two ledgers are of the same section, and cover as much of it.
pub spec fn Ledger.is_like(self, other: Ledger) -> Bool {
  identical(@job, other.job)
    and @origin == other.origin
    and @covered == other.covered
    and @spans.size == other.spans.size
}

// Says that the slots keep just the points that start a stretch.
pub spec fn Ledger.matches(self, slots: [Slot]) -> Bool {
  slots.size >= @spans.size and every at in 0..slots.size {
    (slots[at] != slot.dropped) == (at < @spans.size and @spans[at] > 0)
  }
}

// A stretch of one step has nothing to search.
pub spec fn open_span(span: Int) -> Int {
  if span > 1 { span } else { 0 }
}

pub spec fn Ledger.with_stretch(self, start: Int, span: Int) -> Ledger {
  require 0 <= start < @spans.size, @open.size == @spans.size

  Ledger {
    ..self,
    spans: @spans.with_item_at(start, span),
    open: @open.with_item_at(start, open_span(span)),
  }
}

// Adds the section's next stretch.
pub spec fn Ledger.extended(self, span: Int) -> Ledger {
  require 0 <= @covered < @spans.size, @open.size == @spans.size

  Ledger { ..@with_stretch(@covered, span), covered: @covered + span }
}

// Splits an open stretch at `offset`, or settles it if that's 0.
pub spec fn Ledger.split(self, start: Int, offset: Int) -> Ledger {
  require 0 <= start <= start + offset < @spans.size, @open.size == @spans.size

  if offset == 0 { return Ledger { ..self, open: @open.with_item_at(start, 0) } }
  @with_stretch(start, offset).with_stretch(start + offset, @open[start] - offset)
}

pub proof fn open_stretch_is_clear(ledger: Ledger, start: Int) {
  spec end = start + ledger.open[start]

  require ledger.is_valid(), 0 <= start < ledger.open.size, ledger.open[start] != 0

  claim start + 1 < end <= ledger.covered and ledger.spans[start] == ledger.open[start]
  claim ledger.job.has_stretch(ledger.origin + start, ledger.origin + end)
  claim every inner in start + 1..end { ledger.spans[inner] == 0 and ledger.open[inner] == 0 }
}

pub proof fn splitting_keeps_valid(ledger: Ledger, start: Int, offset: Int) {
  spec first = ledger.origin + start

  require ledger.is_valid(), 0 <= start < ledger.open.size
  require ledger.job.splits_at(first, first + ledger.open[start], first + offset)

  claim start + offset < ledger.spans.size and ledger.split(start, offset).is_valid()
}

// Says that no stretch is left to search, in the section that has these slots.
pub spec fn Ledger.is_finished(self) -> Bool {
  @is_valid() and @covered == @spans.size and every span in @open { span == 0 }
}

pub proof fn finished_slots_are_a_route(ledger: Ledger, slots: [Slot], stop: Int) {
  spec size = ledger.spans.size
  spec offsets = slot.kept_before(slots, stop)

  require ledger.is_finished(), ledger.matches(slots), size > 0, 0 < stop <= slots.size

  claim offsets.size > 0 and offsets[0] == 0
  claim every at in 1..offsets.size {
    ledger.job.is_settled(ledger.origin + offsets[at - 1], ledger.origin + offsets[at])
  }

  claim {
    last = offsets[offsets.size - 1]
    0 <= last < min(stop, size) and min(stop, size) <= last + ledger.spans[last]
  }

  claim if stop >= size {
    ledger.job.is_settled(ledger.origin + offsets[offsets.size - 1], ledger.origin + size)
  }

  if stop > 1 { finished_slots_are_a_route(ledger, slots, stop - 1) }
}
