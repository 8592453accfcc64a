// What's true of a section's work between one step and the next.

part of rounds

spec fn Work.is_of(self, job: Job, start: Int, steps: Int) -> Bool {
  identical(@book.job, job)
    and @book.origin == start
    and @book.spans.size == steps
    and @book.open.size == steps
    and @queues.queued.size == steps
    and steps <= @slots.size <= slot.max_size
    and @slots.size % 64 == 0
    and @waiting.size == steps / (short.max_span + 1) + 1
}

spec fn Work.is_in_step(self) -> Bool { @queues.is_in_step(@slots, @book) }

// Says that the next round has just the open stretches before `stop` that aren't queued. They're in
// order, and none is longer than `longest`.
spec fn Work.has_lined_up(self, stop: Int, longest: Int) -> Bool {
  0 <= stop <= @book.open.size
    and @queues.queued.size == @book.open.size
    and @waiting_count <= @waiting.size
    and @waiting_count * (short.max_span + 1) <= stop
    and (every at in 0..@waiting_count {
      stretch = @waiting[at]
      short.max_span < stretch.span <= longest
        and stretch.start + stretch.span <= stop
        and @book.open[stretch.start] == stretch.span
        and every earlier in 0..at {
          @waiting[earlier].start + @waiting[earlier].span <= stretch.start
        }
    })
    and every point in 0..stop {
      @book.open[point] == @queues.queued[point]
        or any at in 0..@waiting_count { @waiting[at].start == point }
    }
}

spec fn Stretch.is_searched(self, job: Job, origin: Int) -> Bool {
  job.splits_at(origin + @start, origin + @start + @span, origin + @start + @offset)
}

proof fn ends_rise(job: Job, start: Int, ends: [Int]) {
  require is_section(job, start, ends), ends.size > 0
  claim every end in ends { start < end <= ends[ends.size - 1] < job.trail.size }

  if ends.size > 1 { ends_rise(job, start, ends[..ends.size - 1]) }
}
