// Why the queues' links stay right, though they're stored in the slots.

part of short

// Says that the links in the slots spell out `lists`, and that those have the stretches that
// `queued` has.
pub spec fn Queues.is_linked(self, slots: [Slot]) -> Bool {
  opaque

  claim if result {
    @queued.size <= slots.size <= slot.max_size and @lists.size == max_span + 1
  }

  claim if result {
    (every first in @firsts { first != slot.dropped })
      and every span in @queued { span <= max_span }
  }

  @queued.size <= slots.size <= slot.max_size
    and @lists.size == max_span + 1
    and (every first in @firsts { first != slot.dropped })
    and (every span in 2..=max_span { @has_list(slots, span) })
    and every start in 0..@queued.size {
      @queued[start] == 0 or (2 <= @queued[start] <= max_span and @lists[@queued[start]].has(start))
    }
}

spec fn Queues.has_list(self, slots: [Slot], span: Int) -> Bool {
  require 2 <= span <= max_span, @lists.size == max_span + 1

  list = @lists[span]
  is_chain(slots, @firsts[span], list) and every at in 0..list.size {
    0 <= list[at] <= @queued.size - span
      and @queued[list[at]] == span
      and every earlier in 0..at { list[earlier] != list[at] }
  }
}

// Says that following the links from `first` visits the list's starts, and then ends.
spec fn is_chain(slots: [Slot], first: Int, list: [Int]) -> Bool {
  first == link_to(list, 0) and every at in 0..list.size {
    0 <= list[at] < slots.size and slots[list[at]] == link_to(list, at + 1)
  }
}

spec fn link_to(list: [Int], at: Int) -> Int {
  if 0 <= at < list.size { list[at] } else { slot.kept }
}

// How many stretches of this span are queued.
pub spec fn Queues.waiting(self, span: Int) -> Int {
  if 0 <= span < @lists.size { @lists[span].size } else { 0 }
}

// Says that the ledger agrees with the slots, and has every queued stretch open.
pub spec fn Queues.is_in_step(self, slots: [Slot], book: Ledger) -> Bool {
  @is_linked(slots)
    and book.is_valid()
    and book.matches(slots)
    and @queued.size == book.open.size
    and every start in 0..@queued.size { @queued[start] == 0 or @queued[start] == book.open[start] }
}

// Says that the stretch at this position has been searched.
spec fn Found.has_split(self, at: Int, section: [Point], span: Int, tolerance: F64) -> Bool {
  require 0 <= at < max_found, span > 0

  start = Int(@starts[at])
  start + span < section.size
    and start + @offsets[at] == model.split_point(section, start, start + span, tolerance)
}

spec fn without(queued: [Int], taken: [Int]) -> [Int] {
  claim result.size == queued.size
  claim every start in 0..queued.size {
    result[start] == if taken.has(start) { 0 } else { queued[start] }
  }

  range_list(0, queued.size).map(start => if taken.has(start) { 0 } else { queued[start] })
}

// The slots that pad a section hold no links.
pub proof fn slots_can_be_cut(queues: Queues, slots: [Slot]) {
  require queues.is_linked(slots)
  claim queues.is_linked(slots[..queues.queued.size])
}
