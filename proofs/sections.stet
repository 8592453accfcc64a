// Why a trail's sections, and then their parts, join up from its start to its finish.

part of sections

// Where section number `at` starts, or `stop` if there's no such section.
spec fn start_at(sections: [Section], at: Int, stop: Int) -> Int {
  if 0 <= at < sections.size { sections[at].start } else { stop }
}

// Says that the sections meet end to end, from the trail's start to `stop`.
spec fn are_cut_up_to(job: Job, sections: [Section], stop: Int) -> Bool {
  start_at(sections, 0, stop) == 0 and every at in 0..sections.size {
    next = start_at(sections, at + 1, stop)
    if sections[at].ends.last() is some(last) {
      last == next
    } else {
      job.is_settled(sections[at].start, next)
    }
  }
}

proof fn parts_make_a_route(job: Job, parts: [Part], stop: Int) {
  require (if parts.size == 0 { stop } else { parts[0].start }) == 0
  require every at in 0..parts.size {
    job.leads_by(
      parts[at].offsets,
      parts[at].start,
      if at + 1 < parts.size { parts[at + 1].start } else { stop },
    )
  }

  claim job.is_route(joined(parts) + [stop], 0, stop)

  if parts.last() is some(last) { parts_make_a_route(job, parts[..parts.size - 1], last.start) }
}

pub proof fn part_is_in_place(parts: [Part], number: Int) {
  spec base = joined(parts[..number]).size

  require 0 <= number < parts.size

  claim joined(parts[..number + 1]).size == base + parts[number].offsets.size
  claim base + parts[number].offsets.size <= joined(parts).size
  claim every at, offset in parts[number].offsets {
    joined(parts)[base + at] == parts[number].start + offset
  }

  if number + 1 < parts.size { part_is_in_place(parts[..parts.size - 1], number) }
}
