// Why the queue always has one stray for each stretch that's beyond the tolerance, and no other.

part of fitting

pub spec fn kept_count(is_kept: [Bool]) -> Int { is_kept.count(flag => flag) }

spec fn is_part_of(fewer: [Bool], more: [Bool]) -> Bool {
  fewer.size == more.size and every index in 0..fewer.size {
    if fewer[index] { more[index] }
  }
}

pub spec fn are_indices_of(indices: [Int], is_kept: [Bool]) -> Bool {
  rise_below(indices, is_kept.size)
    and indices.size == kept_count(is_kept)
    and (every index in indices { is_kept[index] })
    and every index in 0..is_kept.size {
      if is_kept[index] { lists(indices, index) }
    }
}

// Says that these two points are kept, and none between them is.
spec fn is_stretch(is_kept: [Bool], start: Int, end: Int) -> Bool {
  0 <= start < end < is_kept.size
    and is_kept[start]
    and is_kept[end]
    and every index in start + 1..end { not is_kept[index] }
}

// The model doesn't cover a rescaled trail.
spec fn Walk.job(self, tolerance: F64) -> Job {
  Job { trail: @trail, tolerance, is_exact: @is_ordinary }
}

spec fn Walk.has_stray(self, stray: Stray, tolerance: F64) -> Bool {
  stray.start < stray.index and @job(tolerance).splits_at(stray.start, stray.end, stray.index)
}

spec fn Walk.is_search(self, start: Int, end: Int, tolerance: F64, found: Stray?) -> Bool {
  stray = found else return @job(tolerance).splits_at(start, end, start)
  stray.start == start and stray.end == end and @has_stray(stray, tolerance)
}

// Says that these are the strays of the stretches between the first `count` indices, in order.
spec fn Walk.are_strays(self, strays: [Stray], indices: [Int], count: Int, tolerance: F64) -> Bool {
  stop = min(count, indices.size)
  (every number, stray in strays {
    @has_stray(stray, tolerance)
      and (any at in 1..stop { stray.start == indices[at - 1] and stray.end == indices[at] })
      and every earlier in 0..number { strays[earlier].start < stray.start }
  }) and every at in 1..stop { @is_handled(strays, indices[at - 1], indices[at], tolerance) }
}

// Says that a stretch is within the tolerance, or is queued.
spec fn Walk.is_handled(self, strays: [Stray], start: Int, end: Int, tolerance: F64) -> Bool {
  @job(tolerance).splits_at(start, end, start) or any stray in strays { stray.start == start }
}

spec fn Walk.is_queue(self, strays: [Stray], is_kept: [Bool], tolerance: F64) -> Bool {
  is_kept.size == @trail.size
    and strays.all_distinct(stray => stray.start)
    and (every stray in strays {
      @has_stray(stray, tolerance) and is_stretch(is_kept, stray.start, stray.end)
    })
    and every start in 0..is_kept.size {
      every end in 0..is_kept.size {
        if is_stretch(is_kept, start, end) { @is_handled(strays, start, end, tolerance) }
      }
    }
}

// A trail on a fit's way: the points that were kept after some steps, and their queue.
spec data Snapshot { is_kept: List<Bool>, strays: List<Stray>, steps: Int }

// Says that the points that are kept now are the narrowest trail's, and its surplus.
spec fn Narrowest.is_behind(self, is_kept: [Bool]) -> Bool {
  is_rest_of(@snapshot.is_kept, is_kept, @surplus)
}

// Says that dropping the surplus from the kept points leaves `best`.
spec fn is_rest_of(best: [Bool], is_kept: [Bool], surplus: [Int]) -> Bool {
  best.size == is_kept.size
    and (every index in surplus { 0 <= index < best.size and not best[index] })
    and every index in 0..best.size { best[index] == is_kept[index] or lists(surplus, index) }
}

spec fn listed(found: Stray?) -> [Stray] {
  if found is some(stray) { [stray] } else { [] }
}

proof fn order_is_ignored(
  walk: Walk,
  shuffled: [Stray],
  strays: [Stray],
  is_kept: [Bool],
  tolerance: F64,
) {
  require walk.is_queue(strays, is_kept, tolerance), is_permutation(shuffled, strays)
  claim walk.is_queue(shuffled, is_kept, tolerance)
}

proof fn split_keeps_queue(
  walk: Walk,
  rest: [Stray],
  first: Stray,
  earlier: Stray?,
  later: Stray?,
  is_kept: [Bool],
  tolerance: F64,
) {
  require walk.is_queue(rest + [first], is_kept, tolerance)
  require walk.is_search(first.start, first.index, tolerance, earlier)
  require walk.is_search(first.index, first.end, tolerance, later)
  claim walk.is_queue(
    rest + listed(earlier) + listed(later),
    is_kept.with_item_at(first.index, true),
    tolerance,
  )
}

proof fn empty_queue_is_unsplit(
  walk: Walk,
  strays: [Stray],
  indices: [Int],
  is_kept: [Bool],
  tolerance: F64,
) {
  require walk.is_ordinary,
    walk.is_queue(strays, is_kept, tolerance),
    are_indices_of(indices, is_kept)
  claim (strays.size == 0) == is_unsplit(walk.trail, indices, tolerance)
}

proof fn dropped_point_counts(is_kept: [Bool], index: Int) {
  require 0 <= index < is_kept.size, not is_kept[index]
  claim kept_count(is_kept) < is_kept.size
}
