// Fits a trail to a budget. Where the other calls finish their stretches in any order, this always
// splits the one whose point is farthest, so that it can stop at any count. A split moves the
// segments on either side, which can widen the gap, so it then goes back to the narrowest trail.

part proofs/fitting, proofs/growth, proofs/legs, proofs/narrowest, proofs/refit

import ./distance { Distance }
import ./geometry { Point }
import ./model
import ./proofs/index_lists { has_all, lists, rise_below }
import ./proofs/progress { Job, is_unsplit }
import ./scale
import ./stepwise

pub data Fit {
  // The indices of the points that are kept, in rising order, and those points.
  indices: List<Size>,
  points: List<Point>,

  // Whether every dropped point is within the tolerance.
  is_tolerance_met: Bool,

  // How far the farthest dropped point is from the segment that replaces it, or 0 if there's none.
  // These points meet it as a tolerance.
  gap: F64,
}

// A trail whose coordinates are in range, and whether it's ordinary, as scale.stet defines it.
pub data Walk { trail: [Point], is_ordinary: Bool }

// The farthest point of the stretch from `start` to `end`.
type Stray { start: Size, index: Size, end: Size, distance: Distance }

// How many points are an end or are marked.
pub spec fn needed_count(size: Int, marks: [Int]) -> Int { kept_count(needed(size, marks)) }

pub spec fn needed(size: Int, marks: [Int]) -> [Bool] {
  range_list(0, size).map(index => index == 0 or index == size - 1 or marks.has(index))
}

// Says of each point of a trail whether it's an end or is marked.
pub fn ends_and_marks(size: Size, marks: [Int]) -> List<Bool> {
  proved require every mark in marks { 0 <= mark < size }
  claim result == needed(size, marks)

  var is_kept = List.filled_by(size, index => index == 0 or index == size - 1)
  for mark in marks { is_kept[mark] = true }
  is_kept
}

// Takes up to `spare` more points, the farthest first, until none is beyond the tolerance. Returns
// the trail on that way with the narrowest gap, or the last of several.
pub fn Walk.fit(self, tolerance: F64, take is_kept: List<Bool>, spare: Int) -> Fit {
  spec given = old is_kept

  proved require is_kept.size == @trail.size, spare >= 0
  claim rise_below(result.indices, @trail.size) and result.points.size == result.indices.size
  claim every at, index in result.indices { identical(result.points[at], @trail[index]) }
  claim every index in 0..given.size {
    if given[index] { lists(result.indices, index) }
  }

  claim result.indices.size <= kept_count(given) + spare
  claim result.is_tolerance_met or kept_count(given) + spare < @trail.size
  claim if @is_ordinary {
    result.is_tolerance_met == is_unsplit(@trail, result.indices, tolerance)
  }

  claim if @is_ordinary { is_best_fit(@trail, given, tolerance, spare, result.indices) }
  claim if @is_ordinary and result.is_tolerance_met {
    are_indices_of(result.indices, grown(@trail, given, tolerance, spare))
  }

  claim if @is_ordinary and not result.is_tolerance_met {
    runs_out(@trail, given, tolerance, spare)
  }

  claim if @has_known_rounding() and tolerance >= 0.0 {
    result.gap >= 0.0
      and is_unsplit(@trail, result.indices, result.gap)
      and result.is_tolerance_met == (result.gap <= tolerance)
  }

  leg_ends = indices_of(is_kept)
  strays = @strays(leg_ends, tolerance)
  spec found = strays
  var queue = Heap.of(strays, comes_first)
  proof {
    strays_have_an_order(found)
    strays_make_a_queue(self, found, leg_ends, is_kept, tolerance)
    order_is_ignored(self, queue.items(), found, is_kept, tolerance)
  }

  // `worst` is the farthest stray of the narrowest trail so far, and `surplus` has the points that
  // were taken after that trail.
  var worst: Stray? = queue.peek(), surplus = List<Size>()
  spec var best = is_kept, best_queue = queue.items(), best_steps = 0
  for spent in 0..spare {
    // The queue has a stray for each stretch that's beyond the tolerance.
    invariant @is_queue(queue.items(), is_kept, tolerance)
    invariant kept_count(is_kept) == kept_count(given) + spent and is_part_of(given, is_kept)

    // The queue's first stray is the farthest, so each pass takes one of `grown`'s steps.
    invariant is_in_order(@trail, queue.items())
    invariant if @is_ordinary { is_kept == grown(@trail, given, tolerance, spent) }

    // `best` is the narrowest trail so far, and `best_queue` was its queue.
    invariant @is_queue(best_queue, best, tolerance) and is_in_order(@trail, best_queue)
    invariant is_rest_of(best, is_kept, surplus) and is_part_of(given, best)
    invariant kept_count(best) == kept_count(given) + best_steps and 0 <= best_steps <= spent
    invariant identical(worst, best_queue.first())
    invariant (best_queue.size == 0) == (queue.size == 0)
    invariant if queue.size == 0 { best_steps == spent }
    invariant if @is_ordinary {
      best == grown(@trail, given, tolerance, best_steps)
        and is_narrowest(@trail, given, tolerance, spent, best)
    }

    proof if @is_ordinary {
      first_is_next(self, queue.items(), is_kept, tolerance)
      last_stays_narrowest(@trail, given, tolerance, spent, spare)
      steps_only_add(@trail, given, tolerance, spent, spare)
    }

    next = queue.peek() else break
    surplus.push(next.index)
    @keep_next(tolerance, edit is_kept, edit queue)
    proof if @is_ordinary {
      firsts_compare_gaps(self, tolerance, queue.items(), is_kept, best_queue, best)
      narrower_one_wins(@trail, given, tolerance, spent, best)
    }

    if is_no_farther(queue.peek(), worst) {
      worst = queue.peek()
      surplus.clear()
      spec best = is_kept
      spec best_queue = queue.items()
      spec best_steps = spent + 1
    }
  }

  proof if queue.size > 0 {
    dropped_point_counts(is_kept, queue.items()[0].index)
    if @is_ordinary { first_is_farthest(self, queue.items(), is_kept, tolerance) }
  }

  for at, index in surplus {
    invariant is_rest_of(best, is_kept, surplus[at..])

    is_kept[index] = false
  }

  prove is_kept == best
  indices = indices_of(is_kept)
  proof if @is_ordinary {
    empty_queue_is_unsplit(self, best_queue, indices, is_kept, tolerance)
  }

  gap = @gap(indices, worst, tolerance)
  Fit { indices, points: indices.map(index => @trail[index]), is_tolerance_met: worst is none, gap }
}

// Keeps the queue's first point, and queues the strays on either side of it.
fn Walk.keep_next(self, tolerance: F64, edit is_kept: List<Bool>, edit queue: Heap<Stray>) {
  proved require queue.size > 0, @is_queue(queue.items(), is_kept, tolerance)
  claim @is_queue(queue.items(), is_kept, tolerance)
  claim kept_count(is_kept) == kept_count(old is_kept) + 1 and is_part_of(old is_kept, is_kept)
  claim is_kept == (old is_kept).with_item_at((old queue).items()[0].index, true)
  claim if is_in_order(@trail, (old queue).items()) { is_in_order(@trail, queue.items()) }

  spec (strays, was_kept) = (queue.items(), is_kept)
  proof strays_have_an_order(strays)
  first = queue.pop(comes_first) else never
  spec rest = queue.items()
  is_kept[first.index] = true
  earlier = @stray(first.start, first.index, tolerance)
  later = @stray(first.index, first.end, tolerance)
  enqueue(edit queue, earlier)
  enqueue(edit queue, later)
  proof {
    order_is_ignored(self, rest + [first], strays, was_kept, tolerance)
    split_keeps_queue(self, rest, first, earlier, later, was_kept, tolerance)
    order_is_ignored(
      self,
      queue.items(),
      rest + listed(earlier) + listed(later),
      is_kept,
      tolerance,
    )
  }
}

fn enqueue(edit queue: Heap<Stray>, found: Stray?) {
  claim is_permutation(queue.items(), (old queue).items() + listed(found))
  claim if is_heap((old queue).items(), comes_first) { is_heap(queue.items(), comes_first) }

  stray = found else return
  queue.push(stray, comes_first)
}

// The greater distance wins, and a tie goes to the earlier point.
fn comes_first(a: Stray, b: Stray) -> Bool {
  if a.distance.rank() == b.distance.rank() {
    a.index < b.index
  } else {
    a.distance.rank() > b.distance.rank()
  }
}

// Compares the farthest strays of two trails. A trail that has none meets the tolerance.
fn is_no_farther(found: Stray?, other: Stray?) -> Bool {
  a = found else return true
  other is some(b) and a.distance.rank() <= b.distance.rank()
}

// Returns none if the whole stretch is within the tolerance.
fn Walk.stray(self, start: Size, end: Size, tolerance: F64) -> Stray? {
  require start < end < @trail.size
  claim @is_search(start, end, tolerance, result)
  claim if result is some(stray) { is_measured(@trail, stray) }

  index = stepwise.split_point(@trail, @is_ordinary, start, end, tolerance)
  if index == start { return none }
  Stray {
    start,
    index,
    end,
    distance: scale.distance_of(@trail[index], @trail[start], @trail[end]),
  }
}

// Returns the stray of each stretch between these indices that has one.
fn Walk.strays(self, indices: [Size], tolerance: F64) -> List<Stray> {
  proved require rise_below(indices, @trail.size)
  claim @are_strays(result, indices, indices.size, tolerance)
  claim every stray in result { is_measured(@trail, stray) }

  var strays = List<Stray>()
  for at in 1..indices.size {
    if @stray(indices[at - 1], indices[at], tolerance) is some(stray) { strays.push(stray) }
  }

  strays
}

// Returns the gap that these indices leave, given their farthest stray, if they have one. Scores
// decide what's beyond a tolerance, as in the other calls. A distance rounds differently, and
// mustn't contradict them by its last digit.
fn Walk.gap(self, indices: [Size], worst: Stray?, tolerance: F64) -> F64 {
  spec agrees = if worst is some(stray) {
    @has_stray(stray, tolerance)
  } else {
    is_unsplit(@trail, indices, tolerance)
  }

  proved require rise_below(indices, @trail.size)
  claim if @has_known_rounding() and tolerance >= 0.0 and agrees {
    result >= 0.0
      and is_unsplit(@trail, indices, result)
      and (worst is none) == (result <= tolerance)
  }

  if worst is some(stray) {
    proof if @has_known_rounding() and agrees {
      infinity_splits_nothing(@trail, stray.start, stray.end)
    }

    least = tolerance.nextafter(F64.infinity())
    @raised_until_met(least.max_ignoring_nan(stray.distance.to_float()), indices)
  } else {
    proof if @has_known_rounding() and tolerance >= 0.0 and agrees {
      all_stay_unsplit(@trail, indices, tolerance, tolerance.abs())
    }

    min(@raised_until_met(@widest_gap(indices), indices), tolerance.abs())
  }
}

// A search doesn't name a point that's within its tolerance, so this searches again with none.
fn Walk.widest_gap(self, indices: [Size]) -> F64 {
  proved require rise_below(indices, @trail.size)
  claim result >= 0.0

  // No distance is NaN, but the prover can't follow how one is worked out.
  var widest = 0.0
  for stray in @strays(indices, 0.0) { widest = widest.max_ignoring_nan(stray.distance.to_float()) }
  widest
}

// Raises a gap by last digits, until a search at that tolerance splits none of these stretches. A
// few are enough, but any stretch may need them, since one can be all but tied with the farthest.
fn Walk.raised_until_met(self, gap: F64, indices: [Size]) -> F64 {
  proved require rise_below(indices, @trail.size)
  claim if gap >= 0.0 { result >= gap }
  claim if @has_known_rounding() and gap >= 0.0 { is_unsplit(@trail, indices, result) }

  var raised = gap
  for at in 1..indices.size {
    // Raising the gap for a later stretch can't split an earlier one.
    invariant if @has_known_rounding() and gap >= 0.0 {
      is_unsplit(@trail, indices.first_items(at), raised)
    }

    spec before = raised
    while raised < F64.infinity() and @stray(indices[at - 1], indices[at], raised) is not none {
      decreases u64.max_value() - raised.ordered_bits()

      raised = raised.nextafter(F64.infinity())
    }

    proof if @has_known_rounding() and gap >= 0.0 {
      all_stay_unsplit(@trail, indices.first_items(at), before, raised)
      infinity_splits_nothing(@trail, indices[at - 1], indices[at])
    }
  }

  raised
}

fn indices_of(is_kept: [Bool]) -> List<Size> {
  claim are_indices_of(result, is_kept)

  var indices = List<Size>()
  for index in 0..is_kept.size {
    if is_kept[index] { indices.push(index) }
  }

  indices
}
