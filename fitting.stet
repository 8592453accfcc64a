// Fits a trail to a budget. Where the other calls finish their stretches in any order, this always
// splits the one whose point is farthest, so that it can stop at any count. A split moves the
// segments on either side, which can widen the gap, so it then goes back to the narrowest trail.

part proofs/fitting, proofs/growth, proofs/legs, proofs/narrowest, proofs/refit

import ./distance { Distance }
import ./geometry { Point }
import ./model
import ./proofs/index_lists { has_all, lists, rise_below }
import ./proofs/progress { Job, is_unsplit }
import ./scale
import ./stepwise

pub data Fit {
  // The indices of the points that are kept, in rising order, and those points.
  indices: List<Size>,
  points: List<Point>,

  // Whether every dropped point is within the tolerance.
  is_tolerance_met: Bool,

  // How far the farthest dropped point is from the segment that replaces it, or 0 if there's none.
  // These points meet it as a tolerance.
  gap: F64,
}

// A trail whose coordinates are in range, and whether it's ordinary, as scale.stet defines it.
pub data Walk { trail: [Point], is_ordinary: Bool }

// The farthest point of the stretch from `start` to `end`.
type Stray { start: Size, index: Size, end: Size, distance: Distance }

// The narrowest of the trails that a fit has been through.
type Narrowest {
  // Its farthest stray, or none if it meets the tolerance.
  farthest: Stray?,

  // The points that have been taken since.
  surplus: List<Size>,
  snapshot: ProofOnly<Snapshot>,
}

// How many points are an end or are marked.
pub spec fn needed_count(size: Int, marks: [Int]) -> Int { kept_count(needed(size, marks)) }

pub spec fn needed(size: Int, marks: [Int]) -> [Bool] {
  range_list(0, size).map(index => index == 0 or index == size - 1 or marks.has(index))
}

// Says of each point of a trail whether it's an end or is marked.
pub fn ends_and_marks(size: Size, marks: [Int]) -> List<Bool> {
  proved require every mark in marks { 0 <= mark < size }
  claim result == needed(size, marks)

  var is_kept = List.filled_by(size, index => index == 0 or index == size - 1)
  for mark in marks { is_kept[mark] = true }
  is_kept
}

// Returns the narrowest trail that's reached by taking up to `spare` points besides those that are
// kept already, or the last of several.
pub fn Walk.fit(self, tolerance: F64, take is_kept: List<Bool>, spare: Int) -> Fit {
  spec given = old is_kept

  proved require is_kept.size == @trail.size, spare >= 0
  claim rise_below(result.indices, @trail.size) and result.points.size == result.indices.size
  claim every at, index in result.indices { identical(result.points[at], @trail[index]) }
  claim every index in 0..given.size {
    if given[index] { lists(result.indices, index) }
  }

  claim result.indices.size <= kept_count(given) + spare
  claim result.is_tolerance_met or kept_count(given) + spare < @trail.size
  claim if @is_ordinary {
    result.is_tolerance_met == is_unsplit(@trail, result.indices, tolerance)
  }

  claim if @is_ordinary { is_best_fit(@trail, given, tolerance, spare, result.indices) }
  claim if @is_ordinary and result.is_tolerance_met {
    are_indices_of(result.indices, grown(@trail, given, tolerance, spare))
  }

  claim if @is_ordinary and not result.is_tolerance_met {
    runs_out(@trail, given, tolerance, spare)
  }

  claim if @has_known_rounding() and tolerance >= 0.0 {
    result.gap >= 0.0
      and is_unsplit(@trail, result.indices, result.gap)
      and result.is_tolerance_met == (result.gap <= tolerance)
  }

  narrowest = @take_points(tolerance, edit is_kept, spare)
  narrowest.drop_surplus(edit is_kept)

  indices = indices_of(is_kept)
  proof if @is_ordinary {
    empty_queue_is_unsplit(self, narrowest.snapshot.strays, indices, is_kept, tolerance)
  }

  gap = @gap(indices, narrowest.farthest, tolerance)
  points = indices.map(index => @trail[index])
  Fit { indices, points, is_tolerance_met: narrowest.farthest is none, gap }
}

// Takes up to `spare` more points, the farthest first, until none is beyond the tolerance. Returns
// the narrowest trail on that way.
fn Walk.take_points(self, tolerance: F64, edit is_kept: List<Bool>, spare: Int) -> Narrowest {
  spec given = old is_kept

  proved require is_kept.size == @trail.size, spare >= 0
  claim @is_narrowest_of(result, given, tolerance, spare) and result.is_behind(is_kept)
  claim result.farthest is none or kept_count(given) + spare < @trail.size
  claim if @is_ordinary and result.farthest is none {
    result.snapshot.is_kept == grown(@trail, given, tolerance, spare)
  }

  claim if @is_ordinary and result.farthest is not none {
    runs_out(@trail, given, tolerance, spare)
  }

  var queue = @queue_of(is_kept, tolerance)
  spec first = Snapshot { is_kept, strays: queue.items(), steps: 0 }
  var narrowest = Narrowest { farthest: queue.peek(), surplus: [], snapshot: proof_only(first) }
  for spent in 0..spare {
    spec now = Snapshot { is_kept, strays: queue.items(), steps: spent }

    invariant @is_on_the_way(now, given, tolerance)
    invariant @is_narrowest_of(narrowest, given, tolerance, spent) and narrowest.is_behind(is_kept)

    // A trail that meets the tolerance is the last on the way, and always the narrowest.
    invariant (narrowest.farthest is none) == (queue.size == 0)
    invariant if queue.size == 0 { narrowest.snapshot.steps == spent }

    proof if @is_ordinary {
      first_is_next(self, queue.items(), is_kept, tolerance)
      last_stays_narrowest(@trail, given, tolerance, spent, spare)
      steps_only_add(@trail, given, tolerance, spent, spare)
    }

    taken = (queue.peek() else break).index
    @keep_next(tolerance, edit is_kept, edit queue)
    spec next = Snapshot { is_kept, strays: queue.items(), steps: spent + 1 }
    spec best = narrowest.snapshot
    proof if @is_ordinary {
      firsts_compare_gaps(self, tolerance, queue.items(), is_kept, best.strays, best.is_kept)
      narrower_one_wins(@trail, given, tolerance, spent, best.is_kept)
    }

    narrowest.offer(taken, queue.peek(), proof_only(next))
  }

  proof if queue.size > 0 { dropped_point_counts(is_kept, queue.items()[0].index) }

  narrowest
}

// Offers the trail that was reached by taking one more point. Between equal gaps, it wins.
inline fn Narrowest.offer(edit self, taken: Size, farthest: Stray?, snapshot: ProofOnly<Snapshot>) {
  if is_no_farther(farthest, @farthest) {
    @farthest = farthest
    @surplus.clear()
    @snapshot = snapshot
  } else {
    @surplus.push(taken)
  }
}

// Goes back to the narrowest trail.
fn Narrowest.drop_surplus(self, edit is_kept: List<Bool>) {
  proved require @is_behind(is_kept)
  claim is_kept == @snapshot.is_kept

  for index in @surplus { is_kept[index] = false }
}

// Returns a queue with the stray of each stretch that's beyond the tolerance.
fn Walk.queue_of(self, is_kept: [Bool], tolerance: F64) -> Heap<Stray> {
  proved require is_kept.size == @trail.size
  claim @is_queue(result.items(), is_kept, tolerance) and is_in_order(@trail, result.items())

  strays = @strays(indices_of(is_kept), tolerance)
  spec found = strays
  queue = Heap.of(strays, comes_first)
  proof order_is_ignored(self, queue.items(), found, is_kept, tolerance)
  queue
}

// Keeps the queue's first point, and queues the strays on either side of it.
fn Walk.keep_next(self, tolerance: F64, edit is_kept: List<Bool>, edit queue: Heap<Stray>) {
  proved require queue.size > 0, @is_queue(queue.items(), is_kept, tolerance)
  claim @is_queue(queue.items(), is_kept, tolerance)
  claim kept_count(is_kept) == kept_count(old is_kept) + 1 and is_part_of(old is_kept, is_kept)
  claim is_kept == (old is_kept).with_item_at((old queue).items()[0].index, true)
  claim if is_in_order(@trail, (old queue).items()) { is_in_order(@trail, queue.items()) }

  spec (strays, was_kept) = (queue.items(), is_kept)
  proof strays_have_an_order(strays)
  first = queue.pop(comes_first) else never
  spec rest = queue.items()
  is_kept[first.index] = true
  earlier = @stray(first.start, first.index, tolerance)
  later = @stray(first.index, first.end, tolerance)
  enqueue(edit queue, earlier)
  enqueue(edit queue, later)
  proof {
    order_is_ignored(self, rest + [first], strays, was_kept, tolerance)
    split_keeps_queue(self, rest, first, earlier, later, was_kept, tolerance)
    order_is_ignored(
      self,
      queue.items(),
      rest + listed(earlier) + listed(later),
      is_kept,
      tolerance,
    )
  }
}

fn enqueue(edit queue: Heap<Stray>, found: Stray?) {
  claim is_permutation(queue.items(), (old queue).items() + listed(found))
  claim if is_heap((old queue).items(), comes_first) { is_heap(queue.items(), comes_first) }

  stray = found else return
  queue.push(stray, comes_first)
}

// The greater distance wins, and a tie goes to the earlier point.
fn comes_first(a: Stray, b: Stray) -> Bool {
  if a.distance.rank() == b.distance.rank() {
    a.index < b.index
  } else {
    a.distance.rank() > b.distance.rank()
  }
}

// Compares the farthest strays of two trails. A trail that has none meets the tolerance.
fn is_no_farther(found: Stray?, other: Stray?) -> Bool {
  a = found else return true
  other is some(b) and a.distance.rank() <= b.distance.rank()
}

// Returns none if the whole stretch is within the tolerance.
fn Walk.stray(self, start: Size, end: Size, tolerance: F64) -> Stray? {
  require start < end < @trail.size
  claim @is_search(start, end, tolerance, result)
  claim if result is some(stray) { is_measured(@trail, stray) }

  index = stepwise.split_point(@trail, @is_ordinary, start, end, tolerance)
  if index == start { return none }
  Stray {
    start,
    index,
    end,
    distance: scale.distance_of(@trail[index], @trail[start], @trail[end]),
  }
}

// Returns the stray of each stretch between these indices that has one.
fn Walk.strays(self, indices: [Size], tolerance: F64) -> List<Stray> {
  proved require rise_below(indices, @trail.size)
  claim @are_strays(result, indices, indices.size, tolerance)
  claim every stray in result { is_measured(@trail, stray) }

  var strays = List<Stray>()
  for at in 1..indices.size {
    if @stray(indices[at - 1], indices[at], tolerance) is some(stray) { strays.push(stray) }
  }

  strays
}

// Returns the gap that these indices leave, given their farthest stray, if they have one. Scores
// decide what's beyond a tolerance, as in the other calls. A distance rounds differently, and
// mustn't contradict them by its last digit.
fn Walk.gap(self, indices: [Size], farthest: Stray?, tolerance: F64) -> F64 {
  spec agrees = if farthest is some(stray) {
    @has_stray(stray, tolerance)
  } else {
    is_unsplit(@trail, indices, tolerance)
  }

  proved require rise_below(indices, @trail.size)
  claim if @has_known_rounding() and tolerance >= 0.0 and agrees {
    result >= 0.0
      and is_unsplit(@trail, indices, result)
      and (farthest is none) == (result <= tolerance)
  }

  if farthest is some(stray) {
    proof if @has_known_rounding() and agrees {
      infinity_splits_nothing(@trail, stray.start, stray.end)
    }

    least = tolerance.nextafter(F64.infinity())
    @raised_until_met(least.max_ignoring_nan(stray.distance.to_float()), indices)
  } else {
    proof if @has_known_rounding() and tolerance >= 0.0 and agrees {
      all_stay_unsplit(@trail, indices, tolerance, tolerance.abs())
    }

    // The tolerance may be negative zero, which `min` would prefer, and a gap's sign is positive.
    min(@raised_until_met(@widest_gap(indices), indices), tolerance.abs())
  }
}

// A search doesn't name a point that's within its tolerance, so this searches again with none.
fn Walk.widest_gap(self, indices: [Size]) -> F64 {
  proved require rise_below(indices, @trail.size)
  claim result >= 0.0

  // No distance is NaN, but the prover can't follow how one is worked out.
  var widest = 0.0
  for stray in @strays(indices, 0.0) { widest = widest.max_ignoring_nan(stray.distance.to_float()) }
  widest
}

// Raises a gap by last digits, until a search at that tolerance splits none of these stretches. A
// few are enough, but any stretch may need them, since one can be all but tied with the farthest.
fn Walk.raised_until_met(self, gap: F64, indices: [Size]) -> F64 {
  proved require rise_below(indices, @trail.size)
  claim if gap >= 0.0 { result >= gap }
  claim if @has_known_rounding() and gap >= 0.0 { is_unsplit(@trail, indices, result) }

  var raised = gap
  for at in 1..indices.size {
    // Raising the gap for a later stretch can't split an earlier one.
    invariant if @has_known_rounding() and gap >= 0.0 {
      is_unsplit(@trail, indices.first_items(at), raised)
    }

    spec before = raised
    while raised < F64.infinity() and @stray(indices[at - 1], indices[at], raised) is not none {
      decreases u64.max_value() - raised.ordered_bits()

      raised = raised.nextafter(F64.infinity())
    }

    proof if @has_known_rounding() and gap >= 0.0 {
      all_stay_unsplit(@trail, indices.first_items(at), before, raised)
      infinity_splits_nothing(@trail, indices[at - 1], indices[at])
    }
  }

  raised
}

fn indices_of(is_kept: [Bool]) -> List<Size> {
  claim are_indices_of(result, is_kept)

  var indices = List<Size>()
  for index in 0..is_kept.size {
    if is_kept[index] { indices.push(index) }
  }

  indices
}
