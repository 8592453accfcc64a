// Words for how far the slimming of a trail has got, which let its stretches be finished in any
// order. None of this is built.

import ../geometry { Point }
import ../model
import ./index_lists { rise_below }

// One call's input. If `is_exact`, each of its searches is known to agree with the model. Otherwise
// these words only say that indices rise and belong to the trail.
pub spec data Job { trail: List<Point>, tolerance: F64, is_exact: Bool }

// Says that a search of this stretch may answer `split`.
pub spec fn Job.splits_at(self, start: Int, end: Int, split: Int) -> Bool {
  0 <= start <= split < end < @trail.size
    and (not @is_exact or split == model.split_point(@trail, start, end, @tolerance))
}

// Says that slimming this stretch by itself keeps what slimming the whole trail keeps of it.
pub spec fn Job.has_stretch(self, start: Int, end: Int) -> Bool {
  opaque

  claim if result { 0 <= start < end < @trail.size }

  0 <= start < end < @trail.size
    and (not @is_exact or every index in start..end {
      @next_kept(start, end, index) == @next_kept(0, @trail.size - 1, index)
    })
}

// Says that a stretch is finished: its ends are kept, and the points between them are dropped.
pub spec fn Job.is_settled(self, start: Int, end: Int) -> Bool {
  opaque

  claim if result { 0 <= start < end < @trail.size }

  @has_stretch(start, end) and @splits_at(start, end, start)
}

// Says that the indices lead from `start` to `end` by settled stretches.
pub spec fn Job.is_route(self, indices: [Int], start: Int, end: Int) -> Bool {
  indices.size > 0
    and indices[0] == start
    and indices[indices.size - 1] == end
    and every at in 1..indices.size { @is_settled(indices[at - 1], indices[at]) }
}

// The same, for offsets from `start` that leave out the one for `end`.
pub spec fn Job.leads_by(self, offsets: [u16], start: Int, end: Int) -> Bool {
  offsets.size > 0
    and offsets[0] == 0
    and (every at in 1..offsets.size { @is_settled(start + offsets[at - 1], start + offsets[at]) })
    and @is_settled(start + offsets[offsets.size - 1], end)
}

// Says that what's left after `start` is a stretch to each of `ends` in turn, from the last one
// back.
pub spec fn Job.is_left(self, start: Int, ends: [Int]) -> Bool {
  (ends.first() else start) == @trail.size - 1
    and (ends.size == 0 or @has_stretch(start, ends[ends.size - 1]))
    and every at in 1..ends.size { @has_stretch(ends[at], ends[at - 1]) }
}

// Says that these are the indices to return.
pub spec fn Job.is_answer(self, indices: [Int]) -> Bool {
  if @trail.size == 0 { indices.size == 0 } else { @is_route(indices, 0, @trail.size - 1) }
}

// The first point after `index` that the model keeps, when it slims this stretch.
spec fn Job.next_kept(self, start: Int, end: Int, index: Int) -> Int {
  require 0 <= start <= index < end < @trail.size
  decreases end - start

  split = model.split_point(@trail, start, end, @tolerance)
  if split == start { return end }
  if index < split { @next_kept(start, split, index) } else { @next_kept(split, end, index) }
}

pub proof fn search_makes_progress(job: Job, start: Int, end: Int, split: Int) {
  require job.has_stretch(start, end), job.splits_at(start, end, split)
  claim if split == start {
    job.is_settled(start, end)
  } else {
    job.has_stretch(start, split) and job.has_stretch(split, end)
  }
}

// A stretch is split at the same point when the points from `first` to `last`, such as a section or
// a leg, are a trail by themselves.
pub proof fn slice_splits_alike(
  trail: [Point],
  first: Int,
  last: Int,
  tolerance: F64,
  start: Int,
  end: Int,
) {
  require 0 <= first <= start < end <= last < trail.size
  claim first + model.split_point(trail[first..last + 1], start - first, end - first, tolerance)
    == model.split_point(trail, start, end, tolerance)
}

pub proof fn answer_rises(job: Job, indices: [Int]) {
  require job.is_answer(indices)
  claim rise_below(indices, job.trail.size)
  claim every at in 0..indices.size { at <= indices[at] }
  claim indices.size <= job.trail.size
}

// Says that the model splits none of the stretches between these indices.
pub spec fn is_unsplit(trail: [Point], indices: [Int], tolerance: F64) -> Bool {
  every at in 1..indices.size {
    (start, end) = (indices[at - 1], indices[at])
    0 <= start < end < trail.size and model.split_point(trail, start, end, tolerance) == start
  }
}

pub proof fn answer_is_unsplit(job: Job, indices: [Int]) {
  require job.is_exact, job.is_answer(indices)
  claim is_unsplit(job.trail, indices, job.tolerance)
}

pub proof fn unsplit_is_within(trail: [Point], indices: [Int], tolerance: F64) {
  require geometry.fits_a_map(trail), tolerance >= 0.0, is_unsplit(trail, indices, tolerance)
  claim geometry.drops_are_within(trail, indices, tolerance)

  prove every at in 1..indices.size {
    geometry.drops_are_within(trail, [indices[at - 1], indices[at]], tolerance)
  } by {
    settled_is_within(trail, indices[at - 1], indices[at], tolerance)
  }
}

pub proof fn settled_is_within(trail: [Point], start: Int, end: Int, tolerance: F64) {
  require geometry.fits_a_map(trail), tolerance >= 0.0
  require 0 <= start < end < trail.size, model.split_point(trail, start, end, tolerance) == start

  claim every index in start + 1..end {
    trail[index].is_within(tolerance, trail[start], trail[end])
  } by {
    geometry.low_score_is_within(trail[start], trail[end], trail[index], tolerance)
  }
}

// In whatever order the work was done, there's only one answer.
pub proof fn answer_is_the_models(job: Job, indices: [Int]) {
  require job.is_exact, job.is_answer(indices)
  claim indices == model.kept_indices(job.trail, job.tolerance)

  if job.trail.size <= 1 { return }

  last = job.trail.size - 1
  expected = model.kept_indices(job.trail, job.tolerance)
  model_follows_next_kept(job, 0, last)
  prove every at in 0..min(indices.size, expected.size) { indices[at] == expected[at] }
}

spec fn follows_next_kept(job: Job, indices: [Int], start: Int, end: Int) -> Bool {
  require 0 <= start < end < job.trail.size

  indices.size > 0
    and indices[0] == start
    and indices[indices.size - 1] == end
    and every at in 1..indices.size {
      start <= indices[at - 1] < end and indices[at] == job.next_kept(start, end, indices[at - 1])
    }
}

proof fn model_follows_next_kept(job: Job, start: Int, end: Int) {
  require 0 <= start < end < job.trail.size
  decreases end - start
  claim follows_next_kept(
    job,
    [start] + model.kept_after(job.trail, start, end, job.tolerance),
    start,
    end,
  )

  split = model.split_point(job.trail, start, end, job.tolerance)
  if split > start {
    model_follows_next_kept(job, start, split)
    model_follows_next_kept(job, split, end)
  }
}
