// Words for what's kept with a step limit.

part of stepwise

// Says that the indices rise, belong to the trail, and are never too many steps apart.
pub spec fn is_spaced(trail: [Point], indices: [Int], step_limit: Int) -> Bool {
  rise_below(indices, trail.size)
    and every at in 1..indices.size { indices[at] - indices[at - 1] <= max(step_limit, 1) }
}

// What the model keeps of the stretches from `start` to each of `ends`, from the last one back.
spec fn still_to_keep(
  trail: [Point],
  start: Int,
  ends: [Int],
  tolerance: F64,
  step_limit: Int,
) -> [Int] {
  end = ends.last() else return []
  if not (0 <= start < end < trail.size) { return [] }
  model.limited_after(trail, start, end, tolerance, step_limit)
    + still_to_keep(trail, end, ends[..ends.size - 1], tolerance, step_limit)
}

pub proof fn single_steps_skip_nothing(indices: [Int]) {
  require indices.first() == 0, every at in 1..indices.size { indices[at] == indices[at - 1] + 1 }
  claim indices == range_list(0, indices.size)

  if indices.size > 1 { single_steps_skip_nothing(indices[..indices.size - 1]) }
}

pub proof fn met_limit_adds_nothing(trail: [Point], given: [Int], tolerance: F64, step_limit: Int) {
  require is_spaced(trail, given, step_limit), is_unsplit(trail, given, tolerance)
  claim model.limited(trail, given, tolerance, step_limit) == given

  if given.size > 1 {
    met_limit_adds_nothing(trail, given[..given.size - 1], tolerance, step_limit)
  }
}
