// The work behind `simplify` and `kept_indices`: it picks a method that suits the trail, and lists
// what that kept.

part of trails

// The points that are kept, in the form that the method which found them leaves them in.
type Kept = listed(List<Size>) | in_parts(List<Part>, Size)

fn slim(trail: [Point], tolerance: F64) -> Kept fails Problem {
  claim fails == not is_acceptable(trail, tolerance)
  claim if fails problem { is_the_problem(problem, trail, tolerance) }
  claim if succeeds { job_of(trail, tolerance).is_answer(result.indices()) }
  claim if succeeds {
    rise_below(result.indices(), trail.size) and result.indices().size <= trail.size
  }

  check_tolerance(tolerance)

  // A trail only gets an outline if all of its points are in range.
  if trail.size >= sections.min_size and Outline.of(trail) is some(outline) {
    parts = sections.kept_parts(trail, outline, tolerance)

    // Settled stretches that meet end to end can only rise.
    proof progress.answer_rises(
      Outline.job(trail, tolerance),
      sections.joined(parts) + [trail.size - 1],
    )
    return :in_parts(parts, trail.size - 1)
  }

  is_ordinary = check_points(trail)
  indices = stepwise.kept_indices(trail, is_ordinary, tolerance)
  :listed(indices)
}

// Adds the points that a step limit calls for.
inline fn Kept.limited(take self, trail: [Point], tolerance: F64, step_limit: Int) -> Kept {
  if step_limit >= trail.size { return self }
  :listed(stepwise.limit_steps(trail, @map(index => index), tolerance, step_limit))
}

// Returns `item(index)` for each point that's kept, in order.
inline fn Kept.map<T: Owned>(self, item: fn(Size) -> T) -> List<T> {
  spec indices = @indices()

  proved require indices.size <= 1 << 56, every index in indices { 0 <= index <= 1 << 56 }
  claim result.size == indices.size
  claim every at in 0..indices.size { identical(result[at], item(indices[at])) }

  match self {
    :listed(listed) => listed.map(item)
    :in_parts(parts, finish) => {
      var items = List<T>()
      items.reserve_exact(sections.joined_size(parts) + 1)
      for number, part in parts {
        invariant items.size == sections.joined(parts[..number]).size

        proof sections.part_is_in_place(parts, number)
        for offset in part.offsets {
          invariant every at in 0..items.size { identical(items[at], item(indices[at])) }

          items.push(item(part.start + offset))
        }
      }

      items.push(item(finish))
      items
    }
  }
}

spec fn Kept.indices(self) -> [Int] {
  match self {
    :listed(indices) => indices
    :in_parts(parts, finish) => sections.joined(parts) + [finish]
  }
}

spec fn job_of(trail: [Point], tolerance: F64) -> Job {
  if trail.size >= sections.min_size and Outline.of(trail) is not none {
    Outline.job(trail, tolerance)
  } else {
    Job { trail, tolerance, is_exact: scale.is_ordinary(trail) }
  }
}
