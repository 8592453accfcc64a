// Words for lists of indices into a trail. None of this is built.

// Says that the indices strictly rise, and belong to a trail of this size.
pub spec fn rise_below(indices: [Int], size: Int) -> Bool {
  every at in 0..indices.size {
    0 <= indices[at] < size and every earlier in 0..at { indices[earlier] < indices[at] }
  }
}

pub spec fn lists(indices: [Int], index: Int) -> Bool {
  any other in indices { other == index }
}

// Says that `indices` keeps every point that `others` does.
pub spec fn has_all(indices: [Int], others: [Int]) -> Bool {
  every index in others { lists(indices, index) }
}
