// Fits a trail to a budget. Where the other calls finish their stretches in any order, this always
// splits the one whose point is farthest, so that it can stop at any count.

import ./distance { Distance }
import ./geometry { Point }
import ./scale
import ./stepwise

pub data Fit {
  // The indices of the points that are kept, in rising order, and those points.
  indices: List<Size>,
  points: List<Point>,

  // Whether every dropped point is within the tolerance. If not, the budget is full.
  is_tolerance_met: Bool,

  // How far the farthest dropped point is from the segment that replaces it, or 0 if there's none.
  gap: F64,
}

// A trail whose coordinates are in range, and whether it's ordinary, as scale.stet defines it.
pub data Walk { trail: [Point], is_ordinary: Bool }

// The farthest point of the stretch from `start` to `end`.
type Stray { start: Size, index: Size, end: Size, distance: Distance }

// Says of each point of a trail whether it's an end or is marked.
pub fn ends_and_marks(size: Size, marks: [Int]) -> List<Bool> {
  proved require every mark in marks { 0 <= mark < size }

  var is_kept = List.filled_by(size, index => index == 0 or index == size - 1)
  for mark in marks { is_kept[mark] = true }
  is_kept
}

// Keeps up to `spare` more points, the farthest first, until none is beyond the tolerance.
pub fn Walk.fit(self, tolerance: F64, take is_kept: List<Bool>, spare: Int) -> Fit {
  var queue = Heap.of(@strays(indices_of(is_kept), tolerance), comes_first)
  for _ in 0..spare {
    stray = queue.pop(comes_first) else break
    is_kept[stray.index] = true
    if @stray(stray.start, stray.index, tolerance) is some(next) { queue.push(next, comes_first) }
    if @stray(stray.index, stray.end, tolerance) is some(next) { queue.push(next, comes_first) }
  }

  // Scores decide what's beyond the tolerance, as in the other calls. A distance rounds
  // differently, and mustn't contradict them by its last digit.
  indices = indices_of(is_kept)
  gap = if queue.peek() is some(stray) {
    max(stray.distance.to_float(), tolerance.nextafter(F64.infinity()))
  } else {
    min(@widest_gap(indices), tolerance.abs())
  }

  Fit {
    indices,
    points: indices.map(index => @trail[index]),
    is_tolerance_met: queue.is_empty(),
    gap,
  }
}

// The greater distance wins, and a tie goes to the earlier point.
fn comes_first(a: Stray, b: Stray) -> Bool {
  if a.distance.rank() == b.distance.rank() {
    a.index < b.index
  } else {
    a.distance.rank() > b.distance.rank()
  }
}

// Returns none if the whole stretch is within the tolerance.
fn Walk.stray(self, start: Size, end: Size, tolerance: F64) -> Stray? {
  require start < end < @trail.size

  index = stepwise.split_point(@trail, @is_ordinary, start, end, tolerance)
  if index == start { return none }
  Stray {
    start,
    index,
    end,
    distance: scale.distance_of(@trail[index], @trail[start], @trail[end]),
  }
}

// Returns the stray of each stretch between these indices that has one.
fn Walk.strays(self, indices: [Size], tolerance: F64) -> List<Stray> {
  var strays = List<Stray>()
  for at in 1..indices.size {
    if @stray(indices[at - 1], indices[at], tolerance) is some(stray) { strays.push(stray) }
  }

  strays
}

// A search doesn't name a point that's within its tolerance, so this searches again with none.
fn Walk.widest_gap(self, indices: [Size]) -> F64 {
  var widest = 0.0
  for stray in @strays(indices, 0.0) { widest = max(widest, stray.distance.to_float()) }
  widest
}

fn indices_of(is_kept: [Bool]) -> List<Size> {
  var indices = List<Size>()
  for index in 0..is_kept.size {
    if is_kept[index] { indices.push(index) }
  }

  indices
}
