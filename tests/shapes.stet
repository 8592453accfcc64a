// Builds the small trails that tests write out by hand, and changes a trail's unit.

import trails { Point }

// A coordinate on a grid so small that a drawn trail is full of ties and repeats.
pub type Cell = Int where -3 <= it <= 3

// A coordinate of any size, from those that round to 0 up to the limit.
pub data AnyCoordinate { digits: i8, power: Int } where -1085 <= power <= 33

pub fn AnyCoordinate.value(self) -> F64 { F64(@digits).ldexp(@power).clamp(-1e12, 1e12) }

pub fn trail_of(pairs: [(F64, F64)]) -> List<Point> { pairs.map(((x, y)) => Point { x, y }) }

pub fn on_grid(cells: [(Cell, Cell)]) -> List<Point> {
  cells.map(((x, y)) => Point { x: F64(x), y: F64(y) })
}

// Returns a straight trail along the x axis, except that each of `peaks` is 5 away from it.
pub fn with_peaks(size: Size, peaks: [Size]) -> List<Point> {
  List.filled_by(size, index => Point {
    x: F64(index),
    y: if peaks.has(index) { 5.0 } else { 0.0 },
  })
}

// Multiplies each coordinate by 2^power, which is exact unless the result is all but 0.
pub fn scaled(trail: [Point], power: Int) -> List<Point> {
  trail.map(point => Point { x: point.x.ldexp(power), y: point.y.ldexp(power) })
}
