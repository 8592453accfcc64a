// Judges distances with no rounding at all, and by another formula than the package's or the plain
// version's, so that it catches a mistake that those two share.

import big { Integer }
import trails { Point }

data Vector { x: Integer, y: Integer }

// Returns the first dropped point that's more than `tolerance` from the segment that replaces it.
// It allows for rounding: 2^-47 of the farthest that the stretch gets from its start, on an axis.
pub fn first_stray(trail: [Point], kept: [Size], tolerance: F64) -> Size? {
  if tolerance == F64.infinity() { return none }
  first_beyond(trail, kept, tolerance, 1)
}

// Says that no dropped point is farther than `gap`, and that one is that far if there are any. It
// has the same allowance either way, and one step to the next float, which counts on a tiny trail.
pub fn is_gap(trail: [Point], kept: [Size], gap: F64) -> Bool {
  if kept.size == trail.size { return gap == 0.0 }
  first_beyond(trail, kept, gap.nextafter(F64.infinity()), 1) is none
    and (gap == 0.0 or first_beyond(trail, kept, gap.nextafter(0.0), -1) is not none)
}

// Returns the first dropped point that's beyond `distance` plus `sign` times the allowance.
fn first_beyond(trail: [Point], kept: [Size], distance: F64, sign: Int) -> Size? {
  // Every float here is a whole number of units of 2^unit.
  var unit = exponent(distance)
  for point in trail { unit = min(unit, min(exponent(point.x), exponent(point.y))) }
  points = trail.map(point => Vector { x: whole(point.x, unit), y: whole(point.y, unit) })

  for at in 1..kept.size {
    start = kept[at - 1]
    offsets = points[start..kept[at] + 1].map(point => minus(point, points[start]))
    limit = whole(distance, unit).add(extent(offsets).shr(47).mul_int(sign))
    end = offsets[offsets.size - 1]
    for index in 1..offsets.size - 1 {
      if limit.sign() < 0 or not is_within(offsets[index], end, limit) { return start + index }
    }
  }

  none
}

// A squared distance, as a fraction.
pub type Square { over: Integer, under: Integer }

// Returns the squared distance from `point` to the segment between `start` and `end`.
pub fn Square.of(point: Point, start: Point, end: Point) -> Square {
  var unit = 0
  for p in [point, start, end] { unit = min(unit, min(exponent(p.x), exponent(p.y))) }
  vectors = [point, start, end].map(p => Vector { x: whole(p.x, unit), y: whole(p.y, unit) })
  square = square_of(minus(vectors[0], vectors[1]), minus(vectors[2], vectors[1]))
  Square { over: square.over, under: square.under.shl(-2 * unit) }
}

pub fn Square.is_over(self, other: Square) -> Bool {
  not is_at_most(@over.mul(other.under), other.over.mul(@under))
}

fn is_within(p: Vector, end: Vector, limit: Integer) -> Bool {
  square = square_of(p, end)
  is_at_most(square.over, limit.mul(limit).mul(square.under))
}

// The segment runs from the origin to `end`.
fn square_of(p: Vector, end: Vector) -> Square {
  along = dot(p, end)
  length_squared = dot(end, end)
  if along.sign() <= 0 {
    return Square { over: dot(p, p), under: Integer.from_int(1) }
  }

  if is_at_most(length_squared, along) {
    past = minus(p, end)
    return Square { over: dot(past, past), under: Integer.from_int(1) }
  }

  // This is Pythagoras's theorem, multiplied through by the squared length.
  Square { over: dot(p, p).mul(length_squared).sub(along.mul(along)), under: length_squared }
}

fn extent(offsets: [Vector]) -> Integer {
  var largest = Integer.from_int(0)
  for offset in offsets { largest = larger(largest, size_of(offset)) }
  largest
}

fn size_of(a: Vector) -> Integer { larger(a.x.abs(), a.y.abs()) }

fn larger(a: Integer, b: Integer) -> Integer {
  if is_at_most(a, b) { b } else { a }
}

fn minus(a: Vector, b: Vector) -> Vector { Vector { x: a.x.sub(b.x), y: a.y.sub(b.y) } }
fn dot(a: Vector, b: Vector) -> Integer { a.x.mul(b.x).add(a.y.mul(b.y)) }
fn is_at_most(a: Integer, b: Integer) -> Bool { a.compare(b) <= 0 }

// Returns the power of two that the last of a float's 53 bits stands for.
fn exponent(x: F64) -> Int { x.frexp().1 - 53 }

fn whole(x: F64, unit: Int) -> Integer {
  digits = Integer.from_float(x.frexp().0.ldexp(53)) else panic("only finite floats are judged")
  digits.shl(exponent(x) - unit)
}
