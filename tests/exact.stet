// Judges distances with no rounding at all, and by another formula than the package's or the plain
// version's, so that it catches a mistake that those two share.

import big { Integer }
import trails { Point }

data Vector { x: Integer, y: Integer }

// Returns the first dropped point that's more than `tolerance` from the segment that replaces it.
// It allows for rounding: 2^-47 of the farthest that the stretch gets from its start, on an axis.
pub fn first_stray(trail: [Point], kept: [Size], tolerance: F64) -> Size? {
  if tolerance == F64.infinity() { return none }

  // Every float here is a whole number of units of 2^unit.
  var unit = exponent(tolerance)
  for point in trail { unit = min(unit, min(exponent(point.x), exponent(point.y))) }
  points = trail.map(point => Vector { x: whole(point.x, unit), y: whole(point.y, unit) })

  for at in 1..kept.size {
    start = kept[at - 1]
    offsets = points[start..kept[at] + 1].map(point => minus(point, points[start]))
    limit = whole(tolerance, unit).add(extent(offsets).shr(47))
    end = offsets[offsets.size - 1]
    if offsets.find_where(p => not is_within(p, end, limit)) is some(index) { return start + index }
  }

  none
}

// The segment runs from the origin to `end`.
fn is_within(p: Vector, end: Vector, limit: Integer) -> Bool {
  along = dot(p, end)
  length_squared = dot(end, end)
  limit_squared = limit.mul(limit)
  if along.sign() <= 0 { return is_at_most(dot(p, p), limit_squared) }
  if is_at_most(length_squared, along) {
    past = minus(p, end)
    return is_at_most(dot(past, past), limit_squared)
  }

  // This is Pythagoras's theorem, multiplied through by the squared length.
  is_at_most(dot(p, p).sub(limit_squared).mul(length_squared), along.mul(along))
}

fn extent(offsets: [Vector]) -> Integer {
  var largest = Integer.from_int(0)
  for offset in offsets { largest = larger(largest, size_of(offset)) }
  largest
}

fn size_of(a: Vector) -> Integer { larger(a.x.abs(), a.y.abs()) }

fn larger(a: Integer, b: Integer) -> Integer {
  if is_at_most(a, b) { b } else { a }
}

fn minus(a: Vector, b: Vector) -> Vector { Vector { x: a.x.sub(b.x), y: a.y.sub(b.y) } }
fn dot(a: Vector, b: Vector) -> Integer { a.x.mul(b.x).add(a.y.mul(b.y)) }
fn is_at_most(a: Integer, b: Integer) -> Bool { a.compare(b) <= 0 }

// Returns the power of two that the last of a float's 53 bits stands for.
fn exponent(x: F64) -> Int { x.frexp().1 - 53 }

fn whole(x: F64, unit: Int) -> Integer {
  digits = Integer.from_float(x.frexp().0.ldexp(53)) else panic("only finite floats are judged")
  digits.shl(exponent(x) - unit)
}
