// Facts of plane geometry, as they hold of floats. Each allows a share of its lengths for rounding,
// and a tiny amount more for underflow. None of this is built.
//
// The prover scales an underflow by the largest number that it could be multiplied by, so several
// proofs take numbers up to 1 apart from larger ones.

// Says that `root` is the square root of `square`, give or take rounding.
pub spec fn is_root(root: F64, square: F64) -> Bool {
  0.0 <= root <= 3e23
    and 0.0 <= square <= 5e46
    and root * root <= square * (1.0 + 1e-15) + 1e-70
    and square <= root * root * (1.0 + 1e-15) + 1e-70
}

// Says the same of a vector's length.
pub spec fn is_length(length: F64, x: F64, y: F64) -> Bool {
  x.abs() <= 1e23 and y.abs() <= 1e23 and is_root(length, x * x + y * y)
}

// A vector with its sides' signs left out.
pub spec data Vector { x: F64, y: F64, length: F64 }

pub spec fn Vector.is_valid(self) -> Bool { @x >= 0.0 and @y >= 0.0 and is_length(@length, @x, @y) }

// Says that `a` is at most `b`, give or take the rounding of a few operations.
pub spec fn is_about_under(a: F64, b: F64) -> Bool { a <= b * (1.0 + 1e-14) + 3e-34 }

pub proof fn sqrt_is_root(square: F64) {
  require 0.0 <= square <= 5e46
  claim is_root(square.sqrt(), square)
}

pub proof fn lower_square_has_lower_root(a: F64, b: F64) {
  require 0.0 <= a <= 1e25, 0.0 <= b <= 1e25, a * a <= b * b * (1.0 + 1.8e-14) + 4e-68
  claim is_about_under(a, b)
}

pub proof fn length_is_like_its_sides(length: F64, x: F64, y: F64) {
  require is_length(length, x, y)
  claim is_length(length, x.abs(), y.abs())
  claim is_about_under(x.abs(), length), is_about_under(y.abs(), length)
  claim is_about_under(length, x.abs() + y.abs())

  prove x.abs() * x.abs() == x * x by { cases x >= 0.0 }
  prove y.abs() * y.abs() == y * y by { cases y >= 0.0 }
  prove x.abs() * x.abs() + y.abs() * y.abs() == x * x + y * y

  squares_are_under_square_of_sum(x.abs(), y.abs())
  lower_square_has_lower_root(x.abs(), length)
  lower_square_has_lower_root(y.abs(), length)
  lower_square_has_lower_root(length, x.abs() + y.abs())
}

proof fn squares_are_under_square_of_sum(a: F64, b: F64) {
  require 0.0 <= a <= 1e24, 0.0 <= b <= 1e24
  claim a * a + b * b <= (a + b) * (a + b) * (1.0 + 2e-15) + 1e-70
}

proof fn product_is_under_squares(a: F64, b: F64) {
  require 0.0 <= a <= 1e24, 0.0 <= b <= 1e24
  claim 2.0 * (a * b) <= (a * a + b * b) * (1.0 + 1e-15) + 1e-70
}

spec fn is_direction(c: F64, s: F64) -> Bool {
  0.0 <= c <= 1.1 and 0.0 <= s <= 1.1 and c * c + s * s <= 1.0 + 6e-15
}

// A vector's shadow on a direction is no longer than it is. This is the Cauchy-Schwarz inequality.
proof fn shadow_is_shorter(c: F64, s: F64, length: F64, x: F64, y: F64) {
  spec shadow = c * x + s * y

  require is_direction(c, s), x >= 0.0, y >= 0.0, is_length(length, x, y)

  claim is_about_under(shadow, length)

  prove shadow * shadow <= (x * x + y * y) * (1.0 + 1.3e-14) + 1e-68 by {
    product_is_under_squares(c * y, s * x)
    if x <= 1.0 and y <= 1.0 {
      prove shadow * shadow <= (c * c + s * s) * (x * x + y * y) * (1.0 + 4e-15) + 1e-69
    } else {
      prove shadow * shadow <= (c * c + s * s) * (x * x + y * y) * (1.0 + 4e-15) + 1e-24
      prove x * x + y * y >= 0.9
    }
  }

  lower_square_has_lower_root(shadow, length)
}

// The divisor is a little over the vector's length, which keeps it from being 0.
proof fn own_shadow_is_as_long(length: F64, x: F64, y: F64, divisor: F64) {
  require x >= 0.0, y >= 0.0, is_length(length, x, y), identical(divisor, length + 1e-33)
  claim is_direction(x / divisor, y / divisor)
  claim length <= (x / divisor * x + y / divisor * y) * (1.0 + 4e-15) + 2e-33

  length_is_like_its_sides(length, x, y)
  quotients_are_a_direction(length, x, y, divisor)
  quotients_give_length(length, x, y, divisor)
}

proof fn quotients_give_length(length: F64, x: F64, y: F64, divisor: F64) {
  require x >= 0.0, y >= 0.0, is_length(length, x, y), identical(divisor, length + 1e-33)
  claim length <= (x / divisor * x + y / divisor * y) * (1.0 + 4e-15) + 2e-33
}

proof fn quotients_are_a_direction(length: F64, x: F64, y: F64, divisor: F64) {
  require 0.0 <= x <= 1e23,
    0.0 <= y <= 1e23,
    0.9e-33 <= divisor <= 4e23,
    x <= 1.01 * divisor,
    y <= 1.01 * divisor
  require is_length(length, x, y), length * length + 5e-67 <= divisor * divisor * (1.0 + 9e-16)
  claim is_direction(x / divisor, y / divisor)

  prove x * x + y * y + 1e-67 <= divisor * divisor * (1.0 + 3.5e-15)
}

// If a vector's sides are within `error` of a blend of two vectors plus a third, then its length is
// about that near to the blend of their lengths plus the third's. This is the triangle inequality.
pub proof fn blend_is_no_longer(
  whole: Vector,
  from: Vector,
  to: Vector,
  rest: Vector,
  share: F64,
  error: F64,
  longer: F64,
) {
  require whole.is_valid(), from.is_valid(), to.is_valid(), rest.is_valid()
  require 0.0 <= share <= 1.0,
    0.0 <= error <= 1e23,
    from.length <= longer,
    to.length <= longer,
    longer <= 1e24
  require whole.x <= (1.0 - share) * from.x + share * to.x + rest.x + error
  require whole.y <= (1.0 - share) * from.y + share * to.y + rest.y + error
  claim whole.length <= (longer + rest.length + 2.2 * error) * (1.0 + 3e-14) + 4e-33

  divisor = whole.length + 1e-33
  own_shadow_is_as_long(whole.length, whole.x, whole.y, divisor)
  shadows_blend(whole.x / divisor, whole.y / divisor, whole, from, to, rest, share, error, longer)
}

proof fn shadows_blend(
  c: F64,
  s: F64,
  whole: Vector,
  from: Vector,
  to: Vector,
  rest: Vector,
  share: F64,
  error: F64,
  longer: F64,
) {
  require is_direction(c, s), whole.is_valid(), from.is_valid(), to.is_valid(), rest.is_valid()
  require 0.0 <= share <= 1.0,
    0.0 <= error <= 1e23,
    from.length <= longer,
    to.length <= longer,
    longer <= 1e24
  require whole.x <= (1.0 - share) * from.x + share * to.x + rest.x + error
  require whole.y <= (1.0 - share) * from.y + share * to.y + rest.y + error
  claim c * whole.x + s * whole.y <= (longer + rest.length + 2.2 * error) * (1.0 + 2e-14) + 1e-33

  shadow_is_shorter(c, s, from.length, from.x, from.y)
  shadow_is_shorter(c, s, to.length, to.x, to.y)
  shadow_is_shorter(c, s, rest.length, rest.x, rest.y)
  shadow_of_blend(c, whole.x, from.x, to.x, rest.x, share, error)
  shadow_of_blend(s, whole.y, from.y, to.y, rest.y, share, error)
  blend_is_under(c * from.x, s * from.y, c * to.x, s * to.y, share, longer)
}

proof fn shadow_of_blend(c: F64, x: F64, from: F64, to: F64, rest: F64, share: F64, error: F64) {
  require 0.0 <= c <= 1.1, 0.0 <= share <= 1.0, 0.0 <= error <= 1e23
  require 0.0 <= x <= 1e23, 0.0 <= from <= 1e23, 0.0 <= to <= 1e23, 0.0 <= rest <= 1e23
  require x <= (1.0 - share) * from + share * to + rest + error
  claim c * x
    <= ((1.0 - share) * (c * from) + share * (c * to) + c * rest + 1.1 * error) * (1.0 + 3e-15)
      + 1e-40
}

proof fn blend_is_under(a: F64, b: F64, c: F64, d: F64, share: F64, longer: F64) {
  require 0.0 <= a <= 2e23,
    0.0 <= b <= 2e23,
    0.0 <= c <= 2e23,
    0.0 <= d <= 2e23,
    0.0 <= share <= 1.0,
    0.0 <= longer <= 1e24
  require a + b <= longer * (1.0 + 1.1e-14) + 4e-34, c + d <= longer * (1.0 + 1.1e-14) + 4e-34
  claim (1.0 - share) * a + share * c + ((1.0 - share) * b + share * d)
    <= longer * (1.0 + 1.3e-14) + 5e-34
}

// Says that `c` is about `a * b`. `weight` is the square of `b`.
pub spec fn is_about_product(c: F64, a: F64, b: F64, weight: F64) -> Bool {
  c <= a * b * (1.0 + 2e-14) + 1e-23 * weight + 1e-33
    and a * b <= c * (1.0 + 2e-14) + 1e-23 * weight + 1e-33
}

// Turning a vector by (dx, dy) multiplies its length by theirs.
pub proof fn turning_scales_length(
  x: F64,
  y: F64,
  dx: F64,
  dy: F64,
  length: F64,
  factor: F64,
  turned: F64,
) {
  spec (across, along) = (x * dy - y * dx, x * dx + y * dy)
  spec weight = dx * dx + dy * dy

  require x.abs() <= 1e11, y.abs() <= 1e11, dx.abs() <= 1e11, dy.abs() <= 1e11, weight >= 9e-19
  require is_root(length, x * x + y * y),
    is_root(factor, weight),
    is_root(turned, across * across + along * along)

  claim is_about_product(turned, length, factor, weight)

  if x.abs() <= 1.0 and y.abs() <= 1.0 and dx.abs() <= 1.0 and dy.abs() <= 1.0 {
    turning_scales_small_square(x, y, dx, dy)
    small_roots_scale(
      x * x + y * y,
      weight,
      across * across + along * along,
      length,
      factor,
      turned,
    )
  } else {
    turning_scales_square(x, y, dx, dy)

    large_roots_scale(
      x * x + y * y,
      weight,
      across * across + along * along,
      length,
      factor,
      turned,
    )
  }
}

proof fn products_keep_order(p: F64, big_p: F64, q: F64, big_q: F64) {
  require 0.0 <= p <= 5e22, 0.0 <= big_p <= 5e22, 0.0 <= q <= 5e22, 0.0 <= big_q <= 5e22
  require p <= big_p * (1.0 + 1e-15) + 1e-70, q <= big_q * (1.0 + 1e-15) + 1e-70
  claim p * q <= big_p * big_q * (1.0 + 4.8e-15) + 2e-47
  claim if p <= 5.0 and big_p <= 5.0 and q <= 5.0 and big_q <= 5.0 {
    p * q <= big_p * big_q * (1.0 + 4.8e-15) + 2e-69
  }
}

// These two take the square root of Lagrange's identity. `a`, `b` and `c` are the roots of `p`, `q`
// and `r`.
proof fn small_roots_scale(p: F64, q: F64, r: F64, a: F64, b: F64, c: F64) {
  require is_root(a, p), is_root(b, q), is_root(c, r), p <= 2.1, q <= 2.1
  require r <= p * q * (1.0 + 8e-15) + 1e-69, p * q * (1.0 - 1e-14) - 1e-69 <= r
  claim is_about_product(c, a, b, q)

  prove a <= 2.0 and b <= 2.0

  products_keep_order(p, a * a, q, b * b)
  products_keep_order(a * a, p, b * b, q)
  prove p * q <= (a * b) * (a * b) * (1.0 + 6e-15) + 1e-68
  lower_square_has_lower_root(c, a * b)
  prove a * a <= 5.0 and b * b <= 5.0
  prove (a * b) * (a * b) <= (a * a) * (b * b) * (1.0 + 2e-15) + 1e-69
  prove (a * a) * (b * b) <= p * q * (1.0 + 4.8e-15) + 2e-69
  prove (a * b) * (a * b) <= c * c * (1.0 + 2.4e-14) + 5e-68
  nearly_lower_square(a * b, c)
}

proof fn large_roots_scale(p: F64, q: F64, r: F64, a: F64, b: F64, c: F64) {
  require is_root(a, p),
    is_root(b, q),
    is_root(c, r),
    p <= 3e22,
    9e-19 <= q <= 3e22,
    p >= 0.9 or q >= 0.9
  require r <= p * q * (1.0 + 8e-15) + 1e-48, p * q * (1.0 - 1e-14) - 1e-48 <= r
  claim is_about_product(c, a, b, q)

  prove a <= 2e11 and b <= 2e11

  products_keep_order(p, a * a, q, b * b)
  products_keep_order(a * a, p, b * b, q)
  prove p * q <= (a * b) * (a * b) * (1.0 + 6e-15) + 3e-47
  if q >= 0.9 {
    roughly_lower_square(c, a * b)
    roughly_lower_square(a * b, c)
  } else {
    prove p * q >= 8e-19
    lower_square_has_lower_root(c, a * b)
    nearly_lower_square(a * b, c)
  }
}

proof fn nearly_lower_square(a: F64, b: F64) {
  require 0.0 <= a <= 1e25, 0.0 <= b <= 1e25, a * a <= b * b * (1.0 + 2.4e-14) + 5e-68
  claim a <= b * (1.0 + 1.5e-14) + 3e-34
}

proof fn roughly_lower_square(a: F64, b: F64) {
  require 0.0 <= a <= 1e25, 0.0 <= b <= 1e25, a * a <= b * b * (1.0 + 2.4e-14) + 5e-47
  claim a <= b * (1.0 + 1.5e-14) + 8e-24
}

// This is Lagrange's identity.
proof fn turning_scales_square(x: F64, y: F64, dx: F64, dy: F64) {
  spec turned = (x * dy - y * dx) * (x * dy - y * dx) + (x * dx + y * dy) * (x * dx + y * dy)
  spec product = (x * x + y * y) * (dx * dx + dy * dy)

  require x.abs() <= 1e11, y.abs() <= 1e11, dx.abs() <= 1e11, dy.abs() <= 1e11

  claim turned <= product * (1.0 + 8e-15) + 1e-48 by {
    cases x >= 0.0, y >= 0.0, dx >= 0.0, dy >= 0.0
  }

  claim product * (1.0 - 1e-14) - 1e-48 <= turned by {
    cases x >= 0.0, y >= 0.0, dx >= 0.0, dy >= 0.0
  }

  product_is_under_squares((x * dy).abs(), (y * dx).abs())
}

proof fn turning_scales_small_square(x: F64, y: F64, dx: F64, dy: F64) {
  spec turned = (x * dy - y * dx) * (x * dy - y * dx) + (x * dx + y * dy) * (x * dx + y * dy)
  spec product = (x * x + y * y) * (dx * dx + dy * dy)

  require x.abs() <= 1.0, y.abs() <= 1.0, dx.abs() <= 1.0, dy.abs() <= 1.0

  claim turned <= product * (1.0 + 8e-15) + 1e-69 by {
    cases x >= 0.0, y >= 0.0, dx >= 0.0, dy >= 0.0
  }

  claim product * (1.0 - 1e-14) - 1e-69 <= turned by {
    cases x >= 0.0, y >= 0.0, dx >= 0.0, dy >= 0.0
  }

  product_is_under_squares((x * dy).abs(), (y * dx).abs())
}
