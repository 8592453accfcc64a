// Why a point whose score isn't over the tolerance's is within the tolerance of the segment.

part of geometry

pub proof fn low_score_is_within(start: Point, end: Point, point: Point, tolerance: F64) {
  spec segment = Segment.new(start, end)

  require start.is_on_map(),
    end.is_on_map(),
    point.is_on_map(),
    end.is_clear_of(start),
    tolerance >= 0.0
  require not (segment.score(point) > segment.score_at(tolerance))

  claim point.is_within(tolerance, start, end)

  segment_is_on_map(start, end)
  score_is_a_number(segment, point)
  limit_is_a_number(segment, tolerance)
  (x, y) = (point.x - start.x, point.y - start.y)
  (dx, dy) = (end.x - start.x, end.y - start.y)
  prove x.abs() <= 2.1e10 and y.abs() <= 2.1e10 and dx.abs() <= 2.1e10 and dy.abs() <= 2.1e10
  size = x.abs() + y.abs() + dx.abs() + dy.abs()
  prove 0.0 <= size <= 1e11
    and x.abs() <= size
    and y.abs() <= size
    and dx.abs() <= size
    and dy.abs() <= size
  if tolerance >= 1e11 {
    start_is_within(x, y, dx, dy, size, tolerance)
  } else if start == end {
    prove dx == 0.0 and dy == 0.0
    loop_is_within(segment, point, dx, dy, size, tolerance)
  } else {
    prove identical(segment.dx, dx) and identical(segment.dy, dy)
    foot_is_within(segment, point, size, tolerance)
  }
}

// Says that the point at (x, y) is near enough to the one that's `share` of the way along (dx, dy).
spec fn is_near_share(
  x: F64,
  y: F64,
  dx: F64,
  dy: F64,
  share: F64,
  size: F64,
  tolerance: F64,
) -> Bool {
  0.0 <= share <= 1.0
    and length_of(x - share * dx, y - share * dy) <= tolerance + (1e-12 * size + 1e-20)
}

proof fn start_is_within(x: F64, y: F64, dx: F64, dy: F64, size: F64, tolerance: F64) {
  require x.abs() <= 2.1e10,
    y.abs() <= 2.1e10,
    dx.abs() <= 2.1e10,
    dy.abs() <= 2.1e10,
    0.0 <= size <= 1e11,
    tolerance >= 1e11
  claim is_near_share(x, y, dx, dy, 0.0, size, tolerance)

  prove tolerance <= tolerance + (1e-12 * size + 1e-20)
}

proof fn loop_is_within(
  segment: Segment,
  point: Point,
  dx: F64,
  dy: F64,
  size: F64,
  tolerance: F64,
) {
  spec (x, y) = (point.x - segment.start.x, point.y - segment.start.y)

  require segment.is_on_map(), segment.reach == 0.0, point.is_on_map(), dx == 0.0, dy == 0.0
  require x.abs() <= size, y.abs() <= size, size <= 1e11, 0.0 <= tolerance <= 1e11
  require segment.score(point) <= segment.score_at(tolerance)

  claim is_near_share(x, y, dx, dy, 0.0, size, tolerance)

  score_is_a_number(segment, point)
  root_is_under_limit(segment.score(point), segment.weight, tolerance)
  loop_residual_is_offset(x, y, dx, dy, segment.dx, segment.dy, segment.reach)
  (residual_x, residual_y) = (x - 0.0 * dx, y - 0.0 * dy)
  sides_make_a_vector(residual_x, residual_y)
  residual = segment.residual(point)
  near_vector_is_no_longer(
    Vector { x: residual_y.abs(), y: residual_x.abs(), length: length_of(residual_x, residual_y) },
    residual,
    1e-14 * size + 1e-50,
  )
  prove 0.9999999999999 <= segment.weight.sqrt() <= 1.0 + 1e-15
  loop_errors_add_up(
    length_of(residual_x, residual_y),
    residual.length,
    segment.weight.sqrt(),
    size,
    tolerance,
  )
}

proof fn loop_residual_is_offset(
  x: F64,
  y: F64,
  dx: F64,
  dy: F64,
  one: F64,
  zero: F64,
  reach: F64,
) {
  require x.abs() <= 1e11,
    y.abs() <= 1e11,
    dx == 0.0,
    dy == 0.0,
    one == 1.0,
    zero == 0.0,
    reach == 0.0
  claim (x - 0.0 * dx).abs() <= 2e11, (y - 0.0 * dy).abs() <= 2e11
  claim (y - 0.0 * dy).abs() <= (x * zero - y * one).abs() + 5e-15 * y.abs() + 1e-55
  claim (x - 0.0 * dx).abs()
    <= blends.beyond(x * one + y * zero, reach).abs() + 5e-15 * x.abs() + 1e-55
}

proof fn loop_errors_add_up(residual: F64, root: F64, length: F64, size: F64, tolerance: F64) {
  require 0.0 <= residual <= 3e23,
    0.0 <= root <= 3e23,
    0.0 <= length <= 1.0 + 1e-15,
    0.0 <= size <= 1e11,
    0.0 <= tolerance <= 1e11
  require residual <= (root + 2.3 * (1e-14 * size + 1e-50)) * (1.0 + 4e-14) + 1e-32,
    root <= tolerance * length * (1.0 + 2e-14) + 1e-23 * length
  require residual <= 2.1 * size + 1e-32
  claim residual <= tolerance + (1e-12 * size + 1e-20)
}

proof fn root_is_under_limit(score: F64, weight: F64, tolerance: F64) {
  require 0.0 <= score <= 1e43,
    9e-19 <= weight <= 9e20,
    0.0 <= tolerance <= 1e11,
    score <= tolerance * weight * tolerance
  claim score.sqrt() <= tolerance * weight.sqrt() * (1.0 + 2e-14) + 1e-23 * weight.sqrt()

  product_is_over_root(score.sqrt(), score, weight.sqrt(), weight, tolerance)
}

proof fn product_is_over_root(root: F64, score: F64, length: F64, weight: F64, tolerance: F64) {
  require lengths.is_root(root, score),
    lengths.is_root(length, weight),
    9e-19 <= weight <= 9e20,
    0.0 <= tolerance <= 1e11
  require score <= tolerance * weight * tolerance
  claim root <= tolerance * length * (1.0 + 2e-14) + 1e-23 * length

  prove 9e-10 <= length <= 3.1e10
  prove weight <= length * length * (1.0 + 2e-15)

  if tolerance >= 1e-24 {
    prove 8e-34 <= tolerance * length <= 1e22
    prove score <= (tolerance * length) * (tolerance * length) * (1.0 + 6e-15) + 1e-68 by {
      cases tolerance <= 1.0, length <= 1.0
    }

    lengths.lower_square_has_lower_root(root, tolerance * length)
  } else {
    prove root <= 2e-24 * length + 1e-34 by { small_root(root, score, length, weight, tolerance) }
  }
}

proof fn small_root(root: F64, score: F64, length: F64, weight: F64, tolerance: F64) {
  require lengths.is_root(root, score),
    9e-10 <= length <= 3.1e10,
    9e-19 <= weight <= 9e20,
    weight <= length * length * (1.0 + 2e-15)
  require 0.0 <= tolerance <= 1e-24, score <= tolerance * weight * tolerance
  claim root <= 2e-24 * length + 1e-34
}

proof fn near_vector_is_no_longer(vector: Vector, other: Vector, error: F64) {
  require vector.is_valid(),
    other.is_valid(),
    0.0 <= error <= 1e20,
    vector.x <= other.x + error,
    vector.y <= other.y + error
  claim vector.length <= (other.length + 2.3 * error) * (1.0 + 4e-14) + 1e-32

  zero = Vector { x: 0.0, y: 0.0, length: 0.0 }
  lengths.blend_is_no_longer(
    vector,
    zero,
    zero,
    other,
    0.0,
    1.001 * error + 1e-15 * (other.x + other.y) + 1e-60,
    0.0,
  )
  lengths.length_is_like_its_sides(other.length, other.x, other.y)
}

// The segment's nearest point is `share` of the way along it.
proof fn foot_is_within(segment: Segment, point: Point, size: F64, tolerance: F64) {
  spec (x, y) = (point.x - segment.start.x, point.y - segment.start.y)
  spec share = min(nearest(segment.along(x, y), segment.weight) / segment.weight, 1.0)

  require segment.is_on_map(),
    identical(segment.reach, segment.weight),
    point.is_on_map(),
    0.0 <= tolerance <= 1e11
  require x.abs() <= size,
    y.abs() <= size,
    segment.dx.abs() <= size,
    segment.dy.abs() <= size,
    size <= 1e11
  require segment.score(point) <= segment.score_at(tolerance)

  claim is_near_share(x, y, segment.dx, segment.dy, share, size, tolerance)

  score_is_a_number(segment, point)
  prove x.abs() <= 2.1e10 and y.abs() <= 2.1e10
  prove segment.along(x, y).abs() <= 1e21
  share_finds_nearest(nearest(segment.along(x, y), segment.weight), segment.weight)
  (residual_x, residual_y) = (x - share * segment.dx, y - share * segment.dy)
  residual_is_bounded(x, segment.dx, share, size)
  residual_is_bounded(y, segment.dy, share, size)
  sides_make_a_vector(residual_x, residual_y)
  length_is_bounded(length_of(residual_x, residual_y), residual_x, residual_y, size)
  lengths.sqrt_is_root(segment.weight)
  length = segment.weight.sqrt()
  sides_are_under(length, segment.dx, segment.dy)
  lengths.length_is_like_its_sides(length, segment.dx, segment.dy)
  prove 9e-10 <= length <= 2.1 * size + 1e-32
  products_are_under(x, y, segment.dx, segment.dy, size, length)
  bound = 1.01 * (size * length) + 1e-40
  residual_turns(x, y, segment.dx, segment.dy, share, bound)
  prove segment.along(residual_x, residual_y).abs() <= 1e22
    and segment.across(residual_x, residual_y).abs() <= 1e22
    and segment.across(x, y).abs() <= 1e22
  turned_residual_is_the_residual(
    segment.across(residual_x, residual_y),
    segment.across(x, y),
    segment.along(residual_x, residual_y),
    segment.along(x, y),
    share * segment.weight,
    segment.weight,
    bound,
  )
  turned_is_product(segment, residual_x, residual_y, length_of(residual_x, residual_y))
  near_vector_is_no_longer(
    turned(segment, residual_x, residual_y),
    segment.residual(point),
    4e-14 * bound,
  )
  root_is_under_limit(segment.score(point), segment.weight, tolerance)
  foot_errors_add_up(
    length_of(residual_x, residual_y),
    turned(segment, residual_x, residual_y).length,
    segment.score(point).sqrt(),
    length,
    segment.weight,
    size,
    tolerance,
  )
}

spec fn nearest(along: F64, reach: F64) -> F64 {
  past_start = if along > 0.0 { along } else { 0.0 }
  if past_start < reach { past_start } else { reach }
}

proof fn share_finds_nearest(near: F64, weight: F64) {
  spec share = min(near / weight, 1.0)

  require 0.0 <= near <= weight, 9e-19 <= weight <= 9e20

  claim 0.0 <= share <= 1.0,
    0.0 <= share * weight <= 1.01 * weight,
    blends.is_near(share * weight, near, 2e-15 * weight)
}

proof fn residual_is_bounded(x: F64, dx: F64, share: F64, size: F64) {
  require x.abs() <= 2.1e10,
    dx.abs() <= 2.1e10,
    x.abs() <= size,
    dx.abs() <= size,
    size <= 1e11,
    0.0 <= share <= 1.0
  claim (x - share * dx).abs() <= 5e10, (x - share * dx).abs() <= 2.01 * size + 1e-60
}

proof fn length_is_bounded(length: F64, x: F64, y: F64, size: F64) {
  require lengths.is_length(length, x, y),
    0.0 <= size <= 1e11,
    x.abs() <= 2.01 * size + 1e-60,
    y.abs() <= 2.01 * size + 1e-60
  claim length <= 5.0 * size + 1e-32, length <= 1e12
}

spec fn have_products_under(x: F64, y: F64, dx: F64, dy: F64, bound: F64) -> Bool {
  (x * dx).abs() <= bound
    and (x * dy).abs() <= bound
    and (y * dx).abs() <= bound
    and (y * dy).abs() <= bound
    and (dx * dx).abs() <= bound
    and (dx * dy).abs() <= bound
    and (dy * dy).abs() <= bound
    and 1e-40 <= bound <= 4e21
}

proof fn products_are_under(x: F64, y: F64, dx: F64, dy: F64, size: F64, length: F64) {
  require x.abs() <= size,
    y.abs() <= size,
    dx.abs() <= size,
    dy.abs() <= size,
    size <= 1e11,
    9e-10 <= length <= 3e10
  require dx.abs() <= 1.001 * length + 1e-33, dy.abs() <= 1.001 * length + 1e-33
  claim have_products_under(x, y, dx, dy, 1.01 * (size * length) + 1e-40)

  product_is_under(x, dx, size, 1.002 * length)
  product_is_under(x, dy, size, 1.002 * length)
  product_is_under(y, dx, size, 1.002 * length)
  product_is_under(y, dy, size, 1.002 * length)
  product_is_under(dx, dx, size, 1.002 * length)
  product_is_under(dx, dy, size, 1.002 * length)
  product_is_under(dy, dy, size, 1.002 * length)
}

proof fn product_is_under(a: F64, b: F64, big_a: F64, big_b: F64) {
  require a.abs() <= big_a <= 1e11, b.abs() <= big_b <= 1e11
  claim (a * b).abs() <= 1.002 * (big_a * big_b) + 1e-60
}

// Moving a point along the segment only changes how far along it is.
proof fn residual_turns(x: F64, y: F64, dx: F64, dy: F64, share: F64, bound: F64) {
  spec (residual_x, residual_y) = (x - share * dx, y - share * dy)

  require x.abs() <= 2.1e10,
    y.abs() <= 2.1e10,
    dx.abs() <= 2.1e10,
    dy.abs() <= 2.1e10,
    0.0 <= share <= 1.0
  require have_products_under(x, y, dx, dy, bound)

  claim (x * dy - y * dx).abs() <= 2.01 * bound,
    (x * dx + y * dy).abs() <= 2.01 * bound,
    dx * dx + dy * dy <= 2.01 * bound
  claim blends.is_near(residual_x * dy - residual_y * dx, x * dy - y * dx, 1.6e-14 * bound)
  claim blends.is_near(
    residual_x * dx + residual_y * dy,
    x * dx + y * dy - share * (dx * dx + dy * dy),
    1.6e-14 * bound,
  )

  residual_scales(x, dx, dy, share, bound)
  residual_scales(y, dy, dx, share, bound)
  residual_scales(x, dx, dx, share, bound)
  residual_scales(y, dy, dy, share, bound)
  shares_add_up(dx * dx, dy * dy, share, bound)
  differences_cancel(residual_x * dy, x * dy, residual_y * dx, y * dx, share * (dx * dy), bound)
  differences_add_up(
    residual_x * dx,
    x * dx,
    share * (dx * dx),
    residual_y * dy,
    y * dy,
    share * (dy * dy),
    share * (dx * dx + dy * dy),
    bound,
  )
}

// Says that `a` is about `b - c`, neither of which is over `bound`.
spec fn is_difference(a: F64, b: F64, c: F64, bound: F64) -> Bool {
  1e-40 <= bound <= 4e21
    and a.abs() <= 2.1 * bound
    and b.abs() <= bound
    and c.abs() <= 1.01 * bound
    and blends.is_near(a, b - c, 3e-15 * bound)
}

proof fn residual_scales(x: F64, dx: F64, factor: F64, share: F64, bound: F64) {
  require x.abs() <= 2.1e10, dx.abs() <= 2.1e10, factor.abs() <= 2.1e10, 0.0 <= share <= 1.0
  require (x * factor).abs() <= bound, (dx * factor).abs() <= bound, 1e-40 <= bound <= 4e21
  claim is_difference((x - share * dx) * factor, x * factor, share * (dx * factor), bound) by {
    cases x >= 0.0, dx >= 0.0, factor >= 0.0
  }
}

proof fn shares_add_up(a: F64, b: F64, share: F64, bound: F64) {
  require a.abs() <= bound, b.abs() <= bound, 1e-40 <= bound <= 4e21, 0.0 <= share <= 1.0
  claim (share * (a + b)).abs() <= 2.1 * bound,
    blends.is_near(share * (a + b), share * a + share * b, 2e-15 * bound)
}

proof fn differences_cancel(a: F64, b: F64, p: F64, q: F64, c: F64, bound: F64) {
  require is_difference(a, b, c, bound), is_difference(p, q, c, bound)
  claim blends.is_near(a - p, b - q, 1.6e-14 * bound)
}

proof fn differences_add_up(a: F64, b: F64, c: F64, p: F64, q: F64, r: F64, sum: F64, bound: F64) {
  require is_difference(a, b, c, bound),
    is_difference(p, q, r, bound),
    sum.abs() <= 2.1 * bound,
    blends.is_near(sum, c + r, 2e-15 * bound)
  claim blends.is_near(a + p, b + q - sum, 1.6e-14 * bound)
}

proof fn turned_residual_is_the_residual(
  new_across: F64,
  across: F64,
  new_along: F64,
  along: F64,
  moved: F64,
  weight: F64,
  bound: F64,
) {
  require 1e-40 <= bound <= 4e21,
    new_across.abs() <= 1e22,
    new_along.abs() <= 1e22,
    across.abs() <= 2.01 * bound,
    along.abs() <= 2.01 * bound
  require 0.0 <= weight <= 2.01 * bound,
    0.0 <= moved <= 1.01 * weight,
    blends.is_near(moved, nearest(along, weight), 2e-15 * weight)
  require blends.is_near(new_across, across, 1.6e-14 * bound),
    blends.is_near(new_along, along - moved, 1.6e-14 * bound)
  claim new_across.abs() <= across.abs() + 4e-14 * bound,
    new_along.abs() <= blends.beyond(along, weight).abs() + 4e-14 * bound
}

proof fn foot_errors_add_up(
  residual: F64,
  turned: F64,
  root: F64,
  length: F64,
  weight: F64,
  size: F64,
  tolerance: F64,
) {
  require 0.0 <= residual <= 1e12,
    0.0 <= turned <= 3e23,
    0.0 <= root <= 3e23,
    9e-10 <= length <= 3e10,
    lengths.is_root(length, weight)
  require 0.0 <= size <= 1e11,
    0.0 <= tolerance <= 1e11,
    residual <= 5.0 * size + 1e-32,
    length <= 2.1 * size + 1e-32
  require residual * length <= turned * (1.0 + 2e-14) + 1e-23 * weight + 1e-33
  require turned
    <= (root + 2.3 * (4e-14 * (1.01 * (size * length) + 1e-40))) * (1.0 + 4e-14) + 1e-32
  require root <= tolerance * length * (1.0 + 2e-14) + 1e-23 * length
  claim residual <= tolerance + (1e-12 * size + 1e-20)
}
