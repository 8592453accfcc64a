// Why a point near a chord is little farther from a segment than the chord's ends are, rounding and
// all. A score's square root is a distance times the segment's length, so this works with those.

part of geometry

// Says that the segment is one between two points of a map.
pub spec fn Segment.is_on_map(self) -> Bool {
  claim if result {
    9e-19 <= @weight <= 9e20 and (@reach == @weight or (@reach == 0.0 and @weight == 1.0))
  }

  @start.is_on_map()
    and @dx.abs() <= 2.1e10
    and @dy.abs() <= 2.1e10
    and identical(@weight, @dx * @dx + @dy * @dy)
    and 9e-19 <= @weight <= 9e20
    and (identical(@reach, @weight)
      or (@reach == 0.0 and @dx == 1.0 and @dy == 0.0 and @weight == 1.0))
}

pub proof fn segment_is_on_map(start: Point, end: Point) {
  spec segment = Segment.new(start, end)

  require start.is_on_map(), end.is_on_map(), end.is_clear_of(start)

  claim segment.is_on_map(), identical(segment.start, start)
  claim (segment.reach == 0.0) == (start == end)

  (dx, dy) = (end.x - start.x, end.y - start.y)
  square_is_clear(dx, dy)
  if start == end { unit_has_weight_one(segment.dx, segment.dy) }
}

proof fn unit_has_weight_one(dx: F64, dy: F64) {
  require identical(dx, 1.0), identical(dy, 0.0)
  claim identical(dx * dx + dy * dy, 1.0)

  prove dx * dx == 1.0
}

proof fn square_is_clear(x: F64, y: F64) {
  require x.abs() <= 2.1e10, y.abs() <= 2.1e10
  claim 0.0 <= x * x + y * y <= 9e20
  claim if x.abs() >= 1e-9 or y.abs() >= 1e-9 { x * x + y * y >= 9e-19 }

  claim if x == 0.0 and y == 0.0 { x * x + y * y == 0.0 }
}

pub proof fn limit_is_a_number(segment: Segment, tolerance: F64) {
  require segment.is_on_map(), tolerance >= 0.0
  claim segment.score_at(tolerance) >= 0.0
}

// On a loop, a point that isn't at the start is far enough from it to have a score of its own.
pub proof fn loop_has_scale(segment: Segment, start: Point, point: Point) {
  require segment.is_on_map(),
    segment.reach == 0.0,
    identical(segment.start, start),
    point.is_on_map(),
    point.is_clear_of(start)
  claim segment.score(point) == 0.0 or segment.score(point) >= 5e-19

  (x, y) = (point.x - start.x, point.y - start.y)
  prove x.abs() <= 2.1e10 and y.abs() <= 2.1e10
  square_is_clear(segment.across(x, y), blends.beyond(segment.along(x, y), segment.reach))
}

spec fn Segment.across(self, x: F64, y: F64) -> F64 { x * @dy - y * @dx }
spec fn Segment.along(self, x: F64, y: F64) -> F64 { x * @dx + y * @dy }

// A point's score is the squared length of this vector.
spec fn Segment.residual(self, point: Point) -> Vector {
  (x, y) = (point.x - @start.x, point.y - @start.y)
  Vector {
    x: @across(x, y).abs(),
    y: blends.beyond(@along(x, y), @reach).abs(),
    length: @score(point).sqrt(),
  }
}

pub proof fn score_is_a_number(segment: Segment, point: Point) {
  require segment.is_on_map(), point.is_on_map()
  claim 0.0 <= segment.score(point) <= 1e43,
    lengths.is_root(segment.score(point).sqrt(), segment.score(point))
  claim segment.residual(point).is_valid()

  (x, y) = (point.x - segment.start.x, point.y - segment.start.y)
  (across, along) = (segment.across(x, y), segment.along(x, y))
  beyond = blends.beyond(along, segment.reach)
  prove beyond.abs() <= 1e21
  prove identical(segment.score(point), across * across + beyond * beyond)
  sides_make_a_vector(across, beyond)
}

proof fn sides_make_a_vector(x: F64, y: F64) {
  spec square = x * x + y * y

  require x.abs() <= 2e22, y.abs() <= 2e22

  claim 0.0 <= square <= 1e45, lengths.is_length(square.sqrt(), x, y)
  claim if x.abs() <= 1e21 and y.abs() <= 1e21 { square <= 1e43 }
  claim Vector { x: x.abs(), y: y.abs(), length: square.sqrt() }.is_valid()

  lengths.length_is_like_its_sides(square.sqrt(), x, y)
}

// `xs` and `ys` blend the chord's ends' coordinates into the point's, and `sway` is the length of
// what's left over.
pub proof fn point_is_little_farther(segment: Segment, xs: Blend, ys: Blend, sway: F64) {
  spec (point, from, to) = (
    Point { x: xs.whole, y: ys.whole },
    Point { x: xs.from, y: ys.from },
    Point { x: xs.to, y: ys.to },
  )
  spec root = segment.score(point).sqrt()
  spec farther = max(segment.score(from).sqrt(), segment.score(to).sqrt())
  spec length = segment.weight.sqrt()

  require segment.is_on_map(), point.is_on_map(), from.is_on_map(), to.is_on_map()
  require xs.is_within(1.05e-14 * xs.size), ys.is_within(1.05e-14 * xs.size), xs.size <= 2e11
  require identical(xs.share, ys.share), identical(xs.size, ys.size)
  require lengths.is_length(sway, xs.rest, ys.rest), sway <= 5e10

  claim is_little_farther(
    root,
    farther,
    sway * length,
    xs.size * length,
    segment.reach,
    segment.weight,
  )

  (x, y) = (point.x - segment.start.x, point.y - segment.start.y)
  prove x.abs() <= 2.1e10 and y.abs() <= 2.1e10
  offset = (x * x + y * y).sqrt()
  sides_make_a_vector(x, y)
  sides_are_under(offset, x, y)
  lengths.sqrt_is_root(segment.weight)
  sides_are_under(length, segment.dx, segment.dy)
  size = 2.1 * xs.size + 1.01 * (1.001 * offset + 1e-33)
  larger = 1.01 * (size * (1.001 * length + 1e-33)) + 1e-28
  sizes_are_in_range(xs.size, offset, length)
  residuals_blend(segment, xs, ys, 1.001 * offset + 1e-33, 1.001 * length + 1e-33, size, larger)

  score_is_a_number(segment, point)
  score_is_a_number(segment, from)
  score_is_a_number(segment, to)
  rest = turned(segment, xs.rest, ys.rest)
  sides_are_under(sway, xs.rest, ys.rest)
  turned_is_product(segment, xs.rest, ys.rest, sway)
  lengths.blend_is_no_longer(
    segment.residual(point),
    segment.residual(from),
    segment.residual(to),
    rest,
    xs.share,
    1.1e-13 * larger,
    farther,
  )

  turned_is_product(segment, x, y, offset)
  turned_is_under_residual(
    segment.across(x, y),
    segment.along(x, y),
    segment.reach,
    turned(segment, x, y).length,
    root,
  )
  larger_is_bounded(xs.size, offset, length)
  errors_add_up(
    root,
    farther,
    rest.length,
    sway * length,
    turned(segment, x, y).length,
    offset * length,
    xs.size * length,
    larger,
    segment.reach,
    segment.weight,
  )
}

// The allowance for rounding is a share of the root itself, of the segment's reach, and of the
// block's `extent`, which is a bound on its coordinates times the segment's length.
pub spec fn is_little_farther(
  root: F64,
  farther: F64,
  sway: F64,
  extent: F64,
  reach: F64,
  weight: F64,
) -> Bool {
  root
    <= (farther + sway) * (1.0 + 6e-14)
      + 6.5e-13 * root
      + 3.5e-13 * reach
      + 5.5e-13 * extent
      + 2e-23 * weight
      + 1e-32
}

proof fn sides_are_under(length: F64, x: F64, y: F64) {
  require lengths.is_length(length, x, y)
  claim x.abs() <= 1.001 * length + 1e-33, y.abs() <= 1.001 * length + 1e-33
  claim if x.abs() <= 2.1e10 and y.abs() <= 2.1e10 { length <= 2.98e10 }
}

proof fn sizes_are_in_range(extent: F64, offset: F64, length: F64) {
  spec size = 2.1 * extent + 1.01 * (1.001 * offset + 1e-33)
  spec larger = 1.01 * (size * (1.001 * length + 1e-33)) + 1e-28

  require 1e-33 <= extent <= 2e11, 0.0 <= offset <= 2.98e10, 0.0 <= length <= 2.98e10

  claim 1e-33 <= size <= 1e12, 1.001 * length + 1e-33 <= 3e10, 1e-29 <= larger <= 2e22
}

proof fn larger_is_bounded(extent: F64, offset: F64, length: F64) {
  spec size = 2.1 * extent + 1.01 * (1.001 * offset + 1e-33)
  spec larger = 1.01 * (size * (1.001 * length + 1e-33)) + 1e-28

  require 1e-33 <= extent <= 2e11, 0.0 <= offset <= 2.98e10, 0.0 <= length <= 2.98e10

  claim larger <= 2.13 * (extent * length) + 1.03 * (offset * length) + 1e-21
  claim 0.0 <= extent * length <= 1e23, 0.0 <= offset * length <= 1e23
}

proof fn residuals_blend(
  segment: Segment,
  xs: Blend,
  ys: Blend,
  offset: F64,
  length: F64,
  size: F64,
  larger: F64,
) {
  spec point = segment.residual(Point { x: xs.whole, y: ys.whole })
  spec from = segment.residual(Point { x: xs.from, y: ys.from })
  spec to = segment.residual(Point { x: xs.to, y: ys.to })
  spec rest = turned(segment, xs.rest, ys.rest)

  require segment.is_on_map(),
    xs.is_within(1.05e-14 * xs.size),
    ys.is_within(1.05e-14 * xs.size),
    xs.size <= 2e11
  require identical(xs.share, ys.share), identical(xs.size, ys.size)
  require (xs.whole - segment.start.x).abs() <= offset, (ys.whole - segment.start.y).abs() <= offset
  require 2.1 * xs.size + 1.01 * offset <= size <= 1e12, 1e-29 <= larger
  require blends.is_scaled(size, segment.dx, length, larger),
    blends.is_scaled(size, segment.dy, length, larger)

  claim point.x <= blends.mix(from.x, to.x, xs.share) + rest.x + 1.1e-13 * larger
  claim point.y <= blends.mix(from.y, to.y, xs.share) + rest.y + 1.1e-13 * larger

  blends.offsets_blend(segment.start.y, ys, offset, size)
  (x, y) = (xs.from_start(segment.start.x, size), ys.from_start(segment.start.y, size))
  blends.products_blend(x, segment.dx, length, larger)
  blends.products_blend(x, segment.dy, length, larger)
  blends.products_blend(y, segment.dx, length, larger)
  blends.products_blend(y, segment.dy, length, larger)
  blends.sums_blend(x.times(segment.dy, larger), y.times(segment.dx, larger))
  blends.sums_blend(x.times(segment.dx, larger), y.times(segment.dy, larger))
  blends.sizes_blend(x.times(segment.dy, larger).minus(y.times(segment.dx, larger)), larger)
  blends.overshoots_blend(
    x.times(segment.dx, larger).plus(y.times(segment.dy, larger)),
    larger,
    segment.reach,
  )
}

spec fn turned(segment: Segment, x: F64, y: F64) -> Vector {
  (across, along) = (segment.across(x, y), segment.along(x, y))
  Vector { x: across.abs(), y: along.abs(), length: (across * across + along * along).sqrt() }
}

proof fn turned_is_product(segment: Segment, x: F64, y: F64, length: F64) {
  spec vector = turned(segment, x, y)

  require segment.is_on_map(), x.abs() <= 1e11, y.abs() <= 1e11, lengths.is_length(length, x, y)

  claim vector.is_valid(),
    lengths.is_about_product(vector.length, length, segment.weight.sqrt(), segment.weight)

  sides_make_a_vector(segment.across(x, y), segment.along(x, y))
  lengths.turning_scales_length(
    x,
    y,
    segment.dx,
    segment.dy,
    length,
    segment.weight.sqrt(),
    vector.length,
  )
}

// A point is no farther from a segment's start than its distance and the segment's length allow.
proof fn turned_is_under_residual(across: F64, along: F64, reach: F64, turned: F64, root: F64) {
  spec beyond = blends.beyond(along, reach)

  require 0.0 <= reach <= 1e21, across.abs() <= 1e23, along.abs() <= 1e23
  require Vector { x: across.abs(), y: along.abs(), length: turned }.is_valid()
  require Vector { x: across.abs(), y: beyond.abs(), length: root }.is_valid()

  claim turned <= 2.01 * root + 1.01 * reach + 2e-33

  lengths.length_is_like_its_sides(turned, across.abs(), along.abs())
  lengths.length_is_like_its_sides(root, across.abs(), beyond.abs())
}

proof fn errors_add_up(
  root: F64,
  farther: F64,
  rest: F64,
  sway: F64,
  turned: F64,
  offset: F64,
  extent: F64,
  larger: F64,
  reach: F64,
  weight: F64,
) {
  require 0.0 <= root <= 1e24,
    0.0 <= farther <= 1e24,
    0.0 <= rest <= 1e24,
    0.0 <= sway <= 1e24,
    0.0 <= turned <= 1e24
  require 0.0 <= offset <= 1e24,
    0.0 <= extent <= 1e24,
    0.0 <= larger <= 1e24,
    0.0 <= reach <= 1e21,
    0.0 <= weight <= 1e21
  require root <= (farther + rest + 2.2 * (1.1e-13 * larger)) * (1.0 + 3e-14) + 4e-33
  require rest <= sway * (1.0 + 2e-14) + 1e-23 * weight + 1e-33
  require offset <= turned * (1.0 + 2e-14) + 1e-23 * weight + 1e-33,
    turned <= 2.01 * root + 1.01 * reach + 2e-33
  require larger <= 2.13 * extent + 1.03 * offset + 1e-21
  claim is_little_farther(root, farther, sway, extent, reach, weight)
}
