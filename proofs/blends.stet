// Follows a point that's near a chord through the steps that work out its score. At each step, its
// number is a blend of the chord's ends' numbers, plus the number for how far it sways. None of
// this is built.
//
// The prover can follow rounding through a product, or through a chain of inequalities, but seldom
// through both at once. So each lemma here does one or the other.

pub spec fn mix(from: F64, to: F64, share: F64) -> F64 { (1.0 - share) * from + share * to }

pub spec fn is_near(a: F64, b: F64, error: F64) -> Bool { a - b <= error and b - a <= error }

// `whole` is about `share` of the way from `from` to `to`, plus `rest`. None of them is over
// `size`.
pub spec data Blend { whole: F64, from: F64, to: F64, rest: F64, share: F64, size: F64 }

pub spec fn Blend.is_within(self, error: F64) -> Bool {
  are_in_range(@from, @to, @share, @size)
    and @whole.abs() <= @size
    and @rest.abs() <= @size
    and is_near(@whole, mix(@from, @to, @share) + @rest, error)
}

spec fn are_in_range(from: F64, to: F64, share: F64, size: F64) -> Bool {
  0.0 <= share <= 1.0 and 1e-33 <= size <= 5e22 and from.abs() <= size and to.abs() <= size
}

proof fn mix_is_bounded(from: F64, to: F64, share: F64, size: F64) {
  require are_in_range(from, to, share, size)
  claim mix(from, to, share).abs() <= 1.01 * size
}

// Swaps one term of a sum for another that's near it.
proof fn near_term(
  whole: F64,
  term: F64,
  other: F64,
  rest: F64,
  size: F64,
  first: F64,
  second: F64,
  total: F64,
) {
  require 1e-33 <= size <= 5e22, whole.abs() <= size, rest.abs() <= size, other.abs() <= 1.01 * size
  require 0.0 <= first <= size,
    0.0 <= second <= size,
    1.01 * (first + second) + 2.5e-15 * size <= total <= size
  require term.abs() <= 2.1 * size, is_near(whole, term + rest, first), is_near(term, other, second)
  claim is_near(whole, other + rest, total)
}

// Measures a point and a chord's ends from `start`.
pub proof fn offsets_blend(start: F64, blend: Blend, offset: F64, size: F64) {
  require blend.is_within(1.05e-14 * blend.size), blend.size <= 3e11, start.abs() <= 1e10
  require (blend.whole - start).abs() <= offset, 2.1 * blend.size + 1.01 * offset <= size <= 1e12
  claim blend.from_start(start, size).is_within(1.3e-14 * size)

  middle = mix(blend.from, blend.to, blend.share)
  after = blend.from_start(start, size)
  mix_is_bounded(blend.from, blend.to, blend.share, blend.size)
  offsets_are_near(start, blend, middle, offset, size)
  mix_is_bounded(after.from, after.to, blend.share, size)
  offsets_mix(start, blend.from, blend.to, blend.share, size)
  near_term(
    after.whole,
    middle - start,
    mix(after.from, after.to, blend.share),
    blend.rest,
    size,
    6e-15 * size,
    4e-15 * size,
    1.3e-14 * size,
  )
}

pub spec fn Blend.from_start(self, start: F64, size: F64) -> Blend {
  Blend { ..self, whole: @whole - start, from: @from - start, to: @to - start, size }
}

proof fn offsets_are_near(start: F64, blend: Blend, middle: F64, offset: F64, size: F64) {
  require 1e-33 <= blend.size <= 3e11, start.abs() <= 1e10, middle.abs() <= 1.01 * blend.size
  require blend.whole.abs() <= blend.size,
    blend.from.abs() <= blend.size,
    blend.to.abs() <= blend.size,
    blend.rest.abs() <= blend.size
  require is_near(blend.whole, middle + blend.rest, 1.05e-14 * blend.size)
  require (blend.whole - start).abs() <= offset, 2.1 * blend.size + 1.01 * offset <= size <= 1e12
  claim blend.size <= size, (blend.whole - start).abs() <= size, start.abs() <= size
  claim (blend.from - start).abs() <= size,
    (blend.to - start).abs() <= size,
    (middle - start).abs() <= size
  claim is_near(blend.whole - start, middle - start + blend.rest, 6e-15 * size)

  prove start.abs() <= 1.001 * (blend.size + offset)
}

proof fn offsets_mix(start: F64, from: F64, to: F64, share: F64, size: F64) {
  require are_in_range(from, to, share, size), start.abs() <= size, size <= 1e12
  claim is_near(mix(from, to, share) - start, mix(from - start, to - start, share), 4e-15 * size)
}

pub spec fn Blend.times(self, factor: F64, size: F64) -> Blend {
  Blend {
    whole: @whole * factor,
    from: @from * factor,
    to: @to * factor,
    rest: @rest * factor,
    share: @share,
    size,
  }
}

pub proof fn products_blend(blend: Blend, factor: F64, length: F64, size: F64) {
  require blend.is_within(1.3e-14 * blend.size), is_scaled(blend.size, factor, length, size)
  claim blend.times(factor, size).is_within(2.3e-14 * size)

  middle = mix(blend.from, blend.to, blend.share)
  mix_is_bounded(blend.from, blend.to, blend.share, blend.size)
  product_is_bounded(blend.whole, blend.size, factor, length, size)
  products_are_near(blend.whole, middle, blend.rest, blend.size, factor, length, size)
  products_mix(blend.from, blend.to, blend.share, blend.size, factor, length, size)
  near_term(
    blend.whole * factor,
    middle * factor,
    mix(blend.from * factor, blend.to * factor, blend.share),
    blend.rest * factor,
    size,
    1.7e-14 * size,
    3e-15 * size,
    2.3e-14 * size,
  )
}

// Says that a number of up to `before`, times `factor`, is at most `after`.
pub spec fn is_scaled(before: F64, factor: F64, length: F64, after: F64) -> Bool {
  1e-33 <= before <= 1e12
    and factor.abs() <= length
    and length <= 3e10
    and 1.01 * (before * length) + 1e-28 <= after <= 2e22
}

proof fn product_is_bounded(a: F64, before: F64, factor: F64, length: F64, after: F64) {
  require a.abs() <= before, is_scaled(before, factor, length, after)
  claim (a * factor).abs() <= after, after >= 1e-29
}

proof fn products_are_near(
  whole: F64,
  middle: F64,
  rest: F64,
  before: F64,
  factor: F64,
  length: F64,
  after: F64,
) {
  require whole.abs() <= before,
    middle.abs() <= 1.01 * before,
    rest.abs() <= before,
    is_scaled(before, factor, length, after)
  require is_near(whole, middle + rest, 1.3e-14 * before)
  claim (middle * factor).abs() <= 2.1 * after
  claim is_near(whole * factor, middle * factor + rest * factor, 1.7e-14 * after) by {
    cases factor >= 0.0
  }
}

proof fn products_mix(
  from: F64,
  to: F64,
  share: F64,
  before: F64,
  factor: F64,
  length: F64,
  after: F64,
) {
  require are_in_range(from, to, share, before), is_scaled(before, factor, length, after)
  require (from * factor).abs() <= after, (to * factor).abs() <= after
  claim is_near(
    mix(from, to, share) * factor,
    mix(from * factor, to * factor, share),
    3e-15 * after,
  )
}

pub spec fn Blend.plus(self, other: Blend) -> Blend {
  Blend {
    whole: @whole + other.whole,
    from: @from + other.from,
    to: @to + other.to,
    rest: @rest + other.rest,
    share: @share,
    size: 2.01 * @size,
  }
}

pub spec fn Blend.minus(self, other: Blend) -> Blend {
  Blend {
    whole: @whole - other.whole,
    from: @from - other.from,
    to: @to - other.to,
    rest: @rest - other.rest,
    share: @share,
    size: 2.01 * @size,
  }
}

pub proof fn sums_blend(a: Blend, b: Blend) {
  require a.is_within(2.3e-14 * a.size),
    b.is_within(2.3e-14 * a.size),
    identical(a.share, b.share),
    identical(a.size, b.size)
  require 1e-29 <= a.size <= 2e22
  claim a.plus(b).is_within(6.8e-14 * a.size), a.minus(b).is_within(6.8e-14 * a.size)

  mix_is_bounded(a.from, a.to, a.share, a.size)
  mix_is_bounded(b.from, b.to, a.share, a.size)
  sums_mix(a.from, a.to, b.from, b.to, a.share, a.size)
  (sum, difference) = (a.plus(b), a.minus(b))
  mix_is_bounded(sum.from, sum.to, a.share, sum.size)
  mix_is_bounded(difference.from, difference.to, a.share, sum.size)
  (p, q) = (mix(a.from, a.to, a.share), mix(b.from, b.to, a.share))
  sums_are_near(a.whole, p, a.rest, b.whole, q, b.rest, a.size)
  near_term(
    sum.whole,
    p + q,
    mix(sum.from, sum.to, a.share),
    sum.rest,
    sum.size,
    5.4e-14 * a.size,
    8e-15 * a.size,
    6.8e-14 * a.size,
  )
  near_term(
    difference.whole,
    p - q,
    mix(difference.from, difference.to, a.share),
    difference.rest,
    sum.size,
    5.4e-14 * a.size,
    8e-15 * a.size,
    6.8e-14 * a.size,
  )
}

proof fn sums_mix(a: F64, b: F64, c: F64, d: F64, share: F64, size: F64) {
  require are_in_range(a, b, share, size), are_in_range(c, d, share, size), size >= 1e-29
  claim is_near(mix(a, b, share) + mix(c, d, share), mix(a + c, b + d, share), 8e-15 * size)
  claim is_near(mix(a, b, share) - mix(c, d, share), mix(a - c, b - d, share), 8e-15 * size)
}

proof fn sums_are_near(a: F64, p: F64, r: F64, b: F64, q: F64, s: F64, size: F64) {
  require 1e-29 <= size <= 2e22, a.abs() <= size, b.abs() <= size, r.abs() <= size, s.abs() <= size
  require p.abs() <= 1.01 * size, q.abs() <= 1.01 * size
  require is_near(a, p + r, 2.3e-14 * size), is_near(b, q + s, 2.3e-14 * size)
  claim is_near(a + b, p + q + (r + s), 5.4e-14 * size),
    is_near(a - b, p - q + (r - s), 5.4e-14 * size)
}

// How far a point is past either end of a segment.
pub spec fn beyond(along: F64, reach: F64) -> F64 {
  past_start = if along > 0.0 { along } else { 0.0 }
  along - if past_start < reach { past_start } else { reach }
}

// A blend is no larger than its parts are. `half` is the size of the blends that it's the sum of.
pub proof fn sizes_blend(blend: Blend, half: F64) {
  require blend.is_within(6.8e-14 * half), identical(blend.size, 2.01 * half), 1e-29 <= half <= 2e22
  claim blend.whole.abs()
    <= mix(blend.from.abs(), blend.to.abs(), blend.share) + blend.rest.abs() + 1.1e-13 * half

  overshoots_blend(blend, half, 0.0)
  prove identical(beyond(blend.whole, 0.0).abs(), blend.whole.abs())
  prove identical(beyond(blend.from, 0.0).abs(), blend.from.abs())
  prove identical(beyond(blend.to, 0.0).abs(), blend.to.abs())
}

// Nor is it farther outside a range.
pub proof fn overshoots_blend(blend: Blend, half: F64, reach: F64) {
  spec (from, to) = (beyond(blend.from, reach).abs(), beyond(blend.to, reach).abs())

  require blend.is_within(6.8e-14 * half),
    identical(blend.size, 2.01 * half),
    1e-29 <= half <= 2e22,
    0.0 <= reach <= 1e21

  claim beyond(blend.whole, reach).abs()
    <= mix(from, to, blend.share) + blend.rest.abs() + 1.1e-13 * half

  mix_is_bounded(blend.from, blend.to, blend.share, blend.size)
  overshoots_mix(blend.from, blend.to, blend.share, blend.size, reach)
  prove from <= blend.size and to <= blend.size
  mix_is_bounded(from, to, blend.share, blend.size)
  overshoots_are_near(
    blend.whole,
    mix(blend.from, blend.to, blend.share),
    blend.rest,
    mix(from, to, blend.share),
    blend.size,
    half,
    reach,
  )
}

proof fn overshoots_mix(from: F64, to: F64, share: F64, size: F64, reach: F64) {
  require are_in_range(from, to, share, size), size >= 1e-29, 0.0 <= reach <= 1e21
  claim beyond(mix(from, to, share), reach).abs()
    <= mix(beyond(from, reach).abs(), beyond(to, reach).abs(), share) + 1.3e-14 * size

  (a, b) = (beyond(from, reach).abs(), beyond(to, reach).abs())
  prove 0.0 <= a <= size and 0.0 <= b <= size and -from <= a and -to <= b
  prove from - reach <= a and to - reach <= b
  mix_is_bounded(from, to, share, size)
  mix_is_bounded(a, b, share, size)
  mix_is_over(from, to, a, b, share, size)
  if reach <= 2.0 * size { mix_is_under(from, to, a, b, share, size, reach) }
  overshoot_is_bounded(mix(from, to, share), mix(a, b, share), size, reach)
}

proof fn mix_is_over(from: F64, to: F64, a: F64, b: F64, share: F64, size: F64) {
  require are_in_range(from, to, share, size),
    size >= 1e-29,
    0.0 <= a <= size,
    0.0 <= b <= size,
    -from <= a,
    -to <= b
  claim 0.0 <= mix(a, b, share), -mix(from, to, share) <= mix(a, b, share) + 1.2e-14 * size
}

proof fn mix_is_under(from: F64, to: F64, a: F64, b: F64, share: F64, size: F64, reach: F64) {
  require are_in_range(from, to, share, size), size >= 1e-29, 0.0 <= a <= size, 0.0 <= b <= size
  require 0.0 <= reach <= 2.0 * size, from - reach <= a, to - reach <= b
  claim mix(from, to, share) - reach <= mix(a, b, share) + 1.2e-14 * size

  mix_keeps_order(from - reach, to - reach, a, b, share, size)
  mix_is_bounded(from, to, share, size)
  orders_add_up(
    mix(from, to, share),
    reach,
    mix(from - reach, to - reach, share),
    mix(a, b, share),
    size,
  )
}

proof fn mix_keeps_order(p: F64, q: F64, a: F64, b: F64, share: F64, size: F64) {
  require are_in_range(a, b, share, size),
    size >= 1e-29,
    p.abs() <= 3.01 * size,
    q.abs() <= 3.01 * size,
    p <= a,
    q <= b
  claim mix(p, q, share).abs() <= 3.1 * size, mix(p, q, share) - mix(a, b, share) <= 5e-15 * size
}

proof fn orders_add_up(middle: F64, reach: F64, shifted: F64, bound: F64, size: F64) {
  require 1e-29 <= size <= 5e22,
    middle.abs() <= 1.01 * size,
    reach.abs() <= 2.0 * size,
    shifted.abs() <= 3.1 * size,
    bound.abs() <= 1.01 * size
  require middle - reach - shifted <= 5e-15 * size, shifted - bound <= 5e-15 * size
  claim middle - reach <= bound + 1.2e-14 * size
}

proof fn overshoot_is_bounded(along: F64, bound: F64, size: F64, reach: F64) {
  require 1e-29 <= size <= 5e22,
    along.abs() <= 1.01 * size,
    0.0 <= bound <= 1.01 * size,
    0.0 <= reach <= 1e21
  require -along <= bound + 1.2e-14 * size,
    reach > 2.0 * size or along - reach <= bound + 1.2e-14 * size
  claim beyond(along, reach).abs() <= bound + 1.3e-14 * size
}

proof fn overshoots_are_near(
  whole: F64,
  middle: F64,
  rest: F64,
  bound: F64,
  size: F64,
  half: F64,
  reach: F64,
) {
  require 1e-29 <= half <= 2e22,
    identical(size, 2.01 * half),
    whole.abs() <= size,
    middle.abs() <= 1.01 * size,
    rest.abs() <= size,
    bound.abs() <= 1.03 * size
  require 0.0 <= reach <= 1e21,
    is_near(whole, middle + rest, 6.8e-14 * half),
    beyond(middle, reach).abs() <= bound + 1.3e-14 * size
  claim beyond(whole, reach).abs() <= bound + rest.abs() + 1.1e-13 * half
}
