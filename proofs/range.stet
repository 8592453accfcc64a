// Why a block's bounds are enough to show that its points are in range, without testing each one.

part of outline

// What `Group.is_clearly_ordinary` tests, given the highest of a block's squared sways.
spec fn is_bounded_block(from: Point, to: Point, widest: F64) -> Bool {
  chord = (to.x - from.x).abs() + (to.y - from.y).abs()
  from.x.abs() + from.y.abs() + (chord + slack_of(from, to, widest)) < 1e12
}

proof fn bounded_block_is_in_range(place: Place, widest: F64) {
  spec (from, to, point) = (place.from, place.to, place.point)

  require 0 <= place.step < block,
    place.squared_sway() <= widest,
    is_bounded_block(from, to, widest)

  claim point.is_in_range()

  (x, y) = (sway_of(from.x, to.x, point.x, place.step), sway_of(from.y, to.y, point.y, place.step))
  sides_leave_room(
    from.x.abs(),
    from.y.abs(),
    (to.x - from.x).abs(),
    (to.y - from.y).abs(),
    widest.sqrt(),
  )
  sides_are_under_root(x, y, widest)
  coordinate_is_in_range(from.x, to.x, point.x, place.step, widest.sqrt())
  coordinate_is_in_range(from.y, to.y, point.y, place.step, widest.sqrt())
}

// Near the limit, the margin is about 1, which is far more than any rounding.
proof fn sides_leave_room(x: F64, y: F64, dx: F64, dy: F64, sway: F64) {
  require not (x < 0.0), not (y < 0.0), not (dx < 0.0), not (dy < 0.0), not (sway < 0.0)
  require x + y + (dx + dy + (sway + margin * (sway + (dx + dy) + x + y))) < 1e12
  claim 0.0 <= sway <= 1e12, x <= 1e12, y <= 1e12, dx <= 1e12, dy <= 1e12
  claim x + dx + sway <= 1e12 - 0.5, y + dy + sway <= 1e12 - 0.5

  prove 0.0 <= dx + dy <= 1e12 and 0.0 <= sway <= 1e12 and 0.0 <= x <= 1e12 and 0.0 <= y <= 1e12
  prove 0.0 <= dx <= 1e12 and 0.0 <= dy <= 1e12
}

proof fn sides_are_under_root(x: F64, y: F64, widest: F64) {
  require x * x + y * y <= widest, widest.sqrt() <= 1e12
  claim x.abs() <= widest.sqrt() + 0.1, y.abs() <= widest.sqrt() + 0.1

  square = x * x + y * y
  lengths.sqrt_is_root(square)
}

proof fn coordinate_is_in_range(from: F64, to: F64, point: F64, step: Int, sway: F64) {
  spec steady = steady_coordinate(from, to, step % 4, step / 4)

  require 0 <= step < block, 0.0 <= sway <= 1e12, from.abs() <= 1e12, (to - from).abs() <= 1e12
  require from.abs() + (to - from).abs() + sway <= 1e12 - 0.5
  require sway_of(from, to, point, step).abs() <= sway + 0.1

  claim point.abs() <= 1e12

  prove steady.abs() <= from.abs() + (to - from).abs() + 0.1 by {
    unfold steady_coordinate(from, to, step % 4, step / 4) 4
    strides_stay_on_chord(from, to - from, F64(step % 4) / F64(block))
    cases step / 4
  }

  prove steady.abs() <= 3e12
  prove point.abs() <= 5e12
}

proof fn strides_stay_on_chord(from: F64, chord: F64, first: F64) {
  spec (steady, stride) = (from + chord * first, chord * (4.0 / F64(block)))
  spec farthest = from.abs() + chord.abs() + 0.1

  require from.abs() <= 1e12, chord.abs() <= 1e12, 0.0 <= first <= 0.19

  claim steady.abs() <= farthest, (steady + stride).abs() <= farthest
  claim (steady + stride + stride).abs() <= farthest
  claim (steady + stride + stride + stride).abs() <= farthest
}
