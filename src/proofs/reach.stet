// Why a cell is clear of a position at any distance that its box doesn't come within.

part of geometry

proof fn box_comes_near(shape: Shape, corners: [Point], box: Bounds, margin: F64) {
  require corners.size == shape.corner_count
  require if are_moderate(corners) { is_box_around(box, corners) }

  claim every position: Point {
    every reach: F64 {
      if margin >= 0.0 {
        box.padded(margin).comes_within(position, reach)
          or is_clear(shape, corners, position, reach)
      }
    }
  } by {
    box_is_close(shape, corners, box, position, reach)
    if are_moderate(corners) and box.has(nearest_of(box, position)) {
      padding_keeps(box, margin, nearest_of(box, position))
    }
  }
}

proof fn padding_keeps(box: Bounds, margin: F64, inner: Point) {
  require fits(box.low, max_size), fits(box.high, max_size), margin >= 0.0, box.has(inner)

  claim box.padded(margin).has(inner)
}

spec fn nearest_of(box: Bounds, position: Point) -> Point {
  vec3(
    nearest_between(box.low.x, box.high.x, position.x),
    nearest_between(box.low.y, box.high.y, position.y),
    nearest_between(box.low.z, box.high.z, position.z),
  )
}

spec fn nearest_between(low: F64, high: F64, at: F64) -> F64 {
  if at < low { low } else if at > high { high } else { at }
}

proof fn box_is_close(shape: Shape, corners: [Point], box: Bounds, position: Point, reach: F64) {
  require corners.size == shape.corner_count
  require if are_moderate(corners) { is_box_around(box, corners) }

  spec inner = nearest_of(box, position)

  claim is_clear(shape, corners, position, reach)
    or (are_moderate(corners) and box.has(inner) and are_close(inner, position, reach))

  if not have_moderate_sizes(corners, position, reach) { return }
  prove box.has(corners[0])
  prove every local: Point {
    if shape.contains(local)
        and not point_at(shape, offsets(corners, position), local).length() > 0.9 * reach {
      are_close(inner, position, reach)
    }
  } by {
    is_near_on_each_axis(shape, corners, local, position, reach)
    gap_follows_cell(shape, corners, local, box, position, reach, 0)
    gap_follows_cell(shape, corners, local, box, position, reach, 1)
    gap_follows_cell(shape, corners, local, box, position, reach, 2)
    gap_is_short(
      gap_between(inner, position),
      point_at(shape, offsets(corners, position), local),
      reach,
    )
  }
}

// Along one axis, the gap to a box is small, or else hardly more than the offset of a point in it.
spec fn is_no_wider(gap: F64, offset: F64, reach: F64) -> Bool {
  0.0 <= gap and (gap <= 0.11 * reach or gap <= 1.001 * offset.abs())
}

proof fn gap_follows_cell(
  shape: Shape,
  corners: [Point],
  local: Point,
  box: Bounds,
  position: Point,
  reach: F64,
  axis: Axis,
) {
  require shape.contains(local), corners.size == shape.corner_count
  require have_moderate_sizes(corners, position, reach), is_box_around(box, corners)

  spec low = box.low.component(axis)
  spec high = box.high.component(axis)
  spec at = position.component(axis)
  spec gaps = along(axis, offsets(corners, position))

  claim is_no_wider(
    apart(nearest_between(low, high, at), at),
    interpolation.interpolate(shape, gaps, local),
    reach,
  )

  prove low.abs() <= max_size and high.abs() <= max_size and at.abs() <= max_size
  prove every corner in 0..gaps.size { low - at <= gaps[corner] <= high - at } by {
    gap_is_in_range(box, corners[corner], position, axis)
  }

  gap_follows_range(shape, gaps, local, low, high, at, reach)
}

proof fn gap_follows_range(
  shape: Shape,
  gaps: [F64],
  local: Point,
  low: F64,
  high: F64,
  at: F64,
  reach: F64,
) {
  require shape.contains(local), gaps.size == shape.corner_count, is_tolerance(reach)
  require low.abs() <= max_size, high.abs() <= max_size, at.abs() <= max_size
  require every gap in gaps { low - at <= gap <= high - at }

  spec gap = apart(nearest_between(low, high, at), at)
  spec offset = interpolation.interpolate(shape, gaps, local)

  claim is_no_wider(gap, offset, reach)

  far = 2.1 * max_size
  prove -far <= low - at and high - at <= far and 0.0 <= gap <= far
  if gap <= 0.11 * reach { return }
  prove gap >= 0.105 * min_size
  interpolation.stays_within(shape, gaps, local, far)
  if at < low {
    interpolation.stays_in_range(shape, gaps, local, gap, far)
    margin_covers_below(gap, offset)
  } else {
    prove at > high and gap == at - high
    turning_keeps_size(at, high)
    interpolation.stays_in_range(shape, gaps, local, -far, high - at)
    margin_covers_above(gap, high - at, offset)
  }
}

proof fn turning_keeps_size(at: F64, high: F64) {
  require at.abs() <= max_size, high.abs() <= max_size, at > high, at - high >= 0.105 * min_size

  claim high - at <= -0.9999 * (at - high) and is_scale((high - at).abs())
}

proof fn margin_covers_below(gap: F64, offset: F64) {
  require is_scale(gap), gap - 1e-6 * gap.abs() <= offset <= 1e25

  claim gap <= 1.001 * offset.abs()
}

proof fn margin_covers_above(gap: F64, side: F64, offset: F64) {
  require is_scale(gap), -1e25 <= side <= -0.9999 * gap, -1e25 <= offset <= side + 1e-6 * side.abs()

  claim gap <= 1.001 * offset.abs()
}

proof fn gap_is_short(gap: Point, offset: Point, reach: F64) {
  require is_tolerance(reach), fits(offset, 0.95 * reach), not offset.length() > 0.9 * reach
  require is_no_wider(gap.x, offset.x, reach),
    is_no_wider(gap.y, offset.y, reach),
    is_no_wider(gap.z, offset.z, reach)

  claim gap.length_squared() <= 0.9 * (reach * reach)

  square_is_no_wider(gap.x, offset.x, reach)
  square_is_no_wider(gap.y, offset.y, reach)
  square_is_no_wider(gap.z, offset.z, reach)
  prove 0.0 <= offset.length_squared() <= 1e49
  root_bounds_square(offset.length_squared(), reach)
}

proof fn square_is_no_wider(gap: F64, offset: F64, reach: F64) {
  require is_tolerance(reach), offset.abs() <= 0.95 * reach, is_no_wider(gap, offset, reach)

  claim gap <= max_size and 0.0 <= gap * gap <= 1.01 * (offset * offset) + 0.013 * (reach * reach)

  prove offset.abs() <= max_size and gap <= max_size
}

proof fn root_bounds_square(square: F64, reach: F64) {
  require is_tolerance(reach), 0.0 <= square <= 1e49, square.sqrt() <= 0.9 * reach

  claim square <= 0.82 * (reach * reach)
}
