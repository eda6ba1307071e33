// Why a cell is clear of a position at any distance that its box doesn't come within.

part of geometry

proof fn box_comes_near(shape: Shape, corners: [Point], box: Bounds, margin: F64) {
  require corners.size == shape.corner_count
  require if are_moderate(corners) { is_box_around(box, corners) }

  claim every position: Point {
    every radius: F64 {
      if margin >= 0.0 {
        box.padded(margin).comes_within(position, radius)
          or is_clear(shape, corners, position, radius)
      }
    }
  } by {
    box_is_close(shape, corners, box, position, radius)
    if are_moderate(corners) and box.has(nearest_in_box(box, position)) {
      padding_keeps(box, margin, nearest_in_box(box, position))
    }
  }
}

proof fn padding_keeps(box: Bounds, margin: F64, inner: Point) {
  require fits(box.low, max_size), fits(box.high, max_size), margin >= 0.0, box.has(inner)

  claim box.padded(margin).has(inner)
}

spec fn nearest_in_box(box: Bounds, position: Point) -> Point {
  vec3(
    nearest_between(box.low.x, box.high.x, position.x),
    nearest_between(box.low.y, box.high.y, position.y),
    nearest_between(box.low.z, box.high.z, position.z),
  )
}

spec fn nearest_between(low: F64, high: F64, at: F64) -> F64 {
  if at < low { low } else if at > high { high } else { at }
}

proof fn box_is_close(shape: Shape, corners: [Point], box: Bounds, position: Point, radius: F64) {
  require corners.size == shape.corner_count
  require if are_moderate(corners) { is_box_around(box, corners) }

  spec inner = nearest_in_box(box, position)

  claim is_clear(shape, corners, position, radius)
    or (are_moderate(corners) and box.has(inner) and are_close(inner, position, radius))

  if not have_moderate_sizes(corners, position, radius) { return }
  prove box.has(corners[0])
  prove every local: Point {
    if shape.contains(local)
        and not point_at(shape, offsets(corners, position), local).length() > 0.9 * radius {
      are_close(inner, position, radius)
    }
  } by {
    is_near_on_each_axis(shape, corners, local, position, radius)
    gap_follows_cell(shape, corners, local, box, position, radius, 0)
    gap_follows_cell(shape, corners, local, box, position, radius, 1)
    gap_follows_cell(shape, corners, local, box, position, radius, 2)
    gap_is_short(
      gap_between(inner, position),
      point_at(shape, offsets(corners, position), local),
      radius,
    )
  }
}

// Along one axis, the gap to a box is small, or else hardly more than the offset of a point in it.
spec fn follows_offset(gap: F64, offset: F64, radius: F64) -> Bool {
  0.0 <= gap and (gap <= 0.11 * radius or gap <= 1.001 * offset.abs())
}

proof fn gap_follows_cell(
  shape: Shape,
  corners: [Point],
  local: Point,
  box: Bounds,
  position: Point,
  radius: F64,
  axis: Axis,
) {
  require shape.contains(local), corners.size == shape.corner_count
  require have_moderate_sizes(corners, position, radius), is_box_around(box, corners)

  spec low = box.low.component(axis)
  spec high = box.high.component(axis)
  spec at = position.component(axis)
  spec gaps = along(axis, offsets(corners, position))

  claim follows_offset(
    apart(nearest_between(low, high, at), at),
    interpolation.interpolate(shape, gaps, local),
    radius,
  )

  prove low.abs() <= max_size and high.abs() <= max_size and at.abs() <= max_size
  prove every corner in 0..gaps.size { low - at <= gaps[corner] <= high - at } by {
    gap_is_in_range(box, corners[corner], position, axis)
  }

  gap_follows_range(shape, gaps, local, low, high, at, radius)
}

proof fn gap_follows_range(
  shape: Shape,
  gaps: [F64],
  local: Point,
  low: F64,
  high: F64,
  at: F64,
  radius: F64,
) {
  require shape.contains(local), gaps.size == shape.corner_count, is_tolerance(radius)
  require low.abs() <= max_size, high.abs() <= max_size, at.abs() <= max_size
  require every gap in gaps { low - at <= gap <= high - at }

  spec gap = apart(nearest_between(low, high, at), at)
  spec offset = interpolation.interpolate(shape, gaps, local)

  claim follows_offset(gap, offset, radius)

  far = 2.1 * max_size
  prove -far <= low - at and high - at <= far and 0.0 <= gap <= far
  if gap <= 0.11 * radius { return }
  prove gap >= 0.105 * min_size
  interpolation.stays_within(shape, gaps, local, far)
  if at < low {
    interpolation.stays_in_range(shape, gaps, local, gap, far)
    margin_covers_below(gap, offset)
  } else {
    prove at > high and gap == at - high
    turning_keeps_size(at, high)
    interpolation.stays_in_range(shape, gaps, local, -far, high - at)
    margin_covers_above(gap, high - at, offset)
  }
}

proof fn turning_keeps_size(at: F64, high: F64) {
  require at.abs() <= max_size, high.abs() <= max_size, at > high, at - high >= 0.105 * min_size

  claim high - at <= -0.9999 * (at - high) and is_scale((high - at).abs())
}

proof fn margin_covers_below(gap: F64, offset: F64) {
  require is_scale(gap), gap - 1e-6 * gap.abs() <= offset <= 1e25

  claim gap <= 1.001 * offset.abs()
}

proof fn margin_covers_above(gap: F64, side: F64, offset: F64) {
  require is_scale(gap), -1e25 <= side <= -0.9999 * gap, -1e25 <= offset <= side + 1e-6 * side.abs()

  claim gap <= 1.001 * offset.abs()
}

proof fn gap_is_short(gap: Point, offset: Point, radius: F64) {
  require is_tolerance(radius), fits(offset, 0.95 * radius), not offset.length() > 0.9 * radius
  require follows_offset(gap.x, offset.x, radius),
    follows_offset(gap.y, offset.y, radius),
    follows_offset(gap.z, offset.z, radius)

  claim gap.length_squared() <= 0.9 * (radius * radius)

  square_follows_offset(gap.x, offset.x, radius)
  square_follows_offset(gap.y, offset.y, radius)
  square_follows_offset(gap.z, offset.z, radius)
  prove 0.0 <= offset.length_squared() <= 1e49
  root_bounds_square(offset.length_squared(), radius)
}

proof fn square_follows_offset(gap: F64, offset: F64, radius: F64) {
  require is_tolerance(radius), offset.abs() <= 0.95 * radius, follows_offset(gap, offset, radius)

  claim gap <= max_size and 0.0 <= gap * gap <= 1.01 * (offset * offset) + 0.013 * (radius * radius)
}

proof fn root_bounds_square(square: F64, radius: F64) {
  require is_tolerance(radius), 0.0 <= square <= 1e49, square.sqrt() <= 0.9 * radius

  claim square <= 0.82 * (radius * radius)
}
