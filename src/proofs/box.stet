// Why a position that's out of a cell's padded box is clear of the cell.

part of geometry

spec fn are_moderate(corners: [Point]) -> Bool {
  every corner in corners { fits(corner, max_size) }
}

spec fn is_box_around(box: Bounds, corners: [Point]) -> Bool {
  fits(box.low, max_size)
    and fits(box.high, max_size)
    and every corner in corners { box.has(corner) }
}

proof fn padding_is_enough(
  shape: Shape,
  corners: [Point],
  box: Bounds,
  position: Point,
  tolerance: F64,
) {
  require corners.size == shape.corner_count
  require if are_moderate(corners) { is_box_around(box, corners) }

  claim box.padded(tolerance).has(position) or is_clear(shape, corners, position, tolerance)

  if not have_moderate_sizes(corners, position, tolerance) { return }
  prove every local: Point {
    if shape.contains(local)
        and not point_at(shape, offsets(corners, position), local).length() > 0.9 * tolerance {
      box.padded(tolerance).has(position)
    }
  } by {
    is_near_on_each_axis(shape, corners, local, position, tolerance)
    is_near_range(shape, corners, local, box, position, tolerance, 0)
    is_near_range(shape, corners, local, box, position, tolerance, 1)
    is_near_range(shape, corners, local, box, position, tolerance, 2)
  }
}

proof fn is_near_on_each_axis(
  shape: Shape,
  corners: [Point],
  local: Point,
  position: Point,
  tolerance: F64,
) {
  require shape.contains(local),
    corners.size == shape.corner_count,
    have_moderate_sizes(corners, position, tolerance)

  spec point = point_at(shape, offsets(corners, position), local)

  claim point.length() > 0.9 * tolerance or fits(point, 0.95 * tolerance)

  interpolation.point_fits(shape, offsets(corners, position), local, 2.1 * max_size)
  interpolation.length_bounds_coordinates(point, 0.9 * tolerance)
  prove 1.001 * (0.9 * tolerance) <= 0.95 * tolerance
}

// Along one axis, a position that's near a point of the cell is near the range of its corners.
proof fn is_near_range(
  shape: Shape,
  corners: [Point],
  local: Point,
  box: Bounds,
  position: Point,
  tolerance: F64,
  axis: Axis,
) {
  require shape.contains(local), corners.size == shape.corner_count
  require have_moderate_sizes(corners, position, tolerance), is_box_around(box, corners)
  require fits(point_at(shape, offsets(corners, position), local), 0.95 * tolerance)

  spec low = box.low.component(axis)
  spec high = box.high.component(axis)
  spec at = position.component(axis)

  claim low - tolerance <= at <= high + tolerance

  gaps = along(axis, offsets(corners, position))
  prove low.abs() <= max_size and high.abs() <= max_size and at.abs() <= max_size
  prove interpolation.interpolate(shape, gaps, local).abs() <= 0.95 * tolerance
  prove every corner in 0..gaps.size { low - at <= gaps[corner] <= high - at } by {
    gap_is_in_range(box, corners[corner], position, axis)
  }

  range_is_near(shape, gaps, local, low, high, at, tolerance)
}

proof fn gap_is_in_range(box: Bounds, corner: Point, position: Point, axis: Axis) {
  require fits(box.low, max_size),
    fits(box.high, max_size),
    fits(position, max_size),
    box.has(corner)

  spec at = position.component(axis)

  claim box.low.component(axis) - at
      <= (corner - position).component(axis)
      <= box.high.component(axis) - at by {
    cases axis
  }
}

proof fn range_is_near(
  shape: Shape,
  gaps: [F64],
  local: Point,
  low: F64,
  high: F64,
  at: F64,
  tolerance: F64,
) {
  require shape.contains(local), gaps.size == shape.corner_count, min_size <= tolerance <= max_size
  require low.abs() <= max_size, high.abs() <= max_size, at.abs() <= max_size
  require every gap in gaps { low - at <= gap <= high - at }
  require interpolation.interpolate(shape, gaps, local).abs() <= 0.95 * tolerance

  claim low - tolerance <= at <= high + tolerance

  (near, far) = (0.99 * tolerance, 2.1 * max_size)
  prove -far <= low - at and high - at <= far
  prove near - 1e-6 * near.abs() > 0.95 * tolerance
  prove -near + 1e-6 * (-near).abs() < -(0.95 * tolerance)
  padding_survives_rounding(low, at, tolerance)
  padding_survives_rounding(high, at, tolerance)
  if at < low - tolerance { interpolation.stays_in_range(shape, gaps, local, near, far) }
  if at > high + tolerance {
    interpolation.stays_in_range(shape, gaps, local, -far, -near)
  }
}

// This holds even if the tolerance is far under the last digit of `side`, since `at` is a float
// too.
proof fn padding_survives_rounding(side: F64, at: F64, tolerance: F64) {
  require side.abs() <= max_size, at.abs() <= max_size, min_size <= tolerance <= max_size

  claim if at < side - tolerance { side - at >= 0.99 * tolerance }
  claim if at > side + tolerance { side - at <= -(0.99 * tolerance) }

  prove at == at - 0.0
  prove at == at + 0.0
}
