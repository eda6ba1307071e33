// Why a cell that comes near a position always has a piece left that no plane can rule out.

part of geometry

spec fn is_tolerance(tolerance: F64) -> Bool { min_size <= tolerance <= max_size }

spec fn Piece.is_sound(self) -> Bool { @patch.is_moderate() and @drift >= 0.0 }

// Some point of the piece has drifted from a `target` that's within 0.9 of the tolerance.
spec fn Piece.comes_near(self, tolerance: F64) -> Bool {
  any local: Point {
    any target: Point { @stands_for(target, local) and is_short(target, tolerance) }
  }
}

// The drift is a distance, so along each axis it allows a little under 1 over the root of 3.
spec fn Piece.stands_for(self, target: Point, local: Point) -> Bool {
  @patch.shape.contains(local) and fits(@point(local) - target, 0.572 * @drift)
}

spec fn Piece.point(self, local: Point) -> Point {
  point_at(@patch.shape, @patch.used_corners(), local)
}

spec fn is_short(target: Point, tolerance: F64) -> Bool {
  fits(target, tolerance) and target.length() <= 0.9 * tolerance
}

spec fn Piece.scale(self, tolerance: F64) -> F64 { @patch.largest_offset() + tolerance }

proof fn witness(piece: Piece, target: Point, local: Point, tolerance: F64) {
  require piece.stands_for(target, local), is_short(target, tolerance)

  claim piece.comes_near(tolerance)
}

proof fn whole_is_near(cell: Geometry, whole: Piece, position: Point, tolerance: F64) {
  require whole.patch.shape == cell.shape, whole.drift == 0.0
  require identical(whole.patch.used_corners(), offsets(cell.used_corners(), position))

  claim is_clear(cell.shape, cell.used_corners(), position, tolerance)
    or (is_tolerance(tolerance) and whole.is_sound() and whole.comes_near(tolerance))

  if not have_moderate_sizes(cell.used_corners(), position, tolerance) { return }
  prove every offset in offsets(cell.used_corners(), position) { fits(offset, max_offset) }
  prove every local: Point {
    if cell.shape.contains(local)
        and not point_at(cell.shape, offsets(cell.used_corners(), position), local).length()
          > 0.9 * tolerance {
      whole.comes_near(tolerance)
    }
  } by {
    is_near_on_each_axis(cell.shape, cell.used_corners(), local, position, tolerance)
    is_its_own_target(whole.point(local), whole.drift, tolerance)
    witness(whole, whole.point(local), local, tolerance)
  }
}

proof fn is_its_own_target(point: Point, drift: F64, tolerance: F64) {
  require is_tolerance(tolerance),
    drift == 0.0,
    fits(point, 0.95 * tolerance),
    not point.length() > 0.9 * tolerance

  claim fits(point - point, 0.572 * drift) and is_short(point, tolerance)

  prove 0.95 * tolerance <= tolerance
}

proof fn scale_bounds(piece: Piece, tolerance: F64) {
  require piece.is_sound(), is_tolerance(tolerance)

  spec scale = piece.scale(tolerance)

  claim min_size <= tolerance <= scale <= 4.0 * max_size and is_scale(scale)
  claim every corner in piece.patch.used_corners() { fits(corner, scale) }

  prove piece.patch.largest_offset() <= scale
}

proof fn a_half_comes_near(whole: Piece, first: Piece, second: Piece, cut: Int, tolerance: F64) {
  spec shape = whole.patch.shape

  require first.patch.shape == shape, second.patch.shape == shape, 0 <= cut < shape.cuts().size
  require are_halves(
    first.patch.corners,
    second.patch.corners,
    whole.patch.corners,
    shape.cuts()[cut],
  )
  require identical(first.drift, whole.rounding(tolerance)), identical(second.drift, first.drift)

  claim if whole.is_sound() and is_tolerance(tolerance) {
    first.is_sound()
      and second.is_sound()
      and if whole.comes_near(tolerance) {
        first.comes_near(tolerance) or second.comes_near(tolerance)
      }
  }

  if not (whole.is_sound() and is_tolerance(tolerance)) { return }
  scale_bounds(whole, tolerance)
  halves_are_moderate(whole.patch, first.patch, second.patch, cut)
  prove first.drift >= 0.0
  prove every local: Point {
    every target: Point {
      if whole.stands_for(target, local) and is_short(target, tolerance) {
        first.comes_near(tolerance) or second.comes_near(tolerance)
      }
    }
  } by {
    a_half_stands_for(whole, first, second, cut, target, local, tolerance)
  }
}

proof fn halves_are_moderate(whole: Patch, first: Patch, second: Patch, cut: Int) {
  require first.shape == whole.shape,
    second.shape == whole.shape,
    0 <= cut < whole.shape.cuts().size
  require whole.is_moderate(),
    are_halves(first.corners, second.corners, whole.corners, whole.shape.cuts()[cut])

  claim are_halves(
    first.used_corners(),
    second.used_corners(),
    whole.used_corners(),
    whole.shape.cuts()[cut],
  )
  claim first.is_moderate() and second.is_moderate()

  edges = whole.shape.cuts()[cut]
  prove every (from, to) in edges {
    fits((whole.corners[from] + whole.corners[to]) * 0.5, max_offset)
  } by {
    middle_fits(whole.corners[from], whole.corners[to])
  }
}

proof fn middle_fits(a: Point, b: Point) {
  require fits(a, max_offset), fits(b, max_offset)

  claim fits((a + b) * 0.5, max_offset)
}

proof fn a_half_stands_for(
  whole: Piece,
  first: Piece,
  second: Piece,
  cut: Int,
  target: Point,
  local: Point,
  tolerance: F64,
) {
  spec shape = whole.patch.shape

  require first.patch.shape == shape, second.patch.shape == shape, 0 <= cut < shape.cuts().size
  require are_halves(
    first.patch.used_corners(),
    second.patch.used_corners(),
    whole.patch.used_corners(),
    shape.cuts()[cut],
  )
  require identical(first.drift, whole.rounding(tolerance)), identical(second.drift, first.drift)
  require whole.is_sound(),
    is_tolerance(tolerance),
    whole.stands_for(target, local),
    is_short(target, tolerance)

  claim first.comes_near(tolerance) or second.comes_near(tolerance)

  scale = whole.scale(tolerance)
  place = interpolation.place_in_half(shape, cut, local)
  half = if place.is_first { first } else { second }
  (before, after) = (whole.point(local), half.point(place.local))
  scale_bounds(whole, tolerance)
  interpolation.point_fits(shape, whole.patch.used_corners(), local, scale)
  interpolation.halves_cover(
    shape,
    cut,
    first.patch.used_corners(),
    second.patch.used_corners(),
    whole.patch.used_corners(),
    local,
    scale,
  )
  drift_covers_halving(before.x, after.x, target.x, whole.drift, scale)
  drift_covers_halving(before.y, after.y, target.y, whole.drift, scale)
  drift_covers_halving(before.z, after.z, target.z, whole.drift, scale)
  witness(half, target, place.local, tolerance)
}

proof fn drift_covers_halving(before: F64, after: F64, target: F64, drift: F64, scale: F64) {
  require is_scale(scale), before.abs() <= 1.001 * scale, target.abs() <= scale, drift >= 0.0
  require (before - target).abs() <= 0.572 * drift, (before - after).abs() <= 1.1e-14 * scale

  claim (after - target).abs() <= 0.572 * (drift + rounding_share * scale)

  prove after.abs() <= 1.01 * scale

  if drift >= 3.6 * scale {
    // So much drift would cover any two points of this size.
    prove drift + rounding_share * scale >= 3.6 * scale
    prove 0.572 * (drift + rounding_share * scale) >= 0.572 * (3.6 * scale)
    prove (after - target).abs() <= 0.572 * (3.6 * scale)
  }
}

proof fn clearance_rules_out(piece: Piece, clearance: F64, tolerance: F64) {
  require piece.patch.has_clearance(clearance),
    clearance > sure_share * tolerance + piece.rounding(tolerance)

  claim if piece.is_sound() and is_tolerance(tolerance) { not piece.comes_near(tolerance) }

  if not (piece.is_sound() and is_tolerance(tolerance)) { return }
  scale_bounds(piece, tolerance)
  prove clearance > 0.0
  prove every unit: Point {
    if is_unit(unit)
        and every corner in piece.patch.used_corners() { is_behind(corner, unit, clearance) } {
      not piece.comes_near(tolerance)
    }
  } by {
    prove every local: Point {
      every target: Point {
        not (piece.stands_for(target, local) and is_short(target, tolerance))
      }
    } by {
      plane_rules_out(piece, unit, clearance, target, local, tolerance)
    }
  }
}

proof fn plane_rules_out(
  piece: Piece,
  unit: Point,
  clearance: F64,
  target: Point,
  local: Point,
  tolerance: F64,
) {
  require piece.is_sound(), is_tolerance(tolerance), is_unit(unit)
  require clearance > sure_share * tolerance + piece.rounding(tolerance)
  require every corner in piece.patch.used_corners() { is_behind(corner, unit, clearance) }

  claim not (piece.stands_for(target, local) and is_short(target, tolerance))

  if not (piece.stands_for(target, local) and is_short(target, tolerance)) { return }
  (shape, corners, scale) = (piece.patch.shape, piece.patch.used_corners(), piece.scale(tolerance))
  scale_bounds(piece, tolerance)
  interpolation.unit_fits(unit)
  clearance_is_moderate(corners[0], unit, clearance, piece.drift, tolerance, scale)
  interpolation.point_fits(shape, corners, local, scale)
  interpolation.stays_behind(shape, corners, local, unit, clearance, scale)
  interpolation.length_bounds_depth(target, unit, 0.9 * tolerance)
  drift_bounds_depth(piece.point(local), target, unit, piece.drift, scale)
  depths_disagree(
    -piece.point(local).dot(unit),
    -target.dot(unit),
    clearance,
    piece.drift,
    tolerance,
    scale,
  )
}

proof fn clearance_is_moderate(
  corner: Point,
  unit: Point,
  clearance: F64,
  drift: F64,
  tolerance: F64,
  scale: F64,
) {
  require is_scale(scale),
    min_size <= tolerance <= scale,
    drift >= 0.0,
    fits(corner, scale),
    fits(unit, 1.001)
  require is_behind(corner, unit, clearance),
    clearance > sure_share * tolerance + (drift + rounding_share * scale)

  claim 1.9e-14 * scale <= clearance <= 10.0 * scale and drift <= 4.0 * scale

  prove -corner.dot(unit) <= 4.0 * scale
  prove drift <= drift + rounding_share * scale <= clearance
}

proof fn drift_bounds_depth(point: Point, target: Point, unit: Point, drift: F64, scale: F64) {
  require is_scale(scale), 0.0 <= drift <= 4.0 * scale, is_unit(unit), fits(unit, 1.001)
  require fits(point, 1.001 * scale), fits(target, scale), fits(point - target, 0.572 * drift)

  claim -point.dot(unit) <= -target.dot(unit) + (0.995 * drift + 6e-15 * scale)

  interpolation.size_bounds_depth(point - target, unit, 0.572 * drift, scale)
  prove ((point - target).dot(unit) - (point.dot(unit) - target.dot(unit))).abs() <= 5e-15 * scale
  prove point.dot(unit).abs() <= 3.1 * scale and target.dot(unit).abs() <= 3.1 * scale
  depths_subtract(point.dot(unit), target.dot(unit), (point - target).dot(unit), drift, scale)
}

proof fn depths_subtract(a: F64, b: F64, apart: F64, drift: F64, scale: F64) {
  require is_scale(scale),
    0.0 <= drift <= 4.0 * scale,
    a.abs() <= 3.1 * scale,
    b.abs() <= 3.1 * scale,
    apart.abs() <= 1e27
  require (apart - (a - b)).abs() <= 5e-15 * scale,
    -apart <= 1.735 * (0.572 * drift) + 1e-18 * scale

  claim -a <= -b + (0.995 * drift + 6e-15 * scale)
}

proof fn depths_disagree(
  depth: F64,
  target_depth: F64,
  clearance: F64,
  drift: F64,
  tolerance: F64,
  scale: F64,
) {
  require is_scale(scale),
    min_size <= tolerance <= scale,
    0.0 <= drift <= 4.0 * scale,
    clearance <= 10.0 * scale
  require clearance > sure_share * tolerance + (drift + rounding_share * scale)
  require depth >= 0.9999 * clearance - 1.6e-14 * scale,
    -1e27 <= target_depth <= 1.0001 * (0.9 * tolerance)

  claim depth > target_depth + (0.995 * drift + 6e-15 * scale)

  prove target_depth + (0.995 * drift + 6e-15 * scale)
    <= 1.0001 * (0.9 * tolerance) + (0.995 * drift + 6e-15 * scale)
}
