// Interpolating keeps a value between those at the corners, and so bounds a point's length.

part of interpolation

pub proof fn stays_in_range(shape: Shape, v: [F64], local: Point, low: F64, high: F64) {
  require shape.contains(local),
    v.size >= shape.corner_count,
    is_scale(low.abs()),
    is_scale(high.abs())
  require every corner in 0..shape.corner_count { low <= v[corner] <= high }

  claim low - 1e-6 * low.abs() <= interpolate(shape, v, local)
  claim interpolate(shape, v, local) <= high + 1e-6 * high.abs()

  interpolation_rises(shape, v.map(_ => low), v, local)
  interpolation_rises(shape, v, v.map(_ => high), local)
  keeps_a_constant(shape, v.map(_ => low), local, low)
  keeps_a_constant(shape, v.map(_ => high), local, high)
}

pub proof fn stays_within(shape: Shape, values: [F64], local: Point, scale: F64) {
  require shape.contains(local), are_within(shape, values, scale)

  claim interpolate(shape, values, local).abs() <= 1.001 * scale

  stays_in_range(shape, values, local, -scale, scale)
  margin_is_small(interpolate(shape, values, local), scale)
}

proof fn margin_is_small(value: F64, scale: F64) {
  require is_scale(scale), -scale - 1e-6 * (-scale).abs() <= value <= scale + 1e-6 * scale.abs()

  claim value.abs() <= 1.001 * scale
}

pub proof fn point_fits(shape: Shape, corners: [Point], local: Point, scale: F64) {
  require shape.contains(local), is_scale(scale), corners.size >= shape.corner_count
  require every corner in 0..shape.corner_count { fits(corners[corner], scale) }

  claim fits(point_at(shape, corners, local), 1.001 * scale)

  stays_within(shape, along(0, corners), local, scale)
  stays_within(shape, along(1, corners), local, scale)
  stays_within(shape, along(2, corners), local, scale)
}

proof fn keeps_a_constant(shape: Shape, v: [F64], local: Point, c: F64) {
  require shape.contains(local), v.size >= shape.corner_count, is_scale(c.abs())
  require every value in v { identical(value, c) }

  claim c - 1e-6 * c.abs() <= interpolate(shape, v, local) <= c + 1e-6 * c.abs()

  constant_is_kept(shape, [c, c, c, c, c, c, c, c], local, c)
}

proof fn constant_is_kept(shape: Shape, v: [F64], local: Point, c: F64) {
  require shape.contains(local), is_scale(c.abs()), identical(v, [c, c, c, c, c, c, c, c])

  claim c - 1e-6 * c.abs() <= interpolate(shape, v, local) <= c + 1e-6 * c.abs() by { cases shape }
}

// Rounding never swaps two numbers, so this holds exactly.
proof fn interpolation_rises(shape: Shape, v: [F64], w: [F64], local: Point) {
  require shape.contains(local), v.size == w.size >= shape.corner_count
  require every corner in 0..shape.corner_count { are_rising(v[corner], w[corner], 1e26) }

  claim interpolate(shape, v, local) <= interpolate(shape, w, local)

  (r, s, t) = (local.x, local.y, local.z)
  if shape is :wedge {
    triangle_rises(v[..3], w[..3], r, s)
    triangle_rises(v[3..6], w[3..6], r, s)
    between_rises(
      on_triangle(v[0], v[1], v[2], r, s),
      on_triangle(v[3], v[4], v[5], r, s),
      on_triangle(w[0], w[1], w[2], r, s),
      on_triangle(w[3], w[4], w[5], r, s),
      t,
    )
    return
  }

  square_rises(v[..4], w[..4], r, s)
  if shape is :quad { return }
  square_rises(v[4..8], w[4..8], r, s)
}

spec fn are_rising(a: F64, b: F64, limit: F64) -> Bool { -limit <= a <= b <= limit }

proof fn between_rises(a: F64, b: F64, c: F64, d: F64, t: F64) {
  require are_rising(a, c, 1e27), are_rising(b, d, 1e27), 0.0 <= t <= 1.0

  claim between(a, b, t) <= between(c, d, t)
}

proof fn square_rises(v: [F64], w: [F64], r: F64, s: F64) {
  require v.size == w.size == 4, 0.0 <= r <= 1.0, 0.0 <= s <= 1.0
  require every corner in 0..4 { are_rising(v[corner], w[corner], 1e26) }

  claim are_rising(
    on_square(v[0], v[1], v[2], v[3], r, s),
    on_square(w[0], w[1], w[2], w[3], r, s),
    1e27,
  )

  between_rises(v[0], v[1], w[0], w[1], r)
  between_rises(v[3], v[2], w[3], w[2], r)
  between_rises(
    between(v[0], v[1], r),
    between(v[3], v[2], r),
    between(w[0], w[1], r),
    between(w[3], w[2], r),
    s,
  )
}

proof fn triangle_rises(v: [F64], w: [F64], r: F64, s: F64) {
  require v.size == w.size == 3, 0.0 <= r <= 1.0, 0.0 <= s <= 1.0 - r
  require every corner in 0..3 { are_rising(v[corner], w[corner], 1e26) }

  claim are_rising(on_triangle(v[0], v[1], v[2], r, s), on_triangle(w[0], w[1], w[2], r, s), 1e27)

  first = 1.0 - r - s
  prove 0.0 <= first <= 1.0
  prove v[0] * first <= w[0] * first and v[1] * r <= w[1] * r and v[2] * s <= w[2] * s
  prove v[0] * first + v[1] * r <= w[0] * first + w[1] * r
}

// No coordinate of a point is longer than the point.
pub proof fn length_bounds_coordinates(point: Point, length: F64) {
  require is_scale(length), fits(point, 1e26)

  claim point.length() > length or fits(point, 1.001 * length)

  if point.length() > length { return }
  square_bounds(point.x, point.length_squared(), length)
  square_bounds(point.y, point.length_squared(), length)
  square_bounds(point.z, point.length_squared(), length)
}

proof fn square_bounds(x: F64, total: F64, length: F64) {
  require is_scale(length), x.abs() <= 1e26, 0.0 <= x * x <= total <= 1e53, total.sqrt() <= length

  claim x.abs() <= 1.001 * length

  prove if x.abs() > 1.001 * length { x.abs() * x.abs() >= (1.001 * length) * (1.001 * length) }
}

// A cell that's clear of a position at one distance is clear of it at any that's shorter.
pub proof fn stays_clear(shape: Shape, corners: [Point], position: Point, far: F64, near: F64) {
  require corners.size >= shape.corner_count

  claim if near <= far <= max_size and is_clear(shape, corners, position, far) {
    is_clear(shape, corners, position, near)
  }

  prove if min_size <= near <= far <= max_size { 0.9 * near <= 0.9 * far }
}
