// A plane that has all of a cell's corners behind it has the whole cell behind it, however warped.

part of interpolation

// Each axis that's interpolated may lose this much of a distance to rounding.
spec fn lessened(distance: F64, scale: F64) -> F64 { 0.99999 * distance - 5e-15 * scale }

pub proof fn stays_behind(
  shape: Shape,
  c: [Point],
  local: Point,
  unit: Point,
  distance: F64,
  scale: F64,
) {
  require shape.contains(local), c.size == shape.corner_count, is_scale(scale), is_unit(unit)
  require 1.9e-14 * scale <= distance <= 10.0 * scale
  require every corner in c { fits(corner, scale) and is_behind(corner, unit, distance) }

  claim is_behind(point_at(shape, c, local), unit, 0.9999 * distance - 1.6e-14 * scale)

  (r, s, t) = (local.x, local.y, local.z)
  twice = lessened(lessened(distance, scale), scale)
  unit_fits(unit)
  lessening_is_small(distance, scale)
  match shape {
    :quad => {
      square_stays_behind(c[0], c[1], c[2], c[3], r, s, unit, distance, scale)
      prove identical(point_at(shape, c, local), square_point(c[0], c[1], c[2], c[3], r, s))
    }
    :wedge => {
      (bottom, top) =
        (triangle_point(c[0], c[1], c[2], r, s), triangle_point(c[3], c[4], c[5], r, s))
      triangle_stays_behind(c[0], c[1], c[2], r, s, unit, distance, scale)
      triangle_stays_behind(c[3], c[4], c[5], r, s, unit, distance, scale)
      line_stays_behind(bottom, top, t, unit, twice, scale)
      prove identical(point_at(shape, c, local), line_point(bottom, top, t))
    }
    :brick => {
      (bottom, top) =
        (square_point(c[0], c[1], c[2], c[3], r, s), square_point(c[4], c[5], c[6], c[7], r, s))
      square_stays_behind(c[0], c[1], c[2], c[3], r, s, unit, distance, scale)
      square_stays_behind(c[4], c[5], c[6], c[7], r, s, unit, distance, scale)
      line_stays_behind(bottom, top, t, unit, twice, scale)
      prove identical(point_at(shape, c, local), line_point(bottom, top, t))
    }
  }
}

pub proof fn unit_fits(unit: Point) {
  require is_unit(unit)

  claim fits(unit, 1.001)
}

proof fn lessening_is_small(distance: F64, scale: F64) {
  require is_scale(scale), 1.9e-14 * scale <= distance <= 10.0 * scale

  spec once = lessened(distance, scale)
  spec twice = lessened(once, scale)

  claim 0.0 <= twice <= once <= distance and scale <= 1.005 * scale
  claim 0.9999 * distance - 1.6e-14 * scale <= lessened(twice, scale) <= twice
}

spec fn line_point(a: Point, b: Point, t: F64) -> Point {
  vec3(between(a.x, b.x, t), between(a.y, b.y, t), between(a.z, b.z, t))
}

spec fn square_point(a: Point, b: Point, c: Point, d: Point, r: F64, s: F64) -> Point {
  line_point(line_point(a, b, r), line_point(d, c, r), s)
}

spec fn triangle_point(a: Point, b: Point, c: Point, r: F64, s: F64) -> Point {
  vec3(
    on_triangle(a.x, b.x, c.x, r, s),
    on_triangle(a.y, b.y, c.y, r, s),
    on_triangle(a.z, b.z, c.z, r, s),
  )
}

proof fn line_stays_behind(a: Point, b: Point, t: F64, unit: Point, distance: F64, scale: F64) {
  require is_scale(scale), 0.0 <= t <= 1.0, fits(unit, 1.001), 0.0 <= distance <= 10.0 * scale
  require fits(a, 1.005 * scale),
    fits(b, 1.005 * scale),
    is_behind(a, unit, distance),
    is_behind(b, unit, distance)

  claim is_behind(line_point(a, b, t), unit, lessened(distance, scale))

  dot_follows_line(a, b, t, unit, scale)
  between_rises(a.dot(unit), b.dot(unit), -distance, -distance, t)
  keeps_distance(
    line_point(a, b, t).dot(unit),
    between(a.dot(unit), b.dot(unit), t),
    between(-distance, -distance, t),
    distance,
    4.5e-15 * scale,
    scale,
  )
  prove 0.999995 * distance - 1.01 * (4.5e-15 * scale) - 1e-18 * scale >= lessened(distance, scale)
}

proof fn dot_follows_line(a: Point, b: Point, t: F64, unit: Point, scale: F64) {
  require is_scale(scale),
    0.0 <= t <= 1.0,
    fits(unit, 1.001),
    fits(a, 1.005 * scale),
    fits(b, 1.005 * scale)

  claim (line_point(a, b, t).dot(unit) - between(a.dot(unit), b.dot(unit), t)).abs()
    <= 4.5e-15 * scale
}

// `dot` is within `error` of a value that's about `distance` behind the plane.
proof fn keeps_distance(dot: F64, near: F64, limit: F64, distance: F64, error: F64, scale: F64) {
  require is_scale(scale),
    0.0 <= distance <= 10.0 * scale,
    0.0 <= error <= 1e-14 * scale,
    dot.abs() <= 1e27,
    near.abs() <= 1e27
  require (dot - near).abs() <= error, near <= limit, limit <= -0.999999 * distance + 1e-20 * scale

  claim -dot >= 0.999995 * distance - 1.01 * error - 1e-18 * scale by { cases dot - near >= 0.0 }
}

proof fn square_stays_behind(
  a: Point,
  b: Point,
  c: Point,
  d: Point,
  r: F64,
  s: F64,
  unit: Point,
  distance: F64,
  scale: F64,
) {
  require is_scale(scale),
    0.0 <= r <= 1.0,
    0.0 <= s <= 1.0,
    fits(unit, 1.001),
    1.9e-14 * scale <= distance <= 10.0 * scale
  require fits(a, scale), fits(b, scale), fits(c, scale), fits(d, scale)
  require is_behind(a, unit, distance),
    is_behind(b, unit, distance),
    is_behind(c, unit, distance),
    is_behind(d, unit, distance)

  claim fits(square_point(a, b, c, d, r, s), 1.005 * scale)
  claim is_behind(square_point(a, b, c, d, r, s), unit, lessened(lessened(distance, scale), scale))

  lessening_is_small(distance, scale)
  line_stays_behind(a, b, r, unit, distance, scale)
  line_stays_behind(d, c, r, unit, distance, scale)
  square_is_bounded(a.x, b.x, c.x, d.x, r, s, scale)
  square_is_bounded(a.y, b.y, c.y, d.y, r, s, scale)
  square_is_bounded(a.z, b.z, c.z, d.z, r, s, scale)
  line_stays_behind(
    line_point(a, b, r),
    line_point(d, c, r),
    s,
    unit,
    lessened(distance, scale),
    scale,
  )
}

proof fn square_is_bounded(a: F64, b: F64, c: F64, d: F64, r: F64, s: F64, scale: F64) {
  require is_scale(scale), 0.0 <= r <= 1.0, 0.0 <= s <= 1.0
  require a.abs() <= scale, b.abs() <= scale, c.abs() <= scale, d.abs() <= scale

  claim between(a, b, r).abs() <= 1.005 * scale and between(d, c, r).abs() <= 1.005 * scale
  claim on_square(a, b, c, d, r, s).abs() <= 1.005 * scale

  stays_within(:quad, [a, b, c, d], vec3(r, s, 0.0), scale)
}

proof fn triangle_is_bounded(a: F64, b: F64, c: F64, r: F64, s: F64, scale: F64) {
  require is_scale(scale), 0.0 <= r <= 1.0, 0.0 <= s <= 1.0 - r
  require a.abs() <= scale, b.abs() <= scale, c.abs() <= scale

  claim on_triangle(a, b, c, r, s).abs() <= 1.005 * scale
}

proof fn triangle_stays_behind(
  a: Point,
  b: Point,
  c: Point,
  r: F64,
  s: F64,
  unit: Point,
  distance: F64,
  scale: F64,
) {
  require is_scale(scale),
    0.0 <= r <= 1.0,
    0.0 <= s <= 1.0 - r,
    fits(unit, 1.001),
    1.9e-14 * scale <= distance <= 10.0 * scale
  require fits(a, scale), fits(b, scale), fits(c, scale)
  require is_behind(a, unit, distance), is_behind(b, unit, distance), is_behind(c, unit, distance)

  claim fits(triangle_point(a, b, c, r, s), 1.005 * scale)
  claim is_behind(triangle_point(a, b, c, r, s), unit, lessened(lessened(distance, scale), scale))

  triangle_is_bounded(a.x, b.x, c.x, r, s, scale)
  triangle_is_bounded(a.y, b.y, c.y, r, s, scale)
  triangle_is_bounded(a.z, b.z, c.z, r, s, scale)
  q = 1.0 - r - s
  nearer = 0.999999 * distance - 4e-15 * scale
  share_stays_behind(a, q, unit, distance, scale)
  share_stays_behind(b, r, unit, distance, scale)
  share_stays_behind(c, s, unit, distance, scale)
  shares_add_up(r, s, nearer, scale)
  dot_follows_sum(
    a * q,
    b * r,
    c * s,
    vec3(share_of(scale, q), share_of(scale, r), share_of(scale, s)),
    unit,
    scale,
  )
  dots = (a * q).dot(unit) + (b * r).dot(unit) + (c * s).dot(unit)
  limit = depth_of(nearer, q, scale) + depth_of(nearer, r, scale) + depth_of(nearer, s, scale)
  keeps_distance(triangle_point(a, b, c, r, s).dot(unit), dots, limit, nearer, 4e-15 * scale, scale)
  prove 0.999995 * nearer - 1.01 * (4e-15 * scale) - 1e-18 * scale
    >= lessened(lessened(distance, scale), scale)
}

// These two bound a corner's part in a triangle's point: its size, and its dot product.
spec fn share_of(scale: F64, weight: F64) -> F64 { 1.001 * scale * weight + 1e-22 * scale }

spec fn depth_of(distance: F64, weight: F64, scale: F64) -> F64 {
  -distance * weight + 1e-21 * scale
}

proof fn share_stays_behind(a: Point, weight: F64, unit: Point, distance: F64, scale: F64) {
  require is_scale(scale), 0.0 <= weight <= 1.0, fits(unit, 1.001), fits(a, scale)
  require 0.0 <= distance <= 10.0 * scale, is_behind(a, unit, distance)

  claim fits(a * weight, share_of(scale, weight)) and 0.0 <= share_of(scale, weight) <= 2.0 * scale
  claim (a * weight).dot(unit) <= depth_of(0.999999 * distance - 4e-15 * scale, weight, scale)

  prove ((a * weight).dot(unit) - a.dot(unit) * weight).abs()
    <= 2.6e-15 * scale * weight + 1e-22 * scale
  prove a.dot(unit) * weight <= -distance * weight

  share_keeps_distance((a * weight).dot(unit), a.dot(unit) * weight, weight, distance, scale)
}

proof fn share_keeps_distance(dot: F64, near: F64, weight: F64, distance: F64, scale: F64) {
  require is_scale(scale),
    0.0 <= weight <= 1.0,
    0.0 <= distance <= 10.0 * scale,
    dot.abs() <= 1e27,
    near.abs() <= 1e27
  require (dot - near).abs() <= 2.6e-15 * scale * weight + 1e-22 * scale, near <= -distance * weight

  claim dot <= depth_of(0.999999 * distance - 4e-15 * scale, weight, scale) by {
    cases dot - near >= 0.0
  }
}

proof fn shares_add_up(r: F64, s: F64, distance: F64, scale: F64) {
  require is_scale(scale), 0.0 <= r <= 1.0, 0.0 <= s <= 1.0 - r, 0.0 <= distance <= 10.0 * scale

  spec q = 1.0 - r - s

  claim share_of(scale, q) + share_of(scale, r) + share_of(scale, s) <= 1.01 * scale
  claim depth_of(distance, q, scale) + depth_of(distance, r, scale) + depth_of(distance, s, scale)
    <= -0.999999 * distance + 1e-20 * scale
}

proof fn dot_follows_sum(a: Point, b: Point, c: Point, sizes: Point, unit: Point, scale: F64) {
  require is_scale(scale), fits(unit, 1.001), fits(a, sizes.x), fits(b, sizes.y), fits(c, sizes.z)
  require 0.0 <= sizes.x <= 2.0 * scale,
    0.0 <= sizes.y <= 2.0 * scale,
    0.0 <= sizes.z <= 2.0 * scale
  require sizes.x + sizes.y + sizes.z <= 1.01 * scale

  claim ((a + b + c).dot(unit) - (a.dot(unit) + b.dot(unit) + c.dot(unit))).abs() <= 4e-15 * scale
}

// A point is no farther behind a plane through the origin than its length.
pub proof fn length_bounds_depth(point: Point, unit: Point, length: F64) {
  require is_scale(length), fits(point, 1e26), point.length() <= length, is_unit(unit)

  claim -point.dot(unit) <= 1.0001 * length

  unit_fits(unit)
  length_bounds_coordinates(point, length)
  scales_to_a_unit(point, length)
  units_overlap(point / length, unit)
}

proof fn scales_to_a_unit(point: Point, length: F64) {
  require is_scale(length), fits(point, 1.001 * length), point.length() <= length

  claim fits(point / length, 1.01) and (point / length).length_squared() <= 1.00001
}

proof fn units_overlap(a: Point, b: Point) {
  require fits(a, 1.01), fits(b, 1.01), a.length_squared() <= 1.00001, is_unit(b)

  claim -a.dot(b) <= 1.00002
}

// Nor is it farther than the root of 3 times its largest coordinate.
pub proof fn size_bounds_depth(point: Point, unit: Point, size: F64, scale: F64) {
  require is_scale(scale), 0.0 <= size <= 4.0 * scale, fits(point, size), is_unit(unit)

  claim -point.dot(unit) <= 1.735 * size + 1e-18 * scale

  unit_sum_is_small(unit)
}

proof fn unit_sum_is_small(unit: Point) {
  require is_unit(unit), fits(unit, 1.001)

  claim unit.x.abs() + unit.y.abs() + unit.z.abs() <= 1.733

  is_under_its_square(unit.x)
  is_under_its_square(unit.y)
  is_under_its_square(unit.z)
}

proof fn is_under_its_square(a: F64) {
  require a.abs() <= 1.001

  claim a.abs() <= 0.866 * (a * a) + 0.2888
}
