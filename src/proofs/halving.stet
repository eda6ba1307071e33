// Halving a cell loses none of it: each of its points is in one half, apart from rounding.

part of interpolation

// Where a point of a cell is after a cut: in which half, and at what local coordinates there.
pub spec data Place { is_first: Bool, local: Point }

// `cut` is a position in `shape.cuts()`.
pub spec fn place_in_half(shape: Shape, cut: Int, local: Point) -> Place {
  (r, s, t) = (local.x, local.y, local.z)
  if shape is :wedge and cut < 3 {
    (is_first, new_r, new_s) = place_in_triangle(cut, r, s)
    confined_s = if new_s < 1.0 - new_r { new_s } else { 1.0 - new_r }
    return Place { is_first, local: vec3(new_r, confined_s, t) }
  }

  match cut {
    0 => Place { is_first: r <= 0.5, local: vec3(doubled(r), s, t) }
    1 => Place { is_first: s <= 0.5, local: vec3(r, doubled(s), t) }
    else => Place { is_first: t <= 0.5, local: vec3(r, s, doubled(t)) }
  }
}

spec fn doubled(t: F64) -> F64 {
  if t <= 0.5 { 2.0 * t } else { 2.0 * t - 1.0 }
}

// The point is in the half of whichever end of the cut edge weighs more.
spec fn place_in_triangle(cut: Int, r: F64, s: F64) -> (Bool, F64, F64) {
  q = 1.0 - r - s
  match cut {
    0 => if r < q { (true, 2.0 * r, s) } else { (false, r - q, s) }
    1 => if s < r { (true, r - s, 2.0 * s) } else { (false, 2.0 * r, s - r) }
    else => if q < s { (true, r, s - q) } else { (false, r, 2.0 * s) }
  }
}

spec fn middle(a: F64, b: F64) -> F64 { (a + b) * 0.5 }

// These two give the ends of the first or the second half of an edge.
spec fn start(a: F64, b: F64, is_first: Bool) -> F64 {
  if is_first { a } else { middle(a, b) }
}

spec fn end(a: F64, b: F64, is_first: Bool) -> F64 {
  if is_first { middle(a, b) } else { b }
}

// Returns the values at a half's corners.
spec fn half_of(shape: Shape, cut: Int, v: [F64], is_first: Bool) -> [F64] {
  require v.size == shape.corner_count

  f = is_first
  match shape {
    :quad => halved_square(cut, v[0], v[1], v[2], v[3], f)
    :wedge if cut < 3 =>
      halved_triangle(cut, v[0], v[1], v[2], f) + halved_triangle(cut, v[3], v[4], v[5], f)
    :wedge => [
      start(v[0], v[3], f),
      start(v[1], v[4], f),
      start(v[2], v[5], f),
      end(v[0], v[3], f),
      end(v[1], v[4], f),
      end(v[2], v[5], f),
    ]
    :brick if cut < 2 =>
      halved_square(cut, v[0], v[1], v[2], v[3], f) + halved_square(cut, v[4], v[5], v[6], v[7], f)
    :brick => [
      start(v[0], v[4], f),
      start(v[1], v[5], f),
      start(v[2], v[6], f),
      start(v[3], v[7], f),
      end(v[0], v[4], f),
      end(v[1], v[5], f),
      end(v[2], v[6], f),
      end(v[3], v[7], f),
    ]
  }
}

spec fn halved_square(cut: Int, a: F64, b: F64, c: F64, d: F64, f: Bool) -> [F64] {
  if cut == 0 {
    return [start(a, b, f), end(a, b, f), end(d, c, f), start(d, c, f)]
  }

  [start(a, d, f), start(b, c, f), end(b, c, f), end(a, d, f)]
}

spec fn halved_triangle(cut: Int, a: F64, b: F64, c: F64, f: Bool) -> [F64] {
  match cut {
    0 => [start(a, b, f), end(a, b, f), c]
    1 => [a, start(b, c, f), end(b, c, f)]
    else => [end(c, a, f), b, start(c, a, f)]
  }
}

pub spec fn is_within(a: F64, b: F64, error: F64) -> Bool { (a - b).abs() <= error }

pub proof fn halves_cover(
  shape: Shape,
  cut: Int,
  first: [Point],
  second: [Point],
  whole: [Point],
  local: Point,
  scale: F64,
) {
  require 0 <= cut < shape.cuts().size,
    whole.size == shape.corner_count,
    shape.contains(local),
    is_scale(scale)
  require are_halves(first, second, whole, shape.cuts()[cut]),
    every corner in whole { fits(corner, scale) }

  spec place = place_in_half(shape, cut, local)
  spec half = if place.is_first { first } else { second }

  claim shape.contains(place.local)
  claim fits(point_at(shape, whole, local) - point_at(shape, half, place.local), 1.1e-14 * scale)

  prove every axis in 0..3 {
    is_within(
      interpolate(shape, along(axis, whole), local),
      interpolate(shape, along(axis, half), place.local),
      1.1e-14 * scale,
    )
  } by {
    cut_gives_half(shape, cut, first, second, whole, axis, place.is_first)
    half_has_value(shape, cut, along(axis, whole), local, scale)
  }

  place_is_in_cell(shape, cut, local)
}

proof fn place_is_in_cell(shape: Shape, cut: Int, local: Point) {
  require 0 <= cut < shape.cuts().size, shape.contains(local)

  claim shape.contains(place_in_half(shape, cut, local).local)

  if shape is :wedge and cut < 3 { place_is_in_triangle(cut, local.x, local.y) }
}

// The table of cuts agrees with `half_of`.
proof fn cut_gives_half(
  shape: Shape,
  cut: Int,
  first: [Point],
  second: [Point],
  whole: [Point],
  axis: Axis,
  is_first: Bool,
) {
  require 0 <= cut < shape.cuts().size, whole.size == shape.corner_count
  require are_halves(first, second, whole, shape.cuts()[cut])

  claim identical(
    along(axis, if is_first { first } else { second }),
    half_of(shape, cut, along(axis, whole), is_first),
  )

  (v, half) = (along(axis, whole), along(axis, if is_first { first } else { second }))
  edges = shape.cuts()[cut]
  prove every (from, to) in edges {
    identical(half[from], start(v[from], v[to], is_first))
      and identical(half[to], end(v[from], v[to], is_first))
  }

  prove every corner in 0..v.size {
    identical(half[corner], v[corner]) or any (from, to) in edges { corner == from or corner == to }
  }
}

proof fn half_has_value(shape: Shape, cut: Int, v: [F64], local: Point, scale: F64) {
  require 0 <= cut < shape.cuts().size,
    shape.contains(local),
    v.size == shape.corner_count,
    are_within(shape, v, scale)

  claim is_in_half(shape, cut, v, local, scale)

  match shape {
    :quad => square_halves(cut, v[0], v[1], v[2], v[3], local, scale)
    :wedge if cut < 3 => wedge_halves_across(cut, v, local, scale)
    :wedge => wedge_halves_along(v, local, scale)
    :brick if cut < 2 => brick_halves_across(cut, v, local, scale)
    :brick => brick_halves_along(v, local, scale)
  }
}

spec fn is_in_half(shape: Shape, cut: Int, v: [F64], local: Point, scale: F64) -> Bool {
  require v.size == shape.corner_count

  place = place_in_half(shape, cut, local)
  is_within(
    interpolate(shape, v, local),
    interpolate(shape, half_of(shape, cut, v, place.is_first), place.local),
    1.1e-14 * scale,
  )
}

proof fn square_halves(cut: Int, a: F64, b: F64, c: F64, d: F64, local: Point, scale: F64) {
  require 0 <= cut < 2, is_scale(scale), 0.0 <= local.x <= 1.0, 0.0 <= local.y <= 1.0
  require a.abs() <= scale, b.abs() <= scale, c.abs() <= scale, d.abs() <= scale

  spec place = place_in_half(:brick, cut, local)
  spec h = halved_square(cut, a, b, c, d, place.is_first)
  spec whole = on_square(a, b, c, d, local.x, local.y)

  claim whole.abs() <= 1.005 * scale and 9.3e-15 * scale <= 1.1e-14 * scale
  claim is_within(
    whole,
    on_square(h[0], h[1], h[2], h[3], place.local.x, place.local.y),
    9.3e-15 * scale,
  )

  square_is_bounded(a, b, c, d, local.x, local.y, scale)
  if cut == 0 {
    square_halves_r(a, b, c, d, local.x, local.y, scale)
  } else {
    square_halves_s(a, b, c, d, local.x, local.y, scale)
  }
}

proof fn triangle_halves(cut: Int, a: F64, b: F64, c: F64, local: Point, scale: F64) {
  require 0 <= cut < 3, is_scale(scale), Shape.wedge.contains(local)
  require a.abs() <= scale, b.abs() <= scale, c.abs() <= scale

  spec place = place_in_half(:wedge, cut, local)
  spec h = halved_triangle(cut, a, b, c, place.is_first)
  spec whole = on_triangle(a, b, c, local.x, local.y)
  spec half = on_triangle(h[0], h[1], h[2], place.local.x, place.local.y)

  claim whole.abs() <= 1.005 * scale and is_within(whole, half, 9.3e-15 * scale)

  triangle_is_bounded(a, b, c, local.x, local.y, scale)
  triangle_halves_roughly(cut, a, b, c, local.x, local.y, scale)
  place_is_in_triangle(cut, local.x, local.y)
  (_, r, s) = place_in_triangle(cut, local.x, local.y)
  if s < 1.0 - r {
    prove 4e-15 * scale <= 9.3e-15 * scale
    return
  }

  middle_is_bounded(a, b, scale)
  middle_is_bounded(b, c, scale)
  middle_is_bounded(c, a, scale)
  clamping_is_slight(h[0], h[1], h[2], r, s, scale)
  errors_add(
    whole,
    on_triangle(h[0], h[1], h[2], r, s),
    on_triangle(h[0], h[1], h[2], r, 1.0 - r),
    4e-15 * scale,
    5e-15 * scale,
    scale,
  )
  prove 4e-15 * scale + 5e-15 * scale + 2e-16 * scale <= 9.3e-15 * scale
}

proof fn middle_is_bounded(a: F64, b: F64, scale: F64) {
  require is_scale(scale), a.abs() <= scale, b.abs() <= scale

  claim middle(a, b).abs() <= 1.001 * scale and scale <= 1.001 * scale
}

proof fn errors_add(a: F64, b: F64, c: F64, first: F64, second: F64, scale: F64) {
  require is_scale(scale), a.abs() <= 1.01 * scale, first <= 1e-14 * scale, second <= 1e-14 * scale
  require is_within(a, b, first), is_within(b, c, second)

  claim is_within(a, c, first + second + 2e-16 * scale)

  prove b.abs() <= 1.02 * scale
  prove c.abs() <= 1.03 * scale
}

proof fn brick_halves_across(cut: Int, v: [F64], local: Point, scale: F64) {
  require 0 <= cut < 2, Shape.brick.contains(local), v.size == 8, are_within(:brick, v, scale)

  claim is_in_half(:brick, cut, v, local, scale)

  place = place_in_half(:brick, cut, local)
  (r, s, h) = (place.local.x, place.local.y, half_of(:brick, cut, v, place.is_first))
  square_halves(cut, v[0], v[1], v[2], v[3], local, scale)
  square_halves(cut, v[4], v[5], v[6], v[7], local, scale)
  ends_halve(
    on_square(v[0], v[1], v[2], v[3], local.x, local.y),
    on_square(v[4], v[5], v[6], v[7], local.x, local.y),
    on_square(h[0], h[1], h[2], h[3], r, s),
    on_square(h[4], h[5], h[6], h[7], r, s),
    local.z,
    scale,
  )
}

proof fn wedge_halves_across(cut: Int, v: [F64], local: Point, scale: F64) {
  require 0 <= cut < 3, Shape.wedge.contains(local), v.size == 6, are_within(:wedge, v, scale)

  claim is_in_half(:wedge, cut, v, local, scale)

  place = place_in_half(:wedge, cut, local)
  (r, s, h) = (place.local.x, place.local.y, half_of(:wedge, cut, v, place.is_first))
  triangle_halves(cut, v[0], v[1], v[2], local, scale)
  triangle_halves(cut, v[3], v[4], v[5], local, scale)
  ends_halve(
    on_triangle(v[0], v[1], v[2], local.x, local.y),
    on_triangle(v[3], v[4], v[5], local.x, local.y),
    on_triangle(h[0], h[1], h[2], r, s),
    on_triangle(h[3], h[4], h[5], r, s),
    local.z,
    scale,
  )
}

// A solid's bottom and top have been halved, which has moved their values a little.
proof fn ends_halve(bottom: F64, top: F64, new_bottom: F64, new_top: F64, t: F64, scale: F64) {
  require is_scale(scale),
    0.0 <= t <= 1.0,
    bottom.abs() <= 1.005 * scale,
    top.abs() <= 1.005 * scale
  require is_within(bottom, new_bottom, 9.3e-15 * scale), is_within(top, new_top, 9.3e-15 * scale)

  claim is_within(between(bottom, top, t), between(new_bottom, new_top, t), 1.1e-14 * scale)

  line_is_steady(bottom, top, new_bottom, new_top, t, 9.3e-15 * scale, scale)
  prove 9.3e-15 * scale + 1.5e-15 * scale <= 1.1e-14 * scale
}

proof fn brick_halves_along(v: [F64], local: Point, scale: F64) {
  require Shape.brick.contains(local), v.size == 8, are_within(:brick, v, scale)

  claim is_in_half(:brick, 2, v, local, scale)

  (r, s) = (local.x, local.y)
  square_is_bounded(v[0], v[1], v[2], v[3], r, s, scale)
  square_is_bounded(v[4], v[5], v[6], v[7], r, s, scale)
  square_of_middles(v[0], v[1], v[2], v[3], v[4], v[5], v[6], v[7], r, s, scale)
  waist =
    on_square(middle(v[0], v[4]), middle(v[1], v[5]), middle(v[2], v[6]), middle(v[3], v[7]), r, s)
  height_halves(
    on_square(v[0], v[1], v[2], v[3], r, s),
    waist,
    on_square(v[4], v[5], v[6], v[7], r, s),
    local.z,
    scale,
  )
}

proof fn wedge_halves_along(v: [F64], local: Point, scale: F64) {
  require Shape.wedge.contains(local), v.size == 6, are_within(:wedge, v, scale)

  claim is_in_half(:wedge, 3, v, local, scale)

  (r, s) = (local.x, local.y)
  triangle_is_bounded(v[0], v[1], v[2], r, s, scale)
  triangle_is_bounded(v[3], v[4], v[5], r, s, scale)
  triangle_of_middles(v[0], v[1], v[2], v[3], v[4], v[5], r, s, scale)
  waist = on_triangle(middle(v[0], v[3]), middle(v[1], v[4]), middle(v[2], v[5]), r, s)
  height_halves(
    on_triangle(v[0], v[1], v[2], r, s),
    waist,
    on_triangle(v[3], v[4], v[5], r, s),
    local.z,
    scale,
  )
}

// A solid has been cut between its bottom and its top, where its value is `waist`.
proof fn height_halves(bottom: F64, waist: F64, top: F64, t: F64, scale: F64) {
  require is_scale(scale),
    0.0 <= t <= 1.0,
    bottom.abs() <= 1.005 * scale,
    top.abs() <= 1.005 * scale
  require is_within(middle(bottom, top), waist, 5e-15 * scale)

  spec low = if t <= 0.5 { bottom } else { waist }
  spec high = if t <= 0.5 { waist } else { top }

  claim is_within(between(bottom, top, t), between(low, high, doubled(t)), 1.1e-14 * scale)

  (a, b) = (start(bottom, top, t <= 0.5), end(bottom, top, t <= 0.5))
  prove middle(bottom, top).abs() <= 1.006 * scale and 1.005 * scale <= 1.006 * scale
  prove is_within(bottom, bottom, 5e-15 * scale) and is_within(top, top, 5e-15 * scale)
  line_halves(bottom, top, t, scale)
  line_shifts(bottom, top, t, 0.0, scale)
  line_is_steady(a, b, low, high, doubled(t), 5e-15 * scale, scale)
  errors_add(
    between(bottom, top, t),
    between(a, b, doubled(t)),
    between(low, high, doubled(t)),
    2.7e-15 * scale,
    5e-15 * scale + 1.5e-15 * scale,
    scale,
  )
  prove 2.7e-15 * scale + (5e-15 * scale + 1.5e-15 * scale) + 2e-16 * scale <= 1.1e-14 * scale
}

proof fn line_halves(a: F64, b: F64, t: F64, scale: F64) {
  require is_scale(scale), 0.0 <= t <= 1.0, a.abs() <= 1.005 * scale, b.abs() <= 1.005 * scale

  claim is_within(
    between(a, b, t),
    between(start(a, b, t <= 0.5), end(a, b, t <= 0.5), doubled(t)),
    2.7e-15 * scale,
  )

  if t <= 0.5 {
    prove is_within(between(a, b, t), between(a, middle(a, b), 2.0 * t), 2.7e-15 * scale)
  } else {
    prove is_within(between(a, b, t), between(middle(a, b), b, 2.0 * t - 1.0), 2.7e-15 * scale)
  }
}

proof fn line_is_steady(a: F64, b: F64, c: F64, d: F64, t: F64, error: F64, scale: F64) {
  require is_scale(scale), 0.0 <= t <= 1.0, 0.0 <= error <= 1e-14 * scale
  require a.abs() <= 1.006 * scale,
    b.abs() <= 1.006 * scale,
    is_within(a, c, error),
    is_within(b, d, error)

  claim is_within(between(a, b, t), between(c, d, t), error + 1.5e-15 * scale)

  wider = error + 2e-16 * scale
  is_bracketed(a, c, error, scale)
  is_bracketed(b, d, error, scale)

  // The second line lies between two shifted copies of the first.
  between_rises(a - wider, b - wider, c, d, t)
  between_rises(c, d, a + wider, b + wider, t)
  line_shifts(a, b, t, wider, scale)
  is_squeezed(between(a, b, t), between(c, d, t), error, scale)
}

proof fn is_bracketed(a: F64, b: F64, error: F64, scale: F64) {
  spec wider = error + 2e-16 * scale

  require is_scale(scale),
    0.0 <= error <= 1e-14 * scale,
    a.abs() <= 1.006 * scale,
    is_within(a, b, error)

  claim 0.0 <= wider <= 2e-14 * scale
  claim are_rising(a - wider, b, 1e27) and are_rising(b, a + wider, 1e27)

  // Knowing which is the greater keeps the rounding of their difference small.
  prove b.abs() <= 1.01 * scale
  if b <= a {
    prove a - b <= error
    prove a - wider <= b
    prove a <= a + wider
  } else {
    prove a - b >= -error
    prove b <= a + wider
    prove a - wider <= a
  }
}

proof fn line_shifts(a: F64, b: F64, t: F64, shift: F64, scale: F64) {
  require is_scale(scale), 0.0 <= t <= 1.0, 0.0 <= shift <= 2e-14 * scale
  require a.abs() <= 1.006 * scale, b.abs() <= 1.006 * scale

  claim between(a, b, t).abs() <= 1.01 * scale
  claim between(a + shift, b + shift, t) <= between(a, b, t) + (shift + 1.1e-15 * scale)
  claim between(a - shift, b - shift, t) >= between(a, b, t) - (shift + 1.1e-15 * scale)
}

proof fn is_squeezed(a: F64, b: F64, error: F64, scale: F64) {
  spec shift = error + 2e-16 * scale + 1.1e-15 * scale

  require is_scale(scale), 0.0 <= error <= 1e-14 * scale, a.abs() <= 1.01 * scale
  require a - shift <= b <= a + shift

  claim is_within(a, b, error + 1.5e-15 * scale)

  prove b.abs() <= 1.02 * scale
  if a - b >= 0.0 {
    prove a - b <= error + 1.5e-15 * scale
  } else {
    prove -(a - b) <= error + 1.5e-15 * scale
  }
}

proof fn square_halves_r(a: F64, b: F64, c: F64, d: F64, r: F64, s: F64, scale: F64) {
  require is_scale(scale),
    0.0 <= r <= 1.0,
    0.0 <= s <= 1.0,
    a.abs() <= scale,
    b.abs() <= scale,
    c.abs() <= scale,
    d.abs() <= scale

  spec f = r <= 0.5
  claim is_within(
    on_square(a, b, c, d, r, s),
    on_square(start(a, b, f), end(a, b, f), end(d, c, f), start(d, c, f), doubled(r), s),
    9.3e-15 * scale,
  )

  if f {
    prove is_within(
      on_square(a, b, c, d, r, s),
      on_square(a, middle(a, b), middle(d, c), d, 2.0 * r, s),
      9.3e-15 * scale,
    )
  } else {
    prove is_within(
      on_square(a, b, c, d, r, s),
      on_square(middle(a, b), b, c, middle(d, c), 2.0 * r - 1.0, s),
      9.3e-15 * scale,
    )
  }
}

proof fn square_halves_s(a: F64, b: F64, c: F64, d: F64, r: F64, s: F64, scale: F64) {
  require is_scale(scale),
    0.0 <= r <= 1.0,
    0.0 <= s <= 1.0,
    a.abs() <= scale,
    b.abs() <= scale,
    c.abs() <= scale,
    d.abs() <= scale

  spec f = s <= 0.5
  claim is_within(
    on_square(a, b, c, d, r, s),
    on_square(start(a, d, f), start(b, c, f), end(b, c, f), end(a, d, f), r, doubled(s)),
    9.3e-15 * scale,
  )

  if f {
    prove is_within(
      on_square(a, b, c, d, r, s),
      on_square(a, b, middle(b, c), middle(a, d), r, 2.0 * s),
      9.3e-15 * scale,
    )
  } else {
    prove is_within(
      on_square(a, b, c, d, r, s),
      on_square(middle(a, d), middle(b, c), c, d, r, 2.0 * s - 1.0),
      9.3e-15 * scale,
    )
  }
}

proof fn square_of_middles(
  a: F64,
  b: F64,
  c: F64,
  d: F64,
  e: F64,
  f: F64,
  g: F64,
  h: F64,
  r: F64,
  s: F64,
  scale: F64,
) {
  require is_scale(scale),
    0.0 <= r <= 1.0,
    0.0 <= s <= 1.0,
    a.abs() <= scale,
    b.abs() <= scale,
    c.abs() <= scale,
    d.abs() <= scale
  require e.abs() <= scale, f.abs() <= scale, g.abs() <= scale, h.abs() <= scale
  claim is_within(
    middle(on_square(a, b, c, d, r, s), on_square(e, f, g, h, r, s)),
    on_square(middle(a, e), middle(b, f), middle(c, g), middle(d, h), r, s),
    5e-15 * scale,
  )
}

proof fn triangle_of_middles(
  a: F64,
  b: F64,
  c: F64,
  d: F64,
  e: F64,
  f: F64,
  r: F64,
  s: F64,
  scale: F64,
) {
  require is_scale(scale),
    0.0 <= r <= 1.0,
    0.0 <= s <= 1.0,
    a.abs() <= scale,
    b.abs() <= scale,
    c.abs() <= scale,
    d.abs() <= scale
  require e.abs() <= scale, f.abs() <= scale
  claim is_within(
    middle(on_triangle(a, b, c, r, s), on_triangle(d, e, f, r, s)),
    on_triangle(middle(a, d), middle(b, e), middle(c, f), r, s),
    5e-15 * scale,
  )
}

proof fn triangle_halves_roughly(cut: Int, a: F64, b: F64, c: F64, r: F64, s: F64, scale: F64) {
  require 0 <= cut < 3,
    is_scale(scale),
    0.0 <= r <= 1.0,
    0.0 <= s <= 1.0 - r,
    a.abs() <= scale,
    b.abs() <= scale,
    c.abs() <= scale

  spec place = place_in_triangle(cut, r, s)
  spec h = halved_triangle(cut, a, b, c, place.0)
  claim is_within(
    on_triangle(a, b, c, r, s),
    on_triangle(h[0], h[1], h[2], place.1, place.2),
    4e-15 * scale,
  )

  (whole, q, error) = (on_triangle(a, b, c, r, s), 1.0 - r - s, 4e-15 * scale)
  match (cut, place.0) {
    (0, true) => {
      prove is_within(whole, on_triangle(a, middle(a, b), c, 2.0 * r, s), error)
    }
    (0, false) => {
      prove is_within(whole, on_triangle(middle(a, b), b, c, r - q, s), error)
    }
    (1, true) => {
      prove is_within(whole, on_triangle(a, b, middle(b, c), r - s, 2.0 * s), error)
    }
    (1, false) => {
      prove is_within(whole, on_triangle(a, middle(b, c), c, 2.0 * r, s - r), error)
    }
    (_, true) => {
      prove is_within(whole, on_triangle(middle(c, a), b, c, r, s - q), error)
    }
    (_, false) => {
      prove is_within(whole, on_triangle(a, b, middle(c, a), r, 2.0 * s), error)
    }
  }
}

proof fn place_is_in_triangle(cut: Int, r: F64, s: F64) {
  require 0 <= cut < 3, 0.0 <= r <= 1.0, 0.0 <= s <= 1.0 - r

  spec place = place_in_triangle(cut, r, s)
  claim 0.0 <= place.1 <= 1.0 and 0.0 <= place.2 <= 1.1 and place.2 - (1.0 - place.1) <= 8e-16 by {
    cases cut
    cases place.0
  }

  prove 0.0 <= 1.0 - r - s <= 1.0 - r
  prove if r > 0.5 { 1.0 - r <= 0.5 }
}

proof fn clamping_is_slight(a: F64, b: F64, c: F64, r: F64, s: F64, scale: F64) {
  require is_scale(scale), 0.0 <= r <= 1.0, 1.0 - r <= s <= 1.1, s - (1.0 - r) <= 8e-16
  require a.abs() <= 1.001 * scale, b.abs() <= 1.001 * scale, c.abs() <= 1.001 * scale

  claim is_within(on_triangle(a, b, c, r, s), on_triangle(a, b, c, r, 1.0 - r), 5e-15 * scale)

  prove 0.0 <= s - (1.0 - r)
  prove (a * (s - (1.0 - r))).abs() <= 8.1e-16 * scale
  prove (c * (s - (1.0 - r))).abs() <= 8.1e-16 * scale
}
