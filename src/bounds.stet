// Bounding boxes whose sides are square to the axes.

import vectors { vec3 }
import ./interpolation { fits, max_size, min_size }
import ./shape { Point }

pub data Bounds { low: Point, high: Point }

// Returns the box that has no point, which a union leaves out.
pub fn Bounds.empty() -> Bounds {
  far = F64.infinity()
  Bounds { low: vec3(far, far, far), high: vec3(-far, -far, -far) }
}

pub fn Bounds.at(point: Point) -> Bounds { Bounds { low: point, high: point } }

pub fn Bounds.has(self, point: Point) -> Bool { is_below(@low, point) & is_below(point, @high) }

// A search can't predict these comparisons, so `&` makes them all without branching.
fn is_below(a: Point, b: Point) -> Bool { (a.x <= b.x) & (a.y <= b.y) & (a.z <= b.z) }

pub fn Bounds.union(self, other: Bounds) -> Bounds {
  claim every point: Point {
    if @has(point) or other.has(point) { result.has(point) }
  }

  Bounds { low: lesser(@low, other.low), high: greater(@high, other.high) }
}

// Unlike Vec3's `min` and `max`, these two never let one box's NaN hide the other box.
fn lesser(a: Point, b: Point) -> Point {
  vec3(a.x.min_ignoring_nan(b.x), a.y.min_ignoring_nan(b.y), a.z.min_ignoring_nan(b.z))
}

fn greater(a: Point, b: Point) -> Point {
  vec3(a.x.max_ignoring_nan(b.x), a.y.max_ignoring_nan(b.y), a.z.max_ignoring_nan(b.z))
}

pub fn Bounds.padded(self, margin: F64) -> Bounds {
  padding = vec3(margin, margin, margin)
  Bounds { low: @low - padding, high: @high + padding }
}

pub fn Bounds.distance_to(self, point: Point) -> F64 {
  (@low - point).max(point - @high).max(Point.zero()).length()
}

pub fn Bounds.center(self) -> Point { (@low + @high) * 0.5 }

// The box has a point that's close to `point`.
pub spec fn Bounds.comes_within(self, point: Point, radius: F64) -> Bool {
  any inner: Point { @has(inner) and are_close(inner, point, radius) }
}

// Two points of moderate size are within about 0.95 of the radius, which leaves room for rounding.
pub spec fn are_close(a: Point, b: Point, radius: F64) -> Bool {
  opaque

  min_size <= radius <= max_size
    and fits(a, max_size)
    and fits(b, max_size)
    and gap_between(a, b).length_squared() <= 0.9 * (radius * radius)
}

pub spec fn gap_between(a: Point, b: Point) -> Point {
  vec3(apart(a.x, b.x), apart(a.y, b.y), apart(a.z, b.z))
}

pub spec fn apart(a: F64, b: F64) -> F64 {
  if a > b { a - b } else { b - a }
}

// Rounding never puts a box beyond the radius if it has a point that's close.
pub proof fn Bounds.is_no_farther(self, point: Point, radius: F64) {
  require @comes_within(point, radius)

  claim @distance_to(point) < radius

  gap = (@low - point).max(point - @high).max(Point.zero())
  prove every inner: Point {
    if @has(inner) and are_close(inner, point, radius) { gap.length() < radius }
  } by {
    gap_is_least(@low.x, @high.x, inner.x, point.x)
    gap_is_least(@low.y, @high.y, inner.y, point.y)
    gap_is_least(@low.z, @high.z, inner.z, point.z)
    square_rises(gap, gap_between(inner, point))
    square_bounds_root(gap.length_squared(), radius)
  }
}

proof fn gap_is_least(low: F64, high: F64, inner: F64, at: F64) {
  require low <= inner <= high, inner.abs() <= max_size, at.abs() <= max_size

  claim 0.0 <= max(max(low - at, at - high), 0.0) <= apart(inner, at) <= 1e25

  prove low - at <= inner - at and at - high <= at - inner
}

proof fn square_rises(a: Point, b: Point) {
  require 0.0 <= a.x <= b.x <= 1e25, 0.0 <= a.y <= b.y <= 1e25, 0.0 <= a.z <= b.z <= 1e25

  claim 0.0 <= a.length_squared() <= b.length_squared()

  prove a.x * a.x <= b.x * b.x and a.y * a.y <= b.y * b.y and a.z * a.z <= b.z * b.z
}

proof fn square_bounds_root(square: F64, radius: F64) {
  require min_size <= radius <= max_size, 0.0 <= square <= 0.9 * (radius * radius)

  claim square.sqrt() < radius
}
