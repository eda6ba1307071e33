// Bounding boxes whose sides are square to the axes.

import vectors { vec3 }
import ./shape { Point }

pub data Bounds { low: Point, high: Point }

// Returns the box that has no point, which a union leaves out.
pub fn Bounds.empty() -> Bounds {
  far = F64.infinity()
  Bounds { low: vec3(far, far, far), high: vec3(-far, -far, -far) }
}

pub fn Bounds.at(point: Point) -> Bounds { Bounds { low: point, high: point } }

pub fn Bounds.has(self, point: Point) -> Bool { is_below(@low, point) & is_below(point, @high) }

// A search can't predict these comparisons, so `&` makes them all without branching.
fn is_below(a: Point, b: Point) -> Bool { (a.x <= b.x) & (a.y <= b.y) & (a.z <= b.z) }

pub fn Bounds.union(self, other: Bounds) -> Bounds {
  claim every point: Point {
    if @has(point) or other.has(point) { result.has(point) }
  }

  Bounds { low: lesser(@low, other.low), high: greater(@high, other.high) }
}

// Unlike Vec3's `min` and `max`, these two never let one box's NaN hide the other box.
fn lesser(a: Point, b: Point) -> Point {
  vec3(a.x.min_ignoring_nan(b.x), a.y.min_ignoring_nan(b.y), a.z.min_ignoring_nan(b.z))
}

fn greater(a: Point, b: Point) -> Point {
  vec3(a.x.max_ignoring_nan(b.x), a.y.max_ignoring_nan(b.y), a.z.max_ignoring_nan(b.z))
}

pub fn Bounds.padded(self, margin: F64) -> Bounds {
  padding = vec3(margin, margin, margin)
  Bounds { low: @low - padding, high: @high + padding }
}

pub fn Bounds.distance_to(self, point: Point) -> F64 {
  (@low - point).max(point - @high).max(Point.zero()).length()
}

pub fn Bounds.center(self) -> Point { (@low + @high) * 0.5 }
