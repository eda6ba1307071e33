// A cell in space, and Newton's method on its mapping from local coordinates.

import ./interpolation { fits, is_behind, is_unit, max_size }
import ./linear { Linear }
import ./shape { Point, Shape, max_corners }
import ./swept_face { Spot, SweptFace }

// A cell, or a piece of one. Its corners are measured from the query point, so that precision
// doesn't depend on how far the mesh is from the origin. Those past the shape's count are unused.
pub data Patch { shape: Shape, corners: [Point; max_corners] }

// Where Newton's method stopped, and how far that is from the query point. No part of the patch is
// nearer than `clearance`, whether or not the method converged.
pub data Descent { local: Point, distance: F64, clearance: F64, iterations: Int }

// Newton's method squares its error, so a step this short, in local coordinates, is the last that
// changes anything.
const last_step = 1e-8

// A step that makes the gap wider is halved up to this many times.
const max_halvings = 10

// Two to any higher power is too large for a float.
const max_exponent = 1023

// Runs Newton's method from `start`, toward the query point or the nearest that it can get. It
// stops early once the whole patch is known to be farther off than `radius`.
pub fn Patch.descend(self, start: Point, radius: F64, max_iterations: Int) -> Descent {
  require max_iterations >= 1

  claim 1 <= result.iterations <= max_iterations
  claim if @shape.contains(start) { @shape.contains(result.local) }
  claim @has_clearance(result.clearance)

  zoom = @zoom()
  mapping = @mapping(zoom)
  var here = mapping.linear_at(start), clearance = 0.0, iterations = 0
  while iterations < max_iterations {
    iterations += 1
    step = here.step(@shape)
    clearance = max(clearance, @clearance_along(step.gap))
    if clearance > radius { break }

    move = step.local - here.local
    here = mapping.advance(here, move) else break
    if move.max_abs_component() <= last_step { break }
  }

  Descent { local: here.local, distance: here.gap.length() / zoom, clearance, iterations }
}

// Descends from the center, and again from the nearest corner if that did no better than it.
pub fn Patch.approach(self, radius: F64, max_iterations: Int) -> Descent {
  require max_iterations >= 1

  claim 1 <= result.iterations <= 2 * max_iterations
  claim @shape.contains(result.local)

  first = @descend(@shape.center(), radius, max_iterations)
  if first.clearance > radius { return first }

  // A twisted face rises toward two corners, and the descent may have set off for the farther one.
  corner = @corners[..@shape.corner_count].find_min_by(offset => offset.length_squared())
    else panic("every shape has corners")
  if first.distance <= @corners[corner].length() { return first }
  second = @descend(@shape.corners()[corner], radius, max_iterations)
  Descent { ..second, iterations: first.iterations + second.iterations }
}

// Returns the local coordinates of the nearest point of any face, if that's nearer than `limit`.
// `guess` is a point close to it, whose direction rules out the faces that are plainly too far.
pub fn Patch.nearest_on_faces(self, guess: Point, limit: F64) -> Point? {
  claim if result is some(local) { @shape.contains(local) }

  zoom = @zoom()
  away = -@mapping(zoom).linear_at(guess).gap.normalize_or_zero()
  var nearest: Point? = none, least = limit * zoom
  for face in @shape.faces() {
    swept = SweptFace.of(@corners, face, zoom)
    if swept.corners.all(corner => corner.dot(away) > least) { continue }

    Spot { a, b, offset } = swept.nearest()
    if offset.length() < least {
      nearest = @shape.confine(SweptFace.of(@shape.corners(), face).position_at(a, b))
      least = offset.length()
    }
  }

  nearest
}

// Returns how far any corner is from the query point along any axis.
pub fn Patch.largest_offset(self) -> F64 {
  claim if @is_moderate() {
    0.0 <= result <= max_offset and every corner in @used_corners() { fits(corner, result) }
  }

  var largest = Point.zero()
  for at, corner in @corners[..@shape.corner_count] {
    invariant if @is_moderate() {
      is_above(largest, Point.zero())
        and fits(largest, max_offset)
        and every earlier in @corners[..at] { is_above(largest, earlier) }
    }

    largest = largest.max(corner.abs())
  }

  largest.max_abs_component()
}

// Returns how far the whole patch is behind the query point, looking along `direction`. However
// warped a patch is, it lies within the convex hull of its corners, so only they need testing.
fn Patch.clearance_along(self, direction: Point) -> F64 {
  claim @has_clearance(result)

  // A direction of zero gives NaN, and one so short that its square underflows gives too long a
  // one.
  unit = direction * (1.0 / direction.length())
  if not unit.length_squared() <= 1.0 + 1e-14 { return 0.0 }

  proof interpolation.unit_fits(unit)
  var least = F64.infinity()
  for at, corner in @corners[..@shape.corner_count] {
    invariant if @is_moderate() {
      is_unit(unit)
        and least == least
        and every earlier in @corners[..at] { is_behind(earlier, unit, least) }
    }

    behind = -corner.dot(unit)
    prove if @is_moderate() { behind.abs() <= 1e26 }
    if behind < least { least = behind }
  }

  least
}

spec fn is_above(size: Point, point: Point) -> Bool {
  point.x.abs() <= size.x and point.y.abs() <= size.y and point.z.abs() <= size.z
}

pub spec fn Patch.used_corners(self) -> [Point] { @corners[..@shape.corner_count] }

// A corner and a position of moderate size are at most this far apart along any axis.
pub const max_offset = 2.0 * max_size

pub spec fn Patch.is_moderate(self) -> Bool {
  every corner in @used_corners() { fits(corner, max_offset) }
}

// Some plane is this far from the query point, and has all the corners on its other side.
pub spec fn Patch.has_clearance(self, clearance: F64) -> Bool {
  if @is_moderate() and clearance > 0.0 {
    any unit: Point {
      is_unit(unit) and every corner in @used_corners() { is_behind(corner, unit, clearance) }
    }
  }
}

// A patch's mapping as a polynomial in the local coordinates r, s and t. Each field is the
// coefficient of the term that it's named for.
type Mapping {
  shape: Shape,
  constant: Point,
  r: Point,
  s: Point,
  t: Point,
  rs: Point,
  rt: Point,
  st: Point,
  rst: Point,
}

// A step multiplies up to six lengths together, which would underflow in a tiny patch. This factor
// brings it to a size of about 1. It's a power of two, so it adds no rounding.
fn Patch.zoom(self) -> F64 {
  (_, exponent) = @largest_offset().frexp()
  F64(1).ldexp(min(-exponent, max_exponent))
}

fn Patch.mapping(self, zoom: F64) -> Mapping {
  var zoomed = @corners
  for edit corner in zoomed { corner = corner * zoom }
  [a, b, c, d, e, f, g, h] = zoomed
  (bottom, top) = match @shape {
    :quad => (bilinear(a, b, c, d), bilinear(a, b, c, d))
    :wedge => ([a, b - a, c - a, Point.zero()], [d, e - d, f - d, Point.zero()])
    :brick => (bilinear(a, b, c, d), bilinear(e, f, g, h))
  }

  Mapping {
    shape: @shape,
    constant: bottom[0],
    r: bottom[1],
    s: bottom[2],
    rs: bottom[3],
    t: top[0] - bottom[0],
    rt: top[1] - bottom[1],
    st: top[2] - bottom[2],
    rst: top[3] - bottom[3],
  }
}

// Returns a quadrilateral's coefficients of 1, r, s and rs.
fn bilinear(a: Point, b: Point, c: Point, d: Point) -> [Point; 4] {
  [a, b - a, d - a, (c - d) - (b - a)]
}

fn Mapping.linear_at(self, local: Point) -> Linear {
  (r, s, t) = (local.x, local.y, local.z)
  twist = @rs + @rst * t
  side = @s + @st * t
  along_r = @r + @rt * t + twist * s
  Linear {
    local,
    gap: -(@constant + @t * t + side * s + along_r * r),
    along_r,
    along_s: side + twist * r,
    along_t: @t + @st * s + (@rt + @rst * s) * r,
  }
}

// Makes as much of a move as narrows the gap, or returns none if no part that it tries does.
fn Mapping.advance(self, from: Linear, move: Point) -> Linear? {
  claim if result is some(next) { @shape.contains(next.local) }

  var part = move
  for _ in 0..=max_halvings {
    next = @linear_at(@shape.confine(from.local + part))
    if next.gap.length_squared() < from.gap.length_squared() { return next }
    if part.max_abs_component() <= last_step { break }
    part = part * 0.5
  }

  none
}
