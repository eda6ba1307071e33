// What a cell is, for claims to use: all that lies between its corners, along one axis at a time.
// None of this runs, and it doesn't use the weights that it's there to judge.

part proofs/halving, proofs/plane, proofs/ranges

import vectors { Axis, vec3 }
import ./shape { Point, Shape }

// The prover only follows rounding in numbers of moderate size, and the search squares its lengths.
// So the claims about rounding are for sizes between these two.
pub const min_size = 1e-24
pub const max_size = 1e24

// Returns the value at `local` of a field that has the values `v` at the corners.
pub spec fn interpolate(shape: Shape, v: [F64], local: Point) -> F64 {
  require v.size >= shape.corner_count

  (r, s, t) = (local.x, local.y, local.z)
  match shape {
    :quad => on_square(v[0], v[1], v[2], v[3], r, s)
    :wedge => between(on_triangle(v[0], v[1], v[2], r, s), on_triangle(v[3], v[4], v[5], r, s), t)
    :brick =>
      between(on_square(v[0], v[1], v[2], v[3], r, s), on_square(v[4], v[5], v[6], v[7], r, s), t)
  }
}

// Returns the point of a cell at `local`.
pub spec fn point_at(shape: Shape, corners: [Point], local: Point) -> Point {
  require corners.size >= shape.corner_count

  vec3(
    interpolate(shape, along(0, corners), local),
    interpolate(shape, along(1, corners), local),
    interpolate(shape, along(2, corners), local),
  )
}

// Every point of the cell is over 0.9 of the tolerance from the position. This is what it takes to
// call the position outside. It says nothing at sizes that the prover can't follow.
pub spec fn is_clear(shape: Shape, corners: [Point], position: Point, tolerance: F64) -> Bool {
  require corners.size >= shape.corner_count

  if have_moderate_sizes(corners, position, tolerance) {
    every local: Point {
      if shape.contains(local) {
        point_at(shape, offsets(corners, position), local).length() > 0.9 * tolerance
      }
    }
  }
}

pub spec fn have_moderate_sizes(corners: [Point], position: Point, tolerance: F64) -> Bool {
  min_size <= tolerance <= max_size
    and fits(position, max_size)
    and every corner in corners { fits(corner, max_size) }
}

pub spec fn fits(point: Point, size: F64) -> Bool {
  point.x.abs() <= size and point.y.abs() <= size and point.z.abs() <= size
}

pub spec fn is_first_at(position: Point, corners: [Point], corner: Int) -> Bool {
  0 <= corner < corners.size
    and corners[corner] == position
    and every earlier in 0..corner { corners[earlier] != position }
}

// Measuring from the position first keeps a cell's distance from the origin out of the rounding.
pub spec fn offsets(corners: [Point], position: Point) -> [Point] {
  corners.map(corner => corner - position)
}

// It's no longer than 1, apart from rounding. A shorter one only understates a distance.
pub spec fn is_unit(direction: Point) -> Bool { direction.length_squared() <= 1.0 + 1e-14 }

pub spec fn is_behind(point: Point, unit: Point, distance: F64) -> Bool {
  -point.dot(unit) >= distance
}

// No two of the edges share a corner, and their corners are all numbered under `count`.
pub spec fn are_separate_edges(cut: [(Int, Int)], count: Int) -> Bool {
  every at, (from, to) in cut {
    0 <= from < count
      and 0 <= to < count
      and from != to
      and every (other_from, other_to) in cut[..at] {
        from != other_from and from != other_to and to != other_from and to != other_to
      }
  }
}

// Each edge of the cut gives its start to the first half, its end to the second, and its middle to
// both. They share any other corner.
pub spec fn are_halves(first: [Point], second: [Point], whole: [Point], cut: [(Int, Int)]) -> Bool {
  first.size == second.size == whole.size
    and (every (from, to) in cut {
      0 <= from < whole.size
        and 0 <= to < whole.size
        and identical(first[to], (whole[from] + whole[to]) * 0.5)
        and identical(second[from], (whole[from] + whole[to]) * 0.5)
    })
    and every corner in 0..whole.size {
      (identical(first[corner], whole[corner]) or any (_, to) in cut { to == corner })
        and (identical(second[corner], whole[corner]) or any (from, _) in cut { from == corner })
    }
}

// Returns one coordinate of each point.
pub spec fn along(axis: Axis, points: [Point]) -> [F64] {
  points.map(point => point.component(axis))
}

spec fn between(a: F64, b: F64, t: F64) -> F64 { a * (1.0 - t) + b * t }

spec fn on_square(a: F64, b: F64, c: F64, d: F64, r: F64, s: F64) -> F64 {
  between(between(a, b, r), between(d, c, r), s)
}

spec fn on_triangle(a: F64, b: F64, c: F64, r: F64, s: F64) -> F64 {
  a * (1.0 - r - s) + b * r + c * s
}

// The lemmas leave some room beyond the sizes, for the sums and differences that they're given.
pub spec fn is_scale(scale: F64) -> Bool { 0.1 * min_size <= scale <= 10.0 * max_size }

// The shape's corners all have values, and none is larger than `scale`.
pub spec fn are_within(shape: Shape, values: [F64], scale: F64) -> Bool {
  is_scale(scale)
    and values.size >= shape.corner_count
    and every corner in 0..shape.corner_count { values[corner].abs() <= scale }
}
