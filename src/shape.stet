// The three kinds of cell in their local coordinates, and the weights that blend their corners.
// Corners are in VTK's order, and each local coordinate runs from 0 to 1.

part proofs/faces

import vectors { Vec3, vec3 }

pub type Point = Vec3<F64>

pub table Shape | corner_count: Int {
  quad          | 4
  wedge         | 6
  brick         | 8
}

pub const max_corners = 8

// A quadrilateral's corners are the first four.
const brick_corners: List<Point> = [
  vec3(0.0, 0.0, 0.0),
  vec3(1.0, 0.0, 0.0),
  vec3(1.0, 1.0, 0.0),
  vec3(0.0, 1.0, 0.0),
  vec3(0.0, 0.0, 1.0),
  vec3(1.0, 0.0, 1.0),
  vec3(1.0, 1.0, 1.0),
  vec3(0.0, 1.0, 1.0),
]

const wedge_corners: List<Point> = [
  vec3(0.0, 0.0, 0.0),
  vec3(1.0, 0.0, 0.0),
  vec3(0.0, 1.0, 0.0),
  vec3(0.0, 0.0, 1.0),
  vec3(1.0, 0.0, 1.0),
  vec3(0.0, 1.0, 1.0),
]

// Returns the local coordinates of each corner.
pub fn Shape.corners(self) -> [Point] {
  match self {
    :quad => brick_corners[..4]
    :wedge => wedge_corners[..]
    :brick => brick_corners[..]
  }
}

// A face has the local coordinates `origin + first * a + second * b`, where a and b run from 0
// to 1. On a triangle, their sum is at most 1 too.
pub data Face {
  // These go around the face, and a triangle repeats its last.
  corners: [Int; 4],

  // This points out of the cell.
  outward: Point,

  // These follow from the corners, and are kept since every step of Newton's method needs them.
  origin: Point,
  first: Point,
  second: Point,
  is_triangle: Bool,
}

fn Face.of(shape: Shape, corners: [Int; 4], outward: Point) -> Face {
  origin = shape.corners()[corners[0]]
  first = shape.corners()[corners[1]] - origin
  second = shape.corners()[corners[3]] - origin
  Face { corners, outward, origin, first, second, is_triangle: corners[2] == corners[3] }
}

// Says whether local coordinates are on the cell's side of the face, and not on it.
pub fn Face.has_behind(self, local: Point) -> Bool { local.dot(@outward) < @origin.dot(@outward) }

const r_axis = vec3(1.0, 0.0, 0.0)
const s_axis = vec3(0.0, 1.0, 0.0)
const t_axis = vec3(0.0, 0.0, 1.0)

const quad_faces: List<Face> = [Face.of(:quad, [0, 1, 2, 3], -t_axis)]

const wedge_faces: List<Face> = [
  Face.of(:wedge, [0, 2, 5, 3], -r_axis),
  Face.of(:wedge, [0, 1, 4, 3], -s_axis),
  Face.of(:wedge, [1, 2, 5, 4], r_axis + s_axis),
  Face.of(:wedge, [0, 1, 2, 2], -t_axis),
  Face.of(:wedge, [3, 4, 5, 5], t_axis),
]

const brick_faces: List<Face> = [
  Face.of(:brick, [0, 3, 7, 4], -r_axis),
  Face.of(:brick, [1, 2, 6, 5], r_axis),
  Face.of(:brick, [0, 1, 5, 4], -s_axis),
  Face.of(:brick, [3, 2, 6, 7], s_axis),
  Face.of(:brick, [0, 1, 2, 3], -t_axis),
  Face.of(:brick, [4, 5, 6, 7], t_axis),
]

// A quadrilateral is its own only face.
pub fn Shape.faces(self) -> [Face] {
  claim every face in result {
    every corner in face.corners { 0 <= corner < @corner_count }
  }

  match self {
    :quad => quad_faces[..]
    :wedge => wedge_faces[..]
    :brick => brick_faces[..]
  }
}

// A way to halve a cell into two of its own shape: the edges to cut, each as a pair of corners.
pub type Cut = List<(Int, Int)>

const quad_cuts: List<Cut> = [[(0, 1), (3, 2)], [(0, 3), (1, 2)]]

const wedge_cuts: List<Cut> = [
  [(0, 1), (3, 4)],
  [(1, 2), (4, 5)],
  [(2, 0), (5, 3)],
  [(0, 3), (1, 4), (2, 5)],
]

const brick_cuts: List<Cut> = [
  [(0, 1), (3, 2), (4, 5), (7, 6)],
  [(0, 3), (1, 2), (4, 7), (5, 6)],
  [(0, 4), (1, 5), (2, 6), (3, 7)],
]

pub fn Shape.cuts(self) -> [Cut] {
  match self {
    :quad => quad_cuts[..]
    :wedge => wedge_cuts[..]
    :brick => brick_cuts[..]
  }
}

pub fn Shape.center(self) -> Point {
  match self {
    :quad => vec3(0.5, 0.5, 0.0)
    :wedge => vec3(1.0 / 3.0, 1.0 / 3.0, 0.5)
    :brick => vec3(0.5, 0.5, 0.5)
  }
}

// Says whether local coordinates are in the cell or on its boundary.
pub fn Shape.contains(self, local: Point) -> Bool {
  (r, s, t) = (local.x, local.y, local.z)
  match self {
    :quad => 0.0 <= r <= 1.0 and 0.0 <= s <= 1.0 and t == 0.0
    :wedge => 0.0 <= r <= 1.0 and 0.0 <= s <= 1.0 - r and 0.0 <= t <= 1.0
    :brick => 0.0 <= r <= 1.0 and 0.0 <= s <= 1.0 and 0.0 <= t <= 1.0
  }
}

// Brings back local coordinates that rounding has pushed over the cell's boundary.
pub fn Shape.confine(self, local: Point) -> Point {
  claim @contains(result)
  claim if @contains(local) { result == local }

  r = between_zero_and(1.0, local.x)
  match self {
    :quad => vec3(r, between_zero_and(1.0, local.y), 0.0)
    :wedge => vec3(r, between_zero_and(1.0 - r, local.y), between_zero_and(1.0, local.z))
    :brick => vec3(r, between_zero_and(1.0, local.y), between_zero_and(1.0, local.z))
  }
}

fn between_zero_and(high: F64, value: F64) -> F64 {
  if value > high { high } else if value > 0.0 { value } else { 0.0 }
}

// Returns each corner's weight, followed by zeros if the shape has fewer than eight corners.
pub fn Shape.weights(self, local: Point) -> [F64; max_corners] {
  claim if @contains(local) { are_sound_weights(result) }
  claim every corner in @corner_count..max_corners { result[corner] == 0.0 }

  (r, s, t) = (local.x, local.y, local.z)
  if self is :wedge {
    first = 1.0 - r - s
    return [first * (1.0 - t), r * (1.0 - t), s * (1.0 - t), first * t, r * t, s * t, 0.0, 0.0]
  }

  (a, b, c, d) = ((1.0 - r) * (1.0 - s), r * (1.0 - s), r * s, (1.0 - r) * s)
  if self is :quad { return [a, b, c, d, 0.0, 0.0, 0.0, 0.0] }
  [a * (1.0 - t), b * (1.0 - t), c * (1.0 - t), d * (1.0 - t), a * t, b * t, c * t, d * t]
}

// No weight is negative, and they sum to one, apart from rounding.
pub spec fn are_sound_weights(w: [F64; max_corners]) -> Bool {
  total = w[0] + w[1] + w[2] + w[3] + w[4] + w[5] + w[6] + w[7]
  (total - 1.0).abs() <= 1e-14 and every weight in w { weight >= 0.0 }
}

pub spec fn is_all_on(corner: Int, weights: [F64]) -> Bool {
  every at, weight in weights {
    weight == if at == corner { 1.0 } else { 0.0 }
  }
}

pub proof fn corner_has_all_weight(shape: Shape, corner: Int) {
  require 0 <= corner < shape.corner_count

  claim shape.corners().size == shape.corner_count and shape.contains(shape.corners()[corner])
  claim is_all_on(corner, shape.weights(shape.corners()[corner])[..shape.corner_count]) by {
    cases shape
    cases corner
  }
}

pub proof fn no_weight_is_over_one(shape: Shape, local: Point) {
  require shape.contains(local)

  claim every weight in shape.weights(local) { weight <= 1.0 }

  if shape is not :wedge { products_are_shares(local.x, local.y) }
}

proof fn products_are_shares(r: F64, s: F64) {
  require 0.0 <= r <= 1.0, 0.0 <= s <= 1.0

  claim 0.0 <= r * s <= 1.0 and 0.0 <= r * (1.0 - s) <= 1.0
}
