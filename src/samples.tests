// Cells and points for tests, and a plain version of the mapping that shares nothing with the code.

import random { Rng }
import vectors { vec3 }
import ./shape { Point, Shape, max_corners }

// Maps local coordinates to space by interpolating along one axis at a time.
pub fn plain_position(corners: [Point], local: Point) -> Point {
  match corners.size {
    4 => corners[0].mix(corners[1], local.x).mix(corners[3].mix(corners[2], local.x), local.y)
    3 => corners[0] + (corners[1] - corners[0]) * local.x + (corners[2] - corners[0]) * local.y
    else => {
      half = corners.size / 2
      plain_position(corners[..half], local).mix(plain_position(corners[half..], local), local.z)
    }
  }
}

// Each coordinate is between -size and size.
pub fn random_offset(edit rng: Rng, size: F64) -> Point {
  vec3(rng.float() - 0.5, rng.float() - 0.5, rng.float() - 0.5) * (2.0 * size)
}

// Returns the corners of a unit cell, each moved by up to `warp` along each axis.
pub fn warped_corners(edit rng: Rng, shape: Shape, warp: F64) -> List<Point> {
  shape.corners().map(corner => corner + random_offset(edit rng, warp))
}

// Fills the places that a shape doesn't use with NaN, so that a test notices if one is used.
pub fn corner_array(corners: [Point]) -> [Point; max_corners] {
  var array = [vec3(F64.nan(), F64.nan(), F64.nan()); max_corners]
  for at, corner in corners { array[at] = corner }
  array
}

// Returns local coordinates in the cell, which are often on a face, an edge or a corner.
pub fn random_local(edit rng: Rng, shape: Shape) -> Point {
  shape.confine(shape.center() + random_offset(edit rng, 0.7))
}

// Turns a point so that no face of a cell is square to an axis.
pub fn tilt(p: Point) -> Point {
  (vec3(2.0, 2.0, -1.0) * p.x + vec3(-1.0, 2.0, 2.0) * p.y + vec3(2.0, -1.0, 2.0) * p.z) / 3.0
}
