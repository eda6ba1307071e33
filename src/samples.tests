// Cells and points for tests, and a plain version of the mapping that shares nothing with the code.

import random { Rng }
import vectors { vec3 }
import ./shape { Point, Shape, max_corners }

// Maps local coordinates to space by interpolating along one axis at a time.
pub fn plain_position(corners: [Point], local: Point) -> Point {
  match corners.size {
    4 => corners[0].mix(corners[1], local.x).mix(corners[3].mix(corners[2], local.x), local.y)
    3 => corners[0] + (corners[1] - corners[0]) * local.x + (corners[2] - corners[0]) * local.y
    else => {
      half = corners.size / 2
      plain_position(corners[..half], local).mix(plain_position(corners[half..], local), local.z)
    }
  }
}

// Each coordinate is between -size and size.
pub fn random_offset(edit rng: Rng, size: F64) -> Point {
  vec3(rng.float() - 0.5, rng.float() - 0.5, rng.float() - 0.5) * (2.0 * size)
}

// Returns the corners of a unit cell, each moved by up to `warp` along each axis.
pub fn warped_corners(edit rng: Rng, shape: Shape, warp: F64) -> List<Point> {
  shape.corners().map(corner => corner + random_offset(edit rng, warp))
}

// Fills the places that a shape doesn't use with NaN, so that a test notices if one is used.
pub fn corner_array(corners: [Point]) -> [Point; max_corners] {
  var array = [vec3(F64.nan(), F64.nan(), F64.nan()); max_corners]
  for at, corner in corners { array[at] = corner }
  array
}

// Returns local coordinates in the cell, which are often on a face, an edge or a corner.
pub fn random_local(edit rng: Rng, shape: Shape) -> Point {
  shape.confine(shape.center() + random_offset(edit rng, 0.7))
}

// Turns a point so that no face of a cell is square to an axis.
pub fn tilt(p: Point) -> Point {
  (vec3(2.0, 2.0, -1.0) * p.x + vec3(-1.0, 2.0, 2.0) * p.y + vec3(2.0, -1.0, 2.0) * p.z) / 3.0
}

// Returns how far a position is from the nearest point that's found on a face, which has four
// corners. It tries many straight lines across the face, and looks closer around each that's nearer
// than its neighbors.
pub fn plain_distance(face: [Point], position: Point) -> F64 {
  corners = face.map(corner => corner - position)
  count = 32
  distances = List.filled_by(count + 1, at => distance_across(corners, F64(at) / F64(count)))
  var least = F64.infinity()
  for at, distance in distances {
    (before, after) = (max(at - 1, 0), min(at + 1, count))
    if distance > min(distances[before], distances[after]) { continue }

    var low = F64(before) / F64(count), high = F64(after) / F64(count)
    for _ in 0..50 {
      third = (high - low) / 3.0
      if distance_across(corners, low + third) < distance_across(corners, high - third) {
        high -= third
      } else {
        low += third
      }
    }

    least = min(least, min(distance, distance_across(corners, low)))
  }

  least
}

fn distance_across(corners: [Point], r: F64) -> F64 {
  (from, to) = (corners[0].mix(corners[1], r), corners[3].mix(corners[2], r))
  if from == to { return from.length() }
  from.mix(to, (from.dot(from - to) / (to - from).length_squared()).clamp(0.0, 1.0)).length()
}
