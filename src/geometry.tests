import random
import vectors { vec3 }
import ./samples { corner_array, plain_position, random_local, random_offset, tilt, warped_corners }

const tolerance = 1e-12
const plenty = 2000

fn cell_of(shape: Shape, corners: [Point]) -> Geometry {
  Geometry { shape, corners: corner_array(corners) }
}

fn expect_own_points_accepted(
  edit rng: random.Rng,
  shape: Shape,
  corners: [Point],
  iterations: Int = plenty,
) {
  for _ in 0..20 {
    position = plain_position(corners, random_local(edit rng, shape))
    verdict = cell_of(shape, corners).verdict(position, tolerance, iterations)
    expect verdict is :accepts(local)
      and (plain_position(corners, local) - position).length() <= tolerance + 1e-14
  }
}

// The bottom and the top are saddles, `thickness` apart.
fn saddle(local: Point, thickness: F64) -> Point {
  tilt(vec3(local.x, local.y, 0.5 * local.x * local.y + thickness * local.z))
}

test "a cell accepts all its points, even if it folds over itself" (shape: Shape, seed: u32) {
  var rng = random.new(seed)
  for warp in [0.3, 0.6, 2.0] {
    corners = warped_corners(edit rng, shape, warp)
    expect_own_points_accepted(edit rng, shape, corners)
  }
}

fn expect_collapsed_cells_accept(shape: Shape, seed: u32, iterations: Int) {
  var rng = random.new(seed)
  var corners = warped_corners(edit rng, shape, 0.2)
  for _ in 0..4 {
    (from, to) = (rng.below(corners.size), rng.below(corners.size))
    corners[to] = corners[from]
    expect_own_points_accepted(edit rng, shape, corners, iterations)
  }
}

// Joining corners can fold a cell, and then a few points in a million need over 2,000 iterations.
test "a cell accepts all its points when corners coincide" (shape: Shape, seed: u32) {
  expect_collapsed_cells_accept(shape, seed, 100 * plenty)
}

test "the default iterations nearly always do when corners coincide" {
  shape = each(Shape.all)
  for seed in 0..500 { expect_collapsed_cells_accept(shape, u32(seed), plenty) }
}

test "a point by a fold is unconverged until it's given more iterations, and never outside" {
  low = vec3(0.08542566382176209, 0.18273950794191382, 0.8128672469554061)
  high = vec3(-0.011182819875950224, 1.1877094759227247, 1.1611881884482087)
  cell = cell_of(:wedge, [
    vec3(-0.09592827785451324, -0.03398831735599308, 0.19768400842186307),
    high,
    vec3(-0.18025548809075903, 1.0297834032513213, 0.08445036114992535),
    low,
    low,
    high,
  ])

  position = vec3(0.07737658351855672, 0.26642390661982596, 0.8418602650293322)
  expect cell.verdict(position, tolerance, plenty) == :not_converged
  expect cell.verdict(position, tolerance, 3000) is :accepts(_)
}

test "a sheet, a needle or a flat cell accepts all its points" (shape: Shape, seed: u32) {
  var rng = random.new(seed)
  for scale in [vec3(1.0, 1.0, 1e-7), vec3(1e-7, 1.0, 1e-7), vec3(1.0, 1.0, 0.0), Point.zero()] {
    corners = warped_corners(edit rng, shape, 0.2).map(corner => tilt(corner.times(scale)))
    expect_own_points_accepted(edit rng, shape, corners)
  }
}

test "a point just beyond a twisted face is outside, however thin the cell" (seed: u32) {
  var rng = random.new(seed)
  for thickness in [1.0, 1e-3, 1e-7] {
    cell = cell_of(:brick, Shape.brick.corners().map(corner => saddle(corner, thickness)))
    for beyond in [1e-2, 1e-6, 3.0 * tolerance] {
      position = saddle(vec3(rng.float(), rng.float(), 1.0), thickness + beyond)
      expect cell.verdict(position, tolerance, plenty) == :outside
    }
  }
}

test "a point anywhere near a warped cell is decided" (shape: Shape, seed: u32) {
  var rng = random.new(seed)
  cell = cell_of(shape, warped_corners(edit rng, shape, 0.6))
  for _ in 0..20 {
    position = shape.center() + random_offset(edit rng, 1.0)
    expect cell.verdict(position, tolerance, plenty) != :not_converged
  }
}

test "a point of the cell is never outside for want of iterations" (shape: Shape, seed: u32) {
  var rng = random.new(seed)
  corners = warped_corners(edit rng, shape, 1.0)
  position = plain_position(corners, random_local(edit rng, shape))
  for iterations in 1..20 {
    expect cell_of(shape, corners).verdict(position, tolerance, iterations) != :outside
  }
}

test "a cell whose Jacobian is singular at the center still decides" {
  // The top is the bottom turned half way around, so the cell's waist is a single point.
  corners = Shape.brick.corners().map(c => if c.z == 0.0 { c } else { vec3(1.0, 1.0, 2.0) - c })
  cell = cell_of(:brick, corners)
  expect cell.verdict(vec3(0.6, 0.5, 0.25), tolerance, plenty) is :accepts(_)
  expect cell.verdict(vec3(0.6, 0.5, 0.5), tolerance, plenty) == :outside
  expect cell.verdict(vec3(0.6, 0.5, 0.5), tolerance, 1) == :not_converged
}

// A few iterations on a strongly warped cell leave the clearance to decide, so this fails if a cell
// rules out a point on less than README.md promises.
test "a point within 0.9 of the tolerance is never outside" (shape: Shape, seed: u32) {
  var rng = random.new(seed)
  corners = warped_corners(edit rng, shape, 0.6)
  for margin in [1e-3, 0.1, 1.0] {
    for _ in 0..10 {
      nudge = random_offset(edit rng, 1.0).normalize_or_zero() * (0.899 * margin)
      position = plain_position(corners, random_local(edit rng, shape)) + nudge
      for iterations in [1, 2, 3, plenty] {
        expect cell_of(shape, corners).verdict(position, margin, iterations) != :outside
      }
    }
  }
}

test "above a saddle, the nearest point is a raised corner and not the level center" {
  heights = [1.0, -1.0, 1.0, -1.0]
  corners = List.filled_by(4, i => Shape.quad.corners()[i] + vec3(0.0, 0.0, heights[i]))
  local = cell_of(:quad, corners).nearest_local(vec3(0.5, 0.5, 5.0), F64.infinity(), plenty)
  expect plain_position(corners, local).z == 1.0
}

test "no corner of a twisted cell is nearer than its nearest point" (shape: Shape, seed: u32) {
  var rng = random.new(seed)
  corners = warped_corners(edit rng, shape, 1.0)
  for _ in 0..20 {
    position = random_offset(edit rng, 5.0)
    local = cell_of(shape, corners).nearest_local(position, F64.infinity(), plenty)
    distance = (plain_position(corners, local) - position).length()
    for corner in corners { expect distance <= (corner - position).length() + 1e-14 }
  }
}

// Each position is a known way from a point of the cell, so the nearest point is no farther off.
test "no point of any cell is nearer than its nearest, within 0.1%" (shape: Shape, seed: u32) {
  var rng = random.new(seed)
  for scale in [vec3(1.0, 1.0, 1.0), vec3(1.0, 1.0, 1e-3), vec3(1.0, 1e-3, 1e-3)] {
    var corners = warped_corners(edit rng, shape, 0.2).map(corner => tilt(corner.times(scale)))
    if rng.chance(0.5) {
      // This makes a triangle, a tetrahedron or a pyramid.
      for corner in corners.size / 2..corners.size { corners[corner] = corners[corners.size - 1] }
    }

    for _ in 0..10 {
      nudge = random_offset(edit rng, F64(1).ldexp(-rng.below(36)))
      position = plain_position(corners, random_local(edit rng, shape)) + nudge
      local = cell_of(shape, corners).nearest_local(position, F64.infinity(), plenty)
      distance = (plain_position(corners, local) - position).length()
      expect distance <= 1.001 * nudge.length() + 2e-13
    }
  }
}

// The allowance for rounding grows with each halving, and has to stay within what README.md says.
test "a point 2e-13 of a cell's size beyond the tolerance is outside" (seed: u32) {
  var rng = random.new(seed)
  for thickness in [1.0, 1e-3, 1e-7] {
    cell = cell_of(:brick, Shape.brick.corners().map(corner => saddle(corner, thickness)))
    (x, y) = (rng.float(), rng.float())
    normal = tilt(vec3(-0.5 * y, -0.5 * x, 1.0)).normalize_or_zero()
    position = saddle(vec3(x, y, 1.0), thickness) + normal * (tolerance + 2e-13)
    expect cell.verdict(position, tolerance, plenty) == :outside
  }
}
