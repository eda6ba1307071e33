import random
import vectors { vec3 }
import ./src/samples { plain_position, random_local, random_offset, warped_corners }

// Far from the origin, rounding can put a candidate much nearer than its cell really is.
test "a candidate at exactly the reach is snapped to, wherever the mesh is" (seed: u32) {
  var rng = random.new(seed)
  for warp in [0.0, 0.15] {
    block = mixed_mesh(edit rng, warp)
    shift = random_offset(edit rng, F64(1).ldexp(rng.below(50)))
    mesh = Mesh(block.points.map(point => point + shift), block.cells, Options { tolerance: 1e-9 })
    for _ in 0..10 {
      nudge = random_offset(edit rng, F64(1).ldexp(-rng.below(30)))
      position = mesh.random_probe(edit rng).position + nudge
      :outside(some(near)) = mesh.locate(position) else continue
      mesh.expect_placed(mesh.placement(position, near.distance), position, near.distance)
    }
  }
}

// Each position is a known way from a point of the mesh, so this doesn't rely on any search.
test "a position within 0.9 of the reach is never missed" (seed: u32) {
  var rng = random.new(seed)
  for max_iterations in [1, 2, 5, 20, 2000] {
    block = mixed_mesh(edit rng, 0.6)
    scale = if rng.chance(0.5) { vec3(1.0, 1.0, 1.0) } else { vec3(200.0, 1.0, 1.0) }
    points = block.points.map(point => point.times(scale))
    mesh = Mesh(points, block.cells[..3], Options { max_iterations })
    for _ in 0..10 {
      reach = F64(1).ldexp(rng.between(-10, 3))
      nudge = random_offset(edit rng, 1.0).normalize_or_zero() * (0.899 * reach)
      position = mesh.random_probe(edit rng).position + nudge
      placement = mesh.placement(position, reach)
      expect placement is not :missed
      mesh.expect_placed(placement, position, reach)
    }
  }
}

test "beside a long wedge, a poor candidate doesn't make a position missed" {
  position = vec3(990.0, 1.0, 6.25)
  expect lone_cell(long_wedge).placement(position, 1.0) is :snapped(found)
    and 0.2529 <= found.distance <= 0.2532
  expect lone_cell(long_wedge).placement(position, 0.2) == :missed

  hurried = lone_cell(long_wedge, Options { max_iterations: 64 })
  expect hurried.locate(position) is :outside(some(near)) and near.distance.is_near(4.47, 0.005)
  expect hurried.placement(position, 1.0) is not :missed
  hurried.expect_placed(hurried.placement(position, 1.0), position, 1.0)
}

test "if a hurried candidate is beyond the reach, a position may be snapped or unconverged" {
  var rng = random.new(2), snapped = 0, unconverged = 0
  for _ in 0..4000 {
    scale = if rng.chance(0.5) { vec3(1.0, 1.0, 1.0) } else { vec3(200.0, 1.0, 1.0) }
    corners = warped_corners(edit rng, :brick, 0.6).map(corner => corner.times(scale))
    mesh = lone_cell(corners, Options { max_iterations: rng.between(1, 64) })
    position = random_offset(edit rng, 2.0).times(scale)
    :outside(some(near)) = mesh.locate(position) else continue
    placement = mesh.placement(position, 0.99 * near.distance)
    mesh.expect_placed(placement, position, 0.99 * near.distance)
    if placement is :snapped(_) { snapped += 1 }
    if placement is :not_converged(_) { unconverged += 1 }
  }

  expect snapped > 0 and unconverged > 0
}

test "beside a twisted cell, every position is decided at any reach" (
  kind: shape.Shape,
  seed: u32,
) {
  var rng = random.new(seed)
  for shift in [0.0, 1e4] {
    center = random_offset(edit rng, shift)
    corners = warped_corners(edit rng, kind, 0.25).map(corner => center + corner)
    mesh = lone_cell(corners)
    for _ in 0..10 {
      nudge = random_offset(edit rng, mesh.tolerance.ldexp(rng.below(44)))
      position = plain_position(corners, random_local(edit rng, kind)) + nudge
      :outside(some(near)) = mesh.locate(position) else continue
      for share in [0.5, 0.89, 0.9, 0.95, 0.999, 1.0 - 1e-15, 1.0, 1.109, 1.11, 1.112] {
        expect mesh.placement(position, share * near.distance) is :snapped(_) | :missed
      }
    }
  }
}
