import random { Rng }
import vectors { vec3 }
import ./src/samples {
  plain_distance, plain_position, random_local, random_offset, tilt, warped_corners,
}

// ---- Outside a block ----

fn expect_nearest_of_square_block(seed: u32) {
  var rng = random.new(seed)
  mesh = mixed_mesh(edit rng, 0.0)
  for _ in 0..10 {
    position = random_offset(edit rng, 5.0)
    nearest = position.map(x => x.clamp(0.0, F64(side)))
    distance = (position - nearest).length()
    :inside(owner) = mesh.locate(nearest) else panic("the nearest point is in the block")
    if distance == 0.0 { continue }
    :outside(some(near)) = mesh.locate(position) else panic("the position is outside the block")

    // A lower-numbered cell wins if it's farther only by rounding.
    excess = if near.cell < owner.cell { 5e-14 } else { 1e-14 }
    expect distance - 1e-14 <= near.distance <= distance + excess
  }
}

test "outside a square block, the candidate is the block's nearest point" (seed: u32) {
  expect_nearest_of_square_block(seed)
}

// One position is 2.6 from the block and 3e-7 to the side of an edge, which is 1.4e-14 farther off.
test "outside a square block, a near tie is still the nearest point" {
  expect_nearest_of_square_block(2083348821)
}

test "outside a warped block, no sampled point is nearer than the candidate" (seed: u32) {
  var rng = random.new(seed)
  mesh = mixed_mesh(edit rng, 0.15)
  position = vec3(1.5, 1.5, 5.2) + random_offset(edit rng, 2.0)
  :outside(some(near)) = mesh.locate(position) else panic("the position is above the block")

  mesh.expect_consistent(near, position)
  for point in mesh.points + List.filled_by(100, _ => mesh.random_probe(edit rng).position) {
    expect near.distance <= (point - position).length() + 1e-14
  }
}

test "the farthest position has a candidate, unless the mesh has no cells" {
  position = vec3(max_coordinate, -max_coordinate, max_coordinate)
  expect unit_cube().locate(position) is :outside(some(near)) and near.distance.is_finite()
  expect Mesh([], []).locate(position, 0) == :outside(none)
}

// ---- Beside thin and collapsed cells ----

test "beside a blunt triangle, the candidate is on the near side and not the repeated corner" {
  points = [vec3(19.0, 2.0, 0.0), vec3(1.0, 3.0, 0.0), vec3(15.0, 2.0, 0.0)]
  expect Mesh(points, [:quad([0, 1, 2, 2])]).locate(vec3(17.0, 1.75, 0.0)) is :outside(some(near))
    and near.distance.is_near(0.25, 1e-14)
}

test "beside a long, skewed wedge, the candidate is within 0.1% of the nearest point" {
  expect lone_cell(long_wedge).locate(vec3(995.9, 0.7, 5.9)) is :outside(some(near))
    and near.cell == 0
    and 0.09067 <= near.distance <= 0.09077
}

// Each position is a known way from a point of the cell, so the nearest point is no farther off. A
// needle's can take hundreds of iterations to find, so this fails if the mesh cuts the search
// short.
test "no point of a needle is 0.1% nearer than its candidate" (kind: shape.Shape, seed: u32) {
  var rng = random.new(seed)
  for _ in 0..50 {
    corners = warped_corners(edit rng, kind, 0.2).map(corner => corner.times(vec3(1e3, 5.0, 5.0)))
    mesh = lone_cell(corners)
    nudge = random_offset(edit rng, 0.1)
    position = plain_position(corners, random_local(edit rng, kind)) + nudge
    expect mesh.locate(position) is :inside(near) | :outside(some(near))
      and near.distance <= 1.001 * nudge.length()
  }
}

fn thin_tetrahedron(thickness: F64) -> List<Point> {
  [Point.zero(), vec3(1.0, 0.0, 0.0), vec3(0.0, 1.0, 0.0), vec3(0.0, 0.0, thickness)]
}

test "beside a thin tetrahedron, the candidate is as near for a wedge as for a brick" {
  cell = each(Cell.wedge([0, 1, 2, 3, 3, 3]), Cell.brick([0, 1, 2, 2, 3, 3, 3, 3]))
  (position, distance, at_tip) =
    each((vec3(-1e-10, 8e-5, 1e-8), 1e-10, 0.1), (vec3(1e-9, 8e-5, -1e-9), 1e-9, 0.0))
  mesh = Mesh(thin_tetrahedron(1e-7), [cell])
  :outside(some(near)) = mesh.locate(position) else panic("the position is outside")

  expect near.distance <= 1.001 * distance
  expect mesh.blend(near, [0.0, 0.0, 0.0, 1.0]).is_near(at_tip, 1e-4)
  expect mesh.placement(position, 1e-8) == :snapped(near)
}

// Each of these fills the tetrahedron of the points 0 to 3.
const tetrahedra: List<Cell> = [
  :wedge([0, 1, 2, 3, 3, 3]),
  :wedge([3, 3, 3, 0, 1, 2]),
  :wedge([0, 1, 2, 0, 1, 3]),
  :wedge([0, 1, 2, 0, 3, 2]),
  :wedge([0, 1, 2, 3, 1, 2]),
  :brick([0, 1, 2, 2, 3, 3, 3, 3]),
  :brick([3, 3, 3, 3, 0, 0, 1, 2]),
  :brick([0, 1, 1, 0, 2, 2, 3, 3]),
  :brick([0, 0, 1, 2, 0, 0, 1, 3]),
  :brick([0, 1, 2, 2, 0, 3, 2, 2]),
]

// Each position is straight out from a point of a face, which is often close to an edge or a
// corner.
test "no point of a thin tetrahedron is 0.1% nearer than its candidate, however it's written" (
  seed: u32,
) {
  var rng = random.new(seed)
  for cell in tetrahedra {
    thin = F64(1).ldexp(-rng.between(10, 33))
    scale = vec3(1.0, if rng.chance(0.5) { 1.0 } else { thin }, thin)
    var points = if rng.chance(0.5) {
      thin_tetrahedron(thin)
    } else {
      List.filled_by(4, _ => random_offset(edit rng, 0.5).times(scale))
    }

    if rng.chance(0.5) { points = points.map(point => tilt(point)) }
    rng.shuffle(edit points)
    mesh = Mesh(points, [cell])

    for _ in 0..30 {
      rng.shuffle(edit points)
      (a, b, c) = (points[0], points[1], points[2])
      on_face = a.mix(b, rng.float()).mix(c, rng.float().ldexp(-rng.below(20)))
      distance = F64(1).ldexp(-rng.between(16, 36))
      position = on_face + (b - a).cross(c - a).normalize_or_zero() * distance
      expect mesh.locate(position) is :inside(near) | :outside(some(near)) | :not_converged(near)
        and near.distance <= 1.001 * distance + 1e-15
    }
  }
}

// ---- Far from warped cells ----

const tilted_corner: List<Point> = [
  Point.zero(),
  vec3(1.0, 0.0, 0.0),
  vec3(1.0, 1.0, 0.05),
  vec3(0.0, 1.0, 0.0),
]

test "high above a tilted corner, the candidate is the nearest point" {
  mesh = lone_cell(tilted_corner)
  position = vec3(0.2, -0.2, 20.0)
  :outside(some(near)) = mesh.locate(position) else panic("the position is outside")

  expect near.distance.is_near(F64(400.04).sqrt(), 1e-9)
  expect_values(near.weights, [0.8, 0.2, 0.0, 0.0], 1e-3)
  expect mesh.placement(position, 30.0) == :snapped(near)
}

test "a cell's faces are searched with 65 iterations, and not with 64" {
  (max_iterations, distance, margin) = each((64, 20.0019, 1e-4), (65, F64(400.04).sqrt(), 1e-12))
  mesh = lone_cell(tilted_corner, Options { max_iterations })
  expect mesh.locate(vec3(0.2, -0.2, 20.0)) is :outside(some(near))
    and near.distance.is_near(distance, margin)
}

// A twist is most misleading from a height of about the face's area divided by that twist.
fn misleading_position(edit rng: Rng, face: [Point]) -> Point {
  normal = (face[2] - face[0]).cross(face[3] - face[1]) * 0.5
  twist = (face[0] - face[1] + face[2] - face[3]).dot(normal.normalize_or_zero()).abs()
  height = (0.7 + 0.6 * rng.float()) / max(twist, 1e-3)
  plain_position(face, vec3(rng.float(), rng.float(), 0.0))
    + normal * if rng.chance(0.5) { height } else { -height }
}

test "far from a warped cell, no point of a face is nearer than the candidate" (
  kind: shape.Shape,
  seed: u32,
) {
  var rng = random.new(seed)
  scale = vec3(F64(1).ldexp(rng.below(4)), 1.0, 1.0)
  corners = warped_corners(edit rng, kind, 0.25 * rng.float()).map(corner => corner.times(scale))
  faces = kind.faces().map(face => {
    far = if face.is_triangle { face.second } else { face.first + face.second }
    [Point.zero(), face.first, far, face.second].map(
      way => plain_position(corners, face.origin + way)
    )
  })

  for face in faces {
    position = misleading_position(edit rng, face)
    least = faces.map(other => plain_distance(other, position)).sorted()[0]
    expect lone_cell(corners).locate(position) is :inside(near) | :outside(some(near))
      and near.distance <= least + 4e-15 * (least + scale.x)
  }
}

// Half of the sheets and positions are on a coarse grid, where symmetry makes ties and level
// points.
test "above a warped sheet, the candidate is the nearest point of the lowest-numbered cell" (
  seed: u32,
) {
  var rng = random.new(seed)
  spacing = if rng.chance(0.5) { 0.125 } else { 1e-12 }
  points = List.filled_by(
    9,
    i => vec3(F64(i % 3), F64(i / 3), ((rng.float() - 0.5) * 0.4 / spacing).round() * spacing),
  )
  var cells: List<Cell> = [0, 1, 3, 4].map(a => Cell.quad([a, a + 1, a + 4, a + 3]))
  rng.shuffle(edit cells)
  mesh = Mesh(points, cells)

  for _ in 0..8 {
    position = misleading_position(edit rng, mesh.corner_points(rng.below(4)))
      .map(x => (x / spacing).round() * spacing)
    :outside(some(near)) = mesh.locate(position) else panic("the position is off the sheet")
    distances = List.filled_by(4, cell => plain_distance(mesh.corner_points(cell), position))
    least = distances.sorted()[0]
    expect near.distance <= least + 1e-14 * (least + 1.0)
    expect distances[..near.cell].all(
      distance => distance > min(least, near.distance) * (1.0 + 1e-15)
    )
  }
}

// ---- Ties ----

test "of equally near cells, the candidate is the lowest-numbered" {
  cells: List<Cell> = [:quad([0, 1, 2, 3]), :quad([4, 5, 6, 7])]
  mesh = Mesh(unit_cube().points, each(cells, cells.reversed()))
  expect mesh.locate(vec3(0.5, 0.5, 0.5), 1) is :outside(some(near)) and near.cell == 0
}

test "high above a warped cell, it still wins a tie with a flat one" {
  points = [
    Point.zero(),
    vec3(1.0, 0.0, 0.0),
    vec3(1.0, 1.0, 0.0),
    vec3(0.0, 1.0, -0.2),
    vec3(2.0, 0.0, 0.0),
    vec3(2.0, 1.0, 0.0),
  ]
  mesh = Mesh(points, [:quad([0, 1, 2, 3]), :quad([1, 4, 5, 2])])
  position = vec3(0.4, 0.6, 5.0)
  expect mesh.locate(position) is :outside(some(near))
    and near.cell == 0
    and near.distance.is_near(F64(25.36).sqrt(), 1e-9)
  expect Transfer(mesh, [position], 30.0).apply(Field { site: :cells, values: [7.0, 9.0] }, -1.0)
    == [7.0]
}

test "a clearance that rounds up doesn't cost a cell its tie" {
  expect brick_block(4, 1.0).locate(vec3(1.0, 3.0, 5.455)) is :outside(some(near))
    and near.cell == 56
}

test "above a shared edge or corner, the candidate is the lowest-numbered cell" (seed: u32) {
  var rng = random.new(seed)
  for spacing in [1.0, 0.1, 7e8 / 3.0] {
    mesh = brick_block(4, spacing)
    for _ in 0..20 {
      (column, row) = (rng.below(4), rng.below(4))
      along = if rng.chance(0.5) { 1.0 } else { 0.01 + 0.98 * rng.float() }
      height = 4.001 + rng.float().ldexp(rng.between(-8, 8))
      position = vec3(F64(column) + 1.0, F64(row) + along, height) * spacing
      expect mesh.locate(position) is :outside(some(near)) and near.cell == 48 + 4 * row + column
    }
  }
}

test "skipping the distant cells loses neither the nearest candidate nor a tie" (seed: u32) {
  var rng = random.new(seed)
  mesh = mixed_mesh(edit rng, 0.15)
  for _ in 0..5 {
    position = vec3(1.5, 1.5, 1.5) + random_offset(edit rng, 4.0)
    :outside(some(near)) = mesh.locate(position) else continue
    mesh.expect_first_of_nearest(near, List.filled_by(mesh.cells.size, cell => cell), position)
  }
}
