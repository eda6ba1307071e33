import random
import vectors { vec3 }
import ./src/samples { plain_position, random_local, random_offset, warped_corners }

// ---- Shared faces and hints ----

test "a point on a shared face, edge or corner goes to the lowest-numbered cell" (seed: u32) {
  var rng = random.new(seed)
  mesh = mixed_mesh(edit rng, 0.15)
  for _ in 0..30 { mesh.expect_found(mesh.random_probe(edit rng)) }
}

test "no hint changes the answer, even where cells overlap" (seed: u32, is_tangled: Bool) {
  var rng = random.new(seed)
  mesh = mixed_mesh(edit rng, if is_tangled { 1.0 } else { 0.15 })
  for position in [mesh.random_probe(edit rng).position, random_offset(edit rng, 3.0)] {
    expected = mesh.locate(position)
    for hint in -1..=mesh.cells.size { expect mesh.locate(position, hint) == expected }
  }
}

test "a path of positions has the same answers as each alone" (seed: u32, hint: Int?) {
  var rng = random.new(seed)
  mesh = mixed_mesh(edit rng, 0.0)
  path = List.filled_by(17, step => vec3(F64(step) / 4.0 - 0.5, 1.0, 1.5))
  expect mesh.locate_all(path, hint) == path.map(position => mesh.locate(position))
}

// ---- Positions at corners ----

// Expects each of the mesh's points to be at a corner of its cell, and to have a row of itself
// alone.
fn Mesh.expect_own_points_at_corners(self, cells: [Int]) {
  transfer = Transfer(self, @points, 0.0)
  for point, row in transfer.rows() {
    expect row == [RowEntry { point, weight: 1.0 }]
    weights = @cells[cells[point]].corners().map(corner => if corner == point { 1.0 } else { 0.0 })
    expect transfer.outcomes[point] is :inside(found)
      and found.cell == cells[point]
      and found.weights == weights
  }
}

test "a cell's own points have one weight each, with no specks" {
  corners = [vec3(0.0, 0.0, 0.0), vec3(0.7, 0.1, 0.0), vec3(0.9, 0.8, 0.0), vec3(0.1, 0.6, 0.0)]
  lone_cell(corners).expect_own_points_at_corners([0, 0, 0, 0])
}

test "a corner with a straight angle has one weight" {
  corners = [vec3(0.0, 0.0, 0.0), vec3(1.0, 0.0, 0.0), vec3(2.0, 0.0, 0.0), vec3(1.0, 1.0, 0.0)]
  lone_cell(corners).expect_own_points_at_corners([0, 0, 0, 0])
}

// Cell 0 is dented at point 2, and folds out over cell 1.
fn dent() -> Mesh {
  points = [(0.0, 0.0), (4.0, 0.0), (1.0, 1.0), (0.0, 4.0), (4.0, 4.0)]
  Mesh(points.map(((x, y)) => vec3(x, y, 0.0)), [:quad([0, 1, 2, 3]), :quad([2, 1, 4, 3])])
}

test "a dented cell keeps the value at its own corner" {
  mesh = dent()
  values = [0.0, 0.0, 1.0, 0.0, 0.0]
  expect Transfer(mesh, mesh.points, 0.0).apply(Field { site: :points, values }, -1.0) == values
  mesh.expect_own_points_at_corners([0, 0, 0, 0, 1])

  hint: Int? = each(none, 0, 1)
  corner = vec3(1.0, 1.0, 0.0)
  expect mesh.locate(corner, hint)
    == :inside(Location { cell: 0, local: corner, weights: [0.0, 0.0, 1.0, 0.0], distance: 0.0 })
  expect mesh.locate(vec3(1.3, 1.3, 0.0), hint) is :inside(found) and found.cell == 0
}

test "a dented brick's own points have one weight each" {
  points = dent().points + dent().points.map(point => point + vec3(0.0, 0.0, 1.0))
  mesh = Mesh(points, [:brick([0, 1, 2, 3, 5, 6, 7, 8]), :brick([2, 1, 4, 3, 7, 6, 9, 8])])
  mesh.expect_own_points_at_corners([0, 0, 0, 0, 1, 0, 0, 0, 0, 1])
}

test "a warped mesh's own points have one weight each" (seed: u32) {
  var rng = random.new(seed)
  mesh = mixed_mesh(edit rng, 0.2)
  for point, row in Transfer(mesh, mesh.points, 0.0).rows() {
    expect row == [RowEntry { point, weight: 1.0 }]
  }
}

// Points are rounded to a coarse grid, which makes dents, straight angles and corners that
// coincide.
test "a position at a corner has that corner's weight and value, however odd the cell" (seed: u32) {
  var rng = random.new(seed)
  block = mixed_mesh(edit rng, 0.8)
  spacing = [1.0, 0.5, 0.1, 1e-9][rng.below(4)]
  points = block.points.map(point => point.map(x => (x / spacing).round() * spacing))
  tolerance = if rng.chance(0.5) { none } else { F64(1).ldexp(-rng.between(1, 40)) }
  mesh = Mesh(points, block.cells, Options { tolerance })
  values = points.map(_ => if rng.chance(0.2) { F64.nan() } else { rng.float() })

  transfer = Transfer(mesh, points, 0.0)
  (rows, moved) = (transfer.rows(), transfer.apply(Field { site: :points, values }, -1.0))
  for at, position in points {
    :inside(found) = transfer.outcomes[at] else panic("a point of the mesh is inside it")
    corner = mesh.corner_points(found.cell).find(position) else continue
    expect found.local == cell_list.shape_of(mesh.cells[found.cell]).corners()[corner]
    expect found.weights == List.filled_by(found.weights.size, other => F64(Int(other == corner)))
    expect found.distance == 0.0

    point = mesh.cells[found.cell].corners()[corner]
    expect rows[at] == [RowEntry { point, weight: 1.0 }]
    expect moved[at] == values[point] or (moved[at].is_nan() and values[point].is_nan())
  }
}

// ---- The edge of the tolerance ----

test "a cell accepts a point within the tolerance, and none beyond it" {
  mesh = unit_cube(Options { tolerance: 0.125 })
  expect mesh.locate(vec3(1.125, 0.5, 0.5)) is :inside(found) and found.local == vec3(1.0, 0.5, 0.5)
  expect mesh.locate(vec3(1.126, 0.5, 0.5)) is :outside(_)
  expect mesh.locate(vec3(1.1, 1.1, 0.5)) is :outside(_)
}

test "just off a twisted face, a position is inside, and a little farther off it's outside" {
  mesh = lone_cell(twisted_brick)
  expect mesh.locate(vec3(0.5, 0.5, 0.8125000000011)) is :inside(found)
    and found.cell == 0
    and (found.local - vec3(0.75, 0.75, 1.0)).length() <= 1e-9
  expect mesh.locate(vec3(0.5, 0.5, 0.812500000021)) is :outside(some(near))
    and near.cell == 0
    and 2.06e-11 <= near.distance <= 2.08e-11
  expect mesh.tolerance == 2e-11
}

// Halves the way from a position that's inside to one that's outside, until they meet at the edge
// of the tolerance. That lands in any band of undecided positions between them, however thin.
fn Mesh.expect_decided_between(self, start: Point, end: Point) {
  var inner = start, outer = end
  for _ in 0..64 {
    middle = (inner + outer) * 0.5
    match @locate(middle) {
      :inside(found) if found.distance <= @tolerance => inner = middle
      :outside(some(near)) if near.distance > 0.9 * @tolerance => outer = middle
      outcome => panic("{middle} gave {outcome}, at a tolerance of {@tolerance}")
    }
  }
}

test "beside a twisted cell, every position is inside or outside" (kind: shape.Shape, seed: u32) {
  var rng = random.new(seed)
  for shift in [0.0, 10.0, 1e4] {
    scale = vec3(1.0, 1.0, 1.0) + random_offset(edit rng, 0.8)
    center = random_offset(edit rng, shift)
    corners = warped_corners(edit rng, kind, 0.25)
      .map(corner => { center + (corner - kind.center()).times(scale) })

    start = plain_position(corners, random_local(edit rng, kind))
    end = center + random_offset(edit rng, 1.0).normalize_or_zero() * 4.0
    lone_cell(corners).expect_decided_between(start, end)
  }
}

test "a point that's nudged by less than the tolerance is still found" (seed: u32) {
  var rng = random.new(seed)
  for tolerance in [1e-11, 1e-6, 0.1] {
    mesh = mixed_mesh(edit rng, 0.15, Options { tolerance })
    for _ in 0..10 {
      probe = mesh.random_probe(edit rng)
      position = probe.position + random_offset(edit rng, 0.5 * tolerance)
      expect mesh.locate(position) is :inside(found) and found.cell <= probe.cell
    }
  }
}

// ---- Cells of extreme sizes ----

test "a tiny cube has its own point, and its own nearest point" {
  size = each(1e-90, 1e-130)
  mesh = brick_block(1, size)
  expect mesh.locate(vec3(0.3, 0.6, 0.7) * size) is :inside(_)
  expect mesh.locate(vec3(0.3, 0.6, 1.01) * size) is :outside(some(near))
    and (near.distance / size).is_near(0.01, 1e-14)
}

// Scaling by a power of two is exact, so the answers have to agree to the last bit. The scales run
// from where the default tolerance is about `min_tolerance`, up to about `max_coordinate`.
test "the units of a mesh don't change a position's cell or weights" (seed: u32) {
  var rng = random.new(seed)
  unit = mixed_mesh(edit rng, 0.15)
  scale = F64(1).ldexp(rng.between(-458, 163))
  scaled = Mesh(unit.points.map(point => point * scale), unit.cells)
  for position in [unit.random_probe(edit rng).position, random_offset(edit rng, 4.0)] {
    match (unit.locate(position), scaled.locate(position * scale)) {
      (:inside(expected), :inside(found)) | (:outside(some(expected)), :outside(some(found))) => {
        expect found.cell == expected.cell and found.weights == expected.weights
      }
      (expected, found) => panic("{expected} became {found}")
    }
  }
}

test "the default iterations are enough in and beside a mesh of needles" {
  expect Options {}.max_iterations == 2000

  var rng = random.new(8)
  block = mixed_mesh(edit rng, 0.15)
  mesh = Mesh(block.points.map(point => point.times(vec3(1.0, 1e-6, 1e-6))), block.cells)
  for _ in 0..500 {
    probe = mesh.random_probe(edit rng)
    mesh.expect_found(probe)
    nudge = random_offset(edit rng, 1e-8)
    expect mesh.locate(probe.position + nudge) is :inside(near) | :outside(some(near))
      and near.distance <= 1.001 * nudge.length()
  }
}

test "cells of wildly mixed sizes don't panic, or lose their corners" (seed: u32) {
  var rng = random.new(seed)
  largest = rng.between(-1070, 165)
  points = List.filled_by(8, _ => {
    random_offset(edit rng, 1.0).map(x => x.ldexp(largest - rng.below(2) * rng.below(400)))
  })

  cells: List<Cell> = [
    :quad([0, 1, 2, 3]),
    :wedge([0, 1, 2, 3, 4, 5]),
    :brick([0, 1, 2, 3, 4, 5, 6, 7]),
  ]
  mesh = Mesh(points, cells)
  for point in points { expect mesh.locate(point) is not :outside(_) }
  expect mesh.locate(vec3(max_coordinate, 0.0, 0.0)) is :outside(some(_))
}

// ---- Failure to converge ----

test "with too few iterations, a point of the mesh is unconverged and never outside" {
  var rng = random.new(3), unconverged = 0
  mesh = mixed_mesh(edit rng, 0.3, Options { max_iterations: each(1, 2) })
  for _ in 0..300 {
    position = mesh.random_probe(edit rng).position
    outcome = mesh.locate(position)
    expect outcome is not :outside(_)
    if outcome is :not_converged(best) {
      mesh.expect_consistent(best, position)
      unconverged += 1
    }
  }

  expect unconverged > 100
}

test "of the cells that fail to converge, the nearest has the candidate" {
  var rng = random.new(5), contested = 0
  mesh = mixed_mesh(edit rng, 0.5, Options { max_iterations: 1 })
  for _ in 0..100 {
    position = mesh.random_probe(edit rng).position
    :not_converged(best) = mesh.locate(position) else continue
    undecided = List.filled_by(mesh.cells.size, cell => cell).filter(cell => {
      mesh.box_has(cell, position) and mesh.verdict(cell, position) is :not_converged
    })

    mesh.expect_first_of_nearest(best, undecided, position)
    if undecided.size > 1 { contested += 1 }
  }

  expect contested > 20
}

test "of two copies of a cell that fails to converge, the first has the candidate" {
  mesh = Mesh(trapezoid, [:quad([0, 1, 2, 3]), :quad([0, 1, 2, 3])], Options { max_iterations: 1 })
  expect mesh.locate(vec3(0.25, 0.25, 0.0), 1) is :not_converged(best) and best.cell == 0
}

test "a cell that fails to converge gives way to a later one that accepts the point" {
  points = unit_cube().points + trapezoid
  cells: List<Cell> = [:quad([8, 9, 10, 11]), :quad([0, 1, 2, 3])]
  (options, position) = (Options { max_iterations: 1 }, vec3(0.25, 0.25, 0.0))
  expect Mesh(points, cells[..1], options).locate(position) is :not_converged(_)
  expect Mesh(points, cells, options).locate(position, each(0, 1)) is :inside(found)
    and found.cell == 1
}

// This is a brick whose top is one point, which is about level with its twisted base.
const flat_pyramid: List<Point> = [
  vec3(1.0, 2.0, 0.0),
  vec3(12.0, 2.0, 0.0),
  vec3(8.0, 10.0, 3.0),
  vec3(0.0, 11.0, -2.0),
  vec3(4.96, 3.72, 0.0),
  vec3(4.96, 3.72, 0.0),
  vec3(4.96, 3.72, 0.0),
  vec3(4.96, 3.72, 0.0),
]

test "a flattened pyramid accepts a point that only its candidate reaches" {
  mesh = lone_cell(flat_pyramid, Options { tolerance: 1e-10 })
  mesh.expect_found(Probe { position: vec3(8.2601, 3.657333, 0.3176), cell: 0 })
}

test "a cell that accepts by its candidate wins over a later one, whatever the hint" {
  box = shape.Shape.brick.corners().map(c => vec3(20.0 * c.x, 20.0 * c.y, 10.0 * c.z - 5.0))
  cells: List<Cell> = [:brick([0, 1, 2, 3, 4, 5, 6, 7]), :brick([8, 9, 10, 11, 12, 13, 14, 15])]
  mesh = Mesh(flat_pyramid + box, cells, Options { tolerance: 1e-10 })
  hint: Int? = each(none, 0, 1)
  expect mesh.locate(vec3(8.2601, 3.657333, 0.3176), hint) is :inside(found) and found.cell == 0
}

test "a cell whose candidate is beyond the tolerance still fails to converge" {
  mesh = lone_cell(twisted_brick, Options { max_iterations: 1 })
  expect mesh.locate(vec3(0.5, 0.5, 0.5)) is :not_converged(best)
    and best.cell == 0
    and best.distance > mesh.tolerance
}

// Each cell is also asked alone, since the mesh wouldn't report one that gave way to a later cell.
test "no cell fails to converge on a point that it found" (seed: u32) {
  var rng = random.new(seed)
  options = Options {
    tolerance: F64(1).ldexp(-rng.between(4, 40)),
    max_iterations: rng.between(1, 6),
  }

  mesh = mixed_mesh(edit rng, 0.6, options)
  for _ in 0..10 {
    position = mesh.random_probe(edit rng).position
    alone = List.filled_by(
      mesh.cells.size,
      cell => lone_cell(mesh.corner_points(cell), options).locate(position),
    )
    together = mesh.locate(position, rng.below(mesh.cells.size))
    for outcome in alone + [together] {
      if outcome is :not_converged(best) { expect best.distance > mesh.tolerance }
    }

    match alone.find_where(outcome => outcome is :inside(_)) {
      some(first) => expect together is :inside(found) and found.cell == first
      none => expect together is :not_converged(_)
    }
  }
}

test "with a tolerance finer than rounding, a point of the mesh is never outside" {
  var rng = random.new(4)
  mesh = mixed_mesh(edit rng, 0.15, Options { tolerance: 1e-30 })
  for _ in 0..50 {
    expect mesh.locate(mesh.random_probe(edit rng).position) is not :outside(_)
  }
}

test "a position that rounding leaves undecided doesn't use up all the iterations" {
  points = shape.Shape.brick.corners().map(c => {
    vec3(2.0 * c.x - 1.0, 2.0 * c.y - 1.0, c.z + c.x * c.y - 1.0)
  })

  mesh =
    Mesh(points, unit_cube().cells, Options { tolerance: 1e-12, max_iterations: Int.max_value() })
  expect mesh.locate(vec3(-0.5, -0.5, 0.0625 + 1.04e-12)) is :not_converged(_)
}

test "with no limit on iterations, a search ends at any tolerance" (seed: u32) {
  var rng = random.new(seed)
  tolerance = F64(1).ldexp(-rng.between(30, 70))
  mesh = mixed_mesh(edit rng, 0.15, Options { tolerance, max_iterations: Int.max_value() })
  position = mesh.random_probe(edit rng).position + random_offset(edit rng, 2.0 * tolerance)
  match mesh.locate(position) {
    :inside(found) | :outside(some(found)) | :not_converged(found) => {
      expect found.distance <= 4.0 * tolerance + 1e-14
    }
    :outside(none) => panic("the mesh has cells")
  }
}
