import random
import vectors { vec3 }
import ./src/samples { random_offset }

// ---- A row's points and weights ----

test "a transfer has a row for each position, by rising point number" {
  rows = Transfer(strip(), five_positions, 0.5).rows()
  expect rows.size == 5
  expect_row(rows[0], [(0, 0.25), (1, 0.25), (2, 0.25), (3, 0.25)])
  expect_row(rows[1], [(1, 0.4375), (2, 0.4375), (4, 0.0625), (5, 0.0625)])
  expect_row(rows[2], [(1, 0.65625), (2, 0.21875), (4, 0.09375), (5, 0.03125)])
  expect_row(rows[3], [(2, 1.0)])
  expect rows[4].is_empty()
  expect Transfer(strip(), [], 0.0).rows().is_empty()
}

test "a row leaves out a weight of zero, and keeps one of two millionths" {
  expect_row(strip().row_at(vec3(2.0, 0.5, 0.0)), [(1, 0.75), (2, 0.25)])
  row = strip().row_at(vec3(1.0 / 262144.0, 0.0, 0.0))
  expect_row(row, [(0, 524287.0 / 524288.0), (1, 1.0 / 524288.0)])
}

fn pyramid(options: Options = Options {}) -> Mesh {
  Mesh(strip().points[..4] + [vec3(1.0, 1.0, 2.0)], [:brick([0, 1, 2, 3, 4, 4, 4, 4])], options)
}

test "a repeated corner is listed once, with its weights added up" {
  triangle = Mesh(strip().points, [:quad([0, 1, 2, 2])])
  expect_row(triangle.row_at(vec3(1.5, 1.0, 0.0)), [(0, 0.25), (1, 0.25), (2, 0.5)])

  row = pyramid().row_at(vec3(1.0, 1.0, 1.0))
  expect_row(row, [(0, 0.125), (1, 0.125), (2, 0.125), (3, 0.125), (4, 0.5)])
  expect_row(pyramid().row_at(vec3(1.0, 1.0, 2.0)), [(4, 1.0)])
}

test "a position that didn't converge has an empty row" {
  mesh = lone_cell(twisted_brick, Options { max_iterations: 1 })
  transfer = Transfer(mesh, [vec3(0.5, 0.5, 0.5)], 10.0)
  expect transfer.outcomes[0] is :not_converged(_)
  expect transfer.rows().size == 1 and transfer.rows()[0].is_empty()
}

// ---- Clutter ----

fn loose_strip(tolerance: F64) -> Mesh {
  Mesh(strip().points, strip().cells, Options { tolerance })
}

test "a weight under a millionth stays if the position would be lost without it" {
  position = vec3(1e-6, 0.0, 0.0)
  expect_row(strip().row_at(position, each(0.0, 1.0)), [(0, 1.0 - 5e-7), (1, 5e-7)])
  expect_row(loose_strip(0.99e-6).row_at(position), [(0, 1.0 - 5e-7), (1, 5e-7)])
  expect_row(loose_strip(1.01e-6).row_at(position), [(0, 1.0)])
}

test "lighter clutter still goes from a row that needs some, and the rest sums to one" {
  position = vec3(1e-6, 1e-12, 0.0)
  expect strip().locate(position) is :inside(found) and found.weights[3].is_near(5e-13, 1e-15)
  expect_row(strip().row_at(position), [(0, 1.0 - 5e-7), (1, 5e-7)])
  expect_row(loose_strip(1e-5).row_at(vec3(0.5, 1e-6, 0.0)), [(0, 0.75), (1, 0.25)])
}

// With the finer tolerance, the row could do without either of points 1 and 3, but not both.
test "equal weights leave a row together, or stay together" {
  (position, small) = (vec3(1.0, 1.0, 0.0) / 1_048_576.0, 1.0 / 2_097_152.0)
  row = square(Options { tolerance: 1.2e-6 }).row_at(position)
  expect_row(row, [(0, 1.0 - 2.0 * small), (1, small), (3, small)], 1e-12)
  expect_row(square(Options { tolerance: 1.4e-6 }).row_at(position), [(0, 1.0)])
}

test "a snapped position's row stays by the point that it was snapped to, and within the reach" {
  expect_row(strip().row_at(vec3(1e-6, 0.0, 1.0), 2.0), [(0, 1.0 - 5e-7), (1, 5e-7)])

  // Point 0 is within the tolerance of the snapped point, and 5e-10 farther from the position.
  (mesh, position) = (loose_strip(1e-5), vec3(1e-6, 0.0, 1e-3))
  expect_row(mesh.row_at(position, 2e-3), [(0, 1.0)])
  expect_row(mesh.row_at(position, 1e-3), [(0, 1.0 - 5e-7), (1, 5e-7)])
}

test "a weight of exactly a millionth is listed, however large the tolerance" {
  mesh = lone_cell(shape.Shape.quad.corners(), Options { tolerance: 1e-5 })
  position = vec3(1e-6, 0.0, 0.0)
  expect mesh.locate(position) is :inside(found) and found.weights[1] == 1e-6
  expect_row(mesh.row_at(position), [(0, 1.0 - 1e-6), (1, 1e-6)])
}

test "a repeated corner's weights are added up before they're called clutter" {
  // Each of the apex's four corners has half a millionth.
  mesh = pyramid(Options { tolerance: 1e-5 })
  expect mesh.row_at(vec3(1.0, 1.0, 4e-6)).any(entry => entry.point == 4)
  expect mesh.row_at(vec3(1.0, 1.0, 1e-6)).all(entry => entry.point != 4)
}

// Expects what a row promises, working from the location alone.
fn Mesh.expect_row_of(self, row: Row, placement: Placement, position: Point, reach: F64) {
  :inside(found) | :snapped(found) = placement else {
    expect row.is_empty()
    return
  }

  var weights = Map<Int, F64>(), located = Point.zero()
  for corner, point in @cells[found.cell].corners() {
    weights.get_or_insert(point, 0.0) += found.weights[corner]
    located += @points[point] * found.weights[corner]
  }

  listed = row.map(entry => entry.point)
  expect listed == weights.keys().sorted().filter(point => listed.has(point))
  var dropped = 0.0
  for point, weight in weights {
    if not listed.has(point) {
      expect weight < 1e-6
      dropped += weight
    }
  }

  var blended = Point.zero()
  for RowEntry { point, weight } in row {
    expect weight > 0.0 and (weight * (1.0 - dropped) - weights[point]).abs() <= 1e-14
    if dropped == 0.0 { expect weight == weights[point] }
    blended += @points[point] * weight
  }

  expect (row.sum(entry => entry.weight) - 1.0).abs() <= 1e-14

  // A whole row has the location's weights, but adds them up in another order.
  rounding = if dropped == 0.0 { 1e-15 * @largest_coordinate } else { 0.0 }
  if placement is :inside(_) {
    expect (blended - position).length() <= @tolerance + rounding
  } else {
    expect (blended - position).length() <= reach + rounding
    expect (blended - located).length() <= @tolerance + rounding
  }
}

// The positions are near faces, edges and corners, where weights of every size turn up.
test "a row sums to one and gives its position back, whatever it leaves out" (seed: u32) {
  var rng = random.new(seed)
  block = mixed_mesh(edit rng, 0.3)
  (kept, joined) = (rng.below(block.points.size), rng.below(4))
  var corners = [0, 1, 5, 4, 16, 17, 21, 20]
  for edit point in corners {
    if point % 4 == joined or point == 21 { point = kept }
  }

  scale = vec3(1.0, 1.0, F64(1).ldexp(-rng.below(20)))
  tolerance = if rng.chance(0.5) { none } else { F64(1).ldexp(-rng.between(10, 44)) }
  points = block.points.map(point => point.times(scale))
  mesh = Mesh(points, [:brick(corners)] + block.cells[..8], Options { tolerance })
  positions = List.filled_by(40, _ => {
    mesh.random_probe(edit rng).position + random_offset(edit rng, F64(1).ldexp(-rng.below(50)))
  })

  reach = F64(1).ldexp(-rng.below(30))
  transfer = Transfer(mesh, positions, reach)
  rows = transfer.rows()
  expect rows.size == positions.size
  for at, row in rows {
    mesh.expect_row_of(row, transfer.outcomes[at], positions[at], reach)
  }
}
