import random
import vectors { vec3 }

test "a cell's width only raises the default tolerance if it's large for its coordinates" {
  square = shape.Shape.quad.corners()
  distant = lone_cell(square.map(corner => corner + vec3(1000.0, 0.0, 0.0)))
  expect distant.tolerance.is_near(1.001e-9, 1e-24)

  // The mesh is 8 wide, but its widest cell is the wall, which is 5 high.
  wall = square.map(corner => vec3(corner.x, 0.0, 5.0 * corner.y))
  floor = square.map(corner => corner + vec3(7.0, 0.0, 0.0))
  mesh = Mesh(wall + floor, [:quad([0, 1, 2, 3]), :quad([4, 5, 6, 7])])
  expect mesh.tolerance.is_near(5e-11, 1e-25)

  expect Mesh([], []).tolerance == 1e-150
  expect lone_cell(wall, Options { tolerance: 1e-13 }).tolerance == 1e-13
}

test "the default tolerance suits a tiny, a huge or a distant mesh" {
  (scale, offset) = each((1e-40, 0.0), (1e-9, 0.0), (3e49, 0.0), (10.0, 5e6))
  var rng = random.new(7)
  unit = mixed_mesh(edit rng, 0.15)
  mesh = Mesh(unit.points.map(point => point * scale + vec3(offset, -offset, 0.0)), unit.cells)
  for _ in 0..300 { mesh.expect_found(mesh.random_probe(edit rng)) }
}

test "far from the origin, a thin layer needs a finer tolerance than the default" {
  points = [0.0, 2e-6, 4e-6].flat_map(y => [vec3(5e6, y, 0.0), vec3(5e6 + 1.0, y, 0.0)])
  cells: List<Cell> = [:quad([0, 1, 3, 2]), :quad([2, 3, 5, 4])]
  mesh = Mesh(points, cells)
  expect mesh.tolerance.is_near(5.000001e-6, 1e-18)
  expect mesh.locate(points[4]) is :inside(found) and found.cell == 0
  expect_row(mesh.row_at(points[4]), [(2, 1.0)])

  finer = Mesh(points, cells, Options { tolerance: 1e-8 })
  expect finer.locate(points[4]) is :inside(found) and found.cell == 1
  expect_row(finer.row_at(points[4]), [(4, 1.0)])
}
