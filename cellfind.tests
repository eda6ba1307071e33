// The meshes and helpers that the parts' tests share, and then the tests of the basic calls. A
// helper that only one file needs is in that file.

import random { Rng }
import vectors { vec3 }
import ./src/samples { plain_position, random_local, random_offset }
import ./test/grid { Grid }

// ---- Sample meshes ----

const trapezoid: List<Point> = [
  vec3(0.0, 0.0, 0.0),
  vec3(4.0, 0.0, 0.0),
  vec3(2.0, 2.0, 0.0),
  vec3(0.0, 2.0, 0.0),
]

// Its top is a saddle, which passes through (0.5, 0.5, 0.8125).
const twisted_brick: List<Point> = [
  vec3(-1.0, -1.0, -1.0),
  vec3(1.0, -1.0, -1.0),
  vec3(1.0, 1.0, -1.0),
  vec3(-1.0, 1.0, -1.0),
  vec3(-1.0, -1.0, 1.0),
  vec3(1.0, -1.0, 0.5),
  vec3(1.0, 1.0, 1.0),
  vec3(-1.0, 1.0, 0.5),
]

const long_wedge: List<Point> = [
  vec3(220.0, -1.0, 0.0),
  vec3(952.0, 0.0, -1.0),
  vec3(1036.0, 5.0, -1.0),
  vec3(110.0, 0.0, 5.0),
  vec3(1002.0, 0.0, 6.0),
  vec3(955.0, 5.0, 6.0),
]

// Returns a mesh of the one cell that has these corners.
fn lone_cell(corners: [Point], options: Options = Options {}) -> Mesh {
  cell: Cell = match corners.size {
    4 => :quad([0, 1, 2, 3])
    6 => :wedge([0, 1, 2, 3, 4, 5])
    else => :brick([0, 1, 2, 3, 4, 5, 6, 7])
  }

  Mesh(corners, [cell], options)
}

fn unit_cube(options: Options = Options {}) -> Mesh {
  Mesh(shape.Shape.brick.corners(), [:brick([0, 1, 2, 3, 4, 5, 6, 7])], options)
}

fn square(options: Options = Options {}) -> Mesh { lone_cell(strip().points[..4], options) }

// Two squares that are 2 wide, side by side along x. The first is `square`.
fn strip() -> Mesh {
  points = [(0.0, 0.0), (2.0, 0.0), (2.0, 2.0), (0.0, 2.0), (4.0, 0.0), (4.0, 2.0)]
  Mesh(points.map(((x, y)) => vec3(x, y, 0.0)), [:quad([0, 1, 2, 3]), :quad([1, 4, 5, 2])])
}

// With a reach of 0.5, two of these are inside the strip, two are snapped and the last is missed.
const five_positions: List<Point> = [
  vec3(1.0, 1.0, 0.0),
  vec3(2.25, 1.0, 0.0),
  vec3(2.25, 0.5, 0.25),
  vec3(2.0, 2.5, 0.0),
  vec3(4.375, 2.375, 0.0),
]

// Returns a block of `count` bricks along each side, numbered along x, then y, then z.
fn brick_block(count: Int, spacing: F64) -> Mesh {
  block = Grid { side: count }
  var cells = List<Cell>()
  for level in 0..count {
    for column in 0..block.column_count() { cells.push(:brick(block.cube(column, level))) }
  }

  Mesh(block.points().map(point => point * spacing), cells)
}

// A mixed mesh has this many unit cells along each side.
const side = 3

// Returns a block of bricks and pairs of wedges, with quadrilaterals on some of the bricks' faces.
// Each point is moved by up to `warp` along each axis, and the cells are numbered at random.
fn mixed_mesh(edit rng: Rng, warp: F64, options: Options = Options {}) -> Mesh {
  block = Grid { side }
  points = block.points().map(point => point + random_offset(edit rng, warp))

  var cells = List<Cell>()
  for column in 0..block.column_count() {
    is_split = rng.chance(0.5)
    for level in 0..side {
      [a, b, c, d, e, f, g, h] = block.cube(column, level)
      if is_split {
        // These two go around in opposite directions.
        cells.push(:wedge([a, b, c, e, f, g]))
        cells.push(:wedge([a, d, c, e, h, g]))
      } else {
        cells.push(:brick([a, b, c, d, e, f, g, h]))
        if rng.chance(0.5) { cells.push(:quad([a, b, c, d])) }
      }
    }
  }

  rng.shuffle(edit cells)
  Mesh(points, cells, options)
}

// ---- Asking a mesh ----

fn Mesh.corner_points(self, cell: Int) -> List<Point> {
  @cells[cell].corners().map(point => @points[point])
}

fn Mesh.placement(self, position: Point, reach: F64) -> Placement {
  Transfer(self, [position], reach).outcomes[0]
}

fn Mesh.row_at(self, position: Point, reach: F64 = 0.0) -> Row {
  Transfer(self, [position], reach).rows()[0]
}

// A position, and the cell that it should go to.
data Probe { position: Point, cell: Int }

// Picks a point of a cell. The cells that share it are those with all the corners of the face or
// edge that it's on, so the lowest-numbered is found without any geometry.
fn Mesh.random_probe(self, edit rng: Rng) -> Probe {
  picked = rng.below(@cells.size)
  corners = @cells[picked].corners()
  local = random_local(edit rng, cell_list.shape_of(@cells[picked]))
  needed = corners.filter(corner => {
    plain_position(corners.map(other => vec3(F64(Int(other == corner)), 0.0, 0.0)), local).x > 1e-15
  })

  cell = @cells.find_where(other => needed.all(corner => other.corners().has(corner)))
    else panic("the picked cell has them")
  Probe { position: plain_position(@corner_points(picked), local), cell }
}

// ---- Checking an answer ----

// NaN is only expected where it's given.
fn expect_values(values: [F64], expected: [F64], margin: F64 = 1e-12) {
  expect values.size == expected.size
  for at, value in values {
    if expected[at].is_nan() {
      expect value.is_nan()
    } else {
      // An infinity isn't near anything, even itself.
      expect value == expected[at] or value.is_near(expected[at], margin)
    }
  }
}

fn expect_row(row: Row, expected: [(Int, F64)], margin: F64 = 1e-14) {
  expect row.map(entry => entry.point) == expected.map(((point, _)) => point)
  for at, (_, weight) in expected { expect (row[at].weight - weight).abs() <= margin }
}

fn Mesh.expect_found(self, probe: Probe) {
  outcome = @locate(probe.position)
  expect outcome is :inside(_)
  if outcome is :inside(found) {
    expect found.cell == probe.cell and found.distance <= @tolerance
    @expect_consistent(found, probe.position)
  }
}

// Expects the weights, the local coordinates and the distance to describe the same point.
fn Mesh.expect_consistent(self, location: Location, position: Point) {
  corners = @corner_points(location.cell)
  expect location.weights.size == corners.size
  expect location.weights.all(weight => weight >= 0.0)
  expect location.weights.sum().is_near(1.0, 1e-15)

  var blended = Point.zero()
  for corner, weight in location.weights { blended += corners[corner] * weight }
  expect (blended - position).length() == location.distance
  size = corners.sum(corner => corner.length())
  expect (plain_position(corners, location.local) - blended).length() <= 1e-15 * size
}

// Searches each of `cells` in full. Expects none to be nearer than the candidate, and none that has
// a lower number to be as near, apart from rounding.
fn Mesh.expect_first_of_nearest(self, candidate: Location, cells: [Int], position: Point) {
  expect cells.has(candidate.cell)
  distances = cells.map(cell => @nearest_in(cell, position, F64.infinity()).distance)
  least = distances.min() else panic("the candidate's cell is among them")
  expect candidate.distance <= least + 1e-13
  for at, cell in cells {
    if cell < candidate.cell { expect distances[at] > least + 1e-14 }
  }
}

// Expects what a transfer promises, given what `locate` says of the position.
fn Mesh.expect_placed(self, placement: Placement, position: Point, reach: F64) {
  match @locate(position) {
    :inside(found) => expect placement == :inside(found)
    :not_converged(best) => expect placement == :not_converged(best)
    :outside(some(near)) if reach > 0.0 and near.distance <= reach => {
      expect placement == :snapped(near)
    }
    :outside(some(near)) if reach > 0.0 and placement is :snapped(found) => {
      expect found.distance <= reach < near.distance
      @expect_consistent(found, position)
    }
    :outside(some(near)) if reach > @tolerance => {
      expect placement == :missed or placement == :not_converged(near)
    }
    :outside(_) => expect placement == :missed
  }
}

// ---- Locating and blending ----

test "a point of a trapezoid has the weights that were worked out by hand" {
  mesh = Mesh(trapezoid, [:quad([0, 1, 2, 3])])
  expect mesh.locate(vec3(0.75, 1.0, 0.0)) == :inside(Location {
    cell: 0,
    local: vec3(0.25, 0.5, 0.0),
    weights: [0.375, 0.125, 0.125, 0.375],
    distance: 0.0,
  })
}

test "a point of a tapered wedge has the same row, whichever way the wedge goes around" {
  bottom = [vec3(0.0, 0.0, 0.0), vec3(4.0, 0.0, 0.0), vec3(0.0, 4.0, 0.0)]
  top = [vec3(0.0, 0.0, 4.0), vec3(2.0, 0.0, 4.0), vec3(0.0, 2.0, 4.0)]
  (corners, local, shares) = each(
    ([0, 1, 2, 3, 4, 5], vec3(0.5, 0.125, 0.25), [9.0, 12.0, 3.0, 3.0, 4.0, 1.0]),
    ([0, 2, 1, 3, 5, 4], vec3(0.125, 0.5, 0.25), [9.0, 3.0, 12.0, 3.0, 1.0, 4.0]),
  )

  (mesh, position) = (Mesh(bottom[..] + top, [:wedge(corners)]), vec3(1.75, 0.4375, 1.0))
  :inside(found) = mesh.locate(position) else panic("the position is in the wedge")
  expect (found.local - local).length() <= 1e-12
  expect_values(found.weights, shares.map(share => share / 32.0))

  by_point = [9.0, 12.0, 3.0, 3.0, 4.0, 1.0]
  expect_row(mesh.row_at(position), List.filled_by(6, point => (point, by_point[point] / 32.0)))
}

test "blending reproduces a linear field, however warped the cells" (seed: u32) {
  var rng = random.new(seed)
  mesh = mixed_mesh(edit rng, 0.5)
  slope = vec3(2.0, -3.0, 0.5)
  values = mesh.points.map(point => 7.0 + slope.dot(point))
  position = mesh.random_probe(edit rng).position
  expect mesh.locate(position) is :inside(found)
    and mesh.blend(found, values).is_near(7.0 + slope.dot(position), 4.0 * mesh.tolerance)
}

// ---- Refusals ----

test "a mesh that names a missing point is refused" {
  point = each(-1, 8, Int.max_value())
  expect Mesh(unit_cube().points, [
    :quad([0, 1, 2, 3]),
    :quad([0, 1, 2, point]),
  ]) fails :no_such_point(1, _)
}

test "a failure names the point or the position that's at fault" {
  expect Mesh(trapezoid, [:quad([0, 1, 9, 3])]) fails :no_such_point(0, 9)

  (mesh, bad) = (unit_cube(), vec3(1.0, 2e50, 3.0))
  _ = mesh.locate_all([Point.zero(), bad, -bad]) catch failure {
    expect failure.position == bad
    return
  }

  panic("a bad position was accepted")
}

test "a coordinate that's out of range is refused, unless no cell uses it" {
  value = each(F64.nan(), F64.infinity(), -1e51)
  bad = each(vec3(value, 0.0, 0.0), vec3(0.0, value, 0.0), vec3(0.0, 0.0, value))
  points = unit_cube().points + [bad]
  expect Mesh(points, [:quad([0, 1, 2, 8])]) fails :bad_point(8)
  expect Mesh(points, [:quad([0, 1, 2, 3])]).tolerance == 1e-11
  expect unit_cube().locate(bad) fails BadPosition { .. }
}

test "options that are out of range are refused" {
  tolerance = each(0.0, -1.0, 9e-151, 1.1e50, F64.nan(), F64.infinity())
  expect unit_cube(Options { tolerance }) fails :bad_tolerance
  expect unit_cube(Options { max_iterations: 0 }) fails :bad_max_iterations
}

test "the least and the greatest tolerance are both allowed" {
  (fine, coarse) = (square(Options { tolerance: 1e-150 }), square(Options { tolerance: 1e50 }))
  center = Location {
    cell: 0,
    local: vec3(0.5, 0.5, 0.0),
    weights: List.filled(4, 0.25),
    distance: 0.0,
  }

  expect fine.locate(vec3(1.0, 1.0, 0.0)) == :inside(center)
  expect coarse.locate(vec3(1.0, 1.0, 0.0)) == :inside(center)

  below = Location { ..center, distance: 3.0 }
  expect fine.locate(vec3(1.0, 1.0, 3.0)) == :outside(below)
  expect coarse.locate(vec3(1.0, 1.0, 3.0)) == :inside(below)
}

fn refusal_of(points: [Point], corners: [Int; 4], options: Options) -> Text {
  _ = Mesh(points, [:quad(corners)], options) catch failure { return "{failure}" }
  panic("the mesh was accepted")
}

test "a refusal's text gives the first fault, of the corners, the tolerance and the iterations" {
  (points, both_bad) = (square().points, Options { tolerance: 0.0, max_iterations: 0 })
  expect refusal_of(points, [0, 1, 2, 9], both_bad) == "cell 0 names point 9, which doesn't exist"
  expect refusal_of(points[..3] + [vec3(0.0, F64.nan(), 0.0)], [0, 1, 2, 3], both_bad)
    == "point 3 has a coordinate that's NaN or beyond 1e+50"
  expect refusal_of(points, [0, 1, 2, 3], both_bad)
    == "the tolerance has to be from 1e-150 to 1e+50"
  expect refusal_of(points, [0, 1, 2, 3], Options { max_iterations: 0 })
    == "max_iterations has to be at least 1"
}

test "a bad position's text gives its coordinates" {
  mesh = square()
  _ = mesh.locate(vec3(1.0, 2e50, 3.0)) catch failure {
    expect "{failure}" == "position (1, 2e+50, 3) has a coordinate that's NaN or beyond 1e+50"
    return
  }

  panic("a bad position was accepted")
}
