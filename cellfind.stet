// Finds which cell of a mesh holds a point, with the point's local coordinates and the weights that
// blend values at the cell's corners. A mesh may mix warped quadrilaterals, wedges and bricks.

pub module

part candidate, field, rows, search, snap, source, tolerance, transfer
part src/proofs/sources, src/proofs/totals

import vectors { Axis }
import ./src/box_tree { BoxTree, Walk }
import ./src/cell as cell_list { shape_of }
import ./src/geometry { Geometry, Verdict }
import ./src/interpolation { are_within, interpolate, is_clear }
import ./src/shape
import ./src/weighting { weighted_point, weighted_sum }

// This is std's `vectors.Vec3<F64>`, so make one with `vectors.vec3(x, y, z)`.
pub type Point = shape.Point

// This is `:quad([Int; 4])`, `:wedge([Int; 6])` or `:brick([Int; 8])`, with the numbers of its
// corner points. They go around the bottom, and then around the top in the same order.
pub type Cell = cell_list.Cell

// The search squares its lengths, and this keeps them far from overflowing.
pub const max_coordinate = 1e50

// The square of a much shorter distance would round to zero, and so pass for a perfect fit.
pub const min_tolerance = 1e-150

pub data Options {
  // A cell accepts a point that's within this distance of it, in the mesh's own units. The default
  // is the greatest of 1e-12 of the largest coordinate of any corner, 1e-11 of the greatest width
  // of any cell along x, y or z, and `min_tolerance`.
  tolerance: F64? = none,

  // A cell that hasn't accepted or ruled out a point after this many iterations of Newton's method
  // has failed to converge, unless its candidate is within the tolerance. Most take under five, but
  // thin, twisted ones can take hundreds.
  max_iterations: Int = 2000,
}

pub type MeshError =
  | no_such_point(cell: Int, point: Int)
  | bad_point(Int)
  | bad_tolerance
  | bad_max_iterations

MeshError is Shown {
  fn text(self) -> Text {
    match self {
      :no_such_point(cell, point) => "cell {cell} names point {point}, which doesn't exist"
      :bad_point(point) => "point {point} has a coordinate that's NaN or beyond {max_coordinate}"
      :bad_tolerance => "the tolerance has to be from {min_tolerance} to {max_coordinate}"
      :bad_max_iterations => "max_iterations has to be at least 1"
    }
  }
}

// A query position has a coordinate that's NaN, or beyond `max_coordinate`.
pub data BadPosition { position: Point }

BadPosition is Shown {
  fn text(self) -> Text {
    Point { x, y, z } = @position
    "position ({x}, {y}, {z}) has a coordinate that's NaN or beyond {max_coordinate}"
  }
}

// A point of a cell.
pub data Location {
  // The cell's position in the mesh's list.
  cell: Int,

  // Each runs from 0 to 1. In a wedge x + y is at most 1, and in a quadrilateral z is 0.
  local: Point,

  // There's one for each of the cell's corners. None is negative, and they sum to one.
  weights: List<F64>,

  // How far the query position is from the point that the weights blend the corners to.
  distance: F64,
}

pub type Outcome =
  // This is the lowest-numbered cell that accepts the position.
  | inside(Location)
  // Every cell was shown not to hold the position. This is the nearest point of the mesh that was
  // found, which is none only if the mesh has no cells.
  | outside(Location?)
  // No cell accepted the position, but some couldn't rule it out, so it may be in the mesh. This is
  // the nearest point that was found in those cells, and it's farther off than the tolerance.
  | not_converged(Location)

pub type Mesh {
  pub readonly points: List<Point>,
  pub readonly cells: List<Cell>,
  pub readonly tolerance: F64,
  largest_coordinate: F64,
  max_iterations: Int,
  tree: BoxTree,
}
  claim min_tolerance <= @tolerance <= max_coordinate
  claim 0.0 <= @largest_coordinate <= max_coordinate
  claim @max_iterations >= 1
  claim every cell in @cells { is_usable(@points, cell) }
  claim @tree.box_count() == @cells.size
  // The tree has each cell's bounding box, under that cell's number.
  claim every cell: Int {
    every position: Point {
      @tree.has(cell, position)
        == (0 <= cell < @cells.size
          and Geometry.of(@cells[cell], @points).bounds(@tolerance).has(position))
    }
  }

// Checks a mesh and indexes its cells, which are numbered from 0 in the order given.
pub fn Mesh.new(
  take points: List<Point>,
  take cells: List<Cell>,
  options: Options = Options {},
) -> Mesh fails MeshError {
  claim never panics except ["deep recursion"]
  claim terminates
  claim succeeds
    == (are_usable(options) and every cell in old cells { is_usable(old points, cell) })
  claim if succeeds {
    identical(result.points, old points)
      and result.cells == old cells
      and result.max_iterations == options.max_iterations
      and if options.tolerance is some(given) { result.tolerance == given }
  }

  claim if succeeds and options.tolerance is none {
    is_largest_coordinate(result.largest_coordinate, old points, old cells) and any width: F64 {
      is_greatest_width(width, old points, old cells)
        and result.tolerance == max(max(1e-12 * result.largest_coordinate, 1e-11 * width), 1e-150)
    }
  }

  // This is what refuses a bad corner, so it's needed even if a tolerance is given.
  largest = largest_coordinate(points, cells)
  tolerance = options.tolerance else default_tolerance(largest, greatest_width(points, cells))
  if not min_tolerance <= tolerance <= max_coordinate { fail :bad_tolerance }
  if options.max_iterations < 1 { fail :bad_max_iterations }

  tree = BoxTree(cells.map(cell => Geometry.of(cell, points).bounds(tolerance)))
  Mesh {
    points,
    cells,
    tolerance,
    largest_coordinate: largest,
    max_iterations: options.max_iterations,
    tree,
  }
}

// Finds the cell that holds `position`. `hint` is a cell to try first, such as the last one found.
// It never changes the answer, even if it isn't the number of any cell.
pub fn Mesh.locate(self, position: Point, hint: Int? = none) -> Outcome fails BadPosition {
  claim never panics
  claim terminates
  claim fails == not is_in_range(position)
  claim if succeeds { @is_right(result, position) }
  claim if succeeds { @is_true_to_cells(result, position) }

  @outcome(@search(position, hint), position)
}

// Locates each position in turn, with the last cell found as the hint for the next.
pub fn Mesh.locate_all(self, positions: [Point], hint: Int? = none) -> List<Outcome>
    fails BadPosition {
  claim never panics
  claim terminates
  claim fails == positions.any(position => not is_in_range(position))
  claim if succeeds {
    result.size == positions.size
      and every at, position in positions { @is_right(result[at], position) }
  }

  claim if succeeds {
    every at, position in positions { @is_true_to_cells(result[at], position) }
  }

  @search_all(positions, hint, (finding, position) => @outcome(finding, position))
}

// Blends a field by the weights of a location in this mesh. `values` has one for each point.
pub fn Mesh.blend(self, location: Location, values: [F64]) -> F64 {
  require values.size == @points.size
  require 0 <= location.cell < @cells.size
  require location.weights.size == @cells[location.cell].corners().size

  spec at_corners = @cells[location.cell].corners().map(point => values[point])

  claim never panics
  claim identical(result, weighted_sum(location.weights, at_corners, at_corners.size))

  var total = 0.0
  for corner, point in @cells[location.cell].corners() {
    total += location.weights[corner] * values[point]
  }

  total
}

fn is_in_range(point: Point) -> Bool {
  size = point.abs()
  size.x <= max_coordinate and size.y <= max_coordinate and size.z <= max_coordinate
}

spec fn is_usable(points: [Point], cell: Cell) -> Bool {
  every point in cell.corners() { 0 <= point < points.size and is_in_range(points[point]) }
}

spec fn are_usable(options: Options) -> Bool {
  options.max_iterations >= 1
    and if options.tolerance is some(given) { min_tolerance <= given <= max_coordinate }
}

pub proof fn hint_changes_nothing(mesh: Mesh, position: Point, hint: Int?) {
  claim if mesh.locate(position, hint) returns hinted {
    if mesh.locate(position) returns unhinted { identical(hinted, unhinted) }
  }
}

// A position that's exactly a corner of the cell that it's inside is located at that corner.
pub proof fn corners_are_exact(mesh: Mesh, position: Point, hint: Int?, corner: Int) {
  claim if mesh.locate(position, hint) returns outcome
      and outcome is :inside(found)
      and mesh.is_at_corner(position, found.cell, corner) {
    found.local == shape_of(mesh.cells[found.cell]).corners()[corner]
      and found.distance == 0.0
      and shape.is_all_on(corner, found.weights)
  }

  if mesh.locate(position, hint) returns outcome
      and outcome is :inside(found)
      and mesh.is_at_corner(position, found.cell, corner) {
    mesh.accepts_at_corner(found, position, corner)
  }
}

// The weights of any location that `locate` returns are the shape functions of its local
// coordinates. Blending a field by them interpolates it there, apart from rounding.
pub proof fn blend_interpolates(
  mesh: Mesh,
  location: Location,
  position: Point,
  values: [F64],
  scale: F64,
) {
  require mesh.describes(location, position), values.size == mesh.points.size

  spec cell = mesh.cells[location.cell]
  spec at_corners = cell.corners().map(point => values[point])

  claim if are_within(shape_of(cell), at_corners, scale) {
    (mesh.blend(location, values) - interpolate(shape_of(cell), at_corners, location.local)).abs()
      <= 2e-14 * scale
  } by {
    weighting.weights_interpolate(
      shape_of(cell),
      location.local,
      location.weights,
      at_corners,
      scale,
    )
  }
}
