// The default tolerance, which follows the size of a mesh's coordinates and of its cells.

part of cellfind

// The default tolerance is at least this share of the largest coordinate, which is some 4,500
// rounding errors.
const coordinate_share = 1e-12

// It's also at least this share of any cell's width. What a cell allows for rounding grows with its
// width, and has to fit in a tenth of the tolerance for every position to be decided.
const width_share = 1e-11

// `largest` is the largest coordinate of any corner, and `width` the greatest width of any cell.
fn default_tolerance(largest: F64, width: F64) -> F64 {
  max(max(coordinate_share * largest, width_share * width), min_tolerance)
}

// Checks every corner of every cell on the way. A point that no cell uses is never looked at.
fn largest_coordinate(points: [Point], cells: [Cell]) -> F64 fails MeshError {
  claim if succeeds { 0.0 <= result <= max_coordinate }
  claim succeeds == every cell in cells { is_usable(points, cell) }
  claim if succeeds { is_largest_coordinate(result, points, cells) }

  var largest = 0.0
  for number, cell in cells {
    invariant every other in cells[..number] { stay_within(largest, points, other.corners()) }
    invariant largest == 0.0 or any other in cells { has_coordinate(largest, points, other) }

    for at, point in cell.corners() {
      invariant every other in cells[..number] { stay_within(largest, points, other.corners()) }
      invariant stay_within(largest, points, cell.corners()[..at])
      invariant largest == 0.0 or any other in cells { has_coordinate(largest, points, other) }

      corner = points.get(point) else fail :no_such_point(number, point)
      if not is_in_range(corner) { fail :bad_point(point) }
      largest = max(largest, corner.max_abs_component())
    }
  }

  largest
}

fn greatest_width(points: [Point], cells: [Cell]) -> F64 {
  proved require every cell in cells { is_usable(points, cell) }

  claim 0.0 <= result <= 2.0 * max_coordinate
  claim is_greatest_width(result, points, cells)

  var greatest = 0.0
  for number, cell in cells {
    invariant 0.0 <= greatest <= 2.0 * max_coordinate
    invariant every other in cells[..number] { is_no_wider(greatest, points, other) }
    invariant greatest == 0.0 or any other in cells { spans(greatest, points, other) }

    greatest = max(greatest, width_of(cell, points))
  }

  greatest
}

fn width_of(cell: Cell, points: [Point]) -> F64 {
  proved require is_usable(points, cell)

  claim 0.0 <= result <= 2.0 * max_coordinate
  claim is_no_wider(result, points, cell) and spans(result, points, cell)

  max(max(width_along(0, cell, points), width_along(1, cell, points)), width_along(2, cell, points))
}

fn width_along(axis: Axis, cell: Cell, points: [Point]) -> F64 {
  proved require is_usable(points, cell)

  claim 0.0 <= result <= 2.0 * max_coordinate
  claim is_no_wider_along(axis, result, points, cell) and spans_along(axis, result, points, cell)

  corners = cell.corners()
  var low = points[corners[0]].component(axis), high = low
  for at, point in corners {
    invariant -max_coordinate <= low <= high <= max_coordinate
    invariant every other in corners[..at] { low <= points[other].component(axis) <= high }
    invariant any other in corners { identical(points[other].component(axis), low) }
    invariant any other in corners { identical(points[other].component(axis), high) }

    coordinate = points[point].component(axis)
    if coordinate < low { low = coordinate }
    if coordinate > high { high = coordinate }
  }

  high - low
}

// No corner has a coordinate beyond `size`, and one has that much, unless it's zero.
spec fn is_largest_coordinate(size: F64, points: [Point], cells: [Cell]) -> Bool {
  (every cell in cells { stay_within(size, points, cell.corners()) })
    and (size == 0.0 or any cell in cells { has_coordinate(size, points, cell) })
}

spec fn stay_within(size: F64, points: [Point], corners: [Int]) -> Bool {
  every point in corners {
    0 <= point < points.size and points[point].max_abs_component() <= size
  }
}

spec fn has_coordinate(size: F64, points: [Point], cell: Cell) -> Bool {
  any point in cell.corners() {
    0 <= point < points.size and points[point].max_abs_component() == size
  }
}

// No two corners of a cell differ by more than `width` in x, y or z, and two differ by that much,
// unless it's zero.
spec fn is_greatest_width(width: F64, points: [Point], cells: [Cell]) -> Bool {
  (every cell in cells { is_no_wider(width, points, cell) })
    and (width == 0.0 or any cell in cells { spans(width, points, cell) })
}

spec fn is_no_wider(width: F64, points: [Point], cell: Cell) -> Bool {
  every axis: Axis { is_no_wider_along(axis, width, points, cell) }
}

spec fn is_no_wider_along(axis: Axis, width: F64, points: [Point], cell: Cell) -> Bool {
  has_corners(points, cell) and every a in cell.corners() {
    every b in cell.corners() {
      points[a].component(axis) - points[b].component(axis) <= width
    }
  }
}

spec fn spans(width: F64, points: [Point], cell: Cell) -> Bool {
  any axis: Axis { spans_along(axis, width, points, cell) }
}

spec fn spans_along(axis: Axis, width: F64, points: [Point], cell: Cell) -> Bool {
  has_corners(points, cell) and any a in cell.corners() {
    any b in cell.corners() {
      points[a].component(axis) - points[b].component(axis) == width
    }
  }
}

spec fn has_corners(points: [Point], cell: Cell) -> Bool {
  every point in cell.corners() { 0 <= point < points.size }
}
