// Decides whether one cell holds a point.
//
// That Newton's method stopped short of a point doesn't show that the point is outside. A cell
// only says so once a plane separates the point from each of its pieces. A piece that neither
// reaches the point nor is separated from it is halved, and each half is tried again.

part nearest, proofs/box, proofs/radius, proofs/pieces

import vectors { Axis, vec3 }
import ./bounds { Bounds, apart, are_close, gap_between }
import ./cell { Cell, shape_of }
import ./interpolation {
  along, are_halves, are_separate_edges, is_behind, is_scale, is_unit, fits, have_moderate_sizes,
  is_clear, is_first_at, max_size, min_size, offsets, point_at,
}
import ./patch { Descent, Patch, max_offset }
import ./shape { Cut, Point, Shape, max_corners }
import ./weighting { weighted_point }

// A cell's corners in space. Those past the shape's count are unused.
pub data Geometry { shape: Shape, corners: [Point; max_corners] }

pub type Verdict = accepts(Point) | outside | not_converged

// A point at just the tolerance from a curved face could take any amount of work to decide. So
// where Newton's method doesn't reach it, a point this share of the tolerance away may be outside.
// It's a little over the 0.9 that's promised, to leave room for rounding.
const sure_share = 0.901

// What rounding may add to a piece's clearance, or move its halves by, as a share of its largest
// offset. This is the worst case that the proof allows for, and real errors are far smaller.
const rounding_share = 100.0 * F64.epsilon()

// Newton's method seldom needs half as many, so after these it's quicker to halve the piece.
const iterations_per_piece = 16

// About this many halvings take the largest cell down to the finest tolerance on all three axes. If
// a piece is still undecided then, rounding is the cause, and going on would only fill memory.
const max_waiting = 2000

pub fn Geometry.of(cell: Cell, points: [Point]) -> Geometry {
  proved require every point in cell.corners() { 0 <= point < points.size }

  claim never panics
  claim result.shape == shape_of(cell)
  claim every corner, point in cell.corners() { identical(result.corners[corner], points[point]) }

  var corners = [Point.zero(); max_corners]
  for corner, point in cell.corners() { corners[corner] = points[point] }
  Geometry { shape: shape_of(cell), corners }
}

// Returns a box around every position that's within `tolerance` of the cell.
pub fn Geometry.bounds(self, tolerance: F64) -> Bounds {
  claim every position: Point {
    result.has(position) or is_clear(@shape, @used_corners(), position, tolerance)
  }

  // The box also comes within any distance that the cell comes within 0.9 of.
  claim every position: Point {
    every radius: F64 {
      if tolerance >= 0.0 {
        result.comes_within(position, radius) or is_clear(@shape, @used_corners(), position, radius)
      }
    }
  }

  var bounds = Bounds.empty()
  for at, corner in @corners[..@shape.corner_count] {
    invariant if are_moderate(@used_corners()) {
      if at == 0 {
        identical(bounds, Bounds.empty())
      } else {
        is_box_around(bounds, @corners[..at])
      }
    }

    bounds = bounds.union(Bounds.at(corner))
  }

  prove every position: Point {
    bounds.padded(tolerance).has(position) or is_clear(@shape, @used_corners(), position, tolerance)
  } by {
    padding_is_enough(@shape, @used_corners(), bounds, position, tolerance)
  }

  proof box_comes_near(@shape, @used_corners(), bounds, tolerance)
  bounds.padded(tolerance)
}

pub spec fn Geometry.used_corners(self) -> [Point] { @corners[..@shape.corner_count] }

// Returns the position that the weights at `local` blend the corners to.
pub fn Geometry.position_at(self, local: Point) -> Point {
  spec count = @shape.corner_count

  claim identical(result, weighted_point(@shape.weights(local)[..count], @corners[..count], count))

  weights = @shape.weights(local)
  var position = Point.zero()
  for corner in 0..@shape.corner_count {
    invariant identical(position, weighted_point(weights[..count], @corners[..count], corner))

    position += @corners[corner] * weights[corner]
  }

  position
}

pub fn Geometry.distance_at(self, local: Point, position: Point) -> F64 {
  claim not result < 0.0

  (@position_at(local) - position).length()
}

// Returns the local coordinates of the first corner that's exactly at `position`.
pub fn Geometry.corner_at(self, position: Point) -> Point? {
  claim never panics
  claim every corner: Int {
    if is_first_at(position, @used_corners(), corner) {
      result is some(local) and identical(local, @shape.corners()[corner])
    }
  }

  claim if result is some(local) {
    @shape.contains(local)
      and if every corner in @used_corners() { corner.is_finite() } {
        @distance_at(local, position) == 0.0
      }
  }

  corner = try @corners[..@shape.corner_count].find_where(corner => corner == position)
  proof shape.corner_has_all_weight(@shape, corner)
  spec weights = @shape.weights(@shape.corners()[corner])[..@shape.corner_count]
  proof weighting.one_weight_picks_point(corner, weights, @used_corners(), position)
  @shape.corners()[corner]
}

// Looks for local coordinates within `tolerance` of `position`, in at most `max_iterations` of
// Newton's method over all the pieces.
pub fn Geometry.verdict(self, position: Point, tolerance: F64, max_iterations: Int) -> Verdict {
  claim if result is :accepts(local) {
    @shape.contains(local) and @distance_at(local, position) <= tolerance
  }

  claim if result is :outside { is_clear(@shape, @used_corners(), position, tolerance) }

  spec is_near = not is_clear(@shape, @used_corners(), position, tolerance)

  var piece = Piece.whole(@seen_from(position)), waiting = List<Piece>()
  var iterations_left = max_iterations
  proof whole_is_near(self, piece, position, tolerance)
  while iterations_left > 0 {
    // If the cell comes near the position, so does a piece that hasn't been ruled out.
    invariant if is_near {
      piece.is_sound()
        and (every other in waiting { other.is_sound() })
        and (piece.comes_near(tolerance) or any other in waiting { other.comes_near(tolerance) })
    }

    // Memory is bounded, however many iterations are allowed.
    invariant waiting.size <= max_waiting
    decreases iterations_left

    rounding = piece.rounding(tolerance)
    limit = min(iterations_left, iterations_per_piece)
    descent = piece.patch.descend(@shape.center(), tolerance + rounding, limit)
    iterations_left -= descent.iterations
    if descent.distance <= tolerance {
      local = @shape.confine(piece.in_cell.position_at(descent.local))
      if @distance_at(local, position) <= tolerance { return :accepts(local) }
    }

    if descent.clearance > sure_share * tolerance + rounding {
      proof clearance_rules_out(piece, descent.clearance, tolerance)
      piece = waiting.pop() else return :outside
    } else {
      if waiting.size == max_waiting { break }
      waiting.push(piece.split_off(tolerance))
    }
  }

  :not_converged
}

fn Geometry.seen_from(self, position: Point) -> Patch {
  claim result.shape == @shape
    and identical(result.used_corners(), offsets(@used_corners(), position))

  var corners = [Point.zero(); max_corners]
  for corner in 0..@shape.corner_count { corners[corner] = @corners[corner] - position }
  Patch { shape: @shape, corners }
}

// Part of a cell. The corners of `in_cell` are the whole cell's local coordinates. `drift` is how
// far rounding may have moved the piece, in all the halvings that led to it.
type Piece { patch: Patch, in_cell: Geometry, drift: F64 }

fn Piece.whole(patch: Patch) -> Piece {
  var corners = [Point.zero(); max_corners]
  for corner, local in patch.shape.corners() { corners[corner] = local }
  Piece { patch, in_cell: Geometry { shape: patch.shape, corners }, drift: 0.0 }
}

// Returns what rounding may have added to the piece's clearance.
fn Piece.rounding(self, tolerance: F64) -> F64 {
  @drift + rounding_share * (@patch.largest_offset() + tolerance)
}

// Keeps one half of the piece, and returns the other. It cuts the longest edge, since cutting a
// thin cell through its thickness would only double the pieces that are near the point.
fn Piece.split_off(edit self, tolerance: F64) -> Piece {
  claim if (old self).is_sound() and is_tolerance(tolerance) {
    @is_sound()
      and result.is_sound()
      and if (old self).comes_near(tolerance) {
        @comes_near(tolerance) or result.comes_near(tolerance)
      }
  }

  shape = @patch.shape
  longest = shape.cuts().find_max_by(cut => longest_edge(@patch.corners, cut))
    else panic("every shape has a cut")

  cut = shape.cuts()[longest]
  @drift = @rounding(tolerance)
  other = Piece {
    patch: Patch { shape, corners: split_corners(edit @patch.corners, cut) },
    in_cell: Geometry { shape, corners: split_corners(edit @in_cell.corners, cut) },
    drift: @drift,
  }

  proof a_half_comes_near(old self, self, other, longest, tolerance)
  other
}

fn longest_edge(corners: [Point], cut: Cut) -> F64 {
  var longest = 0.0
  for (from, to) in cut {
    longest = max(longest, (corners[to] - corners[from]).length_squared())
  }

  longest.sqrt()
}

// Leaves one half's corners in place, and returns the other's.
fn split_corners(edit corners: [Point; max_corners], cut: Cut) -> [Point; max_corners] {
  proved require are_separate_edges(cut, max_corners)

  claim are_halves(corners, result, old corners, cut)

  var other = corners
  for (from, to) in cut {
    middle = (corners[from] + corners[to]) * 0.5
    corners[to] = middle
    other[from] = middle
  }

  other
}
