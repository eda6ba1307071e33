// How a mesh chooses among its cells, and the terms that the claims about that choice use.

part of cellfind

// What a search made of a position, before any candidate is looked for outside the mesh. `locate`
// goes on from here to an Outcome, and a transfer to a Placement.
type Finding = inside(Location) | outside | not_converged(Location)

// Either a cell accepted the position, or these are the cells that failed to converge.
type Scan = accepted(cell: Int, local: Point) | undecided(List<Int>)

// Searches for each position in turn, with the last cell found as the hint for the next. Returns
// what `finish` makes of each finding.
fn Mesh.search_all<Answer: Owned>(
  self,
  positions: [Point],
  hint: Int?,
  finish: fn(take Finding, Point) -> Answer,
) -> List<Answer> fails BadPosition {
  var answers = List<Answer>(), last_cell = hint
  for position in positions {
    finding = @search(position, last_cell)
    if finding is :inside(found) { last_cell = found.cell }
    answers.push(finish(finding, position))
  }

  answers
}

fn Mesh.search(self, position: Point, hint: Int?) -> Finding fails BadPosition {
  claim never panics
  claim terminates
  claim fails == not is_in_range(position)
  claim if succeeds { @is_right_finding(result, position) }
  claim if succeeds and @search(position, none) returns unhinted { identical(result, unhinted) }

  if not is_in_range(position) { fail BadPosition { position } }

  match @scan_from(hint, position) {
    :accepted(cell, local) => :inside(@location(cell, local, position))
    :undecided(cells) => {
      best = @nearest_among(cells, position) else return :outside
      :not_converged(best)
    }
  }
}

fn Mesh.outcome(self, take finding: Finding, position: Point) -> Outcome {
  claim if @is_right_finding(old finding, position) {
    @is_right(result, position) and @is_true_to_cells(result, position)
  }

  match take finding {
    :inside(found) => :inside(found)
    :outside => :outside(@nearest(position))
    :not_converged(best) => :not_converged(best)
  }
}

// Tries the candidates numbered under `limit` in rising order, until one accepts the position.
fn Mesh.scan(self, position: Point, limit: Int) -> Scan {
  claim @is_right_scan(result, position, limit)
  claim @is_true_scan(result, position, limit)

  proof @boxes_hold_cells(position)
  var undecided = List<Int>()
  candidates = @tree.holding(position, limit)
  for at, cell in candidates {
    invariant every earlier in candidates[..at] {
      @verdict(earlier, position) is :outside or undecided.has(earlier)
    }

    match @verdict(cell, position) {
      :accepts(local) => return :accepted(cell, local)
      :not_converged => undecided.push(cell)
      :outside => {}
    }
  }

  :undecided(undecided)
}

// If the hinted cell accepts the position, only a lower-numbered cell could take it away, so the
// scan can skip every part of the tree that has none.
fn Mesh.scan_from(self, hint: Int?, position: Point) -> Scan {
  claim @is_right_scan(result, position, @cells.size)
  claim @is_true_scan(result, position, @cells.size)
  claim if @scan(position, @cells.size) returns unhinted { identical(result, unhinted) }

  if hint is some(cell)
      and @box_has(cell, position)
      and @verdict(cell, position) is :accepts(local) {
    lower = @scan(position, cell)
    return if lower is :accepted(_, _) { lower } else { :accepted(cell, local) }
  }

  @scan(position, @cells.size)
}

fn Mesh.box_has(self, cell: Int, position: Point) -> Bool {
  claim result == @tree.has(cell, position)

  0 <= cell < @cells.size and @geometry(cell).bounds(@tolerance).has(position)
}

fn Mesh.geometry(self, cell: Int) -> Geometry {
  require 0 <= cell < @cells.size

  claim never panics

  Geometry.of(@cells[cell], @points)
}

// Decides whether a cell holds the position. This adds two rules to a search at the tolerance. A
// cell that's left undecided gets a second try, and a position at a corner is located at that
// corner.
fn Mesh.verdict(self, cell: Int, position: Point) -> Verdict {
  claim if result is :outside {
    0 <= cell < @cells.size and @is_clear_by(cell, position, @tolerance)
  }

  claim if result is :not_converged and is_in_range(position) {
    @nearest_in(cell, position, F64.infinity()).distance > @tolerance
  }

  claim if result is :accepts(local) {
    @geometry(cell).shape.contains(local)
      and @geometry(cell).distance_at(local, position) <= @tolerance
  }

  claim every corner: Int {
    if result is :accepts(local) and @is_at_corner(position, cell, corner) {
      identical(local, shape_of(@cells[cell]).corners()[corner])
    }
  }

  local = match @search_once(cell, position, @tolerance) {
    :accepts(found) => found
    :outside => return :outside
    :not_converged => {
      // The search for a candidate takes another path, and may reach the position after all.
      candidate = @nearest_in(cell, position, F64.infinity())
      proof @distance_is_a_number(candidate, position)
      if not candidate.distance <= @tolerance { return :not_converged }
      candidate.local
    }
  }

  // A search may reach a corner by other local coordinates, as it does at a dent.
  geometry = @geometry(cell)
  prove identical(geometry.used_corners(), @corners_of(cell))
  prove every corner in geometry.used_corners() { corner.is_finite() } by {
    prove is_in_range(corner)
  }

  :accepts(geometry.corner_at(position) else local)
}

// Searches a cell for any point that's within `distance` of the position.
fn Mesh.search_once(self, cell: Int, position: Point, distance: F64) -> Verdict {
  require 0 <= cell < @cells.size

  claim if result is :outside { @is_clear_by(cell, position, distance) }

  prove identical(@geometry(cell).used_corners(), @corners_of(cell))
  @geometry(cell).verdict(position, distance, @max_iterations)
}

fn Mesh.location(self, cell: Int, local: Point, position: Point) -> Location {
  claim result.cell == cell and identical(result.local, local)
  claim identical(result.distance, @geometry(cell).distance_at(local, position))
  claim if shape_of(@cells[cell]).contains(local) { @describes(result, position) }

  geometry = @geometry(cell)
  prove identical(geometry.corners[..geometry.shape.corner_count], @corners_of(cell))
  weights = geometry.shape.weights(local)
  distance = geometry.distance_at(local, position)
  Location { cell, local, weights: weights[..geometry.shape.corner_count], distance }
}

// What `locate` promises of each outcome.
spec fn Mesh.is_right(self, outcome: Outcome, position: Point) -> Bool {
  match outcome {
    :inside(found) => @describes(found, position)
      and found.distance <= @tolerance
      and @is_first_to_accept(found.cell, found.local, position)
      and @unconverged_cells_miss(position)
    :outside(nearest) => @all_rule_out(position, @cells.size, except: [])
      and (nearest is none) == @cells.is_empty()
      and if nearest is some(candidate) { @describes(candidate, position) }
    :not_converged(candidate) => @none_accepts(position, @cells.size)
      and @fails_to_converge(candidate.cell, position)
      and @describes(candidate, position)
      and candidate.distance > @tolerance
      and @unconverged_cells_miss(position)
      and every cell in 0..@cells.size {
        if @fails_to_converge(cell, position) {
          @may_prefer(candidate, @nearest_in(cell, position, F64.infinity()))
        }
      }
  }
}

// The same promises in terms of the cells' own points, whatever the boxes and the verdicts say. A
// cell that comes near the position is only passed over if it's reported as unconverged, or if
// another accepts the position.
spec fn Mesh.is_true_to_cells(self, outcome: Outcome, position: Point) -> Bool {
  match outcome {
    :inside(found) => @are_clear_or_unconverged(position, found.cell)
    :outside(_) => @are_all_clear(position, @tolerance)
    :not_converged(_) => true
  }
}

// A finding keeps both kinds of promise, apart from those about an outside position's candidate.
spec fn Mesh.is_right_finding(self, finding: Finding, position: Point) -> Bool {
  match finding {
    :inside(found) =>
      @is_right(:inside(found), position) and @is_true_to_cells(:inside(found), position)
    :outside =>
      @all_rule_out(position, @cells.size, except: []) and @are_all_clear(position, @tolerance)
    :not_converged(best) => @is_right(:not_converged(best), position)
  }
}

spec fn Mesh.are_all_clear(self, position: Point, distance: F64) -> Bool {
  every cell in 0..@cells.size { @is_clear_by(cell, position, distance) }
}

// Every point of the cell is over 0.9 of `distance` from the position.
spec fn Mesh.is_clear_by(self, cell: Int, position: Point, distance: F64) -> Bool {
  opaque

  require 0 <= cell < @cells.size

  is_clear(shape_of(@cells[cell]), @corners_of(cell), position, distance)
}

spec fn Mesh.is_true_scan(self, scan: Scan, position: Point, limit: Int) -> Bool {
  match scan {
    :accepted(cell, _) => @are_clear_or_unconverged(position, cell)
    :undecided(cells) => every cell in 0..min(limit, @cells.size) {
      @is_clear_by(cell, position, @tolerance) or cells.has(cell)
    }
  }
}

spec fn Mesh.are_clear_or_unconverged(self, position: Point, limit: Int) -> Bool {
  every cell in 0..min(limit, @cells.size) {
    @is_clear_by(cell, position, @tolerance) or @fails_to_converge(cell, position)
  }
}

proof fn Mesh.boxes_hold_cells(self, position: Point) {
  claim every cell in 0..@cells.size {
    @tree.has(cell, position) or @is_clear_by(cell, position, @tolerance)
  } by {
    prove identical(@geometry(cell).used_corners(), @corners_of(cell))
  }
}

spec fn Mesh.is_right_scan(self, scan: Scan, position: Point, limit: Int) -> Bool {
  match scan {
    :accepted(cell, local) => @is_first_to_accept(cell, local, position)
      and @geometry(cell).shape.contains(local)
      and @geometry(cell).distance_at(local, position) <= @tolerance
    :undecided(cells) => @all_rule_out(position, limit, except: cells)
      and every cell in cells { @fails_to_converge(cell, position) }
  }
}

spec fn Mesh.is_first_to_accept(self, cell: Int, local: Point, position: Point) -> Bool {
  @tree.has(cell, position)
    and identical(@verdict(cell, position), :accepts(local))
    and @none_accepts(position, cell)
}

spec fn Mesh.none_accepts(self, position: Point, limit: Int) -> Bool {
  every cell in 0..limit {
    if @tree.has(cell, position) { @verdict(cell, position) is not :accepts(_) }
  }
}

spec fn Mesh.all_rule_out(self, position: Point, limit: Int, except: [Int]) -> Bool {
  every cell in 0..limit {
    if @tree.has(cell, position) { @verdict(cell, position) is :outside or except.has(cell) }
  }
}

spec fn Mesh.fails_to_converge(self, cell: Int, position: Point) -> Bool {
  @tree.has(cell, position) and @verdict(cell, position) is :not_converged
}

// A cell only fails to converge if its candidate is farther off than the tolerance.
spec fn Mesh.unconverged_cells_miss(self, position: Point) -> Bool {
  every cell in 0..@cells.size {
    if @fails_to_converge(cell, position) {
      @nearest_in(cell, position, F64.infinity()).distance > @tolerance
    }
  }
}

// The weights and the distance are the right ones for the location's cell and local coordinates.
spec fn Mesh.describes(self, location: Location, position: Point) -> Bool {
  if not 0 <= location.cell < @cells.size { return false }
  (kind, corners) = (shape_of(@cells[location.cell]), @corners_of(location.cell))
  weights = kind.weights(location.local)
  kind.contains(location.local)
    and shape.are_sound_weights(weights)
    and identical(location.weights, weights[..corners.size])
    and identical(
      location.distance,
      (weighted_point(location.weights, corners, corners.size) - position).length(),
    )
}

// This is the first of the cell's corners that's exactly at the position.
spec fn Mesh.is_at_corner(self, position: Point, cell: Int, corner: Int) -> Bool {
  0 <= cell < @cells.size and interpolation.is_first_at(position, @corners_of(cell), corner)
}

proof fn Mesh.accepts_at_corner(self, found: Location, position: Point, corner: Int) {
  require @describes(found, position), @is_first_to_accept(found.cell, found.local, position)
  require @is_at_corner(position, found.cell, corner)

  spec kind = shape_of(@cells[found.cell])

  claim found.local == kind.corners()[corner] and found.distance == 0.0
  claim shape.is_all_on(corner, found.weights)

  shape.corner_has_all_weight(kind, corner)
  prove every other in @corners_of(found.cell) { other.is_finite() } by { prove is_in_range(other) }
  weighting.one_weight_picks_point(corner, found.weights, @corners_of(found.cell), position)
}

// NaN would be neither within the tolerance nor beyond it.
proof fn Mesh.distance_is_a_number(self, location: Location, position: Point) {
  require @describes(location, position)

  claim if is_in_range(position) { location.distance >= 0.0 }

  if not is_in_range(position) { return }
  corners = @corners_of(location.cell)
  prove every weight in location.weights { 0.0 <= weight <= 2.0 }
  prove every corner in corners { is_in_range(corner) }
  blend_is_finite(location.weights, interpolation.along(0, corners), corners.size)
  blend_is_finite(location.weights, interpolation.along(1, corners), corners.size)
  blend_is_finite(location.weights, interpolation.along(2, corners), corners.size)
}

proof fn blend_is_finite(weights: [F64], values: [F64], count: Int) {
  require 0 <= count <= shape.max_corners, count <= weights.size, count <= values.size
  require every weight in weights { 0.0 <= weight <= 2.0 }
  require every value in values { value.abs() <= max_coordinate }

  claim weighted_sum(weights, values, count).abs() <= F64(count) * 3.0 * max_coordinate

  if count > 0 { blend_is_finite(weights, values, count - 1) }
}

spec fn Mesh.corners_of(self, cell: Int) -> [Point] {
  require 0 <= cell < @cells.size

  @cells[cell].corners().map(point => @points[point])
}
