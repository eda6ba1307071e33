// How a mesh decides whether an outside position is within a transfer's reach.
//
// Cells are asked here by `search_once`, without the two rules that `verdict` adds. An outside
// position is never at a corner. And a second try would only look for a cell's candidate, which
// `snap` does once for the whole mesh, unless every cell is ruled out.

part of cellfind

// What rounding may take off a candidate's distance, as a share of the position's coordinates. Each
// cell allows for the rest, which grows with its distance from the position.
const slack_share = 64.0 * F64.epsilon()

// A cell that's ruled out is only known to be over 0.9 of a distance away. This makes up for that.
const widening = 1.12

fn Mesh.place_all(self, positions: [Point], reach: F64) -> List<Placement> fails BadPosition {
  claim fails == positions.any(position => not is_in_range(position))
  claim if succeeds {
    result.size == positions.size
      and every at, position in positions { @is_placed(result[at], position, reach) }
  }

  @search_all(positions, none, (finding, position) => @place(finding, position, reach))
}

fn Mesh.place(self, take finding: Finding, position: Point, reach: F64) -> Placement {
  claim never panics
  claim terminates
  claim if @is_right_finding(old finding, position) and @is_unhinted(old finding, position) {
    @is_placed(result, position, reach)
  }

  match take finding {
    :inside(found) => :inside(found)
    :outside => @snap(position, reach)
    :not_converged(best) => :not_converged(best)
  }
}

// Places a position that's outside. Its candidate can take thousands of times as long to find as an
// inside position does, so that's skipped if it couldn't be within the reach.
fn Mesh.snap(self, position: Point, reach: F64) -> Placement {
  claim never panics
  claim @fits_outside(result, @nearest(position), reach)
  claim if result is :missed and @are_all_clear(position, @tolerance) {
    @is_out_of_reach(position, reach)
  }

  claim if result is :snapped(found) { @describes(found, position) and found.distance <= reach }

  proof @nearer_is_clear(position, reach)
  if reach == 0.0 or @is_far_from(position, widened(reach, position)) { return :missed }

  // This search isn't cut short at the reach, since that could change which point it finds.
  candidate = @nearest(position) else return :missed
  if candidate.distance <= reach { return :snapped(candidate) }

  // Being outside already shows that every cell is over 0.9 of the tolerance away.
  if reach <= @tolerance { return :missed }
  @snap_or_rule_out(position, reach) else :not_converged(candidate)
}

// A cell that's ruled out at this distance can't have a candidate within the reach.
fn widened(reach: F64, position: Point) -> F64 {
  widening * (reach + slack_share * position.max_abs_component())
}

// Says whether every cell can be shown to be over 0.9 of `distance` from the position.
fn Mesh.is_far_from(self, position: Point, distance: F64) -> Bool {
  claim terminates
  claim if result and distance > 0.0 { @are_all_clear(position, distance) }

  proof @boxes_come_near(position, distance)
  var walk = @tree.nearest_first(position)
  while walk.next_within(distance) is some(cell) {
    invariant if distance > 0.0 { @has_yet_to_try(walk, position, distance) }
    decreases walk.work_left()

    if @search_once(cell, position, distance) is not :outside { return false }
  }

  true
}

// A candidate that's beyond the reach shows nothing, since its search may have run out of
// iterations. So this asks each cell to accept the position or rule it out, with the reach for a
// tolerance. It returns none if no cell accepts it and one is undecided.
fn Mesh.snap_or_rule_out(self, position: Point, reach: F64) -> Placement? {
  claim never panics
  claim terminates
  claim match result {
    some(:snapped(found)) => @describes(found, position) and found.distance <= reach
    some(:inside(_)) | some(:not_converged(_)) => false
    some(:missed) | none => true
  }

  claim if result is some(:missed) and reach > 0.0 { @are_all_clear(position, reach) }

  proof @boxes_come_near(position, reach)
  var within = List<Location>(), is_decided = true
  var walk = @tree.nearest_first(position)
  while walk.next_within(reach) is some(cell) {
    invariant every found in within { @describes(found, position) and not found.distance < 0.0 }
    invariant every found in within { found.distance <= reach }
    invariant if reach > 0.0 and is_decided and within.is_empty() {
      @has_yet_to_try(walk, position, reach)
    }

    decreases walk.work_left()

    match @search_once(cell, position, reach) {
      :accepts(local) => within.push(@location(cell, local, position))
      :not_converged => is_decided = false
      :outside => {}
    }
  }

  if @nearest_of(within) is some(found) { return :snapped(found) }
  if is_decided { :missed } else { none }
}

// What a transfer promises of each outcome, beside what `locate` says of the same position.
spec fn Mesh.is_placed(self, placement: Placement, position: Point, reach: F64) -> Bool {
  (if placement is :inside(found) | :snapped(found) { @describes(found, position) })
    and (if placement is :inside(found) { @is_first_to_accept(found.cell, found.local, position) })
    and (if placement is :snapped(found) { found.distance <= reach })
    and (if placement is :missed { @is_out_of_reach(position, reach) })
    and if @locate(position) returns outcome {
      match outcome {
        :inside(found) => placement is :inside(placed) and identical(placed, found)
        :not_converged(best) => placement is :not_converged(placed) and identical(placed, best)
        :outside(nearest) => @fits_outside(placement, nearest, reach)
      }
    }
}

// The finding is the one that `locate` starts from when it has no hint.
spec fn Mesh.is_unhinted(self, finding: Finding, position: Point) -> Bool {
  if @search(position, none) returns unhinted { identical(finding, unhinted) }
}

spec fn Mesh.fits_outside(self, placement: Placement, nearest: Location?, reach: F64) -> Bool {
  candidate = nearest else return placement is :missed
  match placement {
    :inside(_) => false
    :snapped(found) => reach != 0.0
      and if candidate.distance <= reach { identical(found, candidate) }
    :missed => true
    :not_converged(best) =>
      identical(best, candidate) and not candidate.distance <= reach and not reach <= @tolerance
  }
}

// Every point of every cell is over 0.9 of the reach from the position. The limits keep the
// tolerance and the widened reach among the sizes that `is_clear` speaks of.
spec fn Mesh.is_out_of_reach(self, position: Point, reach: F64) -> Bool {
  opaque

  if reach <= 1e23 and @tolerance <= interpolation.max_size { @are_all_clear(position, reach) }
}

// The walk will still come to every cell that isn't clear of the position.
spec fn Mesh.has_yet_to_try(self, walk: Walk, position: Point, distance: F64) -> Bool {
  walk.keeps_within(distance) and every cell in 0..@cells.size {
    @is_clear_by(cell, position, distance) or walk.owes(cell, distance)
  }
}

proof fn Mesh.boxes_come_near(self, position: Point, distance: F64) {
  claim every cell in 0..@cells.size {
    @tree.comes_within(cell, position, distance) or @is_clear_by(cell, position, distance)
  } by {
    prove identical(@geometry(cell).used_corners(), @corners_of(cell))
    prove @geometry(cell).bounds(@tolerance).comes_within(position, distance)
      or @is_clear_by(cell, position, distance)
  }
}

// These are the ways to miss a position without asking any cell about the reach itself.
proof fn Mesh.nearer_is_clear(self, position: Point, reach: F64) {
  spec wide = widened(reach, position)

  claim if reach == 0.0 or not wide > 0.0 or @are_all_clear(position, wide) {
    @is_out_of_reach(position, reach)
  }

  claim if reach <= @tolerance and @are_all_clear(position, @tolerance) {
    @is_out_of_reach(position, reach)
  }

  if not (interpolation.min_size <= reach <= 1e23
      and interpolation.fits(position, interpolation.max_size)) {
    prove every cell in 0..@cells.size { @is_clear_by(cell, position, reach) or reach > 1e23 }
    return
  }

  prove 0.0 <= position.max_abs_component() <= interpolation.max_size
  prove reach <= wide <= interpolation.max_size
  prove every cell in 0..@cells.size {
    (if @is_clear_by(cell, position, wide) { @is_clear_by(cell, position, reach) })
      and if reach <= @tolerance <= interpolation.max_size
          and @is_clear_by(cell, position, @tolerance) {
            @is_clear_by(cell, position, reach)
          }
  } by {
    interpolation.stays_clear(shape_of(@cells[cell]), @corners_of(cell), position, wide, reach)
    interpolation.stays_clear(
      shape_of(@cells[cell]),
      @corners_of(cell),
      position,
      @tolerance,
      reach,
    )
  }
}
