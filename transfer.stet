// Places a list of positions in a mesh once, so that many fields can be moved onto them.

part of cellfind

// A reach is NaN, negative or beyond `max_coordinate`.
pub data BadReach { reach: F64 }

BadReach is Shown {
  fn text(self) -> Text {
    "the reach is {@reach}, and has to be from 0 to {max_coordinate}"
  }
}

// What a transfer made of one position.
pub type Placement =
  // `locate` says so, with this location.
  | inside(Location)
  // The position is outside, and this point of the mesh is no farther off than the reach. It's
  // `locate`'s candidate, whenever that's so near.
  | snapped(Location)
  // The position is outside, and every cell was shown to be over 0.9 of the reach from it.
  | missed
  // Either `locate` says so, or the position is outside and could be neither snapped nor shown to
  // be missed. This is `locate`'s candidate.
  | not_converged(Location)

// How many of a transfer's positions had each outcome.
pub data Counts { inside: Int = 0, snapped: Int = 0, missed: Int = 0, not_converged: Int = 0 }

pub type Transfer {
  // There's one for each position, in the order given.
  pub readonly outcomes: List<Placement>,
  pub readonly counts: Counts,

  // The greatest distance that a position was snapped, or 0 if none was.
  pub readonly greatest_snap: F64,
  sources: List<Source?>,
  point_count: Int,
  cell_count: Int,
}
  claim @sources.size == @outcomes.size
  claim every at, source in @sources { is_source_for(source, @outcomes[at]) }
  claim every source in @sources {
    if source is some(found) { found.fits(@point_count, @cell_count) }
  }

// Places each position in the mesh, and snaps to it those that are outside by up to `reach`.
pub fn Transfer.new(mesh: Mesh, positions: [Point], reach: F64) -> Transfer
    fails BadReach | BadPosition {
  claim never panics
  claim terminates
  claim succeeds
    == (0.0 <= reach <= max_coordinate and every position in positions { is_in_range(position) })
  claim if succeeds {
    result.outcomes.size == positions.size
      and every at, position in positions { mesh.is_placed(result.outcomes[at], position, reach) }
  }

  claim if succeeds { result.is_from(mesh) }
  claim if succeeds {
    every at, source in result.sources {
      mesh.has_safe_cutoff(source, result.outcomes[at], positions[at], reach)
    }
  }

  claim if succeeds {
    every outcome in result.outcomes {
      if outcome is :snapped(found) { found.distance <= result.greatest_snap <= reach }
    }
  }

  if not 0.0 <= reach <= max_coordinate { fail BadReach { reach } }

  outcomes = mesh.place_all(positions, reach)
  prove every at, outcome in outcomes {
    mesh.has_location_of(outcome) and if outcome is :snapped(found) { found.distance <= reach }
  } by {
    if outcome is :inside(found) | :snapped(found) { mesh.weights_suit_cell(found, positions[at]) }
  }

  Transfer {
    counts: counts_of(outcomes),
    greatest_snap: greatest_snap(outcomes),
    sources: List.filled_by(
      outcomes.size,
      at => mesh.source_of(outcomes[at], positions[at], reach),
    ),
    point_count: mesh.points.size,
    cell_count: mesh.cells.size,
    outcomes,
  }
}

// Returns the field's components at the first position, then at the second, and so on. A position
// that's missed or unconverged gets `fill` in each.
pub fn Transfer.apply(self, field: Field, fill: F64) -> List<F64> fails FieldError {
  spec entries = if field.site is :points { @point_count } else { @cell_count }

  claim never panics
  claim terminates
  claim succeeds == (field.components >= 1 and field.values.size == entries * field.components)
  claim if succeeds {
    result.size == @sources.size * field.components
      and every at, value in result { @gives(value, at, field, fill) }
  }

  Field { site, components, values } = field
  if components < 1 { fail :no_components(components) }

  // Multiplying the count by the components could overflow.
  count = if site is :points { @point_count } else { @cell_count }
  if values.size % components != 0 or values.size / components != count {
    fail :wrong_size(site, count, components, values.size)
  }

  var moved = List<F64>()
  for at, source in @sources {
    invariant moved.size == at * components

    for component in 0..components {
      moved.push(if source is some(found) { found.value_of(field, component) } else { fill })
    }
  }

  moved
}

// Returns a row for each position, in the order given. It's empty just if the position is missed or
// unconverged. A weight under a millionth is left out, and the others are scaled up to match, if
// the row then still gives its position back.
pub fn Transfer.rows(self) -> List<Row> {
  claim never panics
  claim terminates
  claim result.size == @outcomes.size
  claim every at, source in @sources {
    if source is some(found) { identical(result[at], found.row()) } else { result[at].is_empty() }
  }

  @sources.map(source => if source is some(found) { found.row() } else { [] })
}

fn counts_of(outcomes: [Placement]) -> Counts {
  Counts {
    inside: outcomes.count(outcome => outcome is :inside(_)),
    snapped: outcomes.count(outcome => outcome is :snapped(_)),
    missed: outcomes.count(outcome => outcome is :missed),
    not_converged: outcomes.count(outcome => outcome is :not_converged(_)),
  }
}

fn greatest_snap(outcomes: [Placement]) -> F64 {
  claim result == 0.0
    or any outcome in outcomes { outcome is :snapped(found) and found.distance == result }
  claim every outcome in outcomes {
    if outcome is :snapped(found) { not found.distance > result }
  }

  var greatest = 0.0
  for outcome in outcomes {
    if outcome is :snapped(found) and found.distance > greatest { greatest = found.distance }
  }

  greatest
}

// The transfer has the mesh's sizes, and the corners that the mesh gives each cell.
spec fn Transfer.is_from(self, mesh: Mesh) -> Bool {
  @point_count == mesh.points.size and @cell_count == mesh.cells.size and every source in @sources {
    if source is some(found) { found.connectivity == mesh.cells[found.cell] }
  }
}

// `value` belongs at this place in what `apply` returns.
spec fn Transfer.gives(self, value: F64, at: Int, field: Field, fill: F64) -> Bool {
  if field.components < 1 or at < 0 or at / field.components >= @sources.size { return false }
  source = @sources[at / field.components] else return identical(value, fill)
  source.gives(value, field, at % field.components)
}

// Every row is what its position's outcome calls for.
pub proof fn rows_follow_outcomes(mesh: Mesh, positions: [Point], reach: F64) {
  claim if Transfer(mesh, positions, reach) returns transfer {
    transfer.rows().size == positions.size and every at, row in transfer.rows() {
      mesh.is_row_for(row, transfer.outcomes[at], positions[at], reach)
    }
  }
}

// A transferred component is NaN just if it's NaN or infinite at a point in the position's row.
pub proof fn nans_follow_rows(transfer: Transfer, field: Field, fill: F64, at: Int) {
  require field.site is :points

  claim if transfer.apply(field, fill) returns moved and 0 <= at < moved.size {
    row = transfer.rows()[at / field.components]
    row.is_empty() or moved[at].is_nan() == field.has_gap_in(row, at % field.components)
  }

  if transfer.apply(field, fill) returns moved
      and 0 <= at < moved.size
      and transfer.sources[at / field.components] is some(source) {
    source.nan_follows_row(moved[at], field, at % field.components)
  }
}

// A position that's exactly a corner of the cell that it's inside gets that corner's value, if it's
// finite, whatever the other corners have.
pub proof fn corners_keep_values(
  mesh: Mesh,
  positions: [Point],
  reach: F64,
  field: Field,
  fill: F64,
  at: Int,
  corner: Int,
) {
  require field.site is :points

  claim if Transfer(mesh, positions, reach) returns transfer
      and transfer.apply(field, fill) returns moved
      and 0 <= at < moved.size
      and transfer.outcomes[at / field.components] is :inside(found)
      and mesh.is_at_corner(positions[at / field.components], found.cell, corner) {
    point = mesh.cells[found.cell].corners()[corner]
    value = field.values[point * field.components + at % field.components]
    moved[at] == value or not value.is_finite()
  }

  if Transfer(mesh, positions, reach) returns transfer
      and transfer.apply(field, fill) returns moved
      and 0 <= at < moved.size
      and transfer.outcomes[at / field.components] is :inside(found)
      and mesh.is_at_corner(positions[at / field.components], found.cell, corner)
      and transfer.sources[at / field.components] is some(source) {
    mesh.accepts_at_corner(found, positions[at / field.components], corner)
    prove identical(source.weights, found.weights)
    source.gives_its_corner(moved[at], field, at % field.components, corner)
  }
}
