// Places a list of positions in a mesh once, so that many fields can be moved onto them.

part of cellfind

// A reach is NaN, negative or beyond `max_coordinate`.
pub data BadReach { reach: F64 }

BadReach is Shown {
  fn text(self) -> Text {
    "the reach is {@reach}, and has to be from 0 to {max_coordinate}"
  }
}

// What a transfer made of one position.
pub type Placement =
  // `locate` says so, with this location.
  | inside(Location)
  // The position is outside, and this point of the mesh is no farther off than the reach. It's
  // `locate`'s candidate, whenever that's so near.
  | snapped(Location)
  // The position is outside, and every cell was shown to be over 0.9 of the reach from it.
  | missed
  // Either `locate` says so, or the position is outside and could be neither snapped nor shown to
  // be missed. This is `locate`'s candidate.
  | not_converged(Location)

// How many of a transfer's positions had each outcome.
pub data Counts { inside: Int = 0, snapped: Int = 0, missed: Int = 0, not_converged: Int = 0 }

pub type Transfer {
  // There's one for each position, in the order given.
  pub readonly outcomes: List<Placement>,
  pub readonly counts: Counts,

  // The greatest distance that a position was snapped, or 0 if none was.
  pub readonly greatest_snap: F64,
  sources: List<Source?>,
  point_count: Int,
  cell_count: Int,
}

// Places each position in the mesh, and snaps to it those that are outside by up to `reach`.
pub fn Transfer.new(mesh: Mesh, positions: [Point], reach: F64) -> Transfer
    fails BadReach | BadPosition {
  if not 0.0 <= reach <= max_coordinate { fail BadReach { reach } }

  outcomes = mesh.place_all(positions, reach)
  Transfer {
    counts: counts_of(outcomes),
    greatest_snap: greatest_snap(outcomes),
    sources: outcomes.map(outcome => mesh.source_of(outcome)),
    point_count: mesh.points.size,
    cell_count: mesh.cells.size,
    outcomes,
  }
}

fn counts_of(outcomes: [Placement]) -> Counts {
  Counts {
    inside: outcomes.count(outcome => outcome is :inside(_)),
    snapped: outcomes.count(outcome => outcome is :snapped(_)),
    missed: outcomes.count(outcome => outcome is :missed),
    not_converged: outcomes.count(outcome => outcome is :not_converged(_)),
  }
}

fn greatest_snap(outcomes: [Placement]) -> F64 {
  var greatest = 0.0
  for outcome in outcomes {
    if outcome is :snapped(found) and found.distance > greatest { greatest = found.distance }
  }

  greatest
}

// Where a field is given.
pub type Site = points | cells

// `values` has all the components of the first point or cell, then all of the second's, and so on.
pub data Field { site: Site, components: Int = 1, values: [F64] }

pub type FieldError =
  | no_components(given: Int)
  // There should be `components` values for each of the mesh's `count` points or cells.
  | wrong_size(site: Site, count: Int, components: Int, given: Int)

FieldError is Shown {
  fn text(self) -> Text {
    match self {
      :no_components(given) => "expected a field of at least 1 component, but got {given}"
      :wrong_size(site, count, components, given) => {
        each_has = components.with_noun("value", "values")
        "expected {each_has} for each of the mesh's {count} {site.name}, but got {given} in all"
      }
    }
  }
}

// Returns the field's components at the first position, then at the second, and so on. A position
// that's missed or unconverged gets `fill` in each.
pub fn Transfer.apply(self, field: Field, fill: F64) -> List<F64> fails FieldError {
  Field { site, components, values } = field
  if components < 1 { fail :no_components(components) }

  // Multiplying the count by the components could overflow.
  count = if site is :points { @point_count } else { @cell_count }
  if values.size % components != 0 or values.size / components != count {
    fail :wrong_size(site, count, components, values.size)
  }

  var moved = List<F64>()
  for source in @sources {
    for component in 0..components {
      moved.push(if source is some(found) { found.value_of(field, component) } else { fill })
    }
  }

  moved
}

// What a position takes its values from. With these, a transfer doesn't need the mesh again.
data Source { number: Int, cell: Cell, weights: List<F64> }

fn Mesh.source_of(self, outcome: Placement) -> Source? {
  match outcome {
    :inside(found) | :snapped(found) => Source {
      number: found.cell,
      cell: @cells[found.cell],
      weights: found.weights,
    }
    :missed | :not_converged(_) => none
  }
}

fn Source.value_of(self, field: Field, component: Int) -> F64 {
  match field.site {
    :points => blend_in_range(field, component, @cell.corners(), @weights)
    :cells => field.value_at(@number, component)
  }
}

// The weights only sum to one within rounding, which can take a blend beyond all its corners.
fn blend_in_range(field: Field, component: Int, corners: [Int], weights: [F64]) -> F64 {
  var total = 0.0, least = F64.infinity(), greatest = -F64.infinity()
  for corner, point in corners {
    value = field.value_at(point, component)
    if not value.is_finite() { return F64.nan() }
    total += weights[corner] * value
    if value < least { least = value }
    if value > greatest { greatest = value }
  }

  total.clamp(least, greatest)
}

fn Field.value_at(self, number: Int, component: Int) -> F64 {
  @values[number * @components + component]
}
