// What a transfer keeps of each position that it placed, and the row and values that come from it.

part of cellfind

// What a position takes its values from. With these, a transfer doesn't need the mesh again.
type Source {
  // These two are the same as in the position's location.
  cell: Int,
  weights: List<F64>,

  // The cell's entry in the mesh's list, which has the numbers of its corner points.
  connectivity: Cell,

  // The position's row leaves out the points that weigh less than this.
  cutoff: F64,
}
  claim are_weights_for(@connectivity.corners(), @weights)
  claim 0.0 <= @cutoff <= clutter_limit

fn Mesh.source_of(self, outcome: Placement, position: Point, reach: F64) -> Source? {
  proved require @has_location_of(outcome)

  claim never panics
  claim is_source_for(result, outcome) and @has_safe_cutoff(result, outcome, position, reach)
  claim if result is some(found) {
    found.fits(@points.size, @cells.size) and found.connectivity == @cells[found.cell]
  }

  :inside(found) | :snapped(found) = outcome else return none
  Source {
    cell: found.cell,
    weights: found.weights,
    connectivity: @cells[found.cell],
    cutoff: @cutoff_for(outcome, position, reach),
  }
}

fn Source.corners(self) -> [Int] { @connectivity.corners() }

fn Source.row(self) -> Row {
  claim never panics
  claim terminates
  claim is_row_of(result, @corners(), @weights)
  claim if @cutoff == 0.0 { is_full_row(result, @corners(), @weights) }

  shortened(full_row(@corners(), @weights), @cutoff)
}

fn Source.value_of(self, field: Field, component: Int) -> F64 {
  proved require 0 <= component < field.components, @can_read(field)

  claim never panics
  claim @gives(result, field, component)

  match field.site {
    :points => @blend(field, component)
    :cells => field.value_at(@cell, component)
  }
}

// Blends all of the cell's corners if they're finite. One that isn't only counts if it's in the
// position's row, and then the value is NaN.
fn Source.blend(self, field: Field, component: Int) -> F64 {
  proved require 0 <= component < field.components, field.site is :points, @can_read(field)

  claim never panics
  claim @blends_to(result, field, component)

  field.blend(component, @corners(), @weights) else @blend_row(field, component) else F64.nan()
}

// Blends just the points of the position's row, or returns none if one of those isn't finite.
fn Source.blend_row(self, field: Field, component: Int) -> F64? {
  proved require 0 <= component < field.components, field.site is :points, @can_read(field)

  claim never panics
  claim @row_blends_to(result else F64.nan(), field, component)

  // A corner that's heavier than clutter is sure to be in the row, which is slow to list.
  proof corners_add_weight(@corners(), @weights, @weights.size)
  for corner, point in @corners() {
    if @weights[corner] >= clutter_limit and not field.value_at(point, component).is_finite() {
      return none
    }
  }

  // Rounding can take a repeated corner's weight just over 1, where its product could overflow.
  row = @row()
  weights = row.map(entry => min(entry.weight, 1.0))
  field.blend(component, row.map(entry => entry.point), weights)
}

spec fn Mesh.has_location_of(self, outcome: Placement) -> Bool {
  if outcome is :inside(found) | :snapped(found) {
    0 <= found.cell < @cells.size and are_weights_for(@cells[found.cell].corners(), found.weights)
  }
}

spec fn is_source_for(source: Source?, outcome: Placement) -> Bool {
  match outcome {
    :inside(found) | :snapped(found) =>
      source is some(from) and from.cell == found.cell and identical(from.weights, found.weights)
    :missed | :not_converged(_) => source is none
  }
}

// The source's row is either whole, or was seen to give its position back.
spec fn Mesh.has_safe_cutoff(
  self,
  source: Source?,
  outcome: Placement,
  position: Point,
  reach: F64,
) -> Bool {
  found = source else return true
  @has_location_of(outcome)
    and (found.cutoff == 0.0
      or ((every entry in found.row() { 0 <= entry.point < @points.size })
        and @gives_back(found.row(), outcome, position, reach)))
}

spec fn Source.fits(self, point_count: Int, cell_count: Int) -> Bool {
  0 <= @cell < cell_count and every point in @corners() { 0 <= point < point_count }
}

spec fn Source.can_read(self, field: Field) -> Bool {
  match field.site {
    :points => every point in @corners() { field.has(point) }
    :cells => field.has(@cell)
  }
}

spec fn Source.gives(self, value: F64, field: Field, component: Int) -> Bool {
  opaque

  0 <= component < field.components and @can_read(field) and match field.site {
    :points => @blends_to(value, field, component)
    :cells => identical(value, field.values[@cell * field.components + component])
  }
}

// The value is blended from all of the cell's corners if they're finite, and else by the row.
spec fn Source.blends_to(self, value: F64, field: Field, component: Int) -> Bool {
  require 0 <= component < field.components, field.site is :points, @can_read(field)

  at_corners = field.column(component, @corners())
  if every corner in at_corners { corner.is_finite() } {
    is_blend(value, @weights, at_corners)
  } else {
    @row_blends_to(value, field, component)
  }
}

spec fn Source.row_blends_to(self, value: F64, field: Field, component: Int) -> Bool {
  require 0 <= component < field.components, field.site is :points, @can_read(field)

  points = @row().map(entry => entry.point)
  is_blend(value, @row().map(entry => min(entry.weight, 1.0)), field.column(component, points))
}
