// Why a location's weights can be a source's, and what a source gives beside a NaN or at a corner.

part of cellfind

proof fn Mesh.weights_suit_cell(self, location: Location, position: Point) {
  require @describes(location, position)

  claim are_weights_for(@cells[location.cell].corners(), location.weights)

  shape.no_weight_is_over_one(shape_of(@cells[location.cell]), location.local)
  prove (total_of(location.weights, location.weights.size) - 1.0).abs() <= 1e-14 by {
    cases shape_of(@cells[location.cell])
    unfold total_of(location.weights, location.weights.size) 9
  }
}

proof fn Source.nan_follows_row(self, value: F64, field: Field, component: Int) {
  require field.site is :points, @gives(value, field, component)

  claim value.is_nan() == field.has_gap_in(@row(), component)

  spec in_row = field.column(component, @row().map(entry => entry.point))
  prove field.has_gap_in(@row(), component) == any other in in_row { not other.is_finite() }
}

proof fn Source.gives_its_corner(self, value: F64, field: Field, component: Int, corner: Int) {
  require field.site is :points, @gives(value, field, component)
  require 0 <= corner < @weights.size, shape.is_all_on(corner, @weights)

  spec point = @corners()[corner]
  spec own = field.values[point * field.components + component]

  claim value == own or not own.is_finite()

  at_corners = field.column(component, @corners())
  if every other in at_corners { other.is_finite() } {
    weighting.one_weight_picks(corner, @weights, at_corners, at_corners.size)
    return
  }

  others_weigh_nothing(corner, @corners(), @weights, @weights.size)
  prove every entry in @row() { entry.point == point }
}

// A point has at least the weight of each of its corners.
proof fn corners_add_weight(corners: [Int], weights: [F64], count: Int) {
  require are_shares(weights), 0 <= count <= corners.size, corners.size == weights.size

  claim every point: Int { weight_of(point, corners, weights, count) >= 0.0 }
  claim every at in 0..count {
    weight_of(corners[at], corners, weights, count) >= weights[at]
  }

  if count > 0 { corners_add_weight(corners, weights, count - 1) }
}

proof fn others_weigh_nothing(corner: Int, corners: [Int], weights: [F64], count: Int) {
  require 0 <= corner < corners.size, 0 <= count <= corners.size, corners.size == weights.size
  require shape.is_all_on(corner, weights)

  claim every point: Int {
    point == corners[corner] or weight_of(point, corners, weights, count) == 0.0
  }

  if count > 0 { others_weigh_nothing(corner, corners, weights, count - 1) }
}
