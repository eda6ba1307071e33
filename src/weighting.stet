// What blending by weights is, for claims to use, and why a cell's weights interpolate between its
// corners. None of this runs.

import vectors { vec3 }
import ./interpolation { along, are_within, interpolate }
import ./shape { Point, Shape }

// Adds up the first `count` products, in order.
pub spec fn weighted_sum(weights: [F64], values: [F64], count: Int) -> F64 {
  require count <= weights.size, count <= values.size

  if count <= 0 { return 0.0 }
  weighted_sum(weights, values, count - 1) + weights[count - 1] * values[count - 1]
}

pub spec fn weighted_point(weights: [F64], points: [Point], count: Int) -> Point {
  require count <= weights.size, count <= points.size

  vec3(
    weighted_sum(weights, along(0, points), count),
    weighted_sum(weights, along(1, points), count),
    weighted_sum(weights, along(2, points), count),
  )
}

// A weight of zero adds nothing, so long as its value is finite.
pub proof fn one_weight_picks(corner: Int, weights: [F64], values: [F64], count: Int) {
  require 0 <= corner, 0 <= count <= weights.size, count <= values.size
  require shape.is_all_on(corner, weights), every value in values { value.is_finite() }

  claim weighted_sum(weights, values, count) == if corner < count { values[corner] } else { 0.0 }

  if count > 0 { one_weight_picks(corner, weights, values, count - 1) }
}

pub proof fn one_weight_picks_point(corner: Int, weights: [F64], points: [Point], position: Point) {
  require 0 <= corner < points.size, weights.size == points.size, points[corner] == position
  require shape.is_all_on(corner, weights)

  claim if every point in points { point.is_finite() } {
    (weighted_point(weights, points, points.size) - position).length() == 0.0
  }

  if not every point in points { point.is_finite() } { return }

  // Each coordinate is blended by itself.
  one_weight_picks(corner, weights, along(0, points), points.size)
  one_weight_picks(corner, weights, along(1, points), points.size)
  one_weight_picks(corner, weights, along(2, points), points.size)
}

// The weights are the shape functions: blending any field by them interpolates it.
pub proof fn weights_interpolate(shape: Shape, local: Point, w: [F64], v: [F64], scale: F64) {
  require shape.contains(local), are_within(shape, v, scale)
  require identical(w, shape.weights(local)[..shape.corner_count])

  claim (weighted_sum(w, v, w.size) - interpolate(shape, v, local)).abs() <= 2e-14 * scale

  all = shape.weights(local)
  four = 0.0 + all[0] * v[0] + all[1] * v[1] + all[2] * v[2] + all[3] * v[3]
  prove identical(weighted_sum(w, v, 4), four) by { unfold weighted_sum(w, v, 4) 5 }
  prove v[0].abs() <= scale and v[1].abs() <= scale and v[2].abs() <= scale and v[3].abs() <= scale
  if shape is :quad {
    prove (four - interpolate(shape, v, local)).abs() <= 2e-14 * scale
    return
  }

  six = four + all[4] * v[4] + all[5] * v[5]
  prove identical(weighted_sum(w, v, 6), six) by { unfold weighted_sum(w, v, 6) 3 }
  prove v[4].abs() <= scale and v[5].abs() <= scale
  if shape is :wedge {
    prove (six - interpolate(shape, v, local)).abs() <= 2e-14 * scale
    return
  }

  eight = six + all[6] * v[6] + all[7] * v[7]
  prove identical(weighted_sum(w, v, 8), eight) by { unfold weighted_sum(w, v, 8) 3 }
  prove v[6].abs() <= scale and v[7].abs() <= scale
  prove (eight - interpolate(shape, v, local)).abs() <= 2e-14 * scale
}
