// A field of values on a mesh, and how its values at some points are blended.

part of cellfind

// Where a field is given.
pub type Site = points | cells

// `values` has all the components of the first point or cell, then all of the second's, and so on.
pub data Field { site: Site, components: Int = 1, values: [F64] }

pub type FieldError =
  | no_components(given: Int)
  // There should be `components` values for each of the mesh's `count` points or cells.
  | wrong_size(site: Site, count: Int, components: Int, given: Int)

FieldError is Shown {
  fn text(self) -> Text {
    match self {
      :no_components(given) => "expected a field of at least 1 component, but got {given}"
      :wrong_size(site, count, components, given) => {
        each_has = components.with_noun("value", "values")
        "expected {each_has} for each of the mesh's {count} {site.name}, but got {given} in all"
      }
    }
  }
}

fn Field.value_at(self, number: Int, component: Int) -> F64 {
  proved require 0 <= component < @components, @has(number)

  claim never panics

  @values[number * @components + component]
}

// The weights only sum to one within rounding, which can take a blend beyond all its corners.
fn blend_in_range(field: Field, component: Int, corners: [Int], weights: [F64]) -> F64 {
  proved require 0 <= component < field.components, every point in corners { field.has(point) }
  proved require 1 <= corners.size == weights.size, are_shares(weights)

  spec at_corners = field.column(component, corners)

  claim never panics
  claim is_blend(result, weights, at_corners)

  var total = 0.0, least = F64.infinity(), greatest = -F64.infinity()
  for corner, point in corners {
    invariant not total.is_nan() and identical(total, weighted_sum(weights, at_corners, corner))
    invariant every earlier in at_corners[..corner] {
      earlier.is_finite() and least <= earlier <= greatest
    }

    invariant if corner == 0 {
      least == F64.infinity() and greatest == -F64.infinity()
    } else {
      (any other in at_corners { other == least }) and any other in at_corners { other == greatest }
    }

    value = field.value_at(point, component)
    if not value.is_finite() { return F64.nan() }
    total += weights[corner] * value
    if value < least { least = value }
    if value > greatest { greatest = value }
  }

  total.clamp(least, greatest)
}

spec fn Field.has(self, number: Int) -> Bool {
  0 <= number and (number + 1) * @components <= @values.size
}

// Returns one component of the field at each of the points.
spec fn Field.column(self, component: Int, points: [Int]) -> [F64] {
  require 0 <= component < @components, every point in points { @has(point) }

  points.map(point => @values[point * @components + component])
}

spec fn Field.has_gap_in(self, row: [RowEntry], component: Int) -> Bool {
  any entry in row {
    @values.get(entry.point * @components + component) is some(value) and not value.is_finite()
  }
}

spec fn is_blend(value: F64, weights: [F64], at_corners: [F64]) -> Bool {
  require weights.size == at_corners.size

  if any corner in at_corners { not corner.is_finite() } { return value.is_nan() }
  sum = weighted_sum(weights, at_corners, at_corners.size)

  // It's never beyond the corners' values, and only differs from the sum by being nearer to them.
  (any corner in at_corners { corner <= value })
    and (any corner in at_corners { corner >= value })
    and (value == sum
      or (value < sum and every corner in at_corners { corner <= value })
      or (value > sum and every corner in at_corners { corner >= value }))
}
