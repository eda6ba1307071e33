// A field of values on a mesh, and how its values at some points are blended.

part of cellfind

// Where a field is given.
pub type Site = points | cells

// `values` has all the components of the first point or cell, then all of the second's, and so on.
pub data Field { site: Site, components: Int = 1, values: [F64] }

pub type FieldError =
  | no_components(given: Int)
  // There should be `components` values for each of the mesh's `count` points or cells.
  | wrong_size(site: Site, count: Int, components: Int, given: Int)

FieldError is Shown {
  fn text(self) -> Text {
    match self {
      :no_components(given) => "expected a field of at least 1 component, but got {given}"
      :wrong_size(site, count, components, given) => {
        each_has = components.with_noun("value", "values")
        "expected {each_has} for each of the mesh's {count} {site.name}, but got {given} in all"
      }
    }
  }
}

fn Field.value_at(self, number: Int, component: Int) -> F64 {
  proved require 0 <= component < @components, @has(number)

  claim never panics

  @values[number * @components + component]
}

// Blends one component of the field at the points, or returns none if any value isn't finite.
// The weights only sum to one within rounding, so the blend has to be kept in its values' range.
fn Field.blend(self, component: Int, points: [Int], weights: [F64]) -> F64? {
  proved require 0 <= component < @components, every point in points { @has(point) }
  proved require 1 <= points.size == weights.size, are_shares(weights)

  spec column = @column(component, points)

  claim never panics
  claim (result is none) == any value in column { not value.is_finite() }
  claim if result is some(blended) { is_blend(blended, weights, column) }

  var total = 0.0, least = F64.infinity(), greatest = -F64.infinity()
  for at, point in points {
    invariant not total.is_nan() and identical(total, weighted_sum(weights, column, at))
    invariant every earlier in column[..at] { earlier.is_finite() and least <= earlier <= greatest }

    invariant if at == 0 {
      least == F64.infinity() and greatest == -F64.infinity()
    } else {
      (any other in column { other == least }) and any other in column { other == greatest }
    }

    value = @value_at(point, component)
    if not value.is_finite() { return none }
    total += weights[at] * value
    if value < least { least = value }
    if value > greatest { greatest = value }
  }

  total.clamp(least, greatest)
}

spec fn Field.has(self, number: Int) -> Bool {
  0 <= number and (number + 1) * @components <= @values.size
}

// Returns one component of the field at each of the points.
spec fn Field.column(self, component: Int, points: [Int]) -> [F64] {
  require 0 <= component < @components, every point in points { @has(point) }

  points.map(point => @values[point * @components + component])
}

// The component is NaN or infinite at one of the row's points.
spec fn Field.has_gap_in(self, row: [RowEntry], component: Int) -> Bool {
  any entry in row {
    @values.get(entry.point * @components + component) is some(value) and not value.is_finite()
  }
}

spec fn is_blend(value: F64, weights: [F64], column: [F64]) -> Bool {
  require weights.size == column.size

  if any given in column { not given.is_finite() } { return value.is_nan() }
  sum = weighted_sum(weights, column, column.size)

  // It's never beyond the given values, and only differs from the sum by being nearer to them.
  (any given in column { given <= value })
    and (any given in column { given >= value })
    and (value == sum
      or (value < sum and every given in column { given <= value })
      or (value > sum and every given in column { given >= value }))
}
