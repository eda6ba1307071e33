// Lists a location's weights by point, as a row of a sparse matrix, and leaves out its clutter.

part of cellfind

// A point with less weight than this is left out of a row that can do without it.
const clutter_limit = 1e-6

// A point's number in the mesh, and its weight in a row.
pub data RowEntry { point: Int, weight: F64 }

// Its points are in rising order. Its weights are over zero, and sum to one unless it's empty.
pub type Row = List<RowEntry>

// Lists every point that has any weight. One that's several corners has theirs added up.
fn full_row(corners: [Int], weights: [F64]) -> Row {
  proved require are_weights_for(corners, weights)

  claim never panics
  claim terminates
  claim is_full_row(result, corners, weights) and is_sound(result)

  var row = Row()
  for corner, point in corners {
    invariant row.size <= corner and is_rising(row)
    invariant every entry in row {
      corners.has(entry.point)
        and entry.weight > 0.0
        and identical(entry.weight, weight_of(entry.point, corners, weights, corner))
    }

    invariant every other: Int {
      weight_of(other, corners, weights, corner) == 0.0 or lists(row, other)
    }

    // This is why the row sums to one, though it adds the weights in another order.
    invariant keeps_up(row_total(row, row.size), total_of(weights, corner), corner)

    proof weights_grow(weights, weights.size)
    proof keeping_up(row_total(row, row.size), total_of(weights, corner), weights[corner], corner)
    if weights[corner] > 0.0 { add_weight(edit row, point, weights[corner]) }
  }

  row
}

// Adds to the point's weight, or lists the point in its place if it's new.
fn add_weight(edit row: Row, point: Int, weight: F64) {
  proved require row.size < 8, is_rising(row), are_positive(row), row_total(row, row.size) <= 1.1
  proved require 0.0 < weight <= 1.0

  claim never panics
  claim row.size <= (old row).size + 1 and is_rising(row) and are_positive(row)
  claim lists(row, point) and every entry in old row { lists(row, entry.point) }
  claim every entry in row {
    if entry.point != point {
      any before in old row { identical(before, entry) }
    } else if lists(old row, point) {
      any before in old row {
        before.point == point and identical(entry.weight, before.weight + weight)
      }
    } else {
      identical(entry.weight, weight)
    }
  }

  claim agree_to_rounding(row_total(row, row.size), row_total(old row, (old row).size) + weight, 8)

  at = row.find_where(entry => entry.point >= point) else row.size
  if at < row.size and row[at].point == point {
    row[at].weight += weight
  } else {
    row.insert(at, RowEntry { point, weight })
  }

  proof adding_adds(old row, row, at, weight, row.size)
}

// Leaves out the points that weigh less than `cutoff`, and shares their weight among the others.
fn shortened(take row: Row, cutoff: F64) -> Row {
  proved require is_sound(row), 0.0 <= cutoff <= clutter_limit

  claim never panics
  claim terminates
  claim is_sound(result)
  claim any total: F64 { is_scaled_from(result, old row, total) }
  claim every entry in old row {
    if entry.weight >= cutoff { lists(result, entry.point) }
  }

  claim if cutoff == 0.0 { identical(result, old row) }

  if row.all(entry => entry.weight >= cutoff) {
    prove is_scaled_from(row, row, 1.0)
    return row
  }

  proof total_grows(row, row.size)
  var kept = Row(), total = 0.0
  for at, entry in row {
    invariant kept.size <= at and is_rising(kept) and are_positive(kept)
    invariant every other in kept {
      any earlier in row[..at] { identical(earlier, other) }
    }

    invariant every other in row[..at] {
      if other.weight >= cutoff { lists(kept, other.point) }
    }

    invariant identical(total, row_total(kept, kept.size))
    invariant lacks_little(total, row_total(row, at), at)

    proof lacking_little(total, row_total(row, at), entry.weight, at)
    if entry.weight < cutoff { continue }
    spec before = kept
    kept.push(entry)
    total += entry.weight
    proof starts_alike(before, kept, before.size)
  }

  prove (total - 1.0).abs() <= 1e-5
  scaled = divided(kept, total)
  prove is_scaled_from(scaled, row, total)
  scaled
}

fn divided(row: [RowEntry], total: F64) -> Row {
  proved require row.size <= 8, is_rising(row), are_positive(row)
  proved require identical(total, row_total(row, row.size)), 0.9 <= total <= 1.1

  claim never panics
  claim result.size == row.size and is_sound(result)
  claim every at, entry in result {
    entry.point == row[at].point and identical(entry.weight, row[at].weight / total)
  }

  proof total_grows(row, row.size)
  prove every entry in row { entry.weight / total > 0.0 } by { stays_positive(entry.weight, total) }
  scaled = row.map(entry => RowEntry { point: entry.point, weight: entry.weight / total })
  proof scaling_scales(row, scaled, total, row.size)
  scaled
}

// Returns the cutoff that takes the most clutter out of a position's row, while it still gives the
// position back. That depends on where the corners are, which a transfer doesn't keep.
fn Mesh.cutoff_for(self, outcome: Placement, position: Point, reach: F64) -> F64 {
  proved require @has_location_of(outcome)

  claim never panics
  claim terminates
  claim 0.0 <= result <= clutter_limit
  claim if result != 0.0 and outcome is :inside(found) | :snapped(found) {
    @gives_back(
      shortened(full_row(@cells[found.cell].corners(), found.weights), result),
      outcome,
      position,
      reach,
    )
  }

  :inside(found) | :snapped(found) = outcome else return 0.0
  if not found.weights.any(weight => 0.0 < weight < clutter_limit) { return 0.0 }

  full = full_row(@cells[found.cell].corners(), found.weights)
  if @gives_back(shortened(full, clutter_limit), outcome, position, reach) { return clutter_limit }

  var cutoff = 0.0
  for entry in full {
    if cutoff < entry.weight < clutter_limit
        and @gives_back(shortened(copy full, entry.weight), outcome, position, reach) {
      cutoff = entry.weight
    }
  }

  cutoff
}

// Says whether the row blends its points to within the tolerance of an inside position. For a
// snapped one, that's of the point that it was snapped to, and it has to stay within the reach.
fn Mesh.gives_back(self, row: Row, outcome: Placement, position: Point, reach: F64) -> Bool {
  proved require @has_location_of(outcome), every entry in row { 0 <= entry.point < @points.size }

  claim never panics
  claim terminates

  var blended = Point.zero()
  for entry in row { blended += @points[entry.point] * entry.weight }

  distance = (blended - position).length()
  :snapped(found) = outcome else return distance <= @tolerance
  distance <= reach and @geometry(found.cell).distance_at(found.local, blended) <= @tolerance
}

// What `rows` promises of each position. A row is only shortened if it gives the position back.
spec fn Mesh.is_row_for(
  self,
  row: [RowEntry],
  outcome: Placement,
  position: Point,
  reach: F64,
) -> Bool {
  :inside(found) | :snapped(found) = outcome else return row.is_empty()
  if not @has_location_of(outcome) { return false }

  corners = @cells[found.cell].corners()
  is_row_of(row, corners, found.weights)
    and (is_full_row(row, corners, found.weights) or @gives_back(row, outcome, position, reach))
}

// The row names only corners, none twice, and leaves out none with a millionth or more. Its weights
// are its points' own, all scaled alike.
spec fn is_row_of(row: [RowEntry], corners: [Int], weights: [F64]) -> Bool {
  require corners.size == weights.size

  not row.is_empty()
    and is_sound(row)
    and (every entry in row { corners.has(entry.point) })
    and (any total: F64 {
      (total - 1.0).abs() <= 1e-5 and every entry in row {
        identical(entry.weight, weight_of(entry.point, corners, weights, corners.size) / total)
      }
    })
    and every point in corners {
      if weight_of(point, corners, weights, corners.size) >= 1e-6 { lists(row, point) }
    }
}

// The row has just the points with any weight, each with the weight that its corners add up to.
spec fn is_full_row(row: [RowEntry], corners: [Int], weights: [F64]) -> Bool {
  require corners.size == weights.size

  row.size <= corners.size
    and is_rising(row)
    and (every entry in row {
      corners.has(entry.point)
        and entry.weight > 0.0
        and identical(entry.weight, weight_of(entry.point, corners, weights, corners.size))
    })
    and every point in corners {
      weight_of(point, corners, weights, corners.size) == 0.0 or lists(row, point)
    }
}

spec fn is_sound(row: [RowEntry]) -> Bool {
  row.size <= 8
    and is_rising(row)
    and are_positive(row)
    and (row_total(row, row.size) - 1.0).abs() <= 2e-13
}

spec fn is_rising(row: [RowEntry]) -> Bool {
  every at, entry in row {
    every earlier in row[..at] { earlier.point < entry.point }
  }
}

spec fn are_positive(row: [RowEntry]) -> Bool {
  every entry in row { entry.weight > 0.0 }
}

spec fn lists(row: [RowEntry], point: Int) -> Bool {
  any entry in row { entry.point == point }
}

// Adds up the weights of those of the first `count` corners that are at the point.
spec fn weight_of(point: Int, corners: [Int], weights: [F64], count: Int) -> F64 {
  require count <= corners.size, count <= weights.size

  if count <= 0 { return 0.0 }
  earlier = weight_of(point, corners, weights, count - 1)
  if corners[count - 1] == point { earlier + weights[count - 1] } else { earlier }
}

spec fn row_total(row: [RowEntry], count: Int) -> F64 {
  require count <= row.size

  if count <= 0 { 0.0 } else { row_total(row, count - 1) + row[count - 1].weight }
}

spec fn total_of(weights: [F64], count: Int) -> F64 {
  require count <= weights.size

  if count <= 0 { 0.0 } else { total_of(weights, count - 1) + weights[count - 1] }
}

// The weights suit a cell with these corners. Each corner has a share, and they sum to one.
spec fn are_weights_for(corners: [Int], weights: [F64]) -> Bool {
  corners.size == weights.size
    and weights.size <= 8
    and are_shares(weights)
    and (total_of(weights, weights.size) - 1.0).abs() <= 1e-14
}

// No product of such a weight and a finite value overflows, so no blend of those is NaN.
spec fn are_shares(weights: [F64]) -> Bool {
  every weight in weights { 0.0 <= weight <= 1.0 }
}

// Each of the row's weights is that of the same point in `whole`, divided by `total`.
spec fn is_scaled_from(row: [RowEntry], whole: [RowEntry], total: F64) -> Bool {
  (total - 1.0).abs() <= 1e-5 and every entry in row {
    any other in whole {
      other.point == entry.point and identical(entry.weight, other.weight / total)
    }
  }
}
