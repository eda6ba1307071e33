// Lists a transfer's weights by point, as the rows of a sparse matrix.

part of cellfind

// A point with less weight than this is left out of a row that can do without it.
const clutter_limit = 1e-6

// A point's number in the mesh, and its weight in a row.
pub data RowEntry { point: Int, weight: F64 }

// Its points are in rising order. Its weights are over zero, and sum to one unless it's empty.
pub type Row = List<RowEntry>

// Returns a row for each position, in the order given. It's empty just if the position is missed or
// unconverged. A weight under a millionth is left out, and the others are scaled up to match, if
// the row then still gives its position back.
pub fn Transfer.rows(self) -> List<Row> {
  @sources.map(source => {
    found = source else return []
    shortened(full_row(found.cell.corners(), found.weights), found.cutoff)
  })
}

// Lists every point that has any weight. One that's several corners has theirs added up.
fn full_row(corners: [Int], weights: [F64]) -> Row {
  var row = Row()
  for corner, point in corners {
    weight = weights[corner]
    if weight == 0.0 { continue }

    at = row.find_where(entry => entry.point >= point) else row.size
    if at < row.size and row[at].point == point {
      row[at].weight += weight
    } else {
      row.insert(at, RowEntry { point, weight })
    }
  }

  row
}

// Leaves out the points that weigh less than `cutoff`, and shares their weight among the others.
fn shortened(take row: Row, cutoff: F64) -> Row {
  if row.all(entry => entry.weight >= cutoff) { return row }

  row.retain(entry => entry.weight >= cutoff)
  total = row.sum(entry => entry.weight)
  for edit entry in row { entry.weight /= total }
  row
}

// Returns the cutoff that takes the most clutter out of a position's row, while it still gives the
// position back. That depends on where the corners are, which a transfer doesn't keep.
fn Mesh.cutoff_for(self, outcome: Placement, position: Point, reach: F64) -> F64 {
  :inside(found) | :snapped(found) = outcome else return 0.0
  if not found.weights.any(weight => 0.0 < weight < clutter_limit) { return 0.0 }

  full = full_row(@cells[found.cell].corners(), found.weights)
  if @gives_back(shortened(full, clutter_limit), outcome, position, reach) { return clutter_limit }

  var cutoff = 0.0
  for entry in full {
    if cutoff < entry.weight < clutter_limit
        and @gives_back(shortened(copy full, entry.weight), outcome, position, reach) {
      cutoff = entry.weight
    }
  }

  cutoff
}

// Says whether the row blends its points to within the tolerance of an inside position. For a
// snapped one, that's of the point that it was snapped to, and it has to stay within the reach.
fn Mesh.gives_back(self, row: Row, outcome: Placement, position: Point, reach: F64) -> Bool {
  var blended = Point.zero()
  for entry in row { blended += @points[entry.point] * entry.weight }

  distance = (blended - position).length()
  :snapped(found) = outcome else return distance <= @tolerance
  distance <= reach and @geometry(found.cell).distance_at(found.local, blended) <= @tolerance
}
