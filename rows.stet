// Lists a transfer's weights by point, as the rows of a sparse matrix.

part of cellfind

// A point's number in the mesh, and its weight in a row.
pub data RowEntry { point: Int, weight: F64 }

// Its points are in rising order, and none has a weight of zero.
pub type Row = List<RowEntry>

// Returns a row for each position, in the order given. It's empty just if the position is missed or
// unconverged.
pub fn Transfer.rows(self) -> List<Row> {
  @sources.map(source => {
    found = source else return []
    full_row(found.cell.corners(), found.weights)
  })
}

// Lists every point that has any weight. One that's several corners has theirs added up.
fn full_row(corners: [Int], weights: [F64]) -> Row {
  var row = Row()
  for corner, point in corners {
    weight = weights[corner]
    if weight == 0.0 { continue }

    at = row.find_where(entry => entry.point >= point) else row.size
    if at < row.size and row[at].point == point {
      row[at].weight += weight
    } else {
      row.insert(at, RowEntry { point, weight })
    }
  }

  row
}
