import random
import vectors { vec3 }
import ./src/samples { random_offset }

// ---- Moving a field ----

test "a field at the points is blended, one component at a time" {
  transfer = Transfer(strip(), five_positions, 0.5)
  var values = [0.0, 1.0, 20.0, 1.0, 40.0, 1.0, 20.0, 1.0, 40.0, 5.0, 60.0, 5.0]
  expect_values(transfer.apply(Field { site: :points, components: 2, values }, -1.0), [
    20.0, 1.0, 32.5, 1.5, 27.5, 1.5, 40.0, 1.0, -1.0, -1.0,
  ])

  values[9] = each(F64.nan(), F64.infinity(), -F64.infinity())
  expect_values(transfer.apply(Field { site: :points, components: 2, values }, -1.0), [
    20.0,
    1.0,
    32.5,
    F64.nan(),
    27.5,
    F64.nan(),
    40.0,
    1.0,
    -1.0,
    -1.0,
  ])
}

test "a field on the cells is passed on unchanged" {
  transfer = Transfer(strip(), five_positions, 0.5)
  moved = transfer.apply(Field { site: :cells, values: [7.0, 9.0] }, -1.0)
  expect moved == [7.0, 9.0, 9.0, 7.0, -1.0]

  (far, nan) = (F64.infinity(), F64.nan())
  odd = transfer.apply(Field { site: :cells, components: 2, values: [-0.0, far, nan, 9.0] }, nan)
  expect odd.map(value => value.bits())
    == [-0.0, far, nan, 9.0, nan, 9.0, -0.0, far, nan, nan].map(value => value.bits())
}

test "a field of ones transfers to exactly 1, though `blend` rounds it" {
  (mesh, ones) = (lone_cell(twisted_brick), List.filled(8, 1.0))
  positions = [vec3(0.3, 0.3, 0.1), Point.zero()]
  transfer = Transfer(mesh, positions, 0.0)
  expect transfer.apply(Field { site: :points, values: ones }, -1.0) == [1.0, 1.0]
  expect mesh.locate(positions[0]) is :inside(found)
    and mesh.blend(found, ones) == 1.0000000000000002
  expect mesh.locate(positions[1]) is :inside(found)
    and mesh.blend(found, ones) == 0.9999999999999998
}

test "a transferred value is the blend, kept within its corners' range" (seed: u32) {
  var rng = random.new(seed)
  mesh = mixed_mesh(edit rng, 0.3)
  positions = List.filled_by(20, _ => vec3(1.5, 1.5, 1.5) + random_offset(edit rng, 2.0))
  transfer = Transfer(mesh, positions, 0.3)

  // The last three are where a blend overflows or underflows.
  columns = [
    mesh.points.map(_ => rng.float() - 0.5),
    mesh.points.map(_ => 1.0 - F64(rng.below(2)) * F64.epsilon()),
    mesh.points.map(_ => F64.max_value()),
    mesh.points.map(_ => F64(rng.between(-1, 1)) * F64.max_value()),
    mesh.points.map(_ => 5e-324),
  ]

  values = List.filled_by(5 * mesh.points.size, i => columns[i % 5][i / 5])
  moved = transfer.apply(Field { site: :points, components: 5, values }, -7.0)
  expect moved.size == 5 * positions.size
  for at, value in moved {
    if transfer.outcomes[at / 5] is :inside(found) | :snapped(found) {
      corners = mesh.cells[found.cell].corners().map(point => columns[at % 5][point]).sorted()
      (least, greatest) = (corners[0], corners[corners.size - 1])
      blended = mesh.blend(found, columns[at % 5])
      expect least <= value <= greatest
      expect value == max(least, min(blended, greatest))
    } else {
      expect value == -7.0
    }
  }
}

// ---- NaNs and infinities ----

test "a corner that isn't finite doesn't spread to the cell's other corners" {
  values = [1.0, 2.0, each(F64.nan(), F64.infinity()), 4.0]
  moved = Transfer(square(), square().points, 0.0).apply(Field { site: :points, values }, -1.0)
  expect moved[..2] == [1.0, 2.0] and moved[2].is_nan() and moved[3] == 4.0
}

test "unlike a transfer, `blend` is the plain weighted sum even if a corner isn't finite" {
  (nan, infinity) = (F64.nan(), F64.infinity())
  (gap, position, blended, transferred) = each(
    (nan, Point.zero(), nan, 1.0),
    (infinity, Point.zero(), nan, 1.0),
    (infinity, vec3(1.0, 1.0, 0.0), infinity, nan),
  )

  (mesh, values) = (square(), [1.0, 2.0, gap, 4.0])
  :inside(found) = mesh.locate(position) else panic("the position is in the square")
  moved = Transfer(mesh, [position], 0.0).apply(Field { site: :points, values }, -1.0)
  expect_values([mesh.blend(found, values), moved[0]], [blended, transferred], 0.0)
}

test "a snapped position keeps a value that's among NaNs only if its row has none of them" {
  transfer = Transfer(square(), [vec3(-3.0, -4.0, 0.0), vec3(-3.0, 1.0, 0.0)], 5.0)
  expect transfer.counts == Counts { snapped: 2 } and transfer.greatest_snap == 5.0
  expect_row(transfer.rows()[0], [(0, 1.0)])
  expect_row(transfer.rows()[1], [(0, 0.5), (3, 0.5)])

  nan = F64.nan()
  moved = transfer.apply(Field { site: :points, values: [1.0, nan, nan, nan] }, -1.0)
  expect_values(moved, [1.0, nan], 0.0)
}

test "a NaN only reaches the positions whose rows have its point, and only in its component" {
  nan = F64.nan()
  field = Field {
    site: :points,
    components: 2,
    values: [1.0, 10.0, 2.0, 20.0, nan, 30.0, 4.0, 40.0],
  }

  (x, y, points, expected) = each(
    (1.0, 0.0, 2, [1.5, 15.0]),
    (1.0, 1e-13, 2, [1.5, 15.0]),
    (1.0, -0.25, 2, [1.5, 15.0]),
    (1.0, 1e-7, 4, [nan, 15.000001]),
    (1.0, 1.0, 4, [nan, 25.0]),
  )

  transfer = Transfer(square(), [vec3(x, y, 0.0)], 0.5)
  expect transfer.rows()[0].map(entry => entry.point) == [0, 1, 2, 3][..points]
  expect_values(transfer.apply(field, -1.0), expected, 1e-11)
}

// The positions are near faces, edges and corners, where a row leaves some of its cell's points
// out.
test "a field with gaps is blended by each position's row, and is NaN just if that has one" (
  seed: u32,
) {
  var rng = random.new(seed)
  block = mixed_mesh(edit rng, 0.2)
  tolerance = if rng.chance(0.5) { none } else { F64(1).ldexp(-rng.between(10, 44)) }
  cells: List<Cell> = [:brick([0, 1, 5, 4, 21, 21, 21, 21])]
  mesh = Mesh(block.points, cells + block.cells[..8], Options { tolerance })
  positions = List.filled_by(40, _ => {
    mesh.random_probe(edit rng).position + random_offset(edit rng, F64(1).ldexp(-rng.below(60)))
  })

  // The last component is where a blend overflows.
  gaps = [F64.nan(), F64.infinity(), -F64.infinity()]
  values = List.filled_by(3 * mesh.points.size, i => {
    if rng.chance(0.2) { return gaps[rng.below(3)] }
    if i % 3 < 2 { rng.float() } else { F64(rng.between(-1, 1)) * F64.max_value() }
  })

  transfer = Transfer(mesh, positions, 2.0)
  rows = transfer.rows()
  for at, value in transfer.apply(Field { site: :points, components: 3, values }, -7.0) {
    :inside(found) | :snapped(found) = transfer.outcomes[at / 3] else continue
    row = rows[at / 3]
    in_row = row.map(entry => values[3 * entry.point + at % 3])
    expect value.is_nan() == in_row.any(other => not other.is_finite())

    has_gap =
      mesh.cells[found.cell].corners().any(point => not values[3 * point + at % 3].is_finite())
    if has_gap and not value.is_nan() {
      var blended = 0.0
      for place, entry in row { blended += min(entry.weight, 1.0) * in_row[place] }
      expect value == max(in_row.sorted()[0], min(blended, in_row.sorted()[row.size - 1]))
    }
  }
}

// ---- Refusals ----

test "a field that doesn't fit the mesh is refused" {
  transfer = Transfer(strip(), five_positions[..each(0, 5)], 0.5)
  values = List.filled(13, 1.0)
  expect transfer.apply(Field { site: :points, values: values[..5] }, 0.0) fails :wrong_size(
    :points,
    6,
    1,
    5,
  )
  expect transfer.apply(Field { site: :cells, values: values[..6] }, 0.0) fails :wrong_size(
    :cells,
    2,
    1,
    6,
  )
  expect transfer.apply(Field { site: :points, components: 2, values }, 0.0) fails :wrong_size(
    :points,
    6,
    2,
    13,
  )
  expect transfer.apply(
    Field { site: :points, components: Int.max_value(), values: [] },
    0.0,
  ) fails :wrong_size(:points, 6, _, 0)

  components = each(0, -1, Int.min_value())
  expect transfer.apply(Field { site: :cells, components, values: [] }, 0.0) fails :no_components(_)
}
