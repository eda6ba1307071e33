// Probes two meshes of a million cells, checks every answer, and prints how long each kind of query
// takes. One is a twisted block, and the other a curved boundary layer of very thin cells.

import cellfind { Cell, Field, Mesh, Outcome, Placement, Point, Row, RowEntry, Transfer }
import random { Rng }
import vectors { vec3 }
import ./grid { Grid }

// A quarter of the columns are pairs of wedges, so this makes just over a million cells.
const block = Grid { side: 93 }

// A position, and the cell that holds it, if any does.
data Probe { position: Point, cell: Int? }

fn main() {
  probe_mesh("twisted block", twisted, 200_000)
  probe_mesh("boundary layer", layered, 1_000)
}

// These two map the unit cube to a mesh's shape.
fn twisted(p: Point) -> Point {
  (sin, cos) = ((2.0 * p.z).sin(), (2.0 * p.z).cos())
  vec3(p.x * cos - p.y * sin, p.x * sin + p.y * cos, p.z + 0.3 * p.x * p.y)
}

fn layered(p: Point) -> Point { vec3(p.x, p.y, 0.5 * p.x * p.y + 1e-5 * p.z) }

fn probe_mesh(name: Str, warp: fn(Point) -> Point, count: Size) {
  points = block.points().map(point => warp(point / F64(block.side)))
  cells = bricks_and_wedges()
  start = Clock.monotonic()
  mesh = Mesh(points, cells)
  Console.print("{name}: {mesh.cells.size} cells, indexed in {Clock.monotonic() - start}")

  var rng = random.new(1)
  scattered = List.filled_by(count, _ => probe_in(mesh, rng.below(mesh.cells.size), edit rng))
  time("scattered", mesh, scattered)
  time(
    "ten to a cell",
    mesh,
    List.filled_by(count, i => probe_in(mesh, 500_000 + i / 10, edit rng)),
  )
  time("outside", mesh, List.filled_by(count / 10, _ => {
    Probe { position: warp(vec3(rng.float(), rng.float(), 3.0)), cell: none }
  }))

  time_own_points(mesh, count)
}

// Picks a point of the cell that's clear of its faces.
fn probe_in(mesh: Mesh, cell: Int, edit rng: Rng) -> Probe {
  local = vec3(rng.float(), rng.float(), rng.float()).map(x => 0.01 + 0.98 * x)
  corners = mesh.cells[cell].corners().map(point => mesh.points[point])
  half = corners.size / 2
  ring = List.filled_by(half, i => corners[i].mix(corners[half + i], local.z))
  position = ring[0].mix(ring[1], local.x).mix(ring[half - 1].mix(ring[2], local.x), local.y)
  Probe { position, cell }
}

fn time(name: Str, mesh: Mesh, probes: [Probe]) {
  positions = probes.map(probe => probe.position)
  start = Clock.monotonic()
  unhinted = positions.map(position => mesh.locate(position))
  middle = Clock.monotonic()
  hinted = mesh.locate_all(positions)
  end = Clock.monotonic()

  if hinted != unhinted { panic("a hint changed an answer") }
  for at, probe in probes {
    if not is_expected(hinted[at], probe) { panic("a position had the wrong outcome") }
  }

  plain_time = micros_each(middle - start, probes.size)
  hinted_time = micros_each(end - middle, probes.size)
  Console.print("  {name}: {plain_time} us each, or {hinted_time} with hints")
  for reach in [1e-3, cellfind.max_coordinate] { time_transfer(mesh, positions, hinted, reach) }
}

fn time_transfer(mesh: Mesh, positions: [Point], located: [Outcome], reach: F64) {
  // The field is each point's own coordinates.
  values = mesh.points.flat_map(point => [point.x, point.y, point.z])
  start = Clock.monotonic()
  transfer = Transfer(mesh, positions, reach)
  middle = Clock.monotonic()
  moved = transfer.apply(Field { site: :points, components: 3, values }, F64.nan())
  end = Clock.monotonic()
  rows = transfer.rows()
  listing = micros_each(Clock.monotonic() - end, positions.size)

  for at, position in positions {
    gap = (vec3(moved[3 * at], moved[3 * at + 1], moved[3 * at + 2]) - position).length()
    is_right = match (located[at], transfer.outcomes[at]) {
      (:inside(found), :inside(placed)) => placed == found and gap <= mesh.tolerance
      (:outside(some(near)), :snapped(placed)) =>
        placed == near and near.distance <= reach and gap.is_near(near.distance, 1e-12)
      (:outside(some(near)), :missed) => near.distance > reach and gap.is_nan()
      else => false
    }

    if not is_right { panic("a position was transferred wrongly") }
    if not is_right_row(mesh, rows[at], transfer.outcomes[at], position) {
      panic("a position has the wrong row")
    }
  }

  placing = micros_each(middle - start, positions.size)
  applying = micros_each(end - middle, positions.size)
  Console.print(
    "    within {reach}: {placing} us to transfer, {applying} to apply 3 components, {listing} a row"
  )
}

fn is_right_row(mesh: Mesh, row: Row, placement: Placement, position: Point) -> Bool {
  :inside(found) | :snapped(found) = placement else return row.is_empty()

  var blended = Point.zero()
  for entry in row { blended += mesh.points[entry.point] * entry.weight }
  distance = if placement is :inside(_) { 0.0 } else { found.distance }
  row.sum(entry => entry.weight).is_near(1.0, 1e-14)
    and (blended - position).length().is_near(distance, mesh.tolerance)
}

// Each of these positions is exactly a corner of its cell.
fn time_own_points(mesh: Mesh, count: Size) {
  start = Clock.monotonic()
  transfer = Transfer(mesh, mesh.points[..count], 0.0)
  middle = Clock.monotonic()
  rows = transfer.rows()
  end = Clock.monotonic()

  for point, row in rows {
    if row != [RowEntry { point, weight: 1.0 }] { panic("a point's own row has clutter") }
  }

  (placing, listing) = (micros_each(middle - start, count), micros_each(end - middle, count))
  Console.print("  its own points: {placing} us to transfer, {listing} a row")
}

fn is_expected(outcome: Outcome, probe: Probe) -> Bool {
  match outcome {
    :inside(found) => probe.cell == found.cell
    :outside(nearest) => probe.cell is none and nearest is not none
    :not_converged(_) => false
  }
}

fn micros_each(total: Duration, count: Int) -> Text {
  (total.float_seconds() * 1e6 / F64(count)).to_fixed(2)
}

fn bricks_and_wedges() -> List<Cell> {
  var cells = List<Cell>()
  for level in 0..block.side {
    for column in 0..block.column_count() {
      [a, b, c, d, e, f, g, h] = block.cube(column, level)
      if column % 4 == 0 {
        cells.push(:wedge([a, b, c, e, f, g]))
        cells.push(:wedge([a, c, d, e, g, h]))
      } else {
        cells.push(:brick([a, b, c, d, e, f, g, h]))
      }
    }
  }

  cells
}
