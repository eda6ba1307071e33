// Transfers to positions on and far from a curved shell, checks every outcome, and prints how long
// each takes. Near the shell's center, every cell is about as near as any other.

import cellfind { Cell, Counts, Mesh, Point, Transfer }
import random
import vectors { vec3 }

const side = 200
const count = 10_000
const reach = 0.001

fn main() {
  row = side + 1
  points =
    List.filled_by(row * row, i => on_shell(F64(i % row) / F64(side), F64(i / row) / F64(side)))
  cells: List<Cell> = List.filled_by(side * side, i => {
    a = i % side + i / side * row
    :quad([a, a + 1, a + row + 1, a + row])
  })

  mesh = Mesh(points, cells)
  var rng = random.new(1)
  near =
    timed("on the sphere", mesh, List.filled_by(count, _ => on_shell(rng.float(), rng.float())))
  if near.counts.inside + near.counts.snapped != count { panic("a position wasn't placed") }
  if not near.greatest_snap < 5e-5 { panic("a position was snapped too far") }

  if timed("at its points", mesh, points[..count]).counts != Counts { inside: count } {
    panic("a point of the mesh wasn't inside")
  }

  central = List.filled_by(count, i => vec3(F64(i) / 1e6, 0.0, 0.0))
  expect_missed(timed("near the center", mesh, central))

  // This cell's box holds the center, but the cell itself is farther from it than the shell is.
  lid = [vec3(4.0, 4.0, -4.0), vec3(4.0, -4.0, 4.0), vec3(-4.0, 4.0, 4.0)]
  first = points.size
  covered = Mesh(points + lid, cells + [:quad([first, first + 1, first + 2, first + 2])])
  expect_missed(timed("near the center, in a distant cell's box", covered, central))
}

// Maps the unit square to the part of a sphere that the shell follows.
fn on_shell(u: F64, v: F64) -> Point {
  (a, b) = (3.0 * u, 2.0 * v - 1.0)
  vec3(a.cos() * b.cos(), a.sin() * b.cos(), b.sin())
}

fn expect_missed(transfer: Transfer) {
  if transfer.counts.missed != count { panic("a distant position wasn't missed") }
}

// Finding a candidate for each position near the center would take minutes.
fn timed(name: Str, mesh: Mesh, positions: [Point]) -> Transfer {
  start = Clock.monotonic()
  transfer = Transfer(mesh, positions, reach)
  taken = Clock.monotonic() - start
  Console.print("{name}: {(taken.float_seconds() * 1e6 / F64(count)).to_fixed(2)} us each")
  if taken > 1s { panic("a transfer took over a second") }
  transfer
}
