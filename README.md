# cellfind
A Stet package that finds which cell of a mesh holds a point, even when the cells have twisted sides. It returns the cell, the point's local coordinates in it, and the weights that blend values at its corners. A mesh may mix quadrilaterals, wedges and bricks.

Add it to your project with `stet add DIR local/cellfind`, where DIR is this folder.

```stet
import vectors { vec3 }
import local/cellfind { Mesh }

fn main() {
  points = [vec3(0.0, 0.0, 0.0), vec3(4.0, 0.0, 0.0), vec3(2.0, 2.0, 0.0), vec3(0.0, 2.0, 0.0)]
  pressures = [10.0, 20.0, 40.0, 30.0]
  mesh = Mesh(points, [:quad([0, 1, 2, 3])])

  match mesh.locate(vec3(0.75, 1.0, 0.0)) {
    :inside(found) => Console.print("cell {found.cell}, pressure {mesh.blend(found, pressures)}")
    :outside(_) => Console.print("outside the mesh")
    :not_converged(candidate) => Console.print("cell {candidate.cell} didn't converge")
  }
}
```
That prints `cell 0, pressure 22.5`. `stet run demo/main.stet` probes a mesh with all three kinds of cell.

## Calls
| Call | What it does |
|-|-|
| `Mesh(points, cells, options)` | Checks and indexes a mesh, or fails with a `MeshError`. You can leave out `options`. |
| `mesh.locate(position, hint)` | Returns an outcome. You can leave out `hint`, which is a cell to try first. |
| `mesh.locate_all(positions, hint)` | Does that for each position, with the last cell found as the next hint. |
| `mesh.blend(location, values)` | Blends a field that has one value for each of the mesh's points. |

| Outcome | Meaning |
|-|-|
| `:inside(location)` | This is the lowest-numbered cell that accepts the position. |
| `:outside(nearest)` | Every cell was ruled out. `nearest` is the nearest location found, or none if the mesh has no cells. |
| `:not_converged(candidate)` | No cell accepted the position, but some couldn't rule it out. `candidate` is the nearest location found in those, and is farther off than the tolerance. |

A `Location` has the `cell`, the `local` coordinates, the `weights`, and the `distance` from the position to the point that they describe. The weights are in the order of `mesh.cells[cell].corners()`, and never extrapolate beyond the cell.

A corner or a position is refused if a coordinate is NaN or beyond ±1e50, which keeps the search's arithmetic from overflowing.

## Cells
Points and cells are numbered from 0. A cell lists its corners in this order, going around either way. Repeat a corner to make a triangle, a pyramid or a tetrahedron.

| Cell | Local coordinates of its corners |
|-|-|
| `:quad` | (0,0,0) (1,0,0) (1,1,0) (0,1,0) |
| `:wedge` | (0,0,0) (1,0,0) (0,1,0), and then the same at z = 1 |
| `:brick` | (0,0,0) (1,0,0) (1,1,0) (0,1,0), and then the same at z = 1 |

A quadrilateral is a surface in space, and needn't be flat. For a 2D mesh, use z = 0.

## Options
Pass them as in `cellfind.Options { tolerance: 1e-6 }`.
- `tolerance` is how far from a cell a position may be and still be accepted, in the mesh's units. Raise it if your data was saved in single precision. The default is the greatest of:
  - 1e-12 of the largest coordinate of any corner
  - 1e-11 of the greatest width of any one cell, which is the most that two of its corners differ in x, in y or in z
  - 1e-150.
- `max_iterations` is how many iterations of Newton's method a cell gets to accept or rule out a position. The default is 2,000, and most cells take under five. A cell gets about as many again to find its candidate.

A tolerance that you give is kept as given. If it's finer than the default, positions in a thin band just beyond it may be `:not_converged`. Beside a twisted cell, that band appears at tolerances under about 2e-12 of the cell's width, and is up to about 2e-13 of that width thick. Under about 1e-15 of a cell's coordinates, its own points may not converge either.

## How it works
A tree of bounding boxes narrows the candidates, and Newton's method inverts each one's mapping, with its steps kept within the cell. Stopping short of a point doesn't show that it's outside. So a cell is only ruled out once a plane separates the point from each of its pieces, and it's halved until that happens or a piece reaches the point. A cell that runs out of iterations first, or has 2,000 pieces waiting, still accepts the point if its candidate is within the tolerance. Otherwise it has failed to converge. That can happen beside a cell that's folded or sheared almost flat, or with a tolerance that's finer than the default.

A cell's candidate is found by halving too, until planes show that no piece is 0.1% nearer, or the iterations run out.

On one core, a million cells are indexed in half a second. A query in a twisted block then takes 3 to 9 µs, or about 60 µs outside it. In a curved boundary layer, whose cells are 100,000 times as wide as they're thick, it takes 100 to 200 µs, or about 500 µs outside it. A good hint saves a tenth at most, since the lower-numbered candidates still have to be tried. test/large_mesh.stet measures these.

A distant position can take much longer, since every cell is searched whose box is nearer than the candidate. Straight out from a tilted sheet of 250,000 quadrilaterals, a query takes 3 ms at one sheet's width, and 300 ms at a hundred.

## What's proved
These take floating-point rounding into account, and hold for as long as memory lasts.

**For every mesh and position:**
- `Mesh` fails only for a missing point, or a corner or an option that's out of range, and always for those. It keeps the points, cells and options that it's given, and its default tolerance is the one above.
- `locate` and `locate_all` always end, never panic, and fail only for a position that's out of range. `Mesh` ends too, and could only panic by running out of stack as it sorts the boxes. `blend` only panics on arguments that don't fit the mesh.
- A cell never has more than 2,000 pieces waiting between steps, however large `max_iterations` is.
- Every location's local coordinates are within its cell. Its weights are never negative, and sum to one within 1e-14. Its distance is that from the position to the cell's corners blended by those weights.
- The tree misses no cell whose bounding box has the position. If any of those cells accepts the position, it goes to the lowest-numbered one that does.
- A hint never changes what `locate` returns, even where cells overlap or the hint names no cell.
- The outcome is `:outside` only if all of those cells ruled the position out. It has a candidate unless the mesh has no cells.
- If none accepted the position and one failed to converge, it's `:not_converged`. No other unconverged cell found a point that's nearer than the candidate by more than the tolerance, and no lower-numbered one found a point as near.
- A `:not_converged` candidate is farther off than the tolerance. So is that of any unconverged cell that gave way to another.
- `blend` returns the sum of each weight times the value at its corner.

**For coordinates up to 1e24 and tolerances from 1e-24 to 1e24,** since the prover can't follow rounding much beyond those:
- A position is `:outside` only if every point of every cell is over 0.9 of the tolerance from it, however warped or folded the cells are, and however few the iterations.
- If it's `:inside`, every lower-numbered cell is either that far from it too, or failed to converge.
- The weights are the usual shape functions of the local coordinates. Blending a field by them interpolates it there, within 2e-14 of its largest value at the cell's corners, if that's from 1e-24 to 1e24.

A cell's points are those that src/interpolation.stet interpolates between its corners. That's done in floats too, so these say little of a tolerance that's under about 1e-14 of a cell's size. The lemmas are in src/proofs/.

**Checked on every call:** a cell accepts a position only after blending its corners by the weights, and finding the result within the tolerance.

**Only tested,** on warped, folded, collapsed and very thin cells:
- Newton's method converges, so that a cell accepts its own points and rules out the others. In cells that are folded by joining corners, up to a few points in a million need more than the default iterations. That can rise to a few in a hundred in a pyramid that's flattened onto a twisted base, and to a few in ten thousand in a needle that's a billion times as long as it's wide. The proofs would allow `:not_converged` for any position in a cell's box, so long as its candidate is beyond the tolerance.
- With the default options, a position beside an ordinary twisted cell is `:inside` or `:outside`, however near it is to the edge of the tolerance.
- A point of a cell is never outside at sizes beyond those above, or with a tolerance finer than rounding.
- An outside position's candidate is under 0.1% farther off than the mesh's nearest point, apart from rounding. A cell that's folded almost flat can run out of iterations first, and nothing reports that, though it does no worse than its nearest corner.
- On square and mildly warped cells, the candidate is the nearest point itself, in the lowest-numbered of equally near cells. A warped cell can miss a point that's under 0.1% nearer, and so lose a tie.
- The mesh's units don't change a position's cell or weights, for meshes from 1e-137 to 1e49 across.
- Sorting a million boxes doesn't run out of stack.
