# cellfind
cellfind is a Stet package for probing the results of a simulation. A solver leaves values, such as pressures, at the points of a mesh. To read one anywhere else, you need to know which cell holds that position, and how much each of the cell's corners counts there. This package works that out, even when the cells have twisted sides. A mesh may mix quadrilaterals, wedges and bricks.

It can also [transfer](#transfers) whole fields to many positions, such as another mesh's nodes, or list the [rows](#rows) of the sparse matrix that does so.

It's [proved](#whats-proved) that the weights you get sum to one, apart from rounding. For all but extreme sizes and tolerances, it's also proved that a position in a cell is never called outside. It's [only tested](#only-tested) that the search reaches an answer, and you're told when it doesn't. Read the [limits](#limits) before you rely on it.

## Probing a result
Add the package to your project with `stet add DIR local/cellfind`, where DIR is this folder. This program reads the pressure at one position in a mesh of one cell. Save it as src/main.stet, and run it with `stet run src/main.stet`.

```stet
import vectors { vec3 }
import local/cellfind { Mesh }

fn main() {
  points = [vec3(0.0, 0.0, 0.0), vec3(4.0, 0.0, 0.0), vec3(2.0, 2.0, 0.0), vec3(0.0, 2.0, 0.0)]
  pressures = [10.0, 20.0, 40.0, 30.0]
  mesh = Mesh(points, [:quad([0, 1, 2, 3])])

  match mesh.locate(vec3(0.75, 1.0, 0.0)) {
    :inside(found) => Console.print("cell {found.cell}, pressure {mesh.blend(found, pressures)}")
    :outside(_) => Console.print("outside the mesh")
    :not_converged(candidate) => Console.print("cell {candidate.cell} didn't converge")
  }
}
```
That prints:
```text
cell 0, pressure 22.5
```
For a larger example, run `stet run demo/main.stet` in this folder. It probes a mesh with all three kinds of cell.

## Terms
- A **position** is a place that you ask about. A mesh's **points** are the places where its cells have their corners.
- The **tolerance** is how far from a cell a position may be and still count as in it. It's a distance in the mesh's units, and by default it's only large enough to cover rounding.
- A cell **accepts** a position when the search finds a place in the cell that's within the tolerance of it. It **rules out** a position that's shown to be too far away. If the search stops with neither, the cell has **failed to converge**.
- When no cell accepts a position, its **candidate** is the nearest place in a cell that the search found.
- **Local coordinates** say where a place is within its cell, and each runs from 0 to 1. The place's **weights** say how much each of the cell's corners counts there. To **blend** is to add up the corners' values, each times its weight.

## Making a mesh
`Mesh(points, cells, options)` checks and indexes a mesh, and you can leave out `options`. It fails with a `MeshError` if a cell names a point that doesn't exist, or if a corner or an option is [out of range](#ranges).

### Cells
Points and cells are numbered from 0. A cell lists its corners in this order, going around either way. Repeat a corner to make a triangle, a pyramid or a tetrahedron.

| Cell | Local coordinates of its corners |
|-|-|
| `:quad` | (0,0,0) (1,0,0) (1,1,0) (0,1,0) |
| `:wedge` | (0,0,0) (1,0,0) (0,1,0), and then the same at z = 1 |
| `:brick` | (0,0,0) (1,0,0) (1,1,0) (0,1,0), and then the same at z = 1 |

A quadrilateral is a surface in space, and needn't be flat. For a 2D mesh, use z = 0.

### Options
Pass them as in `cellfind.Options { tolerance: 1e-6 }`.
- A `tolerance` that you give is kept as given. The default is the greatest of these:
  - 1e-12 of the largest coordinate of any corner
  - 1e-11 of the greatest width of any one cell, which is the most that two of its corners differ in x, in y or in z
  - 1e-150.
- `max_iterations` is how many iterations of Newton's method a cell gets to accept or rule out a position. The default is 2,000, and most cells take under five. A cell gets about as many again to find its candidate.

## Locating a position
| Call | What it does |
|-|-|
| `mesh.locate(position, hint)` | Returns an outcome, or fails with a `BadPosition` if the position is [out of range](#ranges). You can leave out `hint`, which is a cell to try first. |
| `mesh.locate_all(positions, hint)` | Does that for each position, with the last cell found as the next hint. |
| `mesh.blend(location, values)` | Returns the plain weighted sum of the values at the cell's corners. It panics unless there's one value for each of the mesh's points, and the location fits the mesh. |

| Outcome | Meaning |
|-|-|
| `:inside(location)` | This is the lowest-numbered cell that accepts the position. |
| `:outside(candidate)` | Every cell ruled the position out. The candidate is a location, or none if the mesh has no cells. |
| `:not_converged(candidate)` | No cell accepted the position, but some couldn't rule it out. `candidate` is the nearest location found in those, and is farther off than the tolerance. |

A `Location` has the `cell`, the `local` coordinates, the `weights`, and the `distance` from the position to the point that they describe. The weights are in the order of `mesh.cells[cell].corners()`, and never extrapolate beyond the cell.

A position that's exactly a corner of the cell that it's inside is located at that corner, with a weight of 1 there and 0 at the others. If several corners are there, it's the first in the cell's order.

## Transfers
A transfer places a list of positions once, and then moves any number of fields onto them. You give it a distance, called the **reach**. A position that's outside by no more than that is **snapped**, so that it takes its values from a nearby place in the mesh. Unlike a larger tolerance, the reach never changes the cell of a position that's inside.

```stet
import vectors { vec3 }
import local/cellfind { Field, Mesh, Transfer }

fn main() {
  points = [vec3(0.0, 0.0, 0.0), vec3(2.0, 0.0, 0.0), vec3(2.0, 2.0, 0.0), vec3(0.0, 2.0, 0.0)]
  mesh = Mesh(points, [:quad([0, 1, 2, 3])])

  nodes = [vec3(1.0, 1.0, 0.0), vec3(2.25, 1.0, 0.0), vec3(9.0, 1.0, 0.0)]
  reach = 0.5
  transfer = Transfer(mesh, nodes, reach)
  counts = transfer.counts
  Console.print("{counts.snapped} snapped by up to {transfer.greatest_snap}, {counts.missed} missed")

  // Each point's two components are side by side.
  velocities = [0.0, 1.0, 8.0, 1.0, 8.0, 3.0, 0.0, 3.0]
  fill = F64.nan()
  Console.print("{transfer.apply(Field { site: :points, components: 2, values: velocities }, fill)}")
  Console.print("{transfer.apply(Field { site: :cells, values: [7.0] }, fill)}")
}
```
That prints:
```text
1 snapped by up to 0.25, 1 missed
[4, 2, 8, 2, NaN, NaN]
[7, 7, NaN]
```

| Call or field | What it gives |
|-|-|
| `Transfer(mesh, positions, reach)` | Places each position, or fails with a `BadReach` or a `BadPosition`. It doesn't keep the mesh. |
| `transfer.outcomes` | A `Placement` for each position, in the order given. |
| `transfer.counts` | How many are `inside`, `snapped`, `missed` and `not_converged`. |
| `transfer.greatest_snap` | The greatest distance that a position was snapped, or 0 if none was. |
| `transfer.apply(field, fill)` | The first position's components, then the second's, and so on. It fails with a `FieldError` if the field has no components, or the wrong number of values. |
| `transfer.rows()` | A [`Row`](#rows) of points and weights for each position, in the order given. |

| Placement | Meaning |
|-|-|
| `:inside(location)` | `locate` says so, with this location. |
| `:snapped(location)` | The position is outside, and this point of the mesh is within the reach. It's `locate`'s candidate, whenever that's so near. |
| `:missed` | The position is outside, and every cell is over 0.9 of the reach away. With a reach of 0, every outside position is missed. |
| `:not_converged(candidate)` | Either `locate` says so, or the position is outside and could be neither snapped nor shown to be missed. This is `locate`'s candidate. |

A `Field`'s `site` is `:points` or `:cells`, and its `values` have all the components of each point or cell in turn. `components` is 1 if you leave it out.
- A missed or unconverged position gets `fill` in every component.
- From a field on the cells, any other position gets its cell's values unchanged.
- From a field at the points, it gets each component blended by its weights. Unlike `blend`, that never rounds beyond the least and greatest values at the cell's corners.
- A component is NaN just if it's NaN or infinite at a point in the position's [row](#rows). If only the cell's other corners are, it's blended by the row, within the range of the row's values. `blend` has no such rule, and gives NaN if any corner is.

## Rows
A transfer's rows are its weights as a sparse matrix, which you can store and apply yourself. There's one for each position, and it lists a `RowEntry { point, weight }` for each point that the position needs, by rising point number.

```stet
import vectors { vec3 }
import local/cellfind { Mesh, Transfer }

fn main() {
  points = [vec3(0.0, 0.0, 0.0), vec3(2.0, 0.0, 0.0), vec3(2.0, 2.0, 0.0)]
  triangle = Mesh(points, [:quad([0, 1, 2, 2])])

  nodes = [vec3(1.5, 1.0, 0.0), vec3(2.0, 1e-13, 0.0), vec3(9.0, 1.0, 0.0)]
  for node, row in Transfer(triangle, nodes, 0.0).rows() {
    entries = row.map(entry => "{entry.point}: {entry.weight}").join(", ")
    Console.print("node {node} has [{entries}]")
  }
}
```
That prints:
```text
node 0 has [0: 0.25, 1: 0.25, 2: 0.5]
node 1 has [1: 1]
node 2 has []
```
- A missed or unconverged position has an empty row. Any other row's weights come from its location, and sum to one.
- A point that's several corners of the cell is listed once, with their weights added up. A weight of zero is never listed, and one of a millionth or more always is.
- A weight under a millionth is **clutter**. It's left out, lightest first, and the rest are scaled up to sum to one, so long as the row still blends its points to within the tolerance of the position. A snapped position's row has to stay within the tolerance of the point that it was snapped to, and within the reach of the position.

So rounding's specks go, and a weight that says where a position really is stays. A larger `tolerance` lets more go. `outcomes` keeps every weight, and so does `apply` where every corner is finite. So applying a row yourself can differ from `apply` by what was left out. It also lacks `apply`'s fill, and its care for rounding and infinities.

## Limits
### Ranges
- A corner or a position is refused if a coordinate is NaN or beyond ±1e50, which keeps the search's arithmetic from overflowing.
- A tolerance has to be from 1e-150 to 1e50, a reach from 0 to 1e50, and `max_iterations` at least 1.
- The [proved rules](#whats-proved) that are marked † cover coordinates up to 1e24, and a tolerance from 1e-24 to 1e24. They say little if the tolerance or the reach is under about 1e-14 of a cell's size, where rounding blurs the cell itself.

### When to give a tolerance
- **Far from the origin, the default tolerance can swallow a thin layer,** so you have to give a smaller one. At x = 5,000,000 the default is about 5e-6. If the layers there are 2e-6 thick, a point at the top of one goes to the layer below, and gets another point's value. A tolerance of 1e-8 puts that right.
- **Raise the tolerance if your data was saved in single precision.** Such positions are farther from the mesh's points than the default allows, so otherwise they keep clutter in their rows.

### Cells that can give poor answers
- **Avoid dented cells.** A cell with a corner that points inward folds out over its neighbor. It can take positions from that neighbor, and it gives poor values near the dent, though the corner itself gets its own. Nothing warns you of such a cell.
- A cell that's folded almost flat can give a poor candidate without warning, though no worse than its nearest corner.
- With a `max_iterations` of 64 or fewer, a cell skips the [search of its faces](#how-it-works), so its candidate can be poorer.

### Positions that may not converge
- **An unconverged position is never snapped, however near it is.** It gets the fill and an empty row.
- A position may not converge in or beside a cell that's folded or sheared almost flat. In these cells, some positions that are inside need more than the default iterations:
  - up to a few in a million, in a cell that's folded by joining corners
  - up to a few in ten thousand, in a needle that's a billion times as long as it's wide
  - up to a few in a hundred, in a pyramid that's flattened onto a twisted base.
- Up to 5 in 100,000 positions close to a thin tetrahedron don't converge. With its corners repeated in unusual orders, that's up to about 1 in 1,000.
- If the tolerance is finer than the default, positions in a thin band just beyond it may be `:not_converged`. Beside a twisted cell, that band appears at tolerances under about 2e-12 of the cell's width, and is up to about 2e-13 of that width thick. Under about 1e-15 of a cell's coordinates, its own points may not converge either.
- You aren't told that a cell failed to converge if a higher-numbered one accepts the position.

### Slow positions
- **A distant position can take far longer than a near one,** since every cell is searched whose box is nearer than the candidate. Straight out from a tilted sheet of 250,000 quadrilaterals, a query takes 3 ms at one sheet's width, and 300 ms at a hundred. Near the center of a curved shell of 40,000 quadrilaterals, whose radius is 1, `locate` takes 20 to 30 ms.
- **A transfer whose reach comes close to many cells is as slow as `locate`.** At that shell's center, a reach of 0.9 takes tens of milliseconds a position.

## Speed
These times are on one core, and test/large_mesh.stet and test/shell.stet measure them. A million cells are indexed in half a second. A query in a twisted block then takes 3 to 9 µs, or about 60 µs outside it. In a curved boundary layer, whose cells are 100,000 times as wide as they're thick, it takes 100 to 200 µs, or about 500 µs outside it. A good hint saves a tenth at most, since the lower-numbered cells still have to be tried.

In a transfer, an inside position costs about what `locate` does, and a snapped one somewhat more. No candidate is searched for if every cell is shown to be well beyond the reach. These times are for each position, with a reach of 0.001.

| Mesh | Inside | Snapped | Missed, far off |
|-|-|-|-|
| A shell of 40,000 quadrilaterals | 1 to 1.5 µs | 5.5 µs | 0.2 µs near its center |
| A twisted block of a million cells | 3 to 7 µs | 50 to 65 µs from far off, with a reach of 1e50 | 0.2 µs |

Applying a field of three components takes 0.05 to 0.35 µs for each of 200,000 positions in that block. `rows` searches nothing, and takes 0.1 to 0.2 µs for each.

## What's proved
The proofs show that you can trust `:inside` and `:outside`, but they'd allow `:not_converged` even for a position that's in a cell. That the search converges is [only tested](#only-tested). So is how close a candidate or a snapped point comes to being the mesh's nearest.

The proofs take floating-point rounding into account. A rule marked † is proved for a [narrower range of sizes](#ranges) than the package takes.

### A position's outcome
- A position is never `:outside` if a cell comes within 0.9 of the tolerance, however warped the cell is and however few the iterations. †
- An `:inside` position goes to the lowest-numbered cell that accepts it. A lower-numbered cell that comes within 0.9 of the tolerance is passed over only if it failed to converge, and you aren't told when that happens. †
- A hint never changes what `locate` returns.
- A position is `:not_converged` just when no cell accepts it, and one couldn't rule it out. Its candidate is beyond the tolerance. It's the nearest that those cells found, give or take the tolerance, and a tie goes to the lowest-numbered.
- An `:outside` position has a candidate, unless the mesh has no cells.

### Weights
- A location's local coordinates are within its cell. Its weights are never negative, and sum to one within 1e-14.
- Its `distance` is how far the position is from the cell's corners blended by those weights.
- A position that's exactly a corner of the cell that it's inside has the first such corner's local coordinates, a weight of 1 there and 0 at the others, and a distance of 0.
- `blend` returns the sum of each weight times the value at its corner. That's the usual interpolation between the corners, to within 2e-14 of the largest of their values, if that's from 1e-24 to 1e24 in size.

### A transfer's outcomes and values
- A position is inside just when `locate` says so, and has the same location, whatever the reach. If `locate` doesn't converge, nor does the transfer, and it has the same candidate.
- A snapped position is outside, and its location is a point of the mesh within the reach. That's `locate`'s candidate, if the candidate is so near. No snap is greater than `greatest_snap`.
- A position is never `:missed` if a cell comes within 0.9 of the reach, for a reach from 1e-24 to 1e23. † With a reach of 0, every outside position is missed.
- An outside position is only left unconverged if its candidate is beyond the reach, and the reach is beyond the tolerance.
- `apply` gives each position the fill, its cell's values or a blend, as [above](#transfers). A blend is the weighted sum, kept within the range of the corners' values. If one of those is NaN or infinite, it's the same over the points of the position's row.
- A position that's exactly a corner of the cell that it's inside gets exactly that corner's value, if it's finite. If several corners are there, it's the first one's.
- A blended component is NaN just if it's NaN or infinite at a point in the position's row.

### A transfer's rows
- Each position has a row, which is empty just if the position is missed or unconverged.
- A row names only corners of its position's cell, in rising order, and none twice. It has every point whose weight is a millionth or more.
- A row's weights are over zero, and sum to one within 2e-13. They're the location's weights added up by point, and then scaled alike, which changes them by about 0.001% at most.

### Errors and limits
- `Mesh`, `locate`, `locate_all` and `Transfer` fail just for a missing point, or for a corner, an option, a position or a reach that's out of range. `apply` fails just for a field with no components or the wrong number of values.
- Those calls and `rows` always end, though nothing is proved of how long they take. None panics while memory lasts, except that `Mesh` could run out of stack. `blend` panics only on arguments that don't fit the mesh.
- A mesh keeps the points, cells and options that it's given, and its default tolerance is the one [above](#options).
- The search of a cell never has more than 2,000 pieces waiting between steps, however large `max_iterations` is.

### Checked on every call
These hold because the code measures its answer before it gives it.
- An inside position's weights blend its cell's corners to within the tolerance of the position. A snapped one's blend them to within the reach.
- A row only loses its clutter if it then still blends its points to within the tolerance and any reach, as [above](#rows).

### Only tested
The tests use warped, folded, collapsed and very thin cells.
- **The search converges,** so that a cell accepts its own points and rules out the others. With the default options, every position beside an ordinary twisted cell is decided, even at the edge of the tolerance, and at any reach. The limits list the [positions that may not converge](#positions-that-may-not-converge).
- **An outside position's candidate is close to the nearest.** With the default options, it's under 0.1% farther off than the mesh's nearest point, apart from rounding and from the [cells that can give poor answers](#cells-that-can-give-poor-answers).
  - The 0.1% holds for a thin tetrahedron, whether it's written as a wedge or a brick. It held at each of 40 million positions around those from a thousand to a billion times as long as they're thick.
  - On square and mildly warped cells, the candidate is the nearest point itself, in the lowest-numbered of equally near cells. That held at each of over a million positions, up to 10,000 cells away, with corners moved by up to a quarter of a cell. Of two points in one cell whose distances differ only by rounding, it may be either.
- A position is snapped whenever `locate` says that it's outside, with a candidate within a reach that isn't 0. The proofs would allow `:missed` from 0.9 of the reach on.
- A transfer's counts are right, and `greatest_snap` is the distance of one of its snaps, or 0 if there's none.
- Clutter does leave a row. With the default options, each of a warped mesh's own points has a row with one entry.
- A row sums to one within 1e-14. One that leaves nothing out has exactly the location's weights added up by point, and blends to the same point apart from rounding.
- A point of a cell is never outside, even at sizes that † leaves out, or with a tolerance finer than rounding.
- The mesh's units don't change a position's cell or weights, for meshes from 1e-137 to 1e49 across.
- `Mesh` doesn't run out of stack on a million cells.

## How it works
A tree of bounding boxes picks the few cells that could hold a position, and Newton's method inverts each one's mapping, with its steps kept within the cell. Stopping short of a position doesn't show that it's outside. So a cell only rules it out once a plane separates it from each of the cell's pieces, and the cell is halved until that happens or a piece reaches the position. A cell that runs out of iterations first, or has 2,000 pieces waiting, still accepts the position if its candidate is within the tolerance. Otherwise it has failed to converge.

A cell's candidate is found by halving too, until planes show that no piece is 0.1% nearer, or the iterations run out. If the cell might still have a nearer point, each of its faces is then searched without Newton's method. A face is swept out by a straight line, so that comes down to finding the nearest of those lines.

## Working on the package
To check a change, run `stet prove --thorough`, and then `stet test --thorough --scripts`. NOTES.md has the rules that must always hold.

| Where | What's there |
|-|-|
| cellfind.stet | `Mesh` and its calls. The other source files beside it are parts of this module. |
| transfer.stet, field.stet, rows.stet | `Transfer` and its calls, the fields that it takes, and the rows that it gives. |
| search.stet, candidate.stet, snap.stet | How a mesh chooses a position's cell, its candidate, and whether to snap it. |
| tolerance.stet, source.stet | The default tolerance, and what a transfer keeps of each position. |
| src/ | The geometry of one cell, and the tree of boxes. The longer lemmas are in src/proofs/. |
| test/ | Scripts that check large meshes and this page's examples. |

A file's tests are in the .tests file of the same name. The helpers that they share are in cellfind.tests, src/samples.tests and test/grid.stet.
