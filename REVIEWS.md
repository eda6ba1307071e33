# Reviews

## 2027-01-08: no bug found
I tried these through callers that aren't committed:
- About 1.2 million positions with known answers, in 800 random meshes of quadrilaterals, triangles, bricks, wedges, pyramids and tetrahedra. The meshes were thin, rotated, far from the origin and shuffled, and many positions were on or just beside a shared face, edge or corner. None was lost or given to the wrong cell. Transfers' counts were right, and rows summed to one and gave their positions back.
- Positions at known distances from 8,000 thin sheets, needles and blades. Their candidates were within 0.1%, apart from rounding. One cell was flagged as unconverged or lost, but a restart wiped its input before I could check it. In 200,000 more positions beside 8,000 more such cells, none was either.
- 80,000 points in dented, folded and needle-like bricks, which were all inside, and as many within a few tolerances of those, which were all decided.
- Transfers between pipe bends of up to 432,000 cells, with reaches from 0 to 10. Every position was decided, in 2 to 530 µs.
- README.md's three examples, from another project.

### Gaps for the owner to decide
README.md or NOTES.md allows each of these, but they could hurt a user.
1. **A transfer with a large reach can take minutes.** Take test/shell.stet's 40,000 quadrilaterals, and its positions near the center. Each takes 0.2 µs with a reach of 0.001, and 1.3 ms with 0.88. With 0.9 or 0.95 each takes 25 ms and is still missed, which comes to four minutes for 10,000. Snapping them with a reach of 2 takes as long. README.md gives such times only for `locate`.
2. **Clutter stays in the rows of single-precision positions.** I transferred a pipe bend onto its own 11,253 points, rounded to single precision, with a reach of 1e-5. The rows had 42,421 weights, and 28,216 of those were under a millionth. With a tolerance of 1e-6 they had 12,779, and without the rounding 11,253. This is the open question in NOTES.md.
3. **An unconverged position isn't snapped, however near it is.** Take the points (0,0,0) (1,0,0.2) (1,1,0) (0,1,0.2) (0.3,0.6,0.108), and the flattened pyramid 0 1 2 3 4 4 4 4. Its own point (0.29999999944091327, 0.6000001290683418, 0.10800001043728465) is `:not_converged`, with a candidate 2.7e-11 away. Even with a reach of 0.1, it gets the fill and an empty row. With 20,000 iterations it's inside.
4. **A NaN spreads from a corner that has no weight.** Give the square (0,0,0) (2,0,0) (2,2,0) (0,2,0) the values 1, 2, NaN and 4, and transfer them to (0,0,0). `apply` gives NaN, while the row {0: 1} gives 1. So a field that an earlier transfer filled with NaN loses good values too.

## 2027-01-08, second review: three small bugs
Each is an answer that README.md rules out under "Only tested". None breaks a proved rule, and I saw no panic. I tried these through a caller in another project:
- Two million positions in and beside 17 ways of joining a cell's corners, including tetrahedra and pyramids written as wedges, and bricks with no thickness. Then some eight million more around thin tetrahedra and wedges.
- Candidates from 0.1 to 100 cells away, against a separate search for the nearest point, and two million positions in and around shuffled meshes, to check ties.
- Rows for the own points of disks, polar grids, ocean and boundary layers, meshes in map coordinates, and dented cells.
- Tolerances from 1e-9 to five times the cell, units from 3e-137 to 2e49, extreme hints and values, and the errors' texts. All were right.
- Times on extruded, tilted and graded meshes, and for no-data positions such as -9999. A transfer of one position, with its row and value, takes microseconds even on a million cells.

### Bugs
Options are the defaults.
1. **Beside a thin tetrahedron that's written as a wedge, the candidate can be hundreds of times too far off, without warning.**
   - Input: the points (0,0,0) (1,0,0) (0,1,0) (0,0,1e-7), the wedge 0 1 2 3 3 3, and the position (-1e-10, 8e-5, 1e-8).
   - Right: a distance of 1e-10, to (0, 8e-5, 1e-8) on the face x = 0. README.md promises under 0.1% more, except in a cell that's "folded almost flat", and this one is convex. Written as the brick 0 1 2 2 3 3 3 3, it gets that answer.
   - Seen: `:outside` at 1.2e-8, which is 120 times as far. Point 3 weighs 0.17 and not 0.1. Likewise, (1e-9, 8e-5, -1e-9) is just under the base, but a reach of 1e-8 snaps it 5.9e-9 and not 1e-9, with a weight of 0.03 at the apex.
   - This took a tetrahedron a million times as wide as it's thick, or more. At ten million, it hit up to 2 in 10,000 nearby positions, and the worst was 644 times too far.
2. **A few cells away from a mildly warped cell, the candidate isn't the nearest point, or in the lowest-numbered cell.** README.md says that it's "that very point, in the lowest-numbered of equally near cells". The distance is within 0.1%, but the weights or the cell are quite different, and so are a snapped position's values.
   - Input: the quadrilateral (0,0,0) (1,0,0) (1,1,0.05) (0,1,0), and the position (0.2, -0.2, 20).
   - Right: (0.2, 0, 0) at 20.0010, with the weights 0.8, 0.2, 0 and 0.
   - Seen: the local coordinates (0.484, 0.475) at 20.0019, with every weight near 0.25. A reach of 30 snaps it there.
   - Input: the points (0,0,0) (1,0,0) (1,1,0) (0,1,-0.2) (2,0,0) (2,1,0), the quadrilaterals 0 1 2 3 and 1 4 5 2, and the position (0.4, 0.6, 5).
   - Right: cell 0, which is as near as cell 1, at 5.035871.
   - Seen: cell 1, at (1, 0.6, 0), which is on the edge that it shares with cell 0.
   - Above blocks of unit bricks with corners moved by 0.01 to 0.15, the point was wrong for 17 of 14,400 positions at 3 to 100 cells' height. It was never wrong within a cell's height, or above square cells.
3. **A mesh's own point has a row of three entries, at a corner with a straight angle.** Such a corner is common where a coarse cell meets two finer ones.
   - Input: the quadrilateral (0,0,0) (1,0,0) (2,0,0) (1,1,0), and a transfer to its point (1,0,0).
   - Right: {1: 1}, since README.md says that "each of a warped mesh's own points has a row with one entry". The cell isn't folded.
   - Seen: {0: 3.8e-6, 1: 0.9999924, 2: 3.8e-6}. That's within the tolerance, so the harm is a longer row and an error of a few millionths.

### Gaps for the owner to decide
SPEC.md or README.md allows each of these, but they could hurt a user.
1. **A dented cell takes positions from its neighbor, and changes the value at its own corner.** Take the points (0,0,0) (4,0,0) (1,1,0) (0,4,0) (4,4,0), and the quadrilaterals 0 1 2 3 and 2 1 4 3. Cell 0's mapping folds out over its dent, so (1.3, 1.3, 0) is `:inside` it, though it's within cell 1's outline and not cell 0's. Point 2's own row is {0: 4/9, 1: 2/9, 2: 1/9, 3: 2/9}, so a peak of 1 there transfers as 0.11. Nothing warns of such a cell. In a block of unit bricks with corners moved by up to 0.3, 19 of 17,576 own points didn't get a row of one entry, and at 0.25 all did.
2. **Far from the origin, the default tolerance can swallow a thin layer.** Stack two quadrilaterals that are 1 wide and 2e-6 thick, at x = 5,000,000. The tolerance is 5e-6, so the top points are `:inside` the lower cell, and get the middle points' values. At x = 0 they get their own.
3. **A thin tetrahedron may not converge where a brick would.** With the points (0,0,0) (1,0,0) (0,1,0) (1e-6,1e-6,1e-6) and the wedge 0 1 2 3 3 3, (9.87e-7, 1.02e-6, 1e-6) is `:not_converged`, even with a reach of 0.1. With the brick 0 1 2 2 3 3 3 3 it's outside, by 900 tolerances.
