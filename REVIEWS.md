# Reviews

## 2027-01-08: no bug found
I tried these through callers that aren't committed:
- About 1.2 million positions with known answers, in 800 random meshes of quadrilaterals, triangles, bricks, wedges, pyramids and tetrahedra. The meshes were thin, rotated, far from the origin and shuffled, and many positions were on or just beside a shared face, edge or corner. None was lost or given to the wrong cell. Transfers' counts were right, and rows summed to one and gave their positions back.
- Positions at known distances from 8,000 thin sheets, needles and blades. Their candidates were within 0.1%, apart from rounding. One cell was flagged as unconverged or lost, but a restart wiped its input before I could check it. In 200,000 more positions beside 8,000 more such cells, none was either.
- 80,000 points in dented, folded and needle-like bricks, which were all inside, and as many within a few tolerances of those, which were all decided.
- Transfers between pipe bends of up to 432,000 cells, with reaches from 0 to 10. Every position was decided, in 2 to 530 µs.
- README.md's three examples, from another project.

### Gaps for the owner to decide
README.md or NOTES.md allows each of these, but they could hurt a user.
1. **A transfer with a large reach can take minutes.** Take test/shell.stet's 40,000 quadrilaterals, and its positions near the center. Each takes 0.2 µs with a reach of 0.001, and 1.3 ms with 0.88. With 0.9 or 0.95 each takes 25 ms and is still missed, which comes to four minutes for 10,000. Snapping them with a reach of 2 takes as long. README.md gives such times only for `locate`.
2. **Clutter stays in the rows of single-precision positions.** I transferred a pipe bend onto its own 11,253 points, rounded to single precision, with a reach of 1e-5. The rows had 42,421 weights, and 28,216 of those were under a millionth. With a tolerance of 1e-6 they had 12,779, and without the rounding 11,253. This is the open question in NOTES.md.
3. **An unconverged position isn't snapped, however near it is.** Take the points (0,0,0) (1,0,0.2) (1,1,0) (0,1,0.2) (0.3,0.6,0.108), and the flattened pyramid 0 1 2 3 4 4 4 4. Its own point (0.29999999944091327, 0.6000001290683418, 0.10800001043728465) is `:not_converged`, with a candidate 2.7e-11 away. Even with a reach of 0.1, it gets the fill and an empty row. With 20,000 iterations it's inside.
4. **A NaN spreads from a corner that has no weight.** Give the square (0,0,0) (2,0,0) (2,2,0) (0,2,0) the values 1, 2, NaN and 4, and transfer them to (0,0,0). `apply` gives NaN, while the row {0: 1} gives 1. So a field that an earlier transfer filled with NaN loses good values too.
