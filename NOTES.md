# Notes

## Open questions
- **Is the tolerance a distance, or a margin on local coordinates?** It's taken to be a distance in the mesh's units, since SPEC.md ties it to reproducing the position.
- **What if one cell fails to converge, and a higher-numbered one accepts the point?** The point goes to the one that accepts it, since its weights are good. Failure to converge is reported when no cell accepts the point.
- **Do quadrilaterals lie in a plane?** They needn't. A quadrilateral is a surface in space, which accepts the points within the tolerance of it. A flat mesh uses z = 0.

## Rules that must always hold
1. The weights that I get are never negative, and sum to one.
2. When my point is found, blending the cell's corners by those weights gives it back, within the tolerance.
3. My point goes to the lowest-numbered cell that accepts it.
4. A hint never changes my answer.
5. I'm never told that a point is outside when it's in a cell, or when the search failed to converge.
