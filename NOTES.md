# Notes

## Rules that must always hold
1. The weights that I get, in a location or in its row, are never negative, and sum to one.
2. When my point is found, blending the cell's corners by those weights gives it back, within the tolerance.
3. My point goes to the lowest-numbered cell that accepts it.
4. A hint never changes my answer.
5. I'm never told that a point is outside when it's in a cell, or when the search failed to converge.
6. When I'm told that the search didn't converge, its candidate is farther off than the tolerance.
7. With the default options, a position beside an ordinary twisted cell is inside or outside, however near it is to the edge of the tolerance.
8. A transfer's reach never changes the answer for a position that's inside, and nothing is snapped from beyond the reach.
9. I'm never told that a position is missed when a cell comes within 0.9 of the reach, however warped the cell is and however few the iterations.
10. A transferred value never leaves the range of the finite corner values that it was blended from.
11. A row names only corners of its position's cell, and none twice. It has every point whose weight is a millionth or more.
12. A NaN or an infinity at a point that isn't in my position's row never makes its transferred value NaN.
13. When my position is exactly a corner of the cell that it's inside, a transfer gives me that corner's value exactly, if it's finite.

## Other rules
- A position between 0.9 and 1 tolerance from a curved, thin or collapsed cell may be either accepted or outside, since deciding at exactly the tolerance could take any amount of work. So an `:outside` candidate may be at 0.9 to 1 tolerance.
- If `locate`'s candidate is beyond the reach, an outside position may still be snapped to another point that's within it. Between 0.9 and 1 reach from the mesh, such a position may be either snapped or missed.
- Of equally near candidates, the lowest-numbered is returned. Distances count as equal if they differ only by rounding, and by no more than the tolerance. From so far off that rounding hides the tolerance, any of them may be.
- A point that no cell uses isn't checked, and doesn't affect the default tolerance. A field at the points still has values for it.
- One bad position fails the whole of `locate_all` or of a transfer, with a `BadPosition` that holds it. A bad reach is reported first.
- A coordinate of -0 is exactly at 0, and a value of -0 at a point may be transferred as 0.
- What stays in a row goes by each point's whole weight, after a repeated corner's weights are added up. Equal weights leave or stay together, and a weight stays if a lighter one has to, even if the row could do without it.
