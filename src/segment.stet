// The point of a straight segment that's nearest to the query point.

import ./shape { Point }

// `way` runs from the segment's start to its end, and `gap` from its start to the query point.
// Returns how far along it the nearest point is, from 0 to 1, and the gap that's left from there.
pub fn nearest(way: Point, gap: Point) -> (F64, Point) {
  (progress, length) = (gap.dot(way), way.length_squared())
  if progress <= 0.0 { return (0.0, gap) }
  if progress >= length { return (1.0, gap - way) }

  // Callers need the gap's direction, and subtracting would lose a tiny one's to rounding.
  (progress / length, way.cross(gap).cross(way) / length)
}
