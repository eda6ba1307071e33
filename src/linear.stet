// One step of Newton's method, kept within the cell. A plain step can leave a warped cell and
// settle on a second solution outside it, so this one stops at the nearest point of the boundary.

import vectors { vec3 }
import ./segment
import ./shape { Face, Point, Shape }

// A cell's mapping, taken to be linear around `local`. `gap` runs from there to the query point,
// and the others are the columns of the Jacobian.
pub data Linear { local: Point, gap: Point, along_r: Point, along_s: Point, along_t: Point }

// Where a step ends, and the gap that would be left there if the mapping were linear.
pub data Step { local: Point, gap: Point }

// Directions are taken to be parallel when the square of their angle's sine is under this, since
// rounding would decide a solution that used both.
const parallel_limit = 1e-28

// Returns the step to the point of the linear cell that's nearest to the query point.
pub fn Linear.step(self, shape: Shape) -> Step {
  claim never panics

  free = if shape is :quad { none } else { @solve() }
  if free is some(local) and shape.contains(local) { return Step { local, gap: Point.zero() } }

  // The nearest point is on a face that the free step crosses, or on any face of a flat cell.
  var best: Step? = none
  for face in shape.faces() {
    if free is some(local) and face.has_behind(local) { continue }
    best = nearer(best, @step_to_face(face))
  }

  if free is some(local) {
    proof shape.faces_enclose(local)
  }

  best else panic("local coordinates outside a cell are beyond one of its faces")
}

// Returns the local coordinates that close the gap, or none if the Jacobian is singular.
fn Linear.solve(self) -> Point? {
  normal = @along_s.cross(@along_t)
  volume = @along_r.dot(normal)
  lengths = @along_r.length_squared() * @along_s.length_squared() * @along_t.length_squared()
  if not volume * volume > parallel_limit * lengths { return none }

  turned = @along_r.cross(@gap)
  @local + vec3(@gap.dot(normal), @along_t.dot(turned), -@along_s.dot(turned)) / volume
}

fn Linear.step_to_face(self, face: Face) -> Step {
  gap = @gap_at(face.origin)
  (first, second) = (@image_of(face.first), @image_of(face.second))
  normal = first.cross(second)
  area = normal.length_squared()
  is_collapsed = not area > parallel_limit * first.length_squared() * second.length_squared()

  a = gap.cross(second).dot(normal) / area
  b = first.cross(gap).dot(normal) / area
  var best: Step? = none
  if is_collapsed or b < 0.0 { best = nearer(best, @step_to_edge(face.origin, face.first)) }
  if is_collapsed or a < 0.0 { best = nearer(best, @step_to_edge(face.origin, face.second)) }
  if face.is_triangle {
    if is_collapsed or a + b > 1.0 {
      best = nearer(best, @step_to_edge(face.origin + face.first, face.second - face.first))
    }
  } else {
    if is_collapsed or a > 1.0 {
      best = nearer(best, @step_to_edge(face.origin + face.first, face.second))
    }

    if is_collapsed or b > 1.0 {
      best = nearer(best, @step_to_edge(face.origin + face.second, face.first))
    }
  }

  // The gap's direction is later used to show that the point is outside. Subtracting would lose
  // the direction of a tiny gap to rounding, so it comes from cross products.
  best else Step {
    local: face.origin + face.first * a + face.second * b,
    gap: normal * (gap.dot(normal) / area),
  }
}

fn Linear.step_to_edge(self, start: Point, direction: Point) -> Step {
  (share, gap) = segment.nearest(@image_of(direction), @gap_at(start))
  Step { local: start + direction * share, gap }
}

// Returns the move in space for a move in local coordinates.
fn Linear.image_of(self, move: Point) -> Point {
  @along_r * move.x + @along_s * move.y + @along_t * move.z
}

fn Linear.gap_at(self, local: Point) -> Point { @gap - @image_of(local - @local) }

fn nearer(best: Step?, step: Step) -> Step {
  earlier = best else return step
  if step.gap.length_squared() < earlier.gap.length_squared() { step } else { earlier }
}
