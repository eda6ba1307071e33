// Finds the point of one cell that's nearest to a position.
//
// A descent by Newton's method usually gets there. But it can stop at a repeated corner, on the
// wrong side of a twist, or partway along a thin cell, so the cell is then halved to look for a
// nearer point. That only gets close, and can run out of iterations, so last come the cell's faces.

part of geometry

// Toward a point that's off a curved face, each iteration removes only a share of the error.
const iterations_per_descent = 64

// A user who allows fewer iterations than this wants a quick answer, so the faces aren't searched.
const min_iterations_for_faces = 65

// A piece is only halved if it might have a point within this share of the least distance so far.
// That leaves a candidate under 0.1% farther off than the nearest point.
const nearer_share = 0.9991

// The faces are only searched if they might have a point that's nearer by more than this share of
// the largest offset. That's less than a mesh allows between distances that tie.
const settled_share = 4.0 * F64.epsilon()

// Returns the local coordinates of the nearest point to `position` that it finds. It gives up
// early, with a poorer point, once the whole cell is known to be beyond `radius`.
pub fn Geometry.nearest_local(self, position: Point, radius: F64, max_iterations: Int) -> Point {
  require max_iterations >= 1

  claim @shape.contains(result)

  patch = @seen_from(position)
  descent = patch.approach(radius, descent_limit(max_iterations))
  estimate = improve_by_halving(patch, descent, radius, max_iterations)
  if max_iterations < min_iterations_for_faces { return estimate.local }
  improve_on_faces(patch, estimate, radius)
}

fn descent_limit(max_iterations: Int) -> Int { min(max_iterations, iterations_per_descent) }

// The nearest point that has been found, and its distance. The cell has none within `clearance`.
data Estimate { local: Point, distance: F64, clearance: F64 }

// Halves the pieces that might have a nearer point than `first` found, the most promising first.
fn improve_by_halving(patch: Patch, first: Descent, radius: F64, max_iterations: Int) -> Estimate {
  proved require max_iterations >= 1, first.iterations >= 1, patch.shape.contains(first.local)

  claim patch.shape.contains(result.local)

  var nearest = first.local, least = first.distance
  var pieces: List<Piece> = [Piece.whole(patch)]
  var lead = Lead.of(0, pieces[0], first), waiting = Heap<Lead>()
  var iterations_left = max_iterations - first.iterations
  while lead.high_clearance < nearer_share * min(radius, least) and iterations_left > 0 {
    // Memory is bounded, however many iterations are allowed.
    invariant waiting.size <= max_waiting and pieces.size == waiting.size + 1
    invariant 0 <= lead.at < pieces.size
    invariant every other in waiting.items() { 0 <= other.at < pieces.size }
    decreases max_waiting - waiting.size

    if waiting.size == max_waiting { break }
    other = pieces[lead.at].split_off(0.0)
    pieces.push(other)
    for at in [lead.at, pieces.size - 1] {
      half = pieces[at]
      descent = half.patch.approach(min(radius, least), descent_limit(max_iterations))
      iterations_left -= descent.iterations
      waiting.push(Lead.of(at, half, descent), is_more_promising)
      if descent.distance + half.drift < least {
        nearest = patch.shape.confine(half.in_cell.position_at(descent.local))
        least = descent.distance
      }
    }

    lead = waiting.pop(is_more_promising) else panic("two halves were just added")
  }

  Estimate { local: nearest, distance: least, clearance: max(first.clearance, lead.low_clearance) }
}

// What a descent showed of a piece.
data Lead {
  // The piece's place in the list. A piece itself is too large to move around a heap quickly.
  at: Int,

  // Rounding leaves its true clearance somewhere between these two. Halving goes by the high one,
  // so that it doesn't chase a gain that may only be rounding.
  low_clearance: F64,
  high_clearance: F64,
}

fn Lead.of(at: Int, piece: Piece, descent: Descent) -> Lead {
  (clearance, rounding) = (descent.clearance, piece.rounding(0.0))
  Lead { at, low_clearance: clearance - rounding, high_clearance: clearance + rounding }
}

fn is_more_promising(a: Lead, b: Lead) -> Bool { a.high_clearance < b.high_clearance }

// The faces have the nearest point of any cell that doesn't fold or hold the position.
fn improve_on_faces(patch: Patch, estimate: Estimate, radius: F64) -> Point {
  proved require patch.shape.contains(estimate.local)

  claim patch.shape.contains(result)

  to_beat = min(radius, estimate.distance)
  is_settled = to_beat - estimate.clearance <= settled_share * patch.largest_offset()
  if is_settled { return estimate.local }
  patch.nearest_on_faces(estimate.local, to_beat) else estimate.local
}
