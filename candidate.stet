// How a mesh finds its candidate: the nearest point that it can, to a position that no cell
// accepts.

part of cellfind

// What rounding may add to a distance, as a share of the coordinates that it comes from.
const tie_share = 16.0 * F64.epsilon()

fn Mesh.nearest(self, position: Point) -> Location? {
  claim never panics
  claim terminates
  claim (result is none) == @cells.is_empty()
  claim if result is some(nearest) { @describes(nearest, position) }

  var candidates = List<Location>(), least = F64.infinity()
  var walk = @tree.nearest_first(position)
  while walk.next_within(least) is some(cell) {
    invariant if candidates.is_empty() {
      least == F64.infinity() and walk.is_over() == @cells.is_empty()
    }

    invariant every found in candidates { @describes(found, position) and not found.distance < 0.0 }
    decreases walk.work_left()

    // A cell mustn't give up just because rounding has put it beyond one that it ties with.
    candidate = @nearest_in(cell, position, @tie_limit(least))
    least = min(least, candidate.distance)
    candidates.push(candidate)
  }

  @nearest_of(candidates)
}

fn Mesh.nearest_among(self, cells: [Int], position: Point) -> Location? {
  claim (result is none) == cells.is_empty()
  claim if result is some(chosen) {
    cells.has(chosen.cell) and identical(chosen, @nearest_in(chosen.cell, position, F64.infinity()))
  }

  claim if result is some(chosen) {
    every cell in cells {
      @may_prefer(chosen, @nearest_in(cell, position, F64.infinity()))
    }
  }

  @nearest_of(cells.map(cell => @nearest_in(cell, position, F64.infinity())))
}

// Returns a cell's own candidate, which may be a poor one if the whole cell is beyond `radius`.
fn Mesh.nearest_in(self, cell: Int, position: Point, radius: F64) -> Location {
  claim result.cell == cell and @describes(result, position) and not result.distance < 0.0

  @location(cell, @geometry(cell).nearest_local(position, radius, @max_iterations), position)
}

// Of equally near candidates, this picks the lowest-numbered.
fn Mesh.nearest_of(self, candidates: [Location]) -> Location? {
  proved require every candidate in candidates { not candidate.distance < 0.0 }

  claim (result is none) == candidates.is_empty()
  claim if result is some(chosen) {
    (any candidate in candidates { identical(candidate, chosen) })
      and every other in candidates { @may_prefer(chosen, other) }
  }

  nearest = try candidates.min_by(candidate => candidate.distance)
  limit = @tie_limit(nearest.distance)
  candidates.min_by(candidate => (candidate.distance > limit, candidate.cell))
}

// Returns the greatest distance that counts as equal to `distance`. Two cells that share a point
// blend their corners to it in different orders, so their distances can differ by rounding.
fn Mesh.tie_limit(self, distance: F64) -> F64 {
  claim not result > distance + @tolerance
  claim if not distance < 0.0 { not result < distance }

  distance + min(tie_share * (@largest_coordinate + distance), @tolerance)
}

// `chosen` is as near as `other`, within the tolerance, and has the lower number unless it's
// nearer.
spec fn Mesh.may_prefer(self, chosen: Location, other: Location) -> Bool {
  not chosen.distance > other.distance + @tolerance
    and (chosen.cell <= other.cell or not chosen.distance >= other.distance)
}
