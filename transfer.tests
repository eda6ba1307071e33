import random
import vectors { vec3 }
import ./src/samples { random_offset }

// ---- Outcomes ----

test "a transfer snaps the positions that are outside by up to its reach" {
  transfer = Transfer(strip(), five_positions, 0.5)
  expect transfer.outcomes[0] is :inside(first) and first.cell == 0
  expect transfer.outcomes[1] is :inside(second) and second.cell == 1
  expect transfer.outcomes[2] is :snapped(third)
    and (third.cell, third.local, third.distance) == (1, vec3(0.125, 0.25, 0.0), 0.25)
  expect transfer.outcomes[3] is :snapped(fourth) and (fourth.cell, fourth.distance) == (0, 0.5)
  expect transfer.outcomes[4] == :missed
  expect transfer.counts == Counts { inside: 2, snapped: 2, missed: 1, not_converged: 0 }
  expect transfer.greatest_snap == 0.5
}

test "with a reach of 0, every outside position is missed" {
  transfer = Transfer(strip(), five_positions, 0.0)
  expect transfer.outcomes[..2] == Transfer(strip(), five_positions, 0.5).outcomes[..2]
  expect transfer.outcomes[2..] == [:missed, :missed, :missed]
  expect transfer.counts == Counts { inside: 2, missed: 3 }
  expect transfer.greatest_snap == 0.0
}

test "a position that didn't converge isn't snapped, however near its candidate is" {
  mesh = lone_cell(twisted_brick, Options { max_iterations: 1 })
  transfer = Transfer(mesh, [vec3(0.5, 0.5, 0.5)], 10.0)
  expect transfer.outcomes[0] is :not_converged(best)
    and mesh.locate(vec3(0.5, 0.5, 0.5)) == :not_converged(best)
    and best.distance.is_near(0.0536, 5e-5)
  expect transfer.counts == Counts { not_converged: 1 } and transfer.greatest_snap == 0.0
  expect transfer.apply(Field { site: :points, values: List.filled(8, 1.0) }, -1.0) == [-1.0]
  expect transfer.apply(Field { site: :cells, values: [1.0] }, -1.0) == [-1.0]
}

test "a transfer may have no positions, no cells or the greatest reach" {
  empty = Transfer(strip(), [], 0.5)
  expect empty.outcomes.is_empty() and empty.counts == Counts {} and empty.greatest_snap == 0.0
  expect empty.apply(Field { site: :points, values: List.filled(6, 1.0) }, 0.0).is_empty()
  expect Mesh([], []).placement(Point.zero(), 1e50) == :missed
  expect strip().placement(vec3(0.0, 0.0, 1e50), 1e50) is :snapped(_)
  expect strip().placement(vec3(0.0, 1e50, 1e50), 1e50) == :missed
}

test "a transfer agrees with locate, whatever the reach and the options" (seed: u32) {
  var rng = random.new(seed)
  options = Options {
    tolerance: F64(1).ldexp(-rng.between(2, 36)),
    max_iterations: if rng.chance(0.5) { 2000 } else { rng.between(1, 8) },
  }

  mesh = mixed_mesh(edit rng, 0.5 * rng.float(), options)
  positions = List.filled_by(8, _ => vec3(1.5, 1.5, 1.5) + random_offset(edit rng, 2.5))
  for reach in [0.0, 1e-200, mesh.tolerance, rng.float(), 1e50] {
    outcomes = Transfer(mesh, positions, reach).outcomes
    expect outcomes.size == positions.size
    for at, position in positions { mesh.expect_placed(outcomes[at], position, reach) }
  }
}

// ---- Refusals ----

test "a transfer refuses a reach or a position that's out of range" {
  reach = each(-1.0, F64.nan(), F64.infinity(), 2e50)
  expect Transfer(strip(), five_positions, reach) fails BadReach { .. }
  expect Transfer(strip(), [], reach) fails BadReach { .. }

  positions = five_positions + [vec3(F64.nan(), 0.0, 0.0)]
  expect Transfer(strip(), positions, 0.5) fails BadPosition { .. }
  expect Transfer(strip(), positions, reach) fails BadReach { .. }
}

test "a transfer's errors say what was expected" {
  expect "{FieldError.wrong_size(:points, 6, 3, 5)}"
    == "expected 3 values for each of the mesh's 6 points, but got 5 in all"
  expect "{FieldError.no_components(0)}" == "expected a field of at least 1 component, but got 0"
  expect "{BadReach { reach: -1.0 }}" == "the reach is -1, and has to be from 0 to {max_coordinate}"
}
