// Probes the temperature up through a twisted tower: a brick, with a wedge for its roof, beside
// a quadrilateral yard.

import cellfind { Cell, Location, Mesh, Outcome, Point }
import vectors { vec3 }

const points: List<Point> = [
  vec3(0.0, 0.0, 0.0),  // The floor is points 0 to 3.
  vec3(2.0, 0.0, 0.0),
  vec3(2.0, 2.0, 0.0),
  vec3(0.0, 2.0, 0.0),
  vec3(0.6, -0.3, 2.0),  // The ceiling is 4 to 7, and is turned by some 30 degrees.
  vec3(2.3, 0.6, 2.0),
  vec3(1.4, 2.3, 2.0),
  vec3(-0.3, 1.4, 2.0),
  vec3(1.6, 0.2, 3.0),  // The roof's ridge is 8 and 9.
  vec3(0.4, 1.8, 3.2),
  vec3(4.0, -1.0, 0.3),  // The yard's far side is 10 and 11.
  vec3(4.0, 3.0, -0.3),
]

const cells: List<Cell> = [
  :brick([0, 1, 2, 3, 4, 5, 6, 7]),
  :wedge([4, 5, 8, 7, 6, 9]),
  :quad([1, 10, 11, 2]),
]

const temperatures: List<F64> = [
  18.0, 16.0, 17.0, 19.0, 23.0, 22.0, 22.0, 24.0, 30.0, 31.0, 9.0, 8.0,
]

fn main() {
  mesh = Mesh(points, cells)

  // The third is on the face that the brick shares with the wedge.
  positions = [
    vec3(3.0, 1.0, 0.0),
    vec3(1.2, 0.7, 1.0),
    vec3(1.2, 0.7, 2.0),
    vec3(1.2, 0.7, 2.5),
    vec3(1.2, 0.7, 4.0),
  ]

  for at, outcome in mesh.locate_all(positions) {
    Console.print("{point_text(positions[at])} {outcome_text(mesh, outcome)}")
  }
}

fn outcome_text(mesh: Mesh, outcome: Outcome) -> Text {
  match outcome {
    :inside(found) => reading_text(mesh, found)
    :outside(some(nearest)) => "is outside, {nearest.distance.to_fixed(2)} from cell {nearest.cell}"
    :outside(none) => "is outside an empty mesh"
    :not_converged(candidate) => "may be in cell {candidate.cell}, which didn't converge"
  }
}

fn reading_text(mesh: Mesh, found: Location) -> Text {
  temperature = mesh.blend(found, temperatures).to_fixed(1)
  weights = found.weights.map(weight => weight.to_fixed(2)).join(" ")
  "is in cell {found.cell}, at {temperature} degrees\n"
    + "  local {point_text(found.local)}, weights {weights}"
}

fn point_text(point: Point) -> Text {
  "({point.x.to_fixed(2)}, {point.y.to_fixed(2)}, {point.z.to_fixed(2)})"
}
