// With so few values, many of the Jacobians are singular.
type Small = Int where -3 <= it <= 3

fn point(xyz: [Small; 3]) -> Point { vec3(F64(xyz[0]), F64(xyz[1]), F64(xyz[2])) }

test "a step that stays in the cell closes the gap" {
  linear = Linear {
    local: Shape.brick.center(),
    gap: vec3(0.75, 0.25, -1.0),
    along_r: vec3(2.0, 0.0, 0.0),
    along_s: vec3(1.0, 1.0, 0.0),
    along_t: vec3(0.0, 0.0, 4.0),
  }

  expect linear.step(:brick) == Step { local: vec3(0.75, 0.75, 0.25), gap: Point.zero() }
}

test "a step ends at the linear cell's nearest point" (shape: Shape, given: [[Small; 3]; 4]) {
  linear = Linear {
    local: shape.center(),
    gap: point(given[0]) * 0.7,
    along_r: point(given[1]),
    along_s: point(given[2]),
    along_t: point(given[3]),
  }

  step = linear.step(shape)
  expect (shape.confine(step.local) - step.local).length() < 1e-12
  expect (linear.gap_at(step.local) - step.gap).length() < 1e-12

  // The linear cell is convex, so it's enough that no corner lies in a direction that gets nearer.
  for corner in shape.corners() {
    expect linear.image_of(corner - step.local).dot(step.gap) < 1e-12
  }
}
