import random
import vectors { vec3 }
import ./samples { corner_array, plain_position, random_local, random_offset, warped_corners }

fn seen_from(position: Point, shape: Shape, corners: [Point]) -> Patch {
  Patch { shape, corners: corner_array(corners.map(corner => corner - position)) }
}

test "a few iterations recover the local coordinates in a warped cell" (shape: Shape, seed: u32) {
  var rng = random.new(seed)
  corners = warped_corners(edit rng, shape, 0.12)
  local = random_local(edit rng, shape)
  patch = seen_from(plain_position(corners, local), shape, corners)

  descent = patch.descend(shape.center(), 1e-12, 50)
  expect (descent.local - local).length() < 1e-13
  expect descent.distance < 1e-14 and descent.iterations <= 7
}

test "from outside, it ends at the nearest point of the boundary" {
  patch = seen_from(vec3(0.25, 4.0, 5.0), :brick, Shape.brick.corners())
  descent = patch.descend(Shape.brick.center(), F64.infinity(), 50)
  expect descent.local == vec3(0.25, 1.0, 1.0)
  expect descent.distance == 5.0 and descent.clearance == 5.0
}

test "a patch that's plainly beyond the radius takes one iteration" {
  shape = each(Shape.all)
  descent = seen_from(vec3(-1.0, 0.5, 0.0), shape, shape.corners()).descend(shape.center(), 0.5, 50)
  expect descent.clearance.is_near(1.0, 1e-15) and descent.iterations == 1
}

test "no point of a patch is nearer than its clearance" (shape: Shape, seed: u32) {
  var rng = random.new(seed)
  corners = warped_corners(edit rng, shape, 1.0)
  position = random_offset(edit rng, 2.0)
  descent = seen_from(position, shape, corners).descend(shape.center(), F64.infinity(), 50)
  for _ in 0..50 {
    distance = (plain_position(corners, random_local(edit rng, shape)) - position).length()
    expect distance >= descent.clearance - 1e-14
  }
}

test "a direction whose square underflows doesn't overstate the clearance" {
  patch = seen_from(vec3(-1.0, 0.5, 0.5), :brick, Shape.brick.corners())
  expect patch.clearance_along(vec3(-each(0.0, 2.7e-162, 1e-170, 1e-3), 0.0, 0.0)) <= 1.0
}
