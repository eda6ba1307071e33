test "at a corner, that corner has all the weight" {
  shape = each(Shape.all)
  expect shape.corners().size == shape.corner_count
  for corner, local in shape.corners() {
    for other, weight in shape.weights(local) {
      expect weight == if other == corner { 1.0 } else { 0.0 }
    }
  }
}

test "at the center, the corners weigh the same" {
  shape = each(Shape.all)
  weights = shape.weights(shape.center())
  for weight in weights[..shape.corner_count] {
    expect weight.is_near(1.0 / F64(shape.corner_count), 1e-15)
  }
}

test "a wedge is half of a brick" {
  local = vec3(0.75, 0.5, 0.5)
  expect Shape.brick.contains(local) and not Shape.wedge.contains(local)
  expect Shape.wedge.confine(local) == vec3(0.75, 0.25, 0.5)
}
