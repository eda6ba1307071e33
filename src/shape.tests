test "at a corner, that corner has all the weight" {
  shape = each(Shape.all)
  expect shape.corners().size == shape.corner_count
  for corner, local in shape.corners() {
    for other, weight in shape.weights(local) {
      expect weight == if other == corner { 1.0 } else { 0.0 }
    }
  }
}

test "at the center, the corners weigh the same" {
  shape = each(Shape.all)
  weights = shape.weights(shape.center())
  for weight in weights[..shape.corner_count] {
    expect weight.is_near(1.0 / F64(shape.corner_count), 1e-15)
  }
}

test "a wedge is half of a brick" {
  local = vec3(0.75, 0.5, 0.5)
  expect Shape.brick.contains(local) and not Shape.wedge.contains(local)
  expect Shape.wedge.confine(local) == vec3(0.75, 0.25, 0.5)
}

// The claims say what a cell is by way of `contains`, so they wouldn't notice if it left some out.
test "a cell contains just the local coordinates between its corners" {
  (r, s, t) = (each(-1..10), each(-1..10), each(-1..10))
  local = vec3(F64(r), F64(s), F64(t)) / 8.0
  is_in_cube = min(r, min(s, t)) >= 0 and max(r, max(s, t)) <= 8
  expect Shape.brick.contains(local) == is_in_cube
  expect Shape.wedge.contains(local) == (is_in_cube and r + s <= 8)
  expect Shape.quad.contains(local) == (is_in_cube and t == 0)
}

test "each face's corners go around it" {
  shape = each(Shape.all)
  for Face { corners, origin, first, second, is_triangle, .. } in shape.faces() {
    far = if is_triangle { second } else { first + second }
    expect corners.map(corner => shape.corners()[corner] - origin)
      == [Point.zero(), first, far, second]
  }
}

test "each face has just the shape's other corners behind it" {
  shape = each(Shape.all)
  for face in shape.faces() {
    for corner, local in shape.corners() {
      expect face.has_behind(local) == not face.corners.has(corner)
    }
  }
}
