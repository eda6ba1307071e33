import vectors { vec3 }
import ./shape { Shape }

fn seen_from(position: Point, corners: [Point]) -> SweptFace {
  SweptFace.of(corners.map(corner => corner - position), Shape.quad.faces()[0])
}

// On the saddle z = xy, the distance from (0, 0, h) is level at the center, and least where x and y
// are both √(h - 1), or both its negative. The center is on an edge, halfway across, or neither.
test "above a saddle, the nearest point is in a dip, and not at the level center" {
  (low, high) = each((-1.0, 1.0), (0.0, 1.0), (-1.0, 0.0), (-0.7, 0.9))
  height = each(1.01, 1.1, 1.25)
  corners = [(low, low), (high, low), (high, high), (low, high)].map(((x, y)) => vec3(x, y, x * y))
  offset = seen_from(vec3(0.0, 0.0, height), corners).nearest().offset
  expect offset.length().is_near((2.0 * height - 1.0).sqrt(), 1e-15)
  expect offset.x.abs().is_near((height - 1.0).sqrt(), 1e-6)
}

test "just above a triangle, the nearest point is straight below, whichever corner is repeated" {
  (first, repeated) = (each(0..4), each(0..3))
  points = [Point.zero(), vec3(1.0, 0.0, 0.0), vec3(0.0, each(1.0, 1e-7), 0.0)]
  corners = List.filled_by(4, i => points[((i + first) % 4 + repeated) % 3])

  // This is in the middle, or very close to one of the corners.
  below = points[each(0..3)].mix((points[1] + points[2]) / 3.0, each(1.0, 1e-9))
  position = below + vec3(0.0, 0.0, 1e-12)
  face = seen_from(position, corners)
  Spot { a, b, offset } = face.nearest()
  expect offset.length().is_near(1e-12, 1e-16)
  expect (face.position_at(a, b) - offset).length() <= 1e-15
}
