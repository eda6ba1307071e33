import random { Rng }
import vectors { vec3 }

// Whole coordinates make many boxes touch or coincide, and put many points on their sides.
fn grid_point(edit rng: Rng, size: Int) -> Point {
  vec3(F64(rng.below(size)), F64(rng.below(size)), F64(rng.below(size)))
}

fn random_boxes(edit rng: Rng, count: Size) -> List<Bounds> {
  List.filled_by(count, _ => {
    low = grid_point(edit rng, 6)
    Bounds { low, high: low + grid_point(edit rng, 4) }
  })
}

test "the tree finds the same boxes as a scan" (count: u8, limit: u8, seed: u32) {
  var rng = random.new(seed)
  boxes = random_boxes(edit rng, count)
  tree = BoxTree(boxes)
  for _ in 0..10 {
    point = grid_point(edit rng, 9)
    var expected = List<Int>()
    for number, box in boxes {
      if number < limit and point.max(box.low).min(box.high) == point { expected.push(number) }
    }

    expect tree.holding(point, limit) == expected
  }
}

test "a node's children are neighbors, whatever order the boxes came in" {
  var rng = random.new(1), boxes = List.filled_by(100, i => Bounds.at(vec3(0.0, F64(i), 0.0)))
  rng.shuffle(edit boxes)
  for node in BoxTree(boxes).levels[1] { expect node.bounds.high.y - node.bounds.low.y == 3.0 }
}

test "a point so far off that all distances round alike doesn't visit every box" {
  var rng = random.new(1), visits = 0
  boxes = random_boxes(edit rng, 100)
  point = vec3(1e30, 1e30, 1e30)
  tree = BoxTree(boxes)
  var walk = tree.nearest_first(point), radius = F64.infinity()
  while walk.next_within(radius) is some(number) {
    visits += 1
    radius = boxes[number].distance_to(point)
  }

  expect visits == 1
}

test "a walk gives each box that's within the radius once, nearest first" (count: u8, seed: u32) {
  var rng = random.new(seed)
  boxes = random_boxes(edit rng, count)
  tree = BoxTree(boxes)
  point = grid_point(edit rng, 12)
  distances = boxes.map(box => (point.max(box.low).min(box.high) - point).length())
  for radius in [2.0, F64.infinity()] {
    var walk = tree.nearest_first(point), seen = List<Int>()
    while walk.next_within(radius) is some(number) { seen.push(number) }
    expect seen.map(number => distances[number]).is_sorted()
    expect seen.sorted() == List.filled_by(count, i => i).filter(i => distances[i] < radius)
  }
}
