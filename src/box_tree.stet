// A tree of numbered bounding boxes, which narrows a search to the few cells near a point.

part proofs/walk

import sorted
import ./bounds { Bounds, are_close }
import ./shape { Point }

// This has to be a power of two, for `arrange` to keep each node's children together.
const fanout = 4

// `bounds` encloses all the boxes under the node, and `lowest` is the least of their numbers.
data Node { bounds: Bounds, lowest: Int }

// The first level has a node for each box. In each later one, node i encloses the `fanout` nodes
// that start at `i * fanout` in the level before.
pub type BoxTree { levels: List<List<Node>> }
  claim @levels.size >= 1 and @levels[@levels.size - 1].size <= fanout
  claim every i in 1..@levels.size { encloses(@levels[i], @levels[i - 1]) }
  claim every i in 1..@levels.size { @levels[i].size == @levels[i - 1].size.ceil_div(fanout) }
  claim every level in @levels { level.is_empty() == @levels[0].is_empty() }
  claim every leaf in @levels[0] { 0 <= leaf.lowest < @levels[0].size }

pub spec fn BoxTree.box_count(self) -> Int { @levels[0].size }

// Says whether the box with this number has the point.
pub spec fn BoxTree.has(self, number: Int, point: Point) -> Bool {
  any leaf in @levels[0] { leaf.lowest == number and leaf.bounds.has(point) }
}

// Says whether the box with this number has a point that's nearer than `radius` to `point`.
pub spec fn BoxTree.comes_within(self, number: Int, point: Point, radius: F64) -> Bool {
  any inner: Point { @has(number, inner) and are_close(inner, point, radius) }
}

// A box's number is its position in `boxes`.
pub fn BoxTree.new(boxes: [Bounds]) -> BoxTree {
  claim result.box_count() == boxes.size
  claim every number: Int {
    every point: Point {
      result.has(number, point) == (0 <= number < boxes.size and boxes[number].has(point))
    }
  }

  var levels: List<List<Node>> = [leaves_for(boxes)]
  while levels[levels.size - 1].size > fanout {
    decreases levels[levels.size - 1].size

    levels.push(parents_of(levels[levels.size - 1]))
  }

  BoxTree { levels }
}

// Returns the numbers under `limit` of the boxes that have the point, in rising order.
pub fn BoxTree.holding(self, point: Point, limit: Int) -> List<Int> {
  claim never panics
  claim result.is_sorted()
  claim every number in result { number < limit and @has(number, point) }
  claim every number: Int {
    if number < limit and @has(number, point) { result.has(number) }
  }

  // The last level's nodes are the children of a node 0 that isn't stored.
  var found: List<Int> = [0], parents = List<Int>()
  for depth in reverse 0..@levels.size {
    invariant if depth == @levels.size {
      found == [0]
    } else {
      are_matches(found, @levels[depth], point, limit)
    }

    swap(edit found, edit parents)
    find_children(@levels[depth], parents, point, limit, edit found)
  }

  var numbers = found.map(leaf => @levels[0][leaf].lowest)
  numbers.sort()
  numbers
}

// A node that's waiting to be visited.
data Waiting { distance: F64, level: Int, at: Int }

// A walk over a tree's boxes, starting with the nearest to `point`.
pub type Walk { tree: read BoxTree, point: Point, queue: Heap<Waiting> }
  claim every node in @queue.items() { @tree.has_node(node.level, node.at) }

pub fn BoxTree.nearest_first(self, point: Point) -> Walk {
  claim result.box_count() == @box_count()
  claim result.is_over() == (@box_count() == 0)
  claim every radius: F64 {
    if radius > 0.0 {
      result.keeps_within(radius) and every number in 0..@box_count() {
        if @comes_within(number, point, radius) { result.owes(number, radius) }
      }
    }
  }

  prove every radius: F64 {
    every leaf in 0..@box_count() {
      if @is_in_radius(leaf, point, radius) { above(leaf, @levels.size) == 0 }
    }
  } by {
    @is_under_root(leaf, point, radius)
  }

  var queue = Heap<Waiting>()
  if not @levels[0].is_empty() {
    queue.push(Waiting { distance: 0.0, level: @levels.size, at: 0 }, is_nearer)
  }

  Walk { tree: self, point, queue }
}

// Returns the number of the next box that's nearer than `radius`. Those that aren't may be dropped,
// so `radius` mustn't grow from one call to the next.
pub fn Walk.next_within(edit self, radius: F64) -> Int? {
  claim terminates
  claim @box_count() == (old self).box_count()
  claim if result is some(number) {
    0 <= number < @box_count() and 0 <= @work_left() < (old self).work_left()
  }

  claim if radius == F64.infinity() and not (old self).is_over() { result is not none }

  // While the radius stays the same, no box that's within it is skipped.
  claim if (old self).keeps_within(radius) {
    @keeps_within(radius) and every number in 0..@box_count() {
      if (old self).owes(number, radius) {
        result is some(given) and (given == number or @owes(number, radius))
      }
    }
  }

  while @queue.pop(is_nearer) is some(node) and is_within(node.distance, radius) {
    invariant @work_left() <= (old self).work_left()
    invariant if radius == F64.infinity() and not (old self).is_over() { not @is_over() }
    invariant if (old self).keeps_within(radius) { @keeps_within(radius) }
    invariant every leaf in 0..@box_count() {
      if @tree.is_in_radius(leaf, @point, radius) and is_under_one(leaf, (old self).queue.items()) {
        is_under_one(leaf, @queue.items())
      }
    }

    decreases @work_left()

    // A leaf that was waiting is under either this node or one that's still in the queue.
    prove every leaf in 0..@box_count() {
      if @tree.is_in_radius(leaf, @point, radius) and is_under_one(leaf, (old self).queue.items()) {
        node.at == above(leaf, node.level) or is_under_one(leaf, @queue.items())
      }
    }

    if node.level == 0 {
      // The only leaf under a leaf is itself.
      prove every leaf in 0..@box_count() { above(leaf, node.level) == leaf }
      return @tree.levels[0][node.at].lowest
    }

    queue_children(@tree, node, @point, radius, edit @queue)
  }

  none
}

fn queue_children(
  tree: BoxTree,
  parent: Waiting,
  point: Point,
  radius: F64,
  edit queue: Heap<Waiting>,
) {
  proved require parent.level >= 1 and tree.has_node(parent.level, parent.at)
  proved require every node in queue.items() { tree.has_node(node.level, node.at) }

  claim never panics
  claim every node in queue.items() { tree.has_node(node.level, node.at) }
  claim work_in(queue.items()) < work_in((old queue).items()) + most_nodes_from(parent.level)
  claim if radius == F64.infinity() { queue.size > 0 }
  claim if are_within((old queue).items(), radius) { are_within(queue.items(), radius) }
  claim every node in (old queue).items() { queue.items().any(other => identical(other, node)) }
  claim every leaf in 0..tree.box_count() {
    if tree.is_in_radius(leaf, point, radius) and above(leaf, parent.level) == parent.at {
      is_under_one(leaf, queue.items())
    }
  }

  proof tree.has_child_in_radius(parent, point, radius)
  level = parent.level - 1
  first = parent.at * fanout
  for at in first..min(first + fanout, tree.levels[level].size) {
    invariant work_in(queue.items())
      <= work_in((old queue).items()) + (at - first) * most_nodes_from(level)
    invariant if radius == F64.infinity() and at > first { queue.size > 0 }
    invariant every node in (old queue).items() {
      queue.items().any(other => identical(other, node))
    }

    invariant every child in first..at {
      if tree.levels[level][child].bounds.distance_to(point) < radius {
        any node in queue.items() { node.level == level and node.at == child }
      }
    }

    distance = tree.levels[level][at].bounds.distance_to(point)
    if is_within(distance, radius) { queue.push(Waiting { distance, level, at }, is_nearer) }
  }
}

fn is_within(distance: F64, radius: F64) -> Bool { distance < radius or radius == F64.infinity() }

pub spec fn Walk.box_count(self) -> Int { @tree.box_count() }

pub spec fn Walk.is_over(self) -> Bool { @queue.size == 0 }

// Every node that's waiting is within the radius, so none of them will end the walk early.
pub spec fn Walk.keeps_within(self, radius: F64) -> Bool { are_within(@queue.items(), radius) }

spec fn are_within(nodes: [Waiting], radius: F64) -> Bool {
  every node in nodes { is_within(node.distance, radius) }
}

// The box with this number is within the radius, and is still to come.
pub spec fn Walk.owes(self, number: Int, radius: F64) -> Bool {
  any leaf, node in @tree.levels[0] {
    node.lowest == number
      and @tree.is_in_radius(leaf, @point, radius)
      and is_under_one(leaf, @queue.items())
  }
}

// At most this many nodes are still to be visited.
pub spec fn Walk.work_left(self) -> Int { work_in(@queue.items()) }

spec fn work_in(queue: [Waiting]) -> Int {
  claim result >= 0

  queue.sum(node => most_nodes_from(node.level))
}

spec fn most_nodes_from(level: Int) -> Int {
  claim result >= 1

  if level <= 0 { 1 } else { 1 + fanout * most_nodes_from(level - 1) }
}

// A tree that has boxes also has a root above its last level, which isn't stored.
spec fn BoxTree.has_node(self, level: Int, at: Int) -> Bool {
  if level == @levels.size { return at == 0 and @levels[level - 1].size > 0 }
  0 <= level < @levels.size and 0 <= at < @levels[level].size
}

// A tie goes to the node that's nearer to the leaves, so that the search soon has a radius.
fn is_nearer(a: Waiting, b: Waiting) -> Bool { (a.distance, a.level) < (b.distance, b.level) }

fn Node.may_hold(self, point: Point, limit: Int) -> Bool { (@lowest < limit) & @bounds.has(point) }

// `found` has the positions of just those nodes that may hold the point.
spec fn are_matches(found: [Int], level: [Node], point: Point, limit: Int) -> Bool {
  (every at in found { 0 <= at < level.size and level[at].may_hold(point, limit) })
    and every at, node in level {
      if node.may_hold(point, limit) { found.has(at) }
    }
}

// A search for anything that a child may hold gets past its parent.
spec fn encloses(parents: [Node], children: [Node]) -> Bool {
  children.size <= parents.size * fanout
    and every at, child in children { parents[at / fanout].covers(child) }
}

spec fn Node.covers(self, child: Node) -> Bool {
  @lowest <= child.lowest and every point: Point {
    if child.bounds.has(point) { @bounds.has(point) }
  }
}

// Replaces `found` with those children of `parents` that may hold the point.
fn find_children(level: [Node], parents: [Int], point: Point, limit: Int, edit found: List<Int>) {
  proved require every parent in parents { 0 <= parent <= level.size }

  claim never panics
  claim every at in found { 0 <= at < level.size and level[at].may_hold(point, limit) }
  claim every at, node in level {
    if parents.has(at / fanout) and node.may_hold(point, limit) { found.has(at) }
  }

  found.clear()
  for parent in parents {
    for child in parent * fanout..min((parent + 1) * fanout, level.size) {
      if level[child].may_hold(point, limit) { found.push(child) }
    }
  }
}

fn parents_of(level: [Node]) -> List<Node> {
  claim encloses(result, level) and result.size == level.size.ceil_div(fanout)

  empty = Node { bounds: Bounds.empty(), lowest: Int.max_value() }
  var parents = List.filled(level.size.ceil_div(fanout), empty)
  for at, child in level {
    edit parent = parents[at / fanout]
    parent.bounds = parent.bounds.union(child.bounds)
    parent.lowest = min(parent.lowest, child.lowest)
  }

  parents
}

data Entry { center: Point, number: Int }

fn leaves_for(boxes: [Bounds]) -> List<Node> {
  claim result.size == boxes.size
  claim every leaf in result {
    0 <= leaf.lowest < boxes.size and identical(leaf.bounds, boxes[leaf.lowest])
  }

  claim every number in 0..boxes.size {
    any leaf in result { leaf.lowest == number }
  }

  var entries =
    List.filled_by(boxes.size, number => Entry { center: boxes[number].center(), number })
  arrange(edit entries)
  entries.map(entry => Node { bounds: boxes[entry.number], lowest: entry.number })
}

// Puts boxes that are near each other side by side, by splitting them along their widest axis.
// The order affects only how fast a search is.
fn arrange(edit entries: [Entry]) {
  claim terminates
  claim is_permutation(entries, old entries)

  if entries.size <= fanout { return }

  var spread = Bounds.empty()
  for entry in entries { spread = spread.union(Bounds.at(entry.center)) }
  axis = (spread.high - spread.low).dominant_axis()

  var middle = fanout
  while middle * 2 < entries.size { middle *= 2 }
  sorted.select_nth(
    edit entries,
    middle,
    (a, b) => a.center.component(axis) < b.center.component(axis),
  )

  // allow(deep-input): each level halves `middle` at least, so there are under 64.
  arrange(edit entries[..middle])
  arrange(edit entries[middle..])
}
