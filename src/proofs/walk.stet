// Why a walk skips no box that's within its radius: each node above such a box is within it too.

part of box_tree

// Returns the position in `level` of the node that a leaf is under.
spec fn above(leaf: Int, level: Int) -> Int {
  if level <= 0 { leaf } else { above(leaf, level - 1) / fanout }
}

spec fn is_under_one(leaf: Int, nodes: [Waiting]) -> Bool {
  any node in nodes { node.at == above(leaf, node.level) }
}

spec fn BoxTree.is_in_radius(self, leaf: Int, point: Point, radius: F64) -> Bool {
  0 <= leaf < @levels[0].size and @levels[0][leaf].bounds.comes_within(point, radius)
}

proof fn BoxTree.stays_in_radius(self, leaf: Int, level: Int, point: Point, radius: F64) {
  require @is_in_radius(leaf, point, radius), 0 <= level < @levels.size

  claim 0 <= above(leaf, level) < @levels[level].size
    and @levels[level][above(leaf, level)].bounds.comes_within(point, radius)

  if level == 0 { return }
  @stays_in_radius(leaf, level - 1, point, radius)
}

proof fn BoxTree.is_under_root(self, leaf: Int, point: Point, radius: F64) {
  require @is_in_radius(leaf, point, radius)

  claim above(leaf, @levels.size) == 0

  @stays_in_radius(leaf, @levels.size - 1, point, radius)
}

// A leaf that's within the radius and under `parent` is under a child that's within the radius.
proof fn BoxTree.has_child_in_radius(self, parent: Waiting, point: Point, radius: F64) {
  require 1 <= parent.level <= @levels.size

  spec level = parent.level - 1

  claim every leaf in 0..@box_count() {
    if @is_in_radius(leaf, point, radius) and above(leaf, parent.level) == parent.at {
      parent.at * fanout
          <= above(leaf, level)
          < min(parent.at * fanout + fanout, @levels[level].size)
        and @levels[level][above(leaf, level)].bounds.distance_to(point) < radius
    }
  } by {
    @stays_in_radius(leaf, level, point, radius)
    @levels[level][above(leaf, level)].bounds.is_no_farther(point, radius)
  }
}
