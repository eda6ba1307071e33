// Numbers the points of a block of cubes, for the tests and the scripts that build meshes on one.

import cellfind { Point }
import vectors { vec3 }

// A block with `side` cubes along each axis. Points and cubes are numbered along x, then y, then z.
pub data Grid { side: Int }

// The points are 1 apart, and the first is at the origin.
pub fn Grid.points(self) -> List<Point> {
  row = @side + 1
  List.filled_by(row * row * row, i => vec3(F64(i % row), F64(i / row % row), F64(i / row / row)))
}

// A column is a stack of cubes along z, with one on each level.
pub fn Grid.column_count(self) -> Int { @side * @side }

// Returns the numbers of a cube's points, in the order of a brick's corners.
pub fn Grid.cube(self, column: Int, level: Int) -> [Int; 8] {
  (row, layer) = (@side + 1, (@side + 1) * (@side + 1))
  a = column % @side + column / @side * row + level * layer
  (b, c, d) = (a + 1, a + row + 1, a + row)
  [a, b, c, d, a + layer, b + layer, c + layer, d + layer]
}
