// A cell as a mesh lists it.

import ./shape { Shape }

// Each case holds the numbers of the cell's corner points. A quadrilateral's go around it. A
// wedge's or a brick's go around the bottom, and then around the top in the same order.
pub type Cell = quad([Int; 4]) | wedge([Int; 6]) | brick([Int; 8])

// Returns the numbers of the corner points, in the same order as a Location's weights.
pub fn Cell.corners(self) -> [Int] {
  match self {
    :quad(corners) => corners[..]
    :wedge(corners) => corners[..]
    :brick(corners) => corners[..]
  }
}

pub fn shape_of(cell: Cell) -> Shape {
  match cell {
    :quad(_) => :quad
    :wedge(_) => :wedge
    :brick(_) => :brick
  }
}
