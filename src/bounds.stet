// Cells, and rectangles of them.

import ./motion { Point }
import ./proofs/slots { slot }

pub data Cell { x: Int, y: Int }

// A cell's distance from a move's origin along one axis.
pub type Offset = Int where -(1 << 21) <= it <= 1 << 21

// A rectangle of cells, including all four of its ends.
pub data Bounds { min_x: Offset, min_y: Offset, max_x: Offset, max_y: Offset }
  where min_x <= max_x and min_y <= max_y

pub fn Bounds.width(self) -> Int { @max_x - @min_x + 1 }
pub fn Bounds.height(self) -> Int { @max_y - @min_y + 1 }

pub fn Bounds.has(self, x: Int, y: Int) -> Bool { @min_x <= x <= @max_x and @min_y <= y <= @max_y }

// The same as `has`, for a proof's numbers, which needn't fit in an Int.
pub inline spec fn Bounds.holds(self, x: Int, y: Int) -> Bool {
  @min_x <= x <= @max_x and @min_y <= y <= @max_y
}

// Where a cell is in a list of the rectangle's cells, by row and then from left to right.
pub fn Bounds.index(self, x: Int, y: Int) -> Int {
  require @has(x, y)
  claim result == slot(y - @min_y, x - @min_x, @width())

  (y - @min_y) * @width() + (x - @min_x)
}

// The cell that holds a point, with one more all round to leave room for a margin.
pub fn Bounds.around(point: Point) -> Bounds {
  (x, y) = (as_int(point.x.round()), as_int(point.y.round()))
  Bounds { min_x: x - 1, min_y: y - 1, max_x: x + 1, max_y: y + 1 }
}

pub fn Bounds.union(self, other: Bounds) -> Bounds {
  Bounds {
    min_x: min(@min_x, other.min_x),
    min_y: min(@min_y, other.min_y),
    max_x: max(@max_x, other.max_x),
    max_y: max(@max_y, other.max_y),
  }
}

// A number of cells that has been rounded already.
pub fn as_int(number: F64) -> Int { number.to_int() else panic("only points in reach are drawn") }
