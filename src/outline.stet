// The shape of a robot or its load, seen from above.

import ./motion { Point }

// A polygon and all that's inside it. It's measured from the point that the robot or the load turns
// about, with +x ahead and +y to the left.
pub type Outline { pub readonly corners: List<Point> } where corners.size > 0

// Each number is an index of a corner. An edge is named by the corner that it starts from.
pub type BadOutline = no_corners | not_finite(Int) | edges_cross(Int, Int)

BadOutline is Shown {
  fn text(self) -> Text {
    match self {
      :no_corners => "the outline has no corners"
      :not_finite(corner) => "corner {corner} of the outline isn't finite"
      :edges_cross(a, b) => "the outline's edges from corners {a} and {b} cross each other"
    }
  }
}

// Edges that cross by less than this part of an outline's size only touch. That allows for corners
// that were worked out in single precision.
const crossing_limit = 1e-6

// Makes an outline from its corners, listed in either direction around it. It may be concave, or
// just a line or a point.
pub fn Outline.new(corners: [Point]) -> Outline fails BadOutline {
  if corners.is_empty() { fail :no_corners }
  for index, corner in corners {
    if not (corner.x.is_finite() and corner.y.is_finite()) { fail :not_finite(index) }
  }

  scaled = at_unit_size(corners)
  (edges, extent) = (edges_of(scaled), Extent(scaled))
  slack = crossing_limit * max(extent.width(), extent.height())

  // A box whose corners are listed out of order is a bow tie, which leaves half of the box out.
  for later, edge in edges {
    if edges[..later].find_where(other => edge.crosses(other, slack)) is some(earlier) {
      fail :edges_cross(earlier, later)
    }
  }

  Outline { corners: copy corners }
}

// A rectangle whose length runs ahead and whose width runs across.
pub fn Outline.rectangle(
  length: F64,
  width: F64,
  center: Point = Point { x: 0.0, y: 0.0 },
) -> Outline fails BadOutline {
  (back, front) = (center.x - length / 2.0, center.x + length / 2.0)
  (right, left) = (center.y - width / 2.0, center.y + width / 2.0)
  Outline([
    Point { x: back, y: right },
    Point { x: front, y: right },
    Point { x: front, y: left },
    Point { x: back, y: left },
  ])
}

// The same shape, scaled exactly so that its largest coordinate is between 1/2 and 1. In the
// caller's unit, a product of two lengths could overflow or round to 0.
fn at_unit_size(corners: [Point]) -> List<Point> {
  var largest = 0.0
  for corner in corners { largest = max(largest, max(corner.x.abs(), corner.y.abs())) }
  (_, exponent) = largest.frexp()
  corners.map(corner => Point { x: corner.x.ldexp(-exponent), y: corner.y.ldexp(-exponent) })
}

// The box around some points.
internal data Extent { low: Point, high: Point }

internal fn Extent.new(points: [Point]) -> Extent {
  require points.size > 0

  var extent = Extent { low: points[0], high: points[0] }
  for point in points { extent = extent.union(Extent { low: point, high: point }) }
  extent
}

internal fn Extent.union(self, other: Extent) -> Extent {
  Extent {
    low: Point { x: min(@low.x, other.low.x), y: min(@low.y, other.low.y) },
    high: Point { x: max(@high.x, other.high.x), y: max(@high.y, other.high.y) },
  }
}

internal fn Extent.width(self) -> F64 { @high.x - @low.x }
internal fn Extent.height(self) -> F64 { @high.y - @low.y }

internal data Edge { from: Point, to: Point }

internal fn edges_of(corners: [Point]) -> List<Edge> {
  List.filled_by(corners.size, i => Edge { from: corners[i], to: corners[(i + 1) % corners.size] })
}

// Edges that only touch, or that run along each other, don't cross. Nor do they if an end of either
// is less than `slack` past the other.
fn Edge.crosses(self, other: Edge, slack: F64) -> Bool {
  @side(other.from, slack) * @side(other.to, slack) < 0
    and other.side(@from, slack) * other.side(@to, slack) < 0
}

// 1 for a point on the edge's left, -1 on its right, and 0 if it's in line to within `slack` or
// rounding. All are at unit size.
fn Edge.side(self, point: Point, slack: F64) -> Int {
  (along_x, along_y) = (@to.x - @from.x, @to.y - @from.y)
  (out_x, out_y) = (point.x - @from.x, point.y - @from.y)
  cross = along_x * out_y - along_y * out_x
  length = along_x.hypot(along_y)
  if cross.abs() < length * slack { return 0 }

  // A corner's error goes by the size of the whole outline, however near the edge's start it is.
  rounding = length * max(1e-9 * out_x.hypot(out_y), 1e-12)
  Int(cross > rounding) - Int(cross < -rounding)
}
