// Slow and obvious geometry for the tests to compare with. It calls none of the package's code.

import ./motion { Point }

pub fn points(pairs: [(F64, F64)]) -> List<Point> { pairs.map(((x, y)) => Point { x, y }) }

// The distance in cells from a filled polygon to the square of cell (x, y), or 0 if they touch.
pub fn gap(polygon: [Point], x: Int, y: Int) -> F64 {
  center = Point { x: F64(x), y: F64(y) }
  if is_inside(polygon, center) { return 0.0 }

  var least = F64.infinity()
  for index, a in polygon {
    b = polygon[(index + 1) % polygon.size]
    if line_meets_square(a, b, center) { return 0.0 }

    // When two shapes are apart, their nearest points include a corner of one of them.
    (out_x, out_y) = ((a.x - center.x).abs() - 0.5, (a.y - center.y).abs() - 0.5)
    least = min(least, length(max(out_x, 0.0), max(out_y, 0.0)))
    for (dx, dy) in square {
      least = min(least, distance_to_line(Point { x: center.x + dx, y: center.y + dy }, a, b))
    }
  }

  least
}

const square = [(-0.5, -0.5), (0.5, -0.5), (0.5, 0.5), (-0.5, 0.5)]

pub fn length(x: F64, y: F64) -> F64 { (x * x + y * y).sqrt() }

fn is_inside(polygon: [Point], point: Point) -> Bool {
  var inside = false
  for index, a in polygon {
    b = polygon[(index + 1) % polygon.size]
    if (a.y <= point.y) != (b.y <= point.y) and (cross(a, b, point) > 0.0) == (b.y > a.y) {
      inside = not inside
    }
  }

  inside
}

fn cross(a: Point, b: Point, point: Point) -> F64 {
  (b.x - a.x) * (point.y - a.y) - (b.y - a.y) * (point.x - a.x)
}

// They meet unless an axis or the line itself separates them.
fn line_meets_square(a: Point, b: Point, center: Point) -> Bool {
  max(a.x, b.x) >= center.x - 0.5
    and min(a.x, b.x) <= center.x + 0.5
    and max(a.y, b.y) >= center.y - 0.5
    and min(a.y, b.y) <= center.y + 0.5
    and cross(a, b, center).abs() <= ((b.x - a.x).abs() + (b.y - a.y).abs()) / 2.0
}

fn distance_to_line(point: Point, a: Point, b: Point) -> F64 {
  (dx, dy) = (b.x - a.x, b.y - a.y)
  along = (point.x - a.x) * dx + (point.y - a.y) * dy
  part = if along <= 0.0 { 0.0 } else { min(along / (dx * dx + dy * dy), 1.0) }
  length(a.x + part * dx - point.x, a.y + part * dy - point.y)
}
