// Slow and obvious geometry for the tests to compare with. It calls none of the package's code.

import random
import ./motion { Leg, Move, Point, Pose }

pub fn points(pairs: [(F64, F64)]) -> List<Point> { pairs.map(((x, y)) => Point { x, y }) }

// The distance in cells from a filled polygon to the square of cell (x, y), or 0 if they touch.
pub fn gap(polygon: [Point], x: Int, y: Int) -> F64 {
  center = Point { x: F64(x), y: F64(y) }
  if is_inside(polygon, center) { return 0.0 }

  var least = F64.infinity()
  for index, a in polygon {
    b = polygon[(index + 1) % polygon.size]
    if line_meets_square(a, b, center) { return 0.0 }

    // When two shapes are apart, their nearest points include a corner of one of them.
    (out_x, out_y) = ((a.x - center.x).abs() - 0.5, (a.y - center.y).abs() - 0.5)
    least = min(least, length(max(out_x, 0.0), max(out_y, 0.0)))
    for (dx, dy) in square {
      least = min(least, distance_to_line(Point { x: center.x + dx, y: center.y + dy }, a, b))
    }
  }

  least
}

const square = [(-0.5, -0.5), (0.5, -0.5), (0.5, 0.5), (-0.5, 0.5)]

pub fn length(x: F64, y: F64) -> F64 { (x * x + y * y).sqrt() }

// Whether someone at the point would turn right round as they watched the polygon being traced.
fn is_inside(polygon: [Point], point: Point) -> Bool {
  var turned = 0.0
  for index, a in polygon {
    b = polygon[(index + 1) % polygon.size]
    dot = (a.x - point.x) * (b.x - point.x) + (a.y - point.y) * (b.y - point.y)
    turned += cross(point, a, b).atan2(dot)
  }

  turned.abs() > 3.0
}

fn cross(a: Point, b: Point, point: Point) -> F64 {
  (b.x - a.x) * (point.y - a.y) - (b.y - a.y) * (point.x - a.x)
}

// They meet unless an axis or the line itself separates them.
fn line_meets_square(a: Point, b: Point, center: Point) -> Bool {
  max(a.x, b.x) >= center.x - 0.5
    and min(a.x, b.x) <= center.x + 0.5
    and max(a.y, b.y) >= center.y - 0.5
    and min(a.y, b.y) <= center.y + 0.5
    and cross(a, b, center).abs() <= ((b.x - a.x).abs() + (b.y - a.y).abs()) / 2.0
}

fn distance_to_line(point: Point, a: Point, b: Point) -> F64 {
  (dx, dy) = (b.x - a.x, b.y - a.y)
  along = (point.x - a.x) * dx + (point.y - a.y) * dy
  fraction = if along <= 0.0 { 0.0 } else { min(along / (dx * dx + dy * dy), 1.0) }
  length(a.x + fraction * dx - point.x, a.y + fraction * dy - point.y)
}

// Where a polygon is at a time from 0 to the number of legs. Each leg takes one unit of time.
// It's a part of the robot, or with an axis, a part of a load that turns about that.
pub fn polygon_at(polygon: [Point], move: Move, time: F64, axis: Point? = none) -> List<Point> {
  polygon.map(corner => {
    var point = if axis is some(center) { on_robot(corner, center, move, time) } else { corner }
    for index, leg in reverse move.legs {
      point = carried(point, leg, (time - F64(index)).clamp(0.0, 1.0))
    }

    turned = rotated(point, move.start.heading)
    Point { x: move.start.x + turned.x, y: move.start.y + turned.y }
  })
}

// The point of the robot that a point of the load is over.
fn on_robot(point: Point, axis: Point, move: Move, time: F64) -> Point {
  var turned = rotated(point, move.start.load_angle)
  for index, leg in move.legs {
    turned = rotated(turned, leg.load_turn * (time - F64(index)).clamp(0.0, 1.0))
  }

  Point { x: axis.x + turned.x, y: axis.y + turned.y }
}

// A leg that turns is a rotation about a fixed center.
fn carried(point: Point, leg: Leg, fraction: F64) -> Point {
  if leg.turn == 0.0 {
    return Point { x: point.x + leg.forward * fraction, y: point.y + leg.left * fraction }
  }

  center = Point { x: -leg.left / leg.turn, y: leg.forward / leg.turn }
  (out_x, out_y) = (point.x - center.x, point.y - center.y)

  // A slight turn has a distant center, so only the change is added. `inward` is 1 - cos.
  (sin, inward) = ((leg.turn * fraction).sin(), 2.0 * (leg.turn * fraction / 2.0).sin().powi(2))
  Point { x: point.x - (out_x * inward + out_y * sin), y: point.y + (out_x * sin - out_y * inward) }
}

fn rotated(point: Point, angle: F64) -> Point {
  (sin, cos) = (angle.sin(), angle.cos())
  Point { x: point.x * cos - point.y * sin, y: point.x * sin + point.y * cos }
}

// Whether a polygon comes within `near` of a cell between the times `since` and `until`. It follows
// the move in hops that are too short to get that near, or else no longer than 1/10,000 of a cell.
pub fn comes_near(
  polygon: [Point],
  move: Move,
  x: Int,
  y: Int,
  near: F64,
  until: F64,
  axis: Point? = none,
  since: F64 = 0.0,
) -> Bool {
  var speed = 1.0, time = since
  for leg in move.legs {
    for corner in polygon {
      radius = length(corner.x, corner.y)
      var fastest = length(leg.forward, leg.left) + leg.turn.abs() * radius
      if axis is some(center) {
        fastest += leg.turn.abs() * length(center.x, center.y) + leg.load_turn.abs() * radius
      }

      speed = max(speed, fastest)
    }
  }

  loop {
    apart = gap(polygon_at(polygon, move, time, axis), x, y)
    if apart <= near { return true }
    if time == until { return false }
    time = min(until, time + max(apart - near, 1e-4) / speed)
  }
}

fn between(edit rng: random.Rng, low: F64, high: F64) -> F64 { low + (high - low) * rng.float() }

// A polygon of 1 to 6 corners, often concave, that needn't be around the origin.
pub fn any_polygon(edit rng: random.Rng, size: F64) -> List<Point> {
  (x, y) = (between(edit rng, -size, size) / 2.0, between(edit rng, -size, size) / 2.0)
  count = 1 + rng.below(6)
  List.filled_by(count, index => {
    angle = (F64(index) + 0.9 * rng.float()) / F64(count) * 6.28
    radius = between(edit rng, 0.1, size)
    Point { x: x + radius * angle.cos(), y: y + radius * angle.sin() }
  })
}

// Up to three legs, of every kind.
pub fn any_move(edit rng: random.Rng, size: F64) -> Move {
  (x, y) = (between(edit rng, -1.0, 1.0), between(edit rng, -1.0, 1.0))
  start = Pose { x, y, heading: between(edit rng, -7.0, 7.0) }
  legs = List.filled_by(rng.below(4), _ => Leg {
    forward: if rng.chance(0.6) { between(edit rng, -size, size) } else { 0.0 },
    left: if rng.chance(0.3) { between(edit rng, -size, size) } else { 0.0 },
    turn: if rng.chance(0.7) { any_turn(edit rng) } else { 0.0 },
  })

  Move { start, legs }
}

// The same move with a load angle, and with the load fixed, held or turned in each leg.
pub fn with_any_load_turns(edit rng: random.Rng, move: Move) -> Move {
  start = Pose { ..move.start, load_angle: between(edit rng, -7.0, 7.0) }
  legs = move.legs.map(leg => {
    turns = [0.0, -leg.turn, any_turn(edit rng), any_turn(edit rng)]
    Leg { ..leg, load_turn: turns[rng.below(turns.size)] }
  })

  Move { start, legs }
}

// A leg and a fraction of it, which is often one of its ends. The move has to have a leg.
pub fn any_moment(edit rng: random.Rng, move: Move) -> (Size, F64) {
  (rng.below(move.legs.size), [0.0, 1.0, rng.float(), rng.float(), rng.float()][rng.below(5)])
}

// Often the turning point.
pub fn any_axis(edit rng: random.Rng, size: F64) -> Point {
  if rng.chance(0.3) { return Point { x: 0.0, y: 0.0 } }
  Point { x: between(edit rng, -size, size), y: between(edit rng, -size, size) }
}

// Mostly small, but now and then more than a whole circle.
fn any_turn(edit rng: random.Rng) -> F64 {
  between(edit rng, 0.1, 2.0).powi(3) * if rng.chance(0.5) { 1.0 } else { -1.0 }
}
