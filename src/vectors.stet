// Numbers, points and frames side by side, one in each lane of a vector.

import ./motion { Frame, Point }

// How many hulls are drawn side by side.
pub const lanes = 8
pub type Lanes = [F64; lanes]

// A point for each lane.
pub data Points { x: Lanes, y: Lanes }

// Unlike `min` and `max`, these take one instruction, since they make no promise about a NaN.
pub inline fn lesser(a: F64, b: F64) -> F64 {
  if a < b { a } else { b }
}

pub inline fn greater(a: F64, b: F64) -> F64 {
  if a > b { a } else { b }
}

// Moves each lane's low and high corners apart, as far as they need to hold its point.
pub inline fn widen(edit low: Points, edit high: Points, points: Points) {
  for k in 0..lanes {
    (low.x[k], low.y[k]) = (lesser(low.x[k], points.x[k]), lesser(low.y[k], points.y[k]))
    (high.x[k], high.y[k]) = (greater(high.x[k], points.x[k]), greater(high.y[k], points.y[k]))
  }
}

// The point that's this far from a to b, in each lane.
pub inline fn between(a: Points, b: Points, fractions: Lanes) -> Points {
  var points = a
  for k in 0..lanes {
    points.x[k] += fractions[k] * (b.x[k] - a.x[k])
    points.y[k] += fractions[k] * (b.y[k] - a.y[k])
  }

  points
}

// A frame for each lane.
pub data Frames { x: Lanes, y: Lanes, sin: Lanes, cos: Lanes }

pub inline fn Frames.of(frame_in: fn(Int) -> Frame) -> Frames {
  var frames = Frames { x: [0.0; lanes], y: [0.0; lanes], sin: [0.0; lanes], cos: [0.0; lanes] }
  for k in 0..lanes {
    Frame { x, y, sin, cos } = frame_in(k)
    (frames.x[k], frames.y[k], frames.sin[k], frames.cos[k]) = (x, y, sin, cos)
  }

  frames
}

pub inline fn Frames.place(self, point: Point) -> Points {
  var points = Points { x: [0.0; lanes], y: [0.0; lanes] }
  for k in 0..lanes {
    placed = Frame { x: @x[k], y: @y[k], sin: @sin[k], cos: @cos[k] }.place(point)
    (points.x[k], points.y[k]) = (placed.x, placed.y)
  }

  points
}
