// Where a robot is, and how it moves.
//
// Lengths are in any one unit, such as meters. Angles are in radians, from +x toward +y.

import math { pi, tau }

pub data Point { x: F64, y: F64 }

// `load_angle` is measured from the robot's heading. At 0, the load's +x points ahead.
pub data Pose { x: F64 = 0.0, y: F64 = 0.0, heading: F64 = 0.0, load_angle: F64 = 0.0 }

// A stage of a move in which the robot drives, slides and turns at steady rates. `forward` alone is
// a straight line, `turn` alone is a turn on the spot, and the two together are an arc whose length
// is `forward`. Negative numbers go backward, right and clockwise.
//
// Meanwhile the load's angle changes steadily by `load_turn`. If that's the opposite of `turn`, the
// load keeps its heading.
pub data Leg { forward: F64 = 0.0, left: F64 = 0.0, turn: F64 = 0.0, load_turn: F64 = 0.0 }

// `start` is measured from the center of the cell at which the move is placed. A move with no legs
// stands still.
pub data Move { start: Pose = Pose {}, legs: List<Leg> = [] }

// Where the robot is when the move is over. The load's angle is between -pi and pi.
pub fn Move.end(self) -> Pose {
  var pose = Pose { ..@start, load_angle: wrapped(@start.load_angle) }
  for leg in @legs { pose = pose.after(leg) }
  pose
}

pub fn Move.is_finite(self) -> Bool {
  [@start.x, @start.y, @start.heading, @start.load_angle].all(number => number.is_finite())
    and @legs.all(
      leg => [leg.forward, leg.left, leg.turn, leg.load_turn].all(number => number.is_finite())
    )
}

// Where a leg takes the robot from here. The new heading and load angle are between -pi and pi.
pub fn Pose.after(self, leg: Leg) -> Pose {
  // An arc's chord points halfway through its turn. Working from the chord, and not from the arc's
  // center, stays accurate when the arc is nearly straight.
  half = leg.turn / 2.0
  shrink = if half == 0.0 { 1.0 } else { half.sin_full_range() / half }
  chord = Point { x: leg.forward * shrink, y: leg.left * shrink }
  end = Pose { ..self, heading: wrapped(@heading) + wrapped(half) }.place(chord)
  Pose {
    x: end.x,
    y: end.y,
    heading: wrapped(wrapped(@heading) + wrapped(leg.turn)),
    load_angle: wrapped(wrapped(@load_angle) + wrapped(leg.load_turn)),
  }
}

// Where a point of the robot is on the floor. The robot's own +x is ahead, and its +y is left.
pub fn Pose.place(self, point: Point) -> Point { @frame().place(point) }

// Where a load that turns about this point of the robot is on the floor, and which way it faces.
internal fn Pose.load_frame(self, axis: Point) -> Frame {
  Point { x, y } = @place(axis)
  Pose { x, y, heading: wrapped(@heading) + wrapped(@load_angle) }.frame()
}

// A pose whose sine and cosine have been worked out, for placing many points.
internal data Frame { x: F64, y: F64, sin: F64, cos: F64 }

internal fn Pose.frame(self) -> Frame {
  Frame { x: @x, y: @y, sin: @heading.sin_full_range(), cos: @heading.cos_full_range() }
}

internal fn Frame.place(self, point: Point) -> Point {
  Point { x: @x + (point.x * @cos - point.y * @sin), y: @y + (point.x * @sin + point.y * @cos) }
}

// A leg from a given pose, ready for finding many poses along it.
internal type Track {
  internal readonly leg: Leg,
  heading: F64,
  load_angle: F64,
  internal readonly start: Frame,
  needs_sines: Bool,
}

internal fn Track.new(start: Pose, leg: Leg) -> Track {
  (heading, load_angle) = (wrapped(start.heading), wrapped(start.load_angle))

  // Even on the spot, a sine decides whether a start of -0 keeps its sign.
  is_on_spot = leg.forward == 0.0
    and leg.left == 0.0
    and not is_minus_zero(start.x)
    and not is_minus_zero(start.y)
  needs_sines = leg.turn != 0.0 and not is_on_spot
  Track { leg, heading, load_angle, start: Pose { ..start, heading }.frame(), needs_sines }
}

fn is_minus_zero(number: F64) -> Bool { number.bits() == u64(1) << 63 }

// The pose after the first `fraction` of the leg. It's exactly what `Pose.after` gives, but a line
// or a turn on the spot takes no sines.
internal fn Track.pose_at(self, fraction: F64) -> Pose {
  so_far = @leg.part(fraction)
  if @needs_sines {
    start = Pose { x: @start.x, y: @start.y, heading: @heading, load_angle: @load_angle }
    return start.after(so_far)
  }

  end = @start.place(Point { x: so_far.forward, y: so_far.left })
  Pose {
    x: end.x,
    y: end.y,
    heading: wrapped(@heading + wrapped(so_far.turn)),
    load_angle: wrapped(@load_angle + wrapped(so_far.load_turn)),
  }
}

// Rounding can't take a position that's this large to infinity.
const safely_finite = F64.max_value() * (1.0 - 1e-14)

// Whether `pose_at` gives a finite position for every fraction from 0 to 1.
internal fn Track.stays_finite(self) -> Bool {
  Leg { forward, left, turn, .. } = @leg
  if max(@start.x.abs(), @start.y.abs()) + forward.abs() + left.abs() <= safely_finite {
    return true
  }

  // With just one kind of motion, not even rounding takes the robot past its end.
  if [forward, left, turn].count(rate => rate != 0.0) <= 1 {
    end = @pose_at(1.0)
    return end.x.is_finite() and end.y.is_finite()
  }

  // A position is worked out from its distance from the start, so that has to be finite too.
  @furthest_fractions().all(fraction => {
    Pose { x, y, .. } = @pose_at(fraction)
    [x, y, x - @start.x, y - @start.y].all(length => length.abs() <= safely_finite)
  })
}

// Where x or y may be furthest from its start: at the end, and wherever an arc first runs along an
// axis.
fn Track.furthest_fractions(self) -> List<F64> {
  var fractions: List<F64> = [1.0]
  direction = @heading + @leg.left.atan2(@leg.forward)
  for quarters in 0..4 {
    angle = ((F64(quarters) * pi / 2.0 - direction) * @leg.turn.sign()).floor_mod(tau)
    if 0.0 < angle < @leg.turn.abs() { fractions.push(angle / @leg.turn.abs()) }
  }

  fractions
}

// The same direction as an angle between -pi and pi, so that adding to it loses no precision.
fn wrapped(angle: F64) -> F64 {
  if angle.abs() <= pi { angle } else { angle.sin_full_range().atan2(angle.cos_full_range()) }
}

// The first `fraction` of a leg.
pub fn Leg.part(self, fraction: F64) -> Leg {
  Leg {
    forward: @forward * fraction,
    left: @left * fraction,
    turn: @turn * fraction,
    load_turn: @load_turn * fraction,
  }
}
