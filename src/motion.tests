import math { pi, tau }

fn is_at(pose: Pose, x: F64, y: F64, heading: F64) -> Bool {
  pose.x.is_near(x, 1e-12) and pose.y.is_near(y, 1e-12) and pose.heading.is_near(heading, 1e-12)
}

test "a straight leg goes the way that the robot faces" {
  north = Pose { x: 1.0, y: 2.0, heading: pi / 2.0 }
  expect is_at(north.after(Leg { forward: 3.0 }), 1.0, 5.0, pi / 2.0)
  expect is_at(north.after(Leg { left: 3.0 }), -2.0, 2.0, pi / 2.0)
}

test "a quarter circle ends one radius ahead and one to the side" {
  expect is_at(Pose {}.after(Leg { forward: pi, turn: pi / 2.0 }), 2.0, 2.0, pi / 2.0)
  expect is_at(Pose {}.after(Leg { forward: pi, turn: -pi / 2.0 }), 2.0, -2.0, -pi / 2.0)
  expect is_at(Pose {}.after(Leg { forward: -pi, turn: -pi / 2.0 }), -2.0, 2.0, -pi / 2.0)
}

test "whole circles come back to the start" {
  expect is_at(Pose {}.after(Leg { forward: 9.0, turn: each(tau, -3.0 * tau) }), 0.0, 0.0, 0.0)
}

test "a nearly straight arc loses no precision" {
  expect is_at(Pose {}.after(Leg { forward: 5.0, turn: each(1e-15, 5e-324) }), 5.0, 0.0, 0.0)
}

test "a small turn isn't lost in a huge heading" {
  pose = Pose { heading: 1e20 }
  expect is_at(pose.after(Leg { turn: 0.25 }), 0.0, 0.0, pose.after(Leg {}).heading + 0.25)
}

test "a small load turn isn't lost in a huge load angle" {
  start = Pose { load_angle: 1e20 }
  turned = Move { start, legs: [Leg { load_turn: 0.25 }] }.end()
  expect turned.load_angle.is_near(Move { start }.end().load_angle + 0.25, 1e-12)
}

test "neither of a load's two angles is lost if the other is huge" {
  pose = each(Pose { heading: 1e20, load_angle: 0.25 }, Pose { heading: 0.25, load_angle: 1e20 })
  tip = pose.load_frame(Point { x: 0.0, y: 0.0 }).place(Point { x: 1.0, y: 0.0 })
  expected = Pose { heading: 1e20 }.after(Leg { turn: 0.25 }).place(Point { x: 1.0, y: 0.0 })
  expect tip.x.is_near(expected.x, 1e-12) and tip.y.is_near(expected.y, 1e-12)
}

test "load turns add up to an angle between -pi and pi, and don't move the robot" (
  start: i8,
  turns: List<i8>,
) {
  legs = turns.map(turn => Leg { forward: 1.0, turn: 0.5, load_turn: F64(turn) })
  end = Move { start: Pose { load_angle: F64(start) }, legs }.end()
  laps = (F64(start + turns.sum(turn => Int(turn))) - end.load_angle) / tau
  expect end.load_angle.abs() <= pi and laps.is_near(laps.round(), 1e-12)
  expect Pose { ..end, load_angle: 0.0 }
    == Move { legs: legs.map(leg => Leg { ..leg, load_turn: 0.0 }) }.end()
}

test "a leg in two pieces ends where the whole leg does" (forward: i8, left: i8, turn: i8) {
  leg = Leg { forward: F64(forward), left: F64(left), turn: F64(turn) / 8.0 }
  start = Pose { x: 1.0, y: -2.0, heading: 0.7 }
  end = start.after(leg)
  pieces = Move { start, legs: [leg.part(0.25), leg.part(0.75)] }
  expect is_at(pieces.end(), end.x, end.y, end.heading)
}

test "a track has exactly the poses that its leg leads to" (
  start: [i8; 4],
  rates: [i8; 4],
  tick: u8,
) {
  pose = Pose {
    x: F64(start[0]) / 7.0,
    y: F64(start[1]) / 7.0,
    heading: F64(start[2]) / 7.0,
    load_angle: F64(start[3]) / 7.0,
  }

  leg = Leg {
    forward: each(0.0, F64(rates[0]) / 9.0),
    left: each(0.0, F64(rates[1]) / 9.0),
    turn: each(0.0, F64(rates[2]) / 9.0),
    load_turn: each(0.0, F64(rates[3]) / 9.0),
  }

  fraction = F64(tick) / 255.0
  expect Track(pose, leg).pose_at(fraction) == pose.after(leg.part(fraction))
}

test "a track gives a zero the same sign as its leg does" (heading: i8, turn: i8) {
  pose = Pose { x: each(0.0, -0.0), y: each(0.0, -0.0), heading: F64(heading) / 7.0 }
  leg = Leg { forward: each(0.0, -0.0), turn: F64(turn) / 9.0 }
  (found, expected) = (Track(pose, leg).pose_at(0.5), pose.after(leg.part(0.5)))
  expect found.x.bits() == expected.x.bits() and found.y.bits() == expected.y.bits()
}
