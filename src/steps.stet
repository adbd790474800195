// Cuts a move into steps that are short enough to draw with straight lines.
//
// A step's lengths are in cells.

import math { tau }
import ./motion { Leg, Move, Point, Pose }

// No point of the robot travels further than this in one step.
pub const max_travel = 0.5

// No point of the robot strays further than this from the straight line between a step's two ends.
pub const max_bulge = 1.0 / 512.0

// How far a move may go from its origin, in cells. Up to here, rounding errors are far smaller than
// the margin that's drawn for them.
pub type Reach = Int where 1 <= it <= 1 << 20

pub data OutOfReach {}

// A moment in a move, which is `fraction` of the way through the leg with that index. The pose is
// measured as the move's start is, and is in the move's own unit.
pub data Stop { leg: Size, fraction: F64, pose: Pose }

pub data Step { start: Stop, from: Pose, motion: Leg }

pub fn Step.to(self) -> Pose { @from.after(@motion) }

// The corners are those of all the outlines, in cells.
pub fn cut(move: Move, corners: [Point], cell_size: F64, reach: Reach) -> List<Step> {
  var steps = List<Step>(), start = move.start
  check_reach(pose_in_cells(start, cell_size), corners, reach)
  for index, leg in move.legs {
    // A leg that turns more than once only goes over its first lap again.
    lap = min(1.0, tau / leg.turn.abs())
    motion = leg_in_cells(leg.part(lap), cell_size)
    count = step_count(motion, corners, reach)
    for done in 0..count {
      fraction = lap * (F64(done) / F64(count))
      pose = start.after(leg.part(fraction))
      step = Step {
        start: Stop { leg: index, fraction, pose },
        from: pose_in_cells(pose, cell_size),
        motion: motion.part(1.0 / F64(count)),
      }

      check_reach(step.to(), corners, reach)
      steps.push(step)
    }

    start = start.after(leg)
  }

  steps
}

fn step_count(leg: Leg, corners: [Point], reach: Reach) -> Int {
  var farthest = 0.0
  for corner in corners { farthest = max(farthest, travel(leg, corner)) }

  // No circle within reach is this long. The test is written so that a NaN fails it.
  if not farthest <= 7.0 * F64(reach) { fail OutOfReach {} }

  // Twice as many steps have a quarter of the bulge.
  count = max(farthest / max_travel, (bulge(leg, farthest) / max_bulge).sqrt())
  max(1, count.ceil().to_int() else panic("a lap within reach has a finite length"))
}

fn check_reach(pose: Pose, corners: [Point], reach: Reach) {
  for corner in [Point { x: 0.0, y: 0.0 }] + corners {
    point = pose.place(corner)
    if not point.x.hypot(point.y) <= F64(reach) { fail OutOfReach {} }
  }
}

// How a point of the robot moves during a leg, along the robot's own axes. It's the same
// throughout.
pub fn velocity(leg: Leg, point: Point) -> Point {
  Point { x: leg.forward - leg.turn * point.y, y: leg.left + leg.turn * point.x }
}

// The length of the arc that a point of the robot follows during a leg. Of all the points on an
// edge, one of its ends goes furthest.
pub fn travel(leg: Leg, point: Point) -> F64 {
  moving = velocity(leg, point)
  moving.x.hypot(moving.y)
}

// The furthest that a point on an arc of this length gets from one that takes the straight line
// between its ends. That's at most an eighth of its acceleration, which is its speed times the
// turn.
pub fn bulge(leg: Leg, length: F64) -> F64 { length * leg.turn.abs() / 8.0 }

pub fn point_in_cells(point: Point, cell_size: F64) -> Point {
  Point { x: point.x / cell_size, y: point.y / cell_size }
}

pub fn pose_in_cells(pose: Pose, cell_size: F64) -> Pose {
  Pose { ..pose, x: pose.x / cell_size, y: pose.y / cell_size }
}

fn leg_in_cells(leg: Leg, cell_size: F64) -> Leg {
  Leg { ..leg, forward: leg.forward / cell_size, left: leg.left / cell_size }
}
