// The limit on how far a move may go from its origin, which keeps its drawing from filling memory.

import ./body { Body }
import ./motion { Frame, Point }

// In cells. Up to here, the rounding errors within one leg are far smaller than the margin that's
// drawn for them.
pub type Reach = Int where 1 <= it <= 1 << 20

pub data OutOfReach {}

// Fails unless a body's corners, and the point that it turns about, are all within reach.
pub fn check_reach(body: Body, frame: Frame, reach: Reach) {
  // This runs for every step, and most are nowhere near the limit. Adding up the lengths along each
  // axis never understates a distance, and a spare cell covers any rounding, so this only skips
  // corners that would all pass.
  is_well_within = frame.x.abs() + frame.y.abs() + body.size < F64(reach - 1)
  if is_well_within { return }

  for corner in [Point { x: 0.0, y: 0.0 }] + body.corners {
    point = frame.place(corner)
    if not point.x.hypot(point.y) <= F64(reach) { fail OutOfReach {} }
  }
}
