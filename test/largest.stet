// Turns a beam through a full circle at the default reach, which is the largest mask that a caller
// gets without asking for more, and puts posts around it. The beam is first the robot, and then a
// load on a robot that turns the other way. Each turn is tried whole, and then while it's under
// way.

import math { tau }
import sweeps { Block, Cell, Grid, Leg, Load, Move, Outline, Part, Point, Sweep }

const radius = 2047.0
const center = 2050

data WrongAnswer { post: Cell }

fn main() {
  beam = Outline([Point { x: 0.0, y: 0.0 }, Point { x: radius, y: 0.0 }])
  turn = Move { legs: [Leg { turn: tau }] }
  try_posts(sweeps.prepare([beam], [turn], cell_size: 1.0)[0], :robot)

  (robot, load) = ([Outline.rectangle(8.0, 6.0)], Load([beam]))
  swing = Move { legs: [Leg { turn: -tau, load_turn: 2.0 * tau }] }
  try_posts(sweeps.prepare(robot, [swing], cell_size: 1.0, load: load)[0], :load)
}

fn try_posts(whole: Sweep, beam: Part) {
  try_posts_from(0.0, whole, beam)
  try_posts_from(90.5, whole.remainder(0, 90.5 / 360.0), beam)
}

// The beam has turned by `passed` degrees.
fn try_posts_from(passed: F64, sweep: Sweep, beam: Part) {
  var map = Grid(2 * center, 2 * center, :free)
  for degrees in 1..360 {
    angle = F64(degrees).to_radians()
    for distance in [100.0, 1500.0, radius - 1.0, radius + 2.0] {
      (x, y) = ((distance * angle.cos()).round(), (distance * angle.sin()).round())
      post = Cell {
        x: center + x.to_int_clamped(-center, center),
        y: center + y.to_int_clamped(-center, center),
      }

      map.set(post.x, post.y, :unknown)
      is_in_way = distance < radius and F64(degrees) > passed
      is_right = match sweep.first_block(map, center, center) {
        none => not is_in_way

        // The beam stops short of the post, by no more than about half a cell.
        some(Block { cell, last_clear: some(stop), part }) => {
          short_by = (first_touch(x, y) - stop.fraction * tau) * distance
          is_in_way and cell == post and part == beam and 0.0 < short_by < 0.52
        }

        else => false
      }

      if not is_right { fail WrongAnswer { post } }
      map.set(post.x, post.y, :free)
    }
  }
}

// How far the beam has turned when it meets the first corner of cell (x, y).
fn first_touch(x: F64, y: F64) -> F64 {
  var first = tau
  for (across, up) in [(-0.5, -0.5), (0.5, -0.5), (0.5, 0.5), (-0.5, 0.5)] {
    angle = (y + up).atan2(x + across)
    first = min(first, if angle < 0.0 { angle + tau } else { angle })
  }

  first
}
