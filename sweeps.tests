// A check on the package from end to end. Its other tests are in tests/, by subject.

import math { pi }
import random

fn mixed(digest: u64, numbers: [u64]) -> u64 {
  var result = digest
  for number in numbers {
    result = (result ^ number).rotate_left(23) *% 0x9e37_79b9_7f4a_7c15
  }

  result
}

// The digest is from the first version of the package, before any tuning. It covers each mask's
// cells, which cell is named in a tie, and every bit of each pose.
test "a warehouse robot gets the answers that it always has" {
  set_time_limit(120s)
  var rng = random.new(1), map = Grid(300, 200, :free), digest: u64 = 0
  for _ in 0..40 {
    floor: Floor = if rng.chance(0.5) { :blocked } else { :unknown }
    map.fill(rng.below(276), rng.below(180), 1 + rng.below(24), 1 + rng.below(20), floor)
  }

  robot = Outline(List.filled_by(24, corner => {
    angle = pi * F64(corner) / 12.0
    Point { x: 0.45 * angle.cos(), y: 0.45 * angle.sin() }
  }))

  kinds = [
    Leg { forward: 2.0 },
    Leg { left: -0.5 },
    Leg { forward: 1.5, turn: pi / 4.0 },
    Leg { turn: -pi / 2.0 },
  ]
  moves = List.filled_by(12, index => Move {
    start: Pose { heading: pi * F64(index / 4 * 12) / 16.0 },
    legs: [kinds[index % 4]],
  })

  for (length, width) in [(0.0, 0.0), (1.2, 1.0), (2.4, 0.7)] {
    for sweep in prepare([robot, Outline.rectangle(length, width)], moves, 0.05) {
      for cell in sweep.cells() { digest = mixed(digest, [u64.wrap(cell.x), u64.wrap(cell.y)]) }
      for _ in 0..200 {
        block = sweep.first_block(map, rng.below(300), rng.below(200)) else continue
        digest = mixed(digest, [u64.wrap(block.cell.x), u64.wrap(block.cell.y)])
        Stop { fraction, pose, .. } = block.last_clear else continue
        digest = mixed(digest, [fraction, pose.x, pose.y, pose.heading].map(x => x.bits()))
      }
    }
  }

  expect digest == 4_461_786_907_139_557_571
}

// The time at which the step after a stop ends. This is here since it reads a Sweep's own fields.
pub fn end_of_step(sweep: Sweep, stop: Stop) -> F64 {
  times = List.filled_by(steps.count_of(sweep.stops), step => time_of(sweep.stops.before(step)))
  times.first_where(time => time > time_of(stop)) else F64(sweep.move.legs.size)
}

fn time_of(stop: Stop) -> F64 { F64(stop.leg) + stop.fraction }
