// A load on a turntable, and the load's angle when there's none.

import math { pi, tau }
import sweeps { Cell, Grid, Leg, Load, Move, Outline, Point, Pose, Stop, prepare }
import ./helpers { aisle, carrier, dot, is_near, map_with, shelf, sweep_of }
import /src/plain { points }

const held_turn = Leg { turn: pi / 2.0, load_turn: -pi / 2.0 }

test "a robot can turn under a held shelf in an aisle" {
  sweep = sweep_of(:loaded, Move { legs: [held_turn] })
  (xs, ys) = (sweep.cells().map(cell => cell.x), sweep.cells().map(cell => cell.y))
  expect xs.size == 173 and xs.min() == -10 and xs.max() == 10 and ys.min() == -5 and ys.max() == 5
  expect sweep.is_clear(aisle(6), 50, 20)
  expect is_near(sweep.move.end(), Pose { heading: pi / 2.0, load_angle: -pi / 2.0 })
}

test "under a held shelf, it's the robot that hits" {
  sweep = sweep_of(:loaded, Move { legs: [held_turn] })
  block = sweep.first_block(map_with([(50, 25)]), 50, 20) else panic("it's clear")
  expect block.cell == Cell { x: 50, y: 25 } and block.part == :robot

  Stop { leg, fraction, pose } = block.last_clear else panic("it's blocked at the start")
  expect leg == 0 and 0.39 < fraction < 0.47
  expect is_near(pose, Pose { heading: fraction * pi / 2.0, load_angle: -fraction * pi / 2.0 })
}

test "a shelf that's held on a curve slides along it" {
  sweep = sweep_of(:loaded, Move { legs: [Leg { ..held_turn, forward: pi / 2.0 }] })
  cells = sweep.cells()
  expect cells.size == 439 and cells.has(Cell { x: 20, y: 13 }) and cells.has(Cell { x: 16, y: 2 })
  expect not cells.has(Cell { x: 10, y: 15 })
  expect is_near(sweep.move.end(), Pose {
    x: 1.0,
    y: 1.0,
    heading: pi / 2.0,
    load_angle: -pi / 2.0,
  })
}

test "a shelf with no load turn sweeps what a fixed one does" {
  turn = Move { legs: [Leg { turn: pi / 2.0 }] }
  sweep = sweep_of(:loaded, turn)
  expect sweep.cells().size == 309
  expect sweep.cells() == prepare(carrier() + shelf().outlines, [turn], 0.1)[0].cells()
  expect sweep.first_block(aisle(6), 50, 20)?.part == :load
}

test "a shelf that turns alone stops short of a post, and can carry on from there" {
  (sweep, map) = (
    sweep_of(:loaded, Move { legs: [Leg { load_turn: pi / 2.0 }] }),
    map_with([(50, 28)], :unknown),
  )
  block = sweep.first_block(map, 50, 20) else panic("it's clear")
  expect block.cell == Cell { x: 50, y: 28 } and block.part == :load

  Stop { leg, fraction, pose } = block.last_clear else panic("it's blocked at the start")
  expect leg == 0 and 0.66 < fraction < 0.70
  expect is_near(pose, Pose { load_angle: fraction * pi / 2.0 })
  expect sweep_of(:loaded, Move { start: pose }).is_clear(map, 50, 20)
}

test "an axis behind the turning point turns with the robot" {
  load = Load(shelf().outlines, axis: Point { x: -0.2, y: 0.0 })
  standing = Move { start: Pose { heading: pi / 2.0, load_angle: pi / 2.0 } }
  var expected = List<Cell>()
  for y in -5..=4 {
    half = if y <= 1 { 10 } else { 3 }
    for x in -half..=half { expected.push(Cell { x, y }) }
  }

  expect expected.size == 168
    and prepare(carrier(), [standing], 0.1, load: load)[0].cells() == expected
}

test "a second lap isn't the first again when the load turns" {
  load = Load([Outline(points([(0.5, 0.0)]))], axis: Point { x: 1.0, y: 0.0 })
  laps = Move { legs: [Leg { turn: 4.0 * pi, load_turn: pi }] }
  sweep = prepare(dot(), [laps], 0.1, load: load)[0]
  expect not sweep.cells().has(Cell { x: -6, y: 0 }) and not sweep.cells().has(Cell { x: 0, y: 6 })

  // Each new post is reached before all of those that are there already.
  var map = Grid(200, 40, :free), time = 1.0
  for (x, y) in reverse [(15, 0), (-14, -4), (10, 5), (-6, -4), (5, 0)] {
    map.set(50 + x, 20 + y, :blocked)
    block = sweep.first_block(map, 50, 20) else panic("it's clear")
    reached = block.last_clear?.fraction else 0.0
    expect block.cell == Cell { x: 50 + x, y: 20 + y } and reached < time
    time = reached
  }
}

test "a move's end wraps its load angle, and its heading too if it has a leg" {
  start = Pose { heading: 7.0, load_angle: 7.0 }
  expect is_near(Move { start }.end(), Pose { heading: 7.0, load_angle: 7.0 - tau })
  wrapped = Pose { heading: 7.0 - tau, load_angle: 7.0 - tau }
  expect is_near(Move { start, legs: [Leg {}] }.end(), wrapped)
}

test "with no load, a load turn draws nothing, but the end gives its angle" {
  turn = Move { start: Pose { load_angle: 3.0 }, legs: [Leg { load_turn: 1.0 }] }
  sweeps = prepare(carrier(), [turn, Move {}, Move { legs: [Leg { load_turn: 1000.0 }] }], 0.1)
  expect sweeps.all(sweep => sweep.cells() == sweeps[1].cells()) and sweeps[1].cells().size == 63
  expect turn.end().load_angle.is_near(4.0 - tau, 1e-12)
}

test "with no load, a stop gives the load's angle, and is otherwise the same" {
  (leg, map) = (Leg { forward: 0.1, turn: each(0.0, 2.0, 1000.0) }, map_with([(55, 21)]))
  turning = Move { start: Pose { load_angle: 3.0 }, legs: [Leg { ..leg, load_turn: 1000.0 }] }
  stops = prepare(carrier(), [Move { legs: [leg] }, turning], 0.1).map(sweep => {
    sweep.first_block(map, 50, 20)?.last_clear else panic("it has no stop")
  })

  Stop { fraction, pose, .. } = stops[1]
  expect Stop { ..stops[1], pose: Pose { ..pose, load_angle: 0.0 } } == stops[0]
  laps = (3.0 + 1000.0 * fraction - pose.load_angle) / tau
  expect pose.load_angle.abs() <= pi and laps.is_near(laps.round(), 1e-12)
}
