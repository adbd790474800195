// Which cell and which part are named when a move is blocked, and where the robot has to stop.

import math { pi }
import sweeps { Block, Cell, Floor, Grid, Leg, Move, Pose, Sweep }
import ./helpers { map_with, sweep_of }

test "a turn is blocked by the post that it reaches first, and not by the nearest" {
  var map = Grid(100, 41, :free)
  map.set(50, 27, :blocked)
  map.set(59, 25, :unknown)
  block = sweep_of(:fixed_shelf, Move { legs: [Leg { turn: pi / 2.0 }] }).first_block(map, 50, 20)
    else panic("it's clear")
  expect block.cell == Cell { x: 59, y: 25 }

  // The shelf's left side reaches the post's corner at (9.5, 4.5) after 0.153 radians.
  stop = block.last_clear else panic("it's blocked at the start")
  expect stop.leg == 0 and 0.105 < stop.pose.heading < 0.16
  expect stop.pose.heading.is_near(stop.fraction * pi / 2.0, 1e-12)
}

test "a move that leaves the map is blocked by the first cell beyond it" {
  there = sweep_of(:fixed_shelf, Move { legs: [Leg { forward: 0.3 }, Leg { forward: 0.92 }] })
  expect there.first_block(Grid(64, 16, :free), 41, 8) is none
  block = there.first_block(Grid(64, 16, :free), 45, 8) else panic("it's clear")
  expect block.cell.x == 64
  expect block.last_clear is some(stop) and stop.leg == 1 and 0.8 <= stop.pose.x < 0.85
}

test "a robot that's blocked where it starts has no clear pose" {
  (ahead, far) =
    (sweep_of(:fixed_shelf, Move { legs: [Leg { forward: 1.0 }] }), each(-(1 << 62), 1 << 62))
  expect ahead.first_block(Grid(64, 16), 20, 8) is some(Block { last_clear: none, .. })
  expect ahead.first_block(Grid(64, 16, :free), far, far) is some(Block { last_clear: none, .. })
}

test "the part that's named is the first to reach the cell, and the robot in a tie" {
  // The shelf's end leads when it points ahead, and the robot's when the shelf is across it.
  ahead = sweep_of(:loaded, Move { legs: [Leg { forward: 1.0 }] })
  across =
    sweep_of(:loaded, Move { start: Pose { load_angle: pi / 2.0 }, legs: [Leg { forward: 1.0 }] })
  expect ahead.first_block(map_with([(62, 20)]), 50, 20)?.part == :load
  expect across.first_block(map_with([(62, 20)]), 50, 20)?.part == :robot

  // Their sides are in line, and both are over the origin.
  sideways = sweep_of(:loaded, Move { legs: [Leg { left: 1.0 }] })
  expect sideways.first_block(map_with([(50, each(20, 28))]), 50, 20)?.part == :robot
  expect sideways.first_block(map_with([(58, each(20, 28))]), 50, 20)?.part == :load
}

// The robot's side and the shelf's are in line, so they reach each row together.
fn slide() -> Sweep { sweep_of(:loaded, Move { legs: [Leg { left: 1.0 }] }) }

const wall: List<(Int, Int)> = List.filled_by(200, x => (x, 28))

test "the robot is named if it hits a wall in the same step as its load" {
  sweep = each(slide(), slide().remainder(0, 0.25))
  block = sweep.first_block(map_with(wall), 50, 20) else panic("it's clear")
  expect block.part == :robot and block.cell.y == 28 and 46 <= block.cell.x <= 54
  expect block.last_clear is some(stop) and stop.leg == 0 and 0.39 < stop.fraction < 0.45
}

test "the robot is named if it leaves the map in the same step as its load" {
  block = slide().first_block(Grid(200, 40, :free), 50, 32) else panic("it's clear")
  expect block.part == :robot and block.cell.y == 40 and 46 <= block.cell.x <= 54
}

test "the load is named if the robot only hits in a later step" {
  var map = map_with(wall)
  map.fill(46, 28, 9, 1, :free)
  map.set(50, 29, :blocked)
  Block { cell, last_clear, part } = slide().first_block(map, 50, 20) else panic("it's clear")
  expect part == :load and cell.y == 28 and (40 <= cell.x <= 45 or 55 <= cell.x <= 60)
  expect last_clear == slide().first_block(map_with(wall), 50, 20)?.last_clear
}

test "the robot is named if it's blocked where it stands, even if its load is too" {
  var map = map_with([(42, 17)])
  expect sweep_of(:loaded, Move {}).first_block(map, 50, 20)
    == Block { cell: Cell { x: 42, y: 17 }, last_clear: none, part: :load }

  map.set(50, 20, each(Floor.blocked, Floor.unknown))
  expect sweep_of(:loaded, Move {}).first_block(map, 50, 20)
    == Block { cell: Cell { x: 50, y: 20 }, last_clear: none, part: :robot }
}

test "a cell beyond the map's edge is blamed on the part that reaches it" {
  ahead = sweep_of(:loaded, Move { legs: [Leg { forward: 1.0 }] })
  expect ahead.first_block(Grid(64, 16, :free), each(5, 50), 8)?.part == :load
  far = each(-(1 << 62), 1 << 62)
  expect ahead.first_block(Grid(64, 16, :free), far, far) is some(Block { last_clear: none, .. })
}
