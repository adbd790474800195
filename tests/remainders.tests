// What's left of a move that's under way.

import math { pi, tau }
import sweeps { BadMoment, Block, Cell, Grid, Leg, Move, Outline, Pose, Stop, Sweep, prepare }
import ./helpers { carrier, cells_in, is_near, map_with, shelf, sweep_of }
import /src/plain { points }

fn drive() -> Sweep { sweep_of(:loaded, Move { legs: [Leg { forward: 2.0 }] }) }

// What's left of the drive at 0.75, whether it's cut once or twice.
fn last_quarter() -> Sweep { each(drive(), drive().remainder(0, 0.25)).remainder(0, 0.75) }

fn two_legs() -> Sweep {
  sweep_of(:bare, Move { legs: [Leg { forward: 1.0 }, Leg { left: 1.0 }] })
}

test "a cart behind the robot doesn't block what's left" {
  var map = map_with([(42, 20)])
  map.set(54, 20, :unknown)
  rest = last_quarter()
  expect drive().cells().size == 287 and not drive().is_clear(map, 50, 20)
  expect rest.cells().size == 182 and rest.cells() == cells_in(5, 30, -3, 3)
  expect rest.is_clear(map, 50, 20) and rest.first_block(map, 50, 20) is none
  expect rest.move == drive().move
}

test "a map's edge that's behind the robot doesn't block what's left" {
  map = Grid(64, 16, :free)
  expect not drive().is_clear(map, -5, 8) and last_quarter().is_clear(map, -5, 8)
  expect not last_quarter().is_clear(map, -6, 8)
}

test "a cart ahead blocks what's left, with a stop that's measured as the whole move's is" {
  map = map_with([(42, 20), (78, 20)])
  block = last_quarter().first_block(map, 50, 20) else panic("it's clear")
  expect block.cell == Cell { x: 78, y: 20 } and block.part == :load

  Stop { leg, fraction, pose } = block.last_clear else panic("it's blocked at the start")
  expect leg == 0 and 0.84 < fraction < 0.875 and is_near(pose, Pose { x: fraction * 2.0 })
  expect block == drive().first_block(map_with([(78, 20)]), 50, 20)
}

test "what's left has no stop if it's blocked where it is" {
  expect last_quarter().first_block(map_with([(55, 20)]), 50, 20)
    == Block { cell: Cell { x: 55, y: 20 }, last_clear: none, part: :load }
}

test "all of a move is left at its start, and only where it stands at its end" {
  expect drive().remainder(0, each(0.0, -0.0)).cells() == drive().cells()
  end = drive().remainder(0, 1.0)
  expect end.cells().size == 147 and end.cells() == cells_in(10, 30, -3, 3)
  expect end.first_block(map_with([(80, 23)]), 50, 20) is some(Block { last_clear: none, .. })
}

test "a robot can't back away from a cell that it touches, but is clear once it has left" {
  back = prepare([Outline.rectangle(0.7, 0.6)], [Move { legs: [Leg { forward: -1.0 }] }], 0.1)[0]
  map = map_with([(54, 20)])
  expect back.first_block(map, 50, 20)
    == Block { cell: Cell { x: 54, y: 20 }, last_clear: none, part: :robot }
  expect back.remainder(0, 0.01).is_clear(map, 50, 20)
}

test "floor that's been passed still blocks a move that comes back to it" {
  there_and_back = sweep_of(:loaded, Move { legs: [Leg { forward: 2.0 }, Leg { forward: -2.0 }] })
  map = map_with([(42, 20)])
  block = there_and_back.remainder(0, 0.75).first_block(map, 50, 20) else panic("it's clear")
  expect block.last_clear is some(stop) and stop.leg == 1 and 0.84 < stop.fraction < 0.875

  // The shelf's tail swings to where its nose was.
  half_turn = sweep_of(:loaded, Move { legs: [Leg { load_turn: pi }] })
  expect half_turn.remainder(0, 0.5).first_block(map, 50, 20)?.last_clear is not none
}

test "what's left in a later leg has stops in that leg" {
  rest = two_legs().remainder(1, 0.5)
  expect rest.cells().size == 108 and rest.cells() == cells_in(6, 14, 2, 13)
  block = rest.first_block(map_with([(60, 20), (60, 32)]), 50, 20) else panic("it's clear")
  expect block.cell == Cell { x: 60, y: 32 } and block.part == :robot

  Stop { leg, fraction, pose } = block.last_clear else panic("it's blocked at the start")
  expect leg == 1 and 0.79 < fraction < 0.85 and is_near(pose, Pose { x: 1.0, y: fraction })
}

test "what's left of a shelf's turn starts from the angle that it has reached" {
  rest = sweep_of(:loaded, Move { legs: [Leg { load_turn: pi / 2.0 }] }).remainder(0, 0.5)
  var map = map_with([(58, 20)])
  expect rest.is_clear(map, 50, 20)
  map.set(50, 28, :unknown)
  block = rest.first_block(map, 50, 20) else panic("it's clear")
  expect block.cell == Cell { x: 50, y: 28 } and block.part == :load

  Stop { leg, fraction, pose } = block.last_clear else panic("it's blocked at the start")
  expect leg == 0 and 0.66 < fraction < 0.70
  expect is_near(pose, Pose { load_angle: fraction * pi / 2.0 })
}

test "what's left of a spin has its whole circle, until less than a lap is left" {
  turn = each(1000.0, -1e9, 1e300)
  spin = sweep_of(:loaded, Move { legs: [Leg { turn }] })
  rest = spin.remainder(0, each(0.001, 0.5, 0.99))
  expect rest.cells() == spin.cells()
  expect spin.remainder(0, 1.0).cells()
    == sweep_of(:loaded, Move { start: spin.move.end() }).cells()
}

test "with no load, a stop in what's left of a spin gives the load's angle" {
  move = Move { start: Pose { load_angle: 3.0 }, legs: [Leg { turn: 10.0 * tau, load_turn: 7.0 }] }
  rest = sweep_of(:bare, move).remainder(0, 0.5)
  stop = rest.first_block(map_with([(50, 25)]), 50, 20)?.last_clear else panic("no stop")
  expect 0.5 < stop.fraction < 0.525
  expect is_near(stop.pose, move.start.after(move.legs[0].part(stop.fraction)))
}

// The arc only just misses the cart.
test "what's left of a clear arc is clear" {
  move = Move { start: Pose { heading: 0.1 }, legs: [Leg { forward: 0.3, turn: 1.9 }] }
  (whole, map) = (sweep_of(:bare, move), map_with([(49, 15)]))
  expect whole.is_clear(map, 50, 20)
  expect whole.remainder(0, F64(each(0..=100)) / 100.0).is_clear(map, 50, 20)
}

test "what's left of more than a clear lap is clear, however often it's cut" {
  whole = sweep_of(:loaded, Move {
    start: Pose { heading: 0.2 },
    legs: [Leg { forward: 1.2, turn: 7.0 }],
  })

  map = map_with([(61, 19)])
  expect whole.is_clear(map, 50, 20)
  expect whole.remainder(0, 0.5).is_clear(map, 50, 20)
  expect whole.remainder(0, 0.5).remainder(0, 0.75).is_clear(map, 50, 20)
}

test "the end of one leg and the start of the next are the same moment" {
  (leg, fraction) = each((0, 1.0), (1, 0.0))
  rest = two_legs().remainder(leg, fraction)
  expect rest.cells().size == 153 and rest.cells() == cells_in(6, 14, -3, 13)
  expect rest.remainder(0, 1.0).cells() == rest.cells()
  expect rest.remainder(1, each(0.0, -0.0)).cells() == rest.cells()
  expect rest.remainder(0, 0.999) fails :too_early
}

test "a leg that goes nowhere has the same cells left throughout, but its start is earlier" {
  move = Move { legs: [Leg { forward: 1.0 }, Leg {}, Leg { forward: 1.0 }] }
  whole = sweep_of(:bare, move)
  (at_start, at_end) = (whole.remainder(1, 0.0), whole.remainder(1, 1.0))
  expect at_start.cells().size == 133 and at_start.cells() == cells_in(6, 24, -3, 3)
  expect at_end.cells() == at_start.cells()
  expect at_start.remainder(1, 1.0).cells() == at_end.cells()
  expect at_end.remainder(1, 0.0) fails :too_early
}

test "what's left can be cut again at the same moment, but not at an earlier one" {
  rest = drive().remainder(0, 0.25)
  expect rest.remainder(0, 0.25).cells() == rest.cells()
  expect rest.remainder(0, 0.1) fails :too_early
  expect two_legs().remainder(1, 0.5).remainder(0, each(0.75, 1.0)) fails :too_early
  expect two_legs().remainder(0, 0.5).remainder(1, 0.25) succeeds
}

test "a moment that isn't in the move is refused" {
  sweep = each(drive(), drive().remainder(0, 0.5))
  for leg in [1, -1, Int.max_value(), Int.min_value()] {
    expect sweep.remainder(leg, 0.0) fails :no_such_leg
  }

  for fraction in [-0.1, 1.1, F64.nan(), F64.infinity(), -5e-324] {
    expect sweep.remainder(0, fraction) fails :bad_fraction
  }

  expect sweep_of(:loaded, Move {}).remainder(0, 0.0) fails :no_such_leg
}

test "of a moment's faults, its leg is given first, then its fraction, and then being early" {
  rest = sweep_of(:bare, Move { legs: [Leg { forward: 2.0 }] }).remainder(0, 0.5)
  expect rest.remainder(-1, 2.0) fails :no_such_leg
  expect rest.remainder(0, -0.5) fails :bad_fraction
  expect rest.remainder(0, 0.25) fails :too_early
}

test "a refusal to cut says what's wrong" {
  expect "{BadMoment.no_such_leg}" == "the move has no such leg"
  expect "{BadMoment.bad_fraction}" == "the fraction has to be a number from 0 to 1"
  expect "{BadMoment.too_early}" == "the moment is earlier than the start of what's left"
}

// The point is beyond the reach only between the ends of two steps, where prepare doesn't look.
test "what's left is never refused for its reach" {
  move = Move { start: Pose { x: 5.0001, heading: -0.025 }, legs: [Leg { turn: each(0.05, 20.0) }] }
  whole = prepare([Outline(points([(5.0, 0.0)]))], [move], 1.0, max_reach: 10)[0]
  expect whole.remainder(0, 0.025 / move.legs[0].turn).cells().has(Cell { x: 10, y: 0 })
}

test "any fraction of any turn is either drawn or refused" (
  turn: F64,
  load_turn: F64,
  fraction: F64,
) {
  move = Move { legs: [Leg { forward: 1.0, turn, load_turn: each(0.0, load_turn) }, Leg {}] }
  sweeps = prepare(carrier(), [move], 0.5, 12, each(none, some(shelf()))) catch _ { return }
  for tried in [fraction, 1.0 / fraction, 1.0 - 1.0 / fraction] {
    if 0.0 <= tried <= 1.0 {
      expect not sweeps[0].remainder(0, tried).cells().is_empty()
    } else {
      expect sweeps[0].remainder(0, tried) fails :bad_fraction
    }
  }
}

const built_in_drive: Sweep = drive() catch _ { panic("the drive is valid") }

test "a sweep can be prepared when a program is built, and cut when it runs" {
  expect built_in_drive.remainder(0, 0.75).cells() == cells_in(5, 30, -3, 3)
}
