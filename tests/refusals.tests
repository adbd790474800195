// What `prepare` refuses, and what it says.

import sweeps { Cell, Grid, Leg, Load, Move, Outline, Point, Pose, Refusal, Sweep, prepare }
import ./helpers { carrier, dot, robot_with_shelf, shelf, sweep_of }
import /src/plain { points }

test "bad input is refused, and the move is named" {
  robot = robot_with_shelf()
  expect prepare([], [Move {}], 0.1) fails :no_outlines
  for bad in [0.0, -0.1, F64.nan(), F64.infinity()] {
    expect prepare(robot, [Move {}], bad) fails :bad_cell_size
  }

  expect prepare(robot, [Move {}, Move { legs: [Leg { turn: F64.nan() }] }], 0.1) fails :not_finite(
    1
  )
  expect prepare(robot, [Move { start: Pose { y: F64.infinity() } }], 0.1) fails :not_finite(0)
}

test "a robot with a load still needs an outline of its own" {
  expect prepare([], [Move {}], 0.1, load: shelf()) fails :no_outlines
}

test "a load angle or a load turn that isn't finite is refused" {
  bad = each(F64.nan(), F64.infinity(), -F64.infinity())
  move = each(Move { start: Pose { load_angle: bad } }, Move { legs: [Leg { load_turn: bad }] })
  expect prepare(
    carrier(),
    [Move {}, move],
    0.1,
    load: each(none, some(shelf())),
  ) fails :not_finite(1)
}

test "with a load, a leg in which it turns may turn 100 radians and no more" {
  set_time_limit(120s)
  way = each(1.0, -1.0)
  fine = [
    Leg { turn: 100.0, load_turn: -100.0 },
    Leg { turn: 100.0, load_turn: 100.0 },
    Leg { turn: 1000.0 },
  ]
  expect prepare(
    carrier(),
    fine.map(leg => Move { legs: [leg.part(way)] }),
    0.1,
    load: shelf(),
  ) succeeds

  far = each(
    Leg { turn: 100.5, load_turn: 0.1 },
    Leg { load_turn: 100.5 },
    Leg { turn: 1e300, load_turn: 5e-324 },
  )
  moves = [Move {}, Move { legs: [Leg {}, far.part(way)] }]
  expect prepare(carrier(), moves, 0.1, load: shelf()) fails :turns_too_far(1)
  expect prepare(carrier(), moves, 0.1) succeeds
}

test "a move beyond max_reach is refused, unless that's raised" {
  far = [Move {}, Move { start: Pose { x: 500.0 } }]
  expect prepare(robot_with_shelf(), far, 0.1) fails :out_of_reach(1)
  expect prepare(robot_with_shelf(), far, 0.1, max_reach: 6000) succeeds
  expect prepare(robot_with_shelf(), [Move {}], F64.smallest_normal()) fails :out_of_reach(0)
}

test "max_reach holds for the turning point, even if the outline stays near" {
  behind = Outline.rectangle(1.0, 1.0, Point { x: -8.0, y: 0.0 })
  expect prepare([behind], [Move { legs: [Leg { forward: 10.0 }] }], 1.0, max_reach: 10) succeeds
  expect prepare(
    [behind],
    [Move { legs: [Leg { forward: 10.1 }] }],
    1.0,
    max_reach: 10,
  ) fails :out_of_reach(0)
}

test "max_reach holds for the load" {
  expect prepare(carrier(), [Move {}], 0.1, max_reach: 8, load: shelf()) fails :out_of_reach(0)
  expect prepare(carrier(), [Move {}], 0.1, max_reach: 8) succeeds
}

fn meter_from(x: F64) -> Sweep {
  prepare(carrier(), [Move { start: Pose { x }, legs: [Leg { forward: 1.0 }] }], 0.01)[0]
}

test "a chain of moves runs out of reach, unless its placement moves with it" {
  expect meter_from(19.0).cells().size == 11_041
  expect meter_from(20.0) fails :out_of_reach(0)

  var map = Grid(2200, 61, :free)
  expect meter_from(0.0).is_clear(map, 2000, 30)
  map.set(2140, 30, :blocked)
  block = meter_from(0.0).first_block(map, 2000, 30) else panic("it's clear")
  expect block.cell == Cell { x: 2140, y: 30 }
  expect block.last_clear is some(stop) and stop.leg == 0 and 0.985 < stop.fraction < 0.995
}

test "of a move's faults, a bad number is given first, then its turn, and then its reach" {
  refused = Leg { forward: 500.0, load_turn: 101.0 }
  not_finite = Leg { forward: F64.nan() }
  expect sweep_of(:loaded, Move { legs: [refused, not_finite] }) fails Refusal.not_finite(0)
  expect sweep_of(:loaded, Move { legs: [refused] }) fails :turns_too_far(0)
  expect sweep_of(:loaded, Move { legs: [Leg { ..refused, load_turn: 1.0 }] }) fails :out_of_reach(
    0
  )
}

test "of several bad moves, the first is named" {
  moves = [Move { legs: [Leg { forward: 500.0 }] }, Move { legs: [Leg { forward: F64.nan() }] }]
  expect prepare(carrier(), moves, 0.1, load: shelf()) fails :out_of_reach(0)
}

fn refusal_of<T, E: Shown>(call: fn() -> T fails E) -> Text {
  _ = call() catch refusal { return "{refusal}" }
  panic("it's accepted")
}

test "a refusal to prepare says what's wrong" {
  expect refusal_of(() => prepare([], [Move {}], 0.1)) == "there are no outlines to sweep"
  robot = carrier()
  expect refusal_of(() => prepare(robot, [Move {}], 0.0))
    == "the cell size has to be finite and more than 0, and not subnormal"
  expect refusal_of(() => Outline(points([(0.0, 0.0), (F64.nan(), 0.0)])))
    == "corner 1 of the outline isn't finite"
  expect refusal_of(() => Load([])) == "the load has no outlines"
}

expect "{Refusal.turns_too_far(1)}"
  == "move 1 turns too far: more than 100 radians in a leg with a load turn"

test "any numbers at all are either drawn or refused" (corners: [Point; 3], move: Move, size: F64) {
  shape = Outline(corners) catch _ { return }
  sweeps = prepare([shape], [move], size, max_reach: 12) catch _ { return }
  expect not sweeps[0].cells().is_empty()
}

test "any numbers at all in a load are either drawn or refused" (
  corners: [Point; 3],
  axis: Point,
  move: Move,
  size: F64,
) {
  load = Load([Outline(corners)], axis) catch _ { return }
  sweeps = prepare(dot(), [move], size, max_reach: 12, load: load) catch _ { return }

  expect not sweeps[0].cells().is_empty()
}
