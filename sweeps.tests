import math { pi }

fn robot_with_shelf() -> List<Outline> {
  [Outline.rectangle(0.9, 0.8), Outline.rectangle(2.0, 0.6)]
}

fn sweep_of(legs: [Leg]) -> Sweep { prepare(robot_with_shelf(), [Move { legs }], 0.1)[0] }

// A lane along x, with this many free rows on each side of row 20.
fn lane(room: Int, sides: Floor) -> Grid {
  var map = Grid(200, 41, sides)
  map.fill(0, 20 - room, 200, 2 * room + 1, :free)
  map
}

test "a shelf that fits a lane needs a far wider one to turn in" {
  sides = each(Floor.blocked, Floor.unknown)
  (ahead, turn) = (sweep_of([Leg { forward: 1.0 }]), sweep_of([Leg { turn: pi / 2.0 }]))
  for x in 20..150 {
    expect ahead.is_clear(lane(4, sides), x, 20) and not ahead.is_clear(lane(3, sides), x, 20)
  }

  // The shelf's corners are 10.44 cells from its center.
  expect turn.is_clear(lane(10, sides), 64, 20) and not turn.is_clear(lane(9, sides), 64, 20)
}

test "a move is blocked by each edge of the map" {
  (map, ahead) = (Grid(64, 16, :free), sweep_of([Leg { forward: 1.0 }]))
  for y in -20..40 {
    for x in -30..100 {
      expect ahead.is_clear(map, x, y) == (10 <= x <= 43 and 4 <= y <= 11)
    }
  }
}

test "each move gets its own sweep, in order" {
  moves = [Move {}, Move { start: Pose { x: 2.0 }, legs: [Leg { left: 1.0 }] }]
  sweeps = prepare([Outline.rectangle(0.5, 0.5)], moves, 1.0)
  expect sweeps.map(sweep => sweep.move) == moves
  expect sweeps[0].cells() == [Cell { x: 0, y: 0 }]
  expect sweeps[1].cells() == [Cell { x: 2, y: 0 }, Cell { x: 2, y: 1 }]
}

test "bad input is refused, and the move is named" {
  robot = robot_with_shelf()
  expect prepare([], [Move {}], 0.1) fails :no_outlines
  for bad in [0.0, -0.1, F64.nan(), F64.infinity()] {
    expect prepare(robot, [Move {}], bad) fails :bad_cell_size
  }

  expect prepare(robot, [Move {}, Move { legs: [Leg { turn: F64.nan() }] }], 0.1) fails :not_finite(
    1
  )
  expect prepare(robot, [Move { start: Pose { y: F64.infinity() } }], 0.1) fails :not_finite(0)
}

test "a move beyond max_reach is refused, unless that's raised" {
  far = [Move {}, Move { start: Pose { x: 500.0 } }]
  expect prepare(robot_with_shelf(), far, 0.1) fails :out_of_reach(1)
  expect prepare(robot_with_shelf(), far, 0.1, max_reach: 6000) succeeds
  expect prepare(robot_with_shelf(), [Move {}], 5e-324) fails :out_of_reach(0)
}

test "any numbers at all are either drawn or refused" (corners: [Point; 3], move: Move, size: F64) {
  shape = Outline(corners) catch _ { return }
  sweeps = prepare([shape], [move], size, max_reach: 12) catch _ { return }
  expect not sweeps[0].cells().is_empty()
}
