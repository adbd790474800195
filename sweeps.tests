import math { pi, tau }
import random
import ./src/plain {
  any_axis, any_moment, any_move, any_polygon, comes_near, length, points, polygon_at,
  with_any_load_turns,
}
import ./tests/scene { Scene }
import ./tests/helpers {
  aisle, carrier, cells_in, dot, is_near, map_with, robot_with_shelf, shelf, sweep_of,
}

// The time at which the step after a stop ends. This is here since it reads a Sweep's own fields.
pub fn end_of_step(sweep: Sweep, stop: Stop) -> F64 {
  times = List.filled_by(steps.count_of(sweep.stops), step => time_of(sweep.stops.before(step)))
  times.first_where(time => time > time_of(stop)) else F64(sweep.move.legs.size)
}

fn time_of(stop: Stop) -> F64 { F64(stop.leg) + stop.fraction }

// With cells of 5e-324, this arc's mask used to lack cell (2, 1).
test "a cell size is refused if it's too small to draw with" {
  arc = Scene {
    polygons: [points([(0.0, 0.0)])],
    move: Move { legs: [Leg { forward: 9.0, left: 2.0, turn: 1.0 }] },
    center: Cell { x: 0, y: 0 },
  }

  expect arc.sweep(each(5e-324, F64.smallest_normal() / 2.0)) fails :bad_cell_size
  arc.expect_right_about_each_post(F64.smallest_normal())
}

test "rounding doesn't lose a touched border at the greatest reach" {
  (far, cell_size) = (each(0..40) + (1 << 20) - 50, each(0.1, 0.05, 0.3))
  move = Move { start: Pose { x: F64(far) * cell_size }, legs: [Leg { forward: 2.0 * cell_size }] }
  square = Outline.rectangle(cell_size, cell_size)
  expect prepare([square], [move], cell_size, max_reach: 1 << 20)[0].cells()
    == List.filled_by(15, at => Cell { x: far - 1 + at % 5, y: at / 5 - 1 })
}

// Each leg's end is rounded down here, and together they lose 4 millionths of a cell.
fn creep() -> Sweep {
  move = Move { start: Pose { x: 1_000_000.5 }, legs: List.filled(100_000, Leg { forward: 1e-5 }) }
  prepare(dot(), [move], 1.0, max_reach: 1 << 20)[0]
}

test "a move of many short legs touches the border that it ends on" {
  set_time_limit(120s)
  expect creep().cells() == List.filled_by(3, at => Cell { x: 1_000_000 + at, y: 0 })
}

// Equal pieces are all rounded the same way, so their errors add up as fast as they can.
test "however finely a leg is split, its mask has the cells that it ends on" {
  set_time_limit(120s)
  var rng = random.new(u64(each(0..16)))
  (pieces, far) = (1 << 15, Cell { x: rng.between(600_000, 740_000), y: -740_000 })

  // The robot is either far away, or at the origin with its outline on a long arm.
  has_arm = each(false, true)
  arm = if has_arm { 1_040_000.0 } else { 0.0 }
  var start = Pose { heading: 6.0 * rng.float() - 3.0 }
  whole = Leg {
    forward: rng.float(),
    left: rng.float(),
    turn: each(0.0, rng.float() / (1.0 + arm)),
  }

  // Start it so that a speck ends on the corner between four cells.
  speck = points([(arm - 1e-7, -1e-7), (arm + 1e-7, -1e-7), (arm + 1e-7, 1e-7), (arm - 1e-7, 1e-7)])
  end = polygon_at(points([(arm, 0.0)]), Move { start, legs: [whole] }, 1.0)[0]
  cell = if has_arm {
    Cell { x: end.x.to_int_clamped(), y: end.y.to_int_clamped() }
  } else {
    far
  }

  (start.x, start.y) = (F64(cell.x) + 0.5 - end.x, F64(cell.y) + 0.5 - end.y)

  move = Move { start, legs: List.filled(pieces, whole.part(1.0 / F64(pieces))) }
  cells = prepare([Outline(speck)], [move], 1.0, max_reach: 1 << 20)[0].cells()
  for k in 0..4 {
    expect cells.has(Cell { x: cell.x + k % 2, y: cell.y + k / 2 })
  }

  for Cell { x, y } in cells {
    expect comes_near(speck, Move { start, legs: [whole] }, x, y, 0.02, 1.0)
  }
}

// Equal load turns are all rounded the same way too, and a long arm makes the most of that.
test "however finely a load turn is split, its mask has the cells that it ends on" {
  set_time_limit(120s)
  var rng = random.new(u64(each(0..16)))
  (pieces, arm) = (1 << 15, 1_040_000.0)
  var start = Pose { load_angle: 6.0 * rng.float() - 3.0 }
  whole = Leg { load_turn: rng.float() / arm }

  // Start it so that the load ends on the corner between four cells.
  (origin, tip) = (points([(0.0, 0.0)]), points([(arm, 0.0)]))
  end = polygon_at(tip, Move { start, legs: [whole] }, 1.0, origin[0])[0]
  cell = Cell { x: end.x.to_int_clamped(), y: end.y.to_int_clamped() }
  (start.x, start.y) = (F64(cell.x) + 0.5 - end.x, F64(cell.y) + 0.5 - end.y)

  // The robot is beside the load, to keep the mask small.
  beside = polygon_at(tip, Move { start }, 0.0, origin[0]).map(at => Point { ..at, y: at.y + 9.0 })
  move = Move { start, legs: List.filled(pieces, whole.part(1.0 / F64(pieces))) }
  cells = prepare([Outline(beside)], [move], 1.0, 1 << 20, Load([Outline(tip)]))[0].cells()
  for k in 0..4 {
    expect cells.has(Cell { x: cell.x + k % 2, y: cell.y + k / 2 })
  }
}

test "with no load, a load turn draws nothing, but the end gives its angle" {
  turn = Move { start: Pose { load_angle: 3.0 }, legs: [Leg { load_turn: 1.0 }] }
  sweeps = prepare(carrier(), [turn, Move {}, Move { legs: [Leg { load_turn: 1000.0 }] }], 0.1)
  expect sweeps.all(sweep => sweep.cells() == sweeps[1].cells()) and sweeps[1].cells().size == 63
  expect turn.end().load_angle.is_near(4.0 - tau, 1e-12)
}

test "with no load, a stop gives the load's angle, and is otherwise the same" {
  (leg, map) = (Leg { forward: 0.1, turn: each(0.0, 2.0, 1000.0) }, map_with([(55, 21)]))
  turning = Move { start: Pose { load_angle: 3.0 }, legs: [Leg { ..leg, load_turn: 1000.0 }] }
  stops = prepare(carrier(), [Move { legs: [leg] }, turning], 0.1).map(sweep => {
    sweep.first_block(map, 50, 20)?.last_clear else panic("it has no stop")
  })

  Stop { fraction, pose, .. } = stops[1]
  expect Stop { ..stops[1], pose: Pose { ..pose, load_angle: 0.0 } } == stops[0]
  laps = (3.0 + 1000.0 * fraction - pose.load_angle) / tau
  expect pose.load_angle.abs() <= pi and laps.is_near(laps.round(), 1e-12)
}

const held_turn = Leg { turn: pi / 2.0, load_turn: -pi / 2.0 }

test "a robot can turn under a held shelf in an aisle" {
  sweep = sweep_of(:loaded, Move { legs: [held_turn] })
  (xs, ys) = (sweep.cells().map(cell => cell.x), sweep.cells().map(cell => cell.y))
  expect xs.size == 173 and xs.min() == -10 and xs.max() == 10 and ys.min() == -5 and ys.max() == 5
  expect sweep.is_clear(aisle(6), 50, 20)
  expect is_near(sweep.move.end(), Pose { heading: pi / 2.0, load_angle: -pi / 2.0 })
}

test "a shelf with no load turn sweeps what a fixed one does" {
  turn = Move { legs: [Leg { turn: pi / 2.0 }] }
  sweep = sweep_of(:loaded, turn)
  expect sweep.cells().size == 309
  expect sweep.cells() == prepare(carrier() + shelf().outlines, [turn], 0.1)[0].cells()
  expect sweep.first_block(aisle(6), 50, 20)?.part == :load
}

test "under a held shelf, it's the robot that hits" {
  sweep = sweep_of(:loaded, Move { legs: [held_turn] })
  block = sweep.first_block(map_with([(50, 25)]), 50, 20) else panic("it's clear")
  expect block.cell == Cell { x: 50, y: 25 } and block.part == :robot

  Stop { leg, fraction, pose } = block.last_clear else panic("it's blocked at the start")
  expect leg == 0 and 0.39 < fraction < 0.47
  expect is_near(pose, Pose { heading: fraction * pi / 2.0, load_angle: -fraction * pi / 2.0 })
}

test "a shelf that turns alone stops short of a post, and can carry on from there" {
  (sweep, map) = (
    sweep_of(:loaded, Move { legs: [Leg { load_turn: pi / 2.0 }] }),
    map_with([(50, 28)], :unknown),
  )
  block = sweep.first_block(map, 50, 20) else panic("it's clear")
  expect block.cell == Cell { x: 50, y: 28 } and block.part == :load

  Stop { leg, fraction, pose } = block.last_clear else panic("it's blocked at the start")
  expect leg == 0 and 0.66 < fraction < 0.70
  expect is_near(pose, Pose { load_angle: fraction * pi / 2.0 })
  expect sweep_of(:loaded, Move { start: pose }).is_clear(map, 50, 20)
}

test "a shelf that's held on a curve slides along it" {
  sweep = sweep_of(:loaded, Move { legs: [Leg { ..held_turn, forward: pi / 2.0 }] })
  cells = sweep.cells()
  expect cells.size == 439 and cells.has(Cell { x: 20, y: 13 }) and cells.has(Cell { x: 16, y: 2 })
  expect not cells.has(Cell { x: 10, y: 15 })
  expect is_near(sweep.move.end(), Pose {
    x: 1.0,
    y: 1.0,
    heading: pi / 2.0,
    load_angle: -pi / 2.0,
  })
}

test "an axis behind the turning point turns with the robot" {
  load = Load(shelf().outlines, axis: Point { x: -0.2, y: 0.0 })
  standing = Move { start: Pose { heading: pi / 2.0, load_angle: pi / 2.0 } }
  var expected = List<Cell>()
  for y in -5..=4 {
    half = if y <= 1 { 10 } else { 3 }
    for x in -half..=half { expected.push(Cell { x, y }) }
  }

  expect expected.size == 168
    and prepare(carrier(), [standing], 0.1, load: load)[0].cells() == expected
}

test "a second lap isn't the first again when the load turns" {
  load = Load([Outline(points([(0.5, 0.0)]))], axis: Point { x: 1.0, y: 0.0 })
  laps = Move { legs: [Leg { turn: 4.0 * pi, load_turn: pi }] }
  sweep = prepare(dot(), [laps], 0.1, load: load)[0]
  expect not sweep.cells().has(Cell { x: -6, y: 0 }) and not sweep.cells().has(Cell { x: 0, y: 6 })

  // Each new post is reached before all of those that are there already.
  var map = Grid(200, 40, :free), time = 1.0
  for (x, y) in reverse [(15, 0), (-14, -4), (10, 5), (-6, -4), (5, 0)] {
    map.set(50 + x, 20 + y, :blocked)
    block = sweep.first_block(map, 50, 20) else panic("it's clear")
    reached = block.last_clear?.fraction else 0.0
    expect block.cell == Cell { x: 50 + x, y: 20 + y } and reached < time
    time = reached
  }
}

fn drive() -> Sweep { sweep_of(:loaded, Move { legs: [Leg { forward: 2.0 }] }) }

// What's left of the drive at 0.75, whether it's cut once or twice.
fn last_quarter() -> Sweep { each(drive(), drive().remainder(0, 0.25)).remainder(0, 0.75) }

test "a cart behind the robot doesn't block what's left" {
  var map = map_with([(42, 20)])
  map.set(54, 20, :unknown)
  rest = last_quarter()
  expect drive().cells().size == 287 and not drive().is_clear(map, 50, 20)
  expect rest.cells().size == 182 and rest.cells() == cells_in(5, 30, -3, 3)
  expect rest.is_clear(map, 50, 20) and rest.first_block(map, 50, 20) is none
  expect rest.move == drive().move
}

test "a cart ahead blocks what's left, with a stop that's measured as the whole move's is" {
  map = map_with([(42, 20), (78, 20)])
  block = last_quarter().first_block(map, 50, 20) else panic("it's clear")
  expect block.cell == Cell { x: 78, y: 20 } and block.part == :load

  Stop { leg, fraction, pose } = block.last_clear else panic("it's blocked at the start")
  expect leg == 0 and 0.84 < fraction < 0.875 and is_near(pose, Pose { x: fraction * 2.0 })
  expect block == drive().first_block(map_with([(78, 20)]), 50, 20)
}

test "what's left has no stop if it's blocked where it is" {
  expect last_quarter().first_block(map_with([(55, 20)]), 50, 20)
    == Block { cell: Cell { x: 55, y: 20 }, last_clear: none, part: :load }
}

test "all of a move is left at its start, and only where it stands at its end" {
  expect drive().remainder(0, each(0.0, -0.0)).cells() == drive().cells()
  end = drive().remainder(0, 1.0)
  expect end.cells().size == 147 and end.cells() == cells_in(10, 30, -3, 3)
  expect end.first_block(map_with([(80, 23)]), 50, 20) is some(Block { last_clear: none, .. })
}

fn two_legs() -> Sweep {
  sweep_of(:bare, Move { legs: [Leg { forward: 1.0 }, Leg { left: 1.0 }] })
}

test "the end of one leg and the start of the next are the same moment" {
  (leg, fraction) = each((0, 1.0), (1, 0.0))
  rest = two_legs().remainder(leg, fraction)
  expect rest.cells().size == 153 and rest.cells() == cells_in(6, 14, -3, 13)
  expect rest.remainder(0, 1.0).cells() == rest.cells()
  expect rest.remainder(1, each(0.0, -0.0)).cells() == rest.cells()
  expect rest.remainder(0, 0.999) fails :too_early
}

test "what's left in a later leg has stops in that leg" {
  rest = two_legs().remainder(1, 0.5)
  expect rest.cells().size == 108 and rest.cells() == cells_in(6, 14, 2, 13)
  block = rest.first_block(map_with([(60, 20), (60, 32)]), 50, 20) else panic("it's clear")
  expect block.cell == Cell { x: 60, y: 32 } and block.part == :robot

  Stop { leg, fraction, pose } = block.last_clear else panic("it's blocked at the start")
  expect leg == 1 and 0.79 < fraction < 0.85 and is_near(pose, Pose { x: 1.0, y: fraction })
}

test "what's left of a shelf's turn starts from the angle that it has reached" {
  rest = sweep_of(:loaded, Move { legs: [Leg { load_turn: pi / 2.0 }] }).remainder(0, 0.5)
  var map = map_with([(58, 20)])
  expect rest.is_clear(map, 50, 20)
  map.set(50, 28, :unknown)
  block = rest.first_block(map, 50, 20) else panic("it's clear")
  expect block.cell == Cell { x: 50, y: 28 } and block.part == :load

  Stop { leg, fraction, pose } = block.last_clear else panic("it's blocked at the start")
  expect leg == 0 and 0.66 < fraction < 0.70
  expect is_near(pose, Pose { load_angle: fraction * pi / 2.0 })
}

test "what's left can be cut again at the same moment, but not at an earlier one" {
  rest = drive().remainder(0, 0.25)
  expect rest.remainder(0, 0.25).cells() == rest.cells()
  expect rest.remainder(0, 0.1) fails :too_early
  expect two_legs().remainder(1, 0.5).remainder(0, each(0.75, 1.0)) fails :too_early
  expect two_legs().remainder(0, 0.5).remainder(1, 0.25) succeeds
}

test "a moment that isn't in the move is refused" {
  sweep = each(drive(), drive().remainder(0, 0.5))
  for leg in [1, -1, Int.max_value(), Int.min_value()] {
    expect sweep.remainder(leg, 0.0) fails :no_such_leg
  }

  for fraction in [-0.1, 1.1, F64.nan(), F64.infinity(), -5e-324] {
    expect sweep.remainder(0, fraction) fails :bad_fraction
  }

  expect sweep_of(:loaded, Move {}).remainder(0, 0.0) fails :no_such_leg
}

test "floor that's been passed still blocks a move that comes back to it" {
  there_and_back = sweep_of(:loaded, Move { legs: [Leg { forward: 2.0 }, Leg { forward: -2.0 }] })
  map = map_with([(42, 20)])
  block = there_and_back.remainder(0, 0.75).first_block(map, 50, 20) else panic("it's clear")
  expect block.last_clear is some(stop) and stop.leg == 1 and 0.84 < stop.fraction < 0.875

  // The shelf's tail swings to where its nose was.
  half_turn = sweep_of(:loaded, Move { legs: [Leg { load_turn: pi }] })
  expect half_turn.remainder(0, 0.5).first_block(map, 50, 20)?.last_clear is not none
}

// The arc only just misses the cart.
test "what's left of a clear arc is clear" {
  move = Move { start: Pose { heading: 0.1 }, legs: [Leg { forward: 0.3, turn: 1.9 }] }
  (whole, map) = (sweep_of(:bare, move), map_with([(49, 15)]))
  expect whole.is_clear(map, 50, 20)
  expect whole.remainder(0, F64(each(0..=100)) / 100.0).is_clear(map, 50, 20)
}

test "what's left of more than a clear lap is clear, however often it's cut" {
  whole = sweep_of(:loaded, Move {
    start: Pose { heading: 0.2 },
    legs: [Leg { forward: 1.2, turn: 7.0 }],
  })

  map = map_with([(61, 19)])
  expect whole.is_clear(map, 50, 20)
  expect whole.remainder(0, 0.5).is_clear(map, 50, 20)
  expect whole.remainder(0, 0.5).remainder(0, 0.75).is_clear(map, 50, 20)
}

test "a map's edge that's behind the robot doesn't block what's left" {
  map = Grid(64, 16, :free)
  expect not drive().is_clear(map, -5, 8) and last_quarter().is_clear(map, -5, 8)
  expect not last_quarter().is_clear(map, -6, 8)
}

test "what's left of a spin has its whole circle, until less than a lap is left" {
  turn = each(1000.0, -1e9, 1e300)
  spin = sweep_of(:loaded, Move { legs: [Leg { turn }] })
  rest = spin.remainder(0, each(0.001, 0.5, 0.99))
  expect rest.cells() == spin.cells()
  expect spin.remainder(0, 1.0).cells()
    == sweep_of(:loaded, Move { start: spin.move.end() }).cells()
}

test "with no load, a stop in what's left of a spin gives the load's angle" {
  move = Move { start: Pose { load_angle: 3.0 }, legs: [Leg { turn: 10.0 * tau, load_turn: 7.0 }] }
  rest = sweep_of(:bare, move).remainder(0, 0.5)
  stop = rest.first_block(map_with([(50, 25)]), 50, 20)?.last_clear else panic("no stop")
  expect 0.5 < stop.fraction < 0.525
  expect is_near(stop.pose, move.start.after(move.legs[0].part(stop.fraction)))
}

// The point is beyond the reach only between the ends of two steps, where prepare doesn't look.
test "what's left is never refused for its reach" {
  move = Move { start: Pose { x: 5.0001, heading: -0.025 }, legs: [Leg { turn: each(0.05, 20.0) }] }
  whole = prepare([Outline(points([(5.0, 0.0)]))], [move], 1.0, max_reach: 10)[0]
  expect whole.remainder(0, 0.025 / move.legs[0].turn).cells().has(Cell { x: 10, y: 0 })
}

test "what's left of many short legs is blocked by the border that it stands on" {
  set_time_limit(120s)
  expect creep().remainder(99_999, 1.0).first_block(map_with([(2, 20)]), -1_000_000, 20)
    is some(Block { last_clear: none, .. })
}

test "any fraction of any turn is either drawn or refused" (
  turn: F64,
  load_turn: F64,
  fraction: F64,
) {
  move = Move { legs: [Leg { forward: 1.0, turn, load_turn: each(0.0, load_turn) }, Leg {}] }
  sweeps = prepare(carrier(), [move], 0.5, 12, each(none, some(shelf()))) catch _ { return }
  for part in [fraction, 1.0 / fraction, 1.0 - 1.0 / fraction] {
    if 0.0 <= part <= 1.0 {
      expect not sweeps[0].remainder(0, part).cells().is_empty()
    } else {
      expect sweeps[0].remainder(0, part) fails :bad_fraction
    }
  }
}

fn from_far_out(forward: F64) -> Sweep {
  prepare(carrier(), [Move { start: Pose { x: 1e308 }, legs: [Leg { forward }] }], 1e307)[0]
}

test "a move that ends beyond the largest number is refused, and one that's short of it is cut" {
  expect from_far_out(0.5e308).remainder(0, 0.6).cells() == cells_in(13, 15, 0, 0)
  expect from_far_out(0.8e308) fails :out_of_reach(0)
}

// A move with cells of 1e307, whose start has been shifted by so many of them.
fn shifted_sweep(move: Move, way: Point, cells: F64) -> Sweep {
  start = Pose { ..move.start, x: move.start.x + way.x * cells, y: move.start.y + way.y * cells }
  Scene {
    polygons: [points([(0.0, 0.0)])],
    move: Move { ..move, start },
    center: Cell { x: 0, y: 0 },
  }.sweep(1e307)
}

// An arc is usually at its furthest in the middle of a step.
test "a move is refused if it ever passes the largest number, and can be cut if not" (seed: u64) {
  set_time_limit(120s)
  var rng = random.new(seed)
  move = any_move(edit rng, 4.0)
  way = points([(1.0, 0.0), (-1.0, 0.0), (0.0, 1.0), (0.0, -1.0)])[each(0..4)]
  gone = List.filled_by(1000 * move.legs.size + 1, tick => {
    at = polygon_at(points([(0.0, 0.0)]), move, F64(tick) / 1000.0)[0]
    at.x * way.x + at.y * way.y
  })

  furthest = gone.find_max_by(distance => distance) else panic("a move has a start")
  if gone[furthest] < gone[0] + 0.001 { return }  // Its start wouldn't be finite.
  room = F64.max_value() / 1e307 - gone[furthest]
  var accepted = room - 1e-4, refused = room + 1e-4
  expect shifted_sweep(move, way, accepted) succeeds
  expect shifted_sweep(move, way, refused) fails :out_of_reach(0)

  // Rounding matters most for the very last start that's accepted.
  for _ in 0..40 {
    middle = (accepted + refused) / 2.0
    _ = shifted_sweep(move, way, middle) catch :out_of_reach(_) {
      refused = middle
      continue
    }

    accepted = middle
  }

  sweep = shifted_sweep(move, way, accepted)
  expect sweep.move.end().x.is_finite() and sweep.move.end().y.is_finite()
  at_furthest: (Size, F64) = ((furthest - 1) / 1000, F64((furthest - 1) % 1000 + 1) / 1000.0)
  for (leg, fraction) in [at_furthest] + List.filled_by(10, _ => any_moment(edit rng, move)) {
    expect not sweep.remainder(leg, fraction).cells().is_empty()
  }
}

test "a move may stand on the largest number, and go along it or away from it" {
  leg = each(Leg {}, Leg { turn: 9.0 }, Leg { left: 1e307 }, Leg { forward: -1e307, turn: 1.0 })
  move = Move { start: Pose { x: F64.max_value() }, legs: [leg] }
  rest = prepare(carrier(), [move], 1e307)[0].remainder(0, each(0.0, 1e-17, 0.3))
  expect rest.cells().has(Cell { x: 18, y: 0 })
}

const built_in_drive: Sweep = drive() catch _ { panic("the drive is valid") }

test "a sweep can be prepared when a program is built, and cut when it runs" {
  expect built_in_drive.remainder(0, 0.75).cells() == cells_in(5, 30, -3, 3)
}

fn mixed(digest: u64, numbers: [u64]) -> u64 {
  var result = digest
  for number in numbers {
    result = (result ^ number).rotate_left(23) *% 0x9e37_79b9_7f4a_7c15
  }

  result
}

// The digest is from the first version of the package, before any tuning. It covers each mask's
// cells, which cell is named in a tie, and every bit of each pose.
test "a warehouse robot gets the answers that it always has" {
  set_time_limit(120s)
  var rng = random.new(1), map = Grid(300, 200, :free), digest: u64 = 0
  for _ in 0..40 {
    floor: Floor = if rng.chance(0.5) { :blocked } else { :unknown }
    map.fill(rng.below(276), rng.below(180), 1 + rng.below(24), 1 + rng.below(20), floor)
  }

  robot = Outline(List.filled_by(24, corner => {
    angle = pi * F64(corner) / 12.0
    Point { x: 0.45 * angle.cos(), y: 0.45 * angle.sin() }
  }))

  kinds = [
    Leg { forward: 2.0 },
    Leg { left: -0.5 },
    Leg { forward: 1.5, turn: pi / 4.0 },
    Leg { turn: -pi / 2.0 },
  ]
  moves = List.filled_by(12, index => Move {
    start: Pose { heading: pi * F64(index / 4 * 12) / 16.0 },
    legs: [kinds[index % 4]],
  })

  for (length, width) in [(0.0, 0.0), (1.2, 1.0), (2.4, 0.7)] {
    for sweep in prepare([robot, Outline.rectangle(length, width)], moves, 0.05) {
      for cell in sweep.cells() { digest = mixed(digest, [u64.wrap(cell.x), u64.wrap(cell.y)]) }
      for _ in 0..200 {
        block = sweep.first_block(map, rng.below(300), rng.below(200)) else continue
        digest = mixed(digest, [u64.wrap(block.cell.x), u64.wrap(block.cell.y)])
        Stop { fraction, pose, .. } = block.last_clear else continue
        digest = mixed(digest, [fraction, pose.x, pose.y, pose.heading].map(x => x.bits()))
      }
    }
  }

  expect digest == 4_461_786_907_139_557_571
}

test "of a moment's faults, its leg is given first, then its fraction, and then being early" {
  rest = sweep_of(:bare, Move { legs: [Leg { forward: 2.0 }] }).remainder(0, 0.5)
  expect rest.remainder(-1, 2.0) fails :no_such_leg
  expect rest.remainder(0, -0.5) fails :bad_fraction
  expect rest.remainder(0, 0.25) fails :too_early
}

test "a leg that goes nowhere has the same cells left throughout, but its start is earlier" {
  move = Move { legs: [Leg { forward: 1.0 }, Leg {}, Leg { forward: 1.0 }] }
  whole = sweep_of(:bare, move)
  (at_start, at_end) = (whole.remainder(1, 0.0), whole.remainder(1, 1.0))
  expect at_start.cells().size == 133 and at_start.cells() == cells_in(6, 24, -3, 3)
  expect at_end.cells() == at_start.cells()
  expect at_start.remainder(1, 1.0).cells() == at_end.cells()
  expect at_end.remainder(1, 0.0) fails :too_early
}

test "a move's end wraps its load angle, and its heading too if it has a leg" {
  start = Pose { heading: 7.0, load_angle: 7.0 }
  expect is_near(Move { start }.end(), Pose { heading: 7.0, load_angle: 7.0 - tau })
  wrapped = Pose { heading: 7.0 - tau, load_angle: 7.0 - tau }
  expect is_near(Move { start, legs: [Leg {}] }.end(), wrapped)
}

test "a robot can't back away from a cell that it touches, but is clear once it has left" {
  back = prepare([Outline.rectangle(0.7, 0.6)], [Move { legs: [Leg { forward: -1.0 }] }], 0.1)[0]
  map = map_with([(54, 20)])
  expect back.first_block(map, 50, 20)
    == Block { cell: Cell { x: 54, y: 20 }, last_clear: none, part: :robot }
  expect back.remainder(0, 0.01).is_clear(map, 50, 20)
}

test "a refusal to cut says what's wrong" {
  expect "{BadMoment.no_such_leg}" == "the move has no such leg"
  expect "{BadMoment.bad_fraction}" == "the fraction has to be a number from 0 to 1"
  expect "{BadMoment.too_early}" == "the moment is earlier than the start of what's left"
}
