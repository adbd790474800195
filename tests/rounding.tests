// Numbers that are very small, very large or rounded many times over.

import random
import sweeps { Block, Cell, Leg, Load, Move, Outline, Point, Pose, Sweep, prepare }
import ./helpers { carrier, cells_in, dot, map_with }
import ./scene { Scene }
import /src/plain { any_moment, any_move, comes_near, points, polygon_at }

// With cells of 5e-324, this arc's mask used to lack cell (2, 1).
test "a cell size is refused if it's too small to draw with" {
  arc = Scene {
    polygons: [points([(0.0, 0.0)])],
    move: Move { legs: [Leg { forward: 9.0, left: 2.0, turn: 1.0 }] },
    center: Cell { x: 0, y: 0 },
  }

  expect arc.sweep(each(5e-324, F64.smallest_normal() / 2.0)) fails :bad_cell_size
  arc.expect_right_about_each_post(F64.smallest_normal())
}

test "rounding doesn't lose a touched border at the greatest reach" {
  (far, cell_size) = (each(0..40) + (1 << 20) - 50, each(0.1, 0.05, 0.3))
  move = Move { start: Pose { x: F64(far) * cell_size }, legs: [Leg { forward: 2.0 * cell_size }] }
  square = Outline.rectangle(cell_size, cell_size)
  expect prepare([square], [move], cell_size, max_reach: 1 << 20)[0].cells()
    == List.filled_by(15, at => Cell { x: far - 1 + at % 5, y: at / 5 - 1 })
}

// Each leg's end is rounded down here, and together they lose 4 millionths of a cell.
fn creep() -> Sweep {
  move = Move { start: Pose { x: 1_000_000.5 }, legs: List.filled(100_000, Leg { forward: 1e-5 }) }
  prepare(dot(), [move], 1.0, max_reach: 1 << 20)[0]
}

test "a move of many short legs touches the border that it ends on" {
  set_time_limit(120s)
  expect creep().cells() == List.filled_by(3, at => Cell { x: 1_000_000 + at, y: 0 })
}

test "what's left of many short legs is blocked by the border that it stands on" {
  set_time_limit(120s)
  expect creep().remainder(99_999, 1.0).first_block(map_with([(2, 20)]), -1_000_000, 20)
    is some(Block { last_clear: none, .. })
}

// Equal pieces are all rounded the same way, so their errors add up as fast as they can.
test "however finely a leg is split, its mask has the cells that it ends on" {
  set_time_limit(120s)
  var rng = random.new(u64(each(0..16)))
  (pieces, far) = (1 << 15, Cell { x: rng.between(600_000, 740_000), y: -740_000 })

  // The robot is either far away, or at the origin with its outline on a long arm.
  has_arm = each(false, true)
  arm = if has_arm { 1_040_000.0 } else { 0.0 }
  var start = Pose { heading: 6.0 * rng.float() - 3.0 }
  leg = Leg { forward: rng.float(), left: rng.float(), turn: each(0.0, rng.float() / (1.0 + arm)) }

  // Start it so that a speck ends on the corner between four cells.
  speck = points([(arm - 1e-7, -1e-7), (arm + 1e-7, -1e-7), (arm + 1e-7, 1e-7), (arm - 1e-7, 1e-7)])
  end = polygon_at(points([(arm, 0.0)]), Move { start, legs: [leg] }, 1.0)[0]
  cell = if has_arm {
    Cell { x: end.x.to_int_clamped(), y: end.y.to_int_clamped() }
  } else {
    far
  }

  (start.x, start.y) = (F64(cell.x) + 0.5 - end.x, F64(cell.y) + 0.5 - end.y)

  move = Move { start, legs: List.filled(pieces, leg.part(1.0 / F64(pieces))) }
  cells = prepare([Outline(speck)], [move], 1.0, max_reach: 1 << 20)[0].cells()
  for k in 0..4 {
    expect cells.has(Cell { x: cell.x + k % 2, y: cell.y + k / 2 })
  }

  for Cell { x, y } in cells {
    expect comes_near(speck, Move { start, legs: [leg] }, x, y, 0.02, 1.0)
  }
}

// Equal load turns are all rounded the same way too, and a long arm makes the most of that.
test "however finely a load turn is split, its mask has the cells that it ends on" {
  set_time_limit(120s)
  var rng = random.new(u64(each(0..16)))
  (pieces, arm) = (1 << 15, 1_040_000.0)
  var start = Pose { load_angle: 6.0 * rng.float() - 3.0 }
  leg = Leg { load_turn: rng.float() / arm }

  // Start it so that the load ends on the corner between four cells.
  (origin, tip) = (points([(0.0, 0.0)]), points([(arm, 0.0)]))
  end = polygon_at(tip, Move { start, legs: [leg] }, 1.0, origin[0])[0]
  cell = Cell { x: end.x.to_int_clamped(), y: end.y.to_int_clamped() }
  (start.x, start.y) = (F64(cell.x) + 0.5 - end.x, F64(cell.y) + 0.5 - end.y)

  // The robot is beside the load, to keep the mask small.
  beside = polygon_at(tip, Move { start }, 0.0, origin[0]).map(at => Point { ..at, y: at.y + 9.0 })
  move = Move { start, legs: List.filled(pieces, leg.part(1.0 / F64(pieces))) }
  cells = prepare([Outline(beside)], [move], 1.0, 1 << 20, Load([Outline(tip)]))[0].cells()
  for k in 0..4 {
    expect cells.has(Cell { x: cell.x + k % 2, y: cell.y + k / 2 })
  }
}

fn from_far_out(forward: F64) -> Sweep {
  prepare(carrier(), [Move { start: Pose { x: 1e308 }, legs: [Leg { forward }] }], 1e307)[0]
}

test "a move that ends beyond the largest number is refused, and one that's short of it is cut" {
  expect from_far_out(0.5e308).remainder(0, 0.6).cells() == cells_in(13, 15, 0, 0)
  expect from_far_out(0.8e308) fails :out_of_reach(0)
}

// A move with cells of 1e307, whose start has been shifted by so many of them.
fn shifted_sweep(move: Move, way: Point, cells: F64) -> Sweep {
  start = Pose { ..move.start, x: move.start.x + way.x * cells, y: move.start.y + way.y * cells }
  Scene {
    polygons: [points([(0.0, 0.0)])],
    move: Move { ..move, start },
    center: Cell { x: 0, y: 0 },
  }.sweep(1e307)
}

// An arc is usually at its furthest in the middle of a step.
test "a move is refused if it ever passes the largest number, and can be cut if not" (seed: u64) {
  set_time_limit(120s)
  var rng = random.new(seed)
  move = any_move(edit rng, 4.0)
  way = points([(1.0, 0.0), (-1.0, 0.0), (0.0, 1.0), (0.0, -1.0)])[each(0..4)]
  gone = List.filled_by(1000 * move.legs.size + 1, tick => {
    at = polygon_at(points([(0.0, 0.0)]), move, F64(tick) / 1000.0)[0]
    at.x * way.x + at.y * way.y
  })

  furthest = gone.find_max_by(distance => distance) else panic("a move has a start")
  if gone[furthest] < gone[0] + 0.001 { return }  // Its start wouldn't be finite.
  room = F64.max_value() / 1e307 - gone[furthest]
  var accepted = room - 1e-4, refused = room + 1e-4
  expect shifted_sweep(move, way, accepted) succeeds
  expect shifted_sweep(move, way, refused) fails :out_of_reach(0)

  // Rounding matters most for the very last start that's accepted.
  for _ in 0..40 {
    middle = (accepted + refused) / 2.0
    _ = shifted_sweep(move, way, middle) catch :out_of_reach(_) {
      refused = middle
      continue
    }

    accepted = middle
  }

  sweep = shifted_sweep(move, way, accepted)
  expect sweep.move.end().x.is_finite() and sweep.move.end().y.is_finite()
  at_furthest: (Size, F64) = ((furthest - 1) / 1000, F64((furthest - 1) % 1000 + 1) / 1000.0)
  for (leg, fraction) in [at_furthest] + List.filled_by(10, _ => any_moment(edit rng, move)) {
    expect not sweep.remainder(leg, fraction).cells().is_empty()
  }
}

test "a move may stand on the largest number, and go along it or away from it" {
  leg = each(Leg {}, Leg { turn: 9.0 }, Leg { left: 1e307 }, Leg { forward: -1e307, turn: 1.0 })
  move = Move { start: Pose { x: F64.max_value() }, legs: [leg] }
  rest = prepare(carrier(), [move], 1e307)[0].remainder(0, each(0.0, 1e-17, 0.3))
  expect rest.cells().has(Cell { x: 18, y: 0 })
}
