import math { pi }
import random
import ./src/plain { any_move, any_polygon, comes_near }

fn robot_with_shelf() -> List<Outline> {
  [Outline.rectangle(0.9, 0.8), Outline.rectangle(2.0, 0.6)]
}

fn sweep_of(legs: [Leg]) -> Sweep { prepare(robot_with_shelf(), [Move { legs }], 0.1)[0] }

// A lane along x, with this many free rows on each side of row 20.
fn lane(room: Int, sides: Floor) -> Grid {
  var map = Grid(200, 41, sides)
  map.fill(0, 20 - room, 200, 2 * room + 1, :free)
  map
}

test "a shelf that fits a lane needs a far wider one to turn in" {
  sides = each(Floor.blocked, Floor.unknown)
  (ahead, turn) = (sweep_of([Leg { forward: 1.0 }]), sweep_of([Leg { turn: pi / 2.0 }]))
  for x in 20..150 {
    expect ahead.is_clear(lane(4, sides), x, 20) and not ahead.is_clear(lane(3, sides), x, 20)
  }

  // The shelf's corners are 10.44 cells from its center.
  expect turn.is_clear(lane(10, sides), 64, 20) and not turn.is_clear(lane(9, sides), 64, 20)
}

test "a move is blocked by each edge of the map" {
  (map, ahead) = (Grid(64, 16, :free), sweep_of([Leg { forward: 1.0 }]))
  for y in -20..40 {
    for x in -30..100 {
      expect ahead.is_clear(map, x, y) == (10 <= x <= 43 and 4 <= y <= 11)
    }
  }
}

test "each move gets its own sweep, in order" {
  moves = [Move {}, Move { start: Pose { x: 2.0 }, legs: [Leg { left: 1.0 }] }]
  sweeps = prepare([Outline.rectangle(0.5, 0.5)], moves, 1.0)
  expect sweeps.map(sweep => sweep.move) == moves
  expect sweeps[0].cells() == [Cell { x: 0, y: 0 }]
  expect sweeps[1].cells() == [Cell { x: 2, y: 0 }, Cell { x: 2, y: 1 }]
}

test "bad input is refused, and the move is named" {
  robot = robot_with_shelf()
  expect prepare([], [Move {}], 0.1) fails :no_outlines
  for bad in [0.0, -0.1, F64.nan(), F64.infinity()] {
    expect prepare(robot, [Move {}], bad) fails :bad_cell_size
  }

  expect prepare(robot, [Move {}, Move { legs: [Leg { turn: F64.nan() }] }], 0.1) fails :not_finite(
    1
  )
  expect prepare(robot, [Move { start: Pose { y: F64.infinity() } }], 0.1) fails :not_finite(0)
}

test "a move beyond max_reach is refused, unless that's raised" {
  far = [Move {}, Move { start: Pose { x: 500.0 } }]
  expect prepare(robot_with_shelf(), far, 0.1) fails :out_of_reach(1)
  expect prepare(robot_with_shelf(), far, 0.1, max_reach: 6000) succeeds
  expect prepare(robot_with_shelf(), [Move {}], 5e-324) fails :out_of_reach(0)
}

test "any numbers at all are either drawn or refused" (corners: [Point; 3], move: Move, size: F64) {
  shape = Outline(corners) catch _ { return }
  sweeps = prepare([shape], [move], size, max_reach: 12) catch _ { return }
  expect not sweeps[0].cells().is_empty()
}

test "a turn is blocked by the post that it reaches first, and not by the nearest" {
  var map = Grid(100, 41, :free)
  map.set(50, 27, :blocked)
  map.set(59, 25, :unknown)
  block = sweep_of([Leg { turn: pi / 2.0 }]).first_block(map, 50, 20) else panic("it's clear")
  expect block.cell == Cell { x: 59, y: 25 }

  // The shelf's left side reaches the post's corner at (9.5, 4.5) after 0.153 radians.
  stop = block.last_clear else panic("it's blocked at the start")
  expect stop.leg == 0 and 0.105 < stop.pose.heading < 0.16
  expect stop.pose.heading.is_near(stop.fraction * pi / 2.0, 1e-12)
}

test "a move that leaves the map is blocked by the first cell beyond it" {
  there = sweep_of([Leg { forward: 0.3 }, Leg { forward: 0.92 }])
  expect there.first_block(Grid(64, 16, :free), 41, 8) is none
  block = there.first_block(Grid(64, 16, :free), 45, 8) else panic("it's clear")
  expect block.cell.x == 64
  expect block.last_clear is some(stop) and stop.leg == 1 and 0.8 <= stop.pose.x < 0.85
}

test "a robot that's blocked where it starts has no clear pose" {
  (ahead, far) = (sweep_of([Leg { forward: 1.0 }]), each(-(1 << 62), 1 << 62))
  expect ahead.first_block(Grid(64, 16), 20, 8) is some(Block { last_clear: none, .. })
  expect ahead.first_block(Grid(64, 16, :free), far, far) is some(Block { last_clear: none, .. })
}

// This asks only about the outlines and the map, and knows nothing of masks.
test "a robot that does as it's told hits nothing, and isn't stopped for nothing" (seed: u64) {
  set_time_limit(120s)
  var rng = random.new(seed), map = Grid(70, 16, :free)
  polygons = [any_polygon(edit rng, 2.0), any_polygon(edit rng, 3.0)]
  move = any_move(edit rng, 3.0)
  sweep = prepare(polygons.map(polygon => Outline(polygon)), [move], 1.0)[0]
  for _ in 0..12 {
    map.set(rng.below(70), rng.below(16), if rng.chance(0.5) { :blocked } else { :unknown })
  }

  for _ in 0..6 {
    (x, y) = (rng.below(70), 3 + rng.below(10))
    var clear_until: F64? = F64(move.legs.size)
    if sweep.first_block(map, x, y) is some(Block { cell, last_clear }) {
      expect map.get(cell.x, cell.y) != :free
      clear_until = last_clear.map(stop => F64(stop.leg) + stop.fraction)
      expect polygons.any(polygon => {
        comes_near(polygon, move, cell.x - x, cell.y - y, 0.02, F64(move.legs.size))
          and comes_near(polygon, move, cell.x - x, cell.y - y, 0.52, clear_until else 0.0)
      })
    }

    // The robot can't leave the map without touching the ring of cells around it.
    until = clear_until else continue
    for row in -1..=16 {
      for column in max(x - 20, -1)..=min(x + 20, 70) {
        if map.get(column, row) == :free { continue }
        expect not polygons.any(
          polygon => comes_near(polygon, move, column - x, row - y, 0.0, until)
        )
      }
    }
  }
}

fn mixed(digest: u64, numbers: [u64]) -> u64 {
  var result = digest
  for number in numbers {
    result = (result ^ number).rotate_left(23) *% 0x9e37_79b9_7f4a_7c15
  }

  result
}

// The digest is from the first version of the package, before any tuning. It covers each mask's
// cells, which cell is named in a tie, and every bit of each pose.
test "a warehouse robot gets the answers that it always has" {
  set_time_limit(120s)
  var rng = random.new(1), map = Grid(300, 200, :free), digest: u64 = 0
  for _ in 0..40 {
    floor: Floor = if rng.chance(0.5) { :blocked } else { :unknown }
    map.fill(rng.below(276), rng.below(180), 1 + rng.below(24), 1 + rng.below(20), floor)
  }

  robot = Outline(List.filled_by(24, corner => {
    angle = pi * F64(corner) / 12.0
    Point { x: 0.45 * angle.cos(), y: 0.45 * angle.sin() }
  }))

  kinds = [
    Leg { forward: 2.0 },
    Leg { left: -0.5 },
    Leg { forward: 1.5, turn: pi / 4.0 },
    Leg { turn: -pi / 2.0 },
  ]
  moves = List.filled_by(12, index => Move {
    start: Pose { heading: pi * F64(index / 4 * 12) / 16.0 },
    legs: [kinds[index % 4]],
  })

  for (length, width) in [(0.0, 0.0), (1.2, 1.0), (2.4, 0.7)] {
    for sweep in prepare([robot, Outline.rectangle(length, width)], moves, 0.05) {
      for cell in sweep.cells() { digest = mixed(digest, [u64.wrap(cell.x), u64.wrap(cell.y)]) }
      for _ in 0..200 {
        block = sweep.first_block(map, rng.below(300), rng.below(200)) else continue
        digest = mixed(digest, [u64.wrap(block.cell.x), u64.wrap(block.cell.y)])
        Stop { fraction, pose, .. } = block.last_clear else continue
        digest = mixed(digest, [fraction, pose.x, pose.y, pose.heading].map(x => x.bits()))
      }
    }
  }

  expect digest == 4_461_786_907_139_557_571
}
