// A robot with a long shelf looks for a place to turn in its aisle.

import math { pi }
import sweeps { Cell, Grid, Leg, Move, Outline, Sweep }

const cell_size = 0.1  // In meters.

// An aisle that's 1.3 meters wide, between two racks that end at a crossing. Nothing has seen the
// crossing's far corner.
fn warehouse() -> Grid {
  var map = Grid(64, 27, :free)
  map.fill(x: 0, y: 0, width: 30, height: 7, :blocked)
  map.fill(x: 0, y: 20, width: 30, height: 7, :blocked)
  map.fill(x: 56, y: 20, width: 8, height: 7, :unknown)
  map
}

fn main() {
  robot_and_shelf = [Outline.rectangle(0.9, 0.8), Outline.rectangle(2.0, 0.6)]
  moves = [Move { legs: [Leg { forward: 1.0 }] }, Move { legs: [Leg { turn: pi / 2.0 }] }]
  prepared = sweeps.prepare(robot_and_shelf, moves, cell_size)
  (ahead, turn) = (prepared[0], prepared[1])

  map = warehouse()
  report("Driving ahead", ahead, map, 15, 13)
  report("Turning left", turn, map, 15, 13)
  for x in 15..map.width {
    if turn.is_clear(map, x, 13) {
      report("Turning left", turn, map, x, 13)
      break
    }
  }

  Console.print("# blocked   ? unknown   o swept   x swept but not free   X met first")
}

fn report(name: Str, sweep: Sweep, map: Grid, x: Int, y: Int) {
  block = sweep.first_block(map, x, y)
  if block is some(found) {
    Console.print("{name} at ({x}, {y}) is blocked by cell ({found.cell.x}, {found.cell.y}).")
    if found.last_clear is some(stop) {
      Console.print(
        "It's clear until it faces {stop.pose.heading.to_degrees().to_fixed(1)} degrees."
      )
    }
  } else {
    Console.print("{name} at ({x}, {y}) is clear.")
  }

  swept = Set.of(sweep.cells().map(cell => Cell { x: x + cell.x, y: y + cell.y }))
  for row in reverse 0..map.height {
    var line = ""
    for column in 0..map.width {
      cell = Cell { x: column, y: row }
      line.add(
        if block?.cell == cell { "X" } else { symbol(map.get(column, row), swept.has(cell)) }
      )
    }

    Console.print(line)
  }

  Console.print("")
}

table symbol(floor: sweeps.Floor, is_swept: Bool) -> Str {
  :free    | true  => "o"
  _        | true  => "x"
  :free    | false => "."
  :blocked | false => "#"
  :unknown | false => "?"
}
