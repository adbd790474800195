// Times a planner's work in a warehouse of 200 by 100 meters, with cells of 5 centimeters.

import math { pi, tau }
import random
import sweeps { Cell, Grid, Leg, Move, Outline, Pose, Sweep }

data Placement { move: u16, x: u16, y: u16 }

const headings = 16

const kinds = [
  Leg { forward: 0.5 },
  Leg { forward: 1.0, turn: tau / 16.0 },
  Leg { forward: 1.0, turn: -tau / 16.0 },
  Leg { turn: pi / 2.0 },
  Leg { turn: -pi / 2.0 },
]

// Rows of racks with aisles of 4 meters, and some stray cells that nothing has seen.
fn warehouse(edit rng: random.Rng) -> Grid {
  var map = Grid(4000, 2000, :free)
  for y in 80..1900 by 104 {
    for x in 80..3600 by 480 { map.fill(x, y, 400, 24, :blocked) }
  }

  for _ in 0..500 { map.set(rng.below(4000), rng.below(2000), :unknown) }
  map
}

// Each placement has nothing to do with the last, which is the worst case for the cache.
fn scattered(edit rng: random.Rng, count: Size) -> List<Placement> {
  List.filled_by(count, _ => Placement {
    move: u16(rng.below(headings * kinds.size)),
    x: u16(rng.below(4000)),
    y: u16(rng.below(2000)),
  })
}

// A search tries each move from one state, and then goes on to a state nearby.
fn searching(edit rng: random.Rng, count: Size) -> List<Placement> {
  var placements = List<Placement>(), x = 2000, y = 1000
  while placements.size < count {
    (x, y) = ((x + rng.below(21) - 10).floor_mod(4000), (y + rng.below(21) - 10).floor_mod(2000))
    first = rng.below(headings) * kinds.size
    for move in first..first + kinds.size {
      placements.push(Placement { move: u16(move), x: u16(x), y: u16(y) })
    }
  }

  placements
}

// A planner that goes through the whole map with one move, as it would to fill in a table.
fn scanning(count: Size) -> List<Placement> {
  List.filled_by(count, at => Placement { move: 13, x: u16(at % 4000), y: u16(at / 4000) })
}

// Prints how long each placement took, and returns how many were clear.
fn time(name: Str, placements: [Placement], is_clear: fn(Int, Int, Int) -> Bool) -> Int {
  start = Clock.monotonic()
  clear = placements.count(each => is_clear(each.move, each.x, each.y))

  // The count is printed first, so that the work can't be put off until after the clock is read.
  Console.print("  {name} found {clear.with_commas()} clear")
  nanoseconds = (Clock.monotonic() - start).float_seconds() * 1e9 / F64(placements.size)
  Console.print("    {nanoseconds.to_fixed(1)} ns each")
  clear
}

fn compare(name: Str, map: Grid, prepared: [Sweep], placements: [Placement]) {
  Console.print("{placements.size.with_commas()} placements, {name}:")
  cells: List<List<Cell>> = prepared.map(sweep => sweep.cells())
  clear = time("is_clear", placements, (move, x, y) => prepared[move].is_clear(map, x, y))
  unblocked = time("first_block", placements, (move, x, y) => {
    prepared[move].first_block(map, x, y) is none
  })

  plain = time("a cell at a time", placements, (move, x, y) => {
    cells[move].all(cell => map.get(x + cell.x, y + cell.y) == :free)
  })

  if clear != plain or unblocked != plain { panic("the ways of testing disagree") }
}

fn main() {
  var rng = random.new(1)
  map = warehouse(edit rng)
  robot = [Outline.rectangle(0.9, 0.8), Outline.rectangle(2.4, 0.7)]
  moves = List.filled_by(headings * kinds.size, index => Move {
    start: Pose { heading: tau * F64(index / kinds.size) / F64(headings) },
    legs: [kinds[index % kinds.size]],
  })

  start = Clock.monotonic()
  prepared = sweeps.prepare(robot, moves, cell_size: 0.05)
  elapsed = Clock.monotonic() - start
  cells = prepared.sum(sweep => sweep.cells().size) / moves.size
  Console.print("Prepared {moves.size} moves of about {cells} cells each in {elapsed.ms()} ms.")

  compare("scattered", map, prepared, scattered(edit rng, 5_000_000))
  compare("in a search", map, prepared, searching(edit rng, 5_000_000))
  compare("row by row", map, prepared, scanning(5_000_000))
}
