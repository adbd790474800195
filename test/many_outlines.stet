// Prepares and cuts a quarter turn of a footprint that's given as a great many outlines, first as
// the robot and then as its load.

import math { pi }
import sweeps { Cell, Leg, Load, Move, Outline, Part, Point, Sweep }

// A call should take a second at most. This leaves room for a slow or busy machine.
const time_limit = 5s

data TooSlow { call: Text, took: Duration }
data WrongCells { part: Part }

fn main() {
  for part in Part.all { try_pixels(part) }
}

// A footprint of 2 m by 1 m, as squares of 1 cm.
fn try_pixels(part: Part) {
  squares = List.filled_by(20_000, at => {
    center = Point { x: F64(at / 100 - 100) / 100.0, y: F64(at % 100 - 50) / 100.0 }
    Outline.rectangle(0.01, 0.01, center)
  })

  whole = in_time("prepare", () => quarter_turn(squares, part, 0.05))
  end = in_time("remainder", () => whole.remainder(0, 1.0))
  standing = List.filled_by(861, at => Cell { x: at % 21 - 10, y: at / 21 - 20 })
  if whole.cells().size != 1533 or end.cells() != standing { fail WrongCells { part } }
}

fn quarter_turn(outlines: [Outline], part: Part, cell_size: F64) -> Sweep {
  moves = [Move { legs: [Leg { turn: pi / 2.0 }] }]
  match part {
    :robot => sweeps.prepare(outlines, moves, cell_size)[0]
    :load =>
      sweeps.prepare([Outline.rectangle(0.8, 0.6)], moves, cell_size, load: Load(outlines))[0]
  }
}

fn in_time<E>(call: Str, make: fn() -> Sweep fails E) -> Sweep {
  start = Clock.monotonic()
  sweep = make()

  // The count is printed first, so that the work can't be put off until after the clock is read.
  Console.print("{call}: {sweep.cells().size} cells")
  took = Clock.monotonic() - start
  Console.print("  {took.ms()} ms")
  if took > time_limit { fail TooSlow { call, took } }
  sweep
}
