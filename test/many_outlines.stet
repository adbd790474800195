// Prepares and cuts a quarter turn of a footprint that's given as a great many outlines, first as
// the robot and then as its load.

import math { pi, tau }
import random
import sweeps { Cell, Leg, Load, Move, Outline, Part, Point, Pose, Sweep }

// A call should take a second at most, but a script isn't optimized, and runs ten times as slowly.
const time_limit = 10s

data TooSlow { call: Text, took: Duration }
data WrongCells { part: Part }

fn main() {
  for part in Part.all {
    for layout in Layout.all { try_layout(layout, part) }
    try_pixels(part)
  }
}

// A footprint of 2 m by 1 m, as squares of 1 cm.
fn try_pixels(part: Part) {
  squares = List.filled_by(20_000, at => {
    center = Point { x: F64(at / 100 - 100) / 100.0, y: F64(at % 100 - 50) / 100.0 }
    Outline.rectangle(0.01, 0.01, center)
  })

  whole = in_time("prepare", time_limit, () => quarter_turn(squares, part, 0.05))
  end = in_time("remainder", time_limit, () => whole.remainder(0, 1.0))
  standing = List.filled_by(861, at => Cell { x: at % 21 - 10, y: at / 21 - 20 })
  if whole.cells().size != 1533 or end.cells() != standing { fail WrongCells { part } }
}

// The outlines may be apart, or overlap in any of these ways.
type Layout = tiled | scattered | stacked | nested | fanned

// All of the outlines at once have to give the same cells as a few at a time, in about as long.
fn try_layout(layout: Layout, part: Part) {
  var rng = random.new(1), cells = Set<Cell>()
  outlines = List.filled_by(6000, index => layout.outline(index, edit rng))
  start = Clock.monotonic()
  for few in outlines.chunks(100) { cells.extend(quarter_turn(few, part, 1.0).cells()) }
  limit = (Clock.monotonic() - start) * 4 + 1s

  whole = in_time("prepare, {layout}", limit, () => quarter_turn(outlines, part, 1.0))
  rest = in_time("remainder, {layout}", limit, () => whole.remainder(0, 0.0))
  if Set.of(whole.cells()) != cells or rest.cells() != whole.cells() { fail WrongCells { part } }
}

// In cells. Each is large enough that it might hide another's edge.
fn Layout.outline(self, index: Int, edit rng: random.Rng) -> Outline {
  (side, pose) = match self {
    :tiled => (1.25, Pose { x: 1.25 * F64(index / 100 - 30), y: 1.25 * F64(index % 100 - 50) })
    :scattered => (
      1.1 + 5.0 * rng.float(),
      Pose { x: 60.0 * rng.float(), y: 60.0 * rng.float(), heading: tau * rng.float() },
    )
    :stacked => (8.0, Pose {})
    :nested => (2.0 + F64(index) / 2000.0, Pose { heading: 0.7 })
    :fanned => (8.0, Pose { heading: tau * rng.float() })
  }

  Outline(Outline.rectangle(side, side).corners.map(corner => pose.place(corner)))
}

fn quarter_turn(outlines: [Outline], part: Part, cell_size: F64) -> Sweep {
  moves = [Move { legs: [Leg { turn: pi / 2.0 }] }]
  match part {
    :robot => sweeps.prepare(outlines, moves, cell_size)[0]
    :load =>
      sweeps.prepare([Outline.rectangle(0.8, 0.6)], moves, cell_size, load: Load(outlines))[0]
  }
}

fn in_time<E>(call: Str, limit: Duration, make: fn() -> Sweep fails E) -> Sweep {
  start = Clock.monotonic()
  sweep = make()

  // The count is printed first, so that the work can't be put off until after the clock is read.
  Console.print("{call}: {sweep.cells().size} cells")
  took = Clock.monotonic() - start
  Console.print("  {took.ms()} ms")
  if took > limit { fail TooSlow { call, took } }
  sweep
}
