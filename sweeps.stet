// Draws the floor that a robot and its load sweep during a move, and tests it against a map.
//
// Call `prepare` once for a set of short moves. Each Sweep that it returns can then be tested at
// any cell of any map that has the same size of cell.

pub module

import ./src/body { Rig }
import ./src/bounds
import ./src/canvas
import ./src/cell_set { CellSet }
import ./src/drawing
import ./src/grid
import ./src/load as loads
import ./src/mask { Mask }
import ./src/motion
import ./src/outline
import ./src/parts { Parts }
import ./src/reach
import ./src/steps { Moment }
import ./src/timeline { Timeline }

pub type Coordinate = grid.Coordinate
pub type Floor = grid.Floor
pub type Grid = grid.Grid
pub type Side = grid.Side
pub type WrongSize = grid.WrongSize

pub type Leg = motion.Leg
pub type Move = motion.Move
pub type Point = motion.Point
pub type Pose = motion.Pose

pub type BadLoad = loads.BadLoad
pub type BadOutline = outline.BadOutline
pub type Load = loads.Load
pub type Outline = outline.Outline

pub type Cell = bounds.Cell
pub type Part = parts.Part
pub type Reach = reach.Reach
pub type Stop = steps.Stop

// How many radians the robot and the load may each turn in a leg in which the load turns. Such a
// leg doesn't repeat its first lap, so all of it has to be drawn.
const max_turn = 100.0

// Why moves couldn't be prepared. The number is the index of the move.
pub type Refusal =
  | no_outlines
  | bad_cell_size
  | not_finite(Int)
  | out_of_reach(Int)
  | turns_too_far(Int)

Refusal is Shown {
  fn text(self) -> Text {
    match self {
      :no_outlines => "there are no outlines to sweep"
      :bad_cell_size => "the cell size has to be finite and more than 0, and not subnormal"
      :not_finite(move) => "move {move} has a number that isn't finite"
      :out_of_reach(move) => "move {move} goes more than max_reach cells from its origin"
      :turns_too_far(move) =>
        "move {move} turns too far: more than {max_turn} radians in a leg with a load turn"
    }
  }
}

// Why a sweep can't be cut at a moment. It's too early if the sweep was already cut at a later one.
pub type BadMoment = no_such_leg | bad_fraction | too_early

BadMoment is Shown {
  fn text(self) -> Text {
    match self {
      :no_such_leg => "the move has no such leg"
      :bad_fraction => "the fraction has to be a number from 0 to 1"
      :too_early => "the moment is earlier than the start of what's left"
    }
  }
}

// What a move was prepared with, for drawing what's left of it later. Each sweep has its own copy,
// since one that shared it through a Frozen couldn't be a caller's constant.
data Setup { outlines: List<Outline>, cell_size: F64, max_reach: Reach, load: Load? }

// The floor that one move sweeps, or that it has yet to sweep.
pub type Sweep {
  pub readonly move: Move,  // The whole move, even if only some of it is left.
  mask: Mask,
  timeline: Timeline,
  stops: steps.Stops,
  parts: Parts,
  from: Moment,
  setup: Box<Setup>,
  whole: Box<CellSet>,  // The whole move's cells.
}
  claim identical(@mask.drawn(), @timeline.drawn)
  claim @parts.add_up_to(@mask.drawn())

  // A cell of a later step always has a stop before it.
  claim @stops.has_legs() or @mask.drawn().has_only_start()
  claim is_canonical(@from, @move)

  // However it's been cut, it has no cell that the whole move lacks.
  claim @whole.has_all(@mask.drawn())

// A moment between two legs is kept as the start of the later one, so that it has just one name. A
// move with no legs stays at the start of leg 0.
fn is_canonical(from: Moment, move: Move) -> Bool {
  last = max(move.legs.size - 1, 0)
  from.leg == last or (from.leg < last and from.fraction < 1.0)
}

// Draws each move for a robot that's made of these outlines, with any load on its turntable, and
// returns the sweeps in the same order. `cell_size` is the side of a map's cell, in the unit of the
// outlines and the moves.
//
// Memory grows with the square of a move's size, so `max_reach` keeps a mix-up of units from
// filling it. That's how many cells from a move's origin the robot and its load may go.
pub fn prepare(
  outlines: [Outline],
  moves: [Move],
  cell_size: F64,
  max_reach: Reach = 2048,
  load: Load? = none,
) -> List<Sweep> fails Refusal {
  claim if succeeds { result.size == moves.size }
  claim if succeeds {
    every index, sweep in result { identical(sweep.move, moves[index]) }
  }

  // A sweep answers from just what was drawn for its own move.
  claim if succeeds {
    every index, sweep in result {
      drawing.draw(Rig(outlines, cell_size, load), moves[index], max_reach) returns drawn
        and sweep.is_from(drawn)
    }
  }

  // All of each move is left, and it can be drawn again with what it was prepared with.
  claim if succeeds {
    every sweep in result {
      sweep.starts_at(0, 0.0)
        and identical(sweep.setup.outlines[..], outlines)
        and identical(sweep.setup.load, load)
        and identical(sweep.setup.cell_size, cell_size)
        and sweep.setup.max_reach == max_reach
    }
  }

  claim if succeeds {
    every sweep in result {
      every cell: Cell { sweep.whole_has(cell) == sweep.has(cell) }
    }
  }

  // With no load, only the robot touches anything.
  claim if succeeds and load is none {
    every sweep in result {
      every cell: Cell { sweep.step_of(:load, cell) == canvas.untouched }
    }
  }

  claim if outlines.is_empty() or moves.any(move => not move.is_finite()) { fails }
  claim if not (cell_size.is_finite() and cell_size >= F64.smallest_normal()) { fails }

  // A turn is refused for its size only with a load, and in a leg in which that turns.
  claim if load is not none and moves.any(move => not has_only_short_turns(move)) { fails }
  claim if fails :turns_too_far(index) {
    load is not none and not has_only_short_turns(moves[index])
  }

  if outlines.is_empty() { fail :no_outlines }

  // Below this a float has fewer digits, and a pose could be rounded by enough to lose a cell.
  if not (cell_size.is_finite() and cell_size >= F64.smallest_normal()) { fail :bad_cell_size }

  setup = Setup { outlines: copy outlines, cell_size, max_reach, load }
  rig = Rig(outlines, cell_size, load)
  var sweeps = List<Sweep>()
  sweeps.reserve_exact(moves.size)
  for index, move in moves {
    if not move.is_finite() { fail :not_finite(index) }
    if load is not none and turns_too_far(move) { fail :turns_too_far(index) }
    drawn = drawing.draw(rig, move, max_reach) catch reach.OutOfReach(_) {
      fail :out_of_reach(index)
    }

    sweeps.push(Sweep.of(drawn, move, Moment { leg: 0, fraction: 0.0 }, setup))
  }

  sweeps
}

fn Sweep.of(take drawn: drawing.Drawing, move: Move, from: Moment, setup: Setup) -> Sweep {
  require is_canonical(from, move)

  (cells, times) = (Mask(drawn.canvas), Timeline(drawn.canvas))
  Sweep {
    move,
    mask: cells,
    timeline: times,
    stops: drawn.stops,
    parts: drawn.parts,
    from,
    setup: Box.of(setup),
    whole: Box.of(drawn.whole),
  }
}

fn turns_too_far(move: Move) -> Bool {
  move.legs.any(
    leg => leg.load_turn != 0.0 and (leg.turn.abs() > max_turn or leg.load_turn.abs() > max_turn)
  )
}

spec fn has_only_short_turns(move: Move) -> Bool {
  every leg in move.legs {
    leg.load_turn == 0.0 or (-100.0 <= leg.turn <= 100.0 and -100.0 <= leg.load_turn <= 100.0)
  }
}

// What's left of the move when it's `fraction` of the way through the leg with that index. It has
// the cells that are touched from then on, and is placed at the same cell as the whole. Moments and
// stops are always those of the whole move.
//
// This draws the move again, so it takes about as long as preparing it did.
pub fn Sweep.remainder(self, leg: Int, fraction: F64) -> Sweep fails BadMoment {
  spec is_in_move = 0 <= leg < @move.legs.size and 0.0 <= fraction <= 1.0
  claim succeeds == (is_in_move and not @starts_after(leg, fraction))
  claim (fails :no_such_leg) == (leg < 0 or leg >= @move.legs.size)
  claim if fails :too_early { is_in_move }

  // It's drawn from the whole move and the moment alone, however often that was cut before.
  claim if succeeds {
    result.starts_at(leg, fraction)
      and identical(result.move, @move)
      and identical(result.setup, @setup)
      and drawing.draw_rest(
        Rig(@setup.outlines, @setup.cell_size, @setup.load),
        @move,
        @setup.max_reach,
        result.from,
        @whole.value,
      ) returns drawn
      and result.is_from(drawn)
  }

  claim if succeeds {
    every cell: Cell { result.whole_has(cell) == @whole_has(cell) }
  }

  claim if succeeds and @setup.load is none {
    every cell: Cell { result.step_of(:load, cell) == canvas.untouched }
  }

  if not 0 <= leg < @move.legs.size { fail :no_such_leg }
  if not 0.0 <= fraction <= 1.0 { fail :bad_fraction }

  // The end of one leg is the start of the next.
  from = if fraction == 1.0 and leg + 1 < @move.legs.size {
    Moment { leg: leg + 1, fraction: 0.0 }
  } else {
    Moment { leg, fraction }
  }

  if (from.leg, from.fraction) < (@from.leg, @from.fraction) { fail :too_early }

  Setup { outlines, cell_size, max_reach, load } = @setup.value
  rig = Rig(outlines, cell_size, load)
  drawn = drawing.draw_rest(rig, @move, max_reach, from, @whole.value) catch reach.OutOfReach(_) {
    panic("the move was within reach when it was prepared")
  }

  Sweep.of(drawn, @move, from, @setup.value)
}

spec fn Sweep.starts_at(self, leg: Int, fraction: F64) -> Bool {
  (@from.leg == leg and @from.fraction == fraction)
    or (@from.leg == leg + 1 and @from.fraction == 0.0 and fraction == 1.0)
}

spec fn Sweep.starts_after(self, leg: Int, fraction: F64) -> Bool {
  not @starts_at(leg, fraction)
    and (@from.leg > leg or (@from.leg == leg and @from.fraction > fraction))
}

// Whether the move's mask has a cell, when it's placed at (0, 0).
pub spec fn Sweep.has(self, cell: Cell) -> Bool { @mask.drawn().has(cell.x, cell.y) }

// The same for the mask that `prepare` gave the move, before any cut.
pub spec fn Sweep.whole_has(self, cell: Cell) -> Bool { @whole.has(cell.x, cell.y) }

// The step of the move in which it first touches a cell. Step 0 is where it starts, and a cell that
// isn't in the mask comes after every step.
pub spec fn Sweep.step(self, cell: Cell) -> Int { @mask.drawn().step(cell.x, cell.y) }

// The same for the robot or the load alone.
pub spec fn Sweep.step_of(self, part: Part, cell: Cell) -> Int { @parts.step(part, cell.x, cell.y) }

// Where the robot is when it has taken every step before this one.
pub spec fn Sweep.stop_before(self, step: Size) -> Stop? {
  if step == 0 { none } else { @stops.before(step - 1) }
}

spec fn Sweep.is_from(self, drawn: drawing.Drawing) -> Bool {
  identical(@mask.drawn(), drawn.canvas)
    and identical(@stops, drawn.stops)
    and identical(@parts, drawn.parts)
}

// Every cell that the move touches when it's placed at (0, 0), by row and then from left to right.
pub fn Sweep.cells(self) -> List<Cell> {
  claim every cell: Cell { result.has(cell) == @has(cell) }

  @mask.cells()
}

// Whether the move, placed at cell (x, y), stays on the map and touches only free cells.
pub inline fn Sweep.is_clear(self, map: Grid, x: Int, y: Int) -> Bool {
  claim result == every cell: Cell {
    if @has(cell) { map.is_free(x + cell.x, y + cell.y) }
  }

  // If a move is clear, so is whatever is left of it.
  spec is_whole_clear = every cell: Cell {
    if @whole_has(cell) { map.is_free(x + cell.x, y + cell.y) }
  }

  claim if is_whole_clear { result }

  claim never allocates
  claim never panics

  @mask.is_clear(map, x, y)
}

// Where a move is first blocked.
pub data Block {
  // The first cell in the way, which may be off the map. If several are reached within the
  // same half a cell of travel, it's one of those.
  cell: Cell,

  // The robot and its load are clear up to here, and `part` touches the cell, or very nearly,
  // before any point of either has gone another half a cell. It's none if they're blocked where
  // they start.
  last_clear: Stop?,

  // Which of the two meets the cell. It's the load only if the robot meets nothing in that step.
  part: Part = :robot,
}

// A block's cell as the mask names it, for a move that's placed at (x, y).
pub spec fn Block.cell_from(self, x: Int, y: Int) -> Cell {
  require Int.min_value() <= @cell.x - x <= Int.max_value(),
    Int.min_value() <= @cell.y - y <= Int.max_value()

  Cell { x: @cell.x - x, y: @cell.y - y }
}

// Where the move, placed at cell (x, y), is first blocked. It's none if the move is clear.
pub fn Sweep.first_block(self, map: Grid, x: Coordinate, y: Coordinate) -> Block? {
  claim (result is none) == @is_clear(map, x, y)

  // The cell is really in the way.
  claim if result is some(block) {
    @has(block.cell_from(x, y)) and map.get(block.cell.x, block.cell.y) != :free
  }

  // The robot is told to stop before that cell's step, and no earlier step has a cell in the way.
  claim if result is some(block) {
    identical(block.last_clear, @stop_before(@step(block.cell_from(x, y))))
  }

  claim if result is some(block) {
    every cell: Cell {
      if @step(cell) < @step(block.cell_from(x, y)) { map.is_free(x + cell.x, y + cell.y) }
    }
  }

  // The part that's named touches the cell in that step, and neither touches it any sooner.
  claim if result is some(block) {
    cell = block.cell_from(x, y)
    @step_of(block.part, cell) == @step(cell)
      and @step_of(:load, cell) >= @step(cell)
      and (@step_of(:robot, cell) > @step(cell)) == (block.part == :load)
  }

  // The load is named only if the robot itself is clear up to the end of that step.
  claim if result is some(block) and block.part == :load {
    every cell: Cell {
      if @step_of(:robot, cell) <= @step(block.cell_from(x, y)) {
        map.is_free(x + cell.x, y + cell.y)
      }
    }
  }

  claim never allocates
  claim never panics

  if @is_clear(map, x, y) { return none }
  hit = @timeline.first_hit(map, x, y) else panic("a timeline has the same cells as its mask")
  (part, cell) = @parts.blame(hit, map, x, y)
  Block { cell, last_clear: if hit.step == 0 { none } else { @stops.before(hit.step - 1) }, part }
}
