// A mask's bounds and a few of its cells, which show that most blocked placements are blocked
// without a look at its words.

import ./bounds { Bounds, Offset }
import ./canvas { Canvas }
import ./grid { Bit, Grid, word_bits }

// The core is the 16 rows around the origin. A row's byte in `core` is all ones if the mask has the
// whole word that holds the origin's column, at every alignment.
//
// The mask reaches `left`, `below`, `right` and `above` cells from its origin. Each tip says where
// it has a cell along one of those sides, which is where a wall is met first.
pub type Shape {
  core: [u64; 2],
  pub readonly left: Offset,
  pub readonly below: Offset,
  pub readonly right: Offset,
  pub readonly above: Offset,
  bottom_tip: i32,
  top_tip: i32,
  left_tip: i32,
  right_tip: i32,
  pub readonly drawn: ProofOnly<Canvas>,  // The cells that it's the shape of.
}
  where -left <= bottom_tip <= right
    and -left <= top_tip <= right
    and -below <= left_tip <= above
    and -below <= right_tip <= above
  claim @drawn.has(@bottom_tip, -@below) and @drawn.has(@top_tip, @above)
  claim @drawn.has(-@left, @left_tip) and @drawn.has(@right, @right_tip)
  claim is_core(@core, @drawn)

// Whether no cell that was drawn lies beyond the bounds.
pub spec fn Shape.has_all(self) -> Bool {
  every x: Offset {
    every y: Offset {
      if @drawn.has(x, y) { -@left <= x <= @right and -@below <= y <= @above }
    }
  }
}

// Each bit of a core is a cell that was drawn, wherever in its word the origin is.
spec fn is_core(core: [u64; 2], canvas: Canvas) -> Bool {
  every half in 0..2 {
    every k in 0..64 {
      if has_bit(core[half], k) { fills_word(canvas, (half - 1) * core_reach + k / word_bits) }
    }
  }
}

spec fn fills_word(canvas: Canvas, y: Int) -> Bool {
  every x in 1 - word_bits..word_bits { canvas.has(x, y) }
}

// Whether each cell that was drawn is on the map and free, when the origin is at (x, y).
pub spec fn lands_on_free(canvas: Canvas, grid: Grid, x: Int, y: Int) -> Bool {
  every column: Offset {
    every row: Offset {
      if canvas.has(column, row) { grid.is_free(x + column, y + row) }
    }
  }
}

// The core has this many rows below the origin, and as many from there up.
const core_reach = 8

// The bounds are the canvas's trimmed ones.
pub fn Shape.new(canvas: Canvas, bounds: Bounds) -> Shape {
  claim identical(result.drawn, canvas)
  claim result.left == -bounds.min_x and result.right == bounds.max_x
  claim result.below == -bounds.min_y and result.above == bounds.max_y

  Bounds { min_x, min_y, max_x, max_y } = bounds
  var core = [u64(0); 2]
  for row in 0..2 * core_reach {
    if has_full_word(canvas, row - core_reach) { core[row / 8] |= full_byte(row % 8) }
  }

  Shape {
    core,
    left: -min_x,
    below: -min_y,
    right: max_x,
    above: max_y,
    bottom_tip: middle_of(min_x, max_x, x => canvas.step_at(x, min_y) is not none),
    top_tip: middle_of(min_x, max_x, x => canvas.step_at(x, max_y) is not none),
    left_tip: middle_of(min_y, max_y, y => canvas.step_at(min_x, y) is not none),
    right_tip: middle_of(min_y, max_y, y => canvas.step_at(max_x, y) is not none),
    drawn: proof_only(canvas),
  }
}

fn full_byte(byte: Bit) -> u64 {
  claim every k in 0..64 { has_bit(result, k) == (k / 8 == byte) }

  u64(0xff) << (8 * byte)
}

fn has_full_word(canvas: Canvas, y: Int) -> Bool {
  claim result == fills_word(canvas, y)

  for x in 1 - word_bits..word_bits {
    if canvas.step_at(x, y) is none { return false }
  }

  true
}

// The middle one of the cells that were drawn along one side of the bounds.
fn middle_of(first: Int, last: Int, is_drawn: fn(Int) -> Bool) -> i32 {
  claim first <= result <= last and is_drawn(result)

  var drawn = List<Int>()
  for at in first..=last {
    if is_drawn(at) { drawn.push(at) }
  }

  i32(drawn[drawn.size / 2])
}

// Whether all of the mask is on the map, when its origin is at (x, y). The bounds are trimmed, so
// if they go over an edge then so does one of its cells.
pub inline fn Shape.fits(self, grid: Grid, x: Int, y: Int) -> Bool {
  claim result or not lands_on_free(@drawn, grid, x, y)

  @left <= x < grid.width - @right and @below <= y < grid.height - @above
}

// This reads the same words of the map for every move from one place, so a planner's loop over
// those moves tends to take the same branch each time.
pub inline fn Shape.is_core_blocked(self, grid: Grid, x: Int, y: Int) -> Bool {
  claim if result { not lands_on_free(@drawn, grid, x, y) }

  if not (0 <= x < grid.width and core_reach <= y < grid.height - core_reach) { return false }
  low = grid.closed_above(x, y - core_reach) & @core[0]
  high = grid.closed_above(x, y) & @core[1]
  proof {
    met = if low != 0 { low } else { high }
    if met != 0 {
      k = met.trailing_zeros()
      prove k < 64 and has_bit(met, k)
      (column, row) =
        (k % word_bits - x % word_bits, k / word_bits - if low != 0 { core_reach } else { 0 })
      prove @drawn.has(column, row) and not grid.is_free(x + column, y + row)
    }
  }

  low | high != 0
}

pub inline fn Shape.is_tip_blocked(self, grid: Grid, x: Int, y: Int) -> Bool {
  require @fits(grid, x, y)
  claim if result { not lands_on_free(@drawn, grid, x, y) }

  tips = grid.closed_from(x + @bottom_tip, y - @below)
    | grid.closed_from(x + @top_tip, y + @above)
    | grid.closed_from(x - @left, y + @left_tip)
    | grid.closed_from(x + @right, y + @right_tip)
  tips & 1 == 1
}
