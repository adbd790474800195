// A mask's bounds and a few of its cells, which show that most blocked placements are blocked
// without a look at its words.

import ./canvas { Bounds, Canvas, Offset }
import ./grid { Grid, word_bits }

// The core is the 16 rows around the origin. A row's byte in `core` is all ones if the mask has the
// whole word that holds the origin's column, at every alignment.
//
// The mask reaches `left`, `below`, `right` and `above` cells from its origin. Each tip says where
// it has a cell along one of those sides, which is where a wall is met first.
pub type Shape {
  core: [u64; 2],
  pub readonly left: Offset,
  pub readonly below: Offset,
  pub readonly right: Offset,
  pub readonly above: Offset,
  bottom_tip: i32,
  top_tip: i32,
  left_tip: i32,
  right_tip: i32,
}
  where -left <= bottom_tip <= right
    and -left <= top_tip <= right
    and -below <= left_tip <= above
    and -below <= right_tip <= above

// The core has this many rows below the origin, and as many from there up.
const core_reach = 8

// The bounds are the canvas's trimmed ones.
pub fn Shape.new(canvas: Canvas, bounds: Bounds) -> Shape {
  Bounds { min_x, min_y, max_x, max_y } = bounds
  var core = [u64(0); 2]
  for row in 0..2 * core_reach {
    if has_whole_word(canvas, row - core_reach) { core[row / 8] |= u64(0xff) << (8 * (row % 8)) }
  }

  Shape {
    core,
    left: -min_x,
    below: -min_y,
    right: max_x,
    above: max_y,
    bottom_tip: middle_of(min_x, max_x, x => canvas.step_at(x, min_y) is not none),
    top_tip: middle_of(min_x, max_x, x => canvas.step_at(x, max_y) is not none),
    left_tip: middle_of(min_y, max_y, y => canvas.step_at(min_x, y) is not none),
    right_tip: middle_of(min_y, max_y, y => canvas.step_at(max_x, y) is not none),
  }
}

fn has_whole_word(canvas: Canvas, y: Int) -> Bool {
  for x in 1 - word_bits..word_bits {
    if canvas.step_at(x, y) is none { return false }
  }

  true
}

// The middle one of the cells that were drawn along one side of the bounds.
fn middle_of(first: Int, last: Int, is_drawn: fn(Int) -> Bool) -> i32 {
  var drawn = List<Int>()
  for at in first..=last {
    if is_drawn(at) { drawn.push(at) }
  }

  i32(drawn[drawn.size / 2])
}

// Whether all of the mask is on the map, when its origin is at (x, y). The bounds are trimmed, so
// if they go over an edge then so does one of its cells.
pub inline fn Shape.fits(self, grid: Grid, x: Int, y: Int) -> Bool {
  @left <= x < grid.width - @right and @below <= y < grid.height - @above
}

// This reads the same words of the map for every move from one place, so a planner's loop over
// those moves tends to take the same branch each time.
pub inline fn Shape.is_core_blocked(self, grid: Grid, x: Int, y: Int) -> Bool {
  if not (0 <= x < grid.width and core_reach <= y < grid.height - core_reach) { return false }
  (grid.closed_above(x, y - core_reach) & @core[0]) | (grid.closed_above(x, y) & @core[1]) != 0
}

pub inline fn Shape.is_tip_blocked(self, grid: Grid, x: Int, y: Int) -> Bool {
  require @fits(grid, x, y)

  tips = grid.closed_from(x + @bottom_tip, y - @below)
    | grid.closed_from(x + @top_tip, y + @above)
    | grid.closed_from(x - @left, y + @left_tip)
    | grid.closed_from(x + @right, y + @right_tip)
  tips & 1 == 1
}
