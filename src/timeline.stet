// When a move first touches each of its cells, kept so that the earliest of many can be found a
// word at a time.
//
// The step numbers are sliced into planes: one word has the top bit of 16 cells' numbers, the next
// has their second bit, and so on. That's several times the size of a mask, so there's only one
// copy, and the map is shifted to meet it.

import ./canvas { Canvas, Cell, Offset }
import ./grid { Grid, Rows, tile_height, tile_width }

// A tile of cells whose lowest corner is (x, y). The planes start with the highest bit.
type Patch { x: Offset, y: Offset, cells: Rows, earliest: u32, planes: List<Rows> }

// The patches are in order of their earliest steps.
pub type Timeline { patches: List<Patch> }

pub data Hit { cell: Cell, step: Int }

pub fn Timeline.new(canvas: Canvas) -> Timeline {
  bounds = canvas.trimmed_bounds() else panic("an outline always touches a cell")
  var patches = List<Patch>()
  for y in bounds.min_y..=bounds.max_y by tile_height {
    for x in bounds.min_x..=bounds.max_x by tile_width {
      if patch_at(canvas, x, y) is some(patch) { patches.push(patch) }
    }
  }

  patches.sort_by(patch => patch.earliest)
  Timeline { patches }
}

fn patch_at(canvas: Canvas, x: Offset, y: Offset) -> Patch? {
  var drawn = List<(Int, u16, u32)>()
  for row in 0..tile_height {
    for bit in 0..tile_width {
      if canvas.step_at(x + bit, y + row) is some(step) { drawn.push((row, u16(1) << bit, step)) }
    }
  }

  steps = drawn.map(((_, _, step)) => step)
  (earliest, depth) = (try steps.min(), (try steps.max()).bit_width())
  var cells: Rows = [0; tile_height], planes = List.filled(depth, cells)
  for (row, bit, step) in drawn {
    cells[row] |= bit
    for index, edit plane in planes {
      if (step >> (depth - 1 - index)) & 1 == 1 { plane[row] |= bit }
    }
  }

  Patch { x, y, cells, earliest, planes }
}

// One of the earliest cells that isn't free, when the move's origin is at (x, y).
pub simd fn Timeline.first_hit(self, grid: Grid, x: Int, y: Int) -> Hit? {
  var first: Hit? = none
  for patch in @patches {
    if first is some(hit) and hit.step <= patch.earliest { break }
    (left, bottom) = (x + patch.x, y + patch.y)
    var met = grid.closed_tile(left, bottom), any_met: u16 = 0
    for k in 0..tile_height {
      met[k] &= patch.cells[k]
      any_met |= met[k]
    }

    if any_met == 0 { continue }
    step = keep_earliest(edit met, patch.planes)
    if first is some(hit) and hit.step <= step { continue }
    row = first_row(met)
    first = Hit { cell: Cell { x: left + met[row].trailing_zeros(), y: bottom + row }, step }
  }

  first
}

// Narrows some cells to the earliest of them, and returns their step. From the top bit down, the
// cells that have a 0 are earlier than those that have a 1, if there are any.
inline fn keep_earliest(edit met: Rows, planes: [Rows]) -> Int {
  var step = 0

  // Comparing rows is slow, so each row first finds its own earliest, for as many bits as a word
  // holds.
  for at in 0..planes.size by 16 {
    group = planes[at..].first_items(16)
    var steps: Rows = [0; tile_height]
    for plane in group {
      for k in 0..tile_height {
        early = met[k] & ~plane[k]
        met[k] = if early == 0 { met[k] } else { early }
        steps[k] = (steps[k] <<% 1) | u16(early == 0)
      }
    }

    // An empty row's step is all ones, so it's never less than another's.
    var least = u16.max_value()
    for k in 0..tile_height { least = min(least, steps[k]) }
    for k in 0..tile_height {
      met[k] = if steps[k] == least { met[k] } else { 0 }
    }

    step = (step << group.size) + least
  }

  step
}

inline fn first_row(rows: Rows) -> Int {
  var used: u32 = 0
  for k in 0..tile_height {
    used |= if rows[k] != 0 { u32(1) << k } else { 0 }
  }

  used.trailing_zeros()
}
