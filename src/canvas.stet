// A scratch picture that records, for each cell, the first step of a move that touches it.
//
// Lengths here are in cells. Cell (x, y) is the square around that point, including its border.

part raster, vector_raster

import masks
import ./bounds { Bounds, Offset, as_int }
import ./cell_set { CellSet }
import ./motion { Point }
import ./outline { Edge, edges_of }
import ./vectors { Lanes, Points, greater, lanes, lesser }
import ./proofs/slots { slot }

pub const untouched = u32.max_value()

pub type Canvas { pub readonly bounds: Bounds, steps: List<u32> }

// Whatever is drawn has to fit within the bounds.
pub fn Canvas.new(bounds: Bounds) -> Canvas {
  claim result.has_only_start()

  Canvas { bounds, steps: List.filled(bounds.width() * bounds.height(), untouched) }
}

// The first step that touched a cell, or else `untouched`.
pub spec fn Canvas.step(self, x: Int, y: Int) -> u32 {
  opaque

  claim result == untouched or @bounds.holds(x, y)

  at = slot(y - @bounds.min_y, x - @bounds.min_x, @bounds.width())
  if @bounds.holds(x, y) and 0 <= at < @steps.size { @steps[at] } else { untouched }
}

pub inline spec fn Canvas.has(self, x: Int, y: Int) -> Bool { @step(x, y) != untouched }

// Whether every touched cell is in a rectangle.
pub spec fn Canvas.is_within(self, bounds: Bounds) -> Bool {
  every x: Offset {
    every y: Offset {
      if @has(x, y) { bounds.holds(x, y) }
    }
  }
}

// Whether nothing has been drawn after step 0.
pub spec fn Canvas.has_only_start(self) -> Bool {
  every step in @steps { step == 0 or step == untouched }
}

// The first step that touched a cell, if any did.
pub fn Canvas.step_at(self, x: Int, y: Int) -> u32? {
  claim result == if @has(x, y) { some(@step(x, y)) } else { none }

  if not @bounds.has(x, y) { return none }
  step = @steps[@bounds.index(x, y)]
  if step == untouched { none } else { step }
}

// For each cell of row y from column `x` on, the first step that touched it, or else `untouched`.
pub fn Canvas.row_from(self, x: Int, y: Int) -> [u32] {
  claim result.size == @bounds.max_x + 1 - x
  claim every column in x..@bounds.max_x + 1 { @step(column, y) == result[column - x] }

  @steps[@bounds.index(x, y)..=@bounds.index(@bounds.max_x, y)]
}

// The smallest rectangle that has every touched cell.
pub fn Canvas.trimmed_bounds(self) -> Bounds? {
  claim if result is some(bounds) { @is_within(bounds) }

  var trimmed: Bounds? = none
  for y in @bounds.min_y..@bounds.max_y + 1 {
    invariant every column: Offset {
      every done in @bounds.min_y..y {
        if @has(column, done) { trimmed is some(bounds) and bounds.holds(column, done) }
      }
    }

    row = @row_from(@bounds.min_x, y)
    first = row.find_where(step => step != untouched) else continue
    last = row.find_last_where(step => step != untouched) else continue
    span = Bounds { min_x: @bounds.min_x + first, min_y: y, max_x: @bounds.min_x + last, max_y: y }
    trimmed = span.union(trimmed else span)
  }

  trimmed
}

pub simd fn Canvas.cell_set(self) -> CellSet {
  require @steps.size == @bounds.width() * @bounds.height()
  claim every x: Int {
    every y: Int { result.has(x, y) == @has(x, y) }
  }

  words = List.filled_by(@steps.size.ceil_div(64), index => touched_bits(@steps[64 * index..]))
  CellSet(@bounds, words)
}

// A bit for each of the first 64 cells, or as many as there are.
inline fn touched_bits(steps: [u32]) -> u64 {
  claim every k in 0..64 {
    has_bit(result, k) == (k < steps.size and steps[k] != untouched)
  }

  if steps.size >= 64 { return masks.bitmask_x64(k => steps[k] != untouched) }
  masks.bitmask_x64(k => k < steps.size and steps[k] != untouched)
}

// Rubs out each cell that isn't in a set, whose bounds may be different.
pub fn Canvas.keep_only(edit self, cells: CellSet) {
  claim every x: Int {
    every y: Int {
      @step(x, y) == if cells.has(x, y) { (old self).step(x, y) } else { untouched }
    }
  }

  claim if (old self).has_only_start() { @has_only_start() }

  for y in @bounds.min_y..@bounds.max_y + 1 {
    for x in @bounds.min_x..@bounds.max_x + 1 {
      invariant every column: Int {
        every row: Int {
          is_gone = (row < y or (row == y and column < x)) and not cells.has(column, row)
          @step(column, row) == if is_gone { untouched } else { (old self).step(column, row) }
        }
      }

      at = @bounds.index(x, y)
      if @steps[at] != untouched and not cells.has(x, y) { @steps[at] = untouched }
    }
  }
}

// Draws all that's on another canvas with the same bounds, and returns the cells that it touched
// sooner than this one.
pub fn Canvas.overlay(edit self, other: Canvas) -> CellSet {
  require other.bounds == @bounds, other.steps.size == @steps.size
  claim every x: Int {
    every y: Int {
      (before, added) = ((old self).step(x, y), other.step(x, y))
      @step(x, y) == min(before, added) and result.has(x, y) == (added < before)
    }
  }

  claim if (old self).has_only_start() and other.has_only_start() { @has_only_start() }

  var words = List.filled(@steps.size.ceil_div(64), u64(0))
  for at, step in other.steps {
    invariant every k in 0..64 * words.size {
      has_bit(words[k / 64], k % 64) == (k < at and other.steps[k] < (old @steps)[k])
    }

    words[at / 64] |= u64(step < @steps[at]) << (at % 64)
    @steps[at] = min(@steps[at], step)
  }

  CellSet(@bounds, words)
}
