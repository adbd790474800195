// Some cells of a rectangle, with a bit for each.

import ./bounds { Bounds }
import ./canvas { Canvas }

// The bits are in the order of `Bounds.index`, starting from the lowest bit of the first word.
pub type CellSet { bounds: Bounds, words: List<u64> }
  where words.size == (bounds.width() * bounds.height()).ceil_div(64)

pub inline fn CellSet.new(bounds: Bounds, take words: List<u64>) -> CellSet {
  CellSet { bounds, words }
}

pub fn CellSet.has(self, x: Int, y: Int) -> Bool {
  if not @bounds.has(x, y) { return false }
  at = @bounds.index(x, y)
  (@words[at / 64] >> (at % 64)) & 1 == 1
}

pub spec fn CellSet.has_all(self, canvas: Canvas) -> Bool {
  every x: Int {
    every y: Int {
      if canvas.has(x, y) { @has(x, y) }
    }
  }
}
