// A set of cells, prepared at each of the 16 places where it could start within a word. Testing it
// against a map then takes no shifts, but only an AND for each word.

import ./canvas { Bounds, Canvas, Cell }
import ./grid { Bit, Grid, Rows, Word, has_bit, tile_height, word_bits }

// A word from each of 32 rows. They're counted from the strip and the row of the mask's lowest
// corner.
data Tile { strip: u32, row: u32, words: Rows }

// When the mask's left edge is at bit n of a word, its tiles are those from `starts[n]` up to
// `starts[n + 1]`. Each tile starts on a row that has a cell, so empty floor costs nothing.
pub type Mask { pub readonly bounds: Bounds, starts: [Size; word_bits + 1], tiles: List<Tile> }

// The mask of the cells that were drawn on a canvas.
pub fn Mask.new(canvas: Canvas) -> Mask {
  bounds = canvas.trimmed_bounds() else panic("an outline always touches a cell")
  strips = strips_of(canvas, bounds)
  var starts = [Size(0); word_bits + 1], tiles = List<Tile>()
  for shift in 0..word_bits {
    for strip in 1..strips.size {
      words = List.filled_by(bounds.height(), row => {
        shifted(strips[strip][row], strips[strip - 1][row], shift)
      })

      add_tiles(edit tiles, u32(strip - 1), words)
    }

    starts[shift + 1] = tiles.size
  }

  Mask { bounds, starts, tiles }
}

// The cells as strips of words, with an empty strip on each side for bits to shift from and into.
fn strips_of(canvas: Canvas, bounds: Bounds) -> List<List<Word>> {
  var strips =
    List.filled(bounds.width().ceil_div(word_bits) + 2, List.filled(bounds.height(), Word(0)))
  for row in 0..bounds.height() {
    for column in 0..bounds.width() {
      if canvas.step_at(bounds.min_x + column, bounds.min_y + row) is not none {
        strips[column / word_bits + 1][row] |= Word(1) << (column % word_bits)
      }
    }
  }

  strips
}

// Moves a word's cells toward +x, and fills the gap from the word before it.
fn shifted(word: Word, before: Word, shift: Bit) -> Word {
  (word <<% shift) | ((before >> 1) >> (word_bits - 1 - shift))
}

fn add_tiles(edit tiles: List<Tile>, strip: u32, words: [Word]) {
  var row = 0
  while words[row..].find_where(word => word != 0) is some(empty_rows) {
    row += empty_rows
    rows = words[row..].first_items(tile_height)
    var tile = Tile { strip, row: u32(row), words: [0; tile_height] }
    tile.words[..rows.size].copy_from(rows)
    tiles.push(tile)
    row += rows.size
  }
}

// The mask's cells, by row and then from left to right.
pub fn Mask.cells(self) -> List<Cell> {
  var cells = List<Cell>()
  for tile in @tiles[..@starts[1]] {
    (left, bottom) = (@bounds.min_x + word_bits * Int(tile.strip), @bounds.min_y + Int(tile.row))
    for row, word in tile.words {
      for bit in 0..word_bits {
        if has_bit(word, bit) { cells.push(Cell { x: left + bit, y: bottom + row }) }
      }
    }
  }

  cells.sort_by(cell => (cell.y, cell.x))
  cells
}

// Whether all of the mask is on the map, when its origin is at (x, y). The bounds are trimmed, so
// if they go over an edge then so does one of its cells.
fn Mask.fits(self, grid: Grid, x: Int, y: Int) -> Bool {
  -@bounds.min_x <= x < grid.width - @bounds.max_x
    and -@bounds.min_y <= y < grid.height - @bounds.max_y
}

// Whether each of the mask's cells is on the map and free, when its origin is at (x, y).
pub simd fn Mask.is_clear(self, grid: Grid, x: Int, y: Int) -> Bool {
  if not @fits(grid, x, y) { return false }
  (left, bottom) = (x + @bounds.min_x, y + @bounds.min_y)
  corner = left / word_bits * grid.height + bottom
  for tile in @tiles[@starts[left % word_bits]..@starts[left % word_bits + 1]] {
    // A tile's last rows may lie past the end of the map's strip, but then they're empty.
    at = corner + Int(tile.strip) * grid.height + Int(tile.row)
    floor = grid.closed[at..at + tile_height]
    var met: Word = 0
    for k in 0..tile_height { met |= floor[k] & tile.words[k] }
    if met != 0 { return false }
  }

  true
}
