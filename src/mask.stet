// A set of cells, prepared at each of the 8 places where it could start within a word. Testing it
// against a map then takes no shifts, but only an AND for each word.

import masks
import ./canvas { Bounds, Canvas, Cell, untouched }
import ./grid { Bit, Grid, Side, Word, block_rows, block_strips, has_cell, word_bits }
import ./overview { Lookup }
import ./shape { Shape }

// These follow from the range of an Offset, and show that a block's place on a map can't overflow.
type Distance = u32 where it <= 1 << 23
type AlignmentSize = Int where 0 <= it < 1 << 48

type BlockHeight = u8 where 1 <= it <= block_rows
type BlockWidth = u8 where 1 <= it <= block_strips

// Some rows of up to 4 neighboring strips, counted from the strip and the row of the mask's lowest
// corner. It starts and ends on a row that has a cell, so empty floor costs nothing.
data Block { strip: Distance, row: Distance, width: BlockWidth, height: BlockHeight }

// When the mask's left edge is at bit n of a word, its words start at `n * alignment_size`. They go
// block by block, and strip by strip within a block. Spare words follow the last alignment, so that
// every strip can be read as if it had a full block's rows.
pub type Mask {
  shape: Shape,
  box: Lookup,
  alignment_size: AlignmentSize,
  words: List<Word>,
  blocks: List<Block>,
} where Int(box.second) <= shape.left + shape.right

// The mask of the cells that were drawn on a canvas.
pub fn Mask.new(canvas: Canvas) -> Mask {
  bounds = canvas.trimmed_bounds() else panic("an outline always touches a cell")
  strips = Strips(canvas, bounds)
  blocks = strips.blocks()
  alignment_size = blocks.sum(block => Int(block.width) * Int(block.height))
  var words = List<Word>()
  words.reserve_exact(word_bits * alignment_size + block_rows)
  for shift in 0..word_bits {
    for block in blocks {
      for strip in Int(block.strip)..Int(block.strip) + Int(block.width) {
        (before, own) = (strips.rows_of(strip - 1, block), strips.rows_of(strip, block))
        for row, word in own { words.push(shifted(word, before[row], shift)) }
      }
    }
  }

  words.grow_by(block_rows, 0)
  box = Lookup(bounds.width(), bounds.height())
  Mask { shape: Shape(canvas, bounds), box, alignment_size, words, blocks }
}

// A mask at its first alignment, untrimmed. There's an empty strip before it for bits to shift
// from, and room after it for them to shift into.
type Strips { count: Size, height: Size, words: List<Word> }

fn Strips.new(canvas: Canvas, bounds: Bounds) -> Strips {
  count = (bounds.width() + word_bits - 1).ceil_div(word_bits)
  height = bounds.height()
  var words = List.filled((1 + count) * height, Word(0))
  for row in 0..height {
    for column, step in canvas.row_from(bounds.min_x, bounds.min_y + row)[..bounds.width()] {
      words[(1 + column / word_bits) * height + row] |= Word(step != untouched)
        << (column % word_bits)
    }
  }

  Strips { count, height, words }
}

fn Strips.rows_of(self, strip: Int, block: Block) -> [Word] {
  at = (1 + strip) * @height + Int(block.row)
  @words[at..at + Int(block.height)]
}

// Blocks that cover the cells at every alignment.
fn Strips.blocks(self) -> List<Block> {
  var blocks = List<Block>()
  for strip in 0..@count by block_strips {
    // Of the strip before, only the lowest bit is never shifted into this one.
    var used = @words.chunk(strip, @height).map(word => word >> 1)
    width = min(block_strips, @count - strip)
    for own in 1..=width {
      for row, word in @words.chunk(strip + own, @height) { used[row] |= word }
    }

    var row = 0
    while used[row..].find_where(word => word != 0) is some(empty_rows) {
      row += empty_rows
      last = used[row..].first_items(block_rows).find_last_where(word => word != 0)
        else panic("the first row has a cell")
      blocks.push(Block {
        strip: u32(strip),
        row: u32(row),
        width: u8(width),
        height: u8(last + 1),
      })

      row += last + 1
    }
  }

  blocks
}

// Moves a word's cells toward +x, and fills the gap from the word before it.
fn shifted(word: Word, before: Word, shift: Bit) -> Word {
  (word <<% shift) | ((before >> 1) >> (word_bits - 1 - shift))
}

// The mask's cells, by row and then from left to right.
pub fn Mask.cells(self) -> List<Cell> {
  var cells = List<Cell>(), at = 0
  for block in @blocks {
    for strip in Int(block.strip)..Int(block.strip) + Int(block.width) {
      (left, bottom) = (word_bits * strip - @shape.left, Int(block.row) - @shape.below)
      for row, word in @words[at..at + Int(block.height)] {
        for bit in 0..word_bits {
          if has_cell(word, bit) { cells.push(Cell { x: left + bit, y: bottom + row }) }
        }
      }

      at += Int(block.height)
    }
  }

  cells.sort_by(cell => (cell.y, cell.x))
  cells
}

// Whether each of the mask's cells is on the map and free, when its origin is at (x, y).
//
// Each test is cheaper than the next, and the words are last because they're seldom in the cache.
pub inline fn Mask.is_clear(self, grid: Grid, x: Int, y: Int) -> Bool {
  if @shape.is_core_blocked(grid, x, y) { return false }
  if not @shape.fits(grid, x, y) { return false }
  if grid.overview.shows_free(@box, x - @shape.left, y - @shape.below) { return true }
  @meets_nothing(grid, x, y)
}

// Tests the tips, and then every word. The shift and the `&` divide by `word_bits`.
simd fn Mask.meets_nothing(self, grid: Grid, x: Int, y: Int) -> Bool {
  require @shape.fits(grid, x, y)

  (left, bottom, stride) = (x - @shape.left, y - @shape.below, grid.height)
  var at: Size = (left & 7) * @alignment_size

  // The words are on their way while the tips are tested.
  for line in 0..7 { @words.prefetch(at + line * block_rows) }
  if @shape.is_tip_blocked(grid, x, y) { return false }

  origin = (left >> 3) * stride + bottom
  for block in @blocks {
    height = Int(block.height)
    corner = origin + Int(block.strip) * stride + Int(block.row)

    // The strips at 0, near, far and near + far are all of a block's, whatever its width, so a
    // narrow block takes no branch.
    (near, far) = ((Int(block.width) - 1) / 2, Int(block.width) / 2)
    (floor_near, floor_far) = (near * stride, far * stride)
    (words_near, words_far) = (near * height, far * height)
    floor = grid.closed[corner..corner + floor_near + floor_far + block_rows]
    words = @words[at..at + words_near + words_far + block_rows]
    var met = [Word(0); block_rows]
    for k in 0..block_rows {
      met[k] = (floor[k] & words[k])
        | (floor[floor_near + k] & words[words_near + k])
        | (floor[floor_far + k] & words[words_far + k])
        | (floor[floor_near + floor_far + k] & words[words_near + words_far + k])
    }

    // The rows past the block's height belong to other strips, of the mask or of the map.
    if masks.bitmask_x64(k => met[k] != 0).trailing_zeros() < height { return false }
    at += words_near + words_far + height
  }

  true
}
