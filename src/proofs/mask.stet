// What a mask's words and blocks mean, in terms of the canvas that they came from.
//
// Here (x, y) is the cell of the canvas at the lowest bit of a word, or of a mask's first strip.

part of mask

spec fn has_cells(word: Word, canvas: Canvas, x: Int, y: Int) -> Bool {
  every k in 0..word_bits { has_bit(word, k) == canvas.has(x + k, y) }
}

spec fn Block.size(self) -> Int { slot(@width, 0, @height) }

spec fn size_of(blocks: [Block]) -> Int {
  claim result >= 0

  blocks.sum(block => Int(block.width) * Int(block.height))
}

proof fn one_more_block(blocks: [Block], index: Int) {
  require 0 <= index < blocks.size
  claim size_of(blocks[..index + 1]) == size_of(blocks[..index]) + blocks[index].size()
  claim size_of(blocks[..index + 1]) <= size_of(blocks)
}

// Those of a block's words that come before `end` are in the list, from `start` on.
spec fn has_words(
  words: [Word],
  start: Int,
  end: Int,
  block: Block,
  canvas: Canvas,
  x: Int,
  y: Int,
) -> Bool {
  0 <= start and end <= words.size and every strip in 0..Int(block.width) {
    every row in 0..Int(block.height) {
      at = start + slot(strip, row, block.height)
      if at < end {
        has_cells(words[at], canvas, x + word_bits * (block.strip + strip), y + block.row + row)
      }
    }
  }
}

spec fn has_block(words: [Word], start: Int, block: Block, canvas: Canvas, x: Int, y: Int) -> Bool {
  opaque

  has_words(words, start, start + block.size(), block, canvas, x, y)
}

proof fn adding_keeps_a_block(
  words: [Word],
  more: [Word],
  start: Int,
  block: Block,
  canvas: Canvas,
  x: Int,
  y: Int,
) {
  require has_block(words, start, block, canvas, x, y), words.is_prefix_of(more)

  about has_block(words, start, block, canvas, x, y), words.is_prefix_of(more)
  claim has_block(more, start, block, canvas, x, y)
}

spec fn has_blocks(
  words: [Word],
  start: Int,
  blocks: [Block],
  canvas: Canvas,
  x: Int,
  y: Int,
) -> Bool {
  every index in 0..blocks.size {
    has_block(words, start + size_of(blocks[..index]), blocks[index], canvas, x, y)
  }
}

spec fn Block.has(self, strip: Int, row: Int) -> Bool {
  @strip <= strip < @strip + @width and @row <= row < @row + @height
}

spec fn Block.is_within(self, strips: Int, rows: Int) -> Bool {
  @strip + @width <= strips and @row + @height <= rows
}

spec fn is_covered(blocks: [Block], strip: Int, row: Int) -> Bool {
  any block in blocks { block.has(strip, row) }
}

// At every alignment, each cell that was drawn is in a block.
spec fn are_covered(blocks: [Block], canvas: Canvas, left: Int, below: Int) -> Bool {
  every shift in 0..word_bits {
    every x: Offset {
      every y: Offset {
        if canvas.has(x, y) {
          is_covered(blocks, (x + left + shift) / word_bits, y + below)
        }
      }
    }
  }
}

// Whether some alignment has a cell in this word.
spec fn Strips.may_use(self, strip: Int, row: Int) -> Bool {
  item_at(@words, strip, row, @height) > 1 or item_at(@words, strip + 1, row, @height) != 0
}

// The strips have the cells that come before this row and column, and no others.
spec fn is_copied(
  words: [Word],
  count: Int,
  canvas: Canvas,
  bounds: Bounds,
  row: Int,
  column: Int,
) -> Bool {
  every strip in 0..count + 1 {
    every y in 0..bounds.height() {
      every k in 0..word_bits {
        x = word_bits * (strip - 1) + k
        is_done = y < row or (y == row and x < column)
        has_bit(item_at(words, strip, y, bounds.height()), k)
          == (is_done and canvas.has(bounds.min_x + x, bounds.min_y + y))
      }
    }
  }
}

// The cells that one of a block's words has in common with the map's word under it.
spec fn in_both(
  words: [Word],
  at: Int,
  block: Block,
  grid: Grid,
  corner: Int,
  strip: Int,
  row: Int,
) -> Word {
  (grid.closed.get(corner + slot(strip, row, grid.height)) else 0)
    & (words.get(at + slot(strip, row, block.height)) else 0)
}

spec fn row_meets(words: [Word], at: Int, block: Block, grid: Grid, corner: Int, row: Int) -> Bool {
  any strip in 0..Int(block.width) { in_both(words, at, block, grid, corner, strip, row) != 0 }
}

spec fn words_meet(words: [Word], at: Int, block: Block, grid: Grid, corner: Int) -> Bool {
  any row in 0..Int(block.height) { row_meets(words, at, block, grid, corner, row) }
}

// Whether the drawn cells that fall in a block are free, when the origin is at (x, y) on the map.
spec fn is_block_free(block: Block, shape: Shape, grid: Grid, x: Int, y: Int) -> Bool {
  every column: Offset {
    every row: Offset {
      strip = (column + shape.left + (x - shape.left) % word_bits) / word_bits
      if shape.drawn.has(column, row) and block.has(strip, row + shape.below) {
        grid.is_free(x + column, y + row)
      }
    }
  }
}

proof fn words_meet_at_a_closed_cell(
  words: [Word],
  at: Int,
  block: Block,
  shape: Shape,
  grid: Grid,
  x: Int,
  y: Int,
) {
  spec left = x - shape.left
  spec bottom = y - shape.below
  spec shift = left % word_bits
  spec corner = slot(left / word_bits + block.strip, bottom + block.row, grid.height)

  require shape.left <= x < grid.width - shape.right, shape.below <= y < grid.height - shape.above
  require shape.has_all()
  require has_block(words, at, block, shape.drawn, -shape.left - shift, -shape.below)

  claim words_meet(words, at, block, grid, corner) == not is_block_free(block, shape, grid, x, y)

  prove every strip in 0..Int(block.width) {
    every row in 0..Int(block.height) {
      every k in 0..word_bits {
        (column, line) = (
          word_bits * (block.strip + strip) + k - shape.left - shift,
          block.row + row - shape.below,
        )
        has_bit(in_both(words, at, block, grid, corner, strip, row), k)
          == (shape.drawn.has(column, line) and not grid.is_free(x + column, y + line))
      }
    }
  } by {
    prove corner + slot(strip, row, grid.height)
      == slot(left / word_bits + block.strip + strip, bottom + block.row + row, grid.height)
  }

  prove every strip in 0..Int(block.width) {
    every row in 0..Int(block.height) {
      if in_both(words, at, block, grid, corner, strip, row) != 0 {
        not is_block_free(block, shape, grid, x, y)
      }
    }
  }

  prove every column: Offset {
    every row: Offset {
      strip = (column + shape.left + shift) / word_bits
      if shape.drawn.has(column, row)
          and block.has(strip, row + shape.below)
          and not grid.is_free(x + column, y + row) {
        has_bit(
          in_both(
            words,
            at,
            block,
            grid,
            corner,
            strip - block.strip,
            row + shape.below - block.row,
          ),
          (column + shape.left + shift) % word_bits,
        ) and row_meets(words, at, block, grid, corner, row + shape.below - block.row)
      }
    }
  }
}

proof fn free_blocks_leave_nothing_out(blocks: [Block], shape: Shape, grid: Grid, x: Int, y: Int) {
  require shape.left <= x, are_covered(blocks, shape.drawn, shape.left, shape.below)
  require every block in blocks { is_block_free(block, shape, grid, x, y) }
  claim lands_on_free(shape.drawn, grid, x, y)

  shift = (x - shape.left) % word_bits
  prove every column: Offset {
    every row: Offset {
      if shape.drawn.has(column, row) { grid.is_free(x + column, y + row) }
    }
  } by {
    prove if shape.drawn.has(column, row) {
      is_covered(blocks, (column + shape.left + shift) / word_bits, row + shape.below)
    }
  }
}

// The list has gained the block's cells that come before this strip and row of it, and no others.
spec fn has_added(
  cells: [Cell],
  before: [Cell],
  block: Block,
  shape: Shape,
  strip: Int,
  row: Int,
) -> Bool {
  every cell: Cell {
    (own, y) = ((cell.x + shape.left) / word_bits, cell.y + shape.below)
    is_done = block.has(own, y)
      and (own < block.strip + strip or (own == block.strip + strip and y < block.row + row))
    cells.has(cell) == (before.has(cell) or (is_done and shape.drawn.has(cell.x, cell.y)))
  }
}
