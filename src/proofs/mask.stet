// What a mask's words and panels mean, in terms of the canvas that they came from.
//
// Here (x, y) is the cell of the canvas at the lowest bit of a word, or of a mask's first strip.

part of mask

spec fn has_cells(word: Word, canvas: Canvas, x: Int, y: Int) -> Bool {
  every k in 0..word_bits { has_bit(word, k) == canvas.has(x + k, y) }
}

spec fn Panel.size(self) -> Int { slot(@width, 0, @height) }

spec fn size_of(panels: [Panel]) -> Int {
  claim result >= 0

  panels.sum(panel => Int(panel.width) * Int(panel.height))
}

proof fn one_more_panel(panels: [Panel], index: Int) {
  require 0 <= index < panels.size
  claim size_of(panels[..index + 1]) == size_of(panels[..index]) + panels[index].size()
  claim size_of(panels[..index + 1]) <= size_of(panels)
}

// Those of a panel's words that come before `end` are in the list, from `start` on.
spec fn has_words(
  words: [Word],
  start: Int,
  end: Int,
  panel: Panel,
  canvas: Canvas,
  x: Int,
  y: Int,
) -> Bool {
  0 <= start and end <= words.size and every strip in 0..Int(panel.width) {
    every row in 0..Int(panel.height) {
      at = start + slot(strip, row, panel.height)
      if at < end {
        has_cells(words[at], canvas, x + word_bits * (panel.strip + strip), y + panel.row + row)
      }
    }
  }
}

spec fn has_panel(words: [Word], start: Int, panel: Panel, canvas: Canvas, x: Int, y: Int) -> Bool {
  opaque

  has_words(words, start, start + panel.size(), panel, canvas, x, y)
}

proof fn adding_keeps_a_panel(
  words: [Word],
  more: [Word],
  start: Int,
  panel: Panel,
  canvas: Canvas,
  x: Int,
  y: Int,
) {
  require has_panel(words, start, panel, canvas, x, y), words.is_prefix_of(more)

  about has_panel(words, start, panel, canvas, x, y), words.is_prefix_of(more)
  claim has_panel(more, start, panel, canvas, x, y)
}

spec fn has_panels(
  words: [Word],
  start: Int,
  panels: [Panel],
  canvas: Canvas,
  x: Int,
  y: Int,
) -> Bool {
  every index in 0..panels.size {
    has_panel(words, start + size_of(panels[..index]), panels[index], canvas, x, y)
  }
}

spec fn Panel.has(self, strip: Int, row: Int) -> Bool {
  @strip <= strip < @strip + @width and @row <= row < @row + @height
}

spec fn Panel.is_within(self, strips: Int, rows: Int) -> Bool {
  @strip + @width <= strips and @row + @height <= rows
}

spec fn is_covered(panels: [Panel], strip: Int, row: Int) -> Bool {
  any panel in panels { panel.has(strip, row) }
}

// At every alignment, each cell that was drawn is in a panel.
spec fn are_covered(panels: [Panel], canvas: Canvas, left: Int, below: Int) -> Bool {
  every shift in 0..word_bits {
    every x: Offset {
      every y: Offset {
        if canvas.has(x, y) {
          is_covered(panels, (x + left + shift) / word_bits, y + below)
        }
      }
    }
  }
}

// Whether some alignment has a cell in this word.
spec fn Strips.may_use(self, strip: Int, row: Int) -> Bool {
  item_at(@words, strip, row, @height) > 1 or item_at(@words, strip + 1, row, @height) != 0
}

// The strips have the cells that come before this row and column, and no others.
spec fn is_copied(
  words: [Word],
  count: Int,
  canvas: Canvas,
  bounds: Bounds,
  row: Int,
  column: Int,
) -> Bool {
  every strip in 0..count + 1 {
    every y in 0..bounds.height() {
      every k in 0..word_bits {
        x = word_bits * (strip - 1) + k
        is_done = y < row or (y == row and x < column)
        has_bit(item_at(words, strip, y, bounds.height()), k)
          == (is_done and canvas.has(bounds.min_x + x, bounds.min_y + y))
      }
    }
  }
}

// The cells that one of a panel's words has in common with the map's word under it.
spec fn in_both(
  words: [Word],
  at: Int,
  panel: Panel,
  grid: Grid,
  corner: Int,
  strip: Int,
  row: Int,
) -> Word {
  (grid.closed.get(corner + slot(strip, row, grid.height)) else 0)
    & (words.get(at + slot(strip, row, panel.height)) else 0)
}

spec fn row_meets(words: [Word], at: Int, panel: Panel, grid: Grid, corner: Int, row: Int) -> Bool {
  any strip in 0..Int(panel.width) { in_both(words, at, panel, grid, corner, strip, row) != 0 }
}

spec fn words_meet(words: [Word], at: Int, panel: Panel, grid: Grid, corner: Int) -> Bool {
  any row in 0..Int(panel.height) { row_meets(words, at, panel, grid, corner, row) }
}

// Whether the drawn cells that fall in a panel are free, when the origin is at (x, y) on the map.
spec fn is_panel_free(panel: Panel, shape: Shape, grid: Grid, x: Int, y: Int) -> Bool {
  every column: Offset {
    every row: Offset {
      strip = (column + shape.left + (x - shape.left) % word_bits) / word_bits
      if shape.drawn.has(column, row) and panel.has(strip, row + shape.below) {
        grid.is_free(x + column, y + row)
      }
    }
  }
}

proof fn words_meet_at_a_closed_cell(
  words: [Word],
  at: Int,
  panel: Panel,
  shape: Shape,
  grid: Grid,
  x: Int,
  y: Int,
) {
  spec left = x - shape.left
  spec bottom = y - shape.below
  spec shift = left % word_bits
  spec corner = slot(left / word_bits + panel.strip, bottom + panel.row, grid.height)

  require shape.left <= x < grid.width - shape.right, shape.below <= y < grid.height - shape.above
  require shape.has_all()
  require has_panel(words, at, panel, shape.drawn, -shape.left - shift, -shape.below)

  claim words_meet(words, at, panel, grid, corner) == not is_panel_free(panel, shape, grid, x, y)

  prove every strip in 0..Int(panel.width) {
    every row in 0..Int(panel.height) {
      every k in 0..word_bits {
        (column, line) = (
          word_bits * (panel.strip + strip) + k - shape.left - shift,
          panel.row + row - shape.below,
        )
        has_bit(in_both(words, at, panel, grid, corner, strip, row), k)
          == (shape.drawn.has(column, line) and not grid.is_free(x + column, y + line))
      }
    }
  } by {
    prove corner + slot(strip, row, grid.height)
      == slot(left / word_bits + panel.strip + strip, bottom + panel.row + row, grid.height)
  }

  prove every strip in 0..Int(panel.width) {
    every row in 0..Int(panel.height) {
      if in_both(words, at, panel, grid, corner, strip, row) != 0 {
        not is_panel_free(panel, shape, grid, x, y)
      }
    }
  }

  prove every column: Offset {
    every row: Offset {
      strip = (column + shape.left + shift) / word_bits
      if shape.drawn.has(column, row)
          and panel.has(strip, row + shape.below)
          and not grid.is_free(x + column, y + row) {
        has_bit(
          in_both(
            words,
            at,
            panel,
            grid,
            corner,
            strip - panel.strip,
            row + shape.below - panel.row,
          ),
          (column + shape.left + shift) % word_bits,
        ) and row_meets(words, at, panel, grid, corner, row + shape.below - panel.row)
      }
    }
  }
}

proof fn free_panels_leave_nothing_out(panels: [Panel], shape: Shape, grid: Grid, x: Int, y: Int) {
  require shape.left <= x, are_covered(panels, shape.drawn, shape.left, shape.below)
  require every panel in panels { is_panel_free(panel, shape, grid, x, y) }
  claim lands_on_free(shape.drawn, grid, x, y)

  shift = (x - shape.left) % word_bits
  prove every column: Offset {
    every row: Offset {
      if shape.drawn.has(column, row) { grid.is_free(x + column, y + row) }
    }
  } by {
    prove if shape.drawn.has(column, row) {
      is_covered(panels, (column + shape.left + shift) / word_bits, row + shape.below)
    }
  }
}

// The list has gained the panel's cells that come before this strip and row of it, and no others.
spec fn has_added(
  cells: [Cell],
  before: [Cell],
  panel: Panel,
  shape: Shape,
  strip: Int,
  row: Int,
) -> Bool {
  every cell: Cell {
    (own, y) = ((cell.x + shape.left) / word_bits, cell.y + shape.below)
    is_done = panel.has(own, y)
      and (own < panel.strip + strip or (own == panel.strip + strip and y < panel.row + row))
    cells.has(cell) == (before.has(cell) or (is_done and shape.drawn.has(cell.x, cell.y)))
  }
}
