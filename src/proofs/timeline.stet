// What a timeline's words and patches mean, in terms of the canvas that they came from.

part of timeline

spec fn is_in_tile(corner: Cell, x: Int, y: Int) -> Bool {
  corner.x <= x < corner.x + tile_width and corner.y <= y < corner.y + tile_height
}

// Whether a cell is in one of these tiles, and is no earlier than that tile says.
spec fn is_tiled(corners: [(u32, Cell)], canvas: Canvas, x: Int, y: Int) -> Bool {
  any tile in corners { is_in_tile(tile.1, x, y) and tile.0 <= canvas.step(x, y) }
}

// Whether a cell with this step belongs in a patch of the start, or else in a later one.
spec fn is_included(step: u32, is_start: Bool) -> Bool {
  step != untouched and is_start == (step == 0)
}

spec fn Patch.has(self, x: Int, y: Int) -> Bool {
  @x <= x < @x + tile_width and @y <= y < @y + @height
}

// Whether a cell lies in a patch of the right kind.
spec fn is_listed(patches: [Patch], start_count: Int, canvas: Canvas, x: Int, y: Int) -> Bool {
  any index, patch in patches {
    patch.has(x, y) and is_included(canvas.step(x, y), index < start_count)
  }
}

spec fn are_tiles_listed(
  corners: [(u32, Cell)],
  patches: [Patch],
  start_count: Int,
  canvas: Canvas,
  is_start: Bool,
) -> Bool {
  every x: Offset {
    every y: Offset {
      if is_included(canvas.step(x, y), is_start) and is_tiled(corners, canvas, x, y) {
        is_listed(patches, start_count, canvas, x, y)
      }
    }
  }
}

spec fn Patch.word_count(self) -> Int { slot(1 + @depth, 0, @height) }

spec fn size_of(patches: [Patch]) -> Int {
  claim result >= 0

  patches.sum(patch => Int(patch.height) * (1 + Int(patch.depth)))
}

proof fn one_more_patch(patches: [Patch], index: Int) {
  require 0 <= index < patches.size
  claim size_of(patches[..index + 1]) == size_of(patches[..index]) + patches[index].word_count()
  claim size_of(patches[..index + 1]) <= size_of(patches)
}

// A word of a patch's first plane.
spec fn has_cells(word: u16, canvas: Canvas, x: Int, y: Int, is_start: Bool) -> Bool {
  every k in 0..tile_width {
    has_bit(word, k) == is_included(canvas.step(x + k, y), is_start)
  }
}

// How long after the patch's earliest step one of its cells is touched.
spec fn Patch.delay(self, canvas: Canvas, row: Int, k: Int) -> u32 {
  canvas.step(@x + k, @y + row) -% @earliest
}

// A word of one of its other planes, which count from 1.
spec fn has_digits(word: u16, patch: Patch, canvas: Canvas, row: Int, plane: Int) -> Bool {
  every k in 0..tile_width {
    has_bit(word, k) == has_bit(patch.delay(canvas, row, k), patch.depth - plane)
  }
}

// Each of a patch's cells has a delay that its planes have room for.
spec fn has_range(patch: Patch, canvas: Canvas, is_start: Bool) -> Bool {
  every row in 0..Int(patch.height) {
    every k in 0..tile_width {
      step = canvas.step(patch.x + k, patch.y + row)
      if is_included(step, is_start) { 0 <= step - patch.earliest < 1 << patch.depth }
    }
  }
}

// Those of a patch's words that come before `end` are in the list, from `start` on.
spec fn has_words(
  words: [u16],
  start: Int,
  end: Int,
  patch: Patch,
  canvas: Canvas,
  is_start: Bool,
) -> Bool {
  0 <= start and end <= words.size and every plane in 0..1 + patch.depth {
    every row in 0..Int(patch.height) {
      at = start + slot(plane, row, patch.height)
      if at < end {
        if plane == 0 {
          has_cells(words[at], canvas, patch.x, patch.y + row, is_start)
        } else {
          has_digits(words[at], patch, canvas, row, plane)
        }
      }
    }
  }
}

spec fn has_patch(words: [u16], start: Int, patch: Patch, canvas: Canvas, is_start: Bool) -> Bool {
  opaque

  has_range(patch, canvas, is_start)
    and has_words(words, start, start + patch.word_count(), patch, canvas, is_start)
}

proof fn adding_keeps_a_patch(
  words: [u16],
  more: [u16],
  start: Int,
  patch: Patch,
  canvas: Canvas,
  is_start: Bool,
) {
  require has_patch(words, start, patch, canvas, is_start), words.is_prefix_of(more)

  about has_patch(words, start, patch, canvas, is_start), words.is_prefix_of(more)
  claim has_patch(more, start, patch, canvas, is_start)
}

spec fn has_patches(words: [u16], patches: [Patch], start_count: Int, canvas: Canvas) -> Bool {
  every index in 0..patches.size {
    has_patch(words, size_of(patches[..index]), patches[index], canvas, index < start_count)
  }
}

proof fn slicing_keeps_a_patch(
  words: [u16],
  start: Int,
  patch: Patch,
  canvas: Canvas,
  is_start: Bool,
) {
  require has_patch(words, start, patch, canvas, is_start)
  claim 0 <= start <= words.size and has_patch(words[start..], 0, patch, canvas, is_start)
  claim has_range(patch, canvas, is_start)
  claim every row in 0..Int(patch.height) {
    has_cells(words.get(start + row) else 0, canvas, patch.x, patch.y + row, is_start)
  }

  prove every row in 0..Int(patch.height) {
    slot(0, row, patch.height) == row and row < patch.word_count()
  }
}

spec fn has_any(rows: Rows) -> Bool {
  any row in rows { row != 0 }
}

// Whether these rows have the patch's cells that aren't free, and no others.
spec fn Patch.has_closed(
  self,
  rows: Rows,
  canvas: Canvas,
  is_start: Bool,
  grid: Grid,
  x: Int,
  y: Int,
) -> Bool {
  every row in 0..tile_height {
    every k in 0..tile_width {
      has_bit(rows[row], k)
        == (row < @height
          and is_included(canvas.step(@x + k, @y + row), is_start)
          and not grid.is_free(x + @x + k, y + @y + row))
    }
  }
}

// Whether these rows have none but a later patch's own cells.
spec fn Patch.has_only_own(self, rows: Rows, canvas: Canvas) -> Bool {
  every row in 0..tile_height {
    every k in 0..tile_width {
      if has_bit(rows[row], k) {
        row < @height and is_included(canvas.step(@x + k, @y + row), false)
      }
    }
  }
}

// Whether the patch's cells that were drawn before a step are all free.
spec fn Patch.is_free_before(
  self,
  step: Int,
  canvas: Canvas,
  is_start: Bool,
  grid: Grid,
  x: Int,
  y: Int,
) -> Bool {
  every row in 0..Int(@height) {
    every k in 0..tile_width {
      own = canvas.step(@x + k, @y + row)
      if is_included(own, is_start) and own < step { grid.is_free(x + @x + k, y + @y + row) }
    }
  }
}

proof fn patches_leave_nothing_out(timeline: Timeline, step: Int, grid: Grid, x: Int, y: Int) {
  spec canvas = timeline.drawn

  require step <= untouched
  require every patch in timeline.patches[..timeline.start_count] {
    patch.is_free_before(1, canvas, true, grid, x, y)
  }

  require every patch in timeline.patches[timeline.start_count..] {
    patch.is_free_before(step, canvas, false, grid, x, y)
  }

  claim is_free_before(step, canvas, grid, x, y)
}

// The number that a cell's first few planes spell.
spec fn Patch.top_digits(self, canvas: Canvas, row: Int, k: Int, planes: Int) -> Int {
  Int(u64(@delay(canvas, row, k)) >> (@depth - planes).clamp(0, 32))
}

// Going by their first few planes, none of a row's cells in `all` has a delay below `least`, and
// `kept` has those that have just that.
spec fn Patch.has_least(
  self,
  kept: u16,
  all: u16,
  least: Int,
  canvas: Canvas,
  row: Int,
  planes: Int,
) -> Bool {
  every k in 0..tile_width {
    own = @top_digits(canvas, row, k, planes)
    has_bit(kept, k) == (has_bit(all, k) and own == least) and if has_bit(all, k) { own >= least }
  }
}

proof fn one_more_digit(
  patch: Patch,
  kept: u16,
  all: u16,
  least: Int,
  plane: u16,
  canvas: Canvas,
  row: Int,
  planes: Int,
) {
  spec early = kept & ~plane

  require 0 <= planes < patch.depth, patch.has_least(kept, all, least, canvas, row, planes)
  require row < patch.height or every k in 0..tile_width { not has_bit(all, k) }
  require row >= patch.height or has_digits(plane, patch, canvas, row, planes + 1)

  claim patch.has_least(
    if early == 0 { kept } else { early },
    all,
    2 * least + Int(early == 0),
    canvas,
    row,
    planes + 1,
  )

  prove every k in 0..tile_width {
    if row < patch.height {
      patch.top_digits(canvas, row, k, planes + 1)
        == 2 * patch.top_digits(canvas, row, k, planes) + Int(has_bit(plane, k))
    }
  }
}
