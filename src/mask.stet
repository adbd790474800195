// A set of cells, prepared at each of the 8 places where it could start within a word. Testing it
// against a map then takes no shifts, but only an AND for each word.

part proofs/mask

import masks
import ./bounds { Bounds, Cell, Offset }
import ./canvas { Canvas, untouched }
import ./grid { Bit, Grid, Side, Word, panel_rows, panel_strips, has_cell, word_bits }
import ./overview { Lookup }
import ./proofs/slots { item_at, slot }
import ./shape { Shape, lands_on_free }

// These follow from the range of an Offset, and show that a panel's place on a map can't overflow.
type Distance = u32 where it <= 1 << 23
type AlignmentSize = Int where 0 <= it < 1 << 48

type PanelHeight = u8 where 1 <= it <= panel_rows
type PanelWidth = u8 where 1 <= it <= panel_strips

// Some rows of up to 4 neighboring strips, counted from the strip and the row of the mask's lowest
// corner. It starts and ends on a row that has a cell, so empty floor costs nothing.
data Panel { strip: Distance, row: Distance, width: PanelWidth, height: PanelHeight }

// When the mask's left edge is at bit n of a word, its words start at `n * alignment_size`. They go
// panel by panel, and strip by strip within a panel. Spare words follow the last alignment, so that
// every strip can be read as if it had a full panel's rows.
pub type Mask {
  shape: Shape,
  box: Lookup,
  alignment_size: AlignmentSize,
  words: List<Word>,
  panels: List<Panel>,
} where Int(box.second) <= shape.left + shape.right
  claim @shape.has_all()
  claim @box.width == @shape.left + @shape.right + 1
  claim @box.height == @shape.below + @shape.above + 1

  // No panel is read from beyond the end of the words or of the map.
  claim @alignment_size == size_of(@panels)
  claim @words.size == word_bits * @alignment_size + panel_rows
  claim every panel in @panels {
    panel.is_within((@box.width + word_bits - 1).ceil_div(word_bits), @box.height)
  }

  // At every alignment, the words have each cell that was drawn, and no other.
  claim are_covered(@panels, @shape.drawn, @shape.left, @shape.below)
  claim every shift in 0..word_bits {
    has_panels(
      @words,
      slot(shift, 0, @alignment_size),
      @panels,
      @shape.drawn,
      -@shape.left - shift,
      -@shape.below,
    )
  }

// The canvas that a mask was made from.
pub inline spec fn Mask.drawn(self) -> Canvas { @shape.drawn }

// The mask of the cells that were drawn on a canvas.
pub fn Mask.new(canvas: Canvas) -> Mask {
  claim identical(result.drawn(), canvas)

  strips = Strips(canvas)
  bounds = strips.bounds
  panels = strips.panels()
  alignment_size = panels.sum(panel => Int(panel.width) * Int(panel.height))
  prove alignment_size == size_of(panels)
  var words = List<Word>()
  words.reserve_exact(word_bits * alignment_size + panel_rows)
  for shift in 0..word_bits {
    invariant words.size == slot(shift, 0, alignment_size)
    invariant every done in 0..shift {
      has_panels(
        words,
        slot(done, 0, alignment_size),
        panels,
        canvas,
        bounds.min_x - done,
        bounds.min_y,
      )
    }

    strips.add_alignment(panels, shift, edit words)
  }

  spec aligned = words
  words.grow_by(panel_rows, 0)
  prove aligned.is_prefix_of(words)
  box = Lookup(bounds.width(), bounds.height())
  Mask { shape: Shape(canvas, bounds), box, alignment_size, words, panels }
}

// A mask at its first alignment, untrimmed. There's an empty strip before it for bits to shift
// from, and room after it for them to shift into.
type Strips {
  count: Size,
  height: Size,
  words: List<Word>,
  bounds: Bounds,
  drawn: ProofOnly<Canvas>,
}
  claim @count == (@bounds.width() + word_bits - 1).ceil_div(word_bits)
    and @height == @bounds.height()
  claim @drawn.is_within(@bounds)
  claim every strip in 0..@count + 1 {
    every row in 0..@height {
      has_cells(
        item_at(@words, strip, row, @height),
        @drawn,
        @bounds.min_x + word_bits * (strip - 1),
        @bounds.min_y + row,
      )
    }
  }

fn Strips.new(canvas: Canvas) -> Strips {
  claim identical(result.drawn, canvas)

  bounds = canvas.trimmed_bounds() else panic("an outline always touches a cell")
  count = (bounds.width() + word_bits - 1).ceil_div(word_bits)
  height = bounds.height()
  var words = List.filled((1 + count) * height, Word(0))
  for row in 0..height {
    invariant is_copied(words, count, canvas, bounds, row, 0)

    for column, step in canvas.row_from(bounds.min_x, bounds.min_y + row)[..bounds.width()] {
      invariant is_copied(words, count, canvas, bounds, row, column)

      at = (1 + column / word_bits) * height + row
      prove at == slot(1 + column / word_bits, row, height)
      prove step == canvas.step(bounds.min_x + column, bounds.min_y + row)
      words[at] = with_cell_if(words[at], column % word_bits, step != untouched)
    }
  }

  Strips { count, height, words, bounds, drawn: proof_only(canvas) }
}

inline fn with_cell_if(word: Word, bit: Bit, is_set: Bool) -> Word {
  claim every k in 0..word_bits {
    has_bit(result, k) == (has_bit(word, k) or (k == bit and is_set))
  }

  word | (Word(is_set) << bit)
}

// Adds the words of all the panels, for when the mask's left edge is at bit `shift` of a word.
fn Strips.add_alignment(self, panels: [Panel], shift: Bit, edit words: List<Word>) {
  spec are_within = every panel in panels { panel.is_within(@count, @height) }
  claim (old words).is_prefix_of(words) and words.size == old words.size + size_of(panels)
  claim if are_within {
    has_panels(words, old words.size, panels, @drawn, @bounds.min_x - shift, @bounds.min_y)
  }

  for index, panel in panels {
    invariant (old words).is_prefix_of(words)
      and words.size == old words.size + size_of(panels[..index])

    @add_panel(panel, shift, edit words)
  }
}

inline fn Strips.add_panel(self, panel: Panel, shift: Bit, edit words: List<Word>) {
  spec is_within = panel.is_within(@count, @height)
  claim (old words).is_prefix_of(words) and words.size == old words.size + panel.size()
  claim if is_within {
    has_panel(words, old words.size, panel, @drawn, @bounds.min_x - shift, @bounds.min_y)
  }

  spec start = old words.size
  spec x = @bounds.min_x - shift
  for own in 0..Int(panel.width) {
    invariant (old words).is_prefix_of(words) and words.size == start + slot(own, 0, panel.height)
    invariant if is_within {
      has_words(words, start, words.size, panel, @drawn, x, @bounds.min_y)
    }

    strip = Int(panel.strip) + own
    before = @rows_of(strip - 1, panel)
    for row, word in @rows_of(strip, panel) {
      invariant (old words).is_prefix_of(words)
        and words.size == start + slot(own, row, panel.height)
      invariant if is_within {
        has_words(words, start, words.size, panel, @drawn, x, @bounds.min_y)
      }

      words.push(shifted(word, before[row], shift))
    }
  }
}

fn Strips.rows_of(self, strip: Int, panel: Panel) -> [Word] {
  claim result.size == panel.height
  claim every row, word in result { word == item_at(@words, 1 + strip, panel.row + row, @height) }

  at = (1 + strip) * @height + Int(panel.row)
  @words[at..at + Int(panel.height)]
}

// Panels that cover the cells at every alignment.
fn Strips.panels(self) -> List<Panel> {
  claim every panel in result { panel.is_within(@count, @height) }
  claim are_covered(result, @drawn, -@bounds.min_x, -@bounds.min_y)

  var panels = List<Panel>()
  for group in 0..@count.ceil_div(panel_strips) {
    invariant every done in 0..min(group * panel_strips, @count) {
      every row in 0..@height {
        if @may_use(done, row) { is_covered(panels, done, row) }
      }
    }

    strip = group * panel_strips
    width = min(panel_strips, @count - strip)
    add_panels(edit panels, strip, width, @used_rows(strip, width))
  }

  prove every shift in 0..word_bits {
    every x: Offset {
      every y: Offset {
        (strip, row) = ((x - @bounds.min_x + shift) / word_bits, y - @bounds.min_y)
        if @drawn.has(x, y) { @may_use(strip, row) }
      }
    }
  }

  panels
}

// For each row, a word that's 0 only if these strips have no cell there at any alignment.
fn Strips.used_rows(self, strip: Size, width: Size) -> List<Word> {
  claim result.size == @height
  claim every own in strip..strip + width {
    every row in 0..@height {
      if @may_use(own, row) { result[row] != 0 }
    }
  }

  // Of the strip before, only the lowest bit is never shifted into this one.
  var used = @words.chunk(strip, @height).map(word => word >> 1)
  for own in 1..width + 1 {
    invariant every row in 0..@height {
      if used[row] == 0 {
        item_at(@words, strip, row, @height) <= 1
          and every done in strip + 1..strip + own { item_at(@words, done, row, @height) == 0 }
      }
    }

    for row, word in @words.chunk(strip + own, @height) { used[row] |= word }
  }

  used
}

// Adds panels that cover the used rows of some strips.
fn add_panels(edit panels: List<Panel>, strip: Size, width: Size, used: [Word]) {
  claim (old panels).is_prefix_of(panels)
  claim every at in old panels.size..panels.size { panels[at].is_within(strip + width, used.size) }
  claim every own in strip..strip + width {
    every row in 0..used.size {
      if used[row] != 0 { is_covered(panels, own, row) }
    }
  }

  var row = 0
  while used[row..].find_where(word => word != 0) is some(empty_rows) {
    // A panel only skips rows that aren't used.
    invariant every own in strip..strip + width {
      every done in 0..row {
        if used[done] != 0 { is_covered(panels, own, done) }
      }
    }

    row += empty_rows
    last = used[row..].first_items(panel_rows).find_last_where(word => word != 0)
      else panic("the first row has a cell")
    panels.push(Panel { strip: u32(strip), row: u32(row), width: u8(width), height: u8(last + 1) })
    row += last + 1
  }
}

// Moves a word's cells toward +x, and fills the gap from the word before it.
fn shifted(word: Word, before: Word, shift: Bit) -> Word {
  claim every k in 0..word_bits {
    has_bit(result, k)
      == if k >= shift { has_bit(word, k - shift) } else { has_bit(before, word_bits + k - shift) }
  }

  (word <<% shift) | ((before >> 1) >> (word_bits - 1 - shift))
}

// The mask's cells, by row and then from left to right.
pub fn Mask.cells(self) -> List<Cell> {
  claim every cell: Cell { result.has(cell) == @drawn().has(cell.x, cell.y) }

  var cells = List<Cell>(), at = 0
  prove has_panels(
    @words,
    slot(0, 0, @alignment_size),
    @panels,
    @drawn(),
    -@shape.left,
    -@shape.below,
  )
  for index, panel in @panels {
    invariant at == size_of(@panels[..index])
    invariant every cell in cells { @drawn().has(cell.x, cell.y) }
    invariant every cell: Cell {
      (strip, row) = ((cell.x + @shape.left) / word_bits, cell.y + @shape.below)
      if @drawn().has(cell.x, cell.y) and is_covered(@panels[..index], strip, row) {
        cells.has(cell)
      }
    }

    panel.add_cells(@words, at, @shape, edit cells)
    at += Int(panel.width) * Int(panel.height)
  }

  cells.sort_by(cell => (cell.y, cell.x))
  cells
}

// Adds the cells of a panel's first alignment, whose words start at `start`.
fn Panel.add_cells(self, words: [Word], start: Int, shape: Shape, edit cells: List<Cell>) {
  spec is_there =
    shape.has_all() and has_panel(words, start, self, shape.drawn, -shape.left, -shape.below)
  claim if is_there { has_added(cells, old cells, self, shape, @width, 0) }

  for strip in 0..Int(@width) {
    (left, bottom) = (word_bits * (Int(@strip) + strip) - shape.left, Int(@row) - shape.below)
    for row in 0..Int(@height) {
      invariant if is_there { has_added(cells, old cells, self, shape, strip, row) }

      at = start + strip * Int(@height) + row
      prove at == start + slot(strip, row, @height)
      add_word(words[at], left, bottom + row, edit cells)
    }
  }
}

inline fn add_word(word: Word, x: Int, y: Int, edit cells: List<Cell>) {
  claim every cell: Cell {
    cells.has(cell)
      == ((old cells).has(cell)
        or (cell.y == y and x <= cell.x < x + word_bits and has_bit(word, cell.x - x)))
  }

  for bit in 0..word_bits {
    invariant every cell: Cell {
      cells.has(cell)
        == ((old cells).has(cell)
          or (cell.y == y and x <= cell.x < x + bit and has_bit(word, cell.x - x)))
    }

    if has_cell(word, bit) { cells.push(Cell { x: x + bit, y }) }
  }
}

// Whether each of the mask's cells is on the map and free, when its origin is at (x, y).
//
// Each test is cheaper than the next, and the words are last because they're seldom in the cache.
pub inline fn Mask.is_clear(self, grid: Grid, x: Int, y: Int) -> Bool {
  claim result == lands_on_free(@drawn(), grid, x, y)

  if @shape.is_core_blocked(grid, x, y) { return false }
  if not @shape.fits(grid, x, y) { return false }
  if grid.overview.shows_free(@box, x - @shape.left, y - @shape.below) { return true }
  @meets_nothing(grid, x, y)
}

// Tests the tips, and then every word. The shift and the `&` divide by `word_bits`.
simd fn Mask.meets_nothing(self, grid: Grid, x: Int, y: Int) -> Bool {
  require @shape.fits(grid, x, y)
  claim never panics
  claim result == lands_on_free(@drawn(), grid, x, y)

  (left, bottom, stride) = (x - @shape.left, y - @shape.below, grid.height)
  var at: Size = (left & 7) * @alignment_size

  // The words are on their way while the tips are tested.
  for line in 0..7 { @words.prefetch(at + line * panel_rows) }
  if @shape.is_tip_blocked(grid, x, y) { return false }

  origin = (left >> 3) * stride + bottom
  spec shift = left % word_bits
  prove at == slot(shift, 0, @alignment_size)
  for index, panel in @panels {
    invariant at == slot(shift, 0, @alignment_size) + size_of(@panels[..index])
    invariant every done in 0..index { is_panel_free(@panels[done], @shape, grid, x, y) }

    corner = origin + Int(panel.strip) * stride + Int(panel.row)
    proof {
      prove corner == slot(left / word_bits + panel.strip, bottom + panel.row, stride)
      words_meet_at_a_closed_cell(@words, at, panel, @shape, grid, x, y)
      one_more_panel(@panels, index)
      prove at + panel.size() <= @words.size - panel_rows
      prove corner + (panel.width - 1) * stride + panel_rows <= grid.closed.size
    }

    if panel.meets(@words, at, grid, corner) { return false }
    at += Int(panel.width) * Int(panel.height)
  }

  proof free_panels_leave_nothing_out(@panels, @shape, grid, x, y)
  true
}

// Whether the panel's words, which start at `at`, share a cell with the map's from `corner` on.
inline fn Panel.meets(self, all_words: [Word], at: Size, grid: Grid, corner: Int) -> Bool {
  claim result == words_meet(all_words, at, self, grid, corner)

  // The strips at 0, near, far and near + far are all of a panel's, whatever its width, so a
  // narrow panel takes no branch.
  (height, stride) = (Int(@height), grid.height)
  (near, far) = ((Int(@width) - 1) / 2, Int(@width) / 2)
  (floor_near, floor_far) = (near * stride, far * stride)
  (words_near, words_far) = (near * height, far * height)
  floor = grid.closed[corner..corner + floor_near + floor_far + panel_rows]
  words = all_words[at..at + words_near + words_far + panel_rows]
  prove slot(near, 0, stride) == floor_near
    and slot(far, 0, stride) == floor_far
    and slot(near + far, 0, stride) == floor_near + floor_far
    and slot(0, 0, stride) == 0
  prove slot(near, 0, height) == words_near
    and slot(far, 0, height) == words_far
    and slot(near + far, 0, height) == words_near + words_far
    and slot(0, 0, height) == 0
  var met = [Word(0); panel_rows]
  for k in 0..panel_rows {
    invariant every row in 0..k {
      (met[row] != 0) == row_meets(all_words, at, self, grid, corner, row)
    }

    met[k] = (floor[k] & words[k])
      | (floor[floor_near + k] & words[words_near + k])
      | (floor[floor_far + k] & words[words_far + k])
      | (floor[floor_near + floor_far + k] & words[words_near + words_far + k])
    prove (met[k] != 0)
      == (in_both(all_words, at, self, grid, corner, 0, k) != 0
        or in_both(all_words, at, self, grid, corner, near, k) != 0
        or in_both(all_words, at, self, grid, corner, far, k) != 0
        or in_both(all_words, at, self, grid, corner, near + far, k) != 0)
  }

  // The rows past the panel's height belong to other strips, of the mask or of the map.
  masks.bitmask_x64(k => met[k] != 0).trailing_zeros() < height
}
