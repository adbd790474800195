// The obstacle map, with one bit for each cell of the floor.
//
// The map is stored in strips that are one word wide, with each strip's rows next to each other. A
// mask is much taller than it is wide when it's counted in words, so this way the words that it
// covers lie in a few long chunks.

part proofs/grid

import ./overview { Overview, is_used }
import ./proofs/slots { item_at, loaded_word_has_bits, slot, slot_is_in_table }
import ./sparse { SparseWords }

pub type Floor = free | blocked | unknown

// A map's width or height, in cells. The limit keeps its area within an Int.
pub type Side = Int where 0 <= it < 1 << 31

// Any place for a move, however far off the map, that leaves room in an Int to name its cells.
pub type Coordinate = Int where -(1 << 62) <= it <= 1 << 62

// A word is a byte, because a vector instruction tests many of them at once, and a mask then
// needs only 8 alignments. Small masks matter most, since they have to stay in the cache.
pub type Word = u8
pub const word_bits = 8

// A panel is the piece of the map that's tested in one go. It has as many rows as a cache line.
pub const panel_strips = 4
pub const panel_rows = 64

// A tile is 16 cells wide, and may start at any cell.
pub const tile_width = 16
pub const tile_height = 32
pub type Rows = [u16; tile_height]

// Cell (x, y) is bit x % word_bits of word x / word_bits * height + y. Spare words follow the last
// strip, so that a panel can be read from any cell.
pub type Grid {
  pub readonly width: Side,
  pub readonly height: Side,
  internal readonly closed: List<Word>,  // The cells that are blocked or unknown.
  unknown: SparseWords,  // Which of those are unknown. A free cell's bit means nothing.
  internal readonly overview: Overview,
}
  where closed.size == (width.ceil_div(word_bits) + panel_strips) * height + panel_rows
    and unknown.size == closed.size
    and overview.width == width
    and overview.height == height
  // One stale bit in the overview would call a blocked move clear.
  claim every strip in 0..@width.ceil_div(word_bits) {
    every y in 0..@height {
      if is_used(@closed, @height, strip, y) { @overview.marks(strip, y) }
    }
  }

// A bitmap didn't have the number of words that the map's size calls for.
pub data WrongSize { expected: Int, found: Int }

WrongSize is Shown {
  fn text(self) -> Text { "a bitmap has {@found} words, but the map needs {@expected}" }
}

// Makes a map whose cells are all alike. Unless you say otherwise, nothing is known about them.
pub fn Grid.new(width: Side, height: Side, floor: Floor = :unknown) -> Grid {
  claim result.width == width and result.height == height
  claim every x in 0..width {
    every y in 0..height { result.get(x, y) == floor }
  }

  claim every at in 0..result.unknown.size {
    result.unknown.get(at) == all_bits_if(floor == :unknown)
  }

  size = (width.ceil_div(word_bits) + panel_strips) * height + panel_rows
  Grid {
    width,
    height,
    closed: List.filled(size, all_bits_if(floor != :free)),
    unknown: SparseWords.filled(size, all_bits_if(floor == :unknown)),
    overview: Overview(width, height, floor != :free),
  }
}

fn all_bits_if(condition: Bool) -> Word {
  if condition { Word.max_value() } else { 0 }
}

// Makes a map from two bitmaps. Each lists its rows from y = 0 up, starts each row on a new u64,
// and has a u64's lowest x in its lowest bit. A cell that's in both is blocked.
pub fn Grid.from_bitmaps(width: Side, height: Side, blocked: [u64], unknown: [u64]) -> Grid
    fails WrongSize {
  spec size = width.ceil_div(64) * height
  claim never panics
  claim succeeds == (blocked.size == size and unknown.size == size)
  claim if succeeds { result.width == width and result.height == height }
  claim if succeeds {
    every x in 0..width {
      every y in 0..height { result.get(x, y) == floor_in(blocked, unknown, width, x, y) }
    }
  }

  row_size = width.ceil_div(64)
  expected = row_size * height
  if blocked.size != expected { fail WrongSize { expected, found: blocked.size } }
  if unknown.size != expected { fail WrongSize { expected, found: unknown.size } }

  var grid = Grid.new(width, height, :free)
  for strip in 0..width.ceil_div(word_bits) {
    invariant is_loaded(grid.closed, grid.unknown, blocked, unknown, width, height, strip * height)

    for y in 0..height {
      invariant is_loaded(
        grid.closed,
        grid.unknown,
        blocked,
        unknown,
        width,
        height,
        strip * height + y,
      )

      (from, to, shift) = (y * row_size + strip / 8, strip * height + y, strip % 8 * word_bits)
      proof slot_is_in_table(y, strip / 8, row_size, height)
      grid.closed[to] = word_at(blocked[from] | unknown[from], shift)
      only_unknown = word_at(unknown[from] & ~blocked[from], shift)
      if only_unknown != 0 { grid.unknown.set(to, only_unknown) }
      prove slot(strip, y, height) == to
    }
  }

  grid.overview.refresh(grid.closed, 0, 0, width, height)
  grid
}

inline fn word_at(bits: u64, shift: Int) -> Word {
  require 0 <= shift <= 64 - word_bits
  claim every k in 0..word_bits { has_bit(result, k) == has_bit(bits, shift + k) }

  Word.wrap(bits >> shift)
}

// What a pair of words says of the cell at one bit.
spec fn floor_of(closed: Word, unknown: Word, bit: Int) -> Floor {
  if not has_bit(closed, bit) { :free } else if has_bit(unknown, bit) { :unknown } else { :blocked }
}

// What a pair of bitmaps says of a cell.
pub spec fn floor_in(blocked: [u64], unknown: [u64], width: Int, x: Int, y: Int) -> Floor {
  at = y * width.ceil_div(64) + x / 64
  if has_bit(blocked.get(at) else 0, x % 64) { return :blocked }
  if has_bit(unknown.get(at) else 0, x % 64) { :unknown } else { :free }
}

pub fn Grid.has(self, x: Int, y: Int) -> Bool { 0 <= x < @width and 0 <= y < @height }

// Anything beyond the map's edge is blocked.
pub fn Grid.get(self, x: Int, y: Int) -> Floor {
  claim if x < 0 or y < 0 or x >= @width or y >= @height { result == :blocked }
  claim if @has(x, y) {
    at = slot(x / word_bits, y, @height)
    result == floor_of(@closed[at], @unknown.get(at), x % word_bits)
  }

  if not @has(x, y) { return :blocked }
  at = x / word_bits * @height + y
  if not has_cell(@closed[at], x % word_bits) { return :free }
  if has_cell(@unknown.get(at), x % word_bits) { :unknown } else { :blocked }
}

// Whether a cell is on the map and free.
pub spec fn Grid.is_free(self, x: Int, y: Int) -> Bool {
  opaque

  claim result
    == (0 <= x < @width
      and 0 <= y < @height
      and not has_bit(item_at(@closed, x / word_bits, y, @height), x % word_bits))

  0 <= x < @width and 0 <= y < @height and @get(x, y) == :free
}

pub fn Grid.set(edit self, x: Int, y: Int, floor: Floor) {
  require @has(x, y)
  claim never panics
  claim @get(x, y) == floor
  claim every other_x: Int {
    every other_y: Int {
      (other_x == x and other_y == y) or @get(other_x, other_y) == (old self).get(other_x, other_y)
    }
  }

  at = x / word_bits * @height + y
  prove at == slot(x / word_bits, y, @height)
  was_empty = @closed[at] == 0
  @closed[at] = with_bit(@closed[at], x % word_bits, floor != :free)
  if floor != :free {
    @unknown.set(at, with_bit(@unknown.get(at), x % word_bits, floor == :unknown))
  }

  // The overview only changes with a word's first closed cell, or the last in a pair of rows.
  if was_empty and floor != :free { @overview.add_closed(x, y) }
  if not was_empty and @closed[at - y % 2] | @closed[at - y % 2 + 1] == 0 {
    @overview.refresh(@closed, x, y, 1, 1)
  }
}

// Sets every cell of a rectangle whose lowest corner is (x, y).
pub fn Grid.fill(edit self, x: Int, y: Int, width: Side, height: Side, floor: Floor) {
  require 0 <= x <= @width - width, 0 <= y <= @height - height
  claim never panics
  claim every cell_x: Int {
    every cell_y: Int {
      is_inside = x <= cell_x < x + width and y <= cell_y < y + height
      @get(cell_x, cell_y) == if is_inside { floor } else { (old self).get(cell_x, cell_y) }
    }
  }

  for strip in x / word_bits..(x + width).ceil_div(word_bits) {
    invariant every cell_x in 0..@width {
      every cell_y in 0..@height {
        is_done =
          x <= cell_x < x + width and y <= cell_y < y + height and cell_x / word_bits < strip
        at = slot(cell_x / word_bits, cell_y, @height)
        floor_of(@closed[at], @unknown.get(at), cell_x % word_bits)
          == if is_done { floor } else { (old self).get(cell_x, cell_y) }
      }
    }

    invariant every other in 0..@width.ceil_div(word_bits) {
      every row in 0..@height {
        is_done = width > 0 and x / word_bits <= other < strip and y <= row < y + height
        is_done
          or is_used(@closed, @height, other, row) == is_used(old @closed, @height, other, row)
      }
    }

    columns = bits_between(x - strip * word_bits, x + width - strip * word_bits)
    at = strip * @height + y
    prove at == slot(strip, y, @height)
    fill_words(edit @closed, edit @unknown, at, at + height, columns, floor)
  }

  @overview.refresh(@closed, x, y, width, height)
}

// Sets some columns of the words from `start` up to `end`.
inline fn fill_words(
  edit closed: [Word],
  edit unknown: SparseWords,
  start: Int,
  end: Int,
  columns: Word,
  floor: Floor,
) {
  require 0 <= start <= end <= closed.size, unknown.size == closed.size
  claim unknown.size == old unknown.size
  claim every at, word in closed {
    (start <= at < end and columns != 0) or word == (old closed)[at]
  }

  claim every at in 0..closed.size {
    every k in 0..word_bits {
      floor_of(closed[at], unknown.get(at), k)
        == if start <= at < end and has_bit(columns, k) {
          floor
        } else {
          floor_of((old closed)[at], (old unknown).get(at), k)
        }
    }
  }

  write_bits(edit closed[start..end], columns, floor != :free)
  if floor == :free { return }
  for row in start..end {
    invariant every at in 0..closed.size {
      before = (old unknown).get(at)
      unknown.get(at)
        == if start <= at < row { with_bits(before, columns, floor == :unknown) } else { before }
    }

    unknown.set(row, with_bits(unknown.get(row), columns, floor == :unknown))
  }
}

// The bits of a word from `start` up to `end`, either of which may lie outside it.
fn bits_between(start: Int, end: Int) -> Word {
  claim every k in 0..word_bits { has_bit(result, k) == (start <= k < end) }

  Word((1 << end.clamp(0, word_bits)) - 1) & ~Word((1 << start.clamp(0, word_bits)) - 1)
}

fn write_bits(edit words: [Word], bits: Word, is_set: Bool) {
  claim every at, word in words { word == with_bits((old words)[at], bits, is_set) }

  for edit word in words { word = with_bits(word, bits, is_set) }
}

fn with_bits(word: Word, bits: Word, is_set: Bool) -> Word {
  claim every k in 0..word_bits {
    has_bit(result, k) == if has_bit(bits, k) { is_set } else { has_bit(word, k) }
  }

  (word & ~bits) | (bits & all_bits_if(is_set))
}

// The word that holds a cell, shifted so that the cell is its lowest bit. Here and below, a shift
// is quicker than dividing by `word_bits`, which allows for a negative x.
internal inline fn Grid.closed_from(self, x: Int, y: Int) -> Word {
  require @has(x, y)
  claim (result & 1 == 0) == @is_free(x, y)

  @closed[(x >> 3) * @height + y] >> (x & 7)
}

// The word that holds a cell, and those of the 7 rows above it. Any that are off the map are junk.
internal inline fn Grid.closed_above(self, x: Int, y: Int) -> u64 {
  require @has(x, y)
  claim every k in 0..64 {
    if has_bit(result, k) {
      not @is_free(x - x % word_bits + k % word_bits, y + k / word_bits)
    }
  }

  at = (x >> 3) * @height + y
  prove at == slot(x / word_bits, y, @height)
  proof loaded_word_has_bits(@closed, at)
  @closed.load_le64(at)
}

// The cells that aren't free, in the tile whose lowest corner is (x, y). It may be off the map.
internal inline fn Grid.closed_tile(self, x: Int, y: Int) -> Rows {
  claim @is_tile(result, x, y)

  if not (0 <= x <= @width - tile_width and 0 <= y <= @height - tile_height) {
    return @closed_tile_at_edge(x, y)
  }

  (at, stride) = (x / word_bits * @height + y, @height)
  words = @closed[at..at + 2 * stride + tile_height]

  straddling(words, words[stride..], words[2 * stride..], x % word_bits)
}

// Whether these rows have the cells that aren't free, from (x, y) on.
internal spec fn Grid.is_tile(self, rows: Rows, x: Int, y: Int) -> Bool {
  every row in 0..tile_height {
    every k in 0..tile_width { has_bit(rows[row], k) == not @is_free(x + k, y + row) }
  }
}

fn Grid.closed_tile_at_edge(self, x: Int, y: Int) -> Rows {
  claim @is_tile(result, x, y)

  if not (-tile_width < x < @width and -tile_height < y < @height) {
    return [u16.max_value(); tile_height]
  }

  var words = [Word.max_value(); 3 * tile_height]
  (first, end) = (max(y, 0), min(y + tile_height, @height))
  first_strip = x.floor_div(word_bits)
  for strip in max(first_strip, 0)..min(first_strip + 3, @width.ceil_div(word_bits)) {
    invariant every own in 0..3 {
      every row in 0..tile_height {
        word = words[own * tile_height + row]
        if first_strip + own < strip or y + row < 0 or y + row >= @height {
          @is_word(word, first_strip + own, y + row, x + tile_width)
        } else {
          word == Word.max_value()
        }
      }
    }

    start = (strip - first_strip) * tile_height - y
    edit rows = words[start + first..start + end]
    rows.copy_from(@closed[strip * @height + first..strip * @height + end])
    write_bits(edit rows, ~bits_between(0, @width - strip * word_bits), true)
  }

  prove every own in 0..3 {
    every row in 0..tile_height {
      @is_word(words[own * tile_height + row], first_strip + own, y + row, x + tile_width)
    }
  }

  straddling(words, words[tile_height..], words[2 * tile_height..], x.floor_mod(word_bits))
}

// The tile that starts at bit `shift` of the first of three strips.
inline fn straddling(low: [Word], middle: [Word], high: [Word], shift: Bit) -> Rows {
  require low.size >= tile_height, middle.size >= tile_height, high.size >= tile_height
  claim every row in 0..tile_height {
    is_straddling(result[row], low[row], middle[row], high[row], shift)
  }

  var rows: Rows = [0; tile_height]
  for k in 0..tile_height { rows[k] = straddling_row(low[k], middle[k], high[k], shift) }

  rows
}

inline fn straddling_row(low: Word, middle: Word, high: Word, shift: Bit) -> u16 {
  claim is_straddling(result, low, middle, high, shift)

  later = u16(middle) + u16(high) * 256
  (u16(low) >> shift) | (later <<% (word_bits - shift))
}

// A bit's position in a word.
pub type Bit = Int where 0 <= it < word_bits

pub fn has_cell(word: Word, bit: Bit) -> Bool {
  claim result == has_bit(word, bit)

  (word >> bit) & 1 == 1
}

fn with_bit(word: Word, bit: Bit, is_set: Bool) -> Word {
  claim every k in 0..word_bits {
    has_cell(result, k) == if k == bit { is_set } else { has_cell(word, k) }
  }

  if is_set { word | (Word(1) << bit) } else { word & ~(Word(1) << bit) }
}
