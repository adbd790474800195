// The obstacle map, with one bit for each cell of the floor.
//
// The map is stored in strips that are one word wide, with each strip's rows next to each other. A
// mask is much taller than it is wide when it's counted in words, so this way the words that it
// covers lie in a few long runs.

pub type Floor = free | blocked | unknown

// A map's width or height, in cells. The limit keeps its area within an Int.
pub type Side = Int where 0 <= it < 1 << 31

// A word is narrow, because a vector instruction tests a whole tile of them at once. Tiles of 16 by
// 32 cells fit a robot's shape better than 64 by 8, and a mask needs a quarter as many alignments.
pub type Word = u16
pub const word_bits = 16
pub const tile_height = 32

// A word from each row of a tile, which is as many bytes as a cache line.
pub type Rows = [Word; tile_height]

// Cell (x, y) is bit x % word_bits of word x / word_bits * height + y. A tile's worth of spare
// words follows the last strip, so that a tile can be read from any row.
pub type Grid {
  pub readonly width: Side,
  pub readonly height: Side,
  internal readonly closed: List<Word>,  // The cells that are blocked or unknown.
  unknown: List<Word>,
}
  where closed.size == width.ceil_div(word_bits) * height + tile_height
    and unknown.size == closed.size

// A bitmap didn't have the number of words that the map's size calls for.
pub data WrongSize { expected: Int, found: Int }

WrongSize is Shown {
  fn text(self) -> Text { "a bitmap has {@found} words, but the map needs {@expected}" }
}

// Makes a map whose cells are all alike. Unless you say otherwise, nothing is known about them.
pub fn Grid.new(width: Side, height: Side, floor: Floor = :unknown) -> Grid {
  claim result.width == width and result.height == height
  claim every x in 0..width {
    every y in 0..height { result.get(x, y) == floor }
  }

  size = width.ceil_div(word_bits) * height + tile_height
  Grid {
    width,
    height,
    closed: List.filled(size, all_bits_if(floor != :free)),
    unknown: List.filled(size, all_bits_if(floor == :unknown)),
  }
}

fn all_bits_if(condition: Bool) -> Word {
  if condition { Word.max_value() } else { 0 }
}

// Makes a map from two bitmaps. Each lists its rows from y = 0 up, starts each row on a new u64,
// and has a u64's lowest x in its lowest bit. A cell that's in both is blocked.
pub fn Grid.from_bitmaps(width: Side, height: Side, blocked: [u64], unknown: [u64]) -> Grid
    fails WrongSize {
  row_size = width.ceil_div(64)
  for found in [blocked.size, unknown.size] {
    if found != row_size * height { fail WrongSize { expected: row_size * height, found } }
  }

  var grid = Grid.new(width, height)
  for y in 0..height {
    for x in 0..width by word_bits {
      (from, to) = (y * row_size + x / 64, x / word_bits * height + y)
      grid.closed[to] = Word.wrap((blocked[from] | unknown[from]) >> (x % 64))
      grid.unknown[to] = Word.wrap((unknown[from] & ~blocked[from]) >> (x % 64))
    }
  }

  grid
}

pub fn Grid.has(self, x: Int, y: Int) -> Bool { 0 <= x < @width and 0 <= y < @height }

// Anything beyond the map's edge is blocked.
pub fn Grid.get(self, x: Int, y: Int) -> Floor {
  claim if x < 0 or y < 0 or x >= @width or y >= @height { result == :blocked }

  if not @has(x, y) { return :blocked }
  at = x / word_bits * @height + y
  if not has_bit(@closed[at], x % word_bits) { return :free }
  if has_bit(@unknown[at], x % word_bits) { :unknown } else { :blocked }
}

pub fn Grid.set(edit self, x: Int, y: Int, floor: Floor) {
  require @has(x, y)
  claim @get(x, y) == floor
  claim every other_x: Int {
    every other_y: Int {
      (other_x == x and other_y == y) or @get(other_x, other_y) == (old self).get(other_x, other_y)
    }
  }

  at = x / word_bits * @height + y
  @closed[at] = with_bit(@closed[at], x % word_bits, floor != :free)
  @unknown[at] = with_bit(@unknown[at], x % word_bits, floor == :unknown)
}

// Sets every cell of a rectangle whose lowest corner is (x, y).
pub fn Grid.fill(edit self, x: Int, y: Int, width: Side, height: Side, floor: Floor) {
  require 0 <= x <= @width - width, 0 <= y <= @height - height

  for column in x..x + width {
    for row in y..y + height { @set(column, row, floor) }
  }
}

// The cells that aren't free, in the tile whose lowest corner is (x, y). It may be off the map.
internal inline fn Grid.closed_tile(self, x: Int, y: Int) -> Rows {
  (strip, shift) = (x.floor_div(word_bits), x.floor_mod(word_bits))
  var rows: Rows = [0; tile_height]
  if 0 <= x <= @width - 2 * word_bits and 0 <= y <= @height - tile_height {
    at = strip * @height + y
    (low, high) = (@closed[at..at + tile_height], @closed[at + @height..at + @height + tile_height])
    for k in 0..tile_height { rows[k] = straddling(low[k], high[k], shift) }
    rows
  } else {
    @closed_tile_at_edge(strip, shift, y)
  }
}

fn Grid.closed_tile_at_edge(self, strip: Int, shift: Bit, y: Int) -> Rows {
  var rows: Rows = [0; tile_height]
  for k in 0..tile_height {
    rows[k] = straddling(@closed_word(strip, y + k), @closed_word(strip + 1, y + k), shift)
  }

  rows
}

// Any word of the endless floor, with the cells beyond the map's edge closed.
fn Grid.closed_word(self, strip: Int, y: Int) -> Word {
  if not @has(strip * word_bits, y) { return Word.max_value() }
  columns = @width - strip * word_bits
  beyond_edge = if columns < word_bits { Word.max_value() <<% columns } else { 0 }
  @closed[strip * @height + y] | beyond_edge
}

// The word that starts at bit `shift` of `low`, and runs on into `high`.
inline fn straddling(low: Word, high: Word, shift: Bit) -> Word {
  (low >> shift) | ((high <<% 1) <<% (word_bits - 1 - shift))
}

// A bit's position in a word.
pub type Bit = Int where 0 <= it < word_bits

pub fn has_bit(word: Word, bit: Bit) -> Bool { (word >> bit) & 1 == 1 }

fn with_bit(word: Word, bit: Bit, is_set: Bool) -> Word {
  claim every k in 0..16 {
    has_bit(result, k) == if k == bit { is_set } else { has_bit(word, k) }
  }

  if is_set { word | (Word(1) << bit) } else { word & ~(Word(1) << bit) }
}
