// The obstacle map, with one bit for each cell of the floor.
//
// The map is stored in strips that are one word wide, with each strip's rows next to each other. A
// mask is much taller than it is wide when it's counted in words, so this way the words that it
// covers lie in a few long runs.

pub type Floor = free | blocked | unknown

// A map's width or height, in cells. The limit keeps its area within an Int.
pub type Side = Int where 0 <= it < 1 << 31

// A strip is read this many rows at a time, which is one cache line.
pub const tile_height = 8

// Cell (x, y) is bit x % 64 of word x / 64 * height + y. A tile's worth of spare words follows the
// last strip, so that a tile can be read from any row.
pub type Grid {
  pub readonly width: Side,
  pub readonly height: Side,
  internal readonly closed: List<u64>,  // The cells that are blocked or unknown.
  unknown: List<u64>,
} where closed.size == width.ceil_div(64) * height + tile_height and unknown.size == closed.size

// A bitmap didn't have the number of words that the map's size calls for.
pub data WrongSize { expected: Int, found: Int }

WrongSize is Shown {
  fn text(self) -> Text { "a bitmap has {@found} words, but the map needs {@expected}" }
}

// Makes a map whose cells are all alike. Unless you say otherwise, nothing is known about them.
pub fn Grid.new(width: Side, height: Side, floor: Floor = :unknown) -> Grid {
  size = width.ceil_div(64) * height + tile_height
  Grid {
    width,
    height,
    closed: List.filled(size, all_bits_if(floor != :free)),
    unknown: List.filled(size, all_bits_if(floor == :unknown)),
  }
}

fn all_bits_if(condition: Bool) -> u64 {
  if condition { u64.max_value() } else { 0 }
}

// Makes a map from two bitmaps. Each lists its rows from y = 0 up, starts each row on a new word,
// and has a word's lowest x in its lowest bit. A cell that's in both is blocked.
pub fn Grid.from_bitmaps(width: Side, height: Side, blocked: [u64], unknown: [u64]) -> Grid
    fails WrongSize {
  strips = width.ceil_div(64)
  for found in [blocked.size, unknown.size] {
    if found != strips * height { fail WrongSize { expected: strips * height, found } }
  }

  var grid = Grid.new(width, height)
  for y in 0..height {
    for strip in 0..strips {
      from = y * strips + strip
      grid.closed[strip * height + y] = blocked[from] | unknown[from]
      grid.unknown[strip * height + y] = unknown[from] & ~blocked[from]
    }
  }

  grid
}

pub fn Grid.has(self, x: Int, y: Int) -> Bool { 0 <= x < @width and 0 <= y < @height }

// Anything beyond the map's edge is blocked.
pub fn Grid.get(self, x: Int, y: Int) -> Floor {
  if not @has(x, y) { return :blocked }
  at = x / 64 * @height + y
  if not has_bit(@closed[at], x % 64) { return :free }
  if has_bit(@unknown[at], x % 64) { :unknown } else { :blocked }
}

pub fn Grid.set(edit self, x: Int, y: Int, floor: Floor) {
  require @has(x, y)

  at = x / 64 * @height + y
  @closed[at] = with_bit(@closed[at], x % 64, floor != :free)
  @unknown[at] = with_bit(@unknown[at], x % 64, floor == :unknown)
}

// Sets every cell of a rectangle whose lowest corner is (x, y).
pub fn Grid.fill(edit self, x: Int, y: Int, width: Side, height: Side, floor: Floor) {
  require 0 <= x <= @width - width, 0 <= y <= @height - height

  for column in x..x + width {
    for row in y..y + height { @set(column, row, floor) }
  }
}

// A word from each of eight rows.
pub type Rows = [u64; tile_height]

// The cells that aren't free, in the tile whose lowest corner is (x, y). It may be off the map.
internal inline fn Grid.closed_tile(self, x: Int, y: Int) -> Rows {
  (strip, shift) = (x >> 6, x & 63)
  (low, high) = (@closed_rows(strip, y), @closed_rows(strip + 1, y))
  var rows: Rows = [0; tile_height]
  for k in 0..tile_height {
    rows[k] = (low[k] >> shift) | ((high[k] <<% 1) <<% (63 - shift))
  }

  rows
}

inline fn Grid.closed_rows(self, strip: Int, y: Int) -> Rows {
  var rows: Rows = [u64.max_value(); tile_height]
  if not 0 <= strip < @width.ceil_div(64) { return rows }
  columns = @width - 64 * strip
  beyond_edge = if columns < 64 { u64.max_value() <<% columns } else { 0 }
  at = strip * @height + y
  if 0 <= y <= @height - tile_height {
    words = @closed[at..at + tile_height]
    for k in 0..tile_height { rows[k] = words[k] | beyond_edge }
  } else {
    for k in 0..tile_height {
      if 0 <= y + k < @height { rows[k] = @closed[at + k] | beyond_edge }
    }
  }

  rows
}

// A bit's position in a word.
type Bit = Int where 0 <= it < 64

fn has_bit(word: u64, bit: Bit) -> Bool { (word >> bit) & 1 == 1 }

fn with_bit(word: u64, bit: Bit, is_set: Bool) -> u64 {
  if is_set { word | (u64(1) << bit) } else { word & ~(u64(1) << bit) }
}
