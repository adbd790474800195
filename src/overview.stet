// A coarse copy of the map, which shows in two reads that a box of floor has nothing on it.
//
// A bit stands for a window that's 2 rows high and either 3 or 6 strips wide. A window starts at
// every strip, so two of them can cover a box of up to 12 strips without going beyond its strips.
// The bit is set if any cell in the window is closed. It may also be set for a window that runs off
// the map, which only means that the masks have to settle it.

part proofs/overview

import ./grid { Bit, Side, Word, word_bits }
import ./proofs/slots { item_at, loaded_word_has_bits, slot }

const narrow = 3
const wide = 6

// A byte has 8 windows, one above another.
const band_rows = 16

// Each strip has a column of narrow windows and then one of wide windows, with `bands` bytes in
// each. Spare bytes follow the last, so that a u64 can be read from any byte.
pub type Overview {
  pub readonly width: Side,
  pub readonly height: Side,
  bands: Side,
  bytes: List<u8>,
}
  where bands == height.ceil_div(band_rows)
    and bytes.size == 2 * (width.ceil_div(word_bits) + narrow) * bands + 8

// The overview of a map whose cells are all alike.
pub fn Overview.new(width: Side, height: Side, is_closed: Bool) -> Overview {
  claim result.width == width and result.height == height
  claim if is_closed {
    every strip in 0..width.ceil_div(word_bits) {
      every y in 0..height { result.marks(strip, y) }
    }
  }

  bands = height.ceil_div(band_rows)
  size = 2 * (width.ceil_div(word_bits) + narrow) * bands + 8
  Overview {
    width,
    height,
    bands,
    bytes: List.filled(size, if is_closed { u8.max_value() } else { 0 }),
  }
}

// Whether a window's bit is set for row y. A strip's narrow windows are column `2 * strip`.
spec fn is_set(bytes: [u8], bands: Int, column: Int, y: Int) -> Bool {
  has_bit(item_at(bytes, column, y / band_rows, bands), y / 2 % 8)
}

// Whether every window that has this word of the map says that it may be closed.
pub spec fn Overview.marks(self, strip: Int, y: Int) -> Bool {
  (every first in max(strip + 1 - narrow, 0)..strip + 1 { is_set(@bytes, @bands, 2 * first, y) })
    and every first in max(strip + 1 - wide, 0)..strip + 1 {
      is_set(@bytes, @bands, 2 * first + 1, y)
    }
}

// Whether a word of the map has a closed cell.
pub spec fn is_used(closed: [Word], height: Int, strip: Int, y: Int) -> Bool {
  item_at(closed, strip, y, height) != 0
}

// Catches up with a change to a rectangle of the map, whose lowest corner is (x, y).
pub fn Overview.refresh(edit self, closed: [Word], x: Side, y: Side, width: Side, height: Side) {
  require x + width <= @width, y + height <= @height
  claim every strip in 0..@width.ceil_div(word_bits) {
    every row in 0..@height {
      has_changed = width > 0
        and x / word_bits <= strip <= (x + width - 1) / word_bits
        and y <= row < y + height
      if is_used(closed, @height, strip, row) and (has_changed or (old self).marks(strip, row)) {
        @marks(strip, row)
      }
    }
  }

  if width == 0 or height == 0 { return }
  strips = Span { first: x / word_bits, last: (x + width - 1) / word_bits }
  bands = Span { first: y / band_rows, last: (y + height - 1) / band_rows }
  @refresh_narrow(closed, Span { ..strips, first: max(strips.first - (narrow - 1), 0) }, bands)
  spec halves = @bytes
  prove every strip in 0..@width.ceil_div(word_bits) {
    every row in 0..@height {
      has_changed = strips.has(strip) and bands.has(row / band_rows)
      if is_used(closed, @height, strip, row) and (has_changed or (old self).marks(strip, row)) {
        every first in max(strip + 1 - narrow, 0)..strip + 1 {
          is_set(halves, @bands, 2 * first, row)
        }
      }
    }
  }

  @refresh_wide(Span { ..strips, first: max(strips.first - (wide - 1), 0) }, bands)
}

// Some strips or some bands, including both ends.
data Span { first: Side, last: Side }

inline fn Overview.refresh_narrow(edit self, closed: [Word], strips: Span, bands: Span) {
  require strips.first <= strips.last < @width.ceil_div(word_bits),
    bands.first <= bands.last < @bands
  claim @has_narrow(old @bytes, closed, strips, bands, strips.last + 1, bands.first)

  for strip in strips.first..strips.last + 1 {
    invariant @has_narrow(old @bytes, closed, strips, bands, strip, bands.first)

    for band in bands.first..bands.last + 1 {
      invariant @has_narrow(old @bytes, closed, strips, bands, strip, band)

      at = 2 * strip * @bands + band
      prove at == slot(2 * strip, band, @bands)
      @bytes[at] = narrow_windows(closed, @height, strip, band)
    }
  }
}

inline fn Overview.refresh_wide(edit self, strips: Span, bands: Span) {
  require strips.first <= strips.last < @width.ceil_div(word_bits),
    bands.first <= bands.last < @bands
  claim @has_wide(old @bytes, strips, bands, strips.last + 1, bands.first)

  for strip in strips.first..strips.last + 1 {
    invariant @has_wide(old @bytes, strips, bands, strip, bands.first)

    for band in bands.first..bands.last + 1 {
      invariant @has_wide(old @bytes, strips, bands, strip, band)

      at = 2 * strip * @bands + band
      (to, second) = (at + @bands, at + 2 * narrow * @bands)
      prove at == slot(2 * strip, band, @bands)
      prove to == slot(2 * strip + 1, band, @bands)
      prove second == slot(2 * (strip + narrow), band, @bands)
      prove @bytes[at] == (old @bytes)[at] and @bytes[second] == (old @bytes)[second]
      @bytes[to] = @bytes[at] | @bytes[second]
    }
  }
}

// A band's narrow windows that start at a strip.
inline fn narrow_windows(closed: [Word], height: Side, strip: Side, band: Side) -> u8 {
  claim every y in band * band_rows..(band + 1) * band_rows {
    if has_used(closed, height, strip, y) { has_bit(result, y / 2 % 8) }
  }

  var low: u64 = 0, high: u64 = 0
  for next in 0..narrow {
    invariant every done in strip..strip + next {
      every k in 0..8 {
        (if is_used(closed, height, done, band * band_rows + k) { byte_of(low, k) != 0 })
          and (if is_used(closed, height, done, band * band_rows + 8 + k) { byte_of(high, k) != 0 })
      }
    }

    at = (strip + next) * height + band * band_rows
    prove slot(strip + next, band * band_rows, height) == at
    low = merged(low, closed, at)
    high = merged(high, closed, at + 8)
  }

  used_pairs(low) | (used_pairs(high) << 4)
}

inline fn merged(rows: u64, closed: [Word], at: Int) -> u64 {
  claim every k in 0..8 { byte_of(result, k) == byte_of(rows, k) | closed[at + k] }

  rows | closed.load_le64(at)
}

// Catches up with one cell's being closed, which takes no look at the map.
pub fn Overview.add_closed(edit self, x: Side, y: Side) {
  require x < @width, y < @height
  claim @marks(x / word_bits, y)
  claim every strip in 0..@width.ceil_div(word_bits) {
    every row in 0..@height {
      if (old self).marks(strip, row) { @marks(strip, row) }
    }
  }

  (strip, bit) = (x / word_bits, u8(1) << (y / 2 % 8))
  for before in 0..min(wide, strip + 1) {
    invariant every first in strip + 1 - before..strip + 1 {
      is_set(@bytes, @bands, 2 * first + 1, y)
        and (strip - first >= narrow or is_set(@bytes, @bands, 2 * first, y))
    }

    at = 2 * (strip - before) * @bands + y / band_rows
    prove slot(2 * (strip - before), y / band_rows, @bands) == at
    prove slot(2 * (strip - before) + 1, y / band_rows, @bands) == at + @bands
    if before < narrow { @bytes[at] |= bit }
    @bytes[at + @bands] |= bit
  }
}

// A bit for each of the 4 pairs of rows, which is set if either has a cell.
fn used_pairs(rows: u64) -> u8 {
  claim result < 16
  claim every k in 0..8 {
    if byte_of(rows, k) != 0 { has_bit(result, k / 2) }
  }

  // Adding 255 to a pair's merged byte carries into bit 8 unless it's empty. The product then
  // brings those four bits together at the top.
  bytes: u64 = 0x00ff_00ff_00ff_00ff
  carries = (((rows | (rows >> 8)) & bytes) + bytes) & ~bytes
  u8((carries *% 0x0010_0020_0040_0080) >> 60)
}

// How to look up a box of one size. The windows are those that start at the strip of its left edge,
// and at the strip of the cell that's `second` further on.
pub type Lookup {
  rows: u64,
  is_wide: Bool,
  pub readonly second: u8,

  // The box's size, in cells.
  pub readonly width: ProofOnly<Int>,
  pub readonly height: ProofOnly<Int>,
}
  claim @rows == too_large
    or covers(@rows, if @is_wide { wide } else { narrow }, @second, @width, @height)

// A u64 has at least 57 windows left after it's shifted, and this bit is never one of those.
const too_large = u64(1) << 63

pub fn Lookup.new(width: Int, height: Int) -> Lookup {
  require width > 0, height > 0
  claim result.second < width
  claim result.width == width and result.height == height

  // These are the most that the box can cover, wherever it starts.
  (strips, pairs) = ((width + word_bits - 1).ceil_div(word_bits), height / 2 + 1)
  if strips > 2 * wide or pairs > 57 {
    return Lookup {
      rows: too_large,
      is_wide: false,
      second: 0,
      width: proof_only(width),
      height: proof_only(height),
    }
  }

  window = if strips > 2 * narrow { wide } else { narrow }
  Lookup {
    rows: (u64(1) << pairs) - 1,
    is_wide: window == wide,
    second: u8(max(width - 1 - (window - 1) * word_bits, 0)),
    width: proof_only(width),
    height: proof_only(height),
  }
}

// True only if all of a box on the map is free. It can be false for a free box that's close to a
// closed cell, and always is for one that's too large to look up.
pub inline fn Overview.shows_free(self, box: Lookup, left: Side, bottom: Side) -> Bool {
  require left + Int(box.second) < @width, bottom < @height
  claim if result {
    every strip in left / word_bits..(left + box.width - 1) / word_bits + 1 {
      every y in bottom..bottom + box.height { not @marks(strip, y) }
    }
  }

  windows = @windows(box, u32(left), bottom) | @windows(box, u32(left + Int(box.second)), bottom)
  are_unset(windows, bottom / 2 % 8, box.rows)
}

// Whether none of these rows' windows is set, counting from window `first`.
inline fn are_unset(windows: u64, first: Bit, rows: u64) -> Bool {
  claim if result { rows != too_large }
  claim if result {
    every k in first..64 { not (has_bit(rows, k - first) and has_bit(windows, k)) }
  }

  ((windows >> first) | too_large) & rows == 0
}

// The windows that start at the strip of cell (x, y), from that cell's band up.
inline fn Overview.windows(self, box: Lookup, x: u32, y: Side) -> u64 {
  require Int(x) < @width, y < @height
  claim every row in y..y / band_rows * band_rows + 8 * band_rows {
    has_bit(result, row / 2 - y / band_rows * 8)
      == is_set(@bytes, @bands, Int(x) / word_bits * 2 + Int(box.is_wide), row)
  }

  column = Int(x) / word_bits * 2 + Int(box.is_wide)
  at = column * @bands + y / band_rows
  prove at == slot(column, y / band_rows, @bands)
  proof loaded_word_has_bits(@bytes, at)
  @bytes.le64(at) else panic("spare bytes follow the last window")
}
