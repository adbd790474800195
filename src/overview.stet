// A coarse copy of the map, which shows in two reads that a box of floor has nothing on it.
//
// A bit stands for a window that's 2 rows high and either 3 or 6 strips wide. A window starts at
// every strip, so two of them can cover a box of up to 12 strips without going beyond its strips.
// The bit is set if any cell in the window is closed. It may also be set for a window that runs off
// the map, which only means that the masks have to settle it.

import ./grid { Side, Word, word_bits }

const narrow = 3
const wide = 6

// A byte has 8 windows, one above another.
const band_rows = 16

// Each strip has a column of narrow windows and then one of wide windows, with `bands` bytes in
// each. Spare bytes follow the last, so that a u64 can be read from any byte.
pub type Overview {
  pub readonly width: Side,
  pub readonly height: Side,
  bands: Side,
  bytes: List<u8>,
}
  where bands == height.ceil_div(band_rows)
    and bytes.size == 2 * (width.ceil_div(word_bits) + narrow) * bands + 8

// The overview of a map whose cells are all alike.
pub fn Overview.new(width: Side, height: Side, is_closed: Bool) -> Overview {
  claim result.width == width and result.height == height

  bands = height.ceil_div(band_rows)
  size = 2 * (width.ceil_div(word_bits) + narrow) * bands + 8
  Overview {
    width,
    height,
    bands,
    bytes: List.filled(size, if is_closed { u8.max_value() } else { 0 }),
  }
}

// Catches up with a change to some of the map's strips and rows, including the last of each.
pub fn Overview.refresh(edit self, closed: [Word], strips: (Side, Side), rows: (Side, Side)) {
  (first_band, last_band) = (rows.0 / band_rows, rows.1 / band_rows)
  for strip in max(strips.0 - (narrow - 1), 0)..=strips.1 {
    for band in first_band..=last_band {
      var low: u64 = 0, high: u64 = 0
      for next in 0..narrow {
        low |= closed.load_le64((strip + next) * @height + band * band_rows)
        high |= closed.load_le64((strip + next) * @height + band * band_rows + 8)
      }

      @bytes[2 * strip * @bands + band] = used_pairs(low) | (used_pairs(high) << 4)
    }
  }

  for strip in max(strips.0 - (wide - 1), 0)..=strips.1 {
    for at in 2 * strip * @bands + first_band..=2 * strip * @bands + last_band {
      @bytes[at + @bands] = @bytes[at] | @bytes[at + 2 * narrow * @bands]
    }
  }
}

// Catches up with one cell's being closed, which takes no look at the map.
pub fn Overview.add_closed(edit self, x: Side, y: Side) {
  (strip, bit) = (x / word_bits, u8(1) << (y / 2 % 8))
  for before in 0..min(wide, strip + 1) {
    at = 2 * (strip - before) * @bands + y / band_rows
    if before < narrow { @bytes[at] |= bit }
    @bytes[at + @bands] |= bit
  }
}

// A bit for each of the 4 pairs of rows, which is set if either has a cell.
fn used_pairs(rows: u64) -> u8 {
  // Adding 255 to a pair's merged byte carries into bit 8 unless it's empty. The product then
  // brings those four bits together at the top.
  bytes: u64 = 0x00ff_00ff_00ff_00ff
  carries = (((rows | (rows >> 8)) & bytes) + bytes) & ~bytes
  u8((carries *% 0x0010_0020_0040_0080) >> 60)
}

// How to look up a box of one size. The windows are those that start at the strip of its left edge,
// and at the strip of the cell that's `second` further on.
pub type Lookup { rows: u64, is_wide: Bool, pub readonly second: u8 }

// A u64 has at least 57 windows left after it's shifted, and this bit is never one of those.
const too_large = u64(1) << 63

pub fn Lookup.new(width: Int, height: Int) -> Lookup {
  require width > 0, height > 0
  claim result.second < width

  // These are the most that the box can cover, wherever it starts.
  (strips, pairs) = ((width + word_bits - 1).ceil_div(word_bits), height / 2 + 1)
  if strips > 2 * wide or pairs > 57 {
    return Lookup { rows: too_large, is_wide: false, second: 0 }
  }

  window = if strips > 2 * narrow { wide } else { narrow }
  Lookup {
    rows: (u64(1) << pairs) - 1,
    is_wide: window == wide,
    second: u8(max(width - 1 - (window - 1) * word_bits, 0)),
  }
}

// True only if all of a box on the map is free. It can be false for a free box that's close to a
// closed cell, and always is for one that's too large to look up.
pub inline fn Overview.shows_free(self, box: Lookup, left: Side, bottom: Side) -> Bool {
  require left + Int(box.second) < @width, bottom < @height

  windows = @windows(box, u32(left), bottom) | @windows(box, u32(left + Int(box.second)), bottom)
  ((windows >> (bottom / 2 % 8)) | too_large) & box.rows == 0
}

// The windows that start at the strip of cell (x, y), from that cell's band up.
inline fn Overview.windows(self, box: Lookup, x: u32, y: Side) -> u64 {
  require Int(x) < @width, y < @height

  @bytes.load_le64((Int(x) / word_bits * 2 + Int(box.is_wide)) * @bands + y / band_rows)
}
