// How far a refresh has got, for its proof.

part of overview

spec fn Span.has(self, at: Int) -> Bool { @first <= at <= @last }

// Whether a narrow window has a closed cell in row y.
spec fn has_used(closed: [Word], height: Int, first: Int, y: Int) -> Bool {
  any strip in first..first + narrow { is_used(closed, height, strip, y) }
}

// The narrow windows that come before this strip and band have been read from the map, and nothing
// else has changed.
spec fn Overview.has_narrow(
  self,
  before: [u8],
  closed: [Word],
  strips: Span,
  bands: Span,
  strip: Int,
  band: Int,
) -> Bool {
  every column in 0..2 * (@width.ceil_div(word_bits) + narrow) {
    every y in 0..@height {
      first = column / 2
      is_done = column % 2 == 0
        and strips.has(first)
        and bands.has(y / band_rows)
        and (first < strip or (first == strip and y / band_rows < band))
      if is_done {
        if has_used(closed, @height, first, y) { is_set(@bytes, @bands, column, y) }
      } else {
        is_set(@bytes, @bands, column, y) == is_set(before, @bands, column, y)
      }
    }
  }
}

// The wide windows that come before this strip and band have been made from two narrow ones each,
// and nothing else has changed.
spec fn Overview.has_wide(
  self,
  before: [u8],
  strips: Span,
  bands: Span,
  strip: Int,
  band: Int,
) -> Bool {
  every column in 0..2 * (@width.ceil_div(word_bits) + narrow) {
    every at in 0..@bands {
      first = column / 2
      is_done = column % 2 == 1
        and strips.has(first)
        and bands.has(at)
        and (first < strip or (first == strip and at < band))
      item_at(@bytes, column, at, @bands)
        == if is_done {
          item_at(before, column - 1, at, @bands)
            | item_at(before, column - 1 + 2 * narrow, at, @bands)
        } else {
          item_at(before, column, at, @bands)
        }
    }
  }
}

// Two windows of this many strips leave none of a box out, wherever it starts.
spec fn covers(rows: u64, window: Int, second: Int, width: Int, height: Int) -> Bool {
  width - 1 - (window - 1) * word_bits <= second <= window * word_bits
    and height / 2 < 57
    and every pair in 0..height / 2 + 1 { has_bit(rows, pair) }
}
