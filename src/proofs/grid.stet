// Terms that only the map's own proofs use.

part of grid

// The first `done` words have been copied from the bitmaps, and the others are as in a free map.
spec fn is_loaded(
  closed: [Word],
  unknowns: SparseWords,
  blocked: [u64],
  unknown: [u64],
  width: Int,
  height: Int,
  done: Int,
) -> Bool {
  closed.size == unknowns.size
    and 0 <= done <= closed.size
    and (every at in done..closed.size { unknowns.get(at) == 0 })
    and every x in 0..width {
      every y in 0..height {
        at = slot(x / word_bits, y, height)
        if 0 <= at < done {
          floor_of(closed[at], unknowns.get(at), x % word_bits)
            == floor_in(blocked, unknown, width, x, y)
        }
      }
    }
}

// Whether a word has the cells of a strip's row that aren't free, as far as column `end`.
spec fn Grid.is_word(self, word: Word, strip: Int, y: Int, end: Int) -> Bool {
  every x in strip * word_bits..min((strip + 1) * word_bits, end) {
    has_bit(word, x - strip * word_bits) == not @is_free(x, y)
  }
}

// Whether a row is the 16 bits of three words that start at bit `shift` of the first.
spec fn is_straddling(row: u16, low: Word, middle: Word, high: Word, shift: Int) -> Bool {
  every k in 0..tile_width {
    bit = k + shift
    has_bit(row, k)
      == if bit < 8 {
        has_bit(low, bit)
      } else if bit < 16 {
        has_bit(middle, bit - 8)
      } else {
        has_bit(high, bit - 16)
      }
  }
}
