// For proofs about a table that's kept in one list, as chunks of the same length.

// Where item `at` of a chunk is.
pub spec fn slot(chunk: Int, at: Int, length: Int) -> Int {
  opaque

  claim if chunk >= 0 and length >= 0 { result >= at }

  chunk * length + at
}

// The byte in a slot, or 0 if the list has no such slot.
pub spec fn item_at(bytes: [u8], chunk: Int, at: Int, length: Int) -> u8 {
  index = slot(chunk, at, length)
  if 0 <= index < bytes.size { bytes[index] } else { 0 }
}

// This lets the prover compare two slots without multiplying.
pub proof fn chunks_are_in_order(a: Int, i: Int, b: Int, j: Int, length: Int) {
  require a <= b, length >= 0

  about slot(a, i, length), slot(b, j, length)
  claim if a == b {
    slot(a, i, length) - i == slot(b, j, length) - j
  } else {
    slot(a, i, length) - i + length <= slot(b, j, length) - j
  }
}

pub proof fn slot_is_in_table(chunk: Int, at: Int, length: Int, chunks: Int) {
  require 0 <= chunk < chunks, 0 <= at < length
  claim 0 <= chunk * length + at < length * chunks
}

// A load's bits are those of its 8 bytes, lowest first.
pub proof fn loaded_word_has_bits(bytes: [u8], at: Int) {
  require 0 <= at, at + 8 <= bytes.size
  claim every k in 0..64 {
    has_bit(bytes.load_le64(at), k) == has_bit(bytes[at + k / 8], k % 8)
  }
}
