data Write { at: u16, word: u8 }

test "sparse words agree with a plain list" (usual: u8, writes: List<Write>) {
  var words = SparseWords.filled(700, usual), model = List.filled(700, usual)
  for Write { at, word } in writes {
    words.set(Int(at) % 700, word)
    model[Int(at) % 700] = word
  }

  expect List.filled_by(700, at => words.get(at)) == model
}

test "only a page with an unusual word is kept" {
  var words = SparseWords.filled(700, 7)
  words.set(0, 7)
  words.set(699, 8)
  expect words.pages.count(page => page is not none) == 1
}
