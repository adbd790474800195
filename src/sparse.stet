// A long list of words that are mostly alike, which only keeps the pages where some differ.

import ./grid { Word }

const page_size = 128

type Page = [Word; page_size]

// A page that's none has the usual word throughout.
pub type SparseWords { pub readonly size: Size, usual: Word, pages: List<Box<Page>?> }
  where pages.size == size.ceil_div(page_size)

pub fn SparseWords.filled(size: Size, usual: Word) -> SparseWords {
  claim result.size == size
  claim every at in 0..size { result.get(at) == usual }

  SparseWords { size, usual, pages: List.filled(size.ceil_div(page_size), none) }
}

pub fn SparseWords.get(self, at: Int) -> Word {
  require 0 <= at < @size

  if @pages[at / page_size] is some(page) { page[at % page_size] } else { @usual }
}

pub fn SparseWords.set(edit self, at: Int, word: Word) {
  require 0 <= at < @size
  claim @size == old @size
  claim every other in 0..@size {
    @get(other) == if other == at { word } else { (old self).get(other) }
  }

  if edit @pages[at / page_size] is some(page) {
    page[at % page_size] = word
  } else if word != @usual {
    var page = [@usual; page_size]
    page[at % page_size] = word
    @pages[at / page_size] = Box.of(page)
  }
}
