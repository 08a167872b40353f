// What's always true of the cells, and why a change to one leaves the others alone.
part of cells

spec fn width_in(pages: [Page], index: Int) -> Int {
  if 0 <= index < pages.size * page_size { pages[index / page_size].width } else { 0 }
}

spec fn address_in(pages: [Page], index: Int) -> Int {
  if not 0 <= index < pages.size * page_size { return 0 }
  page = pages[index / page_size]
  page.block * page_size + index % page_size * page.width
}

spec fn word_in(pages: [Page], words: [u32], index: Int, offset: Int) -> u32 {
  opaque

  claim 0 <= offset < width_in(pages, index) or result == 0

  if 0 <= offset < width_in(pages, index) {
    words.get(address_in(pages, index) + offset) else 0
  } else {
    0
  }
}

// The pages that have memory are inside it, and don't overlap.
spec fn is_laid_out(pages: [Page], word_count: Int) -> Bool {
  1 <= pages.size <= max_cells / page_size
    and pages[0].width == 0
    and word_count > page_size
    and word_count % page_size == padding
    and (every page in pages {
      page == no_memory
        or (header_words <= page.width <= max_width
          and page.block >= 1
          and (page.block + page.width) * page_size + padding <= word_count)
    })
    and every a in 0..pages.size {
      every b in 0..pages.size {
        a == b
          or pages[a].block + pages[a].width <= pages[b].block
          or pages[b].block + pages[b].width <= pages[a].block
      }
    }
}

spec fn are_spare(pages: [Page], numbers: [u32], first_generations: [u32]) -> Bool {
  first_generations.size == pages.size
    and (every generation in first_generations { generation % 2 == 0 })
    and (every number in numbers { 0 < number < pages.size and pages[number].width == 0 })
    and every j in 0..numbers.size {
      every i in 0..j { numbers[i] != numbers[j] }
    }
}

// A cell is vacant, in use or worn out. It's blank unless it's in use, and its page doesn't lie
// about its generation.
spec fn are_consistent(pages: [Page], words: [u32], vacant: Bits) -> Bool {
  (every index: u32 {
    generation = word_in(pages, words, index, 0)
    if width_in(pages, index) == 0 {
      not vacant.contains(index)
    } else {
      common = pages[index / page_size].common_generation
      (if vacant.contains(index) {
        generation % 2 == 0
      } else {
        generation % 2 == 1 or generation == last_generation
      }) and (common == 0 or (common == generation and generation % 2 == 1))
    }
  })
    and every index: u32 {
      every offset: Int {
        offset == 0
          or word_in(pages, words, index, offset) == 0
          or word_in(pages, words, index, 0) % 2 == 1
      }
    }
}

// Each opening has a vacant cell of its width.
spec fn are_open(pages: [Page], vacant: Bits, openings: [List<u32>]) -> Bool {
  openings.size == max_width + 1 and every width, words in openings {
    (every word in words {
      word < vacant.words.size
        and vacant.words[word] != 0
        and pages.get(word / bit_words_per_page)?.width == width
        and width > 0
    })
      and every j in 0..words.size {
        every i in 0..j { words[i] > words[j] }
      }
  }
}

spec fn Cells.has_no_openings(self) -> Bool {
  every words in @openings { words.is_empty() }
}

// The cell has been freed if it's dead and was in use, and is otherwise as it was.
spec fn Cells.is_swept(self, before: Cells, index: u32, is_dead: Bool) -> Bool {
  @width(index) == before.width(index)
    and if is_dead and before.is_used(index) {
      @generation(index) == before.generation(index) + 1
    } else {
      @generation(index) == before.generation(index) and @has_same(before, index)
    }
}

// The same cells are in use and have the same words, and no generation has gone down.
spec fn Cells.follows(self, before: Cells) -> Bool {
  every index: u32 {
    @generation(index) >= before.generation(index)
      and if before.is_used(index) { @has_same(before, index) } else { not @is_used(index) }
  }
}

spec fn have_only_moved(old_pages: [Page], old_words: [u32], pages: [Page], words: [u32]) -> Bool {
  pages.size == old_pages.size
    and (every number, page in pages {
      page.width == old_pages[number].width
        and page.common_generation == old_pages[number].common_generation
    })
    and every index: u32 {
      every offset: Int {
        word_in(pages, words, index, offset) == word_in(old_pages, old_words, index, offset)
      }
    }
}

proof fn cells_are_apart(pages: [Page], word_count: Int, a: u32, b: u32) {
  require is_laid_out(pages, word_count), a != b, width_in(pages, a) > 0, width_in(pages, b) > 0
  claim address_in(pages, a) + width_in(pages, a) <= address_in(pages, b)
    or address_in(pages, b) + width_in(pages, b) <= address_in(pages, a)
}

proof fn others_are_unchanged(pages: [Page], before: [u32], after: [u32], index: u32) {
  spec start = address_in(pages, index)

  require is_laid_out(pages, before.size), after.size == before.size, width_in(pages, index) > 0
  require every at in 0..after.size {
    start <= at < start + width_in(pages, index) or after[at] == before[at]
  }

  claim start >= page_size and start + width_in(pages, index) <= after.size
  claim every offset in 0..width_in(pages, index) {
    word_in(pages, after, index, offset) == after[start + offset]
      and word_in(pages, before, index, offset) == before[start + offset]
  }

  claim every other: u32 {
    every offset: Int {
      other == index
        or word_in(pages, after, other, offset) == word_in(pages, before, other, offset)
    }
  } by {
    if other != index and width_in(pages, other) > 0 {
      cells_are_apart(pages, before.size, index, other)
    }
  }
}

proof fn layout_is_the_same(before: [Page], after: [Page], words: [u32]) {
  require before.size == after.size
  require every number, page in after {
    page.block == before[number].block and page.width == before[number].width
  }

  claim every index: u32 {
    every offset: Int {
      word_in(after, words, index, offset) == word_in(before, words, index, offset)
    }
  }
}

proof fn page_was_added(
  old_pages: [Page],
  old_words: [u32],
  pages: [Page],
  words: [u32],
  number: u32,
  width: Width,
  generation: u32,
) {
  spec start = old_words.size - padding

  require is_laid_out(old_pages, old_words.size),
    0 < number < old_pages.size,
    pages.size == old_pages.size
  require every other in 0..pages.size { other == number or pages[other] == old_pages[other] }
  require pages[number].block * page_size == start, pages[number].width == width
  require words.size == old_words.size + width * page_size, words[..start] == old_words[..start]
  require every at in 0..width * page_size {
    words[start + at] == if at % width == 0 { generation } else { 0 }
  }

  claim is_laid_out(pages, words.size)
  claim every index: u32 {
    every offset: Int {
      word_in(pages, words, index, offset)
        == if index / page_size != number {
          word_in(old_pages, old_words, index, offset)
        } else if offset == 0 {
          generation
        } else {
          0
        }
    }
  }
}

proof fn page_was_removed(before: [Page], after: [Page], words: [u32], number: u32) {
  require number < before.size, after == before.with_item_at(number, no_memory)
  claim every index: u32 {
    every offset: Int {
      word_in(after, words, index, offset)
        == if index / page_size == number { 0 } else { word_in(before, words, index, offset) }
    }
  }
}

proof fn memory_was_trimmed(pages: [Page], before: [u32], after: [u32]) {
  require is_laid_out(pages, after.size), after.is_prefix_of(before)
  claim every index: u32 {
    every offset: Int {
      word_in(pages, after, index, offset) == word_in(pages, before, index, offset)
    }
  }
}

spec fn total_in(pages: [Page], words: [u32]) -> Int {
  opaque

  total_below(pages, words, max_cells)
}

spec fn total_below(pages: [Page], words: [u32], end: Int) -> Int {
  range_list(0, end).sum(index => Int(word_in(pages, words, index, size_word)))
}

proof fn totals_differ_at(a: Cells, b: Cells, index: u32) {
  require index < max_cells
  require every other: u32 {
    other == index or a.word(other, size_word) == b.word(other, size_word)
  }

  claim a.total_size() - b.total_size() == Int(a.word(index, size_word)) - b.word(index, size_word)

  totals_below_differ_at(a, b, index, max_cells)
}

proof fn totals_below_differ_at(a: Cells, b: Cells, index: u32, end: Int) {
  require 0 <= end <= max_cells
  require every other: u32 {
    other == index or a.word(other, size_word) == b.word(other, size_word)
  }

  decreases end
  claim total_below(a.pages, a.words, end) - total_below(b.pages, b.words, end)
    == if index < end { Int(a.word(index, size_word)) - b.word(index, size_word) } else { 0 }

  if end > 0 { totals_below_differ_at(a, b, index, end - 1) }
}
