// The real memory behind the objects. Each has a cell, which is a few words in a row.
//
// A cell is known by its index, which never changes. Indexes come in pages whose cells all have one
// width, so a small table is enough to find a cell, and reading one usually takes one cache miss.
// The first word of a cell is its generation, which goes up when the cell is taken and again when
// it's freed. So it's odd while the cell is in use. The second is its object's size.
part proofs/cells

import ./bits { Bits }

pub const page_size = 1024
const bit_words_per_page = page_size / 64

pub const size_word = 1
pub const header_words = 2

pub const max_width = 16
pub type Width = Int where header_words <= it <= max_width

// This many words can be read from any place in a cell, even the last one.
pub const padding = 8

// How many words of marks ahead a sweep starts loading the cells that it will free.
const sweep_lookahead = 16

// This keeps the total of all the objects' sizes within an Int.
const max_cells = 1 << 31

// A cell that reaches this generation is never used again, since starting over at 0 would revive
// old references to it.
const last_generation: u32 = 0xffff_fffe

// A page's words start at block × page_size.
//
// If all its cells are in use and have the same generation, that may be kept here too, so checking
// a reference to long-lived data needn't wait for its cell. Otherwise common_generation is 0.
type Page { block: u32, width: u8, common_generation: u32 = 0 }

// All the indexes of such a page lead to word 0, which is no cell's and stays 0.
const no_memory = Page { block: 0, width: 0 }

pub type Cells {
  pub readonly words: List<u32> = List.filled(page_size + padding, u32(0)),
  // Page 0 is never used, which leaves its indexes free to mean other things.
  pages: List<Page> = [no_memory],
  // The pages that have given up their memory.
  spare_pages: List<u32> = [],
  // For each page, the generation that its cells go on from when it's given memory.
  first_generations: List<u32> = [0],
  vacant: Bits = Bits { words: List.filled(bit_words_per_page, u64(0)) },
  // For each width, the words of `vacant` to take cells from, lowest last.
  openings: List<List<u32>> = List.filled(max_width + 1, List<u32>()),
}
  claim is_laid_out(@pages, @words.size) and @words[0] == 0
  claim @vacant.words.size == @pages.size * bit_words_per_page
  claim are_spare(@pages, @spare_pages, @first_generations)
  claim are_consistent(@pages, @words, @vacant)
  claim are_open(@pages, @vacant, @openings)

pub fn Cells.new() -> Cells {
  claim every index: u32 { not result.is_used(index) }
  claim result.total_size() == 0

  Cells {}
}

// The claims see the cells through these, which have an answer for any index.

// This is 0 if the cell has no memory.
pub spec fn Cells.width(self, index: Int) -> Int { width_in(@pages, index) }

// This is 0 outside the cell.
pub spec fn Cells.word(self, index: Int, offset: Int) -> u32 {
  word_in(@pages, @words, index, offset)
}

pub spec fn Cells.is_used(self, index: Int) -> Bool { @word(index, 0) % 2 == 1 }

// A cell keeps its generation even while its page has no memory.
pub spec fn Cells.generation(self, index: Int) -> u32 {
  if @width(index) > 0 { @word(index, 0) } else { @first_generations.get(index / page_size) else 0 }
}

pub spec fn Cells.has_same(self, other: Cells, index: Int) -> Bool {
  @width(index) == other.width(index)
    and every offset in 0..max_width { @word(index, offset) == other.word(index, offset) }
}

// The total of all the cells' sizes. One that isn't in use has none.
pub spec fn Cells.total_size(self) -> Int { total_in(@pages, @words) }

// Every index is less than this.
pub inline fn Cells.index_count(self) -> Size { @pages.size * page_size }

pub inline fn Cells.width_of(self, index: u32) -> Int {
  claim result == @width(index)

  @pages[index / page_size].width
}

// Where a cell's words start. That may change at a sweep.
pub inline fn Cells.address_of(self, index: u32) -> Int {
  claim result == address_in(@pages, index)
  claim every offset in 0..@width(index) { @words.get(result + offset) == @word(index, offset) }

  page = @pages[index / page_size]
  Int(page.block) * page_size + Int(index % page_size) * Int(page.width)
}

pub inline fn Cells.generation_of(self, index: u32) -> u32 {
  claim result == @word(index, 0)

  // A check usually comes before a use, and the rest of the cell may be in the next cache line.
  @words.prefetch(@address_of(index) + max_width / 2)
  common = @pages[index / page_size].common_generation
  if common != 0 { common } else { @words[@address_of(index)] }
}

// Writes one of the words that follow the generation of a cell that's in use, and returns what was
// there.
pub inline fn Cells.write(edit self, index: u32, offset: Int, value: u32) -> u32 {
  proved require @is_used(index) and 0 < offset < @width(index)
  claim result == (old self).word(index, offset)
  claim @total_size()
      == (old self).total_size() + if offset == size_word { value - result } else { 0 } by {
    totals_differ_at(old self, self, index)
  }

  claim every other: u32 {
    @width(other) == (old self).width(other) and @generation(other) == (old self).generation(other)
  }

  claim every other: u32 {
    every at: Int {
      @word(other, at)
        == if other == index and at == offset { value } else { (old self).word(other, at) }
    }
  }

  spec before = @words
  previous = replace(edit @words[@address_of(index) + offset], value)
  proof others_are_unchanged(@pages, before, @words, index)
  previous
}

// Returns the index of a cell that's now in use, or none if there's no room for one.
pub inline fn Cells.take_cell(edit self, width: Width) -> u32? {
  claim if result is none { identical(self, old self) }
  claim @total_size() == (old self).total_size() by { totals_differ_at(old self, self, 0) }
  claim if result is some(index) {
    not (old self).is_used(index)
      and @is_used(index)
      and @width(index) == width
      and @generation(index) == (old self).generation(index) + 1
      and every offset in 1..max_width { @word(index, offset) == 0 }
  }

  claim every other: u32 {
    result == other
      or (@generation(other) == (old self).generation(other)
        and if (old self).is_used(other) {
          @has_same(old self, other)
        } else {
          not @is_used(other)
        })
  }

  if @openings[width].is_empty() and not @add_page(width) { return none }
  index = @take_vacancy(width)
  if @vacant.words[index / 64] == 0 { @move_on(index, width) }
  index
}

inline fn Cells.take_vacancy(edit self, width: Width) -> u32 {
  claim not (old self).is_used(result) and @width(result) == width
  claim every other: u32 { @width(other) == (old self).width(other) }
  claim every other: u32 {
    every at: Int {
      @word(other, at) == (old self).word(other, at) + Int(other == result and at == 0)
    }
  }

  spec before = @words
  word = @openings[width][@openings[width].size - 1]
  index = @vacant.take_first_in(word)
  if @vacant.words[word] == 0 { _ = @openings[width].pop() }
  address = address_on(@pages[index / page_size], index)
  @words[address] += 1
  proof others_are_unchanged(@pages, before, @words, index)

  // Vacant cells tend to come in runs.
  @words.prefetch(address + 32)
  index
}

// Moves on from a word of cells, whose last has just been taken.
fn Cells.move_on(edit self, index: u32, width: Width) {
  proved require @is_used(index)
  claim every other: u32 { @width(other) == (old self).width(other) }
  claim every other: u32 {
    every at: Int { @word(other, at) == (old self).word(other, at) }
  }

  generation = @words[@address_of(index)]
  is_last_of_page = (index / 64 + 1) % bit_words_per_page == 0
  if is_last_of_page and @all_have(index / page_size, generation) {
    @pages[index / page_size].common_generation = generation
  }

  if @openings[width].last() is some(next) {
    @words.prefetch(@address_of(next * 64 + u32(@vacant.words[next].trailing_zeros())))
  }
}

fn Cells.all_have(self, page: u32, generation: u32) -> Bool {
  claim if result {
    every index: u32 {
      if index / page_size == page { @word(index, 0) == generation }
    }
  }

  for index in page * page_size..(page + 1) * page_size {
    if @words[@address_of(index)] != generation { return false }
  }

  true
}

fn Cells.add_page(edit self, width: Width) -> Bool {
  proved require @openings[width].is_empty()
  claim result or identical(self, old self)
  claim every index: u32 {
    @generation(index) == (old self).generation(index)
      and if (old self).is_used(index) { @has_same(old self, index) } else { not @is_used(index) }
  }

  if @spare_pages.is_empty() and not @add_spare_page() { return false }
  spec before = self
  number = @spare_pages.pop() else panic("there's a spare page")
  start = @words.size - padding
  @words.truncate(start)
  append_page(edit @words, width, @first_generations[number])
  @pages[number] = Page { block: u32(start / page_size), width: u8(width) }
  proof page_was_added(
    before.pages,
    before.words,
    @pages,
    @words,
    number,
    width,
    @first_generations[number],
  )
  @vacant.fill_words(first_word_of(number), first_word_of(number + 1), is_set: true)
  @openings[width] =
    List.filled_by(bit_words_per_page, at => u32(first_word_of(number + 1) - 1 - at))
  true
}

// Adds the words of a page of vacant cells, and then the padding.
fn append_page(edit words: List<u32>, width: Width, generation: u32) {
  claim words.size == old words.size + width * page_size + padding
  claim words[..old words.size] == old words
  claim every at in 0..width * page_size {
    words[old words.size + at] == if at % width == 0 { generation } else { 0 }
  }

  start = words.size
  words.grow_by(width * page_size + padding, 0)
  for cell in 0..page_size { words[start + cell * width] = generation }
}

fn Cells.add_spare_page(edit self) -> Bool {
  claim result or identical(self, old self)
  claim every index: u32 {
    @generation(index) == (old self).generation(index) and @has_same(old self, index)
  }

  if @index_count() >= max_cells { return false }
  @spare_pages.push(u32(@pages.size))
  @pages.push(no_memory)
  @first_generations.push(0)
  @vacant.grow_to(@pages.size * page_size)
  true
}

inline fn first_word_of(page: Size) -> Size { page * bit_words_per_page }

inline fn address_on(page: Page, index: u32) -> Int {
  Int(page.block) * page_size + Int(index % page_size) * Int(page.width)
}

// The totals of the freed cells' sizes, and of their words after the header.
pub data Freed { bytes: Int = 0, body_words: Int = 0 }

// Frees every cell that isn't marked.
pub fn Cells.sweep(edit self, marked: Bits) -> Freed {
  claim @total_size() == (old self).total_size() - result.bytes
  claim every index: u32 {
    @is_used(index) == ((old self).is_used(index) and marked.contains(index))
  }

  claim every index: u32 {
    if @is_used(index) { @has_same(old self, index) }
  }

  claim every index: u32 { @generation(index) >= (old self).generation(index) }

  var freed = Freed {}
  @openings = List.filled(max_width + 1, List<u32>())
  for word in 0..@vacant.words.size {
    invariant @total_size() + freed.bytes == (old self).total_size()
    invariant @has_no_openings() and @vacant.words.size == old @vacant.words.size
    invariant every index: u32 {
      @is_swept(old self, index, index / 64 < word and not marked.contains(index))
    }

    if word + sweep_lookahead < @vacant.words.size {
      @prefetch_dead(marked, word + sweep_lookahead)
    }

    @sweep_word(marked, word, edit freed)
  }

  spec swept = self
  @give_up_empty_pages()
  proof totals_differ_at(swept, self, 0)
  @find_openings()
  freed
}

inline fn Cells.sweep_word(edit self, marked: Bits, word: Size, edit freed: Freed) {
  proved require @has_no_openings()
  claim @total_size() + freed.bytes == (old self).total_size() + old freed.bytes
  claim @has_no_openings() and @vacant.words.size == old @vacant.words.size
  claim every index: u32 {
    @is_swept(old self, index, index / 64 == word and not marked.contains(index))
  }

  var dead = ~(marked.words[word] | @vacant.words[word])
  if @width_of(u32(word * 64)) == 0 { return }
  while dead != 0 {
    invariant every place in 0..64 {
      if has_bit(dead, place) {
        not marked.contains(word * 64 + place) and not @vacant.contains(word * 64 + place)
      }
    }

    invariant every index: u32 {
      @is_swept(
        old self,
        index,
        index / 64 == word and not marked.contains(index) and not has_bit(dead, index % 64),
      )
    }

    place = dead.trailing_zeros()
    dead &= dead - 1
    @free(u32(word * 64 + place), edit freed)
  }
}

inline fn Cells.free(edit self, index: u32, edit freed: Freed) {
  proved require @has_no_openings() and @width(index) > 0 and not @vacant.contains(index)
  claim @total_size() + freed.bytes == (old self).total_size() + old freed.bytes by {
    totals_differ_at(old self, self, index)
  }

  claim @vacant.words.size == old @vacant.words.size
  claim every other: u32 {
    other == index or @vacant.contains(other) == (old @vacant).contains(other)
  }

  claim every other: u32 { @is_swept(old self, other, other == index) }

  spec before = self
  edit page = @pages[index / page_size]
  address = address_on(page, index)
  edit cell = @words[address..address + Int(page.width)]
  if cell[0] == last_generation { return }
  freed.bytes += cell[size_word]
  freed.body_words += cell.size - header_words
  cell[0] += 1
  cell[1..].fill(0)
  if cell[0] < last_generation { @vacant.add(index) }
  page.common_generation = 0
  proof others_are_unchanged(before.pages, before.words, @words, index)
  proof layout_is_the_same(before.pages, @pages, @words)
}

inline fn Cells.prefetch_dead(self, marked: Bits, word: Int) {
  width = @width_of(u32(word * 64))
  start = @address_of(u32(word * 64))
  var dead = if width == 0 { u64(0) } else { ~(marked.words[word] | @vacant.words[word]) }
  while dead != 0 {
    @words.prefetch(start + dead.trailing_zeros() * width)
    dead &= dead - 1
  }
}

fn Cells.is_empty_page(self, number: Size) -> Bool {
  claim if result {
    every index: u32 {
      if index / page_size == number { @vacant.contains(index) }
    }
  }

  @vacant.words[first_word_of(number)..first_word_of(number + 1)].all(
    word => word == u64.max_value()
  )
}

// Lets cells of any width have the memory and the indexes of the empty pages. Waiting until those
// are half of the memory makes this take constant time for each word allocated.
fn Cells.give_up_empty_pages(edit self) {
  proved require @has_no_openings()
  claim @has_no_openings() and @follows(old self)

  var empty_words = 0
  for number, page in @pages {
    if @is_empty_page(number) { empty_words += Int(page.width) * page_size }
  }

  if empty_words < @words.size / 2 { return }
  for number in reverse 0..@pages.size {
    if @is_empty_page(number) { @give_up_page(u32(number)) }
  }

  close_gaps(edit @pages, edit @words)
}

fn Cells.give_up_page(edit self, number: u32) {
  proved require @has_no_openings() and number < @pages.size
  proved require every index: u32 {
    if index / page_size == number { @vacant.contains(index) }
  }

  claim @follows(old self) and @pages.size == old @pages.size

  prove @vacant.contains(number * page_size)
  var generation: u32 = 0
  for index in number * page_size..(number + 1) * page_size {
    invariant every earlier in number * page_size..index { @word(earlier, 0) <= generation }

    generation = max(generation, @words[@address_of(index)])
  }

  spec before = @pages
  @first_generations[number] = generation
  @spare_pages.push(number)
  @pages[number] = no_memory
  @vacant.fill_words(first_word_of(number), first_word_of(number + 1), is_set: false)
  proof page_was_removed(before, @pages, @words, number)
}

// Moves the pages' words down over those that no page has.
fn close_gaps(edit pages: List<Page>, edit words: List<u32>) {
  proved require is_laid_out(pages, words.size)
  claim is_laid_out(pages, words.size) and words[0] == old words[0]
  claim have_only_moved(old pages, old words, pages, words)

  var end = 1
  numbers = in_memory_order(pages)
  for at, number in numbers {
    invariant is_laid_out(pages, words.size) and have_only_moved(old pages, old words, pages, words)
    invariant every i in 0..at { pages[numbers[i]].block + pages[numbers[i]].width <= end }
    invariant every i in at..numbers.size {
      pages[numbers[i]] == (old pages)[numbers[i]] and end <= pages[numbers[i]].block
    }

    move_page(edit pages, edit words, number, u32(end))
    end += pages[number].width
  }

  spec before = words
  words.truncate(end * page_size + padding)
  proof memory_was_trimmed(pages, before, words)
}

// The numbers of the pages that have memory.
fn in_memory_order(pages: [Page]) -> List<Int> {
  claim every number in result { 0 <= number < pages.size and pages[number].width > 0 }
  claim every number, page in pages {
    if page.width > 0 { result.has(number) }
  }

  claim every j in 0..result.size {
    every i in 0..j {
      result[i] != result[j] and pages[result[i]].block <= pages[result[j]].block
    }
  }

  var numbers = List<Int>()
  for number, page in pages {
    invariant every j in 0..numbers.size {
      numbers[j] < number and every i in 0..j { numbers[i] != numbers[j] }
    }

    if page.width > 0 { numbers.push(number) }
  }

  numbers.sort_by_int(number => pages[number].block)
  numbers
}

fn move_page(edit pages: List<Page>, edit words: List<u32>, number: Size, block: u32) {
  proved require is_laid_out(pages, words.size)
    and number < pages.size
    and 1 <= block <= pages[number].block
  proved require every other, page in pages {
    other == number
      or page.width == 0
      or page.block + page.width <= block
      or page.block >= pages[number].block + pages[number].width
  }

  claim pages == (old pages).with_item_at(number, Page { ..(old pages)[number], block })
  claim words.size == old words.size and words[0] == old words[0]
  claim is_laid_out(pages, words.size) and have_only_moved(old pages, old words, pages, words)

  edit page = pages[number]
  words.copy_items(Int(page.block) * page_size, Int(block) * page_size, Int(page.width) * page_size)
  page.block = block
}

fn Cells.find_openings(edit self) {
  proved require @has_no_openings()
  claim identical(self, Cells { ..old self, openings: @openings })

  for word in reverse 0..@vacant.words.size {
    invariant are_open(@pages, @vacant, @openings)
    invariant every width in 0..@openings.size {
      every opening in @openings[width] { opening >= word }
    }

    if @vacant.words[word] != 0 {
      prove @vacant.contains(word * 64 + @vacant.words[word].trailing_zeros())
      @openings[@pages[word / bit_words_per_page].width].push(u32(word))
    }
  }
}
