// The real memory behind the objects. Each has a cell, which is a few words in a row.
//
// A cell is known by its index, which never changes. Indexes come in pages whose cells all have one
// width, so a small table is enough to find a cell, and reading one usually takes one cache miss.
// The first word of a cell is its generation, which goes up when the cell is taken and again when
// it's freed. So it's odd while the cell is in use.
import ./bits { Bits }

pub const page_size = 1024
const bit_words_per_page = page_size / 64

pub const max_width = 16
pub type Width = Int where 1 <= it <= max_width

// This many words can be read from any place in a cell, even the last one.
pub const padding = 8

// How many words of marks ahead a sweep starts loading the cells that it will free.
const sweep_lookahead = 16

// This keeps the total of all the objects' sizes within an Int.
const max_cells = 1 << 31

// A cell that reaches this generation is never used again, since starting over at 0 would revive
// old references to it.
const last_generation: u32 = 0xffff_fffe

// A page's words start at block × page_size.
//
// Until one of its cells is freed, they all get the same generation. Once they're all in use,
// that's kept here too, so checking a reference to long-lived data needn't wait for its cell.
// Otherwise common_generation is 0.
type Page { block: u32, width: u8, has_freed: Bool = false, common_generation: u32 = 0 }

// All the indexes of such a page lead to word 0, which is no cell's and stays 0.
const no_memory = Page { block: 0, width: 0 }

// A page that has given up its memory, and the generation that its cells have to go on from.
type SparePage { number: u32, generation: u32 }

pub type Cells {
  pub words: List<u32> = List.filled(page_size + padding, u32(0)),
  // Page 0 is never used, which leaves its indexes free to mean other things.
  pages: List<Page> = [no_memory],
  spare_pages: List<SparePage> = [],
  // Every word of a vacant cell is 0, apart from its generation.
  vacant: Bits = Bits.new(page_size),
  // For each width, the words of `vacant` to take cells from, lowest last.
  openings: List<List<u32>> = List.filled(max_width + 1, List<u32>()),
}

pub fn Cells.new() -> Cells { Cells {} }

// Every index is less than this.
pub inline fn Cells.index_count(self) -> Size { @pages.size * page_size }

pub inline fn Cells.width_of(self, index: u32) -> Int { @pages[index / page_size].width }

// Where a cell's words start. That may change at a sweep.
pub inline fn Cells.address_of(self, index: u32) -> Int {
  page = @pages[index / page_size]
  Int(page.block) * page_size + Int(index % page_size) * Int(page.width)
}

pub inline fn Cells.generation_of(self, index: u32) -> u32 {
  // A check usually comes before a use, and the rest of the cell may be in the next cache line.
  @words.prefetch(@address_of(index) + max_width / 2)
  common = @pages[index / page_size].common_generation
  if common != 0 { common } else { @words[@address_of(index)] }
}

// Returns the index of a cell that's now in use, or none if there's no room for one.
pub inline fn Cells.take_cell(edit self, width: Width) -> u32? {
  if @openings[width].is_empty() and not @add_page(width) { return none }
  edit openings = @openings[width]
  word = openings[openings.size - 1]
  vacancies = @vacant.words[word]
  others = vacancies & (vacancies - 1)
  @vacant.words[word] = others
  index = word * 64 + u32(vacancies.trailing_zeros())
  address = @address_of(index)
  @words[address] += 1

  // Vacant cells tend to come in runs.
  @words.prefetch(address + 32)
  if others == 0 { @close_opening(width, @words[address]) }
  index
}

// Moves on from a word of cells, whose last has just been taken and given this generation.
fn Cells.close_opening(edit self, width: Width, generation: u32) {
  word = @openings[width].pop() else panic("a cell was taken from it")
  edit page = @pages[word / bit_words_per_page]
  is_last_of_page = (word + 1) % bit_words_per_page == 0
  if is_last_of_page and not page.has_freed { page.common_generation = generation }
  if @openings[width].last() is some(next) {
    @words.prefetch(@address_of(next * 64 + u32(@vacant.words[next].trailing_zeros())))
  }
}

fn Cells.add_page(edit self, width: Width) -> Bool {
  spare = (@spare_pages.pop() else @new_page()) else return false
  start = @words.size - padding
  @pages[spare.number] = Page { block: u32(start / page_size), width: u8(width) }
  @words.grow_by(width * page_size, 0)
  for cell in 0..page_size { @words[start + cell * width] = spare.generation }
  for word in reverse first_word_of(spare.number)..first_word_of(spare.number + 1) {
    @vacant.words[word] = u64.max_value()
    @openings[width].push(u32(word))
  }

  true
}

fn Cells.new_page(edit self) -> SparePage? {
  if @index_count() >= max_cells { return none }
  @pages.push(no_memory)
  @vacant.grow_to(@index_count())
  SparePage { number: u32(@pages.size - 1), generation: 0 }
}

fn first_word_of(page: Size) -> Size { page * bit_words_per_page }

// Frees every cell that isn't marked, after showing its words to on_free.
pub inline fn Cells.sweep(edit self, marked: Bits, on_free: fn([u32])) {
  for word in 0..@vacant.words.size {
    if word + sweep_lookahead < @vacant.words.size {
      @prefetch_dead(marked, word + sweep_lookahead)
    }

    first = u32(word * 64)
    width = @width_of(first)
    if width == 0 { continue }
    start = @address_of(first)
    var dead = ~(marked.words[word] | @vacant.words[word])
    if dead != 0 {
      edit page = @pages[first / page_size]
      page = Page { ..page, has_freed: true, common_generation: 0 }
    }

    while dead != 0 {
      place = dead.trailing_zeros()
      dead &= dead - 1
      edit cell = @words[start + place * width..start + (place + 1) * width]
      if cell[0] == last_generation { continue }
      on_free(cell)
      cell[0] += 1
      cell[1..].fill(0)
      if cell[0] < last_generation { @vacant.add(first + u32(place)) }
    }
  }

  @reclaim_empty_pages()
  @find_openings()
}

inline fn Cells.prefetch_dead(self, marked: Bits, word: Int) {
  width = @width_of(u32(word * 64))
  start = @address_of(u32(word * 64))
  var dead = if width == 0 { u64(0) } else { ~(marked.words[word] | @vacant.words[word]) }
  while dead != 0 {
    @words.prefetch(start + dead.trailing_zeros() * width)
    dead &= dead - 1
  }
}

fn Cells.is_empty_page(self, number: Size) -> Bool {
  @vacant.words[first_word_of(number)..first_word_of(number + 1)].all(
    word => word == u64.max_value()
  )
}

// Lets cells of any width have the memory and the indexes of the empty pages. Waiting until those
// are half of the memory makes this take constant time for each word allocated.
fn Cells.reclaim_empty_pages(edit self) {
  var empty = List<Int>()
  for number in reverse 0..@pages.size {
    if @is_empty_page(number) { empty.push(number) }
  }

  if empty.sum(number => Int(@pages[number].width) * page_size) < @words.size / 2 { return }
  for number in empty {
    var generation: u32 = 0
    for cell in number * page_size..(number + 1) * page_size {
      generation = max(generation, @words[@address_of(u32(cell))])
    }

    @spare_pages.push(SparePage { number: u32(number), generation })
    @pages[number] = no_memory
    @vacant.words[first_word_of(number)..first_word_of(number + 1)].fill(0)
  }

  @close_gaps()
}

fn Cells.close_gaps(edit self) {
  var numbers = List.filled_by(@pages.size, number => number), end = page_size
  numbers.retain(number => @pages[number].width != 0)
  numbers.sort_by_int(number => @pages[number].block)
  for number in numbers {
    edit page = @pages[number]
    @words.copy_items(Int(page.block) * page_size, end, Int(page.width) * page_size)
    page.block = u32(end / page_size)
    end += Int(page.width) * page_size
  }

  @words.truncate(end)
  @words.grow_by(padding, 0)
}

fn Cells.find_openings(edit self) {
  for edit openings in @openings { openings.clear() }
  for word, vacancies in reverse @vacant.words {
    if vacancies != 0 { @openings[@width_of(u32(word * 64))].push(u32(word)) }
  }
}
