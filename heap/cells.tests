fn Cells.add(edit self, width: Width) -> u32 { @take_cell(width) else panic("there's room") }

fn Cells.keep_only(edit self, kept: [u32]) {
  var marked = Bits.new(@index_count())
  for index in kept { marked.add(index) }
  _ = @sweep(marked)
}

test "a reused cell has a new generation, and is otherwise blank" {
  var cells = Cells.new()
  first = cells.add(3)
  kept = cells.add(3)
  cells.words[cells.address_of(first) + 2] = 7
  cells.keep_only([kept])
  expect cells.add(3) == first
  expect cells.words[cells.address_of(first)..][..3] == [3, 0, 0]
}

test "a steady turnover needs no more memory, even as the widths change" {
  var cells = Cells.new()
  for round in 0..200 {
    _ = cells.add(2 + round % 15)
    cells.keep_only([])
  }

  expect cells.pages.size == 2 and cells.words.size == page_size + padding
}

test "giving up pages keeps the survivors' words, and doesn't repeat a generation" {
  var cells = Cells.new()
  freed = cells.add(16)
  kept = cells.add(2)
  cells.words[cells.address_of(kept) + 1] = 7
  cells.keep_only([kept])
  expect cells.words.size == 3 * page_size + padding
  expect cells.words[cells.address_of(kept)..][..2] == [1, 7]
  expect cells.generation_of(freed) == 0
  expect cells.add(5) == freed and cells.generation_of(freed) == 3
}

// No generated test would get this far, so it starts just short of the limit.
test "a cell is retired before its generation can wrap around" {
  var cells = Cells.new()
  worn = cells.add(2)
  cells.words[cells.address_of(worn)] = last_generation - 1
  for _ in 0..3 {
    cells.keep_only([])
    expect cells.add(2) != worn and cells.generation_of(worn) == last_generation
  }
}

test "a page knows its cells' generation only while they all have the same one" {
  var cells = Cells.new()
  count = each(page_size - 1, page_size)
  var taken = List.filled_by(count, _ => cells.add(2))
  expect cells.pages[1].common_generation == u32(Int(count == page_size))
  freed = taken.remove(each(0, count - 1))
  cells.keep_only(taken)
  expect cells.generation_of(freed) == 2 and cells.generation_of(taken[0]) == 1
  for _ in 0..page_size { _ = cells.add(2) }
  expect cells.generation_of(freed) == 3 and cells.generation_of(taken[0]) == 1
}
