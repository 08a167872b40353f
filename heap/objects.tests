fn Store.add(edit self, bytes: u32, slot_count: Size) -> u32 {
  @allocate(bytes, slot_count) else panic("the store has room")
}

fn Store.keep_only(edit self, kept: [u32]) -> Int {
  var marked = Bits.new(@index_count())
  for index in kept { marked.add(index) }
  @sweep(marked)
}

fn any_slot_count() -> Size { each(2, most_inline_slots, most_inline_slots + 1, 100) }

test "a sweep frees the unmarked objects, and totals them" {
  var store = Store.new()
  objects = [u32(1), 20, 300, 4000].map(bytes => store.add(bytes, 0))
  expect store.keep_only([objects[0], objects[2], objects[3]]) == 20
  expect store.bytes == 4301
  expect store.has(objects[0], 1) and not store.has(objects[1], 1)
}

test "a reused index has a new generation and empty slots" {
  var store = Store.new()
  count = any_slot_count()
  first = store.add(8, count)
  store.set_slot(first, 0, Slot { target: first })
  store.set_slot(first, count - 1, Slot { target: first, gift: 5 })
  _ = store.keep_only([])
  expect store.add(8, count) == first
  expect store.has(first, 3) and not store.has(first, 1)
  expect store.targets_of(first) == List.filled(count, null) and store.gift_slots.is_empty()
}

test "compaction keeps the survivors' slots" {
  var store = Store.new()
  for count in 3..=12 { _ = store.add(8, count) }
  kept = store.add(8, any_slot_count())
  store.set_slot(kept, 1, Slot { target: kept })
  before = store.cells.words.size
  _ = store.keep_only([kept])
  expect store.cells.words.size < before / 2
  expect store.slot(kept, 0) == empty_slot and store.slot(kept, 1) == Slot { target: kept }
}

test "a slot's gift is forgotten when it's overwritten" {
  var store = Store.new()
  object = store.add(8, any_slot_count())
  for slot in [Slot { target: object, gift: 5 }, Slot { target: object, gift: 6 }, empty_slot] {
    store.set_slot(object, 1, slot)
    expect store.slot(object, 1) == slot
  }

  expect store.gift_slots.is_empty()
}

test "a steady turnover of objects needs no more memory" {
  var store = Store.new()
  count = any_slot_count()
  for _ in 0..100 {
    _ = store.add(8, count)
    _ = store.keep_only([])
  }

  expect store.index_count() == 2 * cells.page_size
  expect store.slot_total == 0 and store.overflows.all.size <= 1
}

test "an object with more slots than can be numbered is refused" {
  var store = Store.new()
  expect store.allocate(8, 1 << 32) is none
  expect store.index_count() == cells.page_size and store.bytes == 0
}

test "the limit on slots counts every live object's" {
  var store = Store.new()
  kept = store.add(8, 3)
  _ = store.add(8, 20)
  expect store.slot_total == 23
  _ = store.keep_only([kept])
  expect store.slot_total == 3

  // No test could allocate this many, so it starts just short of the limit.
  store.slot_total = max_slots - 2
  expect store.allocate(8, 3) is none and store.allocate(8, 2) is not none
}
