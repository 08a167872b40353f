fn Store.add(edit self, bytes: u32, slot_count: Size) -> u32 {
  @allocate(bytes, slot_count) else panic("the store has room")
}

test "a sweep frees the unmarked objects, and totals each mark" {
  var store = Store.new()
  for bytes in [u32(1), 20, 300, 4000] { _ = store.add(bytes, 0) }
  expect store.sweep([unmarked, 2, unmarked, 1, 2], 3) == [20, 300, 4001]
  expect store.bytes == 4301
  expect store.has(1, 1) and not store.has(2, 1)
}

test "a reused index has a new generation and empty slots" {
  var store = Store.new()
  first = store.add(8, 1)
  store.set_slot(first, 0, Slot { target: first })
  _ = store.sweep([unmarked, unmarked], 1)
  expect store.add(8, 1) == first
  expect store.has(first, 3) and not store.has(first, 1)
  expect store.slots_of(first) == [empty_slot]
}

test "compaction keeps the survivors' slots" {
  var store = Store.new()
  _ = store.add(8, 100)
  kept = store.add(8, 2)
  store.set_slot(kept, 1, Slot { target: kept })
  _ = store.sweep([unmarked, unmarked, 1], 2)
  expect store.slots.size == 2
  expect store.slots_of(kept) == [empty_slot, Slot { target: kept }]
}

test "a steady turnover of objects needs no more memory" {
  var store = Store.new()
  for _ in 0..1000 {
    _ = store.add(8, 3)
    _ = store.sweep([unmarked, unmarked], 1)
  }

  expect store.objects.size == 2 and store.slots.is_empty()
}

test "an object with more slots than can be numbered is refused" {
  var store = Store.new()
  expect store.allocate(8, 1 << 32) is none
  expect store.objects.size == 1 and store.bytes == 0
}

// No generated test would get this far, so it starts just short of the limit.
test "an index is retired before its generation can wrap around" {
  var store = Store { ..Store.new(), objects: [vacancy(0), vacancy(last_generation - 2)] }
  store.vacant.push(1)
  expect store.add(8, 0) == 1
  _ = store.sweep([unmarked, unmarked], 1)
  expect store.add(8, 0) == 2
}
