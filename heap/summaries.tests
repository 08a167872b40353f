import ./fixtures { nth, store_of }

test "dropping a stale summary doesn't drop the next one that has its number" {
  store = store_of([[]])
  var summaries = Summaries.new(), labels = List.filled(store.index_count(), u32(0))
  summaries.drop_stale(store)
  expect summaries.add(edit labels, [nth(1)], head_count: 1, bytes: 1) == 0
  summaries.note_write(labels, nth(1))
  summaries.drop_stale(store)
  expect not summaries.covered.has(nth(1))

  expect summaries.add(edit labels, [nth(1)], head_count: 1, bytes: 1) == 0
  summaries.drop_stale(store)
  expect summaries.covered.has(nth(1))
}
