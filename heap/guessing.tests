import ./fixtures { nth, store_of, traced }

// No bill depends on a guess, so only the time would show if it stopped making them.
test "only what several tenants refer to gets a summary by a guess" {
  store = store_of([[2], [3], [], [5], [6], []])
  var marks = Marks {}, summaries = Summaries.new()
  _ = traced(store, edit marks, edit summaries, [[1, 4, 4], [1]])
  expect summaries.all.map(summary => summary.objects) == [[nth(1), nth(2), nth(3)]]
}
