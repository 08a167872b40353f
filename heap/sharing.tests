import ./fixtures { nth, store_of, traced }

test "private objects aren't searched, however often they refer to a shared one" {
  store = store_of([[], [1, 1, 3], [1]])
  var marks = Marks {}, summaries = Summaries.new()
  var findings = traced(store, edit marks, edit summaries, [[1], [2, 1]])
  expect findings.meetings.size == 1
  search = Search.new(store, edit marks, edit summaries, edit findings)
  var given_bytes = [0, 0]
  search.refund(edit findings.claimed_bytes, edit given_bytes)
  shared = search.finish(store, edit marks, edit summaries)
  expect shared.nodes.objects == [nth(1)]
  expect findings.claimed_bytes == [0, 2] and given_bytes == [0, 0]
}
