import ./fixtures { nth, store_of, traced }

test "a cycle is one component, which comes after those that it refers to" {
  store = store_of([[2], [3, 4], [1], []])
  var marker = traced(store, [[1], [3]])
  found = find(store, edit marker)
  expect [u32(1), 2, 3, 4].map(object => found.of(nth(object))) == [1, 1, 1, 0]
  expect found.graph.bytes == [1, 3] and found.graph.targets_of(1) == [0]
}

test "private objects aren't searched, however often they refer to a shared one" {
  store = store_of([[], [1, 1, 3], [1]])
  var marker = traced(store, [[1], [2, 1]])
  found = find(store, edit marker)
  expect marker.meetings.size == 1 and found.graph.node_count() == 1
  expect found.states[nth(2)] == unseen and found.states[nth(3)] == unseen
}
