import ./fixtures { graph_of }

test "a cycle is one component, which comes after those that it refers to" {
  found = find(graph_of([[1], [2, 3], [0], []]))
  expect found.of_node == [1, 1, 1, 0]
  expect found.graph.bytes == [1, 3] and found.graph.targets_of(1) == [0]
}
