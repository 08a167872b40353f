import random
import ./fixtures { graph_of, plain_lines, random_graph, random_starts }

test "each region is charged once, to the only line that reaches it or to the overlap" (seed: u32) {
  var rng = random.new(seed)
  graph = random_graph(edit rng)

  // Graphs this small only have many leads if little is copied.
  reach = Reach.of(graph, most_copied: [0, 1, 2, 8][rng.below(4)])
  overlap: u32 = 3
  var walker = Walker.new(graph.node_count())
  for _ in 0..5 {
    starts = random_starts(edit rng, graph, overlap)
    var charged = List.filled(graph.node_count(), List<u32>()), most_steps = 1

    // A try that gives up has to leave nothing behind.
    loop {
      is_charged = reach.divide(edit walker, starts, overlap, most_steps, (line, span) => {
        for region in span.first..span.end { charged[region].push(line) }
      })

      if is_charged { break }
      most_steps *= 4
    }

    expect charged == plain_lines(graph, starts, overlap)
  }
}

test "a tree whose pieces all refer to one outside region is two spans" {
  reach = Reach.of(graph_of([[1, 4], [2, 3, 6], [6], [6], [6], [], []]))
  row = reach.row_of(0)
  expect reach.firsts.row(row) == [0, 6] and reach.ends.row(row) == [5, 7]
  expect reach.leads.row(row).is_empty()
}
