import random
import ./fixtures { graph_of }

// Some regions have many edges, so that there are leads as well as spans.
fn random_graph(edit rng: random.Rng) -> Graph {
  count = 1 + rng.below(200)
  stride = 1 + rng.below(count)
  graph_of(List.filled_by(count, region => {
    edge_count = rng.below(if rng.below(8) == 0 { 16 } else { 3 })
    List.filled_by(edge_count, _ => u32(region + 1 + rng.below(stride))).filter(to => to < count)
  }))
}

test "each region is charged once, to the only line that reaches it or to the overlap" (seed: u32) {
  var rng = random.new(seed)
  graph = random_graph(edit rng)
  count = graph.node_count()
  reach = Reach.of(graph)
  overlap: u32 = 3
  var walker = Walker.new(count)
  for _ in 0..5 {
    starts = List.filled_by(rng.below(6), _ => Arrival {
      line: u32(rng.below(4)),
      node: u32(rng.below(count)),
    })

    var charged = List.filled(count, List<u32>())
    reach.divide(edit walker, starts, overlap, (line, span) => {
      for region in span.first..span.end { charged[region].push(line) }
    })

    var lines = List.filled(count, List<u32>())
    for start in starts { lines[start.node].push_unique(start.line) }
    for region in 0..count {
      for line in copy lines[region] {
        for target in graph.targets_of(region) { lines[target].push_unique(line) }
      }

      expect charged[region] == if lines[region].size > 1 { [overlap] } else { lines[region] }
    }
  }
}

test "a tree whose pieces all refer to one outside region is two spans" {
  reach = Reach.of(graph_of([[1, 4], [2, 3, 6], [6], [6], [6], [], []]))
  row = reach.row_of(0)
  expect reach.firsts.row(row) == [0, 6] and reach.ends.row(row) == [5, 7]
  expect reach.leads.row(row).is_empty()
}
