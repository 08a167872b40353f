import random
import ./fixtures { plain_lines, random_graph, random_starts }

test "each tenant in a pass is charged for just what its own lines reach" (seed: u32) {
  var rng = random.new(seed)
  graph = random_graph(edit rng)
  parts_before = List.filled_by(graph.node_count() + 1, region => Amount.whole(region * region))
  var sheets = List.filled_by(1 + rng.below(lane_count), _ => {
    overlap = u32(rng.below(5))
    amounts = List.filled_by(overlap + 1, _ => Amount.whole(rng.below(100)))
    Sheet { amounts, exits: random_starts(edit rng, graph, overlap) }
  })

  var expected = copy sheets
  for edit sheet in expected {
    for region, reaching in plain_lines(graph, sheet.exits, u32(sheet.amounts.size - 1)) {
      for line in reaching { sheet.amounts[line].add(Amount.whole(2 * region + 1)) }
    }
  }

  charge(graph, parts_before, edit sheets)
  for at, sheet in sheets { expect sheet.amounts == expected[at].amounts }
}
