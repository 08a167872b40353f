import ./fixtures { graph_of, plain_keepers, random_entrances, random_graph }

// For each region, a bit for each keeper that a visit to it or its bundle named.
fn Wave.keepers_found(edit self, batch: [Entrance]) -> List<u64> {
  count = @graph.node_count()
  var at_place = List.filled(count + @bundles.heads.size, u64(0))
  @spread(batch, (place, keepers) => {
    expect at_place[place] == 0 and keepers != 0
    at_place[place] = keepers
  })

  List.filled_by(count, region => {
    bundle = @bundles.of(region) else return at_place[region]
    expect at_place[region] & at_place[count + bundle] == 0
    at_place[region] | at_place[count + bundle]
  })
}

// The counts are made up, so that the tenants often don't fit the bundles.
test "a wave finds each keeper of each region once, however they're bundled" (seed: u32) {
  var rng = random.new(seed)
  graph = random_graph(edit rng)
  spread = 1 + rng.below(4)
  bundles = Bundles.new(graph, List.filled_by(graph.node_count(), _ => u32(4 - rng.below(spread))))
  var wave = Wave.new(graph, bundles)
  for _ in 0..3 {
    batch = random_entrances(edit rng, graph, 1 + rng.below(batch_size))
    expect wave.keepers_found(batch)
      == plain_keepers(graph, batch).map(tenants => tenants.sum(tenant => u64(1) << tenant))
  }
}

test "a wave crosses a long stretch that its tenants don't keep" {
  graph = graph_of(List.filled_by(10_000, at => if at == 0 { [u32(63), 4096, 9999] } else { [] }))
  bundles = Bundles.empty()
  var wave = Wave.new(graph, bundles), visited = List<Int>()
  wave.spread([Entrance { tenant: 0, node: 0 }], (place, _) => visited.push(place))
  expect visited == [0, 63, 4096, 9999]
}
