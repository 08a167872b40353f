import random
import ./fixtures { graph_of, plain_keepers, random_entrances, random_graph }
import ./graph { Entrance }
import ./waves { deal }

test "the counts are right, however often the counting pauses" (seed: u32) {
  var rng = random.new(seed)
  graph = random_graph(edit rng)

  // Most tenants are left out, which keeps the plain version quick and the batches many.
  entrances = random_entrances(edit rng, graph, 60)
    .map(entrance => Entrance { ..entrance, tenant: entrance.tenant * 32 })
  (counts, _) = count_keepers(graph, deal(entrances, 60 * 32, 1 + rng.below(4)))
  expect counts == plain_keepers(graph, entrances).map(tenants => u32(tenants.size))
}

test "a library that two globals lead to is one bundle, though its pieces are entered" {
  graph = graph_of([[2], [2], [3, 4], [5], [5], []])
  var entrances = List<Entrance>()
  for tenant in 0..640 {
    for node in [tenant % 2, 3 + tenant % 3] {
      entrances.push(Entrance { tenant: u32(tenant), node: u32(node) })
    }
  }

  (counts, bundles) = count_keepers(graph, deal(entrances, 640, 1))
  expect counts == [320, 320, 640, 640, 640, 640]
  expect bundles.heads == [2] and [3, 4, 5].all(region => bundles.of(region) == 0)
}
