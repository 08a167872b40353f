import ./components
import ./fixtures { graph_of }

// Objects are numbered from 1, and each tenant has a list of those that it enters.
fn regions_of(links: [List<u32>], roots: [List<u32>]) -> (Regions, List<Entrance>) {
  found = components.find(graph_of(links.map(targets => targets.map(target => target - 1))))
  var approaches = List<Approach>()
  for tenant, objects in roots {
    for object in objects {
      entrant = Entrant.new(u32(tenant), :holder)
      approaches.push(Approach { entrant, node: found.of_node[object - 1] })
    }
  }

  for_tenants(found.graph, approaches, roots.size)
}

test "a library with one way in is one region" {
  (regions, entrances) = regions_of([[2, 3], [4], [4], [5], [4]], [[1], [1], [1]])
  expect regions.graph.bytes == [5] and regions.graph.targets_of(0).is_empty()
  expect Set.of(entrances.map(entrance => entrance.tenant)) == Set.of([u32(0), 1, 2])
}

test "what two regions lead to is a region of its own" {
  (regions, _) = regions_of([[3], [3], [4], []], [[1, 2], [1], [2]])
  expect regions.graph.bytes == [1, 1, 2]
  expect regions.graph.targets_of(0) == [2] and regions.graph.targets_of(1) == [2]
}

test "a tenant that enters halfway down starts a region there" {
  (regions, entrances) = regions_of([[2], [3], [4], [5], []], [[1], [1], [3]])
  expect regions.graph.bytes == [2, 3] and regions.graph.targets_of(0) == [1]
  expect entrances.filter(entrance => entrance.tenant == 2) == [Entrance { tenant: 2, node: 1 }]
}

test "a tenant that enters at the head can also enter lower down" {
  (regions, entrances) = regions_of([[2], [3], [4], [5], []], [[1, 4], [1, 3]])
  expect regions.graph.bytes == [5] and entrances.size == 2
}
