import ./components
import ./fixtures { store_of, traced }

fn regions_of(links: [List<u32>], roots: [List<u32>]) -> Regions {
  store = store_of(links)
  var marker = traced(store, roots)
  found = components.find(store, edit marker)
  merge(found.graph, found.entrances(marker.meetings), roots.size)
}

test "a library with one way in is one region" {
  regions = regions_of([[2, 3], [4], [4], [5], [4]], [[1], [1], [1]])
  expect regions.graph.bytes == [5] and regions.graph.targets_of(0).is_empty()
  expect Set.of(regions.entrances.map(entrance => entrance.tenant)) == Set.of([u32(0), 1, 2])
}

test "what two regions lead to is a region of its own" {
  regions = regions_of([[3], [3], [4], []], [[1, 2], [1], [2]])
  expect regions.graph.bytes == [1, 1, 2]
  expect regions.graph.targets_of(0) == [2] and regions.graph.targets_of(1) == [2]
}

test "a tenant that enters halfway down starts a region there" {
  regions = regions_of([[2], [3], [4], [5], []], [[1], [1], [3]])
  expect regions.graph.bytes == [2, 3] and regions.graph.targets_of(0) == [1]
  expect regions.entrances.filter(entrance => entrance.tenant == 2)
    == [Entrance { tenant: 2, node: 1 }]
}

test "a tenant that enters at the head can also enter lower down" {
  regions = regions_of([[2], [3], [4], [5], []], [[1, 4], [1, 3]])
  expect regions.graph.bytes == [5] and regions.entrances.size == 2
}
