import random
import ./cells { page_size }
import ./graph { Entrance, Graph }
import ./lines { Arrival }
import ./marking { Marks }
import ./objects { Slot, Store }
import ./roots { Roots }
import ./summaries { Summaries }
import ./tenant_trace { Findings }

// The index of the nth object that store_of builds.
pub fn nth(number: u32) -> u32 { page_size + number - 1 }

// Builds objects 1, 2, 3 and so on, of one byte each, that refer to the listed objects.
pub fn store_of(links: [List<u32>]) -> Store {
  var store = Store.new()
  for targets in links {
    index = store.allocate(1, slot_count: 3) else panic("the store has room")
    for position, target in targets {
      store.set_slot(index, position, Slot { target: nth(target) })
    }
  }

  store
}

// Builds a graph of nodes 0, 1, 2 and so on, of one byte each.
pub fn graph_of(edges: [List<u32>]) -> Graph {
  var graph = Graph {}
  for targets in edges {
    for target in targets { graph.edges.push(target) }
    graph.end_node(1)
  }

  graph
}

// Every edge leads to a higher number, and a few nodes have many.
pub fn random_graph(edit rng: random.Rng) -> Graph {
  count = 1 + rng.below(200)
  stride = 1 + rng.below(count)
  graph_of(List.filled_by(count, region => {
    edge_count = rng.below(if rng.below(8) == 0 { 16 } else { 3 })
    List.filled_by(edge_count, _ => u32(region + 1 + rng.below(stride))).filter(to => to < count)
  }))
}

// Each of the tenants enters up to three nodes.
pub fn random_entrances(edit rng: random.Rng, graph: Graph, tenant_count: Size) -> List<Entrance> {
  var entrances = List<Entrance>()
  for tenant in 0..tenant_count {
    for _ in 0..rng.below(4) {
      node = rng.below(1 + rng.below(graph.node_count()))
      entrances.push(Entrance { tenant: u32(tenant), node: u32(node) })
    }
  }

  entrances
}

// For each node of a random_graph, the tenants that reach it.
pub fn plain_keepers(graph: Graph, entrances: [Entrance]) -> List<List<u32>> {
  var keepers = List.filled(graph.node_count(), Set<u32>())
  for entrance in entrances { keepers[entrance.node].add(entrance.tenant) }
  for node in 0..graph.node_count() {
    for target in graph.targets_of(node) { keepers[target].add_all(copy keepers[node]) }
  }

  keepers.map(tenants => tenants.keys())
}

// Where a tenant's lines enter a graph. One may be the overlap, which comes after the others.
pub fn random_starts(edit rng: random.Rng, graph: Graph, overlap: u32) -> List<Arrival> {
  List.filled_by(rng.below(6), _ => Arrival {
    line: u32(rng.below(overlap + 1)),
    node: u32(rng.below(graph.node_count())),
  })
}

// For each node of a random_graph, the only line that reaches it, or the overlap, or nothing.
pub fn plain_lines(graph: Graph, starts: [Arrival], overlap: u32) -> List<List<u32>> {
  var reaching = List.filled(graph.node_count(), List<u32>())
  for start in starts { reaching[start.node].push_unique(start.line) }
  for node in 0..graph.node_count() {
    for line in copy reaching[node] {
      for target in graph.targets_of(node) { reaching[target].push_unique(line) }
    }
  }

  reaching.map(all => if all.size > 1 { [overlap] } else { all })
}

// Traces each tenant's list of roots.
pub fn traced(
  store: Store,
  edit marks: Marks,
  edit summaries: Summaries,
  roots: [List<u32>],
) -> Findings {
  summaries.drop_stale(store)
  marks.reset(store, summaries)
  tenants = roots.map(objects => roots_of(objects))
  tenant_trace.trace(store, edit marks, edit summaries, borrow_each(tenants), :billing)
}

pub fn roots_of(objects: [u32]) -> Roots {
  var roots = Roots.new()
  for id, object in objects { _ = roots.add(id, Slot { target: nth(object) }) }
  roots
}

pub fn borrow_each(tenants: [Roots]) -> List<read Roots> {
  var borrowed = List<read Roots>()
  for roots in tenants { borrowed.push(roots) }
  borrowed
}
