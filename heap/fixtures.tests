import ./cells { page_size }
import ./graph { Graph }
import ./marking { Marks }
import ./objects { Slot, Store }
import ./roots { Roots }
import ./summaries { Summaries }
import ./tenant_trace { Findings }

// The index of the nth object that store_of builds.
pub fn nth(number: u32) -> u32 { page_size + number - 1 }

// Builds objects 1, 2, 3 and so on, of one byte each, that refer to the listed objects.
pub fn store_of(links: [List<u32>]) -> Store {
  var store = Store.new()
  for targets in links {
    index = store.allocate(1, slot_count: 3) else panic("the store has room")
    for position, target in targets {
      store.set_slot(index, position, Slot { target: nth(target) })
    }
  }

  store
}

// Builds a graph of nodes 0, 1, 2 and so on, of one byte each.
pub fn graph_of(edges: [List<u32>]) -> Graph {
  var graph = Graph {}
  for targets in edges {
    for target in targets { graph.edges.push(target) }
    graph.end_node(1)
  }

  graph
}

// Traces each tenant's list of roots.
pub fn traced(
  store: Store,
  edit marks: Marks,
  edit summaries: Summaries,
  roots: [List<u32>],
) -> Findings {
  summaries.drop_stale(store)
  marks.reset(store, summaries)
  tenants = roots.map(objects => roots_of(objects))
  tenant_trace.trace(store, edit marks, edit summaries, borrow_each(tenants))
}

pub fn roots_of(objects: [u32]) -> Roots {
  var roots = Roots.new()
  for id, object in objects { _ = roots.add(id, Slot { target: nth(object) }) }
  roots
}

pub fn borrow_each(tenants: [Roots]) -> List<read Roots> {
  var borrowed = List<read Roots>()
  for roots in tenants { borrowed.push(roots) }
  borrowed
}
