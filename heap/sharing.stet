// Copies all that can be reached from where tenants met into a graph, with a node for each object.
// That's the shared part of the heap, and the rest of the billing looks only at this copy.
import ./bits { Bits }
import ./frontier { Visit }
import ./graph { Entrance, Graph }
import ./marking { Findings, Marks }
import ./objects { Store, by_gift }

// How many nodes ahead to start loading an object.
const lookahead = 8

pub type Shared {
  pub graph: Graph = Graph {},
  pub entrances: List<Entrance> = [],
  // Each node's object, and the tenant that had claimed it.
  nodes: List<Visit> = [],
  // The objects that have nodes. Each is now labeled with its node.
  has_node: Bits,
}

// Takes the shared objects' bytes away from the tenants that had claimed them.
pub fn find(store: Store, edit marks: Marks, edit findings: Findings) -> Shared {
  var shared = Shared { has_node: Bits.new(store.index_count()) }
  for meeting in findings.meetings {
    node = shared.enter(edit marks, meeting)
    shared.entrances.push(Entrance { tenant: meeting.holder, node })

    // Finishing with each meeting in turn keeps a library's nodes close together.
    shared.explore(store, edit marks, edit findings.claimed_bytes)
  }

  shared
}

// Returns an object's node, which it adds if it's new.
inline fn Shared.enter(edit self, edit marks: Marks, visit: Visit) -> u32 {
  label = marks.labels[visit.object]
  if @has_node.has(visit.object) { return label }
  node = u32(@nodes.size)
  @has_node.add(visit.object)
  @nodes.push(Visit { object: visit.object, holder: label })
  marks.labels[visit.object] = node

  // The visit's own holder is already known to get here.
  if label != visit.holder { @entrances.push(Entrance { tenant: label, node }) }
  node
}

// Fills in the new nodes, and adds those that they lead to.
inline fn Shared.explore(edit self, store: Store, edit marks: Marks, edit claimed_bytes: [Int]) {
  while @graph.node_count() < @nodes.size {
    if @nodes.get(@graph.node_count() + lookahead) is some(later) { store.prefetch(later.object) }
    node = @nodes[@graph.node_count()]
    for object in store.targets_of(node.object) {
      if object > by_gift {
        @graph.edges.push(@enter(edit marks, Visit { object, holder: node.holder }))
      }
    }

    bytes = store.size_of(node.object)
    @graph.end_node(bytes)
    claimed_bytes[node.holder] -= bytes
  }
}
