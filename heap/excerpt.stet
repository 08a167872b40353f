// Copies the shared objects that some statements need into a graph.
//
// The billing's own graph won't do, since two lines of one tenant may reach different parts of a
// summary. A summary is still one node here if it's only entered by its head.
import ./bits { Bits }
import ./census { Census }
import ./graph { Graph }
import ./labels { is_head, summary_in }
import ./objects { Store, by_gift }

// How many objects ahead to start loading one.
const lookahead = 16

type Status = unreached | whole | opened

pub type Excerpt {
  census: read Census,
  // Each node's object, or its summary's head.
  objects: List<u32> = [],
  nodes: List<u32>,
  statuses: List<Status>,
}

// Has a node for all that these objects reach.
pub fn Excerpt.new(store: Store, census: Census, take waiting: List<u32>) -> Excerpt {
  var excerpt = Excerpt {
    census,
    nodes: List.filled(store.index_count(), u32(0)),
    statuses: List.filled(census.summaries.all.size, Status.unreached),
  }

  var seen = Bits.new(store.index_count())
  while waiting.pop() is some(object) {
    if object <= by_gift or seen.has(object) { continue }
    seen.add(object)
    excerpt.enter(store, object, edit waiting)
  }

  for number, summary in census.summaries.all {
    match excerpt.statuses[number] {
      :unreached => {}
      :whole => excerpt.objects.push(summary.objects[0])
      :opened => excerpt.objects.extend(summary.objects)
    }
  }

  for node, object in excerpt.objects { excerpt.nodes[object] = u32(node) }
  excerpt
}

fn Excerpt.enter(edit self, store: Store, object: u32, edit waiting: List<u32>) {
  if not @census.summaries.covered.has(object) {
    @objects.push(object)
    waiting.extend(store.targets_of(object))
    return
  }

  label = @census.labels[object]
  edit status = @statuses[summary_in(label)]
  if status is :unreached {
    status = :whole
    waiting.extend(@census.summaries.all[summary_in(label)].exits)
  }

  if not is_head(label) { status = :opened }
}

// The number of the object's summary, if that's a single node.
inline fn Excerpt.whole_summary_of(self, object: u32) -> u32? {
  if not @census.summaries.covered.has(object) { return none }
  number = summary_in(@census.labels[object])
  if @statuses[number] is :whole { number } else { none }
}

pub inline fn Excerpt.node_of(self, object: u32) -> u32 {
  number = @whole_summary_of(object) else return @nodes[object]
  @nodes[@census.summaries.all[number].objects[0]]
}

pub fn Excerpt.keeper_count(self, node: Size) -> u32 { @census.keeper_count(@objects[node]) }

pub fn Excerpt.graph(self, store: Store) -> Graph {
  var graph = Graph {}
  for node, object in @objects {
    if @objects.get(node + lookahead) is some(later) { store.prefetch(later) }
    if @whole_summary_of(object) is some(number) {
      summary = @census.summaries.all[number]
      for exit in summary.exits { graph.edges.push(exit) }
      graph.end_node(summary.bytes)
    } else {
      for target in store.targets_of(object) {
        if target > by_gift { graph.edges.push(target) }
      }

      graph.end_node(store.size_of(object))
    }
  }

  for edit target in graph.edges.items { target = @node_of(target) }
  graph
}
