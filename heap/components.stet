// Collapses each cycle of a graph into one node, since the objects in a cycle all have the same
// keepers. This is the path-based search for strongly connected components (Gabow's). It has stacks
// of its own, so a long chain can't overflow the real one.
import ./graph { Graph }

// A node's state is `unseen`, then a place in the stack of open nodes (counting from 1), and
// finally `closed` plus the number of its component.
const unseen: u32 = 0
const closed: u32 = 1 << 31

pub data Components {
  // Every edge leads to a component with a lower number.
  graph: Graph,
  // The component that each node is in.
  of_node: List<u32>,
}

// A run of open nodes that are known to be in one component. Its fields say where its part of each
// of the search's stacks begins.
type Run { first_open: u32, first_unfollowed: u32, first_edge: u32 }

type Search {
  found: Graph = Graph {},
  states: List<u32>,
  // The nodes that have been seen and aren't in a component yet.
  open: List<u32> = [],
  // The open nodes' edges that haven't been followed.
  unfollowed: List<u32> = [],
  // The components that the open nodes refer to.
  edges: List<u32> = [],
  // Each run refers to the next.
  path: List<Run> = [],
}

pub fn find(take graph: Graph) -> Components {
  var search = Search { states: List.filled(graph.node_count(), unseen) }
  for start in 0..graph.node_count() {
    if search.states[start] == unseen { search.explore(graph, u32(start)) }
  }

  for edit state in search.states { state -= closed }
  Components { graph: search.found, of_node: search.states }
}

inline fn Search.explore(edit self, graph: Graph, start: u32) {
  @enter(graph, start)
  while @path.last() is some(run) {
    if @unfollowed.size == run.first_unfollowed {
      @close(graph, run)
      continue
    }

    target = @unfollowed.pop() else panic("the last run has an edge left")
    state = @states[target]
    if state == unseen {
      @enter(graph, target)
    } else if state >= closed {
      @edges.push(state - closed)
    } else {
      // This completes a cycle, so the runs after the target's become part of it.
      while @path[@path.size - 1].first_open >= state { _ = @path.pop() }
    }
  }
}

inline fn Search.enter(edit self, graph: Graph, node: u32) {
  @path.push(Run {
    first_open: u32(@open.size),
    first_unfollowed: u32(@unfollowed.size),
    first_edge: u32(@edges.size),
  })

  @open.push(node)
  @states[node] = u32(@open.size)
  for target in graph.targets_of(node) {
    @unfollowed.push(target)
    @states.prefetch(target)
    graph.prefetch(target)
  }
}

// Makes a component of the last run, which has no edges left to follow.
inline fn Search.close(edit self, graph: Graph, run: Run) {
  component = u32(@found.node_count())
  var bytes = 0
  for member in @open[run.first_open..] {
    @states[member] = closed + component
    bytes += graph.bytes[member]
  }

  for edge in @edges[run.first_edge..] { @found.edges.push(edge) }
  @found.end_node(bytes)
  @open.truncate(run.first_open)
  @edges.truncate(run.first_edge)
  _ = @path.pop()
  if not @path.is_empty() { @edges.push(component) }
}
