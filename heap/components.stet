// Finds the shared objects, and collapses each cycle of them into one node, since the objects in a
// cycle all have the same holders. This is the path-based search for strongly connected components
// (Gabow's). It has stacks of its own, so a long chain can't overflow the real one.
import ./graph { Entrance, Graph }
import ./marking { Marker, Meeting }
import ./objects { Store, by_gift }

// An object's state is `unseen`, then a place in the stack of open objects (counting from 1), and
// finally `closed` plus the number of its component.
const unseen: u32 = 0
const closed: u32 = 1 << 31

// How far down the stack of unfollowed references to start loading.
const lookahead = 8

pub type Components {
  // Every edge leads to a component with a lower number.
  pub readonly graph: Graph,
  states: List<u32>,
}

// The component that a shared object is in.
pub fn Components.of(self, object: u32) -> u32 { @states[object] - closed }

pub fn Components.entrances(self, meetings: [Meeting]) -> List<Entrance> {
  var entrances = List<Entrance>()
  for meeting in meetings {
    node = @of(meeting.object)
    entrances.push(Entrance { tenant: meeting.earlier, node })
    entrances.push(Entrance { tenant: meeting.later, node })
  }

  entrances
}

// A run of open objects that are known to be in one component. Its fields say where its part of
// each of the search's stacks begins.
type Run { first_open: u32, first_unfollowed: u32, first_edge: u32 }

type Search {
  graph: Graph,
  states: List<u32>,
  // The objects that have been seen and aren't in a component yet.
  open: List<u32> = [],
  // The open objects' references that haven't been followed.
  unfollowed: List<u32> = [],
  // The components that the open objects refer to.
  edges: List<u32> = [],
  // Each run refers to the next.
  path: List<Run> = [],
}

// Marks as shared all that can be reached from where two tenants' traces met.
pub fn find(store: Store, edit marker: Marker) -> Components {
  var search = Search { graph: Graph {}, states: List.filled(store.index_count(), unseen) }
  for at in 0..marker.meetings.size {
    start = marker.meetings[at].object
    if search.states[start] == unseen { search.explore(store, edit marker, start) }
  }

  Components { graph: search.graph, states: search.states }
}

fn Search.explore(edit self, store: Store, edit marker: Marker, start: u32) {
  @enter(store, start)
  while @path.last() is some(run) {
    if @unfollowed.size == run.first_unfollowed {
      @close(store, edit marker, run)
      continue
    }

    target = @unfollowed.pop() else panic("the last run has a reference left")
    if @unfollowed.size >= lookahead { @states.prefetch(@unfollowed[@unfollowed.size - lookahead]) }
    state = @states[target]
    if state == unseen {
      @enter(store, target)
    } else if state >= closed {
      @edges.push(state - closed)
    } else {
      // This completes a cycle, so the runs after the target's become part of it.
      while @path[@path.size - 1].first_open >= state { _ = @path.pop() }
    }
  }
}

inline fn Search.enter(edit self, store: Store, object: u32) {
  @path.push(Run {
    first_open: u32(@open.size),
    first_unfollowed: u32(@unfollowed.size),
    first_edge: u32(@edges.size),
  })

  @open.push(object)
  @states[object] = u32(@open.size)
  for target in store.targets_of(object) {
    if target > by_gift {
      @unfollowed.push(target)
      @states.prefetch(target)
      store.cells.words.prefetch(store.cells.address_of(target))
    }
  }
}

// Makes a component of the last run, which has no references left to follow.
inline fn Search.close(edit self, store: Store, edit marker: Marker, run: Run) {
  component = u32(@graph.node_count())
  var bytes = 0
  for member in @open[run.first_open..] {
    @states[member] = closed + component
    marker.mark_shared(member)
    bytes += store.size_of(member)
  }

  @graph.add_node(bytes, @edges[run.first_edge..])
  @open.truncate(run.first_open)
  @edges.truncate(run.first_edge)
  _ = @path.pop()
  if not @path.is_empty() { @edges.push(component) }
}
