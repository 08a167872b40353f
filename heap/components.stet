// Finds the shared objects, and collapses each cycle of them into one node, since the objects in a
// cycle all have the same holders. This is Tarjan's search for strongly connected components, with
// a stack of its own so that a long chain can't overflow the real one.
import ./graph { Graph }
import ./marking { Marker }
import ./objects { Store, null, ordinary }

// An object's state is `unseen`, then a place in the stack of open objects (counting from 1), and
// finally `closed` plus the number of its component.
const unseen: u32 = 0
const closed: u32 = 1 << 31

pub type Components {
  // Every edge leads to a component with a lower number.
  pub readonly graph: Graph,
  states: List<u32>,
}

// The component that a shared object is in.
pub fn Components.of(self, object: u32) -> u32 { @states[object] - closed }

// An object whose slots are being followed.
type Frame {
  object: u32,
  next_slot: u32,
  end_slot: u32,
  // The earliest place in the open stack that this object is known to reach.
  earliest: u32,
  // How many edges were pending when the search got here.
  first_edge: u32,
}

type Search {
  graph: Graph,
  states: List<u32>,
  path: List<Frame> = [],
  // The objects that have been seen and aren't in a component yet.
  open: List<u32> = [],
  // The components that the open objects refer to.
  pending_edges: List<u32> = [],
}

// Marks as shared all that can be reached from where two tenants' traces met.
pub fn find(store: Store, edit marker: Marker) -> Components {
  var search = Search { graph: Graph.new(), states: List.filled(store.objects.size, unseen) }
  for at in 0..marker.meetings.size {
    start = marker.meetings[at].object
    if search.states[start] == unseen { search.explore(store, edit marker, start) }
  }

  Components { graph: search.graph, states: search.states }
}

fn Search.explore(edit self, store: Store, edit marker: Marker, start: u32) {
  var frame = @enter(store, start)
  loop {
    if frame.next_slot == frame.end_slot {
      @leave(store, edit marker, frame)
      frame = @path.pop() else return
      continue
    }

    slot = store.slots[frame.next_slot]
    if slot.target != null and slot.gift == ordinary {
      state = @states[slot.target]
      if state == unseen {
        // This slot is looked at again once its target has been explored.
        @path.push(frame)
        frame = @enter(store, slot.target)
        continue
      }

      if state >= closed {
        @pending_edges.push(state - closed)
      } else {
        frame.earliest = min(frame.earliest, state)
      }
    }

    frame.next_slot += 1
  }
}

inline fn Search.enter(edit self, store: Store, object: u32) -> Frame {
  @open.push(object)
  place = u32(@open.size)
  @states[object] = place
  Frame {
    object,
    next_slot: store.objects[object].first_slot,
    end_slot: store.objects[object].end_slot,
    earliest: place,
    first_edge: u32(@pending_edges.size),
  }
}

// If the object reaches nothing that was opened before it, then it and all that were opened after
// it make up a component.
inline fn Search.leave(edit self, store: Store, edit marker: Marker, frame: Frame) {
  place = replace(edit @states[frame.object], frame.earliest)
  if frame.earliest < place { return }

  var bytes = 0
  for member in @open[place - 1..] {
    @states[member] = closed + u32(@graph.node_count())
    marker.mark_shared(member)
    bytes += store.objects[member].bytes
  }

  @graph.add_node(bytes, @pending_edges[frame.first_edge..])
  @open.truncate(place - 1)
  @pending_edges.truncate(frame.first_edge)
}
