// Copies all that can be reached from summaries and from where tenants met into a graph. That's the
// shared part of the heap, and the rest of the billing looks only at this copy.
//
// A summary is one node, unless something leads to its inside without passing its head. Then its
// objects may not all have the same holders, so it's dropped, and they become nodes like any other.
import ./bits { Bits }
import ./frontier { Visit }
import ./graph { Entrance, Graph }
import ./marking { Marks, is_reached, no_holder }
import ./objects { Store, by_gift }
import ./summaries { Summaries, is_head, number_in }
import ./tenant_trace { Findings }

// Exploring from a few meetings at a time lets the processor wait for their objects together, and
// still keeps a library's nodes close to each other.
const meetings_at_once = 32

const no_node: u32 = 0xffff_ffff

// What the nodes stand for. The first are objects, and the rest are summaries.
pub data Nodes { objects: List<u32>, summaries: List<u32> }

pub data Shared {
  graph: Graph,
  entrances: List<Entrance>,
  nodes: Nodes,
  // The entrances to the summaries that only tenants refer to, and that have no exits. Those are
  // left out of the graph, so each of these has a summary's number as its node.
  lone_entrances: List<Entrance>,
}

// How far the search has got with a summary. A broken one has been dropped, and had this head.
type Status = unreached | lone | in_graph | broken(u32)

// An edge to a summary's head. Its node isn't known until the end, as the summary may be dropped.
type OpenEdge { position: u32, head: u32 }

type Search {
  graph: Graph = Graph {},
  entrances: List<Entrance> = [],
  // Each node's object, and the tenant that had claimed it, if any.
  nodes: List<Visit> = [],
  // The objects that have nodes. Each is now labeled with its node.
  has_node: Bits,
  statuses: List<Status>,
  // The heads and exits of the reached summaries that have yet to be followed.
  unfollowed: List<u32> = [],
  open_edges: List<OpenEdge> = [],
}

// Takes the shared objects' bytes away from the tenants that had claimed them. Afterward, every
// summary that's left has a holder, and the marked objects are those that tenants hold.
pub fn find(
  store: Store,
  edit marks: Marks,
  edit summaries: Summaries,
  edit findings: Findings,
) -> Shared {
  proved require marks.fit(summaries, store)
  claim marks.fit(summaries, store)
    and every object in result.nodes.objects { marks.marked.contains(object) }

  var search = Search {
    has_node: Bits.new(store.index_count()),
    statuses: List.filled(summaries.all.size, Status.unreached),
  }

  for entrance in findings.heads { search.statuses[entrance.node] = :lone }
  for number, summary in summaries.all {
    if search.statuses[number] is :lone and not summary.exits.is_empty() {
      search.reach(summaries, u32(number))
    }
  }

  search.explore(store, edit marks, edit summaries, edit findings.claimed_bytes)
  for meetings in findings.meetings.chunks(meetings_at_once) {
    invariant search.is_sound(store, marks, summaries)

    for meeting in meetings { marks.labels.prefetch(meeting.object) }
    for meeting in meetings {
      invariant search.is_sound(store, marks, summaries)

      node = search.enter(store, edit marks, edit summaries, meeting)
        else panic("it's no summary's head")
      search.entrances.push(Entrance { tenant: meeting.holder, node })
    }

    search.explore(store, edit marks, edit summaries, edit findings.claimed_bytes)
  }

  findings.meetings = []
  search.finish(store, edit marks, edit summaries, findings.heads.take())
}

// The objects that have nodes are marked, and aren't in summaries.
spec fn Search.is_sound(self, store: Store, marks: Marks, summaries: Summaries) -> Bool {
  marks.fit(summaries, store)
    and (every object: u32 {
      if @has_node.contains(object) { is_reached(object, marks.marked, summaries) }
    })
    and every node in @nodes { @has_node.contains(node.object) }
}

inline fn Search.reach(edit self, summaries: Summaries, number: u32) {
  if replace(edit @statuses[number], :in_graph) is :in_graph { return }
  @unfollowed.extend(summaries.all[number].exits)
}

// Returns an object's node, which it adds if it's new, or none if it's the head of a summary.
inline fn Search.enter(
  edit self,
  store: Store,
  edit marks: Marks,
  edit summaries: Summaries,
  visit: Visit,
) -> u32? {
  proved require @is_sound(store, marks, summaries)
  claim @is_sound(store, marks, summaries)

  object = visit.object
  label = marks.labels[object]
  if @has_node.has(object) { return label }
  if summaries.covered.has(object) {
    if is_head(label) {
      @reach(summaries, number_in(label))
      return none
    }

    @break_up(edit marks, edit summaries, number_in(label))
  }

  node = u32(@nodes.size)
  claimant = if marks.marked.has(object) { label } else { no_holder }
  @nodes.push(Visit { object, holder: claimant })
  store.prefetch(object)
  @has_node.add(object)
  marks.marked.add(object)
  marks.labels[object] = node

  // The visit's own holder is already known to get here.
  if claimant != visit.holder and claimant != no_holder {
    @entrances.push(Entrance { tenant: claimant, node })
  }

  node
}

fn Search.break_up(edit self, edit marks: Marks, edit summaries: Summaries, number: u32) {
  objects = summaries.remove(number)
  marks.marked.remove_each(objects)
  if @statuses[number] is :unreached { return }
  @statuses[number] = :broken(objects[0])
  @unfollowed.push(objects[0])
}

// Fills in the new nodes, and adds those that they lead to.
inline fn Search.explore(
  edit self,
  store: Store,
  edit marks: Marks,
  edit summaries: Summaries,
  edit claimed_bytes: [Int],
) {
  proved require @is_sound(store, marks, summaries)
  claim @is_sound(store, marks, summaries)

  loop {
    invariant @is_sound(store, marks, summaries)

    while @nodes.get(@graph.node_count()) is some(node) {
      invariant @is_sound(store, marks, summaries)

      for target in store.targets_of(node.object) {
        invariant @is_sound(store, marks, summaries)

        if target <= by_gift { continue }
        found =
          @enter(store, edit marks, edit summaries, Visit { object: target, holder: node.holder })
        if found is none {
          @open_edges.push(OpenEdge { position: u32(@graph.edges.items.size), head: target })
        }

        @graph.edges.push(found else no_node)
      }

      bytes = store.size_of(node.object)
      @graph.end_node(bytes)
      if node.holder != no_holder { claimed_bytes[node.holder] -= bytes }
    }

    object = @unfollowed.pop() else break
    _ = @enter(store, edit marks, edit summaries, Visit { object, holder: no_holder })
  }
}

// Adds the summaries' nodes, and drops those that weren't reached.
fn Search.finish(
  take self,
  store: Store,
  edit marks: Marks,
  edit summaries: Summaries,
  take heads: List<Entrance>,
) -> Shared {
  proved require @is_sound(store, marks, summaries)
  claim marks.fit(summaries, store)
    and every object in result.nodes.objects { marks.marked.contains(object) }

  var whole = List<u32>(), nodes = List.filled(@statuses.size, no_node)
  for number, status in @statuses {
    invariant @is_sound(store, marks, summaries)

    match status {
      :unreached => if not summaries.all[number].objects.is_empty() {
        marks.marked.remove_each(summaries.remove(u32(number)))
      }
      :lone => {}
      :in_graph => {
        nodes[number] = u32(@nodes.size + whole.size)
        whole.push(u32(number))
      }
      :broken(head) => nodes[number] = marks.labels[head]
    }
  }

  for edge in @open_edges {
    @graph.edges.items[edge.position] = node_of(edge.head, marks, summaries, nodes)
  }

  for number in whole {
    for exit in summaries.all[number].exits {
      @graph.edges.push(node_of(exit, marks, summaries, nodes))
    }

    @graph.end_node(summaries.all[number].bytes)
  }

  heads.retain(head => {
    node = nodes[head.node]
    if node != no_node { @entrances.push(Entrance { ..head, node }) }
    node == no_node
  })

  Shared {
    graph: @graph,
    entrances: @entrances,
    nodes: Nodes { objects: @nodes.map(node => node.object), summaries: whole },
    lone_entrances: heads,
  }
}

inline fn node_of(object: u32, marks: Marks, summaries: Summaries, summary_nodes: [u32]) -> u32 {
  label = marks.labels[object]
  if summaries.covered.has(object) { summary_nodes[number_in(label)] } else { label }
}
