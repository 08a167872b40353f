// Copies all that can be reached from summaries and from where tenants met into a graph. That's the
// shared part of the heap, and the rest of the billing looks only at this copy.
//
// A summary is one node, unless something leads to its inside without passing its head. Then its
// objects may not all have the same keepers, so it's dropped, and they become nodes like any other.
//
// The search starts with what the tenants hold. The gifts' trace then adds to it in rounds, since
// what it finds may refer by way of more gifts.
part proofs/sharing

import ./bits { Bits }
import ./entrants { Approach, Entrant, Role, nobody }
import ./frontier { Visit }
import ./graph { Entrance, Graph }
import ./labels { is_head, named_by, node_in, node_label, summary_in, tag }
import ./marking { Marks, is_reached }
import ./objects { Store, by_gift }
import ./sieve { Heads }
import ./summaries { Summaries }
import ./tenant_trace { Findings }

// Exploring from a few meetings at a time lets the processor wait for their objects together, and
// still keeps a library's nodes close to each other.
const meetings_at_once = 32

const no_node: u32 = 0xffff_ffff

// What the nodes stand for. The first are objects, and the rest are summaries.
pub data Nodes { objects: List<u32>, summaries: List<u32> }

pub data Shared {
  graph: Graph,
  approaches: List<Approach>,
  nodes: Nodes,
  // The entrances to the summaries that only holders refer to, and that have no exits. Those are
  // left out of the graph, so each of these has a summary's number as its node.
  lone_entrances: List<Entrance>,
}

// How far the search has got with a summary. A broken one has been dropped, and had this head.
type Status = unreached | lone | in_graph | broken(u32)

// An edge to a summary's head. Its node isn't known until the end, as the summary may be dropped.
type OpenEdge { position: u32, head: u32 }

// A node's object, and the holder or giver that had claimed it, if any.
type Node { object: u32, claimant: Entrant }

pub type Search {
  // The objects that tenants hold. Until `new` returns, it's only right for the claimed ones.
  pub readonly held: Bits,
  pub readonly heads: Heads,
  graph: Graph = Graph {},
  approaches: List<Approach> = [],
  nodes: List<Node> = [],
  // The objects that have nodes, and are labeled with them.
  has_node: Bits,
  statuses: List<Status>,
  // The exits of the reached summaries, and the objects of the broken ones, that have yet to be
  // followed.
  unfollowed: List<u32> = [],
  open_edges: List<OpenEdge> = [],
  // The summaries that have been reached for the first time in this round.
  newly_reached: List<u32> = [],
}

// Finds all that the tenants hold, given what their trace left.
pub fn Search.new(
  store: Store,
  edit marks: Marks,
  edit summaries: Summaries,
  edit findings: Findings,
) -> Search {
  proved require marks.fit(summaries, store)
  proved require every from: u32 {
    every to: u32 {
      if store.refers(from, to) and is_reached(from, marks.marked, summaries) {
        is_reached(to, marks.marked, summaries) or findings.lead_to(to, summaries)
      }
    }
  }

  claim result.is_at_rest(store, marks, summaries)
    and result.is_closed_but_for([], store, marks, summaries)
  claim result.keeps_just_held(marks, summaries)
  claim summaries.cover_no_more_than(old summaries)
  claim every object: u32 {
    if is_reached(object, (old marks).marked, old summaries)
        or (old findings).lead_to(object, old summaries) {
      result.keeps(object, marks, summaries)
    }
  }

  var search = Search.start(store, marks, summaries, findings.heads.take())
  search.meet_all(store, edit marks, edit summaries, findings.meetings.take(), :holder)
  search.held = search.kept(store, marks, summaries)
  search
}

// Goes on from where givers have reached objects that they didn't claim. It adds the objects that
// this keeps for the first time to `found`.
pub fn Search.add_givers(
  edit self,
  store: Store,
  edit marks: Marks,
  edit summaries: Summaries,
  visits: [Visit],
  edit found: List<u32>,
) {
  proved require @is_at_rest(store, marks, summaries)
    and @is_closed_but_for(visits, store, marks, summaries)
  claim @is_at_rest(store, marks, summaries) and @is_closed_but_for([], store, marks, summaries)
  claim summaries.cover_no_more_than(old summaries)
  claim every visit in visits { @keeps(visit.object, marks, summaries) }
  claim every object: u32 {
    if (old self).keeps(object, old marks, old summaries) {
      @keeps(object, marks, summaries)
    } else {
      found.has(object) or not @keeps(object, marks, summaries)
    }
  }

  first_node = @nodes.size
  @newly_reached.clear()
  @enter_heads(store, marks, summaries, visits)
  meetings = @meetings_among(marks, summaries, visits)
  @meet_all(store, edit marks, edit summaries, meetings, :giver)
  @list_new(first_node, summaries, edit found)
}

// Lists the objects of the nodes from this one on, and of the newly reached summaries.
inline fn Search.list_new(self, first_node: Size, summaries: Summaries, edit objects: List<u32>) {
  claim every at in first_node..@nodes.size { objects.has(@nodes[at].object) }
  claim every number in @newly_reached {
    every object: u32 {
      if summaries.has(number, object) { objects.has(object) }
    }
  }

  for at in first_node..@nodes.size { objects.push(@nodes[at].object) }
  for number in @newly_reached { objects.extend(summaries.all[number].objects) }
}

// Takes the nodes' bytes away from the holders and givers that had claimed them.
pub fn Search.refund(self, edit held_bytes: [Int], edit given_bytes: [Int]) {
  for at, node in @nodes {
    if node.claimant == nobody { continue }
    edit bytes = if node.claimant.is_giver() { given_bytes } else { held_bytes }
    bytes[node.claimant.number()] -= @graph.bytes[at]
  }
}

// Afterward, every summary that's left has a keeper, and the marked objects are the live ones.
pub fn Search.finish(
  take self,
  store: Store,
  edit marks: Marks,
  edit summaries: Summaries,
) -> Shared {
  proved require @is_at_rest(store, marks, summaries)
    and @is_closed_but_for([], store, marks, summaries)
  claim marks.fit(summaries, store) and store.is_closed(marks.marked)
  claim summaries.cover_no_more_than(old summaries)
  claim every object in result.nodes.objects { marks.marked.contains(object) }
  claim every object: u32 {
    marks.marked.contains(object) == (old self).keeps(object, old marks, old summaries)
  }

  @drop_unreached(store, edit marks, edit summaries)
  @add_summaries(marks, summaries)
}

// Starts from the summaries whose heads the tenants enter.
fn Search.start(
  store: Store,
  marks: Marks,
  summaries: Summaries,
  take heads: List<Entrance>,
) -> Search {
  proved require marks.fit(summaries, store)
  claim result.is_sound(store, marks, summaries) and result.nodes.is_empty()
  claim every head in old heads { result.has_reached(head.node) }

  var search = Search {
    held: marks.marked,
    heads: Heads.new(heads),
    has_node: Bits.new(store.index_count()),
    statuses: List.filled(summaries.all.size, Status.unreached),
  }

  for head in search.heads.by_holders { search.statuses[head.node] = :lone }

  for number, summary in summaries.all {
    invariant every earlier in 0..number {
      if search.has_reached(earlier) {
        every exit in summaries.all[earlier].exits { search.unfollowed.has(exit) }
      }
    }

    if search.statuses[number] is not :unreached and not summary.exits.is_empty() {
      search.statuses[number] = :in_graph
      search.unfollowed.extend(summary.exits)
    }
  }

  search
}

// The marked objects, apart from those of the summaries that haven't been reached.
fn Search.kept(self, store: Store, marks: Marks, summaries: Summaries) -> Bits {
  proved require @is_at_rest(store, marks, summaries)
  claim every object: u32 { result.contains(object) == @keeps(object, marks, summaries) }

  var kept = copy marks.marked
  for number, status in @statuses {
    invariant every object: u32 {
      kept.contains(object)
        == (@keeps(object, marks, summaries)
          or (summaries.covered.contains(object) and named_by(marks.labels[object]) >= number))
    }

    if status is not (:lone | :in_graph) { kept.remove_each(summaries.all[number].objects) }
  }

  kept
}

// Adds each giver's first visit to a summary's head, unless it already holds that.
inline fn Search.enter_heads(
  edit self,
  store: Store,
  marks: Marks,
  summaries: Summaries,
  visits: [Visit],
) {
  spec start = Snapshot { search: old self, marks, summaries }
  proved require @is_sound(store, marks, summaries)
  claim @is_sound(store, marks, summaries) and @follows(start, marks, summaries)

  for visit in visits {
    label = marks.labels[visit.object]
    if summaries.covered.has(visit.object)
        and is_head(label)
        and not @heads.account_for(visit, summaries, marks.labels) {
      @heads.add_giver(Entrance { tenant: visit.tracer, node: summary_in(label) })
      @reach(summaries, summary_in(label))
    }
  }
}

// Returns the givers' visits, apart from those to summaries whose heads they enter.
inline fn Search.meetings_among(
  edit self,
  marks: Marks,
  summaries: Summaries,
  visits: [Visit],
) -> List<Visit> {
  claim identical(self, Search { ..old self, heads: @heads })
  claim every visit in visits {
    @keeps(visit.object, marks, summaries)
      or any meeting in result { meeting.object == visit.object }
  }

  var meetings = List<Visit>()
  for visit in visits {
    if @heads.account_for(visit, summaries, marks.labels)
        and @statuses[summary_in(marks.labels[visit.object])] is :lone | :in_graph {
      continue
    }

    meetings.push(visit)
  }

  meetings
}

// Adds all that the meetings and the reached summaries lead to. The meetings' tracers are tenants
// that come in this role.
fn Search.meet_all(
  edit self,
  store: Store,
  edit marks: Marks,
  edit summaries: Summaries,
  meetings: [Visit],
  role: Role,
) {
  spec start = Snapshot { search: old self, marks: old marks, summaries: old summaries }
  proved require @is_sound(store, marks, summaries)
  claim @is_at_rest(store, marks, summaries) and @follows(start, marks, summaries)
  claim every meeting in meetings { @keeps(meeting.object, marks, summaries) }

  @explore(store, edit marks, edit summaries)
  var first: Size = 0
  while first < meetings.size {
    // Nothing that was kept is lost, and the meetings so far are kept too.
    invariant @follows(start, marks, summaries) and first <= meetings.size
    invariant every meeting in meetings[..first] { @keeps(meeting.object, marks, summaries) }

    end = min(first + meetings_at_once, meetings.size)
    @meet(store, edit marks, edit summaries, meetings[first..end], role)
    @explore(store, edit marks, edit summaries)
    first = end
  }
}

inline fn Search.meet(
  edit self,
  store: Store,
  edit marks: Marks,
  edit summaries: Summaries,
  meetings: [Visit],
  role: Role,
) {
  spec start = Snapshot { search: old self, marks: old marks, summaries: old summaries }
  proved require @is_sound(store, marks, summaries)
  claim @is_sound(store, marks, summaries) and @follows(start, marks, summaries)
  claim every meeting in meetings { @keeps(meeting.object, marks, summaries) }

  for meeting in meetings { marks.labels.prefetch(meeting.object) }
  for at, meeting in meetings {
    invariant @is_sound(store, marks, summaries) and @follows(start, marks, summaries)
    invariant every earlier in meetings[..at] { @keeps(earlier.object, marks, summaries) }

    entrant = Entrant.new(meeting.tracer, role)
    node = @enter(store, edit marks, edit summaries, meeting.object, entrant)
      else panic("it's no summary's head")
    @approaches.push(Approach { entrant, node })
  }
}

// Returns an object's node, which it adds if it's new, or none if it's the head of a summary.
inline fn Search.enter(
  edit self,
  store: Store,
  edit marks: Marks,
  edit summaries: Summaries,
  object: u32,
  entrant: Entrant,
) -> u32? {
  spec start = Snapshot { search: old self, marks: old marks, summaries: old summaries }
  proved require @is_sound_but_for(object, store, marks, summaries)
  claim @is_sound(store, marks, summaries) and @follows(start, marks, summaries)
  claim @keeps(object, marks, summaries) and @graph == old @graph

  label = marks.labels[object]
  if @has_node.has(object) { return node_in(label) }
  if summaries.covered.has(object) {
    if is_head(label) {
      @reach(summaries, summary_in(label))
      return none
    }

    @break_up(store, edit marks, edit summaries, summary_in(label))
  }

  node = u32(@nodes.size)
  claimant = if not marks.marked.has(object) {
    nobody
  } else {
    Entrant.new(label, if @held.has(object) { :holder } else { :giver })
  }

  @nodes.push(Node { object, claimant })
  store.prefetch(object)
  @has_node.add(object)
  marks.marked.add(object)
  marks.labels[object] = node_label(node)

  // The entrant is already known to get here.
  if claimant != entrant and claimant != nobody {
    @approaches.push(Approach { entrant: claimant, node })
  }

  node
}

inline fn Search.reach(edit self, summaries: Summaries, number: u32) {
  status = replace(edit @statuses[number], :in_graph)
  if status is :lone | :in_graph { return }
  @newly_reached.push(number)
  @unfollowed.extend(summaries.all[number].exits)
}

fn Search.break_up(
  edit self,
  store: Store,
  edit marks: Marks,
  edit summaries: Summaries,
  number: u32,
) {
  proved require marks.fit(summaries, store) and @statuses.size == summaries.all.size
  claim marks.fit(summaries, store) and summaries.is_part_of(old summaries)
  claim identical(self, Search { ..old self, statuses: @statuses, unfollowed: @unfollowed })
    and @statuses.size == summaries.all.size
  claim every other in 0..@statuses.size {
    if @has_reached(other) { (old self).has_reached(other) }
  }

  claim every object: u32 {
    is_reached(object, marks.marked, summaries)
        == is_reached(object, (old marks).marked, old summaries)
      and (not (old summaries).has(number, object) or not summaries.covered.contains(object))
      and (not (old self).keeps(object, old marks, old summaries)
        or @keeps(object, marks, summaries))
  }

  objects = summaries.remove(number)
  marks.marked.remove_each(objects)
  if @statuses[number] is :unreached { return }
  @statuses[number] = :broken(objects[0])

  // The head goes first, and leads to all the others. They're listed too, so that what's kept
  // doesn't depend on that.
  @unfollowed.extend(objects)
  @unfollowed.push(objects[0])
}

// Fills in the new nodes, and adds those that they lead to.
inline fn Search.explore(edit self, store: Store, edit marks: Marks, edit summaries: Summaries) {
  spec start = Snapshot { search: old self, marks: old marks, summaries: old summaries }
  proved require @is_sound(store, marks, summaries)
  claim @is_sound(store, marks, summaries) and @follows(start, marks, summaries) and @is_idle()

  loop {
    invariant @is_sound(store, marks, summaries) and @follows(start, marks, summaries)

    if @nodes.get(@graph.node_count()) is some(node) {
      @fill_in(store, edit marks, edit summaries, node)
    } else {
      object = @unfollowed.pop() else break
      _ = @enter(store, edit marks, edit summaries, object, nobody)
    }
  }
}

// Adds the next node to the graph.
inline fn Search.fill_in(
  edit self,
  store: Store,
  edit marks: Marks,
  edit summaries: Summaries,
  node: Node,
) {
  spec start = Snapshot { search: old self, marks: old marks, summaries: old summaries }
  proved require @is_sound(store, marks, summaries) and @nodes.get(@graph.bytes.size) == node
  claim @is_sound(store, marks, summaries) and @follows(start, marks, summaries)

  targets = store.targets_of(node.object)
  for at, target in targets {
    invariant @is_sound(store, marks, summaries) and @follows(start, marks, summaries)
    invariant every earlier in targets[..at] {
      earlier <= by_gift or @keeps(earlier, marks, summaries)
    }

    if target <= by_gift { continue }
    found = @enter(store, edit marks, edit summaries, target, node.claimant)
    if found is none {
      @open_edges.push(OpenEdge { position: u32(@graph.edges.items.size), head: target })
    }

    @graph.edges.push(found else no_node)
  }

  @graph.end_node(store.size_of(node.object))
}

fn Search.drop_unreached(self, store: Store, edit marks: Marks, edit summaries: Summaries) {
  proved require marks.fit(summaries, store)
    and @statuses.size == summaries.all.size
    and @unfollowed.is_empty()
  claim marks.fit(summaries, store) and summaries.cover_no_more_than(old summaries)
  claim every object: u32 {
    marks.marked.contains(object) == @keeps(object, old marks, old summaries)
  }

  for number, status in @statuses {
    invariant marks.fit(summaries, store)
      and marks.labels == (old marks).labels
      and summaries.is_part_of(old summaries)
    invariant every object: u32 {
      summaries.covered.contains(object)
          == ((old summaries).covered.contains(object)
            and (named_by(marks.labels[object]) >= number
              or @has_reached(named_by(marks.labels[object]))))
        and is_reached(object, marks.marked, summaries)
          == is_reached(object, (old marks).marked, old summaries)
    }

    if status is not (:lone | :in_graph) and not summaries.all[number].objects.is_empty() {
      marks.marked.remove_each(summaries.remove(u32(number)))
    }
  }
}

// Adds the summaries' nodes, which completes the graph.
fn Search.add_summaries(take self, marks: Marks, summaries: Summaries) -> Shared {
  claim result.nodes.objects == @nodes.map(node => node.object)

  var whole = List<u32>(), nodes = List.filled(@statuses.size, no_node)
  for number, status in @statuses {
    match status {
      :unreached | :lone => {}
      :in_graph => {
        nodes[number] = u32(@nodes.size + whole.size)
        whole.push(u32(number))
      }
      :broken(head) => nodes[number] = node_in(marks.labels[head])
    }
  }

  for edge in @open_edges {
    @graph.edges.items[edge.position] = node_of(edge.head, marks, summaries, nodes)
  }

  for number in whole {
    for exit in summaries.all[number].exits {
      @graph.edges.push(node_of(exit, marks, summaries, nodes))
    }

    @graph.end_node(summaries.all[number].bytes)
  }

  var lone_entrances = @heads.by_holders.take()
  lone_entrances.retain(head => {
    node = nodes[head.node]
    if node != no_node {
      @approaches.push(Approach { entrant: Entrant.new(head.tenant, :holder), node })
    }

    node == no_node
  })

  // A giver's entrance puts its summary in the graph.
  for head in @heads.by_givers {
    @approaches.push(Approach { entrant: Entrant.new(head.tenant, :giver), node: nodes[head.node] })
  }

  Shared {
    graph: @graph,
    approaches: @approaches,
    nodes: Nodes { objects: @nodes.map(node => node.object), summaries: whole },
    lone_entrances,
  }
}

inline fn node_of(object: u32, marks: Marks, summaries: Summaries, summary_nodes: [u32]) -> u32 {
  label = marks.labels[object]
  if summaries.covered.has(object) { summary_nodes[summary_in(label)] } else { node_in(label) }
}
