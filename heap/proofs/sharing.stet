// Why the search for shared objects loses none.
part of sharing

spec data Snapshot { search: Search, marks: Marks, summaries: Summaries }

spec fn Search.has_reached(self, number: Int) -> Bool {
  @statuses.get(number) is some(:lone | :in_graph)
}

// The object is sure to be marked when the search ends.
pub spec fn Search.keeps(self, object: u32, marks: Marks, summaries: Summaries) -> Bool {
  is_reached(object, marks.marked, summaries)
    or @unfollowed.has(object)
    or (summaries.covered.contains(object)
      and marks.labels.get(object) is some(label)
      and @has_reached(named_by(label)))
}

pub spec fn Search.keeps_just_held(self, marks: Marks, summaries: Summaries) -> Bool {
  every object: u32 { @held.contains(object) == @keeps(object, marks, summaries) }
}

spec fn Search.is_idle(self) -> Bool { @unfollowed.is_empty() and @graph.bytes.size >= @nodes.size }

pub spec fn Search.is_at_rest(self, store: Store, marks: Marks, summaries: Summaries) -> Bool {
  @is_sound(store, marks, summaries) and @is_idle()
}

// A tenant has yet to go on from the object.
pub spec fn lead_to(visits: [Visit], object: u32) -> Bool {
  any visit in visits { visit.object == object and visit.tracer < tag }
}

// All that the reached objects refer to is kept, or is among the visits.
pub spec fn Search.is_closed_but_for(
  self,
  visits: [Visit],
  store: Store,
  marks: Marks,
  summaries: Summaries,
) -> Bool {
  every from: u32 {
    every to: u32 {
      if store.refers(from, to) and is_reached(from, marks.marked, summaries) {
        @keeps(to, marks, summaries) or lead_to(visits, to)
      }
    }
  }
}

// All that the reached summaries and the filled-in nodes refer to is kept.
spec fn Search.is_sound(self, store: Store, marks: Marks, summaries: Summaries) -> Bool {
  @is_sound_but_for(none, store, marks, summaries)
}

// The same, apart from one object that's about to be entered.
spec fn Search.is_sound_but_for(
  self,
  pending: u32?,
  store: Store,
  marks: Marks,
  summaries: Summaries,
) -> Bool {
  marks.fit(summaries, store)
    and @statuses.size == summaries.all.size
    and @graph.bytes.size <= @nodes.size
    and (every object: u32 {
      if @has_node.contains(object) {
        is_reached(object, marks.marked, summaries) and any node in @nodes { node.object == object }
      }
    })
    and (every node in @nodes { @has_node.contains(node.object) })
    and (every number, summary in summaries.all {
      if @has_reached(number) {
        every exit in summary.exits { exit == pending or @keeps(exit, marks, summaries) }
      }
    })
    and every at in 0..@graph.bytes.size {
      every to: u32 {
        if store.refers(@nodes[at].object, to) { to == pending or @keeps(to, marks, summaries) }
      }
    }
}

// Whatever was kept then still is, and whatever has been reached since has a node or is listed.
spec fn Search.follows(self, before: Snapshot, marks: Marks, summaries: Summaries) -> Bool {
  before.search.nodes.is_prefix_of(@nodes)
    and before.search.newly_reached.is_prefix_of(@newly_reached)
    and summaries.is_part_of(before.summaries)
    and (every number: u32 {
      if @has_reached(number) {
        before.search.has_reached(number) or @newly_reached.has(number)
      }
    })
    and (every object: u32 {
      if before.search.keeps(object, before.marks, before.summaries) {
        @keeps(object, marks, summaries)
      }
    })
    and every object: u32 {
      if is_reached(object, marks.marked, summaries) {
        @has_node.contains(object) or is_reached(object, before.marks.marked, before.summaries)
      }
    }
}
