// Turns the regions that a collection has billed into summaries for the next.
//
// What only one tenant keeps is left to its own trace. In a summary, it would draw all that it led
// to into the graph of shared objects.
import ./graph { Rows }
import ./labels { is_head, no_tracer }
import ./marking { Marks }
import ./objects { Store }
import ./sharing { Nodes }
import ./splits { Split }
import ./summaries { Summaries }

// A region is quicker to trace again unless it has this many objects and entrances in all.
const least_weight = 5

pub fn drop_private(edit summaries: Summaries, keeper_counts: [u32]) {
  claim summaries.is_part_of(old summaries)

  for number, keeper_count in keeper_counts {
    if keeper_count == 1 { _ = summaries.remove(u32(number)) }
  }
}

// Each summary that this keeps or makes gets its region's count of keepers in `summary_counts`.
pub fn update(
  store: Store,
  edit marks: Marks,
  edit summaries: Summaries,
  nodes: Nodes,
  component_of: [u32],
  split: Split,
  edit summary_counts: List<u32>,
) {
  proved require marks.fit(summaries, store)
    and every object in nodes.objects { marks.marked.contains(object) }
  claim marks.fit(summaries, store) and marks.marked == (old marks).marked

  Split { regions, entrances, keeper_counts, .. } = split
  nodes_in = Rows.group(
    component_of.size,
    keeper_counts.size,
    node => regions.of_component[component_of[node]],
    node => u32(node),
  )
  var entering = List.filled(keeper_counts.size, Entering {})
  for entrance in entrances {
    edit found = entering[entrance.node]
    if found.count == 0 { found.first = entrance.tenant }
    found.count += 1
  }

  var draft = Draft {}
  for region, keeper_count in keeper_counts {
    invariant marks.fit(summaries, store) and marks.marked == (old marks).marked

    members = nodes_in.row(region)
    has_summary = members[members.size - 1] >= nodes.objects.size

    if keeper_count == 1 {
      for node in members {
        if node >= nodes.objects.size {
          _ = summaries.remove(nodes.summaries[node - nodes.objects.size])
        }
      }

      continue
    }

    if has_summary and members.size == 1 {
      summary_counts[nodes.summaries[members[0] - nodes.objects.size]] = keeper_count
      continue
    }

    if not has_summary and members.size + entering[region].count < least_weight {
      relabel(edit marks.labels, summaries, nodes.objects, members, entering[region].first)
      continue
    }

    draft.heads.clear()
    draft.insides.clear()
    for node in members {
      is_in_head = component_of[node] == regions.heads[region]
      if node < nodes.objects.size {
        draft.add(nodes.objects[node], is_in_head)
        continue
      }

      for object in summaries.remove(nodes.summaries[node - nodes.objects.size]) {
        draft.add(object, is_in_head and is_head(marks.labels[object]))
      }
    }

    number =
      draft.save(store, edit marks, edit summaries, regions.graph.bytes[region]) else continue
    summary_counts.grow_to(summaries.all.size, 0)
    summary_counts[number] = keeper_count
  }
}

// How many tenants enter a region, and the first that was found to.
type Entering { count: u32 = 0, first: u32 = no_tracer }

// Has the tenant claim the members' objects next time, so that nothing is wasted on guessing at a
// summary for them.
inline fn relabel(
  edit labels: [u32],
  summaries: Summaries,
  objects: [u32],
  members: [u32],
  tenant: u32,
) {
  proved require summaries.agree_with(labels)
  claim summaries.agree_with(labels)

  for node in members {
    if summaries.covered.has(objects[node]) { panic("an object in a summary has its own node") }
    labels[objects[node]] = tenant
  }
}

// The objects of a new summary.
type Draft { heads: List<u32> = [], insides: List<u32> = [] }

spec fn Draft.is_marked(self, marks: Marks) -> Bool {
  (every object in @heads { marks.marked.contains(object) })
    and every object in @insides { marks.marked.contains(object) }
}

inline fn Draft.add(edit self, object: u32, is_in_head: Bool) {
  if is_in_head { @heads.push(object) } else { @insides.push(object) }
}

// Returns the new summary's number, or none if there's no room for it.
fn Draft.save(
  edit self,
  store: Store,
  edit marks: Marks,
  edit summaries: Summaries,
  bytes: Int,
) -> u32? {
  proved require marks.fit(summaries, store) and @is_marked(marks)
  claim marks.fit(summaries, store) and marks.marked == (old marks).marked

  head_count = @heads.size
  @heads.extend(@insides)
  number = try summaries.add(edit marks.labels, @heads, head_count, bytes)
  summaries.set_exits(number, summaries.find_exits(store, marks.labels, number))
  number
}
