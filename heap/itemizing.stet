// Divides tenants' bills among their lines. It comes after a collection and changes nothing, so it
// can't affect a bill.
//
// Each tenant walks its private objects by itself. The shared objects beyond those are condensed
// once for all the tenants, into regions that the same lines reach.
import parallel
import ./amounts { Amount, round_to }
import ./census { Census }
import ./components
import ./excerpt { Excerpt }
import ./graph { Graph }
import ./lanes { Sheet, lane_count }
import ./lines { Arrival, Walker }
import ./objects { Store, by_gift }
import ./regions
import ./spans { Reach }

// Each job needs 4 bytes for every region, and 64 more while it makes a pass.
const most_jobs = 4

// A span takes about as long as a tenant's share of a pass over this many regions and edges.
const passed_per_step = 64

// The starts have the objects that the tenant's lines refer to. The total is its bill's.
pub data Request { line_count: u32, starts: List<Arrival>, total: Int }

// Returns the bytes of each request's lines, followed by those of its overlap.
pub fn itemize(store: Store, census: Census, requests: [Request]) -> List<List<Int>> {
  claim result.size == requests.size
  claim every at, bytes in result { bytes.sum() == requests[at].total }

  var sheets = walk_private(store, census, requests)
  shared = condense(store, census, edit sheets)
  job_size = sheets.size.ceil_div(most_jobs).round_up(lane_count)
  bounds = List.filled_by(most_jobs + 1, job => min(job * job_size, sheets.size))
  parallel.parts(edit sheets, bounds, (_, job) => {
    if not job.is_empty() { shared.charge(edit job) }
  })

  List.filled_by(requests.size, at => round_to(sheets[at].amounts, requests[at].total))
}

fn walk_private(store: Store, census: Census, requests: [Request]) -> List<Sheet> {
  var walker = Walker.new(store.index_count())
  requests.map(request => {
    var sheet = Sheet { amounts: List.filled(request.line_count + 1, Amount.whole(0)) }
    overlap = request.line_count
    arrivals = walker.walk(request.starts, overlap, from => private_targets(store, census, from))
    for arrival in arrivals {
      if census.shared.has(arrival.node) {
        sheet.exits.push(arrival)
      } else if arrival.node > by_gift {
        sheet.amounts[arrival.line].add(Amount.whole(store.size_of(arrival.node)))
      }
    }

    sheet
  })
}

// The walk stops at a shared object, and at the word of a slot that has no ordinary reference.
inline fn private_targets(store: Store, census: Census, object: u32) -> [u32] {
  if object <= by_gift or census.shared.has(object) { [] } else { store.targets_of(object) }
}

// Item n of `parts_before` is what one keeper would pay for all the regions before region n.
type Condensed { graph: Graph, reach: Reach, parts_before: List<Amount> }

// Afterward the sheets' exits lead to regions, and not to objects.
fn condense(store: Store, census: Census, edit sheets: [Sheet]) -> Condensed {
  excerpt = Excerpt.new(store, census, sheets.flat_map(sheet => sheet.exits.map(exit => exit.node)))
  graph = excerpt.graph(store)
  node_bytes = copy graph.bytes
  found = components.find(graph)

  // All the tenants' lines are numbered in one series.
  var arrivals = List<Arrival>(), first_line: u32 = 0
  for edit sheet in sheets {
    for edit exit in sheet.exits {
      exit.node = found.of_node[excerpt.node_of(exit.node)]
      arrivals.push(Arrival { line: first_line + exit.line, node: exit.node })
    }

    first_line += u32(sheet.amounts.size)
  }

  merged = regions.for_lines(take found.graph, arrivals, first_line)
  for edit sheet in sheets {
    for edit exit in sheet.exits { exit.node = merged.of_component[exit.node] }
  }

  // A region's objects may have different keepers, among the tenants that get no statement.
  var parts = List.filled(merged.graph.node_count() + 1, Amount.whole(0))
  for node, component in found.of_node {
    part = Amount.part_of(node_bytes[node], excerpt.keeper_count(node))
    parts[merged.of_component[component] + 1].add(part)
  }

  for at in 1..parts.size { parts[at].add(parts[at - 1]) }
  Condensed { reach: Reach.of(merged.graph), graph: merged.graph, parts_before: parts }
}

// Adds the tenants' parts of the shared objects, by spans unless a pass over the graph is quicker.
fn Condensed.charge(self, edit sheets: [Sheet]) {
  pass_steps = (@graph.node_count() + @graph.edges.items.size) / passed_per_step
  var walker = Walker.new(@graph.node_count()), tangled = List<Int>()
  for at, edit sheet in sheets {
    overlap = u32(sheet.amounts.size - 1)
    most_steps = 2 * sheet.exits.size + pass_steps
    is_charged = @reach.divide(edit walker, sheet.exits, overlap, most_steps, (line, span) => {
      sheet.amounts[line].add(@parts_before[span.end].less(@parts_before[span.first]))
    })

    if not is_charged { tangled.push(at) }
  }

  for group in tangled.chunks(lane_count) {
    var together = group.map(at => sheets[at])
    lanes.charge(@graph, @parts_before, edit together)
    for lane, sheet in take together { sheets[group[lane]] = sheet }
  }
}
