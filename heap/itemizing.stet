// Divides tenants' bills among their lines. It comes after a collection and changes nothing, so it
// can't affect a bill.
//
// Each tenant walks its private objects by itself. The shared objects beyond those are condensed
// once for all the tenants, into regions that the same lines reach.
import parallel
import ./amounts { Amount, round_to }
import ./census { Census }
import ./components
import ./excerpt { Excerpt }
import ./graph { Entrance }
import ./lines { Arrival, Walker }
import ./objects { Store, by_gift }
import ./regions
import ./spans { Reach }

// Each job needs 4 bytes for every region.
const most_jobs = 16
const least_per_job = 8

// The starts have the objects that the tenant's lines refer to. The total is its bill's.
pub data Request { line_count: u32, starts: List<Arrival>, total: Int }

// Returns the bytes of each request's lines, followed by those of its overlap.
pub fn itemize(store: Store, census: Census, requests: [Request]) -> List<List<Int>> {
  var sheets = walk_private(store, census, requests)
  shared = condense(store, census, edit sheets)
  job_size = max(sheets.size.ceil_div(most_jobs), least_per_job)
  jobs = parallel.filled_by(sheets.size.ceil_div(job_size), job => {
    var walker = Walker.new(shared.reach.region_count)
    sheets[job * job_size..].first_items(job_size).map(sheet => sheet.finish(shared, edit walker))
  })

  jobs.flat_map(job => job)
}

// A tenant's amounts for its private objects, and where its lines go on into shared ones.
type Sheet { amounts: List<Amount>, exits: List<Arrival> = [], total: Int }

fn walk_private(store: Store, census: Census, requests: [Request]) -> List<Sheet> {
  var walker = Walker.new(store.index_count())
  requests.map(request => {
    var sheet = Sheet {
      amounts: List.filled(request.line_count + 1, Amount.whole(0)),
      total: request.total,
    }

    for arrival in walker.walk(
      request.starts,
      request.line_count,
      object => private_targets(store, census, object),
    ) {
      if census.shared.has(arrival.node) {
        sheet.exits.push(arrival)
      } else if arrival.node > by_gift {
        sheet.amounts[arrival.line].add(Amount.whole(store.size_of(arrival.node)))
      }
    }

    sheet
  })
}

// The walk stops at a shared object, and at the word of a slot that has no ordinary reference.
inline fn private_targets(store: Store, census: Census, object: u32) -> [u32] {
  if object <= by_gift or census.shared.has(object) { [] } else { store.targets_of(object) }
}

// Item n of `parts_before` is what one keeper would pay for all the regions before region n.
type Condensed { reach: Reach, parts_before: List<Amount> }

// Afterward the sheets' exits lead to regions, and not to objects.
fn condense(store: Store, census: Census, edit sheets: [Sheet]) -> Condensed {
  excerpt = Excerpt.new(store, census, sheets.flat_map(sheet => sheet.exits.map(exit => exit.node)))
  graph = excerpt.graph(store)
  node_bytes = copy graph.bytes
  found = components.find(graph)

  // To the merging, every line of every tenant is a tenant.
  var entrances = List<Entrance>(), first_line: u32 = 0
  for edit sheet in sheets {
    for edit exit in sheet.exits {
      exit.node = found.of_node[excerpt.node_of(exit.node)]
      entrances.push(Entrance { tenant: first_line + exit.line, node: exit.node })
    }

    first_line += u32(sheet.amounts.size)
  }

  merged = regions.merge(take found.graph, entrances, first_line)
  for edit sheet in sheets {
    for edit exit in sheet.exits { exit.node = merged.of_component[exit.node] }
  }

  // A region's objects may have different keepers, among the tenants that get no statement.
  var parts = List.filled(merged.graph.node_count() + 1, Amount.whole(0))
  for node, component in found.of_node {
    part = Amount.part_of(node_bytes[node], excerpt.keeper_count(node))
    parts[merged.of_component[component] + 1].add(part)
  }

  for at in 1..parts.size { parts[at].add(parts[at - 1]) }
  Condensed { reach: Reach.of(merged.graph), parts_before: parts }
}

// Adds the tenant's parts of the shared objects, and rounds.
fn Sheet.finish(self, shared: Condensed, edit walker: Walker) -> List<Int> {
  var amounts = copy @amounts
  shared.reach.divide(edit walker, @exits, u32(amounts.size - 1), (line, span) => {
    amounts[line].add(shared.parts_before[span.end].less(shared.parts_before[span.first]))
  })

  round_to(amounts, @total)
}
