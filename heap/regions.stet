// Merges the shared components into regions whose objects must all have the same keepers. A library
// that every tenant enters by the same object becomes one region, however large it is, so it costs
// nothing more to bill a thousand tenants for it than two.
//
// A component joins a region if no other region leads to it, and each of its entrants also enters
// the region's head. Otherwise it's the head of a new one. A holder has to enter the head as a
// holder too, so a region is held either wholly or not at all.
import ./entrants { Approach, Entrant }
import ./graph { Entrance, Graph, Rows }
import ./lines { Arrival }

const no_region: u32 = 0xffff_ffff

pub data Regions {
  // Every edge leads to a region with a higher number.
  graph: Graph,
  // Whether any tenant holds each region. The others live only through gifts.
  is_held: List<Bool>,
  // The component that each region starts at, and the region that each component is in.
  heads: List<u32>,
  of_component: List<u32>,
}

type Link { from: u32, to_component: u32 }

// What's known of a component. Until its turn comes, its region is the last one that led to it.
type State {
  region: u32 = no_region,
  unseen_edges: u32 = 0,
  is_head: Bool = false,
  is_held: Bool = false,
}

// The last regions whose heads an entrant's number entered, in either role and as a holder.
type LastEntered { kept: u32 = no_region, held: u32 = no_region }

inline fn enters_head(last_entered: [LastEntered], entrant: Entrant, region: u32) -> Bool {
  last = last_entered[entrant.number()]
  region == if entrant.is_giver() { last.kept } else { last.held }
}

// Returns the regions that the same tenants keep, and their entrances. No two of those are the
// same.
pub fn for_tenants(
  take components: Graph,
  take approaches: List<Approach>,
  tenant_count: Size,
) -> (Regions, List<Entrance>) {
  entrants_at = Rows.group(
    approaches.size,
    components.node_count(),
    n => approaches[n].node,
    n => approaches[n].entrant.word,
  )
  var entrances = List<Entrance>()
  regions = merge(components, entrants_at, tenant_count, (tenant, node) => {
    entrances.push(Entrance { tenant, node })
  })

  (regions, entrances)
}

// Returns the regions that the same lines reach.
pub fn for_lines(
  take components: Graph,
  take arrivals: List<Arrival>,
  line_count: Size,
) -> Regions {
  entrants_at = Rows.group(
    arrivals.size,
    components.node_count(),
    n => arrivals[n].node,
    n => Entrant.new(arrivals[n].line, :holder).word,
  )
  merge(components, entrants_at, line_count, (_, _) => {})
}

// The components' graph can't have a cycle. `entrants_at` has a row of entrants' words for each
// component, whose numbers are below number_count. `note_entry` is given each number that enters a
// region's head, once, with that region.
inline fn merge(
  components: Graph,
  entrants_at: Rows,
  number_count: Size,
  note_entry: fn(u32, u32),
) -> Regions {
  count = components.node_count()
  var states = List.filled(count, State {})
  for target in components.edges.items { states[target].unseen_edges += 1 }

  // A component's turn comes after all those that refer to it, and a region is finished before the
  // next is started.
  var ready = List<u32>(), heads = List<u32>(), members = List<u32>()
  for component, state in states {
    if state.unseen_edges == 0 { ready.push(u32(component)) }
  }

  var bytes = List<Int>(), links = List<Link>()
  var last_entered = List.filled(number_count, LastEntered {})
  while ready.pop() is some(head) {
    region = u32(bytes.size)
    states[head].region = region
    for word in entrants_at.row(head) {
      entrant = Entrant { word }
      edit last = last_entered[entrant.number()]
      if replace(edit last.kept, region) != region { note_entry(entrant.number(), region) }
      if not entrant.is_giver() {
        last.held = region
        states[head].is_held = true
      }
    }

    is_held = states[head].is_held
    heads.push(head)
    bytes.push(0)
    members.push(head)
    while members.pop() is some(member) {
      bytes[region] += components.bytes[member]
      for target in components.targets_of(member) {
        edit state = states[target]
        state.is_held = state.is_held | is_held
        previous = replace(edit state.region, region)
        if previous != region and previous != no_region {
          state.is_head = true
          links.push(Link { from: previous, to_component: target })
        }

        state.unseen_edges -= 1
        if state.unseen_edges > 0 { continue }
        if state.is_head
            or not entrants_at.row(target)
              .all(word => enters_head(last_entered, Entrant { word }, region)) {
          links.push(Link { from: region, to_component: target })
          ready.push(target)
        } else {
          members.push(target)
        }
      }
    }
  }

  of_component = states.map(state => state.region)
  edges =
    Rows.group(links.size, bytes.size, n => links[n].from, n => of_component[links[n].to_component])
  Regions {
    graph: Graph { bytes, edges },
    is_held: heads.map(head => states[head].is_held),
    heads,
    of_component,
  }
}
