// Merges the shared components into regions whose objects must all have the same keepers. A library
// that every tenant enters by the same object becomes one region, however large it is, so it costs
// nothing more to bill a thousand tenants for it than two.
//
// A component joins a region if no other region leads to it, and each tenant that enters it also
// enters the region's head. Otherwise it's the head of a new one. A tenant that enters as a holder
// has to enter the head as one too, so a region is held either wholly or not at all.
import ./graph { Entrance, Graph, Rows, is_giver, tenant_of }

const no_region: u32 = 0xffff_ffff

pub data Regions {
  // Every edge leads to a region with a higher number.
  graph: Graph,
  // No two are the same, and they don't tell givers from holders.
  entrances: List<Entrance>,
  // Whether any tenant holds each region. The others live only through gifts.
  is_held: List<Bool>,
  // The component that each region starts at, and the region that each component is in.
  heads: List<u32>,
  of_component: List<u32>,
}

type Link { from: u32, to_component: u32 }

// What's known of a component. Until its turn comes, its region is the last one that led to it.
type State {
  region: u32 = no_region,
  unseen_edges: u32 = 0,
  is_head: Bool = false,
  is_held: Bool = false,
}

// The last regions whose heads a tenant entered, in any way and as a holder.
type LastEntered { kept: u32 = no_region, held: u32 = no_region }

inline fn enters_head(last_entered: [LastEntered], keeper: u32, region: u32) -> Bool {
  last = last_entered[tenant_of(keeper)]
  region == if is_giver(keeper) { last.kept } else { last.held }
}

// The components' graph can't have a cycle.
pub fn merge(
  take components: Graph,
  take entrances: List<Entrance>,
  tenant_count: Size,
) -> Regions {
  count = components.node_count()
  keepers_at = Rows.group(entrances.size, count, n => entrances[n].node, n => entrances[n].tenant)
  var states = List.filled(count, State {})
  for target in components.edges.items { states[target].unseen_edges += 1 }

  // A component's turn comes after all those that refer to it, and a region is finished before the
  // next is started.
  var ready = List<u32>(), heads = List<u32>(), members = List<u32>()
  for component, state in states {
    if state.unseen_edges == 0 { ready.push(u32(component)) }
  }

  var bytes = List<Int>(), links = List<Link>(), head_entrances = List<Entrance>()
  var last_entered = List.filled(tenant_count, LastEntered {})
  while ready.pop() is some(head) {
    region = u32(bytes.size)
    states[head].region = region
    for keeper in keepers_at.row(head) {
      tenant = tenant_of(keeper)
      if replace(edit last_entered[tenant].kept, region) != region {
        head_entrances.push(Entrance { tenant, node: region })
      }

      if not is_giver(keeper) {
        last_entered[tenant].held = region
        states[head].is_held = true
      }
    }

    is_held = states[head].is_held
    heads.push(head)
    bytes.push(0)
    members.push(head)
    while members.pop() is some(member) {
      bytes[region] += components.bytes[member]
      for target in components.targets_of(member) {
        edit state = states[target]
        state.is_held = state.is_held | is_held
        previous = replace(edit state.region, region)
        if previous != region and previous != no_region {
          state.is_head = true
          links.push(Link { from: previous, to_component: target })
        }

        state.unseen_edges -= 1
        if state.unseen_edges > 0 { continue }
        if state.is_head
            or not keepers_at.row(target).all(keeper => enters_head(last_entered, keeper, region)) {
          links.push(Link { from: region, to_component: target })
          ready.push(target)
        } else {
          members.push(target)
        }
      }
    }
  }

  of_component = states.map(state => state.region)
  edges =
    Rows.group(links.size, bytes.size, n => links[n].from, n => of_component[links[n].to_component])
  Regions {
    graph: Graph { bytes, edges },
    entrances: head_entrances,
    is_held: heads.map(head => states[head].is_held),
    heads,
    of_component,
  }
}
