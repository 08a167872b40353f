// Merges the shared components into regions whose objects must all have the same holders. A library
// that every tenant enters by the same object becomes one region, however large it is, so it costs
// nothing more to bill a thousand tenants for it than two.
//
// A component starts a region if tenants met there, or if two regions lead to it. Otherwise it can
// only be reached through one region, which it joins.
import ./components { Components }
import ./graph { Graph }
import ./marking { Meeting }

const no_region: u32 = 0xffff_ffff

// A tenant holds a region exactly if one of its entrances leads there.
pub data Entrance { tenant: u32, region: u32 }

pub data Regions {
  // Every edge leads to a region with a higher number.
  graph: Graph,
  entrances: List<Entrance>,
}

type Link { from: u32, to_component: u32 }

pub fn merge(found: Components, meetings: [Meeting]) -> Regions {
  count = found.graph.node_count()
  var starts_region = List.filled(count, false)
  for meeting in meetings { starts_region[found.of(meeting.object)] = true }

  // Until a component's turn comes, this has the last region that led to it.
  var region_of = List.filled(count, no_region)
  var region_bytes = List<Int>(), links = List<Link>()

  // This order takes each component after all those that refer to it.
  for component in reverse 0..count {
    if starts_region[component] {
      region_of[component] = u32(region_bytes.size)
      region_bytes.push(0)
    }

    region = region_of[component]
    region_bytes[region] += found.graph.bytes[component]
    for target in found.graph.targets_of(component) {
      previous = replace(edit region_of[target], region)
      if previous == region { continue }
      if previous != no_region and not starts_region[target] {
        starts_region[target] = true
        links.push(Link { from: previous, to_component: target })
      }

      if starts_region[target] { links.push(Link { from: region, to_component: target }) }
    }
  }

  var entrances = List<Entrance>()
  for meeting in meetings {
    region = region_of[found.of(meeting.object)]
    entrances.push(Entrance { tenant: meeting.earlier, region })
    entrances.push(Entrance { tenant: meeting.later, region })
  }

  Regions { graph: region_graph(region_bytes, links, region_of), entrances }
}

fn region_graph(region_bytes: [Int], take links: List<Link>, region_of: [u32]) -> Graph {
  links.sort_by_int(link => link.from)
  targets = links.map(link => region_of[link.to_component])
  var graph = Graph.new(), end = 0
  for region, bytes in region_bytes {
    start = end
    while end < links.size and links[end].from == region { end += 1 }
    graph.add_node(bytes, targets[start..end])
  }

  graph
}
