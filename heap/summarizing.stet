// Turns the regions that a collection has billed into summaries for the next.
//
// What only one tenant holds is left to its own trace. In a summary, it would draw all that it led
// to into the graph of shared objects.
import ./graph { Rows }
import ./objects { Store }
import ./regions { Regions }
import ./sharing { Nodes }
import ./summaries { Summaries, is_head }

// A region is quicker to trace again unless it has this many objects and entrances in all.
const least_weight = 5

pub fn drop_private(edit summaries: Summaries, holder_counts: [u32]) {
  for number, holder_count in holder_counts {
    if holder_count == 1 { _ = summaries.remove(u32(number)) }
  }
}

pub fn update(
  store: Store,
  edit labels: [u32],
  edit summaries: Summaries,
  nodes: Nodes,
  component_of: [u32],
  regions: Regions,
  holder_counts: [u32],
) {
  nodes_in = Rows.group(
    component_of.size,
    holder_counts.size,
    node => regions.of_component[component_of[node]],
    node => u32(node),
  )
  var entrance_counts = List.filled(holder_counts.size, u32(0))
  for entrance in regions.entrances { entrance_counts[entrance.node] += 1 }
  var objects = List<u32>(), insides = List<u32>()
  for region, holder_count in holder_counts {
    members = nodes_in.row(region)
    has_summary = members[members.size - 1] >= nodes.objects.size

    if holder_count == 1 {
      for node in members {
        if node >= nodes.objects.size {
          _ = summaries.remove(nodes.summaries[node - nodes.objects.size])
        }
      }

      continue
    }

    weight = members.size + entrance_counts[region]
    if (if has_summary { members.size == 1 } else { weight < least_weight }) { continue }

    objects.clear()
    insides.clear()
    for node in members {
      is_in_head = component_of[node] == regions.heads[region]
      if node < nodes.objects.size {
        if is_in_head {
          objects.push(nodes.objects[node])
        } else {
          insides.push(nodes.objects[node])
        }

        continue
      }

      for object in summaries.remove(nodes.summaries[node - nodes.objects.size]) {
        if is_in_head and is_head(labels[object]) {
          objects.push(object)
        } else {
          insides.push(object)
        }
      }
    }

    head_count = objects.size
    objects.extend(insides)
    number =
      summaries.add(edit labels, objects, head_count, regions.graph.bytes[region]) else continue
    if not regions.graph.targets_of(region).is_empty() {
      summaries.set_exits(number, summaries.find_exits(store, labels, number))
    }
  }
}
