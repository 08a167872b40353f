// Divides a graph of regions among the lines of several tenants, in one pass over all of it. Each
// tenant has a lane of a vector. This is for those whose lines reach too many separate spans.
import ./amounts { Amount }
import ./graph { Graph }
import ./lines { Arrival }

pub const lane_count = 16

// For each tenant, which total a region is charged to.
type Lanes = [u32; lane_count]

// Each lane has a total for the regions that it doesn't reach. The tenants' own totals come next.
const unreached: Lanes = [0, 1, 2, 3, 4, 5, 6, 7, 8, 9, 10, 11, 12, 13, 14, 15]

// A tenant's amounts so far, with the overlap last, and where its lines enter what's shared.
pub data Sheet { amounts: List<Amount>, exits: List<Arrival> = [] }

// Adds each tenant's parts of the regions to its amounts. Every edge has to lead to a region with a
// higher number. Item n of `parts_before` is what a keeper would pay for all those before region n.
pub fn charge(graph: Graph, parts_before: [Amount], edit sheets: [Sheet]) {
  require sheets.size <= lane_count

  var totals = List.filled(lane_count, Amount.whole(0)), overlaps = unreached
  var lanes_at = List.filled(graph.node_count(), unreached)
  for lane, sheet in sheets {
    first = u32(totals.size)
    totals.extend(sheet.amounts)
    overlaps[lane] = u32(totals.size - 1)
    for exit in sheet.exits {
      var entering = unreached
      entering[lane] = first + exit.line
      join(edit lanes_at[exit.node], entering, overlaps)
    }
  }

  spread(graph, parts_before, overlaps, edit lanes_at, edit totals)
  for lane, edit sheet in sheets {
    sheet.amounts = copy totals[..overlaps[lane] + 1].last_items(sheet.amounts.size)
  }
}

simd fn spread(
  graph: Graph,
  parts_before: [Amount],
  overlaps: Lanes,
  edit lanes_at: [Lanes],
  edit totals: [Amount],
) {
  for region in 0..graph.node_count() {
    lanes = lanes_at[region]
    if lanes == unreached { continue }
    for target in graph.targets_of(region) { join(edit lanes_at[target], lanes, overlaps) }
    part = parts_before[region + 1].less(parts_before[region])
    for total in lanes { totals[total].add(part) }
  }
}

inline fn join(edit lanes: Lanes, arriving: Lanes, overlaps: Lanes) {
  for lane in 0..lane_count {
    low = min(lanes[lane], arriving[lane])
    high = max(lanes[lane], arriving[lane])
    lanes[lane] = if (low < lane_count) | (low == high) { high } else { overlaps[lane] }
  }
}
