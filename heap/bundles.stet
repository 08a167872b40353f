// Bundles the regions that have had the same keepers among the tenants counted so far, so that a
// wave can take each bundle in one step.
//
// A bundle's head reaches all its members, so whoever keeps the head keeps them all. The rest is a
// guess. A tenant that gets inside without the head goes region by region, which only costs time.
import ./graph { Graph, Rows }

const no_bundle: u32 = 0xffff_ffff

// A region with this many edges gets a bundle even by itself, since they may all fit in one gate.
const least_edges = 8

// Stands for all the edges from one bundle to another's members. Only the edge to `first`, which a
// wave comes to before the others, is an exit. The rest are needed only by a tenant that keeps
// `from` without the head of `to`.
pub data Gate { from: u32, to: u32, first: u32, number: u32 }

pub type Bundles {
  // Each region's bundle. It may be empty if there are none.
  of_region: List<u32> = [],
  pub readonly heads: List<u32> = [],
  // These have a row for each bundle: the regions outside that it leads to, and its gates' numbers.
  pub readonly exits: Rows = Rows.new(),
  pub readonly gates_from: Rows = Rows.new(),
  pub readonly gates: List<Gate> = [],
  // For each gate, its targets after the first.
  pub readonly behind: Rows = Rows.new(),
}

pub fn Bundles.empty() -> Bundles { Bundles {} }

// Every edge has to lead to a region with a higher number. A region's keepers also keep all that it
// leads to, so if an edge's ends have equal counts, they have the same keepers. Only regions that
// have several are bundled.
pub fn Bundles.new(graph: Graph, keeper_counts: [u32]) -> Bundles {
  var bundles = Bundles { of_region: List.filled(graph.node_count(), no_bundle) }
  for region, count in keeper_counts {
    if count < 2 { continue }
    targets = graph.targets_of(region)
    if targets.size >= least_edges { _ = bundles.find_or_start(region) }
    for target in targets {
      if keeper_counts[target] != count { continue }
      bundle = bundles.find_or_start(region)
      bundles.of_region[target] = bundle
    }
  }

  leaving = bundles.leaving_edges(graph)
  for bundle in 0..bundles.heads.size { bundles.add_exits(u32(bundle), copy leaving.row(bundle)) }
  bundles
}

pub inline fn Bundles.of(self, region: Size) -> u32? {
  bundle = try @of_region.get(region)
  if bundle == no_bundle { none } else { bundle }
}

// Given an amount for each region, this appends each bundle's total.
pub fn Bundles.add_totals(self, edit amounts: List<i128>) {
  amounts.grow_by(@heads.size, 0)
  @each_member((region, bundle) => { amounts[@of_region.size + bundle] += amounts[region] })
}

// Given a count for each region and then for each bundle, this moves a bundle's to all its members.
pub fn Bundles.hand_down(self, edit counts: List<u32>) {
  @each_member((region, bundle) => { counts[region] += counts[@of_region.size + bundle] })
  counts.truncate(counts.size - @heads.size)
}

inline fn Bundles.each_member(self, visit: fn(Size, u32)) {
  for region, bundle in @of_region {
    if bundle != no_bundle { visit(region, bundle) }
  }
}

inline fn Bundles.find_or_start(edit self, region: Size) -> u32 {
  if @of_region[region] == no_bundle {
    @of_region[region] = u32(@heads.size)
    @heads.push(u32(region))
  }

  @of_region[region]
}

// For each bundle, the targets of its members' edges that are outside it.
fn Bundles.leaving_edges(self, graph: Graph) -> Rows {
  var sources = List<u32>(), targets = List<u32>()
  @each_member((region, bundle) => {
    for target in graph.targets_of(region) {
      if @of_region[target] == bundle { continue }
      sources.push(bundle)
      targets.push(target)
    }
  })

  Rows.group(sources.size, @heads.size, n => sources[n], n => targets[n])
}

fn Bundles.add_exits(edit self, bundle: u32, take targets: List<u32>) {
  targets.sort_by_int(target => Int(@of_region[target]) * (1 << 31) + target)
  targets.dedup()
  for group in targets.chunks_by(target => @of_region[target]) {
    to = @of_region[group[0]]
    if to == no_bundle or group.size == 1 {
      @exits.items.extend(group)
      continue
    }

    gate = Gate { from: bundle, to, first: group[0], number: u32(@gates.size) }
    @exits.push(gate.first)
    @gates_from.push(gate.number)
    @gates.push(gate)
    @behind.items.extend(group[1..])
    @behind.end_row()
  }

  @exits.end_row()
  @gates_from.end_row()
}

pub inline fn Bundles.prefetch(self, region: Size) { @of_region.prefetch(region) }
