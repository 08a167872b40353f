// Splits each region's bytes equally among the tenants that hold it.
//
// Sets of holders are never stored, since they could take regions × tenants bits. Tenants are taken
// 64 at a time instead, as the bits of a word that's passed down the graph of regions. That's done
// once to count each region's holders, and again to charge them.
import ./graph { Graph }
import ./regions { Entrance, Regions }
import ./rounding { units_per_byte }

const batch_size = 64

// Returns the shared bytes that each tenant pays for.
pub fn split(take regions: Regions, tenant_count: Size) -> List<Int> {
  Regions { graph, entrances: unsorted } = take regions
  var entrances = unsorted
  entrances.sort_by_int(entrance => entrance.tenant / batch_size)

  var holder_counts = List.filled(graph.node_count(), u32(0))
  each_holding(graph, entrances, (region, _, holders) => {
    holder_counts[region] += u32(holders.count_ones())
  })

  parts = List.filled_by(graph.node_count(), region => {
    i128(graph.bytes[region]) * units_per_byte / holder_counts[region]
  })

  var shares = List.filled(tenant_count, i128(0))
  each_holding(graph, entrances, (region, first_tenant, holders) => {
    var rest = holders
    while rest != 0 {
      shares[first_tenant + rest.trailing_zeros()] += parts[region]
      rest &= rest - 1
    }
  })

  rounding.to_whole_bytes(shares)
}

// Calls visit(region, first_tenant, holders) for each batch of tenants and each region that some of
// them hold. Bit n of holders stands for tenant first_tenant + n.
fn each_holding(graph: Graph, entrances: [Entrance], visit: fn(Int, Int, u64)) {
  var wave = Wave.new(graph.node_count())
  for batch in entrances.chunks_by(entrance => entrance.tenant / batch_size) {
    first_tenant = Int(batch[0].tenant) / batch_size * batch_size
    for entrance in batch {
      wave.add(entrance.region, u64(1) << (entrance.tenant % batch_size))
    }

    wave.spread(graph, (region, holders) => visit(region, first_tenant, holders))
  }
}

// One batch's progress down the graph. It has a bit for each region that's waiting, so that it can
// skip quickly over those that the batch doesn't hold.
type Wave { holders: List<u64>, waiting: List<u64> }

fn Wave.new(region_count: Size) -> Wave {
  Wave {
    holders: List.filled(region_count, u64(0)),
    waiting: List.filled(region_count.ceil_div(64), u64(0)),
  }
}

fn Wave.add(edit self, region: u32, holders: u64) {
  @holders[region] |= holders
  @waiting[region / 64] |= u64(1) << (region % 64)
}

// Visits the regions in rising order, so that each has all its holders when its turn comes. That
// leaves the wave empty, and ready for the next batch.
fn Wave.spread(edit self, graph: Graph, visit: fn(Int, u64)) {
  for word in 0..@waiting.size {
    while @waiting[word] != 0 {
      region = word * 64 + @waiting[word].trailing_zeros()
      @waiting[word] &= @waiting[word] - 1
      holders = replace(edit @holders[region], 0)
      for target in graph.targets_of(region) { @add(target, holders) }
      visit(region, holders)
    }
  }
}
