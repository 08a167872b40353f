// Splits each region's bytes equally among the tenants that hold it.
//
// Sets of holders are never stored, since they could take regions × tenants bits. Tenants are taken
// 64 at a time instead, as the bits of a word that's passed down the graph of regions. That's done
// once to count each region's holders, and again to charge them.
import ./graph { Entrance, Graph }
import ./regions { Regions }
import ./rounding { units_per_byte }

const batch_size = 64

pub data Split {
  // What each tenant pays for the regions that it holds with others, and for those it holds alone.
  share_bytes: List<Int>,
  sole_bytes: List<Int>,
  // The total size of the regions that have several holders.
  shared_bytes: Int,
  // How many tenants hold each region.
  holder_counts: List<u32>,
}

pub fn split(regions: Regions, tenant_count: Size) -> Split {
  graph = regions.graph
  var entrances = copy regions.entrances
  entrances.sort_by_int(batch_of)
  var wave = Wave.new(graph.node_count()), holder_counts = List.filled(graph.node_count(), u32(0))
  for batch in entrances.chunks_by(batch_of) {
    wave.spread(graph, batch, (region, holders) => {
      holder_counts[region] += u32(holders.count_ones())
    })
  }

  parts = List.filled_by(graph.node_count(), region => {
    i128(graph.bytes[region]) * units_per_byte / holder_counts[region]
  })

  var shares = List.filled(tenant_count, i128(0)), tally = Tally.new()
  var sole_bytes = List.filled(tenant_count, 0)
  for batch in entrances.chunks_by(batch_of) {
    first = batch_of(batch[0]) * batch_size
    wave.spread(graph, batch, (region, holders) => {
      if holder_counts[region] == 1 {
        sole_bytes[first + holders.trailing_zeros()] += graph.bytes[region]
      } else {
        tally.add(holders, parts[region])
      }
    })

    tally.move_to(edit shares[first..])
  }

  shared_bytes = graph.bytes.sum() - sole_bytes.sum()
  Split { share_bytes: rounding.to_whole_bytes(shares), sole_bytes, shared_bytes, holder_counts }
}

fn batch_of(entrance: Entrance) -> Int { entrance.tenant / batch_size }

// What a batch's tenants owe. There's a total for each value of each byte of a word of holders, so
// charging all 64 takes eight additions.
type Tally { totals: List<i128> }

fn Tally.new() -> Tally { Tally { totals: List.filled(8 * 256, i128(0)) } }

inline fn Tally.add(edit self, holders: u64, part: i128) {
  for byte in 0..8 {
    @totals[byte * 256 + Int(u8.wrap(holders >> (8 * byte)))] += part
  }
}

// Adds the totals to the shares of the batch's tenants, and leaves the tally empty.
fn Tally.move_to(edit self, edit shares: [i128]) {
  for at, edit total in @totals {
    if total == 0 { continue }
    var holders = u8.wrap(at)
    while holders != 0 {
      shares[at / 256 * 8 + holders.trailing_zeros()] += total
      holders &= holders - 1
    }

    total = 0
  }
}

// One batch's progress down the graph. It has a bit for each region that's waiting, so that it can
// skip quickly over those that the batch doesn't hold.
type Wave { holders: List<u64>, waiting: List<u64> }

fn Wave.new(region_count: Size) -> Wave {
  Wave {
    holders: List.filled(region_count, u64(0)),
    waiting: List.filled(region_count.ceil_div(64), u64(0)),
  }
}

fn Wave.add(edit self, region: u32, holders: u64) {
  @holders[region] |= holders
  @waiting[region / 64] |= u64(1) << (region % 64)
}

// Visits each region that some of the batch's tenants hold, with a bit set for each of those. It
// goes in rising order, so a region has all its holders when its turn comes, and leaves the wave
// empty.
fn Wave.spread(edit self, graph: Graph, batch: [Entrance], visit: fn(Int, u64)) {
  for entrance in batch {
    @add(entrance.node, u64(1) << (entrance.tenant % batch_size))
  }

  for word in 0..@waiting.size {
    while @waiting[word] != 0 {
      region = word * 64 + @waiting[word].trailing_zeros()
      @waiting[word] &= @waiting[word] - 1
      holders = replace(edit @holders[region], 0)
      for target in graph.targets_of(region) { @add(target, holders) }
      visit(region, holders)
    }
  }
}
