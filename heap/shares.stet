// Splits each region's bytes equally among the tenants that keep it. Here a giver counts as one of
// the holders.
//
// Sets of holders are never stored, since they could take regions × tenants bits. Each batch of
// tenants sends a wave down the graph instead, once to count each region's holders, and again to
// charge them. In a large graph, the batches are dealt out to several cores.
import parallel
import ./bundles { Bundles }
import ./counting { count_holders }
import ./graph { Entrance }
import ./regions { Regions }
import ./rounding { units_per_byte }
import ./waves { Batch, Wave, batch_of, batch_size, deal }

// Each job needs 12 bytes for every region.
const most_jobs = 4
const visits_per_job = 1 << 16

// What each tenant owes so far.
pub type Ledger {
  // For the regions that it holds with others, in fractions of a byte.
  shares: List<i128>,
  // For the regions that it turns out to hold alone.
  pub readonly sole_bytes: List<Int>,
  // For those that only its gifts turn out to reach.
  pub readonly given_bytes: List<Int>,
  // The total size of the regions that have several holders.
  pub readonly shared_bytes: Int = 0,
}

pub fn Ledger.new(tenant_count: Size) -> Ledger {
  Ledger {
    shares: List.filled(tenant_count, i128(0)),
    sole_bytes: List.filled(tenant_count, 0),
    given_bytes: List.filled(tenant_count, 0),
  }
}

pub fn Ledger.share_bytes(self) -> List<Int> { rounding.to_whole_bytes(@shares) }

// How many tenants hold each region, and what it took to find out.
pub data Split { holder_counts: List<u32>, jobs: List<List<Batch>>, bundles: Bundles }

// Charges for the regions of a graph.
pub fn Ledger.split(edit self, regions: Regions) -> Split {
  most_visits = regions.graph.node_count() * @shares.size.ceil_div(batch_size)
  @split_in_jobs(regions, min(most_visits.ceil_div(visits_per_job), most_jobs))
}

fn Ledger.split_in_jobs(edit self, regions: Regions, job_count: Size) -> Split {
  graph = regions.graph
  tenant_count = @shares.size
  jobs = deal(regions.entrances, tenant_count, job_count)
  (holder_counts, bundles) = count_holders(graph, jobs)
  var parts = @divide(graph.bytes, holder_counts)
  bundles.add_totals(edit parts)
  charges = parallel.map(
    jobs,
    batches => charge(regions, bundles, batches, holder_counts, parts, tenant_count),
  )
  for charged in charges {
    for tenant in 0..tenant_count {
      @shares[tenant] += charged.shares[tenant]
      @sole_bytes[tenant] += charged.sole_bytes[tenant]
      @given_bytes[tenant] += charged.given_bytes[tenant]
    }
  }

  Split { holder_counts, jobs, bundles }
}

// There's a part for each region, and then for each bundle.
simd fn charge(
  regions: Regions,
  bundles: Bundles,
  batches: [Batch],
  holder_counts: [u32],
  parts: [i128],
  tenant_count: Size,
) -> Ledger {
  graph = regions.graph
  var ledger = Ledger.new(tenant_count), wave = Wave.new(graph, bundles), tally = Tally.new()
  for batch in batches {
    first = batch_of(batch[0]) * batch_size
    wave.spread(batch, (place, holders) => {
      if holder_counts.get(place) == 1 {
        edit bytes = if regions.is_held[place] { ledger.sole_bytes } else { ledger.given_bytes }
        bytes[first + holders.trailing_zeros()] += graph.bytes[place]
      } else {
        tally.add(holders, parts[place])
      }
    })

    tally.move_to(edit ledger.shares[first..])
  }

  ledger
}

// Like `split`, for held regions that have no edges, so that their entrances are all their holders.
// No two entrances can be the same.
pub fn Ledger.split_lone(edit self, bytes: [Int], entrances: [Entrance]) -> List<u32> {
  var holder_counts = List.filled(bytes.size, u32(0))
  for entrance in entrances { holder_counts[entrance.node] += 1 }
  parts = @divide(bytes, holder_counts)
  for entrance in entrances {
    if holder_counts[entrance.node] == 1 {
      @sole_bytes[entrance.tenant] += bytes[entrance.node]
    } else {
      @shares[entrance.tenant] += parts[entrance.node]
    }
  }

  holder_counts
}

// Returns one holder's part of each region that has several, and counts those as shared.
fn Ledger.divide(edit self, bytes: [Int], holder_counts: [u32]) -> List<i128> {
  // The parts are equal, and each is short by less than a unit, as the rounding expects.
  claim every region, part in result {
    count = holder_counts[region]
    if count >= 2 and bytes[region] >= 0 {
      0 <= bytes[region] * units_per_byte - part * count < count
    }
  }

  List.filled_by(bytes.size, region => {
    if holder_counts[region] < 2 { return i128(0) }
    @shared_bytes += bytes[region]
    i128(bytes[region]) * units_per_byte / holder_counts[region]
  })
}

// What a batch's tenants owe. There's a total for each value of each byte of a word of holders, so
// charging all 64 takes eight additions.
pub type Tally { totals: List<i128> }

pub fn Tally.new() -> Tally { Tally { totals: List.filled(8 * 256, i128(0)) } }

pub inline fn Tally.add(edit self, holders: u64, part: i128) {
  for byte in 0..8 {
    @totals[byte * 256 + Int(u8.wrap(holders >> (8 * byte)))] += part
  }
}

// Adds the totals to the shares of the batch's tenants, and leaves the tally empty.
pub fn Tally.move_to(edit self, edit shares: [i128]) {
  for at, edit total in @totals {
    if total == 0 { continue }
    var holders = u8.wrap(at)
    while holders != 0 {
      shares[at / 256 * 8 + holders.trailing_zeros()] += total
      holders &= holders - 1
    }

    total = 0
  }
}
