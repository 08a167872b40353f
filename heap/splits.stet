// Counts the keepers of each shared region, and adds up what each tenant's regions come to. The
// bills and the inherited bytes differ only in the part that they give each region.
//
// Sets of keepers are never stored, since they could take regions × tenants bits. Each batch of
// tenants sends a wave down the graph instead, once to count each region's keepers, and again to
// add up their parts. In a large graph, the batches are dealt out to several cores.
import parallel
import ./bundles { Bundles }
import ./counting { count_keepers }
import ./graph { Entrance }
import ./regions { Regions }
import ./waves { Batch, Wave, batch_of, batch_size, deal }

// Each job needs 12 bytes for every region.
const most_jobs = 4
const visits_per_job = 1 << 16

// How many tenants keep each region of a graph, and what it took to find out.
pub type Split {
  pub readonly regions: Regions,
  pub readonly entrances: List<Entrance>,
  pub readonly keeper_counts: List<u32>,
  pub readonly jobs: List<List<Batch>>,
  bundles: Bundles,
}

pub fn Split.new(
  take regions: Regions,
  take entrances: List<Entrance>,
  tenant_count: Size,
) -> Split {
  most_visits = regions.graph.node_count() * tenant_count.ceil_div(batch_size)
  job_count = min(most_visits.ceil_div(visits_per_job), most_jobs)
  Split.in_jobs(regions, entrances, tenant_count, job_count)
}

fn Split.in_jobs(
  take regions: Regions,
  take entrances: List<Entrance>,
  tenant_count: Size,
  job_count: Size,
) -> Split {
  jobs = deal(entrances, tenant_count, job_count)
  (keeper_counts, bundles) = count_keepers(regions.graph, jobs)
  Split { regions, entrances, keeper_counts, jobs, bundles }
}

// Given a part for each region, this adds those that each of the jobs' tenants keeps to its sum.
pub fn Split.add_parts(self, jobs: [List<Batch>], take parts: List<i128>, edit sums: [i128]) {
  @bundles.add_totals(edit parts)
  tenant_count = sums.size
  for job_sums in parallel.map(jobs, batches => @sum_parts(batches, parts, tenant_count)) {
    for tenant, sum in job_sums { sums[tenant] += sum }
  }
}

// There's a part for each region, and then for each bundle. Returns each tenant's total.
simd fn Split.sum_parts(self, batches: [Batch], parts: [i128], tenant_count: Size) -> List<i128> {
  var sums = List.filled(tenant_count, i128(0))
  var wave = Wave.new(@regions.graph, @bundles), tally = Tally.new()
  for batch in batches {
    wave.spread(batch, (place, keepers) => tally.add(keepers, parts[place]))
    tally.move_to(edit sums[batch_of(batch[0]) * batch_size..])
  }

  sums
}

// Like a Split, for held regions that have no edges, so that their entrances are all their keepers.
pub type LoneSplit {
  pub readonly bytes: List<Int>,
  pub readonly entrances: List<Entrance>,
  pub readonly keeper_counts: List<u32>,
}

// No two entrances can be the same.
pub fn LoneSplit.new(take bytes: List<Int>, take entrances: List<Entrance>) -> LoneSplit {
  var keeper_counts = List.filled(bytes.size, u32(0))
  for entrance in entrances { keeper_counts[entrance.node] += 1 }
  LoneSplit { bytes, entrances, keeper_counts }
}

// What a batch's tenants owe. There's a total for each value of each byte of a word of keepers, so
// charging all 64 takes eight additions.
type Tally { totals: List<i128> }

fn Tally.new() -> Tally { Tally { totals: List.filled(8 * 256, i128(0)) } }

inline fn Tally.add(edit self, keepers: u64, part: i128) {
  for byte in 0..8 {
    @totals[byte * 256 + Int(u8.wrap(keepers >> (8 * byte)))] += part
  }
}

// Adds the totals to the sums of the batch's tenants, and leaves the tally empty.
fn Tally.move_to(edit self, edit sums: [i128]) {
  for at, edit total in @totals {
    if total == 0 { continue }
    var keepers = u8.wrap(at)
    while keepers != 0 {
      sums[at / 256 * 8 + keepers.trailing_zeros()] += total
      keepers &= keepers - 1
    }

    total = 0
  }
}
