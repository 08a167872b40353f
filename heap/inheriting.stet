// Works out how much the warned tenants' bills will rise, now that their neighbors are stopped. It
// goes over the billing's own regions again, and changes nothing.
import parallel
import ./counting { count_holders }
import ./graph { Entrance, Graph }
import ./rounding { units_per_byte }
import ./shares { Split, Tally }
import ./waves { Batch, Wave, batch_of, batch_size }

// What a collection has decided about a tenant.
pub type Verdict = within_quota | warned | stopped

// All that was billed as shared: the graph of regions, and the summaries that were left out of it.
pub data Commons {
  graph: Graph,
  split: Split,
  lone_bytes: List<Int>,
  lone_entrances: List<Entrance>,
}

// Takes a verdict for each tenant, and returns its inherited bytes if it's warned, or else 0.
pub fn Commons.inherited_bytes(self, verdicts: [Verdict]) -> List<Int> {
  claim every bytes in result { bytes == 0 or verdicts.has(:stopped) }

  if not (verdicts.has(:stopped) and verdicts.has(:warned)) { return List.filled(verdicts.size, 0) }
  var rises = List.filled(verdicts.size, i128(0))
  @add_lone_rises(verdicts, edit rises)
  @add_region_rises(verdicts, edit rises)

  // The nearest byte is right even if division has left a whole number just short or over.
  rises.map(rise => Int((rise + units_per_byte / 2) / units_per_byte))
}

fn Commons.add_lone_rises(self, verdicts: [Verdict], edit rises: [i128]) {
  var keepers = List.filled(@lone_bytes.size, u32(0)), stopped = copy keepers
  for entrance in @lone_entrances {
    keepers[entrance.node] += 1
    if verdicts[entrance.tenant] is :stopped { stopped[entrance.node] += 1 }
  }

  parts = rises_in_parts(@lone_bytes, keepers, stopped)
  for entrance in @lone_entrances {
    if verdicts[entrance.tenant] is :warned { rises[entrance.tenant] += parts[entrance.node] }
  }
}

fn Commons.add_region_rises(self, verdicts: [Verdict], edit rises: [i128]) {
  (stopped, _) = count_holders(@graph, @jobs_for(verdicts, :stopped))
  var parts = rises_in_parts(@graph.bytes, @split.holder_counts, stopped)
  @split.bundles.add_totals(edit parts)
  jobs = @jobs_for(verdicts, :warned)
  for sums in parallel.map(jobs, batches => @sum_parts(batches, parts, verdicts.size)) {
    for tenant, sum in sums { rises[tenant] += sum }
  }
}

// The billing's jobs, with just the tenants that have this verdict.
fn Commons.jobs_for(self, verdicts: [Verdict], verdict: Verdict) -> List<List<Batch>> {
  parallel.map(@split.jobs, batches => {
    var left = batches.map(batch => batch.filter(entrance => verdicts[entrance.tenant] == verdict))
    left.retain(batch => not batch.is_empty())
    left
  })
}

// There's a part for each region, and then for each bundle. Returns each tenant's total.
simd fn Commons.sum_parts(self, batches: [Batch], parts: [i128], tenant_count: Size) -> List<i128> {
  var sums = List.filled(tenant_count, i128(0))
  var wave = Wave.new(@graph, @split.bundles), tally = Tally.new()
  for batch in batches {
    wave.spread(batch, (place, holders) => tally.add(holders, parts[place]))
    tally.move_to(edit sums[batch_of(batch[0]) * batch_size..])
  }

  sums
}

// For each region, how much more each keeper that's left pays, in fractions of a byte.
fn rises_in_parts(bytes: [Int], keepers: [u32], stopped: [u32]) -> List<i128> {
  List.filled_by(bytes.size, region => {
    running = keepers[region] - stopped[region]
    if running == 0 or stopped[region] == 0 { return i128(0) }
    units = i128(bytes[region]) * units_per_byte
    units / running - units / keepers[region]
  })
}
