// Works out how much the warned tenants' bills will rise, now that their neighbors are stopped. It
// goes over the billing's own regions again, and changes nothing.
import parallel
import ./commons { Commons }
import ./counting { count_keepers }
import ./rounding { units_per_byte }
import ./splits { LoneSplit, Split }
import ./waves { Batch }

// What a collection has decided about a tenant.
pub type Verdict = within_quota | warned | stopped

// Takes a verdict for each tenant, and returns its inherited bytes if it's warned, or else 0.
pub fn inherited_bytes(commons: Commons, verdicts: [Verdict]) -> List<Int> {
  claim every bytes in result { bytes == 0 or verdicts.has(:stopped) }

  if not (verdicts.has(:stopped) and verdicts.has(:warned)) { return List.filled(verdicts.size, 0) }
  var rises = List.filled(verdicts.size, i128(0))
  add_lone_rises(commons.lone, verdicts, edit rises)
  add_region_rises(commons.split, verdicts, edit rises)

  // The nearest byte is right even if division has left a whole number just short or over.
  rises.map(rise => Int((rise + units_per_byte / 2) / units_per_byte))
}

fn add_lone_rises(lone: LoneSplit, verdicts: [Verdict], edit rises: [i128]) {
  var stopped = List.filled(lone.bytes.size, u32(0))
  for entrance in lone.entrances {
    if verdicts[entrance.tenant] is :stopped { stopped[entrance.node] += 1 }
  }

  parts = rises_in_parts(lone.bytes, lone.keeper_counts, stopped)
  for entrance in lone.entrances {
    if verdicts[entrance.tenant] is :warned { rises[entrance.tenant] += parts[entrance.node] }
  }
}

fn add_region_rises(split: Split, verdicts: [Verdict], edit rises: [i128]) {
  (stopped, _) = count_keepers(split.regions.graph, jobs_for(split, verdicts, :stopped))
  parts = rises_in_parts(split.regions.graph.bytes, split.keeper_counts, stopped)
  split.add_parts(jobs_for(split, verdicts, :warned), parts, edit rises)
}

// The billing's jobs, with just the tenants that have this verdict.
fn jobs_for(split: Split, verdicts: [Verdict], verdict: Verdict) -> List<List<Batch>> {
  parallel.map(split.jobs, batches => {
    var left = batches.map(batch => batch.filter(entrance => verdicts[entrance.tenant] == verdict))
    left.retain(batch => not batch.is_empty())
    left
  })
}

// For each region, how much more each keeper that's left pays, in fractions of a byte.
fn rises_in_parts(bytes: [Int], keepers: [u32], stopped: [u32]) -> List<i128> {
  List.filled_by(bytes.size, region => {
    running = keepers[region] - stopped[region]
    if running == 0 or stopped[region] == 0 { return i128(0) }
    units = i128(bytes[region]) * units_per_byte
    units / running - units / keepers[region]
  })
}
