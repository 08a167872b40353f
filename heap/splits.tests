import random
import ./graph { Graph }
import ./shares { Ledger }

const tenant_count = 300

fn random_regions(seed: u32) -> (Regions, List<Entrance>) {
  var rng = random.new(seed), graph = Graph {}
  count = 1 + rng.below(100)
  for region in 0..count {
    later = region + 1 + rng.below(20)
    if later < count { graph.edges.push(u32(later)) }
    graph.end_node(rng.below(1000))
  }

  var entrances =
    List.filled_by(tenant_count, n => Entrance { tenant: u32(n), node: u32(rng.below(count)) })
  rng.shuffle(edit entrances)
  is_held = List.filled_by(count, _ => rng.below(2) == 0)
  (Regions { graph, is_held, heads: [], of_component: [] }, entrances)
}

// The heaps that are compared with the plain version are too small to get more than one job.
test "several jobs charge exactly what one would" (seed: u32) {
  (regions, entrances) = random_regions(seed)
  whole = Split.in_jobs(regions, entrances, tenant_count, 1)
  var alone = Ledger.new(tenant_count)
  alone.charge(whole)
  for job_count in 2..=most_jobs {
    dealt = Split.in_jobs(regions, entrances, tenant_count, job_count)
    var together = Ledger.new(tenant_count)
    together.charge(dealt)
    expect dealt.keeper_counts == whole.keeper_counts and together == alone
  }
}
