import random
import ./graph { Graph }

const tenant_count = 300

fn random_regions(seed: u32) -> Regions {
  var rng = random.new(seed), graph = Graph {}
  count = 1 + rng.below(100)
  for region in 0..count {
    later = region + 1 + rng.below(20)
    if later < count { graph.edges.push(u32(later)) }
    graph.end_node(rng.below(1000))
  }

  var entrances =
    List.filled_by(tenant_count, n => Entrance { tenant: u32(n), node: u32(rng.below(count)) })
  rng.shuffle(edit entrances)
  is_held = List.filled_by(count, _ => rng.below(2) == 0)
  Regions { graph, entrances, is_held, heads: [], of_component: [] }
}

// The heaps that are compared with the plain version are too small to get more than one job.
test "several jobs charge exactly what one would" (seed: u32) {
  regions = random_regions(seed)
  var alone = Ledger.new(tenant_count)
  holder_counts = alone.split_in_jobs(regions, 1).holder_counts
  for job_count in 2..=most_jobs {
    var together = Ledger.new(tenant_count)
    expect together.split_in_jobs(regions, job_count).holder_counts == holder_counts
    expect together == alone
  }
}
