// Counts each region's keepers.
//
// References to a library's pieces can cut it into a million regions that all have the same
// keepers, and every wave would go through them all. So whenever the counting is slow, it pauses to
// bundle the regions by the counts so far. A few batches are usually enough to tell which belong
// together. If later tenants don't fit the bundles, they make it slow again, and get better ones.
import parallel
import ./bundles { Bundles }
import ./graph { Graph }
import ./waves { Batch, Wave }

// Returns the counts, and the bundles that it ended with.
pub fn count_keepers(graph: Graph, jobs: [List<Batch>]) -> (List<u32>, Bundles) {
  var counts = List.filled(graph.node_count(), u32(0)), bundles = Bundles.empty()
  var done = List.filled(jobs.size, 0)
  loop {
    rounds = parallel.filled_by(jobs.size, job => count_some(graph, bundles, jobs[job], done[job]))
    for job, round in rounds {
      for region, count in round.counts { counts[region] += count }
      done[job] = round.end
    }

    if done == jobs.map(batches => batches.size) { return (counts, bundles) }
    bundles = Bundles.new(graph, counts)
  }
}

// Where a job paused, and how many of the tenants since its last pause keep each region.
type Round { end: Size, counts: List<u32> }

simd fn count_some(graph: Graph, bundles: Bundles, batches: [Batch], first: Size) -> Round {
  var wave = Wave.new(graph, bundles), end = first
  var counts = List.filled(graph.node_count() + bundles.heads.size, u32(0))
  while end < batches.size {
    wave.spread(batches[end], (place, keepers) => { counts[place] += u32(keepers.count_ones()) })
    end += 1

    // The sample at least triples between pauses, so there are few even if bundles don't help.
    if end > 3 * first and is_slow(graph, wave.steps, end - first, batches.size - end) { break }
  }

  bundles.hand_down(edit counts)
  Round { end, counts }
}

// Bundling takes about as long as a pass over the graph. It's worth that once the waves have taken
// nearly as long, if the batches that are left would take longer at the same rate.
fn is_slow(graph: Graph, steps: Int, batches_done: Int, batches_left: Int) -> Bool {
  pass_steps = graph.node_count() + graph.edges.items.size
  steps > pass_steps / 2 and steps / batches_done * batches_left > pass_steps
}
