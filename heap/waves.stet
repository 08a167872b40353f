// Finds which regions tenants keep, a batch of 64 at a time. They're the bits of a word that's
// passed down the graph.
import random
import ./bundles { Bundles, Gate }
import ./graph { Entrance, Graph }

pub const batch_size = 64

// How many entrances ahead to start loading one's region.
const lookahead = 16

// All the entrances of a batch's tenants. It has at least one.
pub type Batch = List<Entrance>

pub inline fn batch_of(entrance: Entrance) -> Int { entrance.tenant / batch_size }

// Returns each job's batches. They're shuffled, so that the first few are a fair sample.
pub fn deal(entrances: [Entrance], tenant_count: Size, job_count: Size) -> List<List<Batch>> {
  var batches = List.filled(tenant_count.ceil_div(batch_size), List<Entrance>())
  for entrance in entrances { batches[batch_of(entrance)].push(entrance) }
  batches.retain(batch => not batch.is_empty())
  var rng = random.new(1), jobs = List.filled(job_count, List<Batch>())
  rng.shuffle(edit batches)
  for at, batch in take batches { jobs[at % job_count].push(batch) }
  jobs
}

// One batch's progress down the graph. It has a bit for each region that's waiting, and one for
// each word that has any of those, so that it can skip quickly over what the batch doesn't keep.
pub type Wave {
  graph: read Graph,
  bundles: read Bundles,
  keepers: List<u64>,
  waiting: List<u64>,
  busy_words: List<u64>,
  // The keepers of each bundle's head, and the bundles that have any.
  head_keepers: List<u64>,
  entered: List<u32> = [],
  // The gates out of those bundles that haven't been looked at.
  gates: Heap<Gate> = Heap(),
  // How many regions and edges all its batches have visited.
  pub readonly steps: Int = 0,
}

// Every edge has to lead to a region with a higher number.
pub fn Wave.new(graph: Graph, bundles: Bundles) -> Wave {
  Wave {
    graph,
    bundles,
    keepers: List.filled(graph.node_count(), u64(0)),
    waiting: List.filled(graph.node_count().ceil_div(64), u64(0)),
    busy_words: List.filled(graph.node_count().ceil_div(64 * 64), u64(0)),
    head_keepers: List.filled(bundles.heads.size, u64(0)),
  }
}

// Visits the places that the batch's tenants keep, with a bit set for each keeper. The places are
// the regions, and then the bundles. A tenant is in the visit to each region that it keeps, or else
// in the one to that region's bundle.
//
// The wave goes in rising order, so a region has all its keepers when its turn comes.
pub inline fn Wave.spread(edit self, batch: [Entrance], visit: fn(Int, u64)) {
  for at, entrance in batch {
    if batch.get(at + lookahead) is some(later) { @keepers.prefetch(later.node) }
    @bundles.prefetch(entrance.node)
    @add(entrance.node, u64(1) << (entrance.tenant % batch_size))
  }

  for group in 0..@busy_words.size {
    while @busy_words[group] != 0 {
      word = group * 64 + @busy_words[group].trailing_zeros()
      while @waiting[word] != 0 {
        region = word * 64 + @waiting[word].trailing_zeros()
        @waiting[word] &= @waiting[word] - 1
        @take_turn(region, visit)
      }

      @busy_words[group] &= @busy_words[group] - 1
    }
  }

  for bundle in @entered { @head_keepers[bundle] = 0 }
  @entered.clear()
  @gates.clear()
}

inline fn Wave.take_turn(edit self, region: Int, visit: fn(Int, u64)) {
  var keepers = replace(edit @keepers[region], 0)
  if @bundles.of(region) is some(bundle) {
    if @bundles.heads[bundle] == region {
      @enter(bundle, keepers)
      return visit(@keepers.size + bundle, keepers)
    }

    keepers &= ~@head_keepers[bundle]
    if keepers == 0 { return }
    @open_gates(region)
  }

  @pass_on(@graph.targets_of(region), keepers)
  visit(region, keepers)
}

inline fn Wave.add(edit self, region: u32, keepers: u64) {
  @keepers[region] |= keepers
  @waiting[region / 64] |= u64(1) << (region % 64)
  @busy_words[region / 4096] |= u64(1) << (region / 64 % 64)
}

inline fn Wave.pass_on(edit self, targets: [u32], keepers: u64) {
  for target in targets { @add(target, keepers) }
  @steps += 1 + targets.size
}

fn Wave.enter(edit self, bundle: u32, keepers: u64) {
  @head_keepers[bundle] = keepers
  @entered.push(bundle)
  @pass_on(@bundles.exits.row(bundle), keepers)
  for number in @bundles.gates_from.row(bundle) { @gates.push(@bundles.gates[number], is_earlier) }
}

// A tenant has got to this region without its bundle's head. If it came by a gate, this is that
// gate's first target, so the others are still ahead.
inline fn Wave.open_gates(edit self, region: Int) {
  while @gates.peek() is some(gate) and gate.first <= region {
    lacking = @head_keepers[gate.from] & ~@head_keepers[gate.to]
    if lacking != 0 { @pass_on(@bundles.behind.row(gate.number), lacking) }
    @gates.pop(is_earlier)
  }
}

fn is_earlier(a: Gate, b: Gate) -> Bool { a.first < b.first }
