// Charges each region's bytes to the tenants that keep it, in equal parts.
import ./bits { Bits }
import ./graph { Entrance }
import ./rounding { units_per_byte }
import ./splits { LoneSplit, Split }

// What each tenant owes so far.
pub type Ledger {
  // For the regions that it keeps with others, in fractions of a byte.
  shares: List<i128>,
  // For the regions that it turns out to hold alone.
  pub readonly sole_bytes: List<Int>,
  // For those that only its gifts turn out to reach.
  pub readonly given_bytes: List<Int>,
  // The total size of the regions that have several keepers.
  pub readonly shared_bytes: Int = 0,
}

pub fn Ledger.new(tenant_count: Size) -> Ledger {
  Ledger {
    shares: List.filled(tenant_count, i128(0)),
    sole_bytes: List.filled(tenant_count, 0),
    given_bytes: List.filled(tenant_count, 0),
  }
}

pub fn Ledger.share_bytes(self) -> List<Int> { rounding.to_whole_bytes(@shares) }

pub fn Ledger.charge(edit self, split: Split) {
  parts = @divide(split.regions.graph.bytes, split.keeper_counts)
  split.add_parts(split.jobs, parts, edit @shares)
  @charge_sole_keepers(split)
}

// If a region has one keeper, so does every region on the way to it from that tenant's entrance.
fn Ledger.charge_sole_keepers(edit self, split: Split) {
  Split { regions, entrances, keeper_counts, .. } = split
  var waiting = entrances.filter(entrance => keeper_counts[entrance.node] == 1)
  var charged = Bits.new(keeper_counts.size)
  while waiting.pop() is some(entrance) {
    region = entrance.node
    if keeper_counts[region] != 1 or charged.has(region) { continue }
    charged.add(region)
    edit bytes = if regions.is_held[region] { @sole_bytes } else { @given_bytes }
    bytes[entrance.tenant] += regions.graph.bytes[region]
    for node in regions.graph.targets_of(region) { waiting.push(Entrance { ..entrance, node }) }
  }
}

pub fn Ledger.charge_lone(edit self, lone: LoneSplit) {
  parts = @divide(lone.bytes, lone.keeper_counts)
  for entrance in lone.entrances {
    if lone.keeper_counts[entrance.node] == 1 {
      @sole_bytes[entrance.tenant] += lone.bytes[entrance.node]
    } else {
      @shares[entrance.tenant] += parts[entrance.node]
    }
  }
}

// Returns one keeper's part of each region that has several, and counts those as shared.
fn Ledger.divide(edit self, bytes: [Int], keeper_counts: [u32]) -> List<i128> {
  // The parts are equal, and each is short by less than a unit, as the rounding expects.
  claim every region, part in result {
    count = keeper_counts[region]
    if count >= 2 and bytes[region] >= 0 {
      0 <= bytes[region] * units_per_byte - part * count < count
    }
  }

  List.filled_by(bytes.size, region => {
    if keeper_counts[region] < 2 { return i128(0) }
    @shared_bytes += bytes[region]
    i128(bytes[region]) * units_per_byte / keeper_counts[region]
  })
}
