// What a collection found out about the shared objects. Inherited bytes and statements are both
// worked out from this.
import ./splits { LoneSplit, Split }

// These are the lists that the billing made anyway, so keeping them costs it nothing.
pub data Commons {
  // The graph of regions, and the summaries that were left out of it, as they were billed.
  split: Split,
  lone: LoneSplit,
  // The objects that were nodes, and each node's component.
  objects: List<u32>,
  component_of: List<u32>,
  // How many tenants keep each of the summaries that the collection has left.
  summary_counts: List<u32>,
}

pub inline fn Commons.keeper_count_at(self, node: Size) -> u32 {
  @split.keeper_counts[@split.regions.of_component[@component_of[node]]]
}
