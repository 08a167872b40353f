// How many tenants keep each object, as a collection found.
import ./bits { Bits }
import ./commons { Commons }
import ./labels { summary_in }
import ./summaries { Summaries }

pub type Census {
  pub readonly summaries: read Summaries,
  pub readonly labels: [u32],
  // The objects that have several keepers. Those include all that are in summaries.
  pub readonly shared: Bits,
  of_summary: List<u32>,
  of_object: List<u32>,
}

// The summaries and labels have to be as the collection left them.
pub fn Census.new(take commons: Commons, summaries: Summaries, labels: [u32]) -> Census {
  var shared = copy summaries.covered, of_object = List.filled(labels.size, u32(0))
  for node, object in commons.objects {
    count = commons.keeper_count_at(node)
    shared.add_if(object, count > 1)
    of_object[object] = count
  }

  Census { summaries, labels, shared, of_summary: commons.summary_counts, of_object }
}

// The object has to be live.
pub fn Census.keeper_count(self, object: u32) -> u32 {
  if @summaries.covered.has(object) { return @of_summary[summary_in(@labels[object])] }
  if @shared.has(object) { @of_object[object] } else { 1 }
}
