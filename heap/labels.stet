// A label is a word that the collector keeps for each object. It has one of three forms:
//
// - A tracer's number, which is below `tag`. That tracer has claimed the object. If the object
//   isn't marked, this is only a hint of who should claim it.
// - For an object in a summary, `tag`, then the summary's number, and a last bit that's set if the
//   object is the head or is in a cycle with it.
// - For an object that the search for shared objects has copied, `tag` plus its node. That keeps a
//   giver from taking it for its own.
//
// The last two look alike. `Summaries.covered` and `Search.has_node` say which an object has. Any
// other object's label with `tag` is left over from before, and matches no tracer.

pub const tag: u32 = 1 << 31

// The label of an object that no tracer is expected to claim.
pub const no_tracer: u32 = 0xffff_ffff

pub inline fn summary_label(number: u32, is_head: Bool) -> u32 {
  tag + number * 2 + u32(Int(is_head))
}

pub inline fn summary_in(label: u32) -> u32 { (label - tag) / 2 }

// Like `summary_in`, for any label.
pub spec fn named_by(label: u32) -> u32 { label % tag / 2 }

pub inline fn is_head(label: u32) -> Bool { label % 2 == 1 }

// This takes any label, and no branch.
pub inline fn names_summary(label: u32, number: u32) -> Bool {
  label / 2 == summary_label(number, is_head: true) / 2
}

pub inline fn node_label(node: u32) -> u32 { tag + node }

pub inline fn node_in(label: u32) -> u32 { label - tag }
