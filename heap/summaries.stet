// What a collection remembers about the shared regions, so that the next needn't trace them again.
//
// A summary stands for a set of objects that can all be reached from its head. Whoever reaches the
// head holds all its bytes, and reaches its exits. That stays true until one of the objects is
// written to. A summary says nothing about who holds it, which every collection finds afresh.
import ./bits { Bits }
import ./objects { Store, by_gift }

// A summarized object's label has this bit, which no tenant's number does. Next come its summary's
// number, and a last bit that's set if the object is in a cycle with the head, or is the head.
pub const tag: u32 = 1 << 31
const max_summaries = 1 << 30

// How many objects ahead to start loading one.
const lookahead = 16

pub inline fn number_in(label: u32) -> u32 { (label - tag) / 2 }

pub inline fn is_head(label: u32) -> Bool { label % 2 == 1 }

pub inline fn label_for(number: u32, is_head: Bool) -> u32 { tag + number * 2 + u32(Int(is_head)) }

pub data Summary {
  // The first is the head. A vacant summary has none.
  objects: List<u32> = [],
  // The other objects that these refer to.
  exits: List<u32> = [],
  bytes: Int = 0,
  is_stale: Bool = false,
}

pub type Summaries {
  pub readonly all: List<Summary> = [],
  // The objects that are in a summary. Newer objects may be beyond its end.
  pub readonly covered: Bits = Bits {},
  vacant: List<u32> = [],
  stale: List<u32> = [],
}

pub fn Summaries.new() -> Summaries { Summaries {} }

// This has to be called whenever a slot is written.
pub inline fn Summaries.note_write(edit self, labels: [u32], object: u32) {
  if object / 64 < @covered.words.size and @covered.has(object) {
    @note_stale(number_in(labels[object]))
  }
}

fn Summaries.note_stale(edit self, number: u32) {
  if not replace(edit @all[number].is_stale, true) { @stale.push(number) }
}

// Starts a collection.
pub fn Summaries.drop_stale(edit self, store: Store) {
  @covered.grow_to(store.index_count())
  for number in @stale.take() { _ = @remove(number) }
}

// Returns the summary's objects, whose labels no longer mean anything.
pub fn Summaries.remove(edit self, number: u32) -> List<u32> {
  summary = replace(edit @all[number], Summary {})
  for object in summary.objects { @covered.remove(object) }
  @vacant.push(number)
  summary.objects
}

// The first head_count objects have to reach each other and all the rest, and none can be in a
// summary already. Returns the new summary's number, or none if there's no room for it. Its exits,
// if it has any, have to be set next.
pub fn Summaries.add(
  edit self,
  edit labels: [u32],
  objects: [u32],
  head_count: Size,
  bytes: Int,
) -> u32? {
  require 0 < head_count <= objects.size

  if @vacant.is_empty() and @all.size == max_summaries { return none }
  number = @vacant.pop() else u32(@all.size)
  for at, object in objects {
    @covered.add(object)
    labels[object] = label_for(number, is_head: at < head_count)
  }

  @all.grow_to(number + 1, Summary {})
  @all[number] = Summary { objects: copy objects, bytes }
  number
}

pub fn Summaries.set_exits(edit self, number: u32, take exits: List<u32>) {
  exits.sort()
  exits.dedup()
  exits.shrink_to_fit()
  @all[number].exits = exits
}

// Returns the references that a summary's objects have to others.
pub fn Summaries.find_exits(self, store: Store, labels: [u32], number: u32) -> List<u32> {
  objects = @all[number].objects
  var exits = List<u32>()
  for at, object in objects {
    if objects.get(at + lookahead) is some(later) { store.prefetch(later) }
    for target in store.targets_of(object) {
      is_inside = @covered.has(target) & (labels[target] | 1 == label_for(number, is_head: true))
      if (target > by_gift) & (not is_inside) { exits.push(target) }
    }
  }

  exits
}
