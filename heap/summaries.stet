// What a collection remembers about the shared regions, so that the next needn't trace them again.
//
// A summary stands for a set of objects that can all be reached from its head. Whoever reaches the
// head keeps all its bytes, and reaches its exits. That stays true until one of the objects is
// written to. A summary says nothing about who keeps it, which every collection finds afresh.
import ./bits { Bits }
import ./labels { is_head, named_by, names_summary, summary_in, summary_label, tag }
import ./objects { Store, by_gift }

// A label has room for this many numbers.
const max_summaries = 1 << 30

// How many objects ahead to start loading one.
const lookahead = 16

// Fewer vacant summaries than this cost a collection too little to be worth closing up.
const least_to_pack = 1024

pub data Summary {
  // The first is the head. A vacant summary has none.
  objects: List<u32> = [],
  // The other objects that these refer to.
  exits: List<u32> = [],
  bytes: Int = 0,
  is_stale: Bool = false,
}

pub spec fn Summary.has(self, object: u32) -> Bool { @objects.has(object) }

// Its exits leave nothing out.
pub spec fn Summary.is_sealed(self, store: Store) -> Bool {
  every from: u32 {
    every to: u32 {
      if @has(from) and store.refers(from, to) { @has(to) or @exits.has(to) }
    }
  }
}

pub type Summaries {
  pub readonly all: List<Summary> = [],
  // The objects that are in a summary. Newer objects may be beyond its end.
  pub readonly covered: Bits = Bits {},
  vacant: List<u32> = [],
  stale: List<u32> = [],
}
  claim @all.size <= max_summaries
  // The objects in the summaries are covered, and none is in two.
  claim every number: u32 {
    every object: u32 {
      if @has(number, object) { @covered.contains(object) }
    }
  }
  claim every a: u32 {
    every b: u32 {
      every object: u32 {
        if @has(a, object) and @has(b, object) { a == b }
      }
    }
  }
  claim every number in @vacant { number < @all.size and @all[number].objects.is_empty() }
  claim every j in 0..@vacant.size {
    every i in 0..j { @vacant[i] != @vacant[j] }
  }
  claim every number, summary in @all {
    if summary.is_stale { @stale.has(u32(number)) }
  }

pub spec fn Summaries.has(self, number: u32, object: u32) -> Bool {
  number < @all.size and @all[number].has(object)
}

// Each summarized object's label names its summary.
pub spec fn Summaries.agree_with(self, labels: [u32]) -> Bool {
  every object: u32 {
    if @covered.contains(object) {
      object < labels.size and labels[object] >= tag and @has(named_by(labels[object]), object)
    }
  }
}

pub spec fn Summaries.cover_no_more_than(self, before: Summaries) -> Bool {
  every object: u32 {
    if @covered.contains(object) { before.covered.contains(object) }
  }
}

// Some summaries may have been removed since, and nothing else has changed.
pub spec fn Summaries.is_part_of(self, before: Summaries) -> Bool {
  @all.size == before.all.size
    and (every number, summary in @all { summary == before.all[number] or summary == Summary {} })
    and @cover_no_more_than(before)
    and every number: u32 {
      every object: u32 {
        if before.has(number, object) and @covered.contains(object) { @has(number, object) }
      }
    }
}

// Every summary that isn't known to be stale still has all its exits.
pub spec fn Summaries.are_sealed(self, store: Store) -> Bool {
  every summary in @all { summary.is_stale or summary.is_sealed(store) }
}

pub spec fn Summaries.are_fresh(self, store: Store) -> Bool {
  every summary in @all { summary.is_sealed(store) }
}

// The object is in a summary that the next collection will take as true.
pub spec fn Summaries.rely_on(self, object: u32) -> Bool {
  any summary in @all { summary.has(object) and not summary.is_stale }
}

// They're the same summaries, though more of them may be stale.
pub spec fn Summaries.are_no_fresher_than(self, before: Summaries) -> Bool {
  @all.size == before.all.size and every number, summary in before.all {
    @all[number] == summary or @all[number] == Summary { ..summary, is_stale: true }
  }
}

pub fn Summaries.new() -> Summaries {
  claim result.all.is_empty() and every object: u32 { not result.covered.contains(object) }

  Summaries {}
}

// This has to be called whenever a slot is written.
pub inline fn Summaries.note_write(edit self, labels: [u32], object: u32) {
  proved require @agree_with(labels)
  claim @agree_with(labels) and @all.size == old @all.size
  claim every number, summary in old @all {
    @all[number] == Summary { ..summary, is_stale: summary.is_stale or summary.has(object) }
  }

  if object / 64 < @covered.words.size and @covered.has(object) {
    @note_stale(summary_in(labels[object]))
  }
}

fn Summaries.note_stale(edit self, number: u32) {
  if not replace(edit @all[number].is_stale, true) { @stale.push(number) }
}

// Starts a collection.
pub fn Summaries.drop_stale(edit self, store: Store) {
  proved require @are_sealed(store)
  claim @are_fresh(store) and @is_part_of(old self)
  claim every summary in @all { not summary.is_stale }

  @covered.grow_to(store.index_count())
  for at in 0..@stale.size {
    invariant @is_part_of(old self) and @are_sealed(store) and @stale == old @stale

    _ = @remove(@stale[at])
  }

  @stale.clear()
}

// Returns the summary's objects, whose labels no longer mean anything.
pub fn Summaries.remove(edit self, number: u32) -> List<u32> {
  claim @is_part_of(old self) and @stale == old @stale
  claim number < @all.size
    and @all == (old @all).with_item_at(number, Summary {})
    and result == (old @all)[number].objects
  claim every object: u32 {
    @covered.contains(object) == ((old @covered).contains(object) and not result.has(object))
  }

  summary = replace(edit @all[number], Summary {})
  @covered.remove_each(summary.objects)
  if not summary.objects.is_empty() { @vacant.push(number) }
  summary.objects
}

// The first head_count objects have to reach each other and all the rest, and none can be in a
// summary already. Returns the new summary's number, or none if there's no room for it. Its exits,
// if it has any, have to be set next.
pub fn Summaries.add(
  edit self,
  edit labels: [u32],
  objects: [u32],
  head_count: Size,
  bytes: Int,
) -> u32? {
  require 0 < head_count <= objects.size
  require objects.all(object => not @covered.has(object))
  proved require @agree_with(labels)
  claim @agree_with(labels)
  claim if result is none { identical(self, old self) and labels == old labels }
  claim if result is some(number) {
    @all.get(number)?.objects == objects
      and (old @all).get(number)?.objects.is_empty() != false
      and @all.size == max(old @all.size, number + 1)
      and number <= old @all.size
      and (every other, summary in old @all { other == number or @all[other] == summary })
      and (every object: u32 {
        @covered.contains(object) == ((old @covered).contains(object) or objects.has(object))
      })
      and every object: u32 {
        objects.has(object) or labels.get(object) == (old labels).get(object)
      }
  }

  if @vacant.is_empty() and @all.size == max_summaries { return none }
  number = @vacant.pop() else u32(@all.size)
  for at, object in objects {
    invariant every other: u32 {
      if objects[..at].has(other) {
        @covered.contains(other)
          and other < labels.size
          and labels[other] >= tag
          and named_by(labels[other]) == number
      } else {
        @covered.contains(other) == (old @covered).contains(other)
          and labels.get(other) == (old labels).get(other)
      }
    }

    @covered.add(object)
    labels[object] = summary_label(number, is_head: at < head_count)
  }

  @all.grow_to(number + 1, Summary {})
  @all[number] = Summary { objects: copy objects, bytes }
  number
}

pub fn Summaries.set_exits(edit self, number: u32, take exits: List<u32>) {
  claim @covered == old @covered and number < @all.size
  claim @all
    == (old @all).with_item_at(number, Summary { ..(old @all)[number], exits: @all[number].exits })
  claim every exit in exits { @all[number].exits.has(exit) }

  exits.sort()
  exits.dedup()
  exits.shrink_to_fit()
  @all[number].exits = exits
}

// A collection spends time on each summary, even a vacant one. So this renumbers them once most are
// vacant, and moves their items of `counts` to match.
pub fn Summaries.pack(edit self, store: Store, edit labels: [u32], edit counts: [u32]) {
  proved require @agree_with(labels) and @are_fresh(store)
  claim @agree_with(labels) and @are_fresh(store)
  claim every object: u32 {
    if @covered.contains(object) { (old @covered).contains(object) }
  }

  if @vacant.size < max(@all.size / 2, least_to_pack) { return }
  sparse = replace(edit self, Summaries.new())
  @covered.grow_to(store.index_count())
  for old_number, summary in sparse.all {
    invariant @agree_with(labels) and @are_fresh(store)

    if summary.objects.is_empty() { continue }
    head_count = summary.objects.count(object => is_head(labels[object]))
    number =
      @add(edit labels, summary.objects, head_count, summary.bytes) else panic("they fitted before")
    @set_exits(number, summary.exits)
    counts[number] = counts[old_number]
  }
}

// Returns the references that a summary's objects have to others.
pub fn Summaries.find_exits(self, store: Store, labels: [u32], number: u32) -> List<u32> {
  proved require @agree_with(labels)
  claim every from: u32 {
    every to: u32 {
      if @has(number, from) and store.refers(from, to) { @has(number, to) or result.has(to) }
    }
  }

  objects = @all[number].objects
  var exits = List<u32>()
  for at, object in objects {
    invariant every from in objects[..at] {
      every to: u32 {
        if store.refers(from, to) { @has(number, to) or exits.has(to) }
      }
    }

    if objects.get(at + lookahead) is some(later) { store.prefetch(later) }
    targets = store.targets_of(object)
    for position, target in targets {
      invariant every to in targets[..position] {
        to <= by_gift or @has(number, to) or exits.has(to)
      }

      is_inside = @covered.has(target) & names_summary(labels[target], number)
      if (target > by_gift) & (not is_inside) { exits.push(target) }
    }
  }

  exits
}
