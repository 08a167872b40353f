// The work list of a trace. It traces for many holders at once and a batch at a time, in short
// loops with no branch that's hard to predict. That lets the processor wait for many objects
// together, even if each holder has only a few.
import ./cells { header_words, padding, size_word }
import ./objects { Store, by_gift, null }

const batch_size = 256

// A holder, which is a tenant or a gift, has reached an object.
pub data Visit { object: u32, holder: u32 }

// A list that keeps spare room at its end, so that a loop can add to it without a branch.
pub type Visits { items: List<Visit> = [], count: Size = 0 }

pub inline fn Visits.all(self) -> [Visit] { @items[..@count] }

pub inline fn Visits.clear(edit self) { @count = 0 }

inline fn Visits.make_room(edit self, more: Size) {
  if @items.size - @count < more {
    @items.grow_to(@count + more, Visit { object: null, holder: 0 })
  }
}

// What a trace makes of a reference. If it's neither of these, there's nothing more to do.
pub data Verdict { is_new: Bool, is_foreign: Bool }

pub type Frontier {
  // The objects that have been marked, and are waiting to be scanned.
  waiting: Visits = Visits {},
  // The references that have been found, and are waiting for a verdict.
  edges: Visits = Visits {},
  // The references that the trace has left for its caller.
  pub foreign: Visits = Visits {},
  // The last batch's slots, including the empty ones, and the holder of each.
  targets: List<u32> = [],
  holders: List<u32> = [],
}

pub fn Frontier.new() -> Frontier { Frontier {} }

pub fn Frontier.add_roots(edit self, roots: [Visit]) {
  @edges.make_room(roots.size)
  @edges.items[@edges.count..][..roots.size].copy_from(roots)
  @edges.count += roots.size
}

pub inline fn Frontier.is_done(self) -> Bool { @edges.count == 0 and @waiting.count == 0 }

// Each edge is written to both lists, and counted in at most one.
pub inline fn Frontier.judge_edges(edit self, judge: fn(Visit) -> Verdict) {
  @waiting.make_room(@edges.count)
  @foreign.make_room(@edges.count)
  edit waiting = @waiting.items[..]
  edit foreign = @foreign.items[..]
  var waiting_count = @waiting.count, foreign_count = @foreign.count
  for edge in @edges.all() {
    verdict = judge(edge)
    waiting[waiting_count] = edge
    waiting_count += Int(verdict.is_new)
    foreign[foreign_count] = edge
    foreign_count += Int(verdict.is_foreign)
  }

  @waiting.count = waiting_count
  @foreign.count = foreign_count
  @edges.clear()
}

// The objects that will be scanned next. Taking the newest keeps the list short.
pub inline fn Frontier.batch(self) -> [Visit] { @waiting.all().last_items(batch_size) }

// Finds the batch's edges and starts loading their labels. It adds each object's size to its
// holder's item of `bytes`.
pub simd fn Frontier.scan_batch(edit self, store: Store, labels: [u32], edit bytes: [Int]) {
  batch = @waiting.all().last_items(batch_size)
  for visit in batch { store.prefetch(visit.object) }
  @targets.grow_to(batch.size * padding, null)
  @holders.grow_to(batch.size * padding, 0)
  edit targets = @targets[..]
  edit holders = @holders[..]
  words = store.cells.words[..]
  var count = 0, has_large = false
  for visit in batch {
    address = store.cells.address_of(visit.object)
    slot_count = store.cells.width_of(visit.object) - header_words
    bytes[visit.holder] += words[address + size_word]
    if slot_count > padding {
      has_large = true
      continue
    }

    // It's quicker to copy too many words than to count them out.
    targets[count..count + padding].copy_from(words[address + header_words..][..padding])
    holders[count..count + padding].fill(visit.holder)
    count += slot_count
  }

  @edges.add_each(targets[..count], labels, at => holders[at])
  if has_large { @edges.add_large(store, labels, batch) }
  @waiting.count -= batch.size
}

fn Visits.add_large(edit self, store: Store, labels: [u32], batch: [Visit]) {
  for visit in batch {
    targets = store.targets_of(visit.object)
    if targets.size > padding { @add_each(targets, labels, _ => visit.holder) }
  }
}

// Adds the targets that are objects.
inline fn Visits.add_each(edit self, targets: [u32], labels: [u32], holder_at: fn(Int) -> u32) {
  @make_room(targets.size)
  edit items = @items[..]
  var count = @count
  for at, object in targets {
    labels.prefetch(object)
    items[count] = Visit { object, holder: holder_at(at) }
    count += Int(object > by_gift)
  }

  @count = count
}
