// The work list of a trace. It traces for many tracers at once and a batch at a time, in short
// loops with no branch that's hard to predict. That lets the processor wait for many objects
// together, even if each tracer has only a few.
import ./bits { Bits }
import ./cells { header_words, padding, size_word }
import ./objects { Store, by_gift, null }

const batch_size = 256

// A tracer has reached an object. marking.stet says what a tracer can be.
pub data Visit { object: u32, tracer: u32 }

// A list that keeps spare room at its end, so that a loop can add to it without a branch.
pub type Visits { items: List<Visit> = [], count: Size = 0 }
  claim @count <= @items.size

pub inline fn Visits.all(self) -> [Visit] { @items[..@count] }

pub spec fn Visits.has(self, visit: Visit) -> Bool { @items[..@count].has(visit) }

pub inline fn Visits.clear(edit self) { @count = 0 }

inline fn Visits.make_room(edit self, more: Size) {
  claim @count == old @count and @all() == (old self).all()

  if @items.size - @count < more {
    @items.grow_to(@count + more, Visit { object: null, tracer: 0 })
  }
}

// Always writes the visit after the first `count` items, and only counts it if it's wanted.
inline fn add_if(edit items: [Visit], edit count: Size, visit: Visit, is_wanted: Bool) {
  claim count <= items.size and count == old count + Int(is_wanted)
  claim every other: Visit {
    items[..count].has(other)
      == ((old items)[..old count].has(other) or (is_wanted and other == visit))
  }

  items[count] = visit
  count += Int(is_wanted)
}

pub type Frontier {
  // The objects that have been marked, and are waiting to be scanned.
  pub readonly waiting: Visits = Visits {},
  // The references that have been found, and are waiting for a verdict.
  pub readonly edges: Visits = Visits {},
  // The references that the trace has left for its caller.
  pub foreign: Visits = Visits {},
  // The last batch's slots, including the empty ones, and the tracer of each.
  targets: List<u32> = [],
  tracers: List<u32> = [],
}

pub fn Frontier.new() -> Frontier { Frontier {} }

pub fn Frontier.add_roots(edit self, roots: [Visit]) {
  claim every root in roots { @edges.has(root) }
  claim @waiting == old @waiting and @foreign == old @foreign

  @edges.make_room(roots.size)
  @edges.items[@edges.count..][..roots.size].copy_from(roots)
  @edges.count += roots.size
  prove @edges.all()[old @edges.count..] == roots
}

pub inline fn Frontier.is_done(self) -> Bool { @edges.count == 0 and @waiting.count == 0 }

pub spec fn is_labeled(labels: [u32], visit: Visit) -> Bool {
  labels.get(visit.object) == visit.tracer
}

// Its tracer has claimed the object, or else it's been left for the trace's caller.
pub spec fn is_followed(visit: Visit, foreign: Visits, labels: [u32], marked: Bits) -> Bool {
  foreign.has(visit) or (marked.contains(visit.object) and is_labeled(labels, visit))
}

// What judging the edges does to the lists and the marks: it loses nothing, and every object that
// it marks is waiting to be scanned.
pub spec fn Frontier.has_judged(
  self,
  before: Frontier,
  labels: [u32],
  marked: Bits,
  marked_before: Bits,
) -> Bool {
  (every visit: Visit {
    if before.edges.has(visit) { is_followed(visit, @foreign, labels, marked) }
  })
    and (every visit: Visit {
      if before.foreign.has(visit) { @foreign.has(visit) }
    })
    and (every visit: Visit {
      @waiting.has(visit)
        == (before.waiting.has(visit) or is_claimed(visit, labels, marked, marked_before))
    })
    and every object: u32 {
      if marked_before.contains(object) { marked.contains(object) }
    }
}

// The tracer has claimed the object since the marks were `before`.
pub spec fn is_claimed(visit: Visit, labels: [u32], marked: Bits, before: Bits) -> Bool {
  marked.contains(visit.object) and not before.contains(visit.object) and is_labeled(labels, visit)
}

// Claims each edge's object if it has that tracer's label.
pub simd fn Frontier.judge_own(edit self, labels: [u32], edit marked: Bits) {
  claim @has_judged(old self, labels, marked, old marked)
  claim every object: u32 {
    if marked.contains(object) { (old marked).contains(object) or object < labels.size }
  }

  @waiting.make_room(@edges.count)
  @foreign.make_room(@edges.count)
  edit waiting = @waiting.items[..]
  edit foreign = @foreign.items[..]
  var waiting_count = @waiting.count, foreign_count = @foreign.count
  for at, edge in @edges.all() {
    invariant every visit in (old @edges).all()[..at] {
      foreign[..foreign_count].has(visit)
        or (marked.contains(visit.object) and is_labeled(labels, visit))
    }

    is_own = labels[edge.object] == edge.tracer
    is_new = is_own & (not marked.has(edge.object))
    marked.add_if(edge.object, is_own)
    add_if(edit waiting, edit waiting_count, edge, is_new)
    add_if(edit foreign, edit foreign_count, edge, not is_own)
  }

  @waiting.count = waiting_count
  @foreign.count = foreign_count
  @edges.clear()
}

// Claims each edge's object if it isn't marked.
pub simd fn Frontier.judge_any(edit self, edit labels: [u32], edit marked: Bits) {
  claim @has_judged(old self, labels, marked, old marked)
  claim every object: u32 {
    if marked.contains(object) { (old marked).contains(object) or object < labels.size }
  }

  claim every object: u32 {
    if (old marked).contains(object) { labels.get(object) == (old labels).get(object) }
  }

  claim every visit: Visit {
    if @foreign.has(visit) { (old @foreign).has(visit) or marked.contains(visit.object) }
  }

  @waiting.make_room(@edges.count)
  @foreign.make_room(@edges.count)
  edit waiting = @waiting.items[..]
  edit foreign = @foreign.items[..]
  var waiting_count = @waiting.count, foreign_count = @foreign.count
  for at, edge in @edges.all() {
    invariant every object: u32 {
      if (old marked).contains(object) {
        marked.contains(object) and labels.get(object) == (old labels).get(object)
      }
    }

    invariant every visit in (old @edges).all()[..at] {
      foreign[..foreign_count].has(visit)
        or (marked.contains(visit.object) and is_labeled(labels, visit))
    }

    is_new = not marked.has(edge.object)
    marked.add(edge.object)

    // An `if` here would be a branch that's hard to predict.
    label = [labels[edge.object], edge.tracer][Int(is_new)]
    labels[edge.object] = label
    add_if(edit waiting, edit waiting_count, edge, is_new)
    add_if(edit foreign, edit foreign_count, edge, label != edge.tracer)
  }

  @waiting.count = waiting_count
  @foreign.count = foreign_count
  @edges.clear()
}

// The objects that will be scanned next. Taking the newest keeps the list short.
pub inline fn Frontier.batch(self) -> [Visit] { @waiting.all().last_items(batch_size) }

// Every reference of the visit's object is among these, for the same tracer.
pub spec fn Visits.has_edges_of(self, store: Store, visit: Visit) -> Bool {
  every to: u32 {
    if store.refers(visit.object, to) { @has(Visit { object: to, tracer: visit.tracer }) }
  }
}

// Finds the batch's edges and starts loading their labels. It adds each object's size to its
// tracer's item of `bytes`.
pub simd fn Frontier.scan_batch(edit self, store: Store, labels: [u32], edit bytes: [Int]) {
  claim every visit: Visit {
    (old @waiting).has(visit) == (@waiting.has(visit) or (old self).batch().has(visit))
  }

  claim every visit in (old self).batch() {
    visit.tracer < bytes.size and @edges.has_edges_of(store, visit)
  }

  claim @foreign == old @foreign

  batch = @waiting.all().last_items(batch_size)
  for visit in batch { store.prefetch(visit.object) }
  @targets.grow_to(batch.size * padding, null)
  @tracers.grow_to(batch.size * padding, 0)
  (count, has_large) = copy_slots(store, batch, edit @targets, edit @tracers, edit bytes)
  @edges.add_each(@targets[..count], @tracers[..count], labels)
  if has_large { @edges.add_large(store, labels, batch) }
  @waiting.count -= batch.size
}

// Lists the slots of the objects that have only a few, each beside its tracer. Returns how many
// those are, and whether any object was left out.
inline fn copy_slots(
  store: Store,
  batch: [Visit],
  edit targets: [u32],
  edit tracers: [u32],
  edit bytes: [Int],
) -> (Size, Bool) {
  claim result.0 <= targets.size and result.0 <= tracers.size
  claim every visit in batch {
    visit.tracer < bytes.size
      and if store.cells.width(visit.object) > header_words + padding {
        result.1
      } else {
        are_copied(store, visit, targets, tracers, result.0)
      }
  }

  words = store.cells.words[..]
  var count: Size = 0, has_large = false
  for at, visit in batch {
    invariant every earlier in batch[..at] {
      earlier.tracer < bytes.size
        and if store.cells.width(earlier.object) > header_words + padding {
          has_large
        } else {
          are_copied(store, earlier, targets, tracers, count)
        }
    }

    address = store.cells.address_of(visit.object)
    slot_count = Size(store.cells.width_of(visit.object) - header_words)
    bytes[visit.tracer] += words[address + size_word]
    if slot_count > padding {
      has_large = true
      continue
    }

    // It's quicker to copy too many words than to count them out.
    spec old_targets = targets
    spec old_tracers = tracers
    targets[count..count + padding].copy_from(words[address + header_words..][..padding])
    tracers[count..count + padding].fill(visit.tracer)
    prove every place in 0..count {
      targets[place] == old_targets[place] and tracers[place] == old_tracers[place]
    }

    prove every position in 0..store.slot_count(visit.object) {
      position < slot_count
        and targets[count + position] == store.target(visit.object, position)
        and tracers[count + position] == visit.tracer
    }

    count += slot_count
  }

  (count, has_large)
}

spec fn are_copied(store: Store, visit: Visit, targets: [u32], tracers: [u32], count: Int) -> Bool {
  every to: u32 {
    if store.refers(visit.object, to) {
      any at in 0..count { targets.get(at) == to and tracers.get(at) == visit.tracer }
    }
  }
}

fn Visits.add_large(edit self, store: Store, labels: [u32], batch: [Visit]) {
  claim every visit: Visit {
    if (old self).has(visit) { @has(visit) }
  }

  claim every visit in batch {
    if store.cells.width(visit.object) > header_words + padding { @has_edges_of(store, visit) }
  }

  for visit in batch {
    if store.cells.width_of(visit.object) > header_words + padding {
      @add_all(store.targets_of(visit.object), visit.tracer, labels)
    }
  }
}

// This and `add_all` add the targets that are objects.
inline fn Visits.add_each(edit self, targets: [u32], tracers: [u32], labels: [u32]) {
  claim every visit: Visit {
    if (old self).has(visit) { @has(visit) }
  }

  claim every at, object in targets {
    if object > by_gift {
      tracers.get(at) is some(tracer) and @has(Visit { object, tracer })
    }
  }

  @make_room(targets.size)
  edit items = @items[..]
  var count = @count
  for at, object in targets {
    labels.prefetch(object)
    add_if(edit items, edit count, Visit { object, tracer: tracers[at] }, object > by_gift)
  }

  @count = count
}

inline fn Visits.add_all(edit self, targets: [u32], tracer: u32, labels: [u32]) {
  claim every visit: Visit {
    if (old self).has(visit) { @has(visit) }
  }

  claim every object in targets {
    if object > by_gift { @has(Visit { object, tracer }) }
  }

  @make_room(targets.size)
  edit items = @items[..]
  var count = @count
  for object in targets {
    labels.prefetch(object)
    add_if(edit items, edit count, Visit { object, tracer }, object > by_gift)
  }

  @count = count
}
