// The mark phase of a collection, which traces one tenant's roots at a time.
//
// Each object is scanned once, by the first tenant to reach it. A later tenant that gets there only
// records the meeting. An object is shared exactly if it can be reached from a meeting, so private
// objects cost no more than they would in a collector that didn't bill.
import ./bits { Bits }
import ./objects { Slot, Store, by_gift, null, ordinary }

// How many places ahead in the queue to start loading an object.
const object_lookahead = 32

// A live object's mark says who pays for it. Tenants are numbered from 0 for one collection.
const unmarked: u32 = 0
pub const shared_mark: u32 = 1
const unbilled_gift_mark: u32 = 2
const first_tenant_mark: u32 = 3

pub fn private_mark(tenant: Size) -> u32 { u32(first_tenant_mark + 2 * tenant) }

pub fn gift_mark(giver: Size) -> u32 { private_mark(giver) + 1 }

fn tenant_of(mark: u32) -> u32 { (mark - first_tenant_mark) / 2 }

// Two tenants both reached this object.
pub data Meeting { object: u32, earlier: u32, later: u32 }

pub type Marker {
  pub readonly marks: List<u32>,
  pub readonly meetings: List<Meeting> = [],
  // The references by way of gifts that have been seen. No trace follows them by itself.
  pub readonly gift_slots: List<Slot> = [],
  // The objects that have been marked and are waiting to be scanned. It has room for all of them.
  queue: List<u32>,
}

pub fn Marker.new(store: Store) -> Marker {
  count = store.index_count()
  Marker { marks: List.filled(count, unmarked), queue: List.filled(count, null) }
}

// Marks what a tenant's roots reach. It doesn't scan what an earlier tenant has marked.
pub fn Marker.trace_tenant(edit self, store: Store, tenant: Size, roots: [Slot]) {
  mark = private_mark(tenant)

  // With null marked, an empty slot needs no test of its own.
  @marks[null] = mark
  var head = 0, tail = 0

  // What one root reaches tends to be close together, so another is taken only when the queue is
  // too short to prefetch from.
  for at in 0..roots.size {
    if roots[at].gift == ordinary {
      tail = @visit(roots[at].target, mark, tail)
    } else {
      @gift_slots.push(roots[at])
    }

    left_waiting = if at + 1 < roots.size { object_lookahead } else { 0 }
    while tail - head > left_waiting {
      @prefetch(store, head, tail)
      object = @queue[head]
      for position, target in store.targets_of(object) {
        if target == by_gift {
          @gift_slots.push(store.slot(object, position))
        } else {
          tail = @visit(target, mark, tail)
        }
      }

      head += 1
    }
  }

  @marks[null] = unmarked
}

inline fn Marker.prefetch(self, store: Store, head: Int, tail: Int) {
  if head + object_lookahead < tail {
    store.cells.words.prefetch(store.cells.address_of(@queue[head + object_lookahead]))
  }
}

// Marks an object, and queues it if it's new. Returns the new end of the queue.
inline fn Marker.visit(edit self, object: u32, mark: u32, tail: Int) -> Int {
  // Taking over another tenant's mark means that a thousand references to one shared prototype
  // record just one meeting.
  previous = replace(edit @marks[object], mark)
  if (previous != unmarked) & (previous != mark) {
    @meetings.push(Meeting { object, earlier: tenant_of(previous), later: tenant_of(mark) })
  }

  // Whether an object is new is hard to predict, so this does without a branch.
  @queue[tail] = object
  tail + Int(previous == unmarked)
}

// Returns the marked objects, and the total size of those that have each mark.
pub fn Marker.totals(self, store: Store, tenant_count: Size) -> (Bits, List<Int>) {
  var marked = Bits.new(@marks.size), bytes_by_mark = List.filled(private_mark(tenant_count), 0)
  for object, mark in @marks {
    if mark == unmarked { continue }
    marked.add(u32(object))
    bytes_by_mark[mark] += store.size_of(u32(object))
  }

  (marked, bytes_by_mark)
}

pub fn Marker.mark_shared(edit self, object: u32) { @marks[object] = shared_mark }

pub fn Marker.add_gift_slot(edit self, slot: Slot) { @gift_slots.push(slot) }

// Marks what a gift keeps alive. Returns false if some tenant holds the object anyway.
pub fn Marker.trace_gift(edit self, store: Store, object: u32) -> Bool {
  @replace_marks(store, object, unmarked, unbilled_gift_mark)
  @marks[object] == unbilled_gift_mark
}

// Bills a giver for what its traced gift keeps alive, apart from what's been billed already.
pub fn Marker.charge_gift(edit self, store: Store, object: u32, giver: Size) {
  @replace_marks(store, object, unbilled_gift_mark, gift_mark(giver))
}

// Changes the mark of each object that can be reached from start through those marked `from`.
fn Marker.replace_marks(edit self, store: Store, start: u32, from: u32, to: u32) {
  if @marks[start] != from { return }
  @marks[start] = to
  @queue[0] = start
  var head = 0, tail = 1
  while head < tail {
    @prefetch(store, head, tail)
    object = @queue[head]
    for position, target in store.targets_of(object) {
      if target == by_gift {
        // An object's gifts are noted when it's first marked, and not again.
        if from == unmarked { @gift_slots.push(store.slot(object, position)) }
      } else if target != null and @marks[target] == from {
        @marks[target] = to
        @queue[tail] = target
        tail += 1
      }
    }

    head += 1
  }
}
