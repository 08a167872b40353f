// The mark phase of a collection, which traces one tenant's roots at a time.
import ./objects { Slot, Store, null, unmarked }

// How many places ahead in the queue to start loading an object, and then its slots.
const object_lookahead = 16
const slots_lookahead = 8

// Tenants are numbered from 0 for the length of a collection.
pub fn tenant_mark(tenant: Size) -> u32 { u32(1 + tenant) }

pub fn mark_count(tenant_count: Size) -> Size { 1 + tenant_count }

pub type Marker {
  pub readonly marks: List<u32>,
  // The objects that have been marked and are waiting to be scanned. It has room for all of them.
  queue: List<u32>,
}

pub fn Marker.new(store: Store) -> Marker {
  count = store.objects.size
  Marker { marks: List.filled(count, unmarked), queue: List.filled(count, null) }
}

// Marks what a tenant's roots reach. It doesn't scan what an earlier tenant has marked.
pub fn Marker.trace_tenant(edit self, store: Store, tenant: Size, roots: [Slot]) {
  mark = tenant_mark(tenant)

  // With null marked, an empty slot needs no test of its own.
  @marks[null] = mark
  var head = 0, tail = @visit(roots, mark, 0)
  while head < tail {
    if head + object_lookahead < tail { store.objects.prefetch(@queue[head + object_lookahead]) }
    if head + slots_lookahead < tail {
      store.slots.prefetch(store.objects[@queue[head + slots_lookahead]].first_slot)
    }

    tail = @visit(store.slots_of(@queue[head]), mark, tail)
    head += 1
  }

  @marks[null] = unmarked
}

// Marks the slots' targets and queues the new ones. Returns the new end of the queue.
inline fn Marker.visit(edit self, slots: [Slot], mark: u32, queued: Int) -> Int {
  var tail = queued
  for slot in slots {
    previous = replace(edit @marks[slot.target], mark)

    // Whether an object is new is hard to predict, so this does without a branch.
    @queue[tail] = slot.target
    tail += Int(previous == unmarked)
  }

  tail
}
