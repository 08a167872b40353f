// Checks that gifts which have ended add next to nothing to later collections.
import tenantheap { Bill, TenantHeap }

const ample = 1 << 40

data Fault { what: Text }

fn main() { check_departed_giver() }

// The quickest of several, so that a busy machine doesn't count.
fn collection_time(edit heap: TenantHeap) -> Duration {
  var least = 1h
  for _ in 0..20 {
    start = Clock.monotonic()
    _ = heap.collect()
    least = min(least, Clock.monotonic() - start)
  }

  least
}

// Ann makes five million offers between two of Bo's, and goes.
fn check_departed_giver() {
  var heap = TenantHeap.new()
  ann = heap.add_tenant(ample)
  bo = heap.add_tenant(ample)
  first = heap.offer(bo, heap.allocate(100))
  object = heap.allocate(8)
  anns = List.filled_by(5_000_000, _ => heap.offer(ann, object))
  second = heap.offer(bo, heap.allocate(50))
  _ = heap.collect()
  heap.remove_tenant(ann)
  _ = heap.collect()
  for _ in 0..6 {
    bill = heap.collect().bills[bo]
    if bill != Bill { private_bytes: 0, share_bytes: 0, gift_bytes: 150 } {
      fail Fault { what: "Bo was billed {bill}" }
    }
  }

  time = collection_time(edit heap)
  if time > 1ms {
    fail Fault { what: "a collection took {time} after Ann had gone" }
  }

  gift = heap.allocate(1)
  later = List.filled_by(1000, _ => heap.offer(bo, gift))
  if anns.any(each => heap.is_in_force(each)) { fail Fault { what: "a gift of Ann's is in force" } }
  receiver = heap.add_tenant(0)
  for each in later + [first, second] { _ = heap.accept(receiver, each) }
}
