// One collection stops half of a large server's tenants, and reclaims their memory.
import tenantheap { Ref, TenantHeap }
import ../support/checks { check }
import ../support/timing { timed_collect }

// Returns the head of 20,000 bytes.
fn allocate_tree(edit heap: TenantHeap) -> Ref {
  objects = List.filled_by(400, _ => heap.allocate(50, slots: 2))
  for at in 1..objects.size { heap.set(objects[(at - 1) / 2], (at - 1) % 2, objects[at]) }
  objects[0]
}

fn main() {
  var heap = TenantHeap.new()
  tenants = List.filled_by(10_000, at => heap.add_tenant([19_999, 1 << 40][at % 2]))
  for tenant in tenants { _ = heap.hold(tenant, allocate_tree(edit heap)) }

  (first, time) = timed_collect(edit heap)
  Console.print("{time}")
  check(time <= 1s, "stopping them took {time}")
  over_quota = List.filled_by(5000, at => tenants[at * 2])
  check(Set.of(first.stopped) == Set.of(over_quota), "who was stopped")
  check(first.live_bytes == 200_000_000 and first.freed_bytes == 0, "the live and freed bytes")
  check(first.reclaimed_bytes == 100_000_000, "the reclaimed bytes")
  check(heap.allocated_bytes() == 100_000_000, "the allocated bytes")

  second = heap.collect()
  check(second.bills.values().map(bill => bill.total()) == List.filled(5000, 20_000), "the bills")
  check(second.freed_bytes == 0 and second.reclaimed_bytes == 0, "bytes were counted again")
}
