// One collection stops half of a large server's tenants, and reclaims their memory.
import tenantheap { TenantHeap }
import ../support/checks { check }
import ../support/heaps { allocate_tree, ample }
import ../support/timing { timed_collect }

fn main() {
  var heap = TenantHeap.new()
  tenants = List.filled_by(10_000, at => heap.add_tenant([19_999, ample][at % 2]))
  for tenant in tenants {
    _ = heap.hold(tenant, allocate_tree(edit heap, 400, bytes: 50, slots: 2)[0])
  }

  (first, time) = timed_collect(edit heap)
  Console.print("{time}")
  check(time <= 1s, "stopping them took {time}")
  over_quota = List.filled_by(5000, at => tenants[at * 2])
  check(Set.of(first.stopped) == Set.of(over_quota), "who was stopped")
  check(first.live_bytes == 200_000_000 and first.freed_bytes == 0, "the live and freed bytes")
  check(first.reclaimed_bytes == 100_000_000, "the reclaimed bytes")
  check(heap.allocated_bytes() == 100_000_000, "the allocated bytes")

  second = heap.collect()
  check(second.bills.values().map(bill => bill.total()) == List.filled(5000, 20_000), "the bills")
  check(second.freed_bytes == 0 and second.reclaimed_bytes == 0, "bytes were counted again")
}
