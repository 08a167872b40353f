import tenantheap { TenantHeap }
import ../support/heaps { ample, box_of }

test "what two tenants reach is shared, and the rest is private" {
  var heap = TenantHeap.new()
  ann = heap.add_tenant(ample)
  bo = heap.add_tenant(ample)
  anns = heap.allocate(1, slots: 1)
  bos = heap.allocate(20, slots: 1)
  common = heap.allocate(300, slots: 1)
  heap.set(anns, 0, common)
  heap.set(bos, 0, common)
  heap.set(common, 0, heap.allocate(4000))
  _ = heap.hold(ann, anns)
  _ = heap.hold(bo, bos)

  report = heap.collect()
  expect report.shared_bytes == 4300
  expect report.bills[ann].private_bytes == 1 and report.bills[bo].private_bytes == 20
  expect report.bills[ann].total() == 2151 and report.bills[bo].total() == 2170
}

test "a very long shared chain doesn't overflow the stack" {
  var heap = TenantHeap.new()
  var head = heap.allocate(2)
  for _ in 1..200_000 { head = box_of(edit heap, head, bytes: 2) }
  for _ in 0..2 { _ = heap.hold(heap.add_tenant(ample), head) }
  expect heap.collect().shared_bytes == 400_000
}

test "an object that's handed over is billed to its new holder" {
  var heap = TenantHeap.new()
  ann = heap.add_tenant(ample)
  bo = heap.add_tenant(ample)
  object = heap.allocate(100)
  root = heap.hold(ann, object)
  expect heap.collect().bills[ann].total() == 100

  _ = heap.hold(bo, object)
  heap.release(root)
  bills = heap.collect().bills
  expect bills[ann].total() == 0 and bills[bo].total() == 100
}

test "a tenant pays nothing toward what only its neighbors share" {
  var heap = TenantHeap.new()
  tenants = List.filled_by(3, _ => heap.add_tenant(ample))
  small = heap.allocate(30)
  huge = heap.allocate(1_000_000, slots: 1)
  heap.set(huge, 0, small)
  _ = heap.hold(tenants[0], huge)
  _ = heap.hold(tenants[1], small)
  _ = heap.hold(tenants[2], huge)
  bills = heap.collect().bills
  expect tenants.map(tenant => bills[tenant].total()) == [500_010, 10, 500_010]
}

test "holding an object many times costs the same as holding it once" {
  var heap = TenantHeap.new()
  ann = heap.add_tenant(ample)
  bo = heap.add_tenant(ample)
  object = heap.allocate(100)
  for _ in 0..9 { _ = heap.hold(ann, object) }
  _ = heap.hold(bo, object)
  expect heap.collect().bills[ann].total() == 50
}

test "odd bytes don't pile up on one tenant" {
  var heap = TenantHeap.new()
  tenants = List.filled_by(each(63, 64, 65, 200), _ => heap.add_tenant(ample))

  // Each object is a region of its own, and is too small to give every holder a byte.
  for _ in tenants {
    object = heap.allocate(7)
    for tenant in tenants { _ = heap.hold(tenant, object) }
  }

  expect heap.collect().bills.all((_, bill) => bill.total() == 7)
}

test "a heap with no tenants has no bills" {
  var heap = TenantHeap.new()
  _ = heap.allocate(5)
  report = heap.collect()
  expect report.bills.is_empty() and report.live_bytes == 0 and report.freed_bytes == 5
}

test "the largest objects are split exactly" {
  var heap = TenantHeap.new()
  tenants = List.filled_by(7, _ => heap.add_tenant(1 << 56))
  list = heap.allocate(0, slots: 70_000)
  for slot in 0..70_000 { heap.set(list, slot, heap.allocate((1 << 32) - 1)) }
  for tenant in tenants { _ = heap.hold(tenant, list) }
  expect heap.collect().bills.all((_, bill) => bill.total() == 10_000 * ((1 << 32) - 1))
}
