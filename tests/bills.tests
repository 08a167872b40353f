import tenantheap { TenantHeap }

test "what two tenants reach is shared, and the rest is private" {
  var heap = TenantHeap.new()
  ann = heap.add_tenant()
  bo = heap.add_tenant()
  anns = heap.allocate(1, slots: 1)
  bos = heap.allocate(20, slots: 1)
  common = heap.allocate(300, slots: 1)
  heap.set(anns, 0, common)
  heap.set(bos, 0, common)
  heap.set(common, 0, heap.allocate(4000))
  _ = heap.hold(ann, anns)
  _ = heap.hold(bo, bos)

  report = heap.collect()
  expect report.shared_bytes == 4300
  expect report.bills[ann].private_bytes == 1 and report.bills[bo].private_bytes == 20
}

test "a very long shared chain doesn't overflow the stack" {
  var heap = TenantHeap.new()
  var head = heap.allocate(2)
  for _ in 1..200_000 {
    link = heap.allocate(2, slots: 1)
    heap.set(link, 0, head)
    head = link
  }

  for _ in 0..2 { _ = heap.hold(heap.add_tenant(), head) }
  expect heap.collect().shared_bytes == 400_000
}
