import tenantheap { TenantHeap }

test "a tenant is stopped one byte over its quota, and not at it" {
  var heap = TenantHeap.new()
  ann = heap.add_tenant(quota: 100)
  _ = heap.hold(ann, heap.allocate(100))
  _ = heap.allocate(5000)
  expect heap.collect().stopped.is_empty() and heap.is_running(ann)

  _ = heap.hold(ann, heap.allocate(1))
  report = heap.collect()
  expect report.stopped == [ann] and report.bills[ann].total() == 101
  expect not heap.is_running(ann) and report.reclaimed_bytes == 101

  later = heap.collect()
  expect later.freed_bytes == 0 and later.bills.is_empty() and later.stopped.is_empty()
}

test "stopping a tenant leaves what it shared, and its neighbor then pays for that" {
  var heap = TenantHeap.new()
  hog = heap.add_tenant(quota: 1000)
  bo = heap.add_tenant(quota: 1000)
  hoard = heap.allocate(5000, slots: 1)
  common = heap.allocate(100, slots: 1)
  inner = heap.allocate(20)
  heap.set(hoard, 0, common)
  heap.set(common, 0, inner)
  _ = heap.hold(hog, hoard)
  root = heap.hold(bo, common)
  report = heap.collect()
  expect report.stopped == [hog] and report.bills[bo].total() == 60

  expect heap.collect().bills[bo].total() == 120
  expect not heap.is_valid(hoard) and heap.get(heap.read_root(root), 0) == inner
}

test "a tenant that inherits too much has until the next collection to let go" {
  var heap = TenantHeap.new()
  ann = heap.add_tenant(quota: 10)
  bo = heap.add_tenant(quota: 60)
  common = heap.allocate(100)
  _ = heap.hold(ann, common)
  root = heap.hold(bo, common)
  expect heap.collect().stopped == [ann]

  lets_go = each(true, false)
  if lets_go { heap.release(root) }
  expect heap.collect().stopped.has(bo) == not lets_go
}

test "a changed quota applies to the next collection" {
  var heap = TenantHeap.new()
  ann = heap.add_tenant(quota: 0)
  expect heap.collect().stopped.is_empty()
  _ = heap.hold(ann, heap.allocate(50))
  heap.set_quota(ann, 50)
  expect heap.collect().stopped.is_empty()
  heap.set_quota(ann, 49)
  expect heap.collect().stopped == [ann]
  expect heap.set_quota(ann, 1000) fails :tenant_gone
}

test "a share that's a whole number of bytes is billed in full, whatever the neighbors owe" {
  var heap = TenantHeap.new()
  ann = heap.add_tenant(quota: 1000)
  bo = heap.add_tenant(quota: 0)
  others = List.filled_by(46, _ => heap.add_tenant(quota: 1000))

  // Ann's shares come to the least fraction over 6 bytes.
  sizes = [1, 1, 3, 2, 9, 5, 3, 2, 11, 1, 14, 20, 4, 12, 43]
  for at, holder_count in [2, 3, 5, 7, 11, 13, 17, 19, 23, 29, 31, 37, 41, 43, 47] {
    object = heap.allocate(sizes[at])
    _ = heap.hold(ann, object)
    for other in others[..holder_count - 1] { _ = heap.hold(other, object) }
  }

  // Bo owes a third of a byte and four sixths, which division leaves just short of 1.
  for (bytes, holder_count) in [(1, 3), (4, 6)] {
    object = heap.allocate(bytes)
    _ = heap.hold(bo, object)
    for other in others[..holder_count - 1] { _ = heap.hold(other, object) }
  }

  report = heap.collect()
  expect report.bills[bo].total() == 1 and report.stopped == [bo]
}
