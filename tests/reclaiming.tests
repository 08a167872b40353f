import tenantheap { Report, TenantHeap, Warning }
import ../support/heaps { box_of }

data Amounts { live: Int, freed: Int, reclaimed: Int }

fn amounts_in(report: Report) -> Amounts {
  Amounts { live: report.live_bytes, freed: report.freed_bytes, reclaimed: report.reclaimed_bytes }
}

test "a hoarder's memory goes in the collection that stops it, and is only counted there" {
  var heap = TenantHeap.new()
  ann = heap.add_tenant(quota: 1000)
  bo = heap.add_tenant(quota: 1000)
  hoard = heap.allocate(4_000_000_000)
  _ = heap.hold(ann, hoard)
  _ = heap.hold(bo, heap.allocate(300))
  _ = heap.allocate(50)
  report = heap.collect()
  expect report.stopped == [ann]
  expect amounts_in(report) == Amounts { live: 4_000_000_300, freed: 50, reclaimed: 4_000_000_000 }
  expect heap.allocated_bytes() == 300
  expect heap.size_of(hoard) fails :freed
  expect amounts_in(heap.collect()) == Amounts { live: 300, freed: 0, reclaimed: 0 }
}

test "a cycle is reclaimed after its statement is made, and new objects don't revive it" {
  var heap = TenantHeap.new()
  ann = heap.add_tenant(quota: 1000)
  inner = heap.allocate(400, slots: 1)
  outer = box_of(edit heap, inner, bytes: 700)
  heap.set(inner, 0, outer)
  for _ in 0..2 { _ = heap.hold(ann, outer) }
  heap.request_statement(ann)
  report = heap.collect()
  expect report.stopped == [ann] and report.bills[ann].total() == 1100
  statement = report.statements[ann]
  expect statement.lines.map(line => line.bytes) == [0, 0] and statement.overlap_bytes == 1100
  expect report.reclaimed_bytes == 1100 and heap.allocated_bytes() == 0

  _ = box_of(edit heap, heap.allocate(400, slots: 1), bytes: 700)
  for object in [outer, inner] { expect heap.size_of(object) fails :freed }
}

test "a stopped giver's gifts are reclaimed, whoever refers to them" {
  var heap = TenantHeap.new()
  ann = heap.add_tenant(quota: 100)
  bo = heap.add_tenant(quota: 1000)
  _ = heap.offer(ann, heap.allocate(200))
  root = heap.accept(bo, heap.offer(ann, heap.allocate(500)))
  box = box_of(edit heap, heap.read_root(root), bytes: 10)
  _ = heap.hold(bo, box)
  report = heap.collect()
  expect report.bills[ann].total() == 700 and report.bills[bo].total() == 10
  expect report.stopped == [ann] and report.reclaimed_bytes == 700 and heap.allocated_bytes() == 10
  expect heap.read_root(root) fails :gift_ended
  expect heap.get(box, 0) fails :gift_ended
}

test "an object whose holders are all stopped is reclaimed once" {
  var heap = TenantHeap.new()
  ann = heap.add_tenant(quota: 400)
  bo = heap.add_tenant(quota: 400)
  common = heap.allocate(1000)
  for tenant in [ann, bo] { _ = heap.hold(tenant, common) }
  _ = heap.hold(ann, heap.allocate(30))
  report = heap.collect()
  expect Set.of(report.stopped) == Set.of([ann, bo])
  expect report.bills[ann].total() == 530 and report.bills[bo].total() == 500
  expect amounts_in(report) == Amounts { live: 1030, freed: 0, reclaimed: 1030 }
  expect report.shared_bytes == 1000 and heap.allocated_bytes() == 0
}

test "a warned tenant loses nothing, and has only one warning, when another is stopped" {
  var heap = TenantHeap.new()
  ann = heap.add_tenant(quota: 1000)
  bo = heap.add_tenant(quota: 1000)
  heap.set_grace(bo, grace: 1, margin: 500)
  _ = heap.hold(ann, heap.allocate(5000))
  _ = heap.hold(bo, heap.allocate(1200))
  first = heap.collect()
  expect first.stopped == [ann] and heap.is_running(bo)
  expect first.warnings[bo] == Warning { bytes_over: 200, warnings_left: 0 }
  expect first.reclaimed_bytes == 5000 and heap.allocated_bytes() == 1200

  second = heap.collect()
  expect second.stopped == [bo]
  expect amounts_in(second) == Amounts { live: 1200, freed: 0, reclaimed: 1200 }
}

test "a gift that a stopped tenant had received stays whole until it lapses" {
  var heap = TenantHeap.new()
  ann = heap.add_tenant(quota: 100)
  bo = heap.add_tenant(quota: 1000)
  own = heap.allocate(150, slots: 1)
  _ = heap.hold(ann, own)
  gift = heap.offer(bo, heap.allocate(900))
  root = heap.accept(ann, gift)
  received = heap.read_root(root)
  is_moved_to_slot = each(false, true)
  if is_moved_to_slot {
    heap.set(own, 0, received)
    heap.release(root)
  }

  first = heap.collect()
  expect first.stopped == [ann] and first.bills[bo].total() == 900 and first.reclaimed_bytes == 150
  expect heap.is_in_force(gift) and heap.allocated_bytes() == 900 and heap.size_of(received) == 900

  second = heap.collect()
  expect not heap.is_in_force(gift) and second.bills[bo].total() == 0
  expect amounts_in(second) == Amounts { live: 0, freed: 900, reclaimed: 0 }
}

test "a removed tenant's memory is freed, and isn't counted as reclaimed" {
  var heap = TenantHeap.new()
  ann = heap.add_tenant(quota: 1000)
  _ = heap.hold(ann, heap.allocate(800))
  heap.remove_tenant(ann)
  expect heap.allocated_bytes() == 800

  bo = heap.add_tenant(quota: 10)
  _ = heap.hold(bo, heap.allocate(20))
  report = heap.collect()
  expect report.stopped == [bo]
  expect amounts_in(report) == Amounts { live: 20, freed: 800, reclaimed: 20 }
}

test "a stopped tenant's object stays if a running one holds it or gives it" {
  var heap = TenantHeap.new()
  ann = heap.add_tenant(quota: 100)
  bo = heap.add_tenant(quota: 1000)
  inner = heap.allocate(20)
  common = box_of(edit heap, inner, bytes: 300)
  _ = heap.hold(ann, box_of(edit heap, common, bytes: 5000))
  if each(true, false) {
    _ = heap.hold(bo, common)
  } else {
    _ = heap.accept(ann, heap.offer(bo, common))
  }

  expect heap.collect().reclaimed_bytes == 5000 and heap.get(common, 0) == inner
}

test "a gift inside a reclaimed one can still be passed on before it lapses" {
  var heap = TenantHeap.new()
  ann = heap.add_tenant(quota: 100)
  bo = heap.add_tenant(quota: 1000)
  cy = heap.add_tenant(quota: 0)
  root = heap.accept(ann, heap.offer(bo, box_of(edit heap, heap.allocate(20), bytes: 300)))
  received = heap.read_root(root)
  heap.release(root)
  _ = heap.accept(cy, heap.offer(ann, box_of(edit heap, received, bytes: 150)))
  expect amounts_in(heap.collect()) == Amounts { live: 470, freed: 0, reclaimed: 150 }

  _ = heap.hold(cy, received)
  expect heap.collect().bills[bo].gift_bytes == 320
}
