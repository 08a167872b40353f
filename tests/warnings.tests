import tenantheap { Line, Statement, TenantHeap, Warning }
import ./hosts { answer_warning }
import ../support/heaps { allocate_tree, box_of }

test "a tenant at its margin is warned until its grace runs out" {
  var heap = TenantHeap.new()
  ann = heap.add_tenant(quota: 1000)
  heap.set_grace(ann, grace: 2, margin: 500)
  root = heap.hold(ann, heap.allocate(1500))
  statement = Statement { lines: [Line { source: :root(root), bytes: 1500 }], overlap_bytes: 0 }
  for warnings_left in [1, 0] {
    report = heap.collect()
    expect report.warnings == Map.of_pairs([(ann, Warning { bytes_over: 500, warnings_left })])
    expect report.statements == Map.of_pairs([(ann, statement)]) and report.stopped.is_empty()
  }

  last = heap.collect()
  expect last.stopped == [ann] and last.warnings.is_empty() and last.statements.is_empty()
}

test "a tenant that's past its margin, or has no grace, is stopped at once" {
  var heap = TenantHeap.new()
  [ann, bo, cy, di] = List.filled_by(4, _ => heap.add_tenant(quota: 1000)) else panic("four")
  heap.set_grace(ann, grace: 2, margin: 500)
  heap.set_grace(cy, grace: 0, margin: 500)
  heap.set_grace(di, grace: Size.largest(), margin: Size.largest())
  for (tenant, bytes) in [(ann, 1501), (bo, 1001), (cy, 1001), (di, 1501)] {
    _ = heap.hold(tenant, heap.allocate(bytes))
  }

  report = heap.collect()
  expect Set.of(report.stopped) == Set.of([ann, bo, cy])
  expect report.warnings
    == Map.of_pairs([(di, Warning { bytes_over: 501, warnings_left: Size.largest() - 1 })])
  expect heap.set_grace(ann, grace: 2, margin: 500) fails :tenant_gone
  expect heap.request_statement(ann) fails :tenant_gone
}

test "only a bill within quota ends a run of warnings" {
  var heap = TenantHeap.new()
  ann = heap.add_tenant(quota: 1000)
  heap.set_grace(ann, grace: 1, margin: 500)
  _ = heap.hold(ann, heap.allocate(1000))
  _ = heap.hold(ann, heap.allocate(200))
  first = heap.collect()
  expect first.warnings[ann] == Warning { bytes_over: 200, warnings_left: 0 }
  statement = first.statements[ann]
  expect statement.lines.map(line => line.bytes) == [1000, 200] and statement.overlap_bytes == 0

  :root(small) = statement.lines[1].source else panic("Ann has no gifts")
  heap.release(small)
  second = heap.collect()
  expect second.bills[ann].total() == 1000 and second.warnings.is_empty()
  expect second.statements.is_empty()

  _ = heap.hold(ann, heap.allocate(200))
  expect heap.collect().warnings[ann] == Warning { bytes_over: 200, warnings_left: 0 }
  heap.set_quota(ann, 1100)
  heap.set_grace(ann, grace: 1, margin: 500)
  expect heap.collect().stopped == [ann]
}

test "a new grace is measured against the warnings that a tenant has already had" {
  var heap = TenantHeap.new()
  ann = heap.add_tenant(quota: 0)
  heap.set_grace(ann, grace: 5, margin: 1)
  _ = heap.hold(ann, heap.allocate(1))
  for _ in 0..2 { _ = heap.collect() }

  grace = each(0..5)
  heap.set_grace(ann, grace, margin: 1)
  report = heap.collect()
  expect report.stopped.has(ann) == (grace <= 2)
  if grace > 2 { expect report.warnings[ann].warnings_left == grace - 3 }
}

test "a tenant that does what its warning asks runs on, though its neighbor was stopped" {
  var heap = TenantHeap.new()
  ann = heap.add_tenant(quota: 1000)
  bo = heap.add_tenant(quota: 100)
  heap.set_grace(ann, grace: 1, margin: 500)
  _ = heap.hold(ann, heap.allocate(700))
  common = heap.allocate(1200)
  for tenant in [ann, bo] { _ = heap.hold(tenant, common) }

  report = heap.collect()
  expect report.stopped == [bo] and report.bills[ann].total() == 1300
  expect report.warnings[ann] == Warning { bytes_over: 300, inherited_bytes: 600, warnings_left: 0 }
  expect report.statements[ann].lines.map(line => line.bytes) == [700, 600]
  expect answer_warning(edit heap, report, ann) == 2
  expect heap.collect().bills[ann].total() == 0
  expect heap.is_running(ann)
}

test "holders and givers alike inherit, and leave something to inherit" {
  var heap = TenantHeap.new()
  [ann, bo, cy, di] =
    [250, 100_000, 100, 100].map(quota => heap.add_tenant(quota)) else panic("four")
  heap.set_grace(ann, grace: 2, margin: 1000)
  large = heap.allocate(1200)
  for tenant in [ann, bo, cy] { _ = heap.hold(tenant, large) }
  _ = heap.offer(di, large)
  small = heap.allocate(90)
  for tenant in [bo, cy] { _ = heap.hold(tenant, small) }
  _ = heap.offer(ann, small)

  first = heap.collect()
  expect Set.of(first.stopped) == Set.of([cy, di]) and first.bills[ann].total() == 330
  expect first.warnings[ann] == Warning { bytes_over: 80, inherited_bytes: 315, warnings_left: 1 }
  second = heap.collect()
  expect second.bills[ann].total() == 645
  expect second.warnings[ann] == Warning { bytes_over: 395, inherited_bytes: 0, warnings_left: 0 }
}

test "nothing is inherited from a warned neighbor, or by receiving a stopped tenant's gift" {
  var heap = TenantHeap.new()
  [ann, bo, cy] = [1000, 100, 100].map(quota => heap.add_tenant(quota)) else panic("three")
  _ = heap.hold(ann, heap.allocate(800))
  common = heap.allocate(600)
  for tenant in [ann, cy] {
    heap.set_grace(tenant, grace: 1, margin: 500)
    _ = heap.hold(tenant, common)
  }

  _ = heap.accept(ann, heap.offer(bo, heap.allocate(5000)))
  report = heap.collect()
  expect report.stopped == [bo]
  expect report.warnings[ann] == Warning { bytes_over: 100, inherited_bytes: 0, warnings_left: 0 }
  expect report.warnings[cy] == Warning { bytes_over: 200, inherited_bytes: 0, warnings_left: 0 }
}

// Each object's part rises by a sixth of a byte.
test "what's inherited is added up before it's rounded" {
  var heap = TenantHeap.new()
  [ann, bo, cy] = [0, 100_000, 0].map(quota => heap.add_tenant(quota)) else panic("three")
  heap.set_grace(ann, grace: 1, margin: 1000)
  for _ in 0..60 {
    object = heap.allocate(1)
    for tenant in [ann, bo, cy] { _ = heap.hold(tenant, object) }
  }

  expect heap.collect().warnings[ann].inherited_bytes == 10
}

test "what's inherited is rounded to the nearest byte" {
  (bytes, inherited) = each((10, 2), (8, 1))
  var heap = TenantHeap.new()
  [ann, bo, cy] = [0, 100_000, 0].map(quota => heap.add_tenant(quota)) else panic("three")
  heap.set_grace(ann, grace: 1, margin: 500)
  object = heap.allocate(bytes)
  for tenant in [ann, bo, cy] { _ = heap.hold(tenant, object) }
  report = heap.collect()
  expect report.stopped == [cy] and report.warnings[ann].inherited_bytes == inherited
}

test "a removed neighbor's part is billed at once, and a stopped one's is inherited" {
  var heap = TenantHeap.new()
  [ann, bo, cy] = [400, 100, 100_000].map(quota => heap.add_tenant(quota)) else panic("three")
  heap.set_grace(ann, grace: 2, margin: 500)
  object = heap.allocate(900)
  for tenant in [ann, bo, cy] { _ = heap.hold(tenant, object) }
  heap.remove_tenant(cy)

  first = heap.collect()
  expect first.bills[ann].total() == 450
    and first.bills[bo].total() == 450
    and first.stopped == [bo]
  expect first.warnings[ann] == Warning { bytes_over: 50, inherited_bytes: 450, warnings_left: 1 }
  second = heap.collect()
  expect second.bills[ann].total() == 900
  expect second.warnings[ann] == Warning { bytes_over: 500, inherited_bytes: 0, warnings_left: 0 }
}

test "a warning doesn't foresee a neighbor that's removed later" {
  var heap = TenantHeap.new()
  ann = heap.add_tenant(quota: 1000)
  bo = heap.add_tenant(quota: 100_000)
  heap.set_grace(ann, grace: 1, margin: 500)
  own = heap.hold(ann, heap.allocate(700))
  common = heap.allocate(1200)
  for tenant in [ann, bo] { _ = heap.hold(tenant, common) }
  expect heap.collect().warnings[ann]
    == Warning { bytes_over: 300, inherited_bytes: 0, warnings_left: 0 }

  heap.release(own)
  heap.remove_tenant(bo)
  report = heap.collect()
  expect report.freed_bytes == 700 and report.bills[ann].total() == 1200 and report.stopped == [ann]
  expect report.reclaimed_bytes == 1200 and heap.allocated_bytes() == 0
}

test "the users of one route to a library inherit from those of the other" {
  var heap = TenantHeap.new()
  library = allocate_tree(edit heap, 1000, bytes: 100, slots: 2)
  globals = List.filled_by(2, _ => box_of(edit heap, library[0], bytes: 500))
  tenants = List.filled_by(1000, at => heap.add_tenant(quota: [0, 100][at / 500]))
  for at, tenant in tenants {
    _ = heap.hold(tenant, library[at])
    _ = heap.hold(tenant, globals[at / 500])
  }

  stayers = tenants[500..]
  for tenant in stayers { heap.set_grace(tenant, grace: 2, margin: 500) }
  first = heap.collect()
  expect tenants.all(tenant => first.bills[tenant].total() == 101)
  expect Set.of(first.stopped) == Set.of(tenants[..500]) and first.reclaimed_bytes == 500
  second = heap.collect()
  for tenant in stayers {
    expect first.warnings[tenant]
      == Warning { bytes_over: 1, inherited_bytes: 100, warnings_left: 1 }
    expect second.bills[tenant].total() == 201
    expect second.warnings[tenant]
      == Warning { bytes_over: 101, inherited_bytes: 0, warnings_left: 0 }
  }
}
