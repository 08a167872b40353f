import tenantheap { Line, Report, Source, Statement, Tenant, TenantHeap, Warning }
import ../support/heaps { ample }

fn collect_for(edit heap: TenantHeap, tenant: Tenant) -> Report {
  heap.request_statement(tenant)
  heap.collect()
}

fn statement_of(lines: [(Source, Int)], overlap_bytes: Int = 0) -> Statement {
  Statement { lines: lines.map(((source, bytes)) => Line { source, bytes }), overlap_bytes }
}

test "what two roots reach is in the overlap, until one of them is released" {
  var heap = TenantHeap.new()
  ann = heap.add_tenant(ample)
  others = [heap.add_tenant(ample), heap.add_tenant(ample)]
  large = heap.allocate(100, slots: 2)
  small = heap.allocate(40, slots: 1)
  common = heap.allocate(600)
  library = heap.allocate(900)
  for object in [large, small] { heap.set(object, 0, common) }
  heap.set(large, 1, library)
  for other in others { _ = heap.hold(other, library) }
  first = heap.hold(ann, large)
  second = heap.hold(ann, small)
  heap.request_statement(ann)
  report = collect_for(edit heap, ann)
  expect report.statements.keys() == [ann] and report.bills[ann].total() == 1040
  expect report.statements[ann] == statement_of([(:root(first), 400), (:root(second), 40)], 600)

  heap.release(first)
  later = collect_for(edit heap, ann)
  expect later.statements[ann] == statement_of([(:root(second), 640)])
  for other in others { expect later.bills[other].total() == 450 }
  expect heap.collect().statements.is_empty()
}

test "a tenant's gifts in force have lines, and those that lapse or that it receives don't" {
  var heap = TenantHeap.new()
  ann = heap.add_tenant(ample)
  bo = heap.add_tenant(ample)
  held = heap.allocate(500)
  root = heap.hold(ann, held)
  first = heap.offer(ann, held)
  second = heap.offer(ann, heap.allocate(70))
  _ = heap.accept(ann, heap.offer(bo, heap.allocate(5000)))
  heap.release(heap.accept(bo, heap.offer(ann, heap.allocate(30))))
  report = collect_for(edit heap, ann)
  expect report.bills[ann].total() == 570
  expect report.statements[ann]
    == statement_of([(:gift(second), 70), (:root(root), 0), (:gift(first), 0)], 500)

  heap.revoke(first)
  expect collect_for(edit heap, ann).statements[ann]
    == statement_of([(:root(root), 500), (:gift(second), 70)])
}

test "a gift's line has a piece that its receiver took, even as its giver is stopped" {
  var heap = TenantHeap.new()
  ann = heap.add_tenant(quota: 100)
  bo = heap.add_tenant(ample)
  cy = heap.add_tenant(ample)
  heap.set_grace(ann, grace: 1, margin: 1000)
  box = heap.allocate(10, slots: 1)
  piece = heap.allocate(300)
  heap.set(box, 0, piece)
  _ = heap.hold(cy, piece)
  gift = heap.offer(ann, box)
  received = heap.accept(bo, gift)
  _ = heap.hold(bo, heap.get(heap.read_root(received), 0) else panic("the slot is filled"))
  heap.set(box, 0, none)
  warned = heap.collect()
  expect warned.warnings[ann] == Warning { bytes_over: 60, warnings_left: 0 }
  expect warned.statements[ann] == statement_of([(:gift(gift), 160)])
  expect heap.size_of(heap.read_root(received)) == 10
  expect warned.bills[bo].total() == 0 and warned.bills[cy].total() == 150

  last = collect_for(edit heap, ann)
  expect last.stopped == [ann] and last.statements == warned.statements
  expect heap.collect().bills[cy].total() == 300
}

test "lines are rounded so that they add up to the bill" {
  var heap = TenantHeap.new()
  tenants = List.filled_by(3, _ => heap.add_tenant(ample))
  for _ in 0..3 {
    object = heap.allocate(100)
    for tenant in tenants { _ = heap.hold(tenant, object) }
  }

  report = collect_for(edit heap, tenants[0])
  expect tenants.all(tenant => report.bills[tenant].total() == 100)
  statement = report.statements[tenants[0]]
  expect statement.lines.map(line => line.bytes) == [34, 33, 33] and statement.overlap_bytes == 0
}

test "a tenant that has nothing gets an empty statement, and a removed one gets none" {
  var heap = TenantHeap.new()
  ann = heap.add_tenant(ample)
  bo = heap.add_tenant(ample)
  heap.request_statement(ann)
  heap.remove_tenant(ann)
  expect heap.request_statement(ann) fails :tenant_gone
  expect heap.set_grace(ann, grace: 1, margin: 1) fails :tenant_gone
  expect collect_for(edit heap, bo).statements == Map.of_pairs([(bo, statement_of([]))])
}

test "a revoked gift has no line, though its receiver still has the root" {
  var heap = TenantHeap.new()
  ann = heap.add_tenant(ample)
  gift = heap.offer(ann, heap.allocate(10))
  _ = heap.accept(heap.add_tenant(ample), gift)
  heap.revoke(gift)
  expect collect_for(edit heap, ann).statements[ann] == statement_of([])
}

test "objects of no size are kept and freed like any others, and their line is 0" {
  var heap = TenantHeap.new()
  ann = heap.add_tenant(quota: 0)
  [outer, inner, garbage] = List.filled_by(3, _ => heap.allocate(0, slots: 1)) else panic("three")
  heap.set(outer, 0, inner)
  root = heap.hold(ann, outer)
  report = collect_for(edit heap, ann)
  expect report.bills[ann].total() == 0 and report.warnings.is_empty() and report.stopped.is_empty()
  expect report.statements[ann] == statement_of([(:root(root), 0)])
  expect heap.is_valid(outer) and heap.is_valid(inner)
  expect heap.size_of(garbage) fails :freed
}
