// A giver pays the same part of an object as a holder does.
import tenantheap { Bill, Tenant, TenantHeap }
import ../support/heaps { ample, box_of }

data Scene { heap: TenantHeap, ann: Tenant, bo: Tenant, cy: Tenant, di: Tenant }

fn scene() -> Scene {
  var heap = TenantHeap.new()
  ann = heap.add_tenant(ample)
  bo = heap.add_tenant(ample)
  cy = heap.add_tenant(ample)
  di = heap.add_tenant(ample)
  Scene { heap, ann, bo, cy, di }
}

// Collects, and returns Ann's, Bo's, Cy's and Di's bills.
fn Scene.bills(edit self) -> List<Bill> {
  bills = @heap.collect().bills
  [@ann, @bo, @cy, @di].map(tenant => bills[tenant])
}

fn bill(private: Int = 0, share: Int = 0, gift: Int = 0) -> Bill {
  Bill { private_bytes: private, share_bytes: share, gift_bytes: gift }
}

test "a tenant that gives itself a neighbor's object pays half" {
  var s = scene()
  s.heap.set_quota(s.ann, 0)
  s.heap.set_quota(s.bo, 600)
  object = s.heap.allocate(1000)
  _ = s.heap.hold(s.bo, object)
  _ = s.heap.accept(s.ann, s.heap.offer(s.ann, object))
  report = s.heap.collect()
  expect report.bills[s.ann] == bill(share: 500) and report.bills[s.bo] == bill(share: 500)
  expect report.shared_bytes == 1000 and report.stopped == [s.ann]
}

test "tenants that swap a library for gifts of it don't get the others stopped" {
  var heap = TenantHeap.new()
  library = heap.allocate(20_000_000)
  tenants = List.filled_by(100, _ => heap.add_tenant(quota: 1_000_000))
  roots = tenants.map(tenant => heap.hold(tenant, library))
  if each(true, false) { _ = heap.collect() }
  for at in 0..each(85, 100) {
    _ = heap.accept(tenants[at], heap.offer(tenants[at], library))
    heap.release(roots[at])
  }

  report = heap.collect()
  expect report.stopped.is_empty()
  for tenant in tenants { expect report.bills[tenant] == bill(share: 200_000) }
}

test "a giver counts once, however many roots and gifts it has" {
  var s = scene()
  object = s.heap.allocate(900)
  for holder in [s.ann, s.bo] { _ = s.heap.hold(holder, object) }
  gifts = [s.ann, s.ann, s.cy].map(giver => s.heap.offer(giver, object))
  for gift in gifts { _ = s.heap.accept(s.di, gift) }
  expect s.bills() == [bill(share: 300), bill(share: 300), bill(share: 300), bill()]

  s.heap.revoke(gifts[2])
  expect s.bills() == [bill(share: 450), bill(share: 450), bill(), bill()]
}

test "givers split what nobody holds, and the last one pays for it all" {
  var s = scene()
  object = s.heap.allocate(600)
  anns = s.heap.offer(s.ann, object)
  _ = s.heap.offer(s.bo, object)
  expect s.bills() == [bill(share: 300), bill(share: 300), bill(), bill()]
  expect s.heap.collect().shared_bytes == 600

  s.heap.revoke(anns)
  expect s.bills() == [bill(), bill(gift: 600), bill(), bill()]
  expect s.heap.collect().shared_bytes == 0

  _ = s.heap.hold(s.bo, object)
  expect s.bills() == [bill(), bill(private: 600), bill(), bill()]
}

test "a giver shares what its gift leads to, until the gift lapses" {
  var s = scene()
  object = s.heap.allocate(400)
  _ = s.heap.hold(s.bo, object)
  box = box_of(edit s.heap, object, bytes: 100)
  gift = s.heap.offer(s.ann, box)
  offered = s.bills()
  expect offered == [bill(share: 200, gift: 100), bill(share: 200), bill(), bill()]

  root = s.heap.accept(s.bo, gift)
  expect s.bills() == offered

  s.heap.release(root)
  report = s.heap.collect()
  expect report.freed_bytes == 100
  expect report.bills[s.ann] == bill() and report.bills[s.bo] == bill(private: 400)
}

test "a gift inside another makes only its own giver a keeper" {
  var s = scene()
  object = s.heap.allocate(5000)
  _ = s.heap.hold(s.di, object)
  root = s.heap.accept(s.bo, s.heap.offer(s.ann, object))
  box = box_of(edit s.heap, s.heap.read_root(root), bytes: 10)
  s.heap.release(root)
  _ = s.heap.accept(s.cy, s.heap.offer(s.bo, box))
  expect s.bills() == [bill(share: 2500), bill(gift: 10), bill(), bill(share: 2500)]
}

test "a giver shares a piece that it has taken out, while a receiver refers to it" {
  var s = scene()
  piece = s.heap.allocate(300)
  _ = s.heap.hold(s.cy, piece)
  box = box_of(edit s.heap, piece, bytes: 10)
  root = s.heap.accept(s.bo, s.heap.offer(s.ann, box))
  received = s.heap.get(s.heap.read_root(root), 0) else panic("the slot has been filled")
  piece_root = s.heap.hold(s.bo, received)
  s.heap.set(box, 0, none)
  expect s.bills() == [bill(share: 150, gift: 10), bill(), bill(share: 150), bill()]

  s.heap.release(piece_root)
  expect s.bills() == [bill(gift: 10), bill(), bill(private: 300), bill()]
}
