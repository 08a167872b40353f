import tenantheap { Gift, Ref, Root, Tenant, TenantHeap }

// Ann has given Bo a box of 100 bytes with a toy of 20 in it, and holds neither herself.
data Scene { heap: TenantHeap, ann: Tenant, bo: Tenant, box: Ref, toy: Ref, gift: Gift, root: Root }

fn scene() -> Scene {
  var heap = TenantHeap.new()
  ann = heap.add_tenant(quota: 1000)
  bo = heap.add_tenant(quota: 1000)
  box = heap.allocate(100, slots: 2)
  toy = heap.allocate(20)
  heap.set(box, 0, toy)
  gift = heap.offer(ann, box)
  root = heap.accept(bo, gift)
  Scene { heap, ann, bo, box, toy, gift, root }
}

// Collects, and returns Ann's and Bo's bills.
fn Scene.bills(edit self) -> (Int, Int) {
  bills = @heap.collect().bills
  (bills[@ann].total(), bills[@bo].total())
}

fn Scene.read_gift(self, slot: Int) -> Ref {
  @heap.get(@heap.read_root(@root), slot) else panic("the slot has been filled")
}

test "the giver pays for a gift, until the receiver lets go of it" {
  var s = scene()
  expect s.heap.collect().bills[s.ann].gift_bytes == 120
  expect s.bills() == (120, 0) and s.heap.size_of(s.read_gift(0)) == 20
  expect s.heap.accept(s.bo, s.gift) fails :already_accepted
  s.heap.release(s.root)
  expect s.bills() == (0, 0) and not s.heap.is_in_force(s.gift)
}

test "an offer lasts until it's accepted or revoked" {
  var s = scene()
  offer = s.heap.offer(s.bo, s.heap.allocate(7))
  expect s.bills() == (120, 7)
  s.heap.revoke(offer)
  expect s.heap.accept(s.ann, offer) fails :gift_ended
  expect s.bills() == (120, 0)
}

test "a piece of a gift is still the giver's to pay for and to revoke" {
  var s = scene()
  piece = s.read_gift(0)
  shelf = s.heap.allocate(3, slots: 1)
  s.heap.set(shelf, 0, piece)
  _ = s.heap.hold(s.bo, shelf)
  s.heap.release(s.root)
  expect piece.is_gift() and s.bills() == (20, 3)

  s.heap.revoke(s.gift)
  expect s.heap.size_of(piece) fails :gift_ended
  expect s.heap.get(shelf, 0) fails :gift_ended
  expect s.bills() == (0, 3)
}

test "a receiver can't add to a gift, or escape revocation by offering it again" {
  var s = scene()
  box = s.heap.read_root(s.root)
  expect s.heap.set(box, 1, s.heap.allocate(9999)) fails :read_only
  expect s.heap.offer(s.bo, box) fails :read_only
}

test "a giver that inflates its gift stops only itself, and what's held ordinarily survives" {
  var s = scene()
  _ = s.heap.hold(s.bo, s.toy)
  s.heap.set(s.box, 1, s.heap.allocate(1_000_000))
  report = s.heap.collect()
  expect report.stopped == [s.ann] and report.bills[s.bo].total() == 10
  expect s.heap.read_root(s.root) fails :gift_ended
  expect s.heap.collect().live_bytes == 20 and s.heap.is_valid(s.toy)
}

test "a revoked gift isn't revived by later gifts or objects" {
  var s = scene()
  stale = s.heap.read_root(s.root)
  s.heap.revoke(s.gift)
  keeps_root = each(true, false)
  if not keeps_root { s.heap.release(s.root) }
  _ = s.bills()
  later = s.heap.offer(s.ann, s.heap.allocate(5))
  s.heap.revoke(s.gift)
  expect s.heap.is_in_force(later) and not s.heap.is_valid(stale)
  if keeps_root { expect s.heap.read_root(s.root) fails :gift_ended }
}

test "where gifts overlap, their givers split the cost, even if one is only found inside the other" {
  var s = scene()
  crate = s.heap.allocate(4, slots: 2)
  s.heap.set(crate, 0, s.toy)
  s.heap.set(crate, 1, s.heap.read_root(s.root))
  s.heap.release(s.root)
  _ = s.heap.accept(s.ann, s.heap.offer(s.bo, crate))
  expect s.bills() == (110, 14)
}

test "a gift that only refers to itself lapses" {
  var s = scene()
  s.heap.set(s.box, 1, s.heap.read_root(s.root))
  s.heap.release(s.root)
  expect s.bills() == (0, 0)
}

// A heap this large shares its gifts out among several cores, from its second collection on.
test "each of many gifts is billed once, to its own giver" {
  var heap = TenantHeap.new()
  for _ in 0..40_000 { _ = heap.allocate(0) }
  receiver = heap.add_tenant(quota: 0)
  givers = List.filled_by(30, _ => heap.add_tenant(quota: 1000))
  for at, giver in givers {
    _ = heap.accept(receiver, heap.offer(giver, heap.allocate(at + 1)))
  }

  for _ in 0..2 {
    bills = heap.collect().bills
    expect bills[receiver].total() == 0
    for at, giver in givers { expect bills[giver].total() == at + 1 }
  }
}

test "a gift that's passed on outlasts its receiver, and ends at once when its giver is removed" {
  var heap = TenantHeap.new()
  [ann, bo, cy] = List.filled_by(3, _ => heap.add_tenant(quota: 1000)) else panic("three")
  received = heap.accept(bo, heap.offer(ann, heap.allocate(400)))
  root = heap.hold(cy, heap.read_root(received))
  heap.remove_tenant(bo)
  bills = heap.collect().bills
  expect bills[ann].gift_bytes == 400 and bills[cy].total() == 0
  expect heap.size_of(heap.read_root(root)) == 400

  heap.remove_tenant(ann)
  expect heap.read_root(root) fails :gift_ended
  expect heap.allocated_bytes() == 400
  report = heap.collect()
  expect report.freed_bytes == 400 and report.reclaimed_bytes == 0
}

test "a gift whose last slot is overwritten lapses at the next collection" {
  var heap = TenantHeap.new()
  ann = heap.add_tenant(quota: 1000)
  bo = heap.add_tenant(quota: 1000)
  shelf = heap.allocate(10, slots: 20)
  _ = heap.hold(bo, shelf)
  gift = heap.offer(ann, heap.allocate(300))
  root = heap.accept(bo, gift)
  heap.set(shelf, 19, heap.read_root(root))
  heap.release(root)
  first = heap.collect()
  expect first.bills[ann].total() == 300 and first.bills[bo].total() == 10

  heap.set(shelf, 19, heap.allocate(5))
  expect heap.is_in_force(gift)
  second = heap.collect()
  expect second.freed_bytes == 300 and not heap.is_in_force(gift)
  expect second.bills[ann].total() == 0 and second.bills[bo].total() == 15
}

test "a call with several faults is always refused for the same one" {
  var heap = TenantHeap.new()
  ann = heap.add_tenant(quota: 1000)
  bo = heap.add_tenant(quota: 1000)
  gift = heap.offer(ann, heap.allocate(8, slots: 1))
  received = heap.read_root(heap.accept(bo, gift))
  expect heap.set(received, 1, none) fails :no_such_slot
  expect heap.set(received, 0, none) fails :read_only

  heap.revoke(gift)
  expect heap.set(received, 1, none) fails :gift_ended
  expect heap.accept(bo, gift) fails :gift_ended
  heap.remove_tenant(bo)
  expect heap.accept(bo, gift) fails :tenant_gone
  expect heap.allocate(1 << 32, slots: 1 << 32) fails :too_large
}
