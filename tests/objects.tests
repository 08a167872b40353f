import tenantheap { Ref, Root, TenantHeap }
import ../support/heaps { ample }

test "a collection keeps what's reachable and frees the rest, even a cycle" {
  var heap = TenantHeap.new()
  ann = heap.add_tenant(ample)
  head = heap.allocate(10, slots: 2)
  tail = heap.allocate(20)
  cycle = heap.allocate(400, slots: 1)
  heap.set(head, 1, tail)
  heap.set(cycle, 0, cycle)
  root = heap.hold(ann, head)
  expect heap.allocated_bytes() == 430

  report = heap.collect()
  expect report.live_bytes == 30 and report.freed_bytes == 400 and heap.allocated_bytes() == 30
  expect heap.read_root(root) == head and heap.get(head, 0) is none and heap.get(head, 1) == tail
  expect heap.size_of(head) == 10 and heap.slot_count(head) == 2

  heap.set(head, 1, none)
  expect heap.collect().freed_bytes == 20
  heap.release(root)
  expect heap.collect().live_bytes == 0
  expect heap.release(root) fails :released
  expect heap.read_root(root) fails :released
}

test "a freed object isn't mistaken for the one that takes its place" {
  var heap = TenantHeap.new()
  ann = heap.add_tenant(ample)
  stale = heap.allocate(8, slots: 1)
  _ = heap.collect()
  fresh = heap.allocate(8, slots: 1)
  expect heap.is_valid(fresh) and not heap.is_valid(stale)
  expect heap.get(stale, 0) fails :freed
  expect heap.set(stale, 0, fresh) fails :freed
  expect heap.set(fresh, 0, stale) fails :freed
  expect heap.hold(ann, stale) fails :freed
}

test "a slot outside the object is refused" {
  var heap = TenantHeap.new()
  object = heap.allocate(8, slots: 2)
  slot = each(-1, 2, Int.max_value())
  expect heap.get(object, slot) fails :no_such_slot
  expect heap.set(object, slot, object) fails :no_such_slot
}

test "an object that's too large is refused" {
  var heap = TenantHeap.new()
  expect heap.allocate(1 << 32) fails :too_large
  expect heap.allocate(8, slots: 1 << 56) fails :full
  expect heap.size_of(heap.allocate((1 << 32) - 1)) == (1 << 32) - 1
}

test "a tenant that has left holds nothing, and isn't mistaken for a new one" {
  var heap = TenantHeap.new()
  ann = heap.add_tenant(ample)
  object = heap.allocate(8)
  root = heap.hold(ann, object)
  heap.remove_tenant(ann)
  bo = heap.add_tenant(ample)
  expect heap.is_running(bo) and not heap.is_running(ann)
  expect heap.hold(ann, object) fails :tenant_gone
  expect heap.read_root(root) fails :tenant_gone
  expect heap.release(root) fails :tenant_gone
  expect heap.remove_tenant(ann) fails :tenant_gone
  expect heap.collect().live_bytes == 0
}

test "each root reads back as what was put in it, after another is released and its place reused" {
  var heap = TenantHeap.new()
  ann = heap.add_tenant(ample)
  bo = heap.add_tenant(ample)
  var roots: List<Root> = [], refs: List<Ref> = []
  for bytes in [10, 20, 30, 40, 50] {
    if bytes == 50 { heap.release(roots[0]) }
    object = heap.allocate(bytes)
    root = if bytes == 40 {
      heap.accept(ann, heap.offer(bo, object))
    } else {
      heap.hold(ann, object)
    }

    roots.push(root)
    refs.push(heap.read_root(root))
  }

  _ = heap.collect()
  expect roots[1..].map(root => heap.read_root(root)) == refs[1..]
  expect refs[1..].map(ref => heap.size_of(ref)) == [20, 30, 40, 50]
  expect refs[1..].map(ref => ref.is_gift()) == [false, false, true, false]
}
