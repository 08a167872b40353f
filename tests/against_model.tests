// Makes the same random calls on the package and on the plain version. Each collection compares
// them.
import random
import tenantheap { Ref, Report, Tenant }
import ../support/heaps { ample }
import ./hosts { answer_warning }
import ./world { Known, World, traders }

test "a few tenants that trade objects and gifts are billed as in the plain version" (seed: u32) {
  var world = World { rng: random.new(seed) }
  for quota in [100, 300, 100_000, 100_000] { world.add_tenant(quota) }
  _ = world.allocate()
  for _ in 0..200 { world.step() }
  world.collect()
}

test "tenants whose limits keep changing are warned and stopped as in the plain version" (
  seed: u32,
) {
  var world = World { rng: random.new(seed) }
  for _ in 0..4 { world.add_tenant(100_000) }
  _ = world.allocate()
  for _ in 0..20 {
    tenant = world.running_tenant()
    world.set_limits(tenant, world.rng.below(200), world.rng.below(5), world.rng.below(400))
    for _ in 0..8 { world.step() }
    world.collect()
  }
}

// There are enough tenants and regions here to fill several words of bits.
test "a crowd that shares a tangled graph is billed as in the plain version" (seed: u32) {
  var world = World { rng: random.new(seed) }
  for _ in 0..150 { world.add_tenant(world.rng.below(200)) }
  for _ in 0..150 { _ = world.allocate() }

  // Most references lead a short way back, and the few that don't make cycles.
  for from in 1..150 {
    for _ in 0..3 {
      to = if world.rng.below(40) == 0 {
        world.rng.below(150)
      } else {
        max(from - 1 - world.rng.below(20), 0)
      }

      world.set(world.known[from], world.known[to])
    }
  }

  for _ in 0..200 { world.hold(world.rng.below(150), world.pick()) }
  world.collect()
  world.collect()
}

// There are enough batches of tenants for the counting to pause and bundle the regions.
test "a crowd that reaches a library by several routes is billed as in the plain version" (
  seed: u32,
) {
  set_time_limit(120s)
  var world = World { rng: random.new(seed) }
  for _ in 0..260 { world.add_tenant(100_000) }
  objects = List.filled_by(30, _ => world.allocate_with(2))
  for at in 1..objects.size {
    world.set_slot(objects[at - 1], 0, objects[at])
    world.set_slot(objects[world.rng.below(at)], 1, objects[at])
  }

  // Nearly everyone has a route from near the top, and some only have a piece.
  for tenant in 0..260 {
    if world.rng.below(100) > 0 { world.hold(tenant, objects[world.rng.below(3)]) }
    world.hold(tenant, objects[world.rng.below(objects.size)])
  }

  for _ in 0..2 {
    world.collect()
    world.put_some_over_quota()
  }

  world.collect()
}

// A collection remembers shared objects until they change. So this collects often, and changes only
// a little each time.
test "libraries that last for many collections are billed as in the plain version" (seed: u32) {
  var world = World { rng: random.new(seed) }
  for _ in 0..[3, 6, 70][world.rng.below(3)] { world.add_tenant(100_000) }
  for round in 0..25 {
    if round % 4 == 0 {
      head = world.build_library()
      for _ in 0..2 + world.rng.below(2) { world.hold(world.rng.below(world.tenants.size), head) }
    }

    if world.rng.below(3) == 0 { world.release(world.rng.below(world.roots.size)) }
    for _ in 0..world.rng.below(5) { world.step() }
    world.collect()
  }
}

test "libraries that are given for many collections are billed as in the plain version" (
  seed: u32,
) {
  set_time_limit(120s)
  var world = traders(seed)
  for _ in 0..20 {
    world.trade_libraries()
    world.collect()
  }
}

test "what's inherited of libraries that are held and given is as in the plain version" (
  seed: u32,
) {
  var world = traders(seed)
  for _ in 0..3 {
    world.put_some_over_quota()
    world.collect()
    world.trade_libraries()
  }
}

// This test and the next four compare the heap with itself, so they can't share a wrong rule with
// the plain version.
test "gifts never make a tenant that has none pay more, apart from an odd byte" (seed: u32) {
  var world = traders(seed), without = copy world.heap
  for gift in world.gifts { without.revoke(gift) }
  var givers = Set<Tenant>()
  for number, gift in world.gifts {
    if world.heap.is_in_force(gift) { givers.add(world.tenants[world.model.gifts[number].giver]) }
  }

  plain_bills = without.collect().bills
  for tenant, bill in world.heap.collect().bills {
    expect givers.has(tenant) or bill.total() <= plain_bills[tenant].total() + 1
  }
}

test "swapping roots for gifts moves nobody's bill, apart from an odd byte" (seed: u32) {
  var world = traders(seed), swapped = copy world.heap
  for number, root in world.roots {
    object = swapped.read_root(root) catch :released | :tenant_gone | :gift_ended { continue }
    if object.is_gift() or world.rng.below(2) == 0 { continue }
    tenant = world.tenants[world.model.roots[number].tenant]
    _ = swapped.accept(tenant, swapped.offer(tenant, object))
    swapped.release(root)
  }

  holding = world.heap.collect().bills
  for tenant, bill in swapped.collect().bills {
    expect (bill.share_bytes - holding[tenant].share_bytes).abs() <= 1
    expect bill.private_bytes + bill.gift_bytes
      == holding[tenant].private_bytes + holding[tenant].gift_bytes
  }
}

test "asking for statements changes no bill, then or later" (seed: u32) {
  var world = traders(seed), unasked = copy world.heap
  for _ in 0..6 {
    _ = world.request_some_statements()
    report = world.heap.collect()
    plain = unasked.collect()
    expect report.bills == plain.bills and report.stopped == plain.stopped
    for number, tenant in world.tenants {
      if report.stopped.has(tenant) { world.model.tenants[number].is_running = false }
    }

    gift = world.gifts[world.rng.below(world.gifts.size)]
    world.heap.revoke(gift)
    unasked.revoke(gift)
  }
}

test "dropping a line lowers the next bill by its amount, apart from rounding" (seed: u32) {
  var world = traders(seed)
  tenant = world.tenants[world.running_tenant()]

  // So that nothing else changes, nobody is stopped, and every gift's references are in roots.
  for other in world.tenants {
    world.heap.set_quota(other, 100_000) catch :tenant_gone {}
  }

  for object in world.objects.filter(each => world.heap.is_valid(each)) {
    for slot in 0..world.heap.slot_count(object) {
      found = world.heap.get(object, slot) catch :gift_ended { continue }
      if found is some(ref) and ref.is_gift() { _ = world.heap.hold(tenant, ref) }
    }
  }

  world.heap.request_statement(tenant)
  report = world.heap.collect()
  for line in report.statements[tenant].lines {
    var heap = copy world.heap
    match line.source {
      :root(root) => heap.release(root)
      :gift(gift) => heap.revoke(gift)
    }

    // The two bills and the line are each less than a byte from exact.
    saved = report.bills[tenant].total() - heap.collect().bills[tenant].total()
    expect (saved - line.bytes).abs() < 3
  }
}

// Gives a new tenant a root for every reference to a gift, so that none can lapse or reach less.
fn pin_gifts(edit world: World) {
  var refs = List<Ref>()
  for root in world.roots {
    refs.push(world.heap.read_root(root) catch :released | :tenant_gone | :gift_ended { continue })
  }

  for object in world.objects.filter(each => world.heap.is_valid(each)) {
    for slot in 0..world.heap.slot_count(object) {
      found = world.heap.get(object, slot) catch :gift_ended { continue }
      if found is some(ref) { refs.push(ref) }
    }
  }

  bystander = world.heap.add_tenant(0)
  for ref in refs.filter(each => each.is_gift()) { _ = world.heap.hold(bystander, ref) }
}

// Has one collection stop about a third of the tenants and warn another third. Returns its
// report, and the quotas that it went by.
fn stop_some_and_warn_some(edit world: World) -> (Report, Map<Tenant, Int>) {
  var preview = copy world.heap, quotas = Map<Tenant, Int>()
  for tenant, bill in preview.collect().bills {
    fate = world.rng.below(3)
    quotas[tenant] = if fate == 0 {
      100_000
    } else {
      max(bill.total() - 1 - world.rng.below(50), 0)
    }

    world.heap.set_quota(tenant, quotas[tenant])
    world.heap.set_grace(tenant, grace: if fate == 1 { 0 } else { 2 }, margin: 100_000)
  }

  (world.heap.collect(), quotas)
}

// This says nothing of how a warning is worked out, so it would catch any reason for one to ask
// too little.
test "a tenant that drops what its warning asks for is within its quota, apart from rounding" (
  seed: u32,
) {
  var world = traders(seed)
  pin_gifts(edit world)
  (report, quotas) = stop_some_and_warn_some(edit world)
  for tenant, _ in report.warnings {
    // Any lines that cover it should do, and the smallest leave the least to spare.
    var heap = copy world.heap, smallest_first = copy report
    smallest_first.statements[tenant].lines.reverse()
    dropped = answer_warning(edit heap, smallest_first, tenant) else continue

    // The two bills, what's asked for and each line are less than a byte from exact.
    expect heap.collect().bills[tenant].total() < quotas[tenant] + 3 + dropped
  }
}

// A trace is shared out by the heap's peak size, and by groups of 64 tenants. The last few tenants,
// who take most of the steps, are on both sides of a boundary between groups.
test "a heap that's traced on several cores is billed as in the plain version" (seed: u32) {
  set_time_limit(120s)
  var world = World { rng: random.new(seed) }
  for _ in 0..40_000 { _ = world.heap.allocate(0) }
  for _ in 0..130 { world.add_tenant(100_000) }
  for _ in 0..8 {
    head = world.build_library()
    for _ in 0..1 + world.rng.below(3) { world.hold(world.rng.below(world.tenants.size), head) }
    for _ in 0..15 { world.step() }
    world.collect()
  }
}

test "libraries that are given on several cores are billed as in the plain version" (seed: u32) {
  set_time_limit(120s)
  var world = traders(seed)
  for _ in 0..40_000 { _ = world.heap.allocate(0) }
  for _ in 0..8 {
    world.trade_libraries()
    world.collect()
  }
}

// The heap keeps objects that have as many slots in pages of this many.
const page_size = 1024

// Makes about a page or two of objects, in a list that a tenant holds. Returns the list.
fn fill_pages(edit world: World, slots: Size) -> Known {
  count = page_size * (1 + world.rng.below(2)) + world.rng.below(3) - 1
  list = world.allocate_with(count)
  for slot in 0..count {
    object = world.allocate_with(slots)
    expect world.heap.get(object.ref, slots - 1) is none
    world.set_slot(object, slots - 1, list)
    world.set_slot(list, slot, object)
  }

  world.hold(world.rng.below(world.tenants.size), list)
  list
}

// A full page remembers one generation for all its objects, and an empty one is used again for
// objects of any width. Here pages lose none, one, some or all of their objects, and are refilled.
test "handles into pages that fill, empty and change width agree with the plain version" (
  seed: u32,
) {
  set_time_limit(120s)
  var world = World { rng: random.new(seed) }
  for _ in 0..3 { world.add_tenant(ample) }
  for _ in 0..6 {
    list = fill_pages(edit world, [1, 2, 13, 14][world.rng.below(4)])
    world.compare_handles()
    for _ in 0..[0, 1, 300][world.rng.below(3)] { world.set(list, none) }
    if world.rng.below(2) == 0 {
      for root in world.rng.below(2)..world.roots.size { world.release(root) }
    }

    world.collect()
  }
}
