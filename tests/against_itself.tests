// These compare a random heap only with a copy of itself, so they can't share a wrong rule with the
// plain version.
import tenantheap { Ref, Report, Tenant }
import ./hosts { answer_warning }
import ./world { World, traders }

test "gifts never make a tenant that has none pay more, apart from an odd byte" (seed: u32) {
  var world = traders(seed), without = copy world.heap
  for gift in world.gifts { without.revoke(gift) }
  var givers = Set<Tenant>()
  for number, gift in world.gifts {
    if world.heap.is_in_force(gift) { givers.add(world.tenants[world.model.gifts[number].giver]) }
  }

  plain_bills = without.collect().bills
  for tenant, bill in world.heap.collect().bills {
    expect givers.has(tenant) or bill.total() <= plain_bills[tenant].total() + 1
  }
}

test "swapping roots for gifts moves nobody's bill, apart from an odd byte" (seed: u32) {
  var world = traders(seed), swapped = copy world.heap
  for number, root in world.roots {
    object = swapped.read_root(root) catch :released | :tenant_gone | :gift_ended { continue }
    if object.is_gift() or world.rng.below(2) == 0 { continue }
    tenant = world.tenants[world.model.roots[number].tenant]
    _ = swapped.accept(tenant, swapped.offer(tenant, object))
    swapped.release(root)
  }

  holding = world.heap.collect().bills
  for tenant, bill in swapped.collect().bills {
    expect (bill.share_bytes - holding[tenant].share_bytes).abs() <= 1
    expect bill.private_bytes + bill.gift_bytes
      == holding[tenant].private_bytes + holding[tenant].gift_bytes
  }
}

test "asking for statements changes no bill, then or later" (seed: u32) {
  var world = traders(seed), unasked = copy world.heap
  for _ in 0..6 {
    _ = world.request_some_statements()
    report = world.heap.collect()
    plain = unasked.collect()
    expect report.bills == plain.bills and report.stopped == plain.stopped
    for number, tenant in world.tenants {
      if report.stopped.has(tenant) { world.model.tenants[number].is_running = false }
    }

    gift = world.gifts[world.rng.below(world.gifts.size)]
    world.heap.revoke(gift)
    unasked.revoke(gift)
  }
}

// Gives a new tenant a root for every reference to a gift, so that none can lapse or reach less.
fn pin_gifts(edit world: World) {
  var refs = List<Ref>()
  for root in world.roots {
    refs.push(world.heap.read_root(root) catch :released | :tenant_gone | :gift_ended { continue })
  }

  for object in world.objects.filter(each => world.heap.is_valid(each)) {
    for slot in 0..world.heap.slot_count(object) {
      found = world.heap.get(object, slot) catch :gift_ended { continue }
      if found is some(ref) { refs.push(ref) }
    }
  }

  bystander = world.heap.add_tenant(0)
  for ref in refs.filter(each => each.is_gift()) { _ = world.heap.hold(bystander, ref) }
}

test "dropping a line lowers the next bill by its amount, apart from rounding" (seed: u32) {
  var world = traders(seed)
  tenant = world.tenants[world.running_tenant()]

  // So that nothing else changes, nobody is stopped, and every gift's references are in roots.
  for other in world.tenants {
    world.heap.set_quota(other, 100_000) catch :tenant_gone {}
  }

  pin_gifts(edit world)
  world.heap.request_statement(tenant)
  report = world.heap.collect()
  for line in report.statements[tenant].lines {
    var heap = copy world.heap
    match line.source {
      :root(root) => heap.release(root)
      :gift(gift) => heap.revoke(gift)
    }

    // The two bills and the line are each less than a byte from exact.
    saved = report.bills[tenant].total() - heap.collect().bills[tenant].total()
    expect (saved - line.bytes).abs() < 3
  }
}

// Has one collection stop about a third of the tenants and warn another third. Returns its
// report, and the quotas that it went by.
fn stop_some_and_warn_some(edit world: World) -> (Report, Map<Tenant, Int>) {
  var preview = copy world.heap, quotas = Map<Tenant, Int>()
  for tenant, bill in preview.collect().bills {
    fate = world.rng.below(3)
    quotas[tenant] = if fate == 0 {
      100_000
    } else {
      max(bill.total() - 1 - world.rng.below(50), 0)
    }

    world.heap.set_quota(tenant, quotas[tenant])
    world.heap.set_grace(tenant, grace: if fate == 1 { 0 } else { 2 }, margin: 100_000)
  }

  (world.heap.collect(), quotas)
}

// This says nothing of how a warning is worked out, so it would catch any reason for one to ask
// too little.
test "a tenant that drops what its warning asks for is within its quota, apart from rounding" (
  seed: u32,
) {
  var world = traders(seed)
  pin_gifts(edit world)
  (report, quotas) = stop_some_and_warn_some(edit world)
  for tenant, _ in report.warnings {
    // Any lines that cover it should do, and the smallest leave the least to spare.
    var heap = copy world.heap, smallest_first = copy report
    smallest_first.statements[tenant].lines.reverse()
    dropped = answer_warning(edit heap, smallest_first, tenant) else continue

    // The two bills, what's asked for and each line are less than a byte from exact.
    expect heap.collect().bills[tenant].total() < quotas[tenant] + 3 + dropped
  }
}
