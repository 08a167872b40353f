// Makes the same random calls on the package and on the plain version, and compares them.
import random
import tenantheap { Gift, Ref, Report, Root, Source, Tenant, TenantHeap }
import ./hosts { answer_warning }
import ./model { Link, Model }

// A reference that the host has been given, which may have gone stale since.
data Known { ref: Ref, link: Link }

// The handles are in the same order as the model's lists.
data World {
  rng: random.Rng,
  heap: TenantHeap = TenantHeap.new(),
  model: Model = Model {},
  tenants: List<Tenant> = [],
  roots: List<Root> = [],
  gifts: List<Gift> = [],
  objects: List<Ref> = [],
  known: List<Known> = [],
}

// Mostly picks something that can still be used, and now and then something stale.
fn World.pick(edit self) -> Known {
  for _ in 0..4 {
    known = @known[@rng.below(@known.size)]
    if @model.is_valid(known.link) { return known }
  }

  @known[@known.size - 1]
}

fn World.pick_gift(edit self) -> Int { @gifts.size - 1 - @rng.below(min(@gifts.size, 4)) }

fn World.add_tenant(edit self, quota: Size) {
  @tenants.push(@heap.add_tenant(quota))
  @model.tenants.push(model.Tenant { quota })
}

fn World.remove_tenant(edit self, tenant: Int) {
  if not @model.tenants[tenant].is_running { return }
  @heap.remove_tenant(@tenants[tenant])
  @model.tenants[tenant].is_running = false
}

fn World.set_limits(edit self, number: Int, quota: Size, grace: Size, margin: Size) {
  edit tenant = @model.tenants[number]
  if tenant.is_running {
    @heap.set_quota(@tenants[number], quota)
    @heap.set_grace(@tenants[number], grace, margin)
    tenant = model.Tenant { ..tenant, quota, grace, margin }
  } else {
    expect @heap.set_grace(@tenants[number], grace, margin) fails :tenant_gone
  }
}

// The next collection will stop some tenants and warn others, if they have anything to pay.
fn World.put_some_over_quota(edit self) {
  for tenant in 0..@tenants.size {
    if @rng.below(3) == 0 {
      @set_limits(tenant, 0, grace: @rng.below(3), margin: 100_000)
    }
  }
}

fn World.allocate(edit self) -> Known {
  @allocate_with(1 + @rng.below(if @rng.below(10) == 0 { 20 } else { 3 }))
}

fn World.allocate_with(edit self, slots: Size) -> Known {
  bytes = @rng.below(100)
  known = Known { ref: @heap.allocate(bytes, slots), link: Link { object: @objects.size } }
  @model.objects.push(model.Object { bytes, slots: List<Link?>.filled(slots, none) })
  @objects.push(known.ref)
  @known.push(known)
  known
}

fn World.pick_slot(edit self, object: Known) -> Int {
  @rng.below(@model.objects[object.link.object].slots.size)
}

fn World.set(edit self, object: Known, value: Known?) {
  @set_slot(object, @pick_slot(object), value)
}

fn World.set_slot(edit self, object: Known, slot: Int, value: Known?) {
  is_value_valid = if value is some(known) { @model.is_valid(known.link) } else { true }
  if @model.is_valid(object.link) and object.link.gift is none and is_value_valid {
    @heap.set(object.ref, slot, value?.ref)
    @model.objects[object.link.object].slots[slot] = value?.link
  } else {
    expect @heap.set(object.ref, slot, value?.ref) fails _
  }
}

fn World.get(edit self, object: Known) {
  slot = @pick_slot(object)
  stored = @model.objects[object.link.object].slots[slot]
  if not @model.is_valid(object.link) {
    expect @heap.get(object.ref, slot) fails _
  } else if stored is some(inner) {
    link = Link { object: inner.object, gift: inner.gift else object.link.gift }
    if @model.is_valid(link) {
      @learn(@heap.get(object.ref, slot) else panic("the slot is filled"), link)
    } else {
      expect @heap.get(object.ref, slot) fails :gift_ended
    }
  } else {
    expect @heap.get(object.ref, slot) is none
  }
}

fn World.learn(edit self, ref: Ref, link: Link) {
  expect @heap.size_of(ref) == @model.objects[link.object].bytes
  expect ref.is_gift() == (link.gift is not none)
  expect (ref == @objects[link.object]) == (link.gift is none)
  @known.push(Known { ref, link })
}

fn World.hold(edit self, tenant: Int, object: Known) {
  if @model.tenants[tenant].is_running and @model.is_valid(object.link) {
    @roots.push(@heap.hold(@tenants[tenant], object.ref))
    @model.roots.push(model.Root { tenant, link: object.link })
  } else {
    expect @heap.hold(@tenants[tenant], object.ref) fails _
  }
}

fn World.release(edit self, number: Int) {
  root = @model.roots[number]
  if @model.tenants[root.tenant].is_running and not root.is_released {
    @heap.release(@roots[number])
    @model.roots[number].is_released = true
  } else {
    expect @heap.release(@roots[number]) fails _
  }
}

fn World.offer(edit self, giver: Int, object: Known) {
  if @model.tenants[giver].is_running
      and @model.is_valid(object.link)
      and object.link.gift is none {
    @gifts.push(@heap.offer(@tenants[giver], object.ref))
    @model.gifts.push(model.Gift { giver, object: object.link.object })
  } else {
    expect @heap.offer(@tenants[giver], object.ref) fails _
  }
}

fn World.accept(edit self, receiver: Int, number: Int) {
  gift = @model.gifts[number]
  if gift.is_accepted or not @model.is_in_force(number) or not @model.tenants[receiver].is_running {
    expect @heap.accept(@tenants[receiver], @gifts[number]) fails _
    return
  }

  var before = copy @heap
  root = @heap.accept(@tenants[receiver], @gifts[number])
  var after = copy @heap
  expect after.collect().bills == before.collect().bills

  link = Link { object: gift.object, gift: number }
  @roots.push(root)
  @model.roots.push(model.Root { tenant: receiver, link })
  @model.gifts[number].is_accepted = true
  @learn(@heap.read_root(root), link)
}

fn World.revoke(edit self, number: Int) {
  @heap.revoke(@gifts[number])
  @model.gifts[number].has_ended = true
}

// This is just under 1, so that the floats' own error can't excuse a whole byte.
fn is_within_a_byte(bytes: Int, exact: F64) -> Bool { (F64(bytes) - exact).abs() < 1.0 - 1e-9 }

// Asks about none, some or all of the tenants, and returns those.
fn World.request_statements(edit self) -> List<Int> {
  percent = [0, 0, 30, 100][@rng.below(4)]
  var asked = List<Int>()
  for number, tenant in @tenants {
    if @rng.below(100) >= percent { continue }
    if @model.tenants[number].is_running {
      @heap.request_statement(tenant)
      asked.push(number)
    } else {
      expect @heap.request_statement(tenant) fails :tenant_gone
    }
  }

  asked
}

fn World.source_of(self, line: model.Line) -> Source {
  match line {
    :root(number) => :root(@roots[number])
    :gift(number) => :gift(@gifts[number])
  }
}

fn World.expect_same_statements(self, report: Report, take owed: List<Int>) {
  for number, tenant in @tenants {
    if report.warnings.has(tenant) { owed.push_unique(number) }
  }

  expect report.statements.size == owed.size
  for number, expected in @model.statements(owed) {
    statement = report.statements[@tenants[number]]
    amounts = statement.lines.map(line => line.bytes)
    expect amounts.sum() + statement.overlap_bytes == report.bills[@tenants[number]].total()
    expect amounts.size == expected.exact_lines.size and amounts.reversed().is_sorted()
    expect is_within_a_byte(statement.overlap_bytes, expected.exact_overlap)
    for line, exact in expected.exact_lines {
      source = @source_of(line)
      expect statement.lines.any(
        given => given.source == source and is_within_a_byte(given.bytes, exact)
      )
    }
  }
}

fn World.collect(edit self) {
  bytes_before = @model.allocated_bytes()
  asked = @request_statements()
  report = @heap.collect()
  expected = @model.collect()
  @expect_same_statements(report, asked)
  expect report.live_bytes == @model.allocated_bytes()
  expect report.freed_bytes == bytes_before - report.live_bytes
  expect report.bills.values().sum(bill => bill.total()) == report.live_bytes
  expect report.bills.values().sum(bill => bill.share_bytes) == report.shared_bytes
  expect report.bills.size == @model.tenants.count(tenant => tenant.is_running)

  var stopped = 0
  for number, edit tenant in @model.tenants {
    if not tenant.is_running { continue }
    bill = report.bills[@tenants[number]]
    expect bill.private_bytes == expected[number].private_bytes
    expect bill.gift_bytes == expected[number].gift_bytes
    expect is_within_a_byte(bill.share_bytes, expected[number].exact_share)
    warning =
      report.warnings.get(@tenants[number]).map(given => (given.bytes_over, given.warnings_left))
    expect warning == tenant.judge(bill.total())
    expect report.stopped.has(@tenants[number]) == not tenant.is_running
    expect @heap.is_running(@tenants[number]) == tenant.is_running
    stopped += Int(not tenant.is_running)
  }

  for number, tenant in @tenants {
    warning = report.warnings.get(tenant) else continue
    expect is_within_a_byte(warning.inherited_bytes, @model.exact_inherited(number))
  }

  expect report.stopped.size == stopped
  expect report.reclaimed_bytes == @model.reclaim()
  expect @heap.allocated_bytes() == @model.allocated_bytes()
  @expect_same_handles()
  if stopped > 0 { @expect_survivors_unharmed() }
}

// Every handle that was ever given out still finds its own object, or else finds nothing.
fn World.expect_same_handles(self) {
  for known in @known {
    expect @heap.is_valid(known.ref) == @model.is_valid(known.link)
    if @model.is_valid(known.link) {
      object = @model.objects[known.link.object]
      expect @heap.size_of(known.ref) == object.bytes
      expect @heap.slot_count(known.ref) == object.slots.size
    }
  }

  for number, gift in @gifts { expect @heap.is_in_force(gift) == @model.is_in_force(number) }
}

// The stopped tenants' gifts are cleared away by the next collection, so this looks at a copy after
// that. Its quotas are lifted, since a survivor that it stopped would lose its own objects.
fn World.expect_survivors_unharmed(self) {
  var later = copy @heap
  for tenant in @tenants {
    later.set_quota(tenant, 1 << 40) catch :tenant_gone {}
  }

  _ = later.collect()
  for tenant in 0..@tenants.size {
    for object in @model.held_by(tenant) { expect later.is_valid(@objects[object]) }
  }
}

fn World.step(edit self) {
  tenant = @tenants.size - 1 - @rng.below(min(@tenants.size, 5))
  object = @pick()
  match @rng.below(40) {
    0..=7 => {
      fresh = @allocate()
      @set(object, fresh)
    }
    8..=12 => {
      value = @pick()
      @set(object, value)
    }
    13 => @set(object, none)
    14..=18 => @get(object)
    19..=20 => @hold(tenant, object)
    21 => {
      fresh = @allocate()
      @hold(tenant, fresh)
    }
    22..=26 => if not @roots.is_empty() {
      @release(@roots.size - 1 - @rng.below(min(@roots.size, 6)))
    }
    27 => @offer(tenant, object)
    28..=30 => {
      fresh = @allocate()
      @set(fresh, object)
      @offer(tenant, fresh)
    }
    31..=34 => if not @gifts.is_empty() { @accept(tenant, @pick_gift()) }
    35 => if not @gifts.is_empty() { @revoke(@pick_gift()) }
    36 => {
      @add_tenant(@rng.below(500))
      if @rng.below(3) == 0 { @remove_tenant(tenant) }
    }
    else => @collect()
  }
}

test "a few tenants that trade objects and gifts are billed as in the plain version" (seed: u32) {
  var world = World { rng: random.new(seed) }
  for quota in [100, 300, 100_000, 100_000] { world.add_tenant(quota) }
  _ = world.allocate()
  for _ in 0..200 { world.step() }
  world.collect()
}

test "tenants whose limits keep changing are warned and stopped as in the plain version" (
  seed: u32,
) {
  var world = World { rng: random.new(seed) }
  for _ in 0..4 { world.add_tenant(100_000) }
  _ = world.allocate()
  for _ in 0..20 {
    tenant = world.running_tenant()
    world.set_limits(tenant, world.rng.below(200), world.rng.below(5), world.rng.below(400))
    for _ in 0..8 { world.step() }
    world.collect()
  }
}

// There are enough tenants and regions here to fill several words of bits.
test "a crowd that shares a tangled graph is billed as in the plain version" (seed: u32) {
  var world = World { rng: random.new(seed) }
  for _ in 0..150 { world.add_tenant(world.rng.below(200)) }
  for _ in 0..150 { _ = world.allocate() }

  // Most references lead a short way back, and the few that don't make cycles.
  for from in 1..150 {
    for _ in 0..3 {
      to = if world.rng.below(40) == 0 {
        world.rng.below(150)
      } else {
        max(from - 1 - world.rng.below(20), 0)
      }

      world.set(world.known[from], world.known[to])
    }
  }

  for _ in 0..200 { world.hold(world.rng.below(150), world.pick()) }
  world.collect()
  world.collect()
}

// There are enough batches of tenants for the counting to pause and bundle the regions.
test "a crowd that reaches a library by several routes is billed as in the plain version" (
  seed: u32,
) {
  set_time_limit(120s)
  var world = World { rng: random.new(seed) }
  for _ in 0..260 { world.add_tenant(100_000) }
  objects = List.filled_by(30, _ => world.allocate_with(2))
  for at in 1..objects.size {
    world.set_slot(objects[at - 1], 0, objects[at])
    world.set_slot(objects[world.rng.below(at)], 1, objects[at])
  }

  // Nearly everyone has a route from near the top, and some only have a piece.
  for tenant in 0..260 {
    if world.rng.below(100) > 0 { world.hold(tenant, objects[world.rng.below(3)]) }
    world.hold(tenant, objects[world.rng.below(objects.size)])
  }

  for _ in 0..2 {
    world.collect()
    world.put_some_over_quota()
  }

  world.collect()
}

// Returns the head of a new group of objects. Most can be reached from it, and a few refer back or
// to something older.
fn World.build_library(edit self) -> Known {
  objects = List.filled_by(3 + @rng.below(8), _ => @allocate())
  for at in 1..objects.size { @set_slot(objects[at - 1], 0, objects[at]) }
  for _ in 0..@rng.below(4) {
    value = if @rng.below(3) == 0 { @pick() } else { objects[@rng.below(objects.size)] }
    @set(objects[@rng.below(objects.size)], value)
  }

  objects[0]
}

// A collection remembers shared objects until they change. So this collects often, and changes only
// a little each time.
test "libraries that last for many collections are billed as in the plain version" (seed: u32) {
  var world = World { rng: random.new(seed) }
  for _ in 0..[3, 6, 70][world.rng.below(3)] { world.add_tenant(100_000) }
  for round in 0..25 {
    if round % 4 == 0 {
      head = world.build_library()
      for _ in 0..2 + world.rng.below(2) { world.hold(world.rng.below(world.tenants.size), head) }
    }

    if world.rng.below(3) == 0 { world.release(world.rng.below(world.roots.size)) }
    for _ in 0..world.rng.below(5) { world.step() }
    world.collect()
  }
}

// Offers an object. Its receiver, if any, keeps it in a root or moves it to some object's slot.
fn World.give(edit self, object: Known) {
  if not @model.is_valid(object.link) or object.link.gift is not none { return }
  @offer(@running_tenant(), object)
  if @rng.below(4) == 0 { return }
  @accept(@running_tenant(), @gifts.size - 1)
  if @rng.below(2) == 0 { return }
  received = @known[@known.size - 1]
  @set(@pick(), received)
  @release(@roots.size - 1)
}

fn World.running_tenant(edit self) -> Int {
  tenant = @rng.below(@tenants.size)
  if @model.tenants[tenant].is_running { return tenant }
  @add_tenant(100_000)
  @tenants.size - 1
}

// Changes a little in a heap of libraries that are given as well as held, often inside each other.
fn World.trade_libraries(edit self) {
  if @gifts.is_empty() or @rng.below(3) == 0 {
    head = @build_library()
    for _ in 0..@rng.below(3) { @hold(@running_tenant(), head) }
    for _ in 0..1 + @rng.below(3) { @give(head) }
  }

  if @rng.below(4) == 0 { @give(@pick()) }
  if @rng.below(3) == 0 { @revoke(@rng.below(@gifts.size)) }
  if @rng.below(2) == 0 and not @roots.is_empty() { @release(@rng.below(@roots.size)) }
  for _ in 0..@rng.below(3) { @step() }
}

fn traders(seed: u32) -> World {
  var world = World { rng: random.new(seed) }
  for _ in 0..[3, 6, 70][world.rng.below(3)] { world.add_tenant(100_000) }
  for round in 0..8 {
    world.trade_libraries()
    if round % 2 == 0 { world.collect() }
  }

  world
}

test "libraries that are given for many collections are billed as in the plain version" (
  seed: u32,
) {
  set_time_limit(120s)
  var world = traders(seed)
  for _ in 0..20 {
    world.trade_libraries()
    world.collect()
  }
}

test "what's inherited of libraries that are held and given is as in the plain version" (
  seed: u32,
) {
  var world = traders(seed)
  for _ in 0..3 {
    world.put_some_over_quota()
    world.collect()
    world.trade_libraries()
  }
}

// This test and the next four compare the heap with itself, so they can't share a wrong rule with
// the plain version.
test "gifts never make a tenant that has none pay more, apart from an odd byte" (seed: u32) {
  var world = traders(seed), without = copy world.heap
  for gift in world.gifts { without.revoke(gift) }
  var givers = Set<Tenant>()
  for number, gift in world.gifts {
    if world.heap.is_in_force(gift) { givers.add(world.tenants[world.model.gifts[number].giver]) }
  }

  plain_bills = without.collect().bills
  for tenant, bill in world.heap.collect().bills {
    expect givers.has(tenant) or bill.total() <= plain_bills[tenant].total() + 1
  }
}

test "swapping roots for gifts moves nobody's bill, apart from an odd byte" (seed: u32) {
  var world = traders(seed), swapped = copy world.heap
  for number, root in world.roots {
    object = swapped.read_root(root) catch :released | :tenant_gone | :gift_ended { continue }
    if object.is_gift() or world.rng.below(2) == 0 { continue }
    tenant = world.tenants[world.model.roots[number].tenant]
    _ = swapped.accept(tenant, swapped.offer(tenant, object))
    swapped.release(root)
  }

  holding = world.heap.collect().bills
  for tenant, bill in swapped.collect().bills {
    expect (bill.share_bytes - holding[tenant].share_bytes).abs() <= 1
    expect bill.private_bytes + bill.gift_bytes
      == holding[tenant].private_bytes + holding[tenant].gift_bytes
  }
}

test "asking for statements changes no bill, then or later" (seed: u32) {
  var world = traders(seed), unasked = copy world.heap
  for _ in 0..6 {
    _ = world.request_statements()
    report = world.heap.collect()
    plain = unasked.collect()
    expect report.bills == plain.bills and report.stopped == plain.stopped
    for number, tenant in world.tenants {
      if report.stopped.has(tenant) { world.model.tenants[number].is_running = false }
    }

    gift = world.gifts[world.rng.below(world.gifts.size)]
    world.heap.revoke(gift)
    unasked.revoke(gift)
  }
}

test "dropping a line lowers the next bill by its amount, apart from rounding" (seed: u32) {
  var world = traders(seed)
  tenant = world.tenants[world.running_tenant()]

  // So that nothing else changes, nobody is stopped, and every gift's references are in roots.
  for other in world.tenants {
    world.heap.set_quota(other, 100_000) catch :tenant_gone {}
  }

  for object in world.objects.filter(each => world.heap.is_valid(each)) {
    for slot in 0..world.heap.slot_count(object) {
      found = world.heap.get(object, slot) catch :gift_ended { continue }
      if found is some(ref) and ref.is_gift() { _ = world.heap.hold(tenant, ref) }
    }
  }

  world.heap.request_statement(tenant)
  report = world.heap.collect()
  for line in report.statements[tenant].lines {
    var heap = copy world.heap
    match line.source {
      :root(root) => heap.release(root)
      :gift(gift) => heap.revoke(gift)
    }

    // The two bills and the line are each less than a byte from exact.
    saved = report.bills[tenant].total() - heap.collect().bills[tenant].total()
    expect (saved - line.bytes).abs() < 3
  }
}

// Gives a new tenant a root for every reference to a gift, so that none can lapse or reach less.
fn World.pin_gifts(edit self) {
  var refs = List<Ref>()
  for root in @roots {
    refs.push(@heap.read_root(root) catch :released | :tenant_gone | :gift_ended { continue })
  }

  for object in @objects.filter(each => @heap.is_valid(each)) {
    for slot in 0..@heap.slot_count(object) {
      found = @heap.get(object, slot) catch :gift_ended { continue }
      if found is some(ref) { refs.push(ref) }
    }
  }

  bystander = @heap.add_tenant(0)
  for ref in refs.filter(each => each.is_gift()) { _ = @heap.hold(bystander, ref) }
}

// Has one collection stop about a third of the tenants and warn another third. Returns its
// report, and the quotas that it went by.
fn World.stop_some_and_warn_some(edit self) -> (Report, Map<Tenant, Int>) {
  var preview = copy @heap, quotas = Map<Tenant, Int>()
  for tenant, bill in preview.collect().bills {
    fate = @rng.below(3)
    quotas[tenant] = if fate == 0 { 100_000 } else { max(bill.total() - 1 - @rng.below(50), 0) }
    @heap.set_quota(tenant, quotas[tenant])
    @heap.set_grace(tenant, grace: if fate == 1 { 0 } else { 2 }, margin: 100_000)
  }

  (@heap.collect(), quotas)
}

// This says nothing of how a warning is worked out, so it would catch any reason for one to ask
// too little.
test "a tenant that drops what its warning asks for is within its quota, apart from rounding" (
  seed: u32,
) {
  var world = traders(seed)
  world.pin_gifts()
  (report, quotas) = world.stop_some_and_warn_some()
  for tenant, _ in report.warnings {
    // Any lines that cover it should do, and the smallest leave the least to spare.
    var heap = copy world.heap, smallest_first = copy report
    smallest_first.statements[tenant].lines.reverse()
    dropped = answer_warning(edit heap, smallest_first, tenant) else continue

    // The two bills, what's asked for and each line are less than a byte from exact.
    expect heap.collect().bills[tenant].total() < quotas[tenant] + 3 + dropped
  }
}

// A trace is shared out by the heap's peak size, and by groups of 64 tenants. The last few tenants,
// who take most of the steps, are on both sides of a boundary between groups.
test "a heap that's traced on several cores is billed as in the plain version" (seed: u32) {
  set_time_limit(120s)
  var world = World { rng: random.new(seed) }
  for _ in 0..40_000 { _ = world.heap.allocate(0) }
  for _ in 0..130 { world.add_tenant(100_000) }
  for _ in 0..8 {
    head = world.build_library()
    for _ in 0..1 + world.rng.below(3) { world.hold(world.rng.below(world.tenants.size), head) }
    for _ in 0..15 { world.step() }
    world.collect()
  }
}

test "libraries that are given on several cores are billed as in the plain version" (seed: u32) {
  set_time_limit(120s)
  var world = traders(seed)
  for _ in 0..40_000 { _ = world.heap.allocate(0) }
  for _ in 0..8 {
    world.trade_libraries()
    world.collect()
  }
}

// The heap keeps objects that have as many slots in pages of this many.
const page_size = 1024

// Makes about a page or two of objects, in a list that a tenant holds. Returns the list.
fn World.fill_pages(edit self, slots: Size) -> Known {
  count = page_size * (1 + @rng.below(2)) + @rng.below(3) - 1
  list = @allocate_with(count)
  for slot in 0..count {
    object = @allocate_with(slots)
    expect @heap.get(object.ref, slots - 1) is none
    @set_slot(object, slots - 1, list)
    @set_slot(list, slot, object)
  }

  @hold(@rng.below(@tenants.size), list)
  list
}

// A full page remembers one generation for all its objects, and an empty one is used again for
// objects of any width. Here pages lose none, one, some or all of their objects, and are refilled.
test "handles into pages that fill, empty and change width agree with the plain version" (
  seed: u32,
) {
  set_time_limit(120s)
  var world = World { rng: random.new(seed) }
  for _ in 0..3 { world.add_tenant(1 << 40) }
  for _ in 0..6 {
    list = world.fill_pages([1, 2, 13, 14][world.rng.below(4)])
    world.expect_same_handles()
    for _ in 0..[0, 1, 300][world.rng.below(3)] { world.set(list, none) }
    if world.rng.below(2) == 0 {
      for root in world.rng.below(2)..world.roots.size { world.release(root) }
    }

    world.collect()
  }
}
