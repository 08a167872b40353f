// Keeps changing a heap of a million objects, and compares every collection with the plain version:
// each bill and statement, each handle that was ever given out, and each slot of each live object.
import random
import tenantheap { Gift, Ref, Root, Source, Statement, Tenant, TenantHeap }
import ../tests/model { Link, Model }
import ../support/heaps { ample }

const tenant_count = 200

// This round drops nearly everything, so the next ones reuse its pages at other widths.
const clearing_round = 5
const rounds = 8

data Disagreement { round: Int, what: Text }

// Objects that were made together. The first reached them all, until something was overwritten.
data Tree { first: Int, size: Int }

// The handles are in the same order as the model's lists.
type World {
  rng: random.Rng = random.new(1),
  round: Int = 0,
  heap: TenantHeap = TenantHeap.new(),
  model: Model = Model {},
  tenants: List<Tenant> = [],
  objects: List<Ref> = [],
  roots: List<Root> = [],
  gifts: List<Gift> = [],
  libraries: List<Tree> = [],
  other_trees: List<Tree> = [],
}

fn main() {
  var world = World {}
  for round in 0..rounds {
    world.round = round
    world.grow(percent: if round == 0 { 100 } else if round > clearing_round { 30 } else { 3 })
    if round > 0 {
      world.change(releases: if round == clearing_round { 95 } else { 5 })
    }

    world.collect()
    world.compare_objects()
  }
}

// A hundred percent is a million objects.
fn World.grow(edit self, percent: Int) {
  while @model.tenants.count(tenant => tenant.is_running) < tenant_count {
    @tenants.push(@heap.add_tenant(ample))
    @model.tenants.push(model.Tenant { quota: ample })
  }

  for _ in 0..percent {
    @libraries.push(@shared_tree(2000, holders: 2 + @rng.below(8)))
    for _ in 0..100 {
      @other_trees.push(@shared_tree(10, holders: 2 + @rng.below(4)))
    }

    for _ in 0..20 { @other_trees.push(@private_tree(300)) }
    for _ in 0..20 { @other_trees.push(@given_tree(50)) }
  }
}

fn World.shared_tree(edit self, size: Int, holders: Int) -> Tree {
  tree = @tree(size)
  for _ in 0..holders { @hold(@any_tenant(), tree.first) }
  tree
}

// Its tenant refers to pieces of a library, and often holds that library's head as well.
fn World.private_tree(edit self, size: Int) -> Tree {
  tree = @tree(size)
  tenant = @any_tenant()
  library = @libraries[@libraries.size - 1 - @rng.below(min(@libraries.size, 3))]
  @hold(tenant, tree.first)
  if @rng.below(40) != 0 { @hold(tenant, library.first) }
  for _ in 0..3 { @set(@object_in(tree), 0, @object_in(library)) }
  tree
}

fn World.given_tree(edit self, size: Int) -> Tree {
  tree = @tree(size)
  giver = @any_tenant()
  gift = @heap.offer(@tenants[giver], @objects[tree.first])
  is_accepted = @rng.below(10) != 0
  if is_accepted {
    receiver = @any_tenant()
    link = Link { object: tree.first, gift: @gifts.size }
    @roots.push(@heap.accept(@tenants[receiver], gift))
    @model.roots.push(model.Root { tenant: receiver, link })
  }

  @gifts.push(gift)
  @model.gifts.push(model.Gift { giver, object: tree.first, is_accepted })
  tree
}

// Slots 1 and 2 have an object's children, and slot 0 is kept for a link that may lead anywhere.
fn World.tree(edit self, size: Int) -> Tree {
  tree = Tree { first: @objects.size, size }
  slots = if @rng.below(50) == 0 { 14 } else { 3 + @round % 4 }
  for at in 0..size {
    bytes = @rng.below(200)
    @objects.push(@heap.allocate(bytes, slots))
    @model.objects.push(model.Object { bytes, slots: List<Link?>.filled(slots, none) })
    if at > 0 {
      @set(tree.first + (at - 1) / 2, 1 + (at - 1) % 2, tree.first + at)
    }
  }

  for _ in 0..size / 8 { @set(@object_in(tree), 0, @object_in(tree)) }
  tree
}

// Does each thing that could make what a collection remembers out of date, and leaves most of the
// heap alone so that it's relied on. It releases this percentage of the roots.
fn World.change(edit self, releases: Int) {
  for _ in 0..400 {
    tree = @any_tree()
    object = @object_in(tree)
    match @rng.below(6) {
      0 => @set(object, 1 + @rng.below(2), none)
      1 => @set(object, 0, @tree(20).first)
      2 => @link_to_any(object)
      3 => @hold(@any_tenant(), object)
      4 => @hold(@any_tenant(), tree.first)
      else => @store_gift(object, @rng.below(@roots.size))
    }
  }

  for number, edit root in @model.roots {
    if root.is_released or not @model.tenants[root.tenant].is_running { continue }
    root.is_released = @rng.below(100) < releases
    if root.is_released { @heap.release(@roots[number]) }
  }

  for _ in 0..50 {
    number = @rng.below(@gifts.size)
    @heap.revoke(@gifts[number])
    @model.gifts[number].has_ended = true
  }

  for _ in 0..3 {
    tenant = @any_tenant()
    @heap.set_quota(@tenants[tenant], 1000)
    @model.tenants[tenant].quota = 1000
  }
}

fn World.link_to_any(edit self, object: Int) {
  other = @any_tree()
  @set(object, 0, if @rng.below(2) == 0 { other.first } else { @object_in(other) })
}

// Copies a root into an object's slot, if the root is a gift that's still in force.
fn World.store_gift(edit self, object: Int, root: Int) {
  link = @model.roots[root].link
  if link.gift is none or @model.objects[object].is_freed { return }
  ref = @heap.read_root(@roots[root]) catch _ { return }
  @heap.set(@objects[object], 0, ref)
  @model.objects[object].slots[0] = link
}

// This and `hold` do nothing with an object that has been freed.
fn World.set(edit self, object: Int, slot: Int, target: Int?) {
  if [object, target else object].any(each => @model.objects[each].is_freed) { return }
  @heap.set(@objects[object], slot, target.map(number => @objects[number]))
  @model.objects[object].slots[slot] = target.map(number => Link { object: number })
}

fn World.hold(edit self, tenant: Int, object: Int) {
  if @model.objects[object].is_freed { return }
  @roots.push(@heap.hold(@tenants[tenant], @objects[object]))
  @model.roots.push(model.Root { tenant, link: Link { object } })
}

fn World.any_tenant(edit self) -> Int {
  loop {
    tenant = @rng.below(@tenants.size)
    if @model.tenants[tenant].is_running { return tenant }
  }
}

fn World.any_tree(edit self) -> Tree {
  trees = if @rng.below(10) == 0 { @libraries } else { @other_trees }
  trees[@rng.below(trees.size)]
}

fn World.object_in(edit self, tree: Tree) -> Int { tree.first + @rng.below(tree.size) }

fn World.collect(edit self) {
  asked = Set.of(List.filled_by([tenant_count, 0, 10][@round % 3], _ => @any_tenant())).keys()
  for number in asked { @heap.request_statement(@tenants[number]) }
  report = @heap.collect()
  expected = @model.collect()
  if report.statements.size != asked.size { @disagree("who gets a statement") }
  for number, exact in @model.statements(asked) {
    if not @statement_agrees(report.statements[@tenants[number]], exact) {
      @disagree("tenant {number}'s statement")
    }
  }

  if report.live_bytes != @model.allocated_bytes() {
    @disagree("{report.live_bytes} bytes are live")
  }

  for number in 0..@tenants.size {
    if not @model.tenants[number].is_running { continue }
    bill = report.bills[@tenants[number]]
    if bill.private_bytes != expected[number].private_bytes
        or bill.gift_bytes != expected[number].gift_bytes
        or (F64(bill.share_bytes) - expected[number].exact_share).abs() >= 1.0 {
      @disagree("tenant {number} was billed {bill}, and not {expected[number]}")
    }

    is_running = bill.total() <= @model.tenants[number].quota
    @model.tenants[number].is_running = is_running
    if @heap.is_running(@tenants[number]) != is_running { @disagree("tenant {number}'s fate") }
  }

  if report.reclaimed_bytes != @model.reclaim() {
    @disagree("{report.reclaimed_bytes} bytes were reclaimed")
  }
}

fn World.statement_agrees(self, statement: Statement, expected: model.Statement) -> Bool {
  amounts = Map.of(statement.lines, line => (line.source, line.bytes))
  for line, exact in expected.exact_lines {
    source: Source = match line {
      :root(number) => :root(@roots[number])
      :gift(number) => :gift(@gifts[number])
    }

    bytes = amounts.get(source) else return false
    if (F64(bytes) - exact).abs() >= 1.0 { return false }
  }

  statement.lines.size == expected.exact_lines.size
    and (F64(statement.overlap_bytes) - expected.exact_overlap).abs() < 1.0
}

fn World.compare_objects(self) {
  for number, object in @model.objects {
    ref = @objects[number]
    if @heap.is_valid(ref) == object.is_freed { @disagree("whether object {number} is freed") }
    if object.is_freed { continue }
    if @heap.size_of(ref) != object.bytes or @heap.slot_count(ref) != object.slots.size {
      @disagree("object {number}'s size")
    }

    for slot, link in object.slots {
      if not @slot_agrees(ref, slot, link) { @disagree("slot {slot} of object {number}") }
    }
  }
}

fn World.slot_agrees(self, object: Ref, slot: Int, expected: Link?) -> Bool {
  found = @heap.get(object, slot) catch _ {
    return expected is some(link) and not @model.is_valid(link)
  }

  link = expected else return found is none
  ref = found else return false
  if link.gift is none { return ref == @objects[link.object] }
  ref.is_gift()
    and @model.is_valid(link)
    and @heap.size_of(ref) == @model.objects[link.object].bytes
}

fn World.disagree(self, what: Str) { fail Disagreement { round: @round, what } }
