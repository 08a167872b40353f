// Keeps changing a heap of a million objects, and compares every collection with the plain version:
// each bill and statement, each handle that was ever given out, and each slot of each live object.
import random
import ../support/checks { Fault }
import ../support/heaps { ample }
import ../tests/world { Known, World }

const tenant_count = 200

// This round drops nearly everything, so the next ones reuse its pages at other widths.
const clearing_round = 5
const rounds = 8

// Objects that were made together. The first reached them all, until something was overwritten.
data Tree { first: Int, size: Int }

type Churn {
  world: World = World { rng: random.new(1) },
  round: Int = 0,
  libraries: List<Tree> = [],
  other_trees: List<Tree> = [],
}

fn main() {
  var churn = Churn {}
  for round in 0..rounds {
    churn.round = round
    churn.grow(percent: if round == 0 { 100 } else if round > clearing_round { 30 } else { 3 })
    if round > 0 {
      churn.change(releases: if round == clearing_round { 95 } else { 5 })
    }

    churn.collect() catch Fault(fault) { fail Fault { what: "round {round}: {fault.what}" } }
  }
}

fn Churn.below(edit self, limit: Size) -> Int { @world.rng.below(limit) }

// A hundred percent is a million objects.
fn Churn.grow(edit self, percent: Int) {
  while @world.model.tenants.count(tenant => tenant.is_running) < tenant_count {
    @world.add_tenant(ample)
  }

  for _ in 0..percent {
    @libraries.push(@shared_tree(2000, holders: 2 + @below(8)))
    for _ in 0..100 { @other_trees.push(@shared_tree(10, holders: 2 + @below(4))) }

    for _ in 0..20 { @other_trees.push(@private_tree(300)) }
    for _ in 0..20 { @other_trees.push(@given_tree(50)) }
  }
}

fn Churn.shared_tree(edit self, size: Int, holders: Int) -> Tree {
  tree = @tree(size)
  for _ in 0..holders { @hold(@any_tenant(), tree.first) }
  tree
}

// Its tenant refers to pieces of a library, and often holds that library's head as well.
fn Churn.private_tree(edit self, size: Int) -> Tree {
  tree = @tree(size)
  tenant = @any_tenant()
  library = @libraries[@libraries.size - 1 - @below(min(@libraries.size, 3))]
  @hold(tenant, tree.first)
  if @below(40) != 0 { @hold(tenant, library.first) }
  for _ in 0..3 { @set(@object_in(tree), 0, @object_in(library)) }
  tree
}

fn Churn.given_tree(edit self, size: Int) -> Tree {
  tree = @tree(size)
  @world.offer(@any_tenant(), @world.object(tree.first))
  if @below(10) != 0 { @world.accept(@any_tenant(), @world.gifts.size - 1) }
  tree
}

// Slots 1 and 2 have an object's children, and slot 0 is kept for a link that may lead anywhere.
fn Churn.tree(edit self, size: Int) -> Tree {
  tree = Tree { first: @world.objects.size, size }
  slots = if @below(50) == 0 { 14 } else { 3 + @round % 4 }
  for at in 0..size {
    _ = @world.add_object(@below(200), slots)
    if at > 0 {
      @set(tree.first + (at - 1) / 2, 1 + (at - 1) % 2, tree.first + at)
    }
  }

  for _ in 0..size / 8 { @set(@object_in(tree), 0, @object_in(tree)) }
  tree
}

// Does each thing that could make what a collection remembers out of date, and leaves most of the
// heap alone so that it's relied on. It releases this percentage of the roots.
fn Churn.change(edit self, releases: Int) {
  for _ in 0..400 {
    tree = @any_tree()
    object = @object_in(tree)
    match @below(6) {
      0 => @set(object, 1 + @below(2), none)
      1 => @set(object, 0, @tree(20).first)
      2 => @link_to_any(object)
      3 => @hold(@any_tenant(), object)
      4 => @hold(@any_tenant(), tree.first)
      else => @store_gift(object, @below(@world.roots.size))
    }
  }

  for number, root in copy @world.model.roots {
    if root.is_released or not @world.model.tenants[root.tenant].is_running { continue }
    if @below(100) < releases { @world.release(number) }
  }

  for _ in 0..50 { @world.revoke(@below(@world.gifts.size)) }
  for _ in 0..3 {
    @world.set_limits(@any_tenant(), quota: 1000, grace: 0, margin: 0)
  }
}

fn Churn.link_to_any(edit self, object: Int) {
  other = @any_tree()
  @set(object, 0, if @below(2) == 0 { other.first } else { @object_in(other) })
}

// Copies a root into an object's slot, if the root is a gift that's still in force.
fn Churn.store_gift(edit self, object: Int, root: Int) {
  link = @world.model.roots[root].link
  if link.gift is none { return }
  ref = @world.heap.read_root(@world.roots[root]) catch _ { return }
  @world.set_slot(@world.object(object), 0, Known { ref, link })
}

// This and `hold` are refused if an object has been freed.
fn Churn.set(edit self, object: Int, slot: Int, target: Int?) {
  @world.set_slot(@world.object(object), slot, target.map(number => @world.object(number)))
}

fn Churn.hold(edit self, tenant: Int, object: Int) { @world.hold(tenant, @world.object(object)) }

fn Churn.any_tenant(edit self) -> Int {
  loop {
    tenant = @below(@world.tenants.size)
    if @world.model.tenants[tenant].is_running { return tenant }
  }
}

fn Churn.any_tree(edit self) -> Tree {
  trees = if @below(10) == 0 { @libraries } else { @other_trees }
  trees[@below(trees.size)]
}

fn Churn.object_in(edit self, tree: Tree) -> Int { tree.first + @below(tree.size) }

fn Churn.collect(edit self) {
  chosen = Set.of(List.filled_by([tenant_count, 0, 10][@round % 3], _ => @any_tenant())).keys()
  asked = @world.request_statements(chosen)
  @world.collect_and_compare(asked)
}
