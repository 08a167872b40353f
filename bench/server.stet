// A busy edge server, which uses the heap as an ordinary host would.
//
// A fifth of its objects are in 50 libraries, of which each tenant uses five. Three fifths are in
// the tenants' own trees, which refer into their libraries. The rest are messages that a few
// tenants hold, and gifts. Between collections it replaces a tenth of the trees, messages and
// gifts, and ten tenants hoard enough to be stopped.
import random
import tenantheap { Gift, Ref, Report, Root, Tenant, TenantHeap }
import ../support/heaps { ample }

const library_count = 50
const libraries_used = 5
const largest_object = 200
const hoarders = 10

// How the libraries are laid out and reached.
pub table Style | has_cycles: Bool | is_held_whole: Bool | about: Str {
  usual         | true             | true                | "tenants hold their libraries' entries"
  trees         | false            | true                | "the libraries are plain trees"
  pieces        | true             | false               | "tenants only refer to pieces of them"
}

type Library { entry: Ref, objects: List<Ref> }
type Tree { root: Root, objects: List<Ref> }
type Customer { tenant: Tenant, size: Size, libraries: List<Int>, trees: List<Tree> = [] }
type Message { roots: List<Root> }
type Loan { gift: Gift, root: Root }
type Opening { object: Ref, slot: Int }

pub type Server {
  style: Style,
  pub readonly heap: TenantHeap = TenantHeap.new(),
  rng: random.Rng = random.new(1),
  libraries: List<Library> = [],
  customers: List<Customer> = [],
  messages: List<Message> = [],
  loans: List<Loan> = [],
  // The slots of the tree being built that could still take a child.
  openings: List<Opening> = [],
  last_reclaimed_bytes: Int = 0,
  // Mixes together all that the heap has answered, so that two builds can be compared.
  pub readonly digest: Int = 0,
}

// There are 400 objects for each tenant.
pub fn Server.new(tenant_count: Size, style: Style) -> Server {
  var server = Server { style }
  for _ in 0..library_count { server.add_library(tenant_count * 80 / library_count) }

  // The nth largest tenant has 1/n as many private objects as the largest.
  var weights = List.filled_by(tenant_count, rank => 1_000_000_000 / (rank + 1))
  server.rng.shuffle(edit weights)
  total = weights.sum()
  for weight in weights {
    customer = server.new_customer((tenant_count * 240 * weight + total / 2) / total)
    server.customers.push(customer)
  }

  server.messages = List.filled_by(tenant_count * 4, _ => server.new_message())
  server.loans = List.filled_by(tenant_count * 2, _ => server.new_loan())
  server
}

// Collects, and replaces the tenants that were stopped.
pub fn Server.collect(edit self) -> Report {
  report = @heap.collect()

  // Older builds freed the reclaimed bytes a collection later, and their digests still apply.
  freed_bytes = report.freed_bytes + replace(edit @last_reclaimed_bytes, report.reclaimed_bytes)
  for amount in [report.live_bytes, freed_bytes, report.shared_bytes] { @note(amount) }
  for customer in 0..@customers.size {
    bill = report.bills[@customers[customer].tenant]
    for amount in [bill.private_bytes, bill.share_bytes, bill.gift_bytes] { @note(amount) }
  }

  report
}

// All that happens between two collections.
pub fn Server.work(edit self) {
  for at in 0..@customers.size {
    if not @heap.is_running(@customers[at].tenant) {
      @customers[at] = @new_customer(@customers[at].size)
    }

    for tree in 0..@customers[at].trees.size {
      if @rng.below(10) == 0 { @replace_tree(at, tree) }
      @read_and_write(at, tree)
    }
  }

  for at in 0..@messages.size {
    if @rng.below(10) != 0 { continue }
    for root in @messages[at].roots {
      @heap.release(root) catch :tenant_gone {}
    }

    @messages[at] = @new_message()
  }

  for at in 0..@loans.size {
    if @rng.below(10) != 0 { continue }
    if @rng.below(2) == 0 { @heap.revoke(@loans[at].gift) }
    @heap.release(@loans[at].root) catch :tenant_gone {}
    @loans[at] = @new_loan()
  }

  for tenant in @some_customers(hoarders) { @hoard(tenant) }
}

fn Server.note(edit self, amount: Int) { @digest = @digest *% 1_000_003 +% amount }

fn quota_for(size: Size) -> Size { (size + 1000) * largest_object }

fn Server.add_library(edit self, size: Size) {
  entry = @heap.allocate(largest_object, slots: 3)
  objects = @new_tree(size - 1, @style.has_cycles, [])
  @heap.set(entry, 0, objects[0])
  for slot, earlier in @distinct(min(2, @libraries.size), @libraries.size) {
    @heap.set(entry, slot + 1, @libraries[earlier].entry)
  }

  // Somebody has to keep it all alive.
  if not @style.is_held_whole { _ = @heap.hold(@heap.add_tenant(ample), entry) }
  @libraries.push(Library { entry, objects })
}

fn Server.new_customer(edit self, size: Size) -> Customer {
  tenant = @heap.add_tenant(quota_for(size))
  var customer = Customer { tenant, size, libraries: @distinct(libraries_used, library_count) }
  if @style.is_held_whole {
    for library in customer.libraries { _ = @heap.hold(tenant, @libraries[library].entry) }
  }

  count = (size / 12).clamp(1, 10)
  for tree in 0..count {
    objects = @new_tree((size + tree) / count, true, customer.libraries)
    customer.trees.push(Tree { root: @heap.hold(tenant, objects[0]), objects })
  }

  customer
}

fn Server.replace_tree(edit self, customer: Int, tree: Int) {
  @heap.release(@customers[customer].trees[tree].root)
  size = @customers[customer].trees[tree].objects.size
  objects = @new_tree(size, true, @customers[customer].libraries)
  root = @heap.hold(@customers[customer].tenant, objects[0])
  @customers[customer].trees[tree] = Tree { root, objects }
}

// Reads a slot for every four objects, and moves a cross link for every ten or so.
fn Server.read_and_write(edit self, customer: Int, tree: Int) {
  objects = @customers[customer].trees[tree].objects
  var bytes_seen = 0
  for step in 0..objects.size / 4 {
    object = objects[@rng.below(objects.size)]
    slots = @heap.slot_count(object)
    if slots == 0 { continue }
    if @heap.get(object, @rng.below(slots)) is some(found) { bytes_seen += @heap.size_of(found) }
    if step % 2 == 0 { @heap.set(object, 0, objects[@rng.below(objects.size)]) }
  }

  @note(bytes_seen)
}

fn Server.new_message(edit self) -> Message {
  body = @new_tree(5 + @rng.below(11), false, [])[0]
  holders = @some_customers(2 + @rng.below(4))
  Message { roots: holders.map(holder => @heap.hold(@customers[holder].tenant, body)) }
}

fn Server.new_loan(edit self) -> Loan {
  body = @new_tree(10 + @rng.below(21), false, [])[0]
  pair = @some_customers(2)
  gift = @heap.offer(@customers[pair[0]].tenant, body)
  Loan { gift, root: @heap.accept(@customers[pair[1]].tenant, gift) }
}

fn Server.hoard(edit self, customer: Int) {
  var head: Ref? = none
  for _ in 0..=quota_for(@customers[customer].size) / largest_object {
    link = @heap.allocate(largest_object, slots: 1)
    @heap.set(link, 0, head)
    head = link
  }

  if head is some(chain) { _ = @heap.hold(@customers[customer].tenant, chain) }
}

// The first object reaches all the others. Slot 0 is kept for a cross link, which may lead anywhere
// in the tree, and three objects in ten use their last slot to refer into one of the libraries.
fn Server.new_tree(edit self, size: Size, has_links: Bool, libraries: [Int]) -> List<Ref> {
  var objects = List<Ref>()
  objects.reserve_exact(size)
  @openings.clear()
  for _ in 0..size {
    parent = if objects.is_empty() {
      none
    } else {
      @openings.swap_remove(@rng.below(@openings.size))
    }

    uses_library = not libraries.is_empty() and @rng.below(10) < 3
    needed = Int(uses_library) + Int(@openings.is_empty())
    slots = max(@rng.below(7), if needed > 0 { needed + 1 } else { 0 })
    object = @heap.allocate(16 + @rng.below(largest_object - 15), slots)
    if parent is some(opening) { @heap.set(opening.object, opening.slot, object) }
    for slot in 1..slots - Int(uses_library) { @openings.push(Opening { object, slot }) }
    if uses_library {
      targets = @libraries[libraries[@rng.below(libraries.size)]].objects
      @heap.set(object, slots - 1, targets[@rng.below(targets.size)])
    }

    objects.push(object)
  }

  if has_links {
    for _ in 0..size / 2 {
      object = objects[@rng.below(size)]
      if @heap.slot_count(object) > 0 { @heap.set(object, 0, objects[@rng.below(size)]) }
    }
  }

  objects
}

fn Server.some_customers(edit self, count: Size) -> List<Int> { @distinct(count, @customers.size) }

fn Server.distinct(edit self, count: Size, limit: Size) -> List<Int> {
  var picked = List<Int>()
  while picked.size < count { picked.push_unique(@rng.below(limit)) }
  picked
}
