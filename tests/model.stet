// A slow, plain version of the heap, which uses nothing of the package's. It searches the whole
// graph for each tenant and each gift. Everything is numbered in the order it was made.

pub data Link { object: Int, gift: Int? = none }
pub data Object { bytes: Int, slots: List<Link?>, is_freed: Bool = false }

pub data Tenant {
  quota: Int,
  grace: Int = 0,
  margin: Int = 0,
  run: Int = 0,
  is_running: Bool = true,
}

pub data Root { tenant: Int, link: Link, is_released: Bool = false }
pub data Gift { giver: Int, object: Int, is_accepted: Bool = false, has_ended: Bool = false }
pub data Bill { private_bytes: Int = 0, exact_share: F64 = 0.0, gift_bytes: Int = 0 }
pub type Line = root(Int) | gift(Int)
pub data Statement { exact_lines: Map<Line, F64> = Map(), exact_overlap: F64 = 0.0 }

pub data Model {
  objects: List<Object> = [],
  tenants: List<Tenant> = [],
  roots: List<Root> = [],
  gifts: List<Gift> = [],
  // For each object, as of the last collection.
  keepers: List<List<Int>> = [],
}

pub fn Model.is_in_force(self, gift: Int) -> Bool {
  not @gifts[gift].has_ended and @tenants[@gifts[gift].giver].is_running
}

pub fn Model.is_valid(self, link: Link) -> Bool {
  if link.gift is some(gift) and not @is_in_force(gift) { return false }
  not @objects[link.object].is_freed
}

fn Model.links_in(self, object: Int) -> List<Link> {
  @objects[object].slots.filter_map(link => link)
}

fn Model.roots_of(self, tenant: Int) -> List<Link> {
  if not @tenants[tenant].is_running { return [] }
  @roots.filter(root => root.tenant == tenant and not root.is_released).map(root => root.link)
}

// The objects that can be reached from these through ordinary references.
fn Model.reach(self, take objects: List<Int>) -> Set<Int> {
  var found = Set<Int>()
  while objects.pop() is some(object) {
    if found.has(object) { continue }
    found.add(object)
    for link in @links_in(object) {
      if link.gift is none { objects.push(link.object) }
    }
  }

  found
}

pub fn Model.held_by(self, tenant: Int) -> Set<Int> {
  @reach(@roots_of(tenant).filter(link => link.gift is none).map(link => link.object))
}

// Every reference that's in a root, an offer or a live object, apart from those of ended gifts.
fn Model.live_links(self) -> Set<Link> {
  var waiting = List<Link>(), found = Set<Link>()
  for tenant in 0..@tenants.size { waiting.append(@roots_of(tenant)) }
  for number, gift in @gifts {
    if not gift.is_accepted { waiting.push(Link { object: gift.object, gift: number }) }
  }

  while waiting.pop() is some(link) {
    if found.has(link) or (link.gift is some(gift) and not @is_in_force(gift)) { continue }
    found.add(link)
    waiting.append(@links_in(link.object))
  }

  found
}

// Frees the garbage and returns each tenant's bill. It leaves stopping to its caller.
pub fn Model.collect(edit self) -> List<Bill> {
  links = @live_links().keys()
  var holders_of = List.filled(@objects.size, List<Int>())
  for tenant in 0..@tenants.size {
    for object in @held_by(tenant) { holders_of[object].push(tenant) }
  }

  var targets_of = List.filled(@gifts.size, List<Int>())
  for link in links {
    if link.gift is some(gift) { targets_of[gift].push(link.object) }
  }

  var keepers_of = copy holders_of
  for gift, targets in targets_of {
    for object in @reach(targets) { keepers_of[object].push_unique(@gifts[gift].giver) }
    if targets.is_empty() { @gifts[gift].has_ended = true }
  }

  var bills = List.filled(@tenants.size, Bill {})
  for number in 0..@objects.size {
    bytes = @objects[number].bytes
    keepers = keepers_of[number]
    if keepers.size > 1 {
      for tenant in keepers { bills[tenant].exact_share += F64(bytes) / F64(keepers.size) }
    } else if holders_of[number] is [holder] {
      bills[holder].private_bytes += bytes
    } else if keepers is [giver] {
      bills[giver].gift_bytes += bytes
    } else {
      @objects[number].is_freed = true
    }
  }

  @keepers = keepers_of
  bills
}

// Call this just after `collect`, before anyone is stopped.
pub fn Model.statements(self, tenants: [Int]) -> Map<Int, Statement> {
  gift_links = @live_links().keys().filter(link => link.gift is not none)
  Map.of(tenants, tenant => (tenant, @statement_of(tenant, gift_links)))
}

fn Model.statement_of(self, tenant: Int, gift_links: [Link]) -> Statement {
  var kept = Map<Line, Set<Int>>()
  for number, root in @roots {
    if root.tenant == tenant and not root.is_released and root.link.gift is none {
      kept[:root(number)] = @reach([root.link.object])
    }
  }

  for number, gift in @gifts {
    if gift.giver == tenant and @is_in_force(number) {
      kept[:gift(number)] =
        @reach(gift_links.filter(link => link.gift == number).map(link => link.object))
    }
  }

  var statement = Statement {}, lines_to = Map<Int, List<Line>>()
  for line, objects in kept {
    statement.exact_lines[line] = 0.0
    for object in objects { lines_to.get_or_insert(object, []).push(line) }
  }

  for object, lines in lines_to {
    part = F64(@objects[object].bytes) / F64(@keepers[object].size)
    if lines is [only] {
      statement.exact_lines[only] += part
    } else {
      statement.exact_overlap += part
    }
  }

  statement
}

// Warns or stops a tenant that's over its quota. If it's warned, this returns how many bytes it's
// over and its warnings left.
pub fn Tenant.judge(edit self, billed: Int) -> (Int, Int)? {
  if billed <= @quota {
    @run = 0
    return none
  }

  @is_running = billed <= @quota + @margin and @run < @grace
  @run += 1
  if @is_running { (billed - @quota, @grace - @run) } else { none }
}

// Call this once the tenants have been judged, for one that's still running.
pub fn Model.exact_inherited(self, tenant: Int) -> F64 {
  var inherited = 0.0
  for number, keepers in @keepers {
    if not keepers.has(tenant) { continue }
    bytes = F64(@objects[number].bytes)
    running = keepers.count(keeper => @tenants[keeper].is_running)
    inherited += bytes / F64(running) - bytes / F64(keepers.size)
  }

  inherited
}

// Call this once the tenants have been judged. It frees the objects whose keepers have all been
// stopped, and returns their total size.
pub fn Model.reclaim(edit self) -> Int {
  var bytes = 0
  for number, keepers in @keepers {
    if keepers.is_empty() or keepers.any(tenant => @tenants[tenant].is_running) { continue }
    @objects[number].is_freed = true
    bytes += @objects[number].bytes
  }

  bytes
}

// This includes any garbage.
pub fn Model.allocated_bytes(self) -> Int {
  @objects.filter(object => not object.is_freed).sum(object => object.bytes)
}
