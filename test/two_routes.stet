// Tenants whose own objects refer to a library's pieces keep its entry point by several routes.
// Each collection of these four million objects has about a second.
import random
import tenantheap { Ref, Report, Tenant, TenantHeap }
import ../support/checks { check }
import ../support/heaps { allocate_tree, ample, box_of }
import ../support/timing { collection_time, timed_collect }

const library_size = 2_000_000

// A collection that's over its time is tried again on a copy, in case the machine was busy.
const most_tries = 5

// A slow machine is allowed this many times what it takes for the first collection of a heap with
// one global. That's usually about 90 ms.
const most_slowdown = 12

// What one more tenant does.
type Newcomer = holds_entry | offers_entry | holds_child

type Server { heap: TenantHeap, library: List<Ref>, tenants: List<Tenant> = [] }

fn main() {
  for newcomer in Newcomer.all { check_newcomer(10_000, newcomer) }
  check_newcomer(100_000, :holds_entry)
  check_globals(2, is_chain: false)
  check_globals(100, is_chain: false)
  check_globals(4, is_chain: true)
}

fn Server.new() -> Server {
  var heap = TenantHeap.new()
  library = allocate_tree(edit heap, library_size, bytes: 16, slots: 3)
  Server { heap, library }
}

fn Server.add_global(edit self, target: Ref) -> Ref { box_of(edit @heap, target, bytes: 8) }

// The globals have equal numbers of holders, whose trees are as large as the library in all.
fn Server.add_tenants(edit self, count: Size, globals: [Ref]) {
  var rng = random.new(1)
  for at in 0..count {
    tenant = @heap.add_tenant(ample)
    own = allocate_tree(edit @heap, library_size / count, bytes: 16, slots: 3)
    for object in own { @heap.set(object, 2, @library[rng.below(library_size)]) }
    _ = @heap.hold(tenant, globals[at * globals.size / count])
    _ = @heap.hold(tenant, own[0])
    @tenants.push(tenant)
  }
}

fn Server.collect_in_time(edit self, name: Str) -> Report {
  var tries = 0
  loop {
    var heap = copy @heap
    (report, time) = timed_collect(edit heap)
    if time <= 1s or time <= one_route_time() * most_slowdown {
      Console.print("{name}: {time}")
      @heap = heap
      return report
    }

    tries += 1
    check(tries < most_tries, "{name}: a collection took {time}")
  }
}

fn one_route_time() -> Duration {
  var server = Server.new()
  global = server.add_global(server.library[0])
  server.add_tenants(10_000, [global])
  collection_time(edit server.heap)
}

fn is_billed(report: Report, tenant: Tenant, least: Int) -> Bool {
  least <= report.bills[tenant].total() <= least + 1
}

fn check_newcomer(tenant_count: Size, newcomer: Newcomer) {
  name = "{tenant_count} tenants, and one that {newcomer.name}"
  var server = Server.new()
  global = server.add_global(server.library[0])
  server.add_tenants(tenant_count, [global])
  for _ in 0..3 { _ = server.collect_in_time("{tenant_count} tenants") }

  extra = server.heap.add_tenant(ample)
  match newcomer {
    :holds_entry => _ = server.heap.hold(extra, server.library[0])
    :offers_entry => _ = server.heap.offer(extra, server.library[0])
    :holds_child => _ = server.heap.hold(extra, server.library[1])
  }

  // The top's first child has 20 full levels.
  kept_bytes = 16 * if newcomer is :holds_child { (1 << 20) - 1 } else { library_size }
  for _ in 0..5 {
    report = server.collect_in_time(name)
    check(report.live_bytes == 64_000_008, "{name}: the live bytes")
    check(is_billed(report, extra, kept_bytes / (tenant_count + 1)), "{name}: its bill")
    least = 64_000_000 / tenant_count - 1
    check(server.tenants.all(tenant => is_billed(report, tenant, least)), "{name}: the bills")
  }
}

// In a chain, each global refers to the next, and only the last to the library.
fn check_globals(count: Size, is_chain: Bool) {
  name = if is_chain { "a chain of {count} globals" } else { "{count} globals" }
  var server = Server.new(), globals = List<Ref>()
  for _ in 0..count {
    target = if is_chain and globals.first() is some(next) { next } else { server.library[0] }
    globals.insert(0, server.add_global(target))
  }

  server.add_tenants(10_000, globals)
  for _ in 0..3 {
    report = server.collect_in_time(name)
    check(report.live_bytes == 64_000_000 + 8 * count, "{name}: the live bytes")
    check(server.tenants.all(tenant => is_billed(report, tenant, 6400)), "{name}: the bills")
  }
}
