// Most of a large library's users are warned at once, because the others left.
import random
import tenantheap { Ref, Tenant, TenantHeap, Warning }
import ../support/checks { Fault, check }
import ../support/heaps { Layout, reach_count }
import ../support/timing { timed_collect }

const layouts: List<Layout> = [:chain, :tree, :web, :braid]

fn main() {
  for layout in layouts { check_crowd(layout) }
}

// The objects are scattered in memory, and the first reaches them all.
fn library_of(edit heap: TenantHeap, layout: Layout) -> List<Ref> {
  var rng = random.new(1), objects = List.filled_by(1_000_000, _ => heap.allocate(60, slots: 6))
  rng.shuffle(edit objects)
  layout.link(edit heap, edit rng, objects, child_slot: 0, cross_slot: 2)
  objects
}

fn check_crowd(layout: Layout) {
  var heap = TenantHeap.new()
  library = library_of(edit heap, layout)
  tenants = List.filled_by(10_000, _ => heap.add_tenant(quota: 10_000))
  for tenant in tenants {
    heap.set_grace(tenant, grace: 1, margin: 5000)
    _ = heap.hold(tenant, heap.allocate(3000))
    _ = heap.hold(tenant, library[0])
  }

  first = heap.collect()
  check(tenants.all(tenant => first.bills[tenant].total() == 9000), "the first bills")
  for tenant in tenants[..4000] { heap.remove_tenant(tenant) }
  stayers = tenants[4000..]

  (second, time) = timed_collect(edit heap)
  Console.print("{layout.name}: {time}")
  check(time <= 1s, "warning them took {time}")
  for tenant in stayers {
    check(second.warnings[tenant] == Warning { bytes_over: 3000, warnings_left: 0 }, "a warning")
    statement = second.statements[tenant]
    check(statement.lines.map(line => line.bytes) == [10_000, 3000], "a statement's lines")
    check(statement.overlap_bytes == 0, "an overlap")
    :root(own) = statement.lines[1].source else fail Fault { what: "a line has a gift" }
    heap.release(own)
  }

  third = heap.collect()
  check(stayers.all(tenant => third.bills[tenant].total() == 10_000), "the last bills")
  check(third.warnings.is_empty() and third.stopped.is_empty(), "somebody is still over")
  check_pieces(edit heap, layout, library, stayers)
}

// Each tenant also holds a different piece, so the library has to be divided differently for each.
fn check_pieces(edit heap: TenantHeap, layout: Layout, library: [Ref], tenants: [Tenant]) {
  for at, tenant in tenants {
    _ = heap.hold(tenant, library[at * 100])
    heap.request_statement(tenant)
  }

  (report, time) = timed_collect(edit heap)
  Console.print("{layout.name}, with pieces: {time}")

  // Going through the library for each tenant would take minutes.
  check(time <= 10s, "dividing the library took {time}")

  // A hundred objects cost each tenant a byte.
  for at in [1, 2, 50, 5999] {
    overlap = report.statements[tenants[at]].overlap_bytes
    check((overlap * 100 - reach_count(heap, library[at * 100])).abs() < 100, "a piece's overlap")
  }

  if layout is not :chain { return }
  for at, tenant in tenants {
    check(report.statements[tenant].lines.map(line => line.bytes) == [at, 0], "a chain's lines")
  }
}
