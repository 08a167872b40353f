// Draws heaps in which the tenants that refer to a library's pieces also keep its entry point, by
// any route. Whatever the route, a hundred times as many tenants mustn't make the same objects take
// much longer to collect.
//
// To time larger heaps, give it a number of objects.
import random
import tenantheap { Ref, Tenant, TenantHeap }
import ../support/checks { Fault, check, is_within_a_byte }
import ../support/heaps { Layout, allocate_tree, ample, reach_count }
import ../support/timing { timed_collect }

const many_tenants = 60_000
const few_tenants = 600

const layouts: List<Layout> = [:tree, :chain, :mesh, :web, :flat]

// Growing as tenants × pieces makes it ten to thirty times slower.
const most_slowdown = 4

// A tenant's own roots and bill take time too.
const time_per_tenant = 1us

// A collection that's too slow is tried again on a copy, in case the machine was busy.
const most_tries = 5

// How tenants reach the entry point. A ladder is a chain of globals, which tenants enter in order.
type Route = direct | two_globals | pair_globals | ladder_up | ladder_down | maze | stragglers

// What refers to the pieces: each tenant's own objects, those that it shares with a neighbor, or
// another library, which everyone holds.
type Referrer = own | neighbors | library

// What one other tenant does with a single piece.
type Outsider = nothing | holds | offers

data Plan {
  route: Route,
  // Whether some tenants only offer the start of their route.
  has_givers: Bool,
  layout: Layout,
  library_count: Size,
  referrer: Referrer,
  outsider: Outsider,
}

type Server {
  rng: random.Rng = random.new(1),
  heap: TenantHeap = TenantHeap.new(),
  pieces: List<Ref> = [],
  // What each tenant should be billed. Only the libraries' pieces have a size, which is 16 bytes.
  exact_bills: Map<Tenant, F64> = Map(),
}

fn main() {
  object_count = Env.args().first()?.to_int() else 600_000
  var rng = random.new(1)
  for route in Route.all {
    for layout in layouts {
      check_plan(object_count, Plan {
        route,
        has_givers: rng.below(3) == 0,
        layout,
        library_count: [1, 1, 100][rng.below(3)],
        referrer: Referrer.all[rng.below(Referrer.all.size)],
        outsider: Outsider.all[rng.below(Outsider.all.size)],
      })
    }
  }
}

fn check_plan(object_count: Size, plan: Plan) {
  var few = Server.new(plan, object_count, few_tenants)
  var many = Server.new(plan, object_count, many_tenants)
  times = List.filled_by(3, _ => "{collect_both(edit few, edit many, plan).ms()} ms")
  Console.print("{times.join(", ")}: {plan}")
}

// Returns the time for many tenants. The two are timed in turn, so that a busy machine slows both.
fn collect_both(edit few: Server, edit many: Server, plan: Plan) -> Duration {
  var tries = 0
  loop {
    var next_few = copy few, next_many = copy many
    allowed = next_few.collect(plan) * most_slowdown + time_per_tenant * many_tenants
    time = next_many.collect(plan)
    if time <= allowed {
      (few, many) = (next_few, next_many)
      return time
    }

    tries += 1
    check(tries < most_tries, "it took {time}, and had {allowed}: {plan}")
  }
}

// Collects, checks the bills, and returns the time that it took.
fn Server.collect(edit self, plan: Plan) -> Duration {
  (report, time) = timed_collect(edit @heap)
  for tenant, exact in @exact_bills {
    billed = report.bills[tenant].total()
    if not is_within_a_byte(billed, exact) {
      fail Fault { what: "a bill is {billed}, and not {exact}: {plan}" }
    }
  }

  time
}

// Half of the objects are pieces, and the others refer to them.
fn Server.new(plan: Plan, object_count: Size, tenant_count: Size) -> Server {
  var server = Server {}
  tenants = List.filled_by(tenant_count, _ => server.heap.add_tenant(ample))
  library_size = object_count / 2 / plan.library_count
  tops = List.filled_by(plan.library_count, _ => server.add_library(plan.layout, library_size))
  entry = if tops is [only] { only } else { server.add_global(tops) }
  for at, start in server.add_routes(plan.route, entry, tenant_count) {
    if plan.has_givers and at % 3 == 0 {
      _ = server.heap.offer(tenants[at], start)
    } else {
      _ = server.heap.hold(tenants[at], start)
    }
  }

  group_size = match plan.referrer {
    :own => 1
    :neighbors => 2
    :library => tenant_count
  }

  for group in tenants.chunks(group_size) {
    top = server.add_referrers(object_count / 2 * group_size / tenant_count)
    for tenant in group { _ = server.heap.hold(tenant, top) }
  }

  outside_bytes = server.add_outsider(plan.outsider, tenant_count)
  for tenant in tenants {
    server.exact_bills[tenant] = (F64(server.pieces.size * 16) - outside_bytes) / F64(tenant_count)
  }

  server
}

// Returns its top, which reaches all of it.
fn Server.add_library(edit self, layout: Layout, size: Size) -> Ref {
  width = layout.width(size)
  objects = List.filled_by(size, at => @heap.allocate(16, if at == 0 { width + 1 } else { 3 }))
  layout.link(edit @heap, edit @rng, objects, child_slot: 1, cross_slot: 0)
  @pieces.extend(objects)
  objects[0]
}

fn Server.add_global(edit self, targets: [Ref]) -> Ref {
  global = @heap.allocate(0, slots: targets.size)
  for slot, target in targets { @heap.set(global, slot, target) }
  global
}

// Returns where each tenant's route starts.
fn Server.add_routes(edit self, route: Route, entry: Ref, tenant_count: Size) -> List<Ref> {
  global_count = match route {
    :direct => 0
    :two_globals | :stragglers => 2
    :pair_globals => tenant_count / 2
    :ladder_up | :ladder_down | :maze => 1000
  }

  var stops: List<Ref> = [entry]
  for _ in 0..global_count {
    targets: List<Ref> = match route {
      :direct | :two_globals | :pair_globals => [entry]
      :ladder_up | :ladder_down | :stragglers => [stops[stops.size - 1]]
      :maze => List.filled_by(2, _ => stops[@rng.below(stops.size)])
    }

    stops.push(@add_global(targets))
  }

  List.filled_by(
    tenant_count,
    at => stops[
      match route {
        :direct => 0
        :two_globals | :pair_globals | :ladder_up => 1 + at * global_count / tenant_count
        :ladder_down => global_count - at * global_count / tenant_count
        :maze => @rng.below(stops.size)
        :stragglers => if @rng.below(500) == 0 { @rng.below(2) } else { 2 }
      }
    ],
  )
}

// Returns the top of a tree whose objects each refer to a piece.
fn Server.add_referrers(edit self, size: Size) -> Ref {
  objects = allocate_tree(edit @heap, size, bytes: 0, slots: 3)
  for object in objects { @heap.set(object, 2, @pieces[@rng.below(@pieces.size)]) }
  objects[0]
}

// Returns the outsider's exact bill.
fn Server.add_outsider(edit self, outsider: Outsider, others: Size) -> F64 {
  piece = @pieces[1 + @rng.below(20)]
  tenant = @heap.add_tenant(ample)
  match outsider {
    :nothing => return 0.0
    :holds => _ = @heap.hold(tenant, piece)
    :offers => _ = @heap.offer(tenant, piece)
  }

  bill = F64(16 * reach_count(@heap, piece)) / F64(others + 1)
  @exact_bills[tenant] = bill
  bill
}
