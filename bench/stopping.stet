// Times collections that stop nobody, one tenant, and more, on the other benchmarks' heaps. The
// last two columns also warn as many as they stop, and so work out inherited bytes.
import tenantheap { Tenant, TenantHeap }
import ./server { Server, Style }
import ./shapes { Shape }
import ../support/heaps { ample }
import ../support/timing { collection_time, in_ms, quickest_of }

// The quickest of three collections, each of which stops and warns these tenants in a copy of the
// heap.
fn time_stopping(original: TenantHeap, stopped: [Tenant], warned: [Tenant]) -> Duration {
  quickest_of(3, () => {
    var heap = copy original
    for tenant in stopped { heap.set_quota(tenant, 0) }
    for tenant in warned {
      heap.set_quota(tenant, 0)
      heap.set_grace(tenant, grace: 1, margin: 1 << 40)
    }

    collection_time(edit heap)
  })
}

fn print_times(name: Str, take heap: TenantHeap) {
  _ = heap.collect()
  tenants = heap.collect().bills.keys()
  var row = name.pad_end(16)
  for count in [0, 1, tenants.size / 2, tenants.size] {
    row += in_ms(time_stopping(heap, tenants[..count], []))
  }

  for count in [1, tenants.size / 2] {
    row += in_ms(time_stopping(heap, tenants[..count], tenants.last_items(count)))
  }

  Console.print(row)
}

// Every object is a gift, which is in a slot of its giver's neighbor.
fn shelved(tenant_count: Size, object_count: Size) -> TenantHeap {
  var heap = TenantHeap.new()
  tenants = List.filled_by(tenant_count, _ => heap.add_tenant(ample))
  each_has = object_count / tenant_count
  for at, receiver in tenants {
    shelf = heap.allocate(48, slots: each_has)
    _ = heap.hold(receiver, shelf)
    for slot in 0..each_has {
      root = heap.accept(receiver, heap.offer(tenants[(at + 1) % tenant_count], heap.allocate(48)))
      heap.set(shelf, slot, heap.read_root(root))
      heap.release(root)
    }
  }

  heap
}

fn main() {
  Console.print("ms for a collection, by how many of the tenants it stops")
  Console.print("heap                none     one    half     all     1+1  halves")
  for style in Style.all {
    print_times("server, {style.name}", Server.new(10_000, style).heap)
  }

  for shape in Shape.all { print_times(shape.name, shapes.build(shape, 4_000_000)) }
  print_times("shelved", shelved(1000, 4_000_000))
}
