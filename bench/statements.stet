// Times collections that make no statement, one, and more, on the other benchmarks' heaps.
import random
import tenantheap { TenantHeap }
import ./server { Server, Style }
import ./shapes { Shape }
import ../support/heaps { ample }
import ../support/timing { collection_time, in_ms, quickest_of }

// The quickest of three collections, each with statements for this many tenants.
fn time_statements(edit heap: TenantHeap, count_of: fn(Size) -> Size) -> Duration {
  tenants = heap.collect().bills.keys()
  quickest_of(3, () => {
    for tenant in tenants.last_items(count_of(tenants.size)) { heap.request_statement(tenant) }
    collection_time(edit heap)
  })
}

fn print_times(name: Str, take heap: TenantHeap) {
  var row = name.pad_end(16)
  row += in_ms(time_statements(edit heap, _ => 0))
  row += in_ms(time_statements(edit heap, _ => 1))
  row += in_ms(time_statements(edit heap, all => all / 10))
  row += in_ms(time_statements(edit heap, all => all))
  Console.print(row)
}

// The worst case. Each object of a library refers to three in the next layer, so what a piece
// reaches is scattered however the objects are numbered. Each tenant holds the entry point and four
// pieces.
fn layered(tenant_count: Size, object_count: Size) -> TenantHeap {
  var heap = TenantHeap.new(), rng = random.new(1)
  width = object_count / 12
  objects = List.filled_by(object_count, _ => heap.allocate(48, slots: 3))
  entry = heap.allocate(48, slots: width)
  for at in 0..width { heap.set(entry, at, objects[at]) }
  for at in 0..width * 11 {
    next_layer = (at / width + 1) * width
    for slot in 0..3 {
      heap.set(objects[at], slot, objects[next_layer + rng.below(width)])
    }
  }

  for _ in 0..tenant_count {
    tenant = heap.add_tenant(ample)
    _ = heap.hold(tenant, entry)
    for _ in 0..4 { _ = heap.hold(tenant, objects[rng.below(width)]) }
  }

  heap
}

fn main() {
  Console.print("ms for a collection, by how many of the tenants get statements")
  Console.print("heap                none     one   tenth     all")
  for style in Style.all {
    print_times("server, {style.name}", Server.new(10_000, style).heap)
  }

  for shape in Shape.all { print_times(shape.name, shapes.build(shape, 4_000_000)) }
  print_times("layered", layered(10_000, 200_000))
}
