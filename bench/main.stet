// Times collections of each shape of heap, beside those of the same objects with a single tenant.
import tenantheap { TenantHeap }
import ./shapes { Shape }
import ../support/timing { collection_time, in_ms, quickest_of }

const object_count = 4_000_000

// A later collection can use what the first one found, so they get a column each.
fn times(take heap: TenantHeap) -> Text {
  first = collection_time(edit heap)
  later = quickest_of(4, () => collection_time(edit heap))
  in_ms(first) + in_ms(later)
}

fn main() {
  Console.print("{object_count.with_commas()} objects, in ms for a collection")
  Console.print("                       one tenant          billed")
  Console.print("shape     tenants   first   later   first   later")
  for shape in Shape.all {
    plain = times(shapes.build(shape, object_count, one_tenant: true))
    billed = times(shapes.build(shape, object_count))
    tenants = "{shape.tenants}".pad_start(8)
    Console.print("{shape.name.pad_end(9)}{tenants}{plain}{billed}  {shape.about}")
  }
}
