// Times a collection of each shape of heap, beside one of the same objects with a single tenant.
import tenantheap { TenantHeap }
import ./shapes { Shape }

const object_count = 4_000_000

fn best_ms(take heap: TenantHeap) -> F64 {
  var best = F64.infinity()
  for _ in 0..5 {
    start = Clock.monotonic()
    _ = heap.collect()
    best = min(best, (Clock.monotonic() - start).float_seconds() * 1000.0)
  }

  best
}

fn main() {
  Console.print("{object_count.with_commas()} objects, in ms for a collection")
  Console.print("shape     tenants  plain  billed  ratio")
  for shape in Shape.all {
    plain = best_ms(shapes.build(shape, object_count, one_tenant: true))
    billed = best_ms(shapes.build(shape, object_count))
    tenants = "{shape.tenants}".pad_start(8)
    times = plain.to_fixed(0).pad_start(7) + billed.to_fixed(0).pad_start(8)
    ratio = (billed / plain).to_fixed(1).pad_start(7)
    Console.print("{shape.name.pad_end(9)}{tenants}{times}{ratio}  {shape.about}")
  }
}
