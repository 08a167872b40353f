// Collects a million objects in each of the benchmark's shapes, and checks every bill.
import ../bench/shapes { Shape, object_bytes }
import ../support/checks { check, is_within_a_byte }

const object_count = 1_000_000
const total_bytes = object_count * object_bytes

// In the tangle, tenant n holds the first n + 1 thousandths of the objects.
fn exact_bill(shape: Shape, tenant: Int) -> F64 {
  slice = F64(total_bytes) / F64(shape.tenants)
  if shape is not :tangle { return slice }
  var bill = 0.0
  for first_holder in 0..=tenant { bill += slice / F64(shape.tenants - first_holder) }
  bill
}

fn main() {
  for shape in Shape.all {
    var heap = shapes.build(shape, object_count)
    _ = heap.allocate(7)
    report = heap.collect()
    check(report.live_bytes == total_bytes, "{shape.name}: {report.live_bytes} live")
    check(report.freed_bytes == 7, "{shape.name}: {report.freed_bytes} freed")
    check(report.bills.size == shape.tenants, "{shape.name}: {report.bills.size} billed")
    check(report.stopped.is_empty(), "{shape.name}: {report.stopped.size} stopped")
    for tenant, bill in report.bills.values() {
      is_right = is_within_a_byte(bill.total(), exact_bill(shape, tenant))
      check(is_right, "{shape.name}: tenant {tenant} was billed {bill.total()}")
    }
  }
}
