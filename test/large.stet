// Collects a million objects in each of the benchmark's shapes, and checks every bill.
import ../bench/shapes { Shape, object_bytes }

const object_count = 1_000_000
const total_bytes = object_count * object_bytes

data WrongAnswer { shape: Shape, what: Text }

// In the tangle, tenant n holds the first n + 1 thousandths of the objects.
fn exact_bill(shape: Shape, tenant: Int) -> F64 {
  slice = F64(total_bytes) / F64(shape.tenants)
  if shape is not :tangle { return slice }
  var bill = 0.0
  for first_holder in 0..=tenant { bill += slice / F64(shape.tenants - first_holder) }
  bill
}

fn main() {
  for shape in Shape.all {
    var heap = shapes.build(shape, object_count)
    _ = heap.allocate(7)
    report = heap.collect()
    if report.live_bytes != total_bytes or report.freed_bytes != 7 {
      fail WrongAnswer { shape, what: "{report.live_bytes} live, {report.freed_bytes} freed" }
    }

    if report.bills.size != shape.tenants or not report.stopped.is_empty() {
      fail WrongAnswer { shape, what: "{report.bills.size} billed, {report.stopped.size} stopped" }
    }

    for tenant, bill in report.bills.values() {
      if (F64(bill.total()) - exact_bill(shape, tenant)).abs() >= 1.0 {
        fail WrongAnswer { shape, what: "tenant {tenant} was billed {bill.total()}" }
      }
    }
  }
}
