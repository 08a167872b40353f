// Three customers of an edge server share a library. One lends another a photo, and then hoards.
import tenantheap { Tenant, TenantHeap }

fn collect_and_print(edit heap: TenantHeap, names: Map<Tenant, Text>, title: Str) {
  report = heap.collect()
  Console.print("{title}: {report.live_bytes} bytes live, {report.freed_bytes} freed")
  for tenant, name in names {
    bill = report.bills.get(tenant) else continue
    parts = "{bill.private_bytes} private + {bill.share_bytes} shared + {bill.gift_bytes} given"
    verdict = if report.stopped.has(tenant) { ", stopped" } else { "" }
    Console.print("  {name.pad_end(8)}{parts} = {bill.total()}{verdict}")
  }

  if report.reclaimed_bytes > 0 { Console.print("  {report.reclaimed_bytes} bytes reclaimed") }
}

fn main() {
  var heap = TenantHeap.new()
  shop = heap.add_tenant(quota: 10_000)
  blog = heap.add_tenant(quota: 2000)
  gallery = heap.add_tenant(quota: 10_000)
  names = Map<Tenant, Text>.of_pairs([(shop, "shop"), (blog, "blog"), (gallery, "gallery")])

  library = heap.allocate(3000)
  for tenant, _ in names {
    globals = heap.allocate(100, slots: 1)
    heap.set(globals, 0, library)
    _ = heap.hold(tenant, globals)
  }

  collect_and_print(edit heap, names, "Everyone uses the library")

  // The photo is larger than the blog's whole quota, but that doesn't matter to the blog.
  photo = heap.accept(blog, heap.offer(gallery, heap.allocate(5000)))
  collect_and_print(edit heap, names, "The gallery lends the blog a photo")

  _ = heap.hold(gallery, heap.allocate(50_000))
  collect_and_print(edit heap, names, "The gallery hoards")
  collect_and_print(edit heap, names, "The others carry on")

  Console.print("The library still has its {heap.size_of(library)} bytes.")
  _ = heap.read_root(photo) catch refusal {
    Console.print("The blog can't read the photo: {refusal}.")
    return
  }
}
