import ./cells { page_size }
import ./marking { Marker }
import ./objects { Slot, Store }

// The index of the nth object that store_of builds.
pub fn nth(number: u32) -> u32 { page_size + number - 1 }

// Builds objects 1, 2, 3 and so on, of one byte each, that refer to the listed objects.
pub fn store_of(links: [List<u32>]) -> Store {
  var store = Store.new()
  for targets in links {
    index = store.allocate(1, slot_count: 3) else panic("the store has room")
    for position, target in targets {
      store.set_slot(index, position, Slot { target: nth(target) })
    }
  }

  store
}

// Traces each tenant's list of roots.
pub fn traced(store: Store, roots: [List<u32>]) -> Marker {
  var marker = Marker.new(store)
  for tenant, targets in roots {
    marker.trace_tenant(store, tenant, targets.map(target => Slot { target: nth(target) }))
  }

  marker
}
