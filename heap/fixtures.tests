import ./marking { Marker }
import ./objects { Slot, Store }

// Builds objects 1, 2, 3 and so on, of one byte each, that refer to the listed objects.
pub fn store_of(links: [List<u32>]) -> Store {
  var store = Store.new()
  for targets in links {
    index = store.allocate(1, targets.size) else panic("the store has room")
    for position, target in targets { store.set_slot(index, position, Slot { target }) }
  }

  store
}

// Traces each tenant's list of roots.
pub fn traced(store: Store, roots: [List<u32>]) -> Marker {
  var marker = Marker.new(store)
  for tenant, targets in roots {
    marker.trace_tenant(store, tenant, targets.map(target => Slot { target }))
  }

  marker
}
