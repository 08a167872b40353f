// Large heaps of several shapes, in which every object is live.
import random
import tenantheap { Ref, Tenant, TenantHeap }
import ../support/heaps { link_tree }

pub const object_bytes = 48
const slots = 3

pub table Shape | tenants: Int | about: Str {
  separate      | 1000         | "nothing is shared"
  typical       | 1000         | "a tenth is a library that every private object refers to"
  library       | 1000         | "everything is one library"
  gifts         | 1000         | "half lives only through gifts"
  swapped       | 1000         | "everything is one library, which 85% of the tenants only give"
  pairs         | 100_000      | "each tenant shares half of what it holds with a neighbor"
  tangle        | 1000         | "nearly every object is a region of its own, with hundreds of holders"
}

type Builder { heap: TenantHeap, tenants: List<Tenant>, rng: random.Rng }

// With one_tenant, the same objects are held by a single tenant through ordinary references, which
// leaves a collection nothing to do but mark and sweep.
pub fn build(shape: Shape, object_count: Size, one_tenant: Bool = false) -> TenantHeap {
  var heap = TenantHeap.new()
  quota = object_count * object_bytes
  tenants = if one_tenant {
    List.filled(shape.tenants, heap.add_tenant(quota))
  } else {
    List.filled_by(shape.tenants, _ => heap.add_tenant(quota))
  }

  var builder = Builder { heap, tenants, rng: random.new(1) }
  each_has = object_count / shape.tenants
  match shape {
    :separate => for tenant in tenants { builder.hold_web(tenant, each_has) }
    :typical => {
      library = builder.web(object_count / 10)
      for tenant in tenants {
        own = builder.web(each_has - each_has / 10)
        for object in own { builder.heap.set(object, 2, library[builder.rng.below(100)]) }
        _ = builder.heap.hold(tenant, own[0])
        _ = builder.heap.hold(tenant, library[0])
      }
    }
    :library => {
      library = builder.web(object_count)
      for tenant in tenants { _ = builder.heap.hold(tenant, library[0]) }
    }
    :gifts => for at, giver in tenants {
      builder.hold_web(giver, each_has / 2)
      given = builder.web(each_has / 2)[0]
      _ = if one_tenant {
        builder.heap.hold(giver, given)
      } else {
        builder.heap.accept(tenants[(at + 1) % tenants.size], builder.heap.offer(giver, given))
      }
    }
    :swapped => {
      library = builder.web(object_count)[0]
      for at, tenant in tenants {
        _ = if one_tenant or at % 100 >= 85 {
          builder.heap.hold(tenant, library)
        } else {
          builder.heap.accept(tenant, builder.heap.offer(tenant, library))
        }
      }
    }
    :pairs => for at, tenant in tenants {
      builder.hold_web(tenant, each_has / 2)
      common = builder.web(each_has / 2)[0]
      _ = builder.heap.hold(tenant, common)
      _ = builder.heap.hold(tenants[(at + 1) % tenants.size], common)
    }
    :tangle => builder.tangle(object_count)
  }

  builder.heap
}

fn Builder.hold_web(edit self, tenant: Tenant, count: Size) {
  _ = @heap.hold(tenant, @web(count)[0])
}

// A binary tree whose objects are scattered in memory, and each of which also refers to some other
// one at random. The first reaches them all.
fn Builder.web(edit self, count: Size) -> List<Ref> {
  var objects = List.filled_by(count, _ => @heap.allocate(object_bytes, slots))
  @rng.shuffle(edit objects)
  link_tree(edit @heap, objects)
  for object in objects { @heap.set(object, 2, objects[@rng.below(count)]) }
  objects
}

// A graph with no cycles to collapse and many ways to reach each object.
fn Builder.tangle(edit self, count: Size) {
  objects = List.filled_by(count, _ => @heap.allocate(object_bytes, slots))
  for at in 1..count {
    @heap.set(objects[at], 0, objects[at - 1])
    for slot in 1..slots { @heap.set(objects[at], slot, objects[@rng.below(at)]) }
  }

  for at, tenant in @tenants {
    _ = @heap.hold(tenant, objects[(at + 1) * count / @tenants.size - 1])
  }
}
