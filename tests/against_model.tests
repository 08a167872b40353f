// Makes the same random calls on the package and on the plain version. Each collection compares
// them.
import random
import ../support/heaps { ample }
import ./world { Known, World, traders }

test "a few tenants that trade objects and gifts are billed as in the plain version" (seed: u32) {
  var world = World { rng: random.new(seed) }
  for quota in [100, 300, 100_000, 100_000] { world.add_tenant(quota) }
  _ = world.allocate()
  for _ in 0..200 { world.step() }
  world.collect()
}

test "tenants whose limits keep changing are warned and stopped as in the plain version" (
  seed: u32,
) {
  var world = World { rng: random.new(seed) }
  for _ in 0..4 { world.add_tenant(100_000) }
  _ = world.allocate()
  for _ in 0..20 {
    tenant = world.running_tenant()
    world.set_limits(tenant, world.rng.below(200), world.rng.below(5), world.rng.below(400))
    for _ in 0..8 { world.step() }
    world.collect()
  }
}

// There are enough tenants and regions here to fill several words of bits.
test "a crowd that shares a tangled graph is billed as in the plain version" (seed: u32) {
  var world = World { rng: random.new(seed) }
  for _ in 0..150 { world.add_tenant(world.rng.below(200)) }
  for _ in 0..150 { _ = world.allocate() }

  // Most references lead a short way back, and the few that don't make cycles.
  for from in 1..150 {
    for _ in 0..3 {
      to = if world.rng.below(40) == 0 {
        world.rng.below(150)
      } else {
        max(from - 1 - world.rng.below(20), 0)
      }

      world.set(world.known[from], world.known[to])
    }
  }

  for _ in 0..200 { world.hold(world.rng.below(150), world.pick()) }
  world.collect()
  world.collect()
}

// There are enough batches of tenants for the counting to pause and bundle the regions.
test "a crowd that reaches a library by several routes is billed as in the plain version" (
  seed: u32,
) {
  set_time_limit(120s)
  var world = World { rng: random.new(seed) }
  for _ in 0..260 { world.add_tenant(100_000) }
  objects = List.filled_by(30, _ => world.allocate_with(2))
  for at in 1..objects.size {
    world.set_slot(objects[at - 1], 0, objects[at])
    world.set_slot(objects[world.rng.below(at)], 1, objects[at])
  }

  // Nearly everyone has a route from near the top, and some only have a piece.
  for tenant in 0..260 {
    if world.rng.below(100) > 0 { world.hold(tenant, objects[world.rng.below(3)]) }
    world.hold(tenant, objects[world.rng.below(objects.size)])
  }

  for _ in 0..2 {
    world.collect()
    world.put_some_over_quota()
  }

  world.collect()
}

// A collection remembers shared objects until they change. So this collects often, and changes only
// a little each time.
test "libraries that last for many collections are billed as in the plain version" (seed: u32) {
  var world = World { rng: random.new(seed) }
  for _ in 0..[3, 6, 70][world.rng.below(3)] { world.add_tenant(100_000) }
  for round in 0..25 {
    if round % 4 == 0 {
      head = world.build_library()
      for _ in 0..2 + world.rng.below(2) { world.hold(world.rng.below(world.tenants.size), head) }
    }

    if world.rng.below(3) == 0 { world.release(world.rng.below(world.roots.size)) }
    for _ in 0..world.rng.below(5) { world.step() }
    world.collect()
  }
}

test "libraries that are given for many collections are billed as in the plain version" (
  seed: u32,
) {
  set_time_limit(120s)
  var world = traders(seed)
  for _ in 0..20 {
    world.trade_libraries()
    world.collect()
  }
}

test "what's inherited of libraries that are held and given is as in the plain version" (
  seed: u32,
) {
  var world = traders(seed)
  for _ in 0..3 {
    world.put_some_over_quota()
    world.collect()
    world.trade_libraries()
  }
}

// A trace is shared out by the heap's peak size, and by groups of 64 tenants. The last few tenants,
// who take most of the steps, are on both sides of a boundary between groups.
test "a heap that's traced on several cores is billed as in the plain version" (seed: u32) {
  set_time_limit(120s)
  var world = World { rng: random.new(seed) }
  for _ in 0..40_000 { _ = world.heap.allocate(0) }
  for _ in 0..130 { world.add_tenant(100_000) }
  for _ in 0..8 {
    head = world.build_library()
    for _ in 0..1 + world.rng.below(3) { world.hold(world.rng.below(world.tenants.size), head) }
    for _ in 0..15 { world.step() }
    world.collect()
  }
}

test "libraries that are given on several cores are billed as in the plain version" (seed: u32) {
  set_time_limit(120s)
  var world = traders(seed)
  for _ in 0..40_000 { _ = world.heap.allocate(0) }
  for _ in 0..8 {
    world.trade_libraries()
    world.collect()
  }
}

// The heap keeps objects that have as many slots in pages of this many.
const page_size = 1024

// Makes about a page or two of objects, in a list that a tenant holds. Returns the list.
fn fill_pages(edit world: World, slots: Size) -> Known {
  count = page_size * (1 + world.rng.below(2)) + world.rng.below(3) - 1
  list = world.allocate_with(count)
  for slot in 0..count {
    object = world.allocate_with(slots)
    expect world.heap.get(object.ref, slots - 1) is none
    world.set_slot(object, slots - 1, list)
    world.set_slot(list, slot, object)
  }

  world.hold(world.rng.below(world.tenants.size), list)
  list
}

// A full page remembers one generation for all its objects, and an empty one is used again for
// objects of any width. Here pages lose none, one, some or all of their objects, and are refilled.
test "handles into pages that fill, empty and change width agree with the plain version" (
  seed: u32,
) {
  set_time_limit(120s)
  var world = World { rng: random.new(seed) }
  for _ in 0..3 { world.add_tenant(ample) }
  for _ in 0..6 {
    list = fill_pages(edit world, [1, 2, 13, 14][world.rng.below(4)])
    world.compare_handles()
    for _ in 0..[0, 1, 300][world.rng.below(3)] { world.set(list, none) }
    if world.rng.below(2) == 0 {
      for root in world.rng.below(2)..world.roots.size { world.release(root) }
    }

    world.collect()
  }
}
