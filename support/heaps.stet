// Builds the objects that the tests and the benchmarks put in their heaps.
import random
import tenantheap { Ref, TenantHeap }

// A quota that no test reaches.
pub const ample = 1 << 40

pub fn box_of(edit heap: TenantHeap, contents: Ref?, bytes: Size) -> Ref {
  box = heap.allocate(bytes, slots: 1)
  heap.set(box, 0, contents)
  box
}

// Makes a tree whose top is the first object. An object's children are in `width` of its slots,
// from first_slot on.
pub fn link_tree(edit heap: TenantHeap, objects: [Ref], width: Size = 2, first_slot: Size = 0) {
  for at in 1..objects.size {
    heap.set(objects[(at - 1) / width], first_slot + (at - 1) % width, objects[at])
  }
}

// Returns the objects of a new binary tree, whose top is the first.
pub fn allocate_tree(edit heap: TenantHeap, size: Size, bytes: Size, slots: Size) -> List<Ref> {
  objects = List.filled_by(size, _ => heap.allocate(bytes, slots))
  link_tree(edit heap, objects)
  objects
}

// How a library's objects refer to each other. The first always reaches them all.
//
// A web, a mesh and a braid are trees with cross links. In a web, each object also refers to any
// other. In a mesh it refers to any from itself on, and in a braid it gets a second parent from
// about a level above, so no cycle joins their objects.
pub type Layout = tree | chain | flat | web | mesh | braid

// The most children that an object has.
pub fn Layout.width(self, size: Size) -> Size {
  match self {
    :chain => 1
    :tree | :web | :mesh | :braid => 2
    :flat => size
  }
}

// The children go in the slots from child_slot on, and a cross link in cross_slot. A braid uses the
// three after that as well.
pub fn Layout.link(
  self,
  edit heap: TenantHeap,
  edit rng: random.Rng,
  objects: [Ref],
  child_slot: Size,
  cross_slot: Size,
) {
  size = objects.size
  link_tree(edit heap, objects, @width(size), child_slot)
  for at in 1..size {
    match self {
      :tree | :chain | :flat => return
      :web => heap.set(objects[at], cross_slot, objects[rng.below(size)])
      :mesh => heap.set(objects[at], cross_slot, objects[at + rng.below(size - at)])
      :braid => heap.set(objects[at / 4 + rng.below(at / 4 + 1)], cross_slot + at % 4, objects[at])
    }
  }
}

// How many objects can be reached from this one, including itself.
pub fn reach_count(heap: TenantHeap, start: Ref) -> Int {
  var found = Set<Ref>(), waiting: List<Ref> = [start]
  while waiting.pop() is some(object) {
    if found.has(object) { continue }
    found.add(object)
    for slot in 0..heap.slot_count(object) {
      if heap.get(object, slot) is some(target) { waiting.push(target) }
    }
  }

  found.size
}
