// The simulated memory. An object has a size in bytes and a fixed number of reference slots.
//
// Objects are known by their index in a table, which never changes. Their slots are kept end to end
// in one list, which a sweep compacts.

// No object has this index, so a slot that holds it is empty.
pub const null: u32 = 0

// The mark of an object that a collection hasn't reached.
pub const unmarked: u32 = 0

// This keeps the total of all the objects' sizes within an Int.
const max_objects = 1 << 31

// An index that reaches this generation is never used again, since starting over at 0 would revive
// old references to it. It's even, as a vacant index's generation always is.
const last_generation: u32 = 0xffff_fffe

// What a slot has for its gift if it doesn't refer to its target by way of one.
pub const ordinary: u32 = 0

pub data Slot { target: u32, gift: u32 = ordinary }

pub const empty_slot = Slot { target: null }

// The generation goes up when an object is allocated and again when it's freed, so it's odd while
// the index is in use.
pub data Object { first_slot: u32, end_slot: u32, bytes: u32, generation: u32 }

fn Object.is_in_use(self) -> Bool { @generation % 2 == 1 }

fn vacancy(generation: u32) -> Object {
  Object { first_slot: 0, end_slot: 0, bytes: 0, generation }
}

pub type Store {
  pub readonly objects: List<Object>,
  pub readonly slots: List<Slot>,
  // The total size of the objects that haven't been freed.
  pub readonly bytes: Int,
  vacant: List<u32>,
}

pub fn Store.new() -> Store {
  Store { objects: [vacancy(0)], slots: [], bytes: 0, vacant: [] }
}

// Returns the index of a new object with empty slots, or none if there's no room for it.
pub fn Store.allocate(edit self, bytes: u32, slot_count: Size) -> u32? {
  end_slot = try u32.of(@slots.size + slot_count)
  index = try @take_index()
  generation = @objects[index].generation + 1
  @objects[index] = Object { first_slot: u32(@slots.size), end_slot, bytes, generation }
  @slots.grow_by(slot_count, empty_slot)
  @bytes += bytes
  index
}

fn Store.take_index(edit self) -> u32? {
  if @vacant.pop() is some(index) { return index }
  if @objects.size >= max_objects { return none }
  @objects.push(vacancy(0))
  u32(@objects.size - 1)
}

// Whether the object that was allocated with this index and generation is still there.
pub fn Store.has(self, index: u32, generation: u32) -> Bool {
  @objects.get(index)?.generation == generation
}

pub fn Store.slots_of(self, index: u32) -> [Slot] {
  object = @objects[index]
  @slots[object.first_slot..object.end_slot]
}

pub fn Store.set_slot(edit self, index: u32, position: Size, slot: Slot) {
  require position < @slots_of(index).size

  @slots[@objects[index].first_slot + position] = slot
}

// Frees every unmarked object. Returns the total size of the objects that had each mark, all of
// which have to be less than mark_count.
pub fn Store.sweep(edit self, marks: [u32], mark_count: Size) -> List<Int> {
  require marks.size == @objects.size, mark_count > unmarked

  var bytes_by_mark = List.filled(mark_count, 0), live_slots = 0

  // Going backward leaves the lowest indexes to be reused first, in rising order.
  for index in reverse 0..marks.size {
    edit object = @objects[index]
    bytes_by_mark[marks[index]] += object.bytes
    if marks[index] != unmarked {
      live_slots += object.end_slot - object.first_slot
    } else if object.is_in_use() {
      object = vacancy(object.generation + 1)
      if object.generation < last_generation { @vacant.push(u32(index)) }
    }
  }

  @bytes -= bytes_by_mark[unmarked]

  // Waiting until half are garbage makes compaction take constant time for each slot allocated.
  if live_slots < @slots.size / 2 { @compact_slots(live_slots) }
  bytes_by_mark
}

fn Store.compact_slots(edit self, live_slots: Int) {
  var kept = List<Slot>()
  kept.reserve(live_slots)
  for edit object in @objects {
    first_slot = u32(kept.size)
    kept.extend(@slots[object.first_slot..object.end_slot])
    object.first_slot = first_slot
    object.end_slot = u32(kept.size)
  }

  @slots = kept
}
