// The simulated memory. An object has a size in bytes and a fixed number of reference slots.
//
// An object is known by the index of its cell, which has its generation, its size and then a word
// for each slot.
import ./bits { Bits }
import ./cells { Cells, max_width, padding }

// No object has these indexes. A slot's word is null if it's empty, and by_gift if it refers to its
// target by way of a gift. Those slots are kept in a table apart, so a trace needn't test for them.
pub const null: u32 = 0
pub const by_gift: u32 = 1

pub const size_word = 1
pub const header_words = 2

// An object with more slots than fit in a cell has one of the widest, which just says where they
// are.
pub const most_inline_slots = max_width - header_words - 1

// This lets a collection number the references with u32s.
const max_slots = (1 << 32) - 1

// What a slot has for its gift if it doesn't refer to its target by way of one.
pub const ordinary: u32 = 0

pub data Slot { target: u32, gift: u32 = ordinary }

Slot is Ordered

pub const empty_slot = Slot { target: null }

pub data Place { object: u32, position: u32 }

pub type Store {
  pub readonly cells: Cells = Cells.new(),
  pub readonly gift_slots: Map<Place, Slot> = Map(),
  // The total size of the objects that haven't been freed.
  pub readonly bytes: Int = 0,
  slot_total: Int = 0,
  // The slots of the objects that have too many for a cell.
  overflows: List<List<u32>> = [],
  vacant_overflows: List<u32> = [],
}

pub fn Store.new() -> Store { Store {} }

// Every object's index is less than this.
pub inline fn Store.index_count(self) -> Size { @cells.index_count() }

// Returns the index of a new object with empty slots, or none if there's no room for it.
pub inline fn Store.allocate(edit self, bytes: u32, slot_count: Size) -> u32? {
  if slot_count > max_slots - @slot_total { return none }
  index = try @cells.take_cell(min(header_words + slot_count, max_width))
  address = @cells.address_of(index)
  @cells.words[address + size_word] = bytes
  if slot_count > most_inline_slots {
    @cells.words[address + header_words] = @add_overflow(slot_count)
  }

  @bytes += bytes
  @slot_total += slot_count
  index
}

fn Store.add_overflow(edit self, slot_count: Size) -> u32 {
  number = @vacant_overflows.pop() else u32(@overflows.size)
  @overflows.grow_to(number + 1, [])
  @overflows[number] = List.filled(slot_count, null)
  number
}

// Whether the object that was allocated with this index and generation is still there.
pub inline fn Store.has(self, index: u32, generation: u32) -> Bool {
  index < @index_count() and @generation_of(index) == generation
}

pub inline fn Store.generation_of(self, index: u32) -> u32 { @cells.generation_of(index) }

pub inline fn Store.size_of(self, index: u32) -> u32 {
  @cells.words[@cells.address_of(index) + size_word]
}

// Starts loading an object's header and first slots, which may be in two cache lines.
pub inline fn Store.prefetch(self, index: u32) {
  address = @cells.address_of(index)
  @cells.words.prefetch(address)
  @cells.words.prefetch(address + header_words + padding - 1)
}

// The words of an object's slots. Each is another object's index, null or by_gift.
pub inline fn Store.targets_of(self, index: u32) -> [u32] {
  address = @cells.address_of(index)
  width = @cells.width_of(index)
  if width == max_width { return @overflows[@cells.words[address + header_words]] }
  @cells.words[address + header_words..address + width]
}

pub inline fn Store.slot(self, index: u32, position: Size) -> Slot {
  target = @targets_of(index)[position]
  if target == by_gift { @gift_slot(index, position) } else { Slot { target } }
}

fn Store.gift_slot(self, index: u32, position: Size) -> Slot {
  @gift_slots[Place { object: index, position: u32(position) }]
}

pub inline fn Store.set_slot(edit self, index: u32, position: Size, slot: Slot) {
  require position < @targets_of(index).size

  target = if slot.gift == ordinary { slot.target } else { by_gift }
  slots_start = @cells.address_of(index) + header_words
  previous = if @cells.width_of(index) == max_width {
    replace(edit @overflows[@cells.words[slots_start]][position], target)
  } else {
    replace(edit @cells.words[slots_start + position], target)
  }

  if (previous == by_gift) | (target == by_gift) { @update_gift_slot(index, position, slot) }
}

fn Store.update_gift_slot(edit self, index: u32, position: Size, slot: Slot) {
  place = Place { object: index, position: u32(position) }
  if slot.gift == ordinary { @gift_slots.swap_remove(place) } else { @gift_slots[place] = slot }
}

// Frees every object that isn't marked, and returns their total size.
pub fn Store.sweep(edit self, marked: Bits) -> Int {
  var freed_bytes = 0, freed_slots = 0, freed_overflows = List<u32>()
  @cells.sweep(marked, cell => {
    freed_bytes += cell[size_word]
    if cell.size == max_width {
      freed_overflows.push(cell[header_words])
    } else {
      freed_slots += cell.size - header_words
    }
  })

  for number in freed_overflows { freed_slots += @overflows[number].take().size }
  @vacant_overflows.append(freed_overflows)
  @gift_slots.retain((place, _) => marked.has(place.object))
  @bytes -= freed_bytes
  @slot_total -= freed_slots
  freed_bytes
}
