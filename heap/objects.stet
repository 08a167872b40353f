// The simulated memory. An object has a size in bytes and a fixed number of reference slots.
//
// An object is known by the index of its cell, which has its generation, its size and then a word
// for each slot.
import ./bits { Bits }
import ./cells { Cells, header_words, max_width, padding, size_word }
import ./overflows { Overflows }

// No object has these indexes. A slot's word is null if it's empty, and by_gift if it refers to its
// target by way of a gift. Those slots are kept in a table apart, so a trace needn't test for them.
pub const null: u32 = 0
pub const by_gift: u32 = 1

// An object with more slots than fit in a cell has one of the widest, which just says where they
// are.
pub const most_inline_slots = max_width - header_words - 1

// This lets a collection number the references with u32s.
const max_slots = (1 << 32) - 1

// What a slot has for its gift if it doesn't refer to its target by way of one.
pub const ordinary: u32 = 0

pub data Slot { target: u32, gift: u32 = ordinary }

pub const empty_slot = Slot { target: null }

pub data Place { object: u32, position: u32 }

pub type Store {
  pub readonly cells: Cells = Cells.new(),
  pub readonly gift_slots: Map<Place, Slot> = Map(),
  // The total size of the objects that haven't been freed.
  pub readonly bytes: Int = 0,
  slot_total: Int = 0,
  overflows: Overflows = Overflows.new(),
}
  claim @bytes == @cells.total_size()
  // No two objects have the same slots.
  claim every index: u32 {
    if @cells.is_used(index) and @cells.width(index) == max_width {
      @overflows.all.get(@cells.word(index, header_words))?.owner == index
    }
  }

pub fn Store.new() -> Store {
  claim result.gift_slots.is_empty() and every index: u32 { not result.is_live(index) }

  Store {}
}

// The claims see the objects through these, which have an answer for any index.

pub spec fn Store.is_live(self, index: u32) -> Bool { @cells.is_used(index) }

pub spec fn Store.generation(self, index: u32) -> u32 { @cells.generation(index) }

pub spec fn Store.size(self, index: u32) -> u32 { @cells.word(index, size_word) }

pub spec fn Store.slot_count(self, index: u32) -> Int {
  opaque

  claim 0 <= result and (result == 0 or @is_live(index))

  if not @is_live(index) { return 0 }
  if @cells.width(index) < max_width { return @cells.width(index) - header_words }
  @overflows.all.get(@cells.word(index, header_words))?.targets.size else 0
}

// The word in an object's slot, or null if there's no such slot.
pub spec fn Store.target(self, index: u32, position: Int) -> u32 {
  opaque

  claim result == null or 0 <= position < @slot_count(index)

  if not 0 <= position < @slot_count(index) { return null }
  if @cells.width(index) < max_width { return @cells.word(index, header_words + position) }
  @overflows.all.get(@cells.word(index, header_words))?.targets.get(position) else null
}

// Whether one object has an ordinary reference to another.
pub spec fn Store.refers(self, from: u32, to: u32) -> Bool {
  opaque

  to > by_gift and any position in 0..@slot_count(from) { @target(from, position) == to }
}

// None of these objects has an ordinary reference to any other.
pub spec fn Store.is_closed(self, objects: Bits) -> Bool {
  every from: u32 {
    every to: u32 {
      if objects.contains(from) and @refers(from, to) { objects.contains(to) }
    }
  }
}

// Whether the same object is at this index in both, with the same size and number of slots.
pub spec fn Store.has_same_shape(self, other: Store, index: u32) -> Bool {
  @is_live(index) == other.is_live(index)
    and @generation(index) == other.generation(index)
    and @size(index) == other.size(index)
    and @slot_count(index) == other.slot_count(index)
}

// What a slot holds, if it refers by way of a gift.
pub spec fn Store.gift_in(self, index: u32, position: Int) -> Slot? {
  if @target(index, position) != by_gift { return none }
  narrowed = u32.of(position) else return none
  @gift_slots.get(Place { object: index, position: narrowed })
}

pub spec fn Store.has_same_slot(self, other: Store, index: u32, position: Int) -> Bool {
  @target(index, position) == other.target(index, position)
    and @gift_in(index, position) == other.gift_in(index, position)
}

pub spec fn Store.has_same(self, other: Store, index: u32) -> Bool {
  @has_same_shape(other, index) and every position: Int { @has_same_slot(other, index, position) }
}

// The marked objects are as they were, and the others have been freed and have later generations.
pub spec fn Store.is_swept_from(self, before: Store, marked: Bits) -> Bool {
  (every index: u32 {
    if before.is_live(index) and marked.contains(index) {
      @has_same(before, index)
    } else {
      not @is_live(index)
        and @generation(index) >= before.generation(index) + Int(before.is_live(index))
    }
  })
    and (every from: u32 {
      every to: u32 {
        @refers(from, to) == (marked.contains(from) and before.refers(from, to))
      }
    })
    and every place: Place {
      @gift_slots.get(place)
        == if marked.contains(place.object) { before.gift_slots.get(place) } else { none }
    }
}

// Neither the slots nor the indexes have reached their limit.
pub spec fn Store.has_room_for(self, slot_count: Int) -> Bool {
  @slot_total + slot_count < 1 << 32 and @index_count() < 1 << 31
}

// Every object's index is less than this.
pub inline fn Store.index_count(self) -> Size { @cells.index_count() }

// Returns the index of a new object with empty slots, or none if there's no room for it.
pub inline fn Store.allocate(edit self, bytes: u32, slot_count: Size) -> u32? {
  claim if result is none { identical(self, old self) and not @has_room_for(slot_count) }
  claim identical(@gift_slots, old @gift_slots)
  claim every from: u32 {
    every to: u32 { @refers(from, to) == (old self).refers(from, to) }
  }

  claim if result is some(index) {
    not (old self).is_live(index)
      and @is_live(index)
      and @generation(index) == (old self).generation(index) + 1
      and @size(index) == bytes
      and @slot_count(index) == slot_count
      and every position: Int { @target(index, position) == null }
  }

  claim every other: u32 { result == other or @has_same(old self, other) }

  if slot_count > max_slots - @slot_total { return none }
  index = try @cells.take_cell(min(header_words + slot_count, max_width))
  _ = @cells.write(index, size_word, bytes)
  if slot_count > most_inline_slots {
    _ = @cells.write(index, header_words, @overflows.add(index, slot_count))
  }

  @bytes += bytes
  @slot_total += slot_count
  index
}

// Whether the object that was allocated with this index and generation is still there.
pub inline fn Store.has(self, index: u32, generation: u32) -> Bool {
  claim result == (@is_live(index) and @generation(index) == generation)

  index < @index_count() and @generation_of(index) == generation and generation % 2 == 1
}

pub inline fn Store.generation_of(self, index: u32) -> u32 { @cells.generation_of(index) }

pub inline fn Store.size_of(self, index: u32) -> u32 {
  claim if @is_live(index) { result == @size(index) }

  @cells.words[@cells.address_of(index) + size_word]
}

// Starts loading an object's header and first slots, which may be in two cache lines.
pub inline fn Store.prefetch(self, index: u32) {
  address = @cells.address_of(index)
  @cells.words.prefetch(address)
  @cells.words.prefetch(address + header_words + padding - 1)
}

// The words of an object's slots. Each is another object's index, null or by_gift.
pub inline fn Store.targets_of(self, index: u32) -> [u32] {
  claim every to: u32 {
    if @refers(index, to) { to > by_gift and result.has(to) }
  }

  claim if @is_live(index) { result.size == @slot_count(index) }
  claim every position in 0..@slot_count(index) { result.get(position) == @target(index, position) }

  address = @cells.address_of(index)
  width = @cells.width_of(index)
  if width == max_width {
    return @overflows.all[@cells.words[address + header_words]].targets
  }

  @cells.words[address + header_words..address + width]
}

pub inline fn Store.slot(self, index: u32, position: Size) -> Slot {
  claim if @is_live(index) {
    if @target(index, position) == by_gift {
      @gift_in(index, position) == result
    } else {
      result == Slot { target: @target(index, position) }
    }
  }

  claim if @is_live(index) and @target(index, position) > by_gift { @refers(index, result.target) }

  target = @targets_of(index)[position]
  if target == by_gift { @gift_slot(index, position) } else { Slot { target } }
}

fn Store.gift_slot(self, index: u32, position: Size) -> Slot {
  @gift_slots[Place { object: index, position: u32(position) }]
}

pub inline fn Store.set_slot(edit self, index: u32, position: Size, slot: Slot) {
  require position < @targets_of(index).size
  proved require @is_live(index)
  claim every from: u32 {
    every to: u32 {
      if from != index {
        @refers(from, to) == (old self).refers(from, to)
      } else {
        not @refers(from, to) or (old self).refers(from, to) or slot == Slot { target: to }
      }
    }
  }

  claim every place, stored in @gift_slots {
    (old @gift_slots).get(place) == stored or (stored == slot and slot.gift != ordinary)
  }

  claim every other: u32 { @has_same_shape(old self, other) }
  claim every other: u32 {
    every at: Int {
      (other == index and at == position) or @has_same_slot(old self, other, at)
    }
  }

  claim @target(index, position) == if slot.gift == ordinary { slot.target } else { by_gift }
  claim if slot.gift != ordinary { @gift_in(index, position) == slot }

  target = if slot.gift == ordinary { slot.target } else { by_gift }
  previous = if @cells.width_of(index) == max_width {
    @overflows.write(@cells.words[@cells.address_of(index) + header_words], position, target)
  } else {
    @cells.write(index, header_words + position, target)
  }

  if (previous == by_gift) | (target == by_gift) {
    update_gift_slot(edit @gift_slots, Place { object: index, position: u32(position) }, slot)
  }
}

fn update_gift_slot(edit gift_slots: Map<Place, Slot>, place: Place, slot: Slot) {
  if slot.gift == ordinary { gift_slots.swap_remove(place) } else { gift_slots[place] = slot }
}

// Frees every object that isn't marked, and returns their total size.
pub fn Store.sweep(edit self, marked: Bits) -> Int {
  claim @is_swept_from(old self, marked) and result == old @bytes - @bytes

  freed = @cells.sweep(marked)
  @bytes -= freed.bytes
  @slot_total -= freed.body_words

  // Each of these objects has been counted as if its cell had its slots.
  @slot_total -= @overflows.sweep(marked).sum(size => size - (max_width - header_words))
  @gift_slots.retain((place, _) => marked.has(place.object))
  freed.bytes
}
