// One tenant's roots. A root keeps its place in the list, so its handle needs no lookup.
import ./objects { Slot }

// The vacant places form a chain, which ends at no_place.
type Entry = held(Int, Slot) | vacant(Int)

const no_place = -1

pub type Roots { entries: List<Entry> = [], first_vacant: Int = no_place }

pub fn Roots.new() -> Roots { Roots {} }

pub spec fn Roots.holds(self, slot: Slot) -> Bool {
  any i in 0..@entries.size { @entries[i] is :held(_, held) and held == slot }
}

pub spec fn Roots.has_no_id_above(self, last_id: Int) -> Bool {
  every entry in @entries {
    if entry is :held(id, _) { id <= last_id }
  }
}

// Returns the new root's place.
pub fn Roots.add(edit self, id: Int, slot: Slot) -> Int {
  claim @get(result, id) == slot and @holds(slot)
  claim every other: Slot { other == slot or @holds(other) == (old self).holds(other) }

  place = @first_vacant
  if @entries.get(place) is some(:vacant(next)) {
    @entries[place] = :held(id, slot)
    @first_vacant = next
    return place
  }

  @entries.push(:held(id, slot))
  @entries.size - 1
}

// Returns none if the root with this id isn't there any longer.
pub fn Roots.get(self, place: Int, id: Int) -> Slot? {
  :held(found, slot) = try @entries.get(place) else return none
  if found == id { slot } else { none }
}

// Returns false if the root with this id isn't there any longer.
pub fn Roots.remove(edit self, place: Int, id: Int) -> Bool {
  claim every slot: Slot {
    if @holds(slot) { (old self).holds(slot) }
  }

  if @get(place, id) is none { return false }
  @entries[place] = :vacant(@first_vacant)
  @first_vacant = place
  true
}

pub inline fn Roots.add_slots_to(self, edit slots: List<Slot>) {
  claim every slot: Slot { slots.has(slot) == ((old slots).has(slot) or @holds(slot)) }

  for entry in @entries {
    if entry is :held(_, slot) { slots.push(slot) }
  }
}
