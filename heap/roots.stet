// One tenant's roots. They're packed together, so a released one costs a collection nothing. A root
// also has a place that never changes and says where it is, so its handle needs no search.
import ./objects { Slot }

pub data Entry { id: Int, slot: Slot, place: Int }

// The vacant places form a chain, which ends at no_place.
type Place = at(Int) | vacant(Int)

const no_place = -1

pub type Roots {
  pub readonly entries: List<Entry> = [],
  places: List<Place> = [],
  first_vacant: Int = no_place,
}
  claim every position, entry in @entries { @places.get(entry.place) == :at(position) }
  claim every place, found in @places {
    if found is :at(position) { @entries.get(position)?.place == place }
  }

pub fn Roots.new() -> Roots { Roots {} }

pub spec fn Roots.holds(self, slot: Slot) -> Bool {
  any i in 0..@entries.size { @entries[i].slot == slot }
}

pub spec fn Roots.has_no_id_above(self, last_id: Int) -> Bool {
  every entry in @entries { entry.id <= last_id }
}

// Returns the new root's place.
pub fn Roots.add(edit self, id: Int, slot: Slot) -> Int {
  claim @get(result, id) == slot and @holds(slot)
  claim every other: Slot { other == slot or @holds(other) == (old self).holds(other) }

  var place = @first_vacant
  if @places.get(place) is some(:vacant(next)) {
    @places[place] = :at(@entries.size)
    @first_vacant = next
  } else {
    place = @places.size
    @places.push(:at(@entries.size))
  }

  @entries.push(Entry { id, slot, place })
  place
}

// Returns none if the root with this id isn't there any longer.
pub fn Roots.get(self, place: Int, id: Int) -> Slot? {
  :at(position) = try @places.get(place) else return none
  if @entries[position].id == id { @entries[position].slot } else { none }
}

// Returns false if the root with this id isn't there any longer.
pub fn Roots.remove(edit self, place: Int, id: Int) -> Bool {
  claim every slot: Slot {
    if @holds(slot) { (old self).holds(slot) }
  }

  some(:at(position)) = @places.get(place) else return false
  if @entries[position].id != id { return false }
  _ = @entries.swap_remove(position)
  if @entries.get(position) is some(moved) { @places[moved.place] = :at(position) }
  @places[place] = :vacant(@first_vacant)
  @first_vacant = place
  true
}

pub inline fn Roots.add_slots_to(self, edit slots: List<Slot>) {
  claim every slot: Slot { slots.has(slot) == ((old slots).has(slot) or @holds(slot)) }

  for entry in @entries { slots.push(entry.slot) }
}
