// The table of gifts, and the part of a collection that bills their givers.
//
// A slot that refers to an object by way of a gift names an entry here, so revoking a gift changes
// only its entry. An entry is reused once a collection finds no slot that names it.
import ./marking { Marker }
import ./objects { Slot, Store }

// A gift that's on offer keeps its object alive by itself. After that, the slots that name it do.
pub type Stage = offered(u32) | accepted | revoked

// Ids rise with time, and only a vacant entry's is 0. The generation goes up when an entry is
// freed.
pub data Entry { id: Int, giver: Int, stage: Stage, generation: u32 }

// An entry that reaches this generation is never used again, since starting over would revive old
// handles to it.
const last_generation: u32 = 0xffff_ffff

fn vacancy(generation: u32) -> Entry { Entry { id: 0, giver: 0, stage: :revoked, generation } }

pub type GiftTable { pub readonly entries: List<Entry>, vacant: List<u32> }

// The first entry is never used, as its index is what an ordinary slot has in place of a gift.
pub fn GiftTable.new() -> GiftTable { GiftTable { entries: [vacancy(0)], vacant: [] } }

// Returns the new entry's index, or none if there's no room for it.
pub fn GiftTable.add(edit self, id: Int, giver: Int, object: u32) -> u32? {
  index = try @take_index()
  @entries[index] = Entry { ..@entries[index], id, giver, stage: :offered(object) }
  index
}

fn GiftTable.take_index(edit self) -> u32? {
  if @vacant.pop() is some(index) { return index }
  appended = try u32.of(@entries.size)
  @entries.push(vacancy(0))
  appended
}

pub fn GiftTable.set_stage(edit self, index: u32, stage: Stage) { @entries[index].stage = stage }

// Marks the objects that live only because of gifts, and ends the gifts that nothing refers to.
// number_of gives a giver's number in this collection, or none if it's no longer running.
//
// This has to come after the tenants' traces. It leaves their marks as they are, which is why a
// gift can't add to anyone's private or shared bytes.
pub fn GiftTable.collect(edit self, store: Store, edit marker: Marker, number_of: fn(Int) -> Int?) {
  payers =
    @entries.map(entry => if entry.stage is :revoked { none } else { number_of(entry.giver) })
  for index, entry in @entries {
    if entry.stage is :offered(target) and payers[index] is not none {
      marker.add_gift_slot(Slot { target, gift: u32(index) })
    }
  }

  // One gift can hold others, so the list grows as it's read.
  var is_referred_to = List.filled(@entries.size, false), charges = List<Charge>(), at = 0
  while at < marker.gift_slots.size {
    slot = marker.gift_slots[at]
    at += 1
    is_referred_to[slot.gift] = true
    payer = payers[slot.gift] else continue
    if marker.trace_gift(store, slot.target) {
      charges.push(Charge { gift_id: @entries[slot.gift].id, payer, object: slot.target })
    }
  }

  // Where gifts overlap, the oldest pays, so a new gift can't move bytes onto an earlier giver.
  charges.sort_by_int(charge => charge.gift_id)
  for charge in charges { marker.charge_gift(store, charge.object, charge.payer) }
  @free_all_but(is_referred_to)
}

type Charge { gift_id: Int, payer: Size, object: u32 }

fn GiftTable.free_all_but(edit self, is_referred_to: [Bool]) {
  for index in 0..@entries.size {
    if not is_referred_to[index] and @entries[index].id != 0 {
      @entries[index] = vacancy(@entries[index].generation + 1)
      if @entries[index].generation < last_generation { @vacant.push(u32(index)) }
    }
  }
}
