// The table of gifts.
//
// A slot that refers to an object by way of a gift names an entry here, so revoking a gift changes
// only its entry. An entry is reused once a collection finds no slot that names it.

// A gift that's on offer keeps its object alive by itself. After that, the slots that name it do.
pub type Stage = offered(u32) | accepted | revoked

// Ids rise with time, and only a vacant entry's is 0. The generation goes up when an entry is
// freed.
pub data Entry { id: Int, giver: Int, stage: Stage, generation: u32 }

// An entry that reaches this generation is never used again, since starting over would revive old
// handles to it.
const last_generation: u32 = 0xffff_ffff

fn vacancy(generation: u32) -> Entry { Entry { id: 0, giver: 0, stage: :revoked, generation } }

pub type GiftTable {
  pub readonly entries: List<Entry>,
  // The indexes of the entries that aren't vacant, which are all that a collection looks at.
  pub readonly in_use: List<u32> = [],
  // For each of those entries, its place in `in_use`.
  pub readonly numbers: List<u32>,
  vacant: List<u32> = [],
}
  claim @numbers.size == @entries.size
  claim every index, entry in @entries {
    entry.id == 0 or (@numbers[index] < @in_use.size and @in_use[@numbers[index]] == index)
  }
  claim every number, index in @in_use {
    index < @entries.size and @entries[index].id != 0 and @numbers[index] == number
  }
  claim @entries.size > 0 and @entries[0] == vacancy(0)
  claim every entry in @entries { entry.id != 0 or entry.stage is :revoked }
  claim every index in @vacant { 0 < index < @entries.size and @entries[index].id == 0 }
  claim every j in 0..@vacant.size {
    every i in 0..j { @vacant[i] != @vacant[j] }
  }

// The first entry is never used, as its index is what an ordinary slot has in place of a gift.
pub fn GiftTable.new() -> GiftTable { GiftTable { entries: [vacancy(0)], numbers: [0] } }

// Returns the new entry's index, or none if there's no room for it.
pub fn GiftTable.add(edit self, id: Int, giver: Int, object: u32) -> u32? {
  require id != 0

  index = try @take_index()
  @entries[index] = Entry { ..@entries[index], id, giver, stage: :offered(object) }
  @numbers[index] = u32(@in_use.size)
  @in_use.push(index)
  index
}

fn GiftTable.take_index(edit self) -> u32? {
  if @vacant.pop() is some(index) { return index }
  appended = try u32.of(@entries.size)
  @entries.push(vacancy(0))
  @numbers.push(0)
  appended
}

pub fn GiftTable.set_stage(edit self, index: u32, stage: Stage) {
  require @entries[index].id != 0

  @entries[index].stage = stage
}

// `is_referred_to` has an item for each entry in use.
pub fn GiftTable.free_all_but(edit self, is_referred_to: [Bool]) {
  claim @entries.size == old @entries.size
  claim every index, entry in old @entries {
    now = @entries[index]
    if entry.id == 0 or is_referred_to.get((old @numbers)[index]) == true {
      now == entry
    } else {
      now == vacancy(now.generation) and now.generation > entry.generation
    }
  }

  // Going backward, a gap is filled by an entry that has already been kept.
  for number in reverse 0..@in_use.size {
    invariant every earlier in 0..number { @in_use[earlier] == (old @in_use)[earlier] }
    invariant every index, entry in old @entries {
      now = @entries[index]
      if entry.id == 0
          or (old @numbers)[index] < number
          or is_referred_to.get((old @numbers)[index]) == true {
        now == entry
      } else {
        now == vacancy(now.generation) and now.generation > entry.generation
      }
    }

    if not is_referred_to[number] { @free(number) }
  }
}

fn GiftTable.free(edit self, number: Size) {
  index = @in_use.swap_remove(number)
  if @in_use.get(number) is some(moved) { @numbers[moved] = u32(number) }
  @entries[index] = vacancy(@entries[index].generation + 1)
  if @entries[index].generation < last_generation { @vacant.push(index) }
}
