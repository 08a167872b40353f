// The slots of the objects that have too many for a cell.
import ./bits { Bits }

const no_owner: u32 = 0

pub data Overflow { owner: u32 = no_owner, targets: List<u32> = [] }

pub type Overflows {
  pub readonly all: List<Overflow> = [],
  in_use: List<u32> = [],
  vacant: List<u32> = [],
}
  claim every number in @vacant { number < @all.size and @all[number].owner == no_owner }
  claim every j in 0..@vacant.size {
    every i in 0..j { @vacant[i] != @vacant[j] }
  }

pub fn Overflows.new() -> Overflows { Overflows {} }

// Returns the number of a new list of slots, which are all 0.
pub fn Overflows.add(edit self, owner: u32, slot_count: Size) -> u32 {
  claim result < @all.size
    and @all[result].owner == owner
    and @all[result].targets.size == slot_count
  claim every target in @all[result].targets { target == 0 }
  claim every number, overflow in old @all {
    overflow.owner == no_owner or (number != result and @all.get(number) == overflow)
  }

  number = @vacant.pop() else u32(@all.size)
  @all.grow_to(number + 1, Overflow {})
  @all[number] = Overflow { owner, targets: List.filled(slot_count, 0) }
  @in_use.push(number)
  number
}

// Returns what was there.
pub inline fn Overflows.write(edit self, number: u32, position: Size, target: u32) -> u32 {
  replace(edit @all[number].targets[position], target)
}

// Frees those whose owners aren't marked, and returns how many slots each had.
pub fn Overflows.sweep(edit self, marked: Bits) -> List<Int> {
  claim every number, overflow in old @all {
    if marked.contains(overflow.owner) { @all.get(number) == overflow }
  }

  var sizes = List<Int>()
  for number in @in_use {
    owner = @all[number].owner
    if owner == no_owner or marked.has(owner) { continue }
    sizes.push(replace(edit @all[number], Overflow {}).targets.size)
    @vacant.push(number)
  }

  @in_use.retain(number => @all[number].owner != no_owner)
  sizes
}
