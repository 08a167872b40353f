// A bit for each object. Unlike std's BitSet it doesn't grow by itself, so adding takes no branch,
// and its words can be worked on 64 objects at a time.

pub data Bits { words: List<u64> = [] }

pub fn Bits.new(size: Size) -> Bits { Bits { words: List.filled(size.ceil_div(64), u64(0)) } }

pub fn Bits.grow_to(edit self, size: Size) { @words.grow_to(size.ceil_div(64), 0) }

pub inline fn Bits.has(self, index: u32) -> Bool { (@words[index / 64] >> (index % 64)) & 1 == 1 }

pub inline fn Bits.add(edit self, index: u32) { @words[index / 64] |= u64(1) << (index % 64) }

// This takes no branch.
pub inline fn Bits.add_if(edit self, index: u32, condition: Bool) {
  @words[index / 64] |= u64(Int(condition)) << (index % 64)
}

pub inline fn Bits.remove(edit self, index: u32) { @words[index / 64] &= ~(u64(1) << (index % 64)) }

pub fn Bits.add_all(edit self, other: Bits) {
  require other.words.size == @words.size

  for at, edit word in @words { word |= other.words[at] }
}
