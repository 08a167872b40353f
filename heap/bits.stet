// A bit for each object. Unlike std's BitSet it doesn't grow by itself, so adding takes no branch,
// and its words can be worked on 64 objects at a time.

pub data Bits { words: List<u64> = [] }

// Like `has`, but false for an index that's out of range.
pub spec fn Bits.contains(self, index: Int) -> Bool {
  opaque

  0 <= index < @words.size * 64 and has_bit(@words[index / 64], index % 64)
}

pub fn Bits.new(size: Size) -> Bits {
  claim every index: u32 { not result.contains(index) }

  Bits { words: List.filled(size.ceil_div(64), u64(0)) }
}

pub fn Bits.grow_to(edit self, size: Size) {
  claim every index: u32 { @contains(index) == (old self).contains(index) }

  @words.grow_to(size.ceil_div(64), 0)
}

pub inline fn Bits.has(self, index: u32) -> Bool {
  claim result == @contains(index)

  (@words[index / 64] >> (index % 64)) & 1 == 1
}

pub inline fn Bits.add(edit self, index: u32) {
  claim every other: u32 {
    @contains(other) == (other == index or (old self).contains(other))
  }

  @words[index / 64] |= u64(1) << (index % 64)
}

// This takes no branch.
pub inline fn Bits.add_if(edit self, index: u32, condition: Bool) {
  claim every other: u32 {
    @contains(other) == ((condition and other == index) or (old self).contains(other))
  }

  @words[index / 64] |= u64(Int(condition)) << (index % 64)
}

pub inline fn Bits.remove(edit self, index: u32) {
  claim every other: u32 {
    @contains(other) == (other != index and (old self).contains(other))
  }

  @words[index / 64] &= ~(u64(1) << (index % 64))
}

pub inline fn Bits.remove_each(edit self, indexes: [u32]) {
  claim every other: u32 {
    @contains(other) == ((old self).contains(other) and not indexes.has(other))
  }

  for index in indexes { @remove(index) }
}

pub fn Bits.add_all(edit self, other: Bits) {
  require other.words.size == @words.size
  claim every index: u32 {
    @contains(index) == ((old self).contains(index) or other.contains(index))
  }

  for at, edit word in @words { word |= other.words[at] }
}

// The first index in a word, which has to have one. It's removed.
pub inline fn Bits.take_first_in(edit self, word: u32) -> u32 {
  proved require word < @words.size and @words[word] != 0
  claim result / 64 == word and (old self).contains(result)
  claim every other: u32 {
    @contains(other) == (other != result and (old self).contains(other))
  }

  claim @words == (old @words).with_item_at(word, @words[word])

  bits = @words[word]
  @words[word] = bits & (bits - 1)
  word * 64 + u32(bits.trailing_zeros())
}

// Adds or removes every index in the words from `first` up to `end`.
pub fn Bits.fill_words(edit self, first: Size, end: Size, is_set: Bool) {
  claim @words.size == old @words.size
  claim every at, word in @words {
    word
      == if first <= at < end {
        if is_set { u64.max_value() } else { 0 }
      } else {
        (old @words)[at]
      }
  }

  claim every index: u32 {
    @contains(index) == if first <= index / 64 < end { is_set } else { (old self).contains(index) }
  }

  @words[first..end].fill(if is_set { u64.max_value() } else { 0 })
}
