// A statement's amounts, and how they're rounded to add up to its bill.

// A fine unit is 2^32 times smaller than a bill's unit. So all of a statement's divisions together
// lose less than the least fraction that could have rounded the bill up.
const fine_units_per_byte: i128 = 1 << 94

// The fine units may come to more than a byte. They have room for a fraction from every object.
pub type Amount { bytes: Int, fine_units: i128 }

pub fn Amount.whole(bytes: Int) -> Amount { Amount { bytes, fine_units: 0 } }

pub fn Amount.part_of(bytes: Int, keeper_count: u32) -> Amount {
  Amount {
    bytes: bytes / keeper_count,
    fine_units: i128(bytes % keeper_count) * fine_units_per_byte / keeper_count,
  }
}

pub inline fn Amount.add(edit self, other: Amount) {
  @bytes += other.bytes
  @fine_units += other.fine_units
}

pub inline fn Amount.less(self, other: Amount) -> Amount {
  Amount { bytes: @bytes - other.bytes, fine_units: @fine_units - other.fine_units }
}

fn Amount.rounded_down(self) -> Int { @bytes + Int(@fine_units / fine_units_per_byte) }

fn Amount.fraction(self) -> i128 { @fine_units % fine_units_per_byte }

// Rounds each amount down or up, so that they add up to the total. Those with the largest fractions
// go up, which puts right any that division left just short of a whole byte.
pub fn round_to(amounts: [Amount], total: Int) -> List<Int> {
  claim result.size == amounts.size and result.sum() == total

  var bytes = amounts.map(amount => amount.rounded_down()), uneven = List<Int>()
  for at, amount in amounts {
    if amount.fraction() > 0 { uneven.push(at) }
  }

  odd_bytes = total - bytes.sum()
  if not 0 <= odd_bytes <= uneven.size { panic("a statement doesn't add up to its bill") }
  uneven.sort_with((a, b) => amounts[a].fraction() > amounts[b].fraction())
  for rank in 0..odd_bytes { bytes[uneven[rank]] += 1 }
  bytes
}
