// A statement's amounts, and how they're rounded to add up to its bill.

// These units are 2^32 times finer than a bill's. So all of a statement's divisions together lose
// less than the least fraction that could have rounded the bill up.
const units_per_byte: i128 = 1 << 94

// The units may come to more than a byte. They have room for a fraction from every object.
pub type Amount { bytes: Int, units: i128 }

pub fn Amount.whole(bytes: Int) -> Amount { Amount { bytes, units: 0 } }

pub fn Amount.part_of(bytes: Int, keeper_count: u32) -> Amount {
  Amount {
    bytes: bytes / keeper_count,
    units: i128(bytes % keeper_count) * units_per_byte / keeper_count,
  }
}

pub inline fn Amount.add(edit self, other: Amount) {
  @bytes += other.bytes
  @units += other.units
}

pub inline fn Amount.less(self, other: Amount) -> Amount {
  Amount { bytes: @bytes - other.bytes, units: @units - other.units }
}

fn Amount.rounded_down(self) -> Int { @bytes + Int(@units / units_per_byte) }

fn Amount.fraction(self) -> i128 { @units % units_per_byte }

// Rounds each amount down or up, so that they add up to the total. Those with the largest fractions
// go up, which puts right any that division left just short of a whole byte.
pub fn round_to(amounts: [Amount], total: Int) -> List<Int> {
  claim result.size == amounts.size and result.sum() == total

  var bytes = amounts.map(amount => amount.rounded_down()), uneven = List<Int>()
  for at, amount in amounts {
    if amount.fraction() > 0 { uneven.push(at) }
  }

  odd_bytes = total - bytes.sum()
  if not 0 <= odd_bytes <= uneven.size { panic("a statement doesn't add up to its bill") }
  uneven.sort_with((a, b) => amounts[a].fraction() > amounts[b].fraction())
  for rank in 0..odd_bytes { bytes[uneven[rank]] += 1 }
  bytes
}
