// Turns fractional shares into whole bytes without making or losing one.

// Fractions are counted in units of 2^-62 bytes. An Int of bytes then fits in an i128, and what
// 2^31 tenants lose to division over 2^31 regions comes to less than one byte.
pub const units_per_byte = 1 << 62

// Division leaves a share short of the true one by less than a unit for each region.
const most_lost = 1 << 31

// Rounds the running total up, and gives each share what it added to that.
pub fn to_whole_bytes(shares: [i128]) -> List<Int> {
  claim result.size == shares.size

  // The whole bytes add up to the shares' total, rounded up.
  claim 0 <= result.sum() * units_per_byte - shares.sum() < units_per_byte

  // Nobody ends up as much as a byte from their true share, whatever division lost.
  claim every at, share in shares {
    share + most_lost - units_per_byte < result[at] * units_per_byte < share + units_per_byte
  }

  var bytes = List<Int>(), overpaid: i128 = 0
  for at, share in shares {
    invariant 0 <= overpaid < units_per_byte and bytes.size == at
    invariant bytes.sum() * units_per_byte - shares[..at].sum() == overpaid

    owed = share - overpaid
    whole = (owed + units_per_byte - 1).floor_div(units_per_byte)
    overpaid = whole * units_per_byte - owed
    bytes.push(Int(whole))
  }

  bytes
}
