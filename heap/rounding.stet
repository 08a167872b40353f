// Turns fractional shares into whole bytes without making or losing one.

// Fractions are counted in units of 2^-62 bytes, so an Int of bytes fits in an i128.
pub const units_per_byte = 1 << 62

// Division leaves a share short of the true one by less than a unit for each region. What all
// the tenants lose comes to less than one byte.
const most_lost = 1 << 31

// Rounds the running total up, and gives each share what it added to that.
pub fn to_whole_bytes(shares: [i128]) -> List<Int> {
  require shares.size < units_per_byte / most_lost
  claim result.size == shares.size

  // The whole bytes add up to the shares' total, rounded up.
  claim 0 <= result.sum() * units_per_byte - shares.sum() < units_per_byte

  // Nobody ends up as much as a byte from their true share, whatever division lost.
  claim every at, share in shares {
    share + most_lost - units_per_byte < result[at] * units_per_byte < share + units_per_byte
  }

  // The top-ups are counted first, so that the other shares leave room for them.
  var bytes = List<Int>(), overpaid = shares.sum(top_up)
  for at, share in shares {
    invariant 0 <= overpaid < units_per_byte and bytes.size == at
    invariant bytes.sum() * units_per_byte - shares[..at].sum() + shares[at..].sum(top_up)
      == overpaid

    owed = share + top_up(share) - overpaid
    whole = (owed + units_per_byte - 1).floor_div(units_per_byte)
    overpaid = whole * units_per_byte - owed
    bytes.push(Int(whole))
  }

  bytes
}

// What a share lacks of a whole number of bytes, if division could have lost that much.
fn top_up(share: i128) -> i128 {
  claim 0 <= result <= most_lost

  lacking = units_per_byte - share.floor_mod(units_per_byte)
  if lacking <= most_lost { lacking } else { 0 }
}
