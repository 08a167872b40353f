// Who comes to a shared object, and in which role. The roles matter only until the regions have
// been found, since a giver pays what a holder does.

pub type Role = holder | giver

// A number and a role, packed in one word. For a bill the number is a tenant's, and for a statement
// it's a line's.
pub data Entrant { word: u32 }

const giver_bit: u32 = 1 << 31

pub const nobody = Entrant { word: 0xffff_ffff }

pub inline fn Entrant.new(number: u32, role: Role) -> Entrant {
  Entrant { word: if role is :giver { number | giver_bit } else { number } }
}

pub inline fn Entrant.number(self) -> u32 { @word % giver_bit }

pub inline fn Entrant.is_giver(self) -> Bool { @word >= giver_bit }

// Like an Entrance, but it tells givers from holders.
pub data Approach { entrant: Entrant, node: u32 }
