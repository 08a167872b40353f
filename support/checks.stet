// How the scripts in test/ and the comparisons with the plain version report a wrong answer.

pub data Fault { what: Text }

pub fn check(is_right: Bool, what: Str) {
  if not is_right { fail Fault { what } }
}

// The limit is just under 1, so that the floats' own error can't excuse a whole byte.
pub fn is_within_a_byte(bytes: Int, exact: F64) -> Bool { (F64(bytes) - exact).abs() < 1.0 - 1e-9 }
