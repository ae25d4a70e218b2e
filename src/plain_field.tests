// GF(2^16) as a textbook has it, with no tables, for testing the fast code.

pub fn product(a: u16, b: u16) -> u16 {
  var wide: u32 = 0
  for bit in 0..16 {
    if (b >> bit) & 1 == 1 { wide ^= u32(a) << bit }
  }

  for bit in reverse 16..31 {
    if (wide >> bit) & 1 == 1 { wide ^= u32(0x1_002d) << (bit - 16) }
  }

  u16(wide)
}

// The inverse of a is a^65534, which is a^2 * a^4 * … * a^32768.
pub fn inverse(a: u16) -> u16 {
  var result: u16 = 1, square = a
  for _ in 1..16 {
    square = product(square, square)
    result = product(result, square)
  }

  result
}
