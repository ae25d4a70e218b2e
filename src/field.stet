// Arithmetic in GF(2^16), which has an element for each packet's number. Adding is `^`.

// x^16 + x^5 + x^3 + x^2 + 1, for which x generates every element but zero.
const modulus: u32 = 0x1_002d

pub const nonzero_count = 65_535

const powers: List<u16> = list_powers()
const logarithms: List<u16> = list_logarithms()

fn doubled(element: u16) -> u16 {
  wide = u32(element) << 1
  u16(if wide >> 16 == 0 { wide } else { wide ^ modulus })
}

fn list_powers() -> List<u16> {
  var list = List<u16>(), element: u16 = 1
  for _ in 0..nonzero_count {
    list.push(element)
    element = doubled(element)
  }

  list
}

fn list_logarithms() -> List<u16> {
  var list = List.filled(nonzero_count + 1, u16(0))
  for exponent, element in powers { list[element] = u16(exponent) }
  list
}

pub fn power(exponent: Int) -> u16 { powers[exponent.floor_mod(nonzero_count)] }

pub fn logarithm(element: u16) -> Int {
  require element != 0

  logarithms[element]
}

// A Cantor basis: each element's square plus itself is the element before. This is what makes the
// factors of the transform in erasure.stet so simple.
const basis: [u16; 16] = [
  0x0001, 0xacca, 0x3c0e, 0x163e, 0xc582, 0xed2e, 0x914c, 0x4012,
  0x6c98, 0x10d8, 0x6a72, 0xb900, 0xfdb8, 0xfb34, 0xff38, 0x991e,
]

// Returns the element that stands for a packet's number. `point(a ^ b)` is `point(a) ^ point(b)`.
pub fn point(number: u16) -> u16 {
  var sum: u16 = 0
  for bit, element in basis { sum ^= element * ((number >> bit) & 1) }
  sum
}

pub const lane_count = 32

// A vector of elements. Their bytes are kept apart, so that a shuffle can look up each nibble.
pub data Lanes { low: [u8; lane_count], high: [u8; lane_count] }

pub const zeros = Lanes { low: [0; lane_count], high: [0; lane_count] }

pub inline fn Lanes.plus(self, other: Lanes) -> Lanes {
  var sum = zeros
  for k in 0..lane_count {
    sum.low[k] = @low[k] ^ other.low[k]
    sum.high[k] = @high[k] ^ other.high[k]
  }

  sum
}

// An element's products with every value of each of another element's four nibbles.
pub type Factor { low: [[u8; 16]; 4], high: [[u8; 16]; 4] }

pub fn Factor.of(element: u16) -> Factor {
  var factor = Factor { low: [[0; 16]; 4], high: [[0; 16]; 4] }, product = element
  for nibble in 0..4 {
    for bit in 0..4 {
      for rest in 0..1 << bit {
        factor.low[nibble][(1 << bit) + rest] = factor.low[nibble][rest] ^ u8.wrap(product)
        factor.high[nibble][(1 << bit) + rest] = factor.high[nibble][rest] ^ u8(product >> 8)
      }

      product = doubled(product)
    }
  }

  factor
}

pub inline fn Lanes.times(self, factor: Factor) -> Lanes {
  Lanes { low: @look_up(factor.low), high: @look_up(factor.high) }
}

inline fn Lanes.look_up(self, tables: [[u8; 16]; 4]) -> [u8; lane_count] {
  (a, b, c, d) = (tables[0], tables[1], tables[2], tables[3])
  var bytes = [u8(0); lane_count]
  for k in 0..lane_count {
    bytes[k] = a[@low[k] & 15] ^ b[@low[k] >> 4] ^ c[@high[k] & 15] ^ d[@high[k] >> 4]
  }

  bytes
}
