// A picture in memory, and how far one picture is from another.
import parallel

// The packet format's limits: a side is sent in 16 bits, and a coefficient is numbered in 32.
pub const max_side = 65_535
pub const max_pixels = 1 << 28

pub type Side = Int where 1 <= it <= max_side

pub table Color | channels: Int {
  gray          | 1
  rgb           | 3
}

pub data Shape { width: Side, height: Side, color: Color } where width * height <= max_pixels

// Returns none if the format can't carry a picture of this size.
pub fn Shape.checked(width: Int, height: Int, color: Color) -> Shape? {
  if not (1 <= width <= max_side and 1 <= height <= max_side) { return none }
  if width * height > max_pixels { return none }
  Shape { width, height, color }
}

pub fn Shape.row_size(self) -> Size { @width * @color.channels }
pub fn Shape.sample_count(self) -> Size { @row_size() * @height }

// The samples go row by row from the top, with each pixel's channels together.
pub data Picture { shape: Shape, samples: List<u8> } where samples.size == shape.sample_count()

// The most squares of a difference between two bytes that are sure to add up within a u32.
const block_size = 1 << 16

// Returns the sum of the squared differences between two pictures' samples. This is the measure
// by which one picture is better or worse than another.
pub fn squared_error(a: Picture, b: Picture) -> Int {
  require a.shape == b.shape

  parallel
    .filled_by(a.samples.size.ceil_div(block_size), block => {
      block_error(
        a.samples.chunk_up_to(block, block_size),
        b.samples.chunk_up_to(block, block_size),
      )
    })
    .sum()
}

simd fn block_error(a: [u8], b: [u8]) -> u32 {
  require a.size == b.size, a.size <= block_size

  var total: u32 = 0
  for i in 0..a.size {
    difference = i32(a[i]) - i32(b[i])
    total += u32(difference * difference)
  }

  total
}

// Returns the peak signal-to-noise ratio in decibels, or none if the picture is exact.
pub fn Shape.decibels(self, squared_error: Int) -> F64? {
  if squared_error == 0 { return none }
  10.0 * (255.0 * 255.0 * F64(@sample_count()) / F64(squared_error)).log10()
}
