import crc
import ./picture { Color, squared_error }
import ./samples { Sample, SmallSide, painted }

const plenty = 1 << 30

test "a whole stream gives the picture, whatever follows it" (sample: Sample, padding: List<u8>) {
  original = sample.picture()
  expect decode(original.shape, encode(original, plenty).bytes + padding) == original
}

test "a whole stream gives a long picture, which has the most levels" {
  (width, height) = each((65_535, 1), (2, 4000))
  original = painted(width, height, :rgb, :white)
  expect decode(original.shape, encode(original, plenty).bytes) == original
}

test "a limit only cuts the stream short" (sample: Sample, limit: u8) {
  original = sample.picture()
  (whole, cut) = (encode(original, plenty), encode(original, limit))
  size = min(Int(limit), whole.bytes.size)
  expect cut.bytes.size == size and cut.gains == whole.gains[..size + 1]
  expect decode(original.shape, cut.bytes) == decode(original.shape, whole.bytes[..size])
}

test "the sender measures exactly what the receiver draws" (sample: Sample, cuts: List<u8>) {
  original = sample.picture()
  coded = encode(original, 200)
  sizes = cuts.first_items(6).map(cut => Int(cut)).sorted()
  expect coded.measure(original, sizes) == sizes.map(size => {
    squared_error(decode(original.shape, coded.bytes.first_items(size)), original)
  })
}

test "the sender measures what the receiver draws at every byte of one stream" {
  original = painted(7, 6, :rgb, :scene)
  coded = encode(original, plenty)
  errors = coded.measure(original, List.filled_by(coded.bytes.size + 1, size => size))
  for size, error in errors {
    expect error == squared_error(decode(original.shape, coded.bytes[..size]), original)
  }
}

test "the estimated gains are close to the measured ones" {
  original = painted(96, 64, :rgb, :scene)
  coded = encode(original, 2000)
  errors = coded.measure(original, [0, 200, 2000])
  ratio = (coded.gains[2000] - coded.gains[200]) / F64(errors[1] - errors[2])
  expect 0.8 < ratio < 1.25
  expect errors[2] < errors[1] < errors[0] / 10
}

test "any bytes give some picture" (
  width: SmallSide,
  height: SmallSide,
  color: Color,
  bytes: List<u8>,
) {
  shape = Shape { width, height, color }
  expect decode(shape, bytes).shape == shape
}

// The sender and the receiver may be different releases, and a round trip can't see that both
// changed. If this fails, the packets need a new version.
test "the stream's format hasn't changed" {
  checks = painted(40, 30, :rgb, :checks)
  var mixed = painted(40, 30, :rgb, :scene)
  mixed.samples[..600].copy_from(checks.samples[..600])
  bytes = encode(mixed, 1000).bytes
  expect crc.crc32c(0, bytes) == 498_667_361
  expect crc.crc32c(0, decode(mixed.shape, bytes).samples) == 2_182_444_158
}
