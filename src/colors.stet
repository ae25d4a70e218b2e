// Converts between a row of samples and a row of each channel that's coded.
//
// Red, green and blue become brightness and two color differences. The change is a rotation, so an
// error has the same size on both sides of it. Middle gray is zero.
import ./picture { Color }

const middle: F32 = 128.0

// One over the square roots of 3, 2 and 6.
const brightness_unit: F32 = 0.577350269
const orange_unit: F32 = 0.707106781
const purple_unit: F32 = 0.408248290

// `channels` gets the whole of one channel, and then the next.
pub fn split(color: Color, samples: [u8], edit channels: [F32]) {
  width = samples.size / color.channels
  match color {
    :gray => split_gray(samples, edit channels)
    :rgb => split_rgb(
      samples,
      edit channels[..width],
      edit channels[width..2 * width],
      edit channels[2 * width..],
    )
  }
}

// Undoes `split`, and rounds to the nearest sample.
pub fn join(color: Color, channels: [F32], edit samples: [u8]) {
  width = samples.size / color.channels
  match color {
    :gray => join_gray(channels, edit samples)
    :rgb =>
      join_rgb(channels[..width], channels[width..2 * width], channels[2 * width..], edit samples)
  }
}

simd fn split_gray(samples: [u8], edit brightness: [F32]) {
  require brightness.size == samples.size

  for x in 0..samples.size { brightness[x] = F32(samples[x]) - middle }
}

simd fn join_gray(brightness: [F32], edit samples: [u8]) {
  require brightness.size == samples.size

  for x in 0..samples.size { samples[x] = nearest_sample(brightness[x]) }
}

simd fn split_rgb(samples: [u8], edit brightness: [F32], edit orange: [F32], edit purple: [F32]) {
  require samples.size == 3 * brightness.size
  require orange.size == brightness.size, purple.size == brightness.size

  for x in 0..brightness.size {
    (red, green, blue) = (F32(samples[3 * x]), F32(samples[3 * x + 1]), F32(samples[3 * x + 2]))
    brightness[x] = (red + green + blue - 3.0 * middle) * brightness_unit
    orange[x] = (red - blue) * orange_unit
    purple[x] = (red - 2.0 * green + blue) * purple_unit
  }
}

simd fn join_rgb(brightness: [F32], orange: [F32], purple: [F32], edit samples: [u8]) {
  require samples.size == 3 * brightness.size
  require orange.size == brightness.size, purple.size == brightness.size

  for x in 0..brightness.size {
    gray = brightness[x] * brightness_unit
    warmth = orange[x] * orange_unit
    tint = purple[x] * purple_unit
    samples[3 * x] = nearest_sample(gray + tint + warmth)
    samples[3 * x + 1] = nearest_sample(gray - 2.0 * tint)
    samples[3 * x + 2] = nearest_sample(gray + tint - warmth)
  }
}

// A rough picture overshoots at sharp edges, so this is meant to clamp.
inline fn nearest_sample(value: F32) -> u8 { u8((value + (middle + 0.5)).to_int_clamped(0, 255)) }

test "joining undoes splitting" (pixel: [u8; 3], color: Color) {
  var channels = [F32(0); 3], samples = [u8(0); 3]
  split(color, pixel, edit channels)
  join(color, channels, edit samples)
  expect samples == pixel
}

test "a color is as far from gray in the channels as in the samples" (pixel: [u8; 3]) {
  var channels = [F32(0); 3]
  split(:rgb, pixel, edit channels)
  distance = pixel.sum(sample => (Int(sample) - 128).pow(2))
  expect (channels.sum(value => F64(value * value)) - F64(distance)).abs() < 0.05
}

test nearest_sample {
  -500.0 => 0
  -0.6   => 127
  0.4    => 128
  500.0  => 255
}
