// Codes a picture as one stream of bytes, any prefix of which is a rougher picture.
import ./bit_planes { Coefficient, Party, Progress, Walk, units_per_level }
import ./picture { Picture, Shape }
import ./quadtrees { Forest }
import ./range_coder { Decoder, Encoder, Model, OutOfBytes }
import ./wavelet { Band, Pyramid }

// `gains[n]` is how much the first n bytes lower the squared error of the coefficients, which is
// close to what they do for the picture. `progress[n]` is where a receiver with those bytes stops.
pub type Stream {
  pub readonly bytes: List<u8>,
  pub readonly gains: List<F64>,
  shape: Shape,
  progress: List<Progress>,
  coefficients: List<Coefficient>,
}

// Codes a picture until it's complete, or the stream has `max_bytes` bytes.
pub fn encode(original: Picture, max_bytes: Size) -> Stream {
  pyramid = Pyramid.of(original)
  grids = quadtrees.grids_of(wavelet.bands_of(original.shape))
  forest = Forest.measured(grids, (band, y, edit widths) => {
    start = band.start + y * band.stride
    measure_row(pyramid.values[start..start + band.width], units_of(band), edit widths)
  })

  var walk = Walk.new(grids, forest), writer = Writer { values: pyramid.values, max_bytes }
  walk.run(grids, edit writer) catch _ {}  // Running out of room is the usual way to end.

  var bytes = writer.encoder.finish()
  bytes.truncate(max_bytes)
  writer.record_prefixes_below(bytes.size + 1)
  Stream {
    bytes,
    gains: take writer.gains,
    shape: original.shape,
    progress: take writer.prefixes,
    coefficients: walk.coefficients,
  }
}

// Returns the picture that a prefix of a stream describes. Bytes past the stream's end are ignored.
pub fn decode(shape: Shape, prefix: [u8]) -> Picture {
  grids = quadtrees.grids_of(wavelet.bands_of(shape))
  var walk = Walk.new(grids, Forest.blank(grids))
  {
    var reader = Reader { decoder: Decoder.new(prefix) }
    walk.run(grids, edit reader)
  } catch _ {}  // A prefix ends wherever it was cut.

  var pyramid = Pyramid.blank(shape)
  walk.progress.apply(walk.coefficients, edit pyramid.values)
  pyramid.draw()
}

// Returns the squared error of what `decode` makes of each of these prefixes. It draws each picture
// just as `decode` does, but from what the encoder remembers, so nothing is decoded.
pub fn Stream.measure(self, original: Picture, sizes: [Int]) -> List<Int> {
  require sizes.is_sorted()  // Each prefix overwrites all the coefficients of the one before.

  var pyramid = Pyramid.blank(@shape), errors = List<Int>()
  for size in sizes {
    @progress[min(size, @bytes.size)].apply(@coefficients, edit pyramid.values)
    errors.push(picture.squared_error(pyramid.draw(), original))
  }

  errors
}

fn units_of(band: Band) -> F32 { F32(units_per_level * band.weight) }

// Samples of 8 bits give magnitudes below 2^28, even after the 14 levels of the largest picture.
inline fn magnitude_of(value: F32, units: F32) -> u32 {
  u32((value.abs() * units).to_int(0, 1 << 28) else panic("a coefficient is impossibly large"))
}

// Gives the bit width of each value's `magnitude_of`, which a float's exponent already holds.
simd fn measure_row(values: [F32], units: F32, edit widths: [u8]) {
  require widths.size == values.size

  for x in 0..values.size {
    exponent = (values[x].abs() * units).bits() >> 23
    widths[x] = u8.wrap(max(exponent, 126) - 126)
  }
}

type Writer {
  values: [F32],
  max_bytes: Size,
  encoder: Encoder = Encoder.new(),
  progress: Progress = Progress {},
  gain: F64 = 0.0,
  prefixes: List<Progress> = [],
  gains: List<F64> = [],
}

// Records that the prefixes shorter than `size` end here, unless they ended earlier.
inline fn Writer.record_prefixes_below(edit self, size: Int) {
  while @prefixes.size < size {
    @prefixes.push(@progress)
    @gains.push(@gain)
  }
}

Writer is Party {
  inline fn code(edit self, edit model: Model, bit: Bool) -> Bool fails OutOfBytes {
    @encoder.put(edit model, bit)
    if @encoder.bytes_needed() > @max_bytes { fail OutOfBytes {} }
    @record_prefixes_below(@encoder.bytes_needed())
    bit
  }

  fn look_up(self, band: Band, place: Int) -> (u32, Bool) {
    (magnitude_of(@values[place], units_of(band)), @values[place] < 0.0)
  }

  fn prefetch(self, place: Int) { @values.prefetch(place) }

  inline fn note(edit self, progress: Progress, magnitude: u32) {
    actual = F64(magnitude) + 0.5
    before = actual - bit_planes.estimate(magnitude, Int(progress.plane) + 1)
    after = actual - bit_planes.estimate(magnitude, progress.plane)
    @gain += (before * before - after * after) / (units_per_level * units_per_level)
    @progress = progress
  }
}

type Reader { decoder: Decoder }

Reader is Party {
  inline fn code(edit self, edit model: Model, _bit: Bool) -> Bool fails OutOfBytes {
    @decoder.get(edit model)
  }

  fn look_up(self, _band: Band, _place: Int) -> (u32, Bool) { (0, false) }
  fn prefetch(self, _place: Int) {}
  fn note(edit self, _progress: Progress, _magnitude: u32) {}
}
