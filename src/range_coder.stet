// An adaptive binary range coder whose output can be cut at any byte.
//
// The decoder never guesses at bytes that it doesn't have. It stops instead, and the encoder knows
// exactly where it would stop, so the sender can tell what any prefix will yield.

// What has been learned about one kind of decision: the chance of a 1, in 65,536ths.
pub type Model { chance: u16 = 1 << 15, seen: u8 = 0 }

// A model learns quickly from its first decisions, and then settles to a moving average.
const settled = 200
const learning_rates: List<i32> = List.filled_by(settled + 1, seen => i32(65_536 / (2 * seen + 3)))

pub fn Model.new() -> Model { Model {} }

inline fn Model.learn(edit self, bit: Bool) {
  // The targets stop short of certainty, so that a surprise can still be coded.
  target: i32 = if bit { 65_536 - 32 } else { 32 }
  @chance = u16(i32(@chance) + (((target - i32(@chance)) * learning_rates[@seen]) >> 15))
  @seen += u8(Int(@seen < settled))
}

// Returns the part of the range that stands for a 1.
inline fn Model.share(self, range: u32) -> u32 { (range >> 16) * u32(@chance) }

// A byte is written or read whenever the range falls below this.
const min_range: u32 = 1 << 24

// The decoder reads this many bytes ahead.
const window_bytes = 4

pub type Encoder { output: List<u8> = [], low: u64 = 0, range: u32 = u32.max_value() }

pub fn Encoder.new() -> Encoder { Encoder {} }

pub inline fn Encoder.put(edit self, edit model: Model, bit: Bool) {
  share = model.share(@range)
  @low += if bit { 0 } else { u64(share) }
  @range = if bit { share } else { @range - share }
  model.learn(bit)
  while @range < min_range {
    @shift_out()
    @range <<= 8
  }
}

fn Encoder.shift_out(edit self) {
  if @low >> 32 != 0 { carry_into(edit @output) }
  @output.push(u8.wrap(@low >> 24))
  @low = (@low & 0xff_ffff) << 8
}

fn carry_into(edit digits: [u8]) {
  for at in reverse 0..digits.size {
    digits[at] = digits[at] +% 1
    if digits[at] != 0 { return }
  }
}

// Returns the size of the shortest prefix from which every decision so far is decoded.
pub fn Encoder.bytes_needed(self) -> Size { @output.size + window_bytes }

pub fn Encoder.finish(edit self) -> List<u8> {
  for _ in 0..window_bytes { @shift_out() }
  replace(edit @output, [])
}

pub data OutOfBytes {}

pub type Decoder { input: [u8], position: Size, offset: u32, range: u32 }

pub fn Decoder.new(input: [u8]) -> Decoder fails OutOfBytes {
  offset = input.be32(0) else fail OutOfBytes {}
  Decoder { input, position: window_bytes, offset, range: u32.max_value() }
}

pub inline fn Decoder.get(edit self, edit model: Model) -> Bool fails OutOfBytes {
  share = model.share(@range)
  bit = @offset < share
  @offset -= if bit { 0 } else { share }
  @range = if bit { share } else { @range - share }
  model.learn(bit)
  while @range < min_range {
    byte = @input.get(@position) else fail OutOfBytes {}
    @position += 1

    // Only bytes that no encoder wrote can push a bit off the top, and they decode to noise.
    @offset = (@offset <<% 8) | u32(byte)
    @range <<= 8
  }

  bit
}
