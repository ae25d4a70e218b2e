import random

// Returns the bytes, and how many of them each decision needs. Two models take turns.
fn encoded(bits: [Bool]) -> (List<u8>, List<Int>) {
  var encoder = Encoder.new(), models = [Model.new(); 2], needs = List<Int>()
  for at, bit in bits {
    encoder.put(edit models[at % 2], bit)
    needs.push(encoder.bytes_needed())
  }

  (encoder.finish(), needs)
}

fn decoded(bytes: [u8], count: Int) -> List<Bool> {
  var bits = List<Bool>(), models = [Model.new(); 2]
  var decoder = Decoder.new(bytes) catch _ { return [] }
  for at in 0..count {
    bit = decoder.get(edit models[at % 2]) catch _ { break }
    bits.push(bit)
  }

  bits
}

fn biased_bits(count: Int, ones_in_256: u8, seed: u8) -> List<Bool> {
  var rng = random.new(seed)
  List.filled_by(count, _ => rng.below(256) < ones_in_256)
}

test "each prefix yields exactly the decisions that the encoder said" (bias: u8, seed: u8) {
  bits = biased_bits(400, bias, seed)
  (bytes, needs) = encoded(bits)
  expect needs.last() == bytes.size
  for size in 0..=bytes.size {
    expect decoded(bytes[..size], bits.size) == bits[..needs.count(need => need <= size)]
  }
}

test "a long series survives its carries, and is close to its entropy" {
  // A 1 in 16 chance carries 0.337 bits, so these are worth 4,216 bytes.
  bits = biased_bits(100_000, 16, 1)
  (bytes, _) = encoded(bits)
  expect decoded(bytes, bits.size) == bits
  expect bytes.size < 4350
}

test "a surprise after a long run is decoded" (usual: Bool) {
  bits = List.filled(5000, usual) + [not usual, not usual, usual]
  expect decoded(encoded(bits).0, bits.size) == bits
}

test "a carry runs through bytes that are full" {
  var digits: List<u8> = [7, 3, 255, 255]
  carry_into(edit digits)
  expect digits == [7, 4, 0, 0]
}

test "bytes that no encoder wrote run out" (bytes: List<u8>, filler: u8) {
  expect decoded(bytes.first_items(4) + [filler, filler], 1_000_000).size < 1_000_000
}
