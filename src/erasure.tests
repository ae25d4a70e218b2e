import random
import ./plain_field { inverse, product }

// The plain version: Lagrange's formula, for shards of one element.
fn lagrange(known: [(u16, u16)], number: u16) -> u16 {
  var sum: u16 = 0
  for (own, value) in known {
    var above: u16 = 1, below: u16 = 1
    for (other, _) in known {
      if other == own { continue }
      above = product(above, field.point(number) ^ field.point(other))
      below = product(below, field.point(own) ^ field.point(other))
    }

    sum ^= product(value, product(above, inverse(below)))
  }

  sum
}

// Returns `count` shards, of which the first `need` are random and the rest repair them.
fn encoded(count: Int, need: Int, shard_size: Int, seed: u8) -> List<u8> {
  var rng = random.new(seed)
  original = List.filled_by(count * shard_size, _ => u8(rng.below(256)))
  var shards = copy original
  fill_missing(edit shards, List.filled_by(count, number => number < need), 0, shard_size)
  expect shards[..need * shard_size] == original[..need * shard_size]
  shards
}

fn recovered(shards: [u8], is_known: [Bool]) -> List<u8> {
  var damaged = copy shards
  for number, known in is_known {
    if not known {
      damaged.chunk(number, shards.size / is_known.size).fill(0xee)
    }
  }

  fill_missing(edit damaged, is_known, 0, shards.size / is_known.size)
  damaged
}

type Values = List<u16?> where it.size <= 20

test "missing shards get the values of Lagrange's polynomial" (values: Values) {
  var known = List<(u16, u16)>(), shards = List<u8>()
  for number, value in values {
    if value is some(element) { known.push((u16(number), element)) }
    shards.put_le16(value else 0xeeee)
  }

  if known.is_empty() { return }
  fill_missing(edit shards, values.map(value => value is not none), 0, 2)
  for number in 0..values.size {
    expect shards.le16(2 * number) == lagrange(known, u16(number))
  }
}

test "every large enough subset of up to seven shards recovers the rest" {
  for count in 1..=7 {
    for need in 1..=count {
      shards = encoded(count, need, 4, 1)
      for subset in 0..1 << count {
        is_known = List.filled_by(count, number => (subset >> number) & 1 == 1)
        if is_known.count(known => known) >= need { expect recovered(shards, is_known) == shards }
      }
    }
  }
}

test "a random subset recovers the rest, with shards of several strips" (a: u8, b: u8, seed: u8) {
  (need, count) = (1 + Int(min(a, b)), 1 + Int(max(a, b)))
  shards = encoded(count, need, 2 * strip_size + 2, seed)
  var is_known = List.filled_by(count, number => number < need), rng = random.new(seed)
  rng.shuffle(edit is_known)
  expect recovered(shards, is_known) == shards
}

// The transform's size is the next power of two, and each size has its own factors.
test "a random subset recovers the rest, at both ends of each size of transform" {
  set_time_limit(120s)
  count = (1 << each(8..=14)) + each(0, 1)
  shards = encoded(count, count * 2 / 3, 2, 1)
  var is_known = List.filled_by(count, number => number < count * 2 / 3), rng = random.new(1)
  rng.shuffle(edit is_known)
  expect recovered(shards, is_known) == shards
}

test "the largest set is recovered from its last shards" {
  set_time_limit(120s)
  shards = encoded(max_shards, 40_000, 2, 1)
  expect recovered(shards, List.filled_by(max_shards, number => number >= max_shards - 40_000))
    == shards
}

test "only the bytes that were asked for are filled, across batches" {
  size = 2 * batch_size + 10
  original = List.filled_by(size, at => u8(at % 251 + 1))
  var shards = original + List.filled(size, u8(0))
  fill_missing(edit shards, [true, false], 2, size - 4)

  // A polynomial of degree 0 is the same everywhere.
  expect shards == concat([original, [0, 0], original[2..size - 4], [0, 0, 0, 0]])
}
