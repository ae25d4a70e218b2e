// A Reed-Solomon code, with which any k shards of a set give back all the others.
//
// Shards are equally long, and each pair of bytes is an element of the field, low byte first. The
// elements at one position are the values of a polynomial of degree below k, at each shard's point.
// Making repair shards and recovering lost ones are then the same job: evaluate the polynomial that
// goes through the known values. Lin, Chung and Han's additive FFT does that in n log n steps.
import parallel
import ./field { Factor, Lanes, lane_count }

pub const max_shards = 1 << 16

// Each thread takes this many bytes of every shard at a time.
const strip_size = 2 * lane_count

// This many strips are solved at once, which bounds the memory for solving them.
const batch_size = 32 * strip_size

// Overwrites the bytes `from..to` of each shard that isn't known. A position comes out right if at
// least its own k shards are known, so different positions may have different k.
pub fn fill_missing(edit shards: [u8], is_known: [Bool], from: Size, to: Size) {
  require 1 <= is_known.size <= max_shards, is_known.has(true)
  require from % 2 == 0, to % 2 == 0, from <= to <= shards.size / is_known.size

  // That it fills in the right values is only tested.
  claim only_fills(old shards, shards, is_known, from, to)

  solver = Solver.new(is_known)
  for start in from..to by batch_size {
    fill_batch(edit shards, is_known, solver, start, min(start + batch_size, to))
  }
}

// Says that the known shards are as they were, and so are the others outside `from..to`.
pub spec fn only_fills(before: [u8], after: [u8], is_known: [Bool], from: Int, to: Int) -> Bool {
  shard_size = before.size / max(is_known.size, 1)
  after.size == before.size and every place in 0..before.size {
    after[place] == before[place]
      or (shard_size > 0
        and is_known.get(place / shard_size) == false
        and from <= place % shard_size < to)
  }
}

fn fill_batch(edit shards: [u8], is_known: [Bool], solver: Solver, from: Size, to: Size) {
  claim only_fills(old shards, shards, is_known, from, to)

  shard_size = shards.size / is_known.size
  strips = parallel.filled_by((to - from).ceil_div(strip_size), strip => {
    var values = List.filled(solver.scales.size, field.zeros)
    for number, known in is_known {
      bytes = shards.chunk(number, shard_size)[from..to]
      if known {
        values[number] = to_lanes(bytes.chunk_up_to(strip, strip_size))
      }
    }

    solver.solve(edit values)
    values
  })

  for number, known in is_known {
    if known { continue }

    edit bytes = shards.chunk(number, shard_size)[from..to]
    for strip, values in strips {
      store(values[number], edit bytes.chunk_up_to(strip, strip_size))
    }
  }
}

fn to_lanes(bytes: [u8]) -> Lanes {
  var lanes = field.zeros
  for k in 0..bytes.size / 2 {
    (lanes.low[k], lanes.high[k]) = (bytes[2 * k], bytes[2 * k + 1])
  }

  lanes
}

fn store(lanes: Lanes, edit bytes: [u8]) {
  for k in 0..bytes.size / 2 {
    (bytes[2 * k], bytes[2 * k + 1]) = (lanes.low[k], lanes.high[k])
  }
}

// Let P be the polynomial that's wanted, and L the one whose roots are the missing points. Their
// product is known at every point, and at a missing one its derivative is P times L'. So `scales`
// holds L at each known point, and 1 / L' at each missing one.
type Solver { scales: List<Factor>, twiddles: List<Factor> }

fn Solver.new(is_known: [Bool]) -> Solver {
  // The transform needs a power of two, so the points past the last shard count as missing.
  size = 1 << u64(is_known.size - 1).bit_width()
  is_missing = List.filled_by(size, number => number >= is_known.size or not is_known[number])
  logarithms = locator_logarithms(is_missing)
  Solver {
    scales: List.filled_by(size, number => {
      Factor.of(
        field.power(if is_missing[number] { -logarithms[number] } else { logarithms[number] })
      )
    }),
    twiddles: List.filled_by(size / 2, block => Factor.of(field.point(u16(2 * block)))),
  }
}

// Takes the known values, with zeros for the rest, and works out the rest. It spoils the known
// ones.
fn Solver.solve(self, edit values: [Lanes]) {
  scale(edit values, @scales)
  interpolate(edit values, @twiddles)
  differentiate(edit values)
  evaluate(edit values, @twiddles)
  scale(edit values, @scales)
}

// For each point, adds up the logarithms of its distances from the other missing points. A distance
// depends only on the XOR of two numbers, so this is a convolution, done by Walsh transforms.
fn locator_logarithms(is_missing: [Bool]) -> List<Int> {
  var sums = is_missing.map(missing => Int(missing))
  var distances = List.filled_by(sums.size, number => {
    if number == 0 { 0 } else { field.logarithm(field.point(u16(number))) }
  })

  walsh_transform(edit sums)
  walsh_transform(edit distances)
  for at in 0..sums.size { sums[at] = sums[at] * distances[at] % field.nonzero_count }
  walsh_transform(edit sums)

  // This divides by the size, since 65,536 is 1 in the arithmetic of logarithms.
  sums.map(sum => sum * (max_shards / sums.size))
}

fn walsh_transform(edit numbers: [Int]) {
  for level in 0..level_count(numbers.size) {
    each_pair(numbers.size, level, (_, a, b) => {
      (numbers[a], numbers[b]) = (numbers[a] + numbers[b], numbers[a] - numbers[b])
    })
  }
}

fn level_count(size: Size) -> Int { u64(size).trailing_zeros() }

// Visits each pair of positions that differ only in bit `level`, with the number of their block.
inline fn each_pair(size: Size, level: Int, visit: fn(Int, Int, Int)) {
  half = 1 << level
  for block in 0..size / (2 * half) {
    for at in 2 * half * block..2 * half * block + half { visit(block, at, at + half) }
  }
}

simd fn scale(edit values: [Lanes], factors: [Factor]) {
  for at in 0..values.size { values[at] = values[at].times(factors[at]) }
}

// Turns coefficients in the transform's own basis into the values at every point.
simd fn evaluate(edit values: [Lanes], twiddles: [Factor]) {
  for level in reverse 0..level_count(values.size) {
    each_pair(values.size, level, (block, a, b) => {
      first = values[a].plus(values[b].times(twiddles[block]))
      values[b] = values[b].plus(first)
      values[a] = first
    })
  }
}

// Undoes `evaluate`.
simd fn interpolate(edit values: [Lanes], twiddles: [Factor]) {
  for level in 0..level_count(values.size) {
    each_pair(values.size, level, (block, a, b) => {
      second = values[b].plus(values[a])
      values[a] = values[a].plus(second.times(twiddles[block]))
      values[b] = second
    })
  }
}

// Basis polynomial i is a product with a factor for each of i's bits, and each factor's derivative
// is 1. So its derivative is the sum of the polynomials that lack one of those bits.
simd fn differentiate(edit coefficients: [Lanes]) {
  for at in 0..coefficients.size {
    var sum = field.zeros
    for level in 0..level_count(coefficients.size) {
      if (at >> level) & 1 == 0 { sum = sum.plus(coefficients[at + (1 << level)]) }
    }

    coefficients[at] = sum
  }
}
