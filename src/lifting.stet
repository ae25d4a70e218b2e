// The CDF 9/7 wavelet filter, as four lifting steps along rows and down columns.
//
// Each step adds a multiple of its two neighbors to every other value. Even positions end up with
// the low frequencies and odd ones with the high, and values past an edge are mirrored. Nothing is
// rescaled here: `low_gain` says what a unit of each half is worth.

// An orthonormal filter would multiply the low half by this, and divide the high half by it.
pub const low_gain = 1.149604398860241

// `first_parity` is 1 if the first step changes the odd positions. The steps then take turns.
pub data Filter { factors: [F32; 4], first_parity: Int }

const factors: [F32; 4] = [-1.586134342, -0.052980118, 0.882911076, 0.443506852]

pub const analysis = Filter { factors, first_parity: 1 }

pub const synthesis = Filter {
  factors: [-factors[3], -factors[2], -factors[1], -factors[0]],
  first_parity: 0,
}

// How many of `size` positions are even.
pub fn low_size(size: Size) -> Size { (size + 1) / 2 }

// Filters a row that holds its even positions first, and then its odd ones.
pub fn Filter.along(self, edit row: [F32]) {
  if row.size < 2 { return }

  half = low_size(row.size)
  for step, factor in @factors {
    if (step + @first_parity) % 2 == 1 {
      lift_odd(edit row[half..], row[..half], factor)
    } else {
      lift_even(edit row[..half], row[half..], factor)
    }
  }
}

simd fn lift_odd(edit odd: [F32], even: [F32], factor: F32) {
  inner = even.size - 1
  lift(edit odd[..inner], even[..inner], even[1..], factor)
  if odd.size > inner { odd[inner] += factor * (even[inner] + even[inner]) }
}

simd fn lift_even(edit even: [F32], odd: [F32], factor: F32) {
  last = odd.size - 1
  even[0] += factor * (odd[0] + odd[0])
  lift(edit even[1..odd.size], odd[..last], odd[1..], factor)
  if even.size > odd.size { even[odd.size] += factor * (odd[last] + odd[last]) }
}

simd fn lift(edit values: [F32], before: [F32], after: [F32], factor: F32) {
  require before.size == values.size, after.size == values.size

  for i in 0..values.size { values[i] += factor * (before[i] + after[i]) }
}

// A result depends on this many values to each side.
const reach = 4

// The four steps touch this many rows at a time.
const window_size = reach + 2

// The rows `first..end` of a grid that has `height` rows of `row_size` values.
pub data Strip { first: Size, end: Size, height: Size, row_size: Size }

// Filters down the columns of a strip. `load` fills in a row of the grid, and `emit` gets each of
// the strip's finished rows in order. Only a window of rows is kept, so the work stays in the
// cache, and strips don't depend on each other.
pub inline fn Filter.down(self, strip: Strip, load: fn(Int, edit [F32]), emit: fn(Int, [F32])) {
  var window = List.filled_by(window_size, _ => List.filled(strip.row_size, F32(0)))
  if strip.height == 1 {
    load(0, edit window[0])
    emit(0, window[0])
    return
  }

  for y in strip.first - reach..strip.end + reach {
    load(mirrored(y, strip.height), edit window[slot(y)])
    if y.floor_mod(2) == @first_parity { continue }

    for step, factor in @factors {
      target = y - 1 - step
      window.edit_three(
        slot(target),
        slot(target - 1),
        slot(target + 1),
        (edit row, edit above, edit below) => lift(edit row, above, below, factor),
      )
    }

    for done in max(y - reach, strip.first)..min(y - reach + 2, strip.end) {
      emit(done, window[slot(done)])
    }
  }
}

fn slot(y: Int) -> Int { y.floor_mod(window_size) }

fn mirrored(at: Int, size: Size) -> Int {
  period = 2 * (size - 1)
  phase = at.floor_mod(period)
  min(phase, period - phase)
}

// Puts a row's even positions first, and then its odd ones.
pub simd fn separate(row: [F32], edit out: [F32]) {
  require out.size == row.size

  half = low_size(row.size)
  pairs = row.size / 2
  for i in 0..pairs { out[i] = row[2 * i] }
  for i in 0..pairs { out[half + i] = row[2 * i + 1] }
  if half > pairs { out[pairs] = row[2 * pairs] }
}

// Undoes `separate`.
pub simd fn interleave(row: [F32], edit out: [F32]) {
  require out.size == row.size

  half = low_size(row.size)
  pairs = row.size / 2
  for i in 0..pairs {
    out[2 * i] = row[i]
    out[2 * i + 1] = row[half + i]
  }

  if half > pairs { out[2 * pairs] = row[pairs] }
}
