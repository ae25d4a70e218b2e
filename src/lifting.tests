type Signal = List<u8> where it.size >= 1

// The filter's published taps, from the center outward, scaled to be nearly orthonormal.
const low_taps = [0.852698679, 0.377402856, -0.110624404, -0.023849465, 0.037828456]
const high_taps = [0.788485616, -0.418092273, -0.040689418, 0.064538883, 0.0]

// The plain version is a convolution, and shares nothing with the lifting steps.
fn convolved(signal: Signal, at: Int) -> F64 {
  taps = if at % 2 == 0 { low_taps } else { high_taps }
  var total = 0.0
  for offset in -4..=4 {
    var source = at + offset
    while source < 0 or source >= signal.size {
      source = if source < 0 { -source } else { 2 * (signal.size - 1) - source }
    }

    total += taps[offset.abs()] * F64(signal[source])
  }

  total
}

fn filtered_along(filter: Filter, values: [F32]) -> List<F32> {
  var halves = copy values, result = copy values
  separate(values, edit halves)
  filter.along(edit halves)
  interleave(halves, edit result)
  result
}

fn filtered_down(filter: Filter, values: [F32], strip_height: Int) -> List<F32> {
  var result = List<F32>()
  for first in 0..values.size by strip_height {
    end = min(first + strip_height, values.size)
    filter.down(
      Strip { first, end, height: values.size, row_size: 1 },
      (y, edit row) => { row[0] = values[y] },
      (_, row) => result.push(row[0]),
    )
  }

  result
}

test "lifting matches the published filter" (signal: Signal) {
  if signal.size == 1 { return }
  for at, value in filtered_along(analysis, signal.map(sample => F32(sample))) {
    gain = if at % 2 == 0 { low_gain } else { 1.0 / low_gain }
    expect (F64(value) * gain - convolved(signal, at)).abs() < 0.001
  }
}

test "synthesis undoes analysis" (signal: Signal) {
  values = signal.map(sample => F32(sample))
  restored = filtered_along(synthesis, filtered_along(analysis, values))
  for at, value in restored { expect (value - values[at]).abs() < 0.001 }
}

test "columns get exactly what rows do, however they're cut into strips" (signal: Signal) {
  values = signal.map(sample => F32(sample))
  filter = each(analysis, synthesis)
  expect filtered_down(filter, values, each(1, 2, 5, 64)) == filtered_along(filter, values)
}
