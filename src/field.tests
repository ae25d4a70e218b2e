import ./plain_field { inverse, product }

test "every element but zero is a power" {
  for element in 1..=nonzero_count { expect power(logarithm(u16(element))) == element }
}

test "logarithms multiply and divide" (a: u16, b: u16) {
  if a == 0 or b == 0 { return }
  expect power(logarithm(a) + logarithm(b)) == product(a, b)
  expect power(-logarithm(a)) == inverse(a)
}

test "the basis is a Cantor basis" {
  expect basis[0] == 1
  for at in 1..basis.size {
    expect product(basis[at], basis[at]) ^ basis[at] == basis[at - 1]
  }
}

test "each number has its own point" {
  expect Set.of(List.filled_by(1 << 16, number => point(u16(number)))).size == 1 << 16
}

test "vectors multiply as the plain version does" (lanes: Lanes, element: u16) {
  result = lanes.times(Factor.of(element))
  for k in 0..lane_count {
    expected = product(u16(lanes.high[k]) << 8 | u16(lanes.low[k]), element)
    expect [result.low[k], result.high[k]] == expected.le_bytes()
  }
}
