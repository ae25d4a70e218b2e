fn gray(width: Side, height: Side, level: u8) -> Picture {
  Picture {
    shape: Shape { width, height, color: :gray },
    samples: List.filled(width * height, level),
  }
}

test "the error is the sum of the squared differences" (pairs: List<(u8, u8)>) {
  shape = Shape.checked(pairs.size, 1, :gray) else return
  a = Picture { shape, samples: pairs.map(pair => pair.0) }
  b = Picture { shape, samples: pairs.map(pair => pair.1) }
  expect squared_error(a, b) == pairs.sum(pair => (Int(pair.0) - Int(pair.1)).pow(2))
}

test "the largest differences add up across blocks" {
  expect squared_error(gray(400, 400, 0), gray(400, 400, 255)) == 160_000 * 255 * 255
}

test "decibels" {
  shape = Shape { width: 10, height: 10, color: :rgb }
  expect shape.decibels(0) is none
  expect shape.decibels(300 * 255 * 255) == 0.0
  expect shape.decibels(300).map(level => level.to_fixed(2)) == "48.13"
}

test "a shape has to fit the format" {
  expect Shape.checked(65_535, 4096, :rgb) is not none
  expect Shape.checked(16_384, 16_384, :rgb) is not none
  expect Shape.checked(16_384, 16_385, :gray) is none
  expect Shape.checked(each(0, 65_536), 1, :gray) is none
  expect Shape.checked(1, each(0, 65_536), :gray) is none
}
