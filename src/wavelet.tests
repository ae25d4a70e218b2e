import ./samples { Sample, painted }

test "drawing a picture's coefficients gives the picture" (sample: Sample) {
  var pyramid = Pyramid.of(sample.picture())
  expect pyramid.draw() == sample.picture()
}

test "drawing the coefficients gives the picture across strips, and if it's thin" {
  (width, height) = each((9, 261), (1, 129), (300, 1), (2, 64))
  original = painted(width, height, :rgb, :noise)
  var pyramid = Pyramid.of(original)
  expect pyramid.draw() == original
}

test "the bands have one coefficient for each sample, and hold the whole picture" (sample: Sample) {
  original = sample.picture()
  source = Pyramid.of(original)
  var rebuilt = Pyramid.blank(original.shape), places = List<Int>()
  for band in bands_of(original.shape) {
    for y in 0..band.height {
      for x in 0..band.width { places.push(band.start + y * band.stride + x) }
    }
  }

  for place in places { rebuilt.values[place] = source.values[place] }
  expect places.size == original.samples.size and Set.of(places).size == places.size
  expect rebuilt.draw() == original
}

test "a band's weight says how much its coefficients matter" {
  (width, height) = each((64, 64), (128, 1))
  gray = painted(width, height, :rgb, :middle_gray)

  // The mirrored edges distort the few coefficients of the coarsest bands.
  for band in bands_of(gray.shape).filter(band => band.level < 3) {
    var pyramid = Pyramid.blank(gray.shape)
    pyramid.values[band.start + band.height / 2 * band.stride + band.width / 2] =
      F32(150.0 / band.weight)
    ratio = F64(picture.squared_error(pyramid.draw(), gray)) / (150.0 * 150.0)
    expect 0.85 < ratio < 1.2
  }
}
