test "a picture reads back" (samples: List<u8>, color: Color) {
  shape = Shape.checked(samples.size / color.channels, 1, color) else return
  original = Picture { shape, samples: samples[..shape.sample_count()] }
  expect decode(concat([header(shape), original.samples])) == original
}

test "comments are skipped, and samples that look like blanks aren't" {
  expect decode("P5 # by Ann 7\r\n2#wide\n\t1 255\n\n#")
    == Picture { shape: Shape { width: 2, height: 1, color: :gray }, samples: ['\n', '#'] }
}

test "each problem is named" {
  expect decode(each("", "P", "P3 1 1 255 0 0 0")) fails :wrong_format
  expect decode(
    each("P5", "P51 1 255 a", "P5 -1 1 255 a", "P5 1 1 255", "P5 1 1 255a")
  ) fails :bad_header
  expect decode("P5 99999999999999999999 1 255 a") fails :bad_header
  expect decode("P5 1 1 65535 aa") fails :wrong_depth
  expect decode(each("P5 0 1 255 ", "P5 65536 1 255 a", "P6 60000 60000 255 a")) fails :bad_size
  expect decode("P6 1 1 255 ab") fails :cut_short
  expect decode("P5 1 1 255 ab") fails :extra_data
}
