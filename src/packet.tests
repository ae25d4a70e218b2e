const sample = Packet {
  label: Label { id: 0x0102_0304, layout: Layout { count: 300, size: 33 }, first_need: 7 },
  number: 258,
  payload: List.filled_by(17, at => u8(at)),
}

fn with_checksum(body: [u8]) -> List<u8> { concat([body, crc.crc32c(0, body).be_bytes()]) }

test "the format, worked by hand" {
  bytes = with_checksum(concat(["P1", [1, 2, 3, 4, 1, 44, 0, 7, 1, 2], sample.payload]))
  expect sample.encode() == bytes
  expect decode(bytes) == sample
}

test "a packet with any byte changed is refused" {
  for at in 0..33 {
    for change in 1..=255 {
      var bytes = sample.encode()
      bytes[at] ^= u8(change)
      expect decode(bytes) is none
    }
  }
}

test "a packet that's cut short or padded is refused" {
  for size in 0..33 { expect decode(sample.encode()[..size]) is none }
  expect decode(sample.encode() + [0]) is none
}

test "an impossible header is refused, even with the right checksum" {
  // Another version, a first layer that needs no packets or too many, and a number past the last.
  (at, value) = each((1, 51), (9, 0), (8, 2), (11, 44))
  var body = copy sample.encode()[..29]
  body[at] = u8(value)
  expect decode(with_checksum(body)) is none
}

const captioned = Packet {
  label: Label {
    ..sample.label,
    layout: Layout { count: 300, size: 33, word_rows: 2 },
    words_need: 5,
  },
  number: 258,
  payload: sample.payload[..13],
}

test "the format with words, worked by hand" {
  header: List<u8> = [1, 2, 3, 4, 1, 44, 0, 7, 1, 2, 0, 5, 0, 2]
  bytes = with_checksum(concat(["P2", header, captioned.payload]))
  expect captioned.encode() == bytes
  expect decode(bytes) == captioned
  expect captioned.label.layout.picture_size() == 9
}

test "words need 1 packet up to the first layer's number, and leave the picture a row" {
  for (at, most) in [(13, 7), (15, 5)] {
    for value in 0..=255 {
      var body = copy captioned.encode()[..29]
      body[at] = u8(value)
      expect (decode(with_checksum(body)) is not none) == (1 <= value <= most)
    }
  }
}
