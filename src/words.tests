fn is_valid(kind: Kind, bytes: [u8]) -> Bool {
  var found = Words.new()
  is_taken = found.set(kind, bytes)
  expect if is_taken { found.text(kind).bytes == bytes } else { found.is_empty() }
  is_taken
}

test "a text has 1 to 2,000 bytes" {
  kind = each(Kind.caption, Kind.credit, Kind.place)
  for text in [" ", "x".repeat(2000), "é".repeat(1000)] { expect is_valid(kind, text) }
  for text in ["", "x".repeat(2001), "é".repeat(1000) + "x"] { expect not is_valid(kind, text) }
}

test "only the control characters are refused" {
  codes: List<Int> = List.filled_by(0x180, code => code) + [0x2028, 0x202e, 0xfeff, 0x10fe80]
  for code in codes {
    char = Char.of(u32(code)) else panic("it isn't a surrogate")
    expect is_valid(:caption, "a{char}b") == (31 < code < 127 or code > 159)
  }
}

test "a text has to be UTF-8" {
  // Latin-1, a character that's cut off, a line feed in two bytes, and a surrogate.
  cases: List<List<u8>> = [['S', 0xe3, 'o'], ['a', 0xc3], [0xc0, 0x8a], [0xed, 0xa0, 0x80]]
  for bytes in cases { expect not is_valid(:caption, bytes) }
}

test "a date has to be a real one" {
  for text in ["2028-02-29", "2000-02-29", "0001-01-01", "9999-12-31"] {
    expect is_valid(:date, text)
  }

  for text in [
    "2027-02-29", "1900-02-29", "2027-04-31", "2027-13-01", "2027-00-10", "2027-01-00",
    "0000-01-01", "2027-1-9", "20270109", "2027/01/09", "+027-01-09", "2027-+1-09", "2027-01-09 ",
    "12027-01-09", "",
  ] {
    expect not is_valid(:date, text)
  }
}

const sample = Words { caption: " Dam: #2 ", place: "Sé", date: "2028-02-29" }

test "the lines are in order, and leave out what wasn't given" {
  expect sample.lines("# ") == "\n# Caption:  Dam: #2 \n# Place: Sé\n# Date: 2028-02-29"
  expect Words { credit: "Pool", place: "Ur" }.lines() == "\nCredit: Pool\nPlace: Ur"
  expect Words.new().lines("# ") == ""
}

test "the format, worked by hand" {
  expect sample.encode() == concat([[0, 9, 0, 0, 0, 3, 0, 10], " Dam: #2 Sé2028-02-29"])
}

test "words read back, whatever follows them" (texts: List<(Kind, Text)>, rest: List<u8>) {
  var sent = Words { credit: "Pool" }
  for (kind, text) in texts {
    _ = sent.set(kind, if kind == :date { "2027-01-09" } else { text })
  }

  expect decode(sent.encode() + rest) == sent
}

test "the longest words have the largest size" {
  text = "x".repeat(2000)
  longest = Words { caption: text, credit: text, place: text, date: "2028-02-29" }
  expect longest.encode().size == max_size and decode(longest.encode()) == longest
}

test "words that are cut short, empty or invalid are refused" {
  bytes = sample.encode()
  for size in 0..bytes.size { expect decode(bytes[..size]) is none }
  expect decode(List.filled(20, u8(0))) is none
  expect decode(concat([[7, 209, 0, 0, 0, 0, 0, 0], "x".repeat(2001)])) is none
  for (valid, invalid) in [("#", "\n"), ("é", "\u{9b}"), ("2028", "2027")] {
    expect decode(bytes.replace(valid, invalid)) is none
  }
}
