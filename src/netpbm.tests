test "a picture reads back" (samples: List<u8>, color: Color, texts: List<(words.Kind, Text)>) {
  shape = Shape.checked(samples.size / color.channels, 1, color) else return
  original = Picture { shape, samples: samples[..shape.sample_count()] }
  var comments = Words.new()
  for (kind, text) in texts { _ = comments.set(kind, text) }
  expect decode(concat([header(shape, comments), original.samples]))
    == (original, Comments { words: comments })
}

test "comments are skipped, and samples that look like blanks aren't" {
  expect decode("P5 # by Ann 7\r\n2#wide\n\t1 255\n\n#").0
    == Picture { shape: Shape { width: 2, height: 1, color: :gray }, samples: ['\n', '#'] }
}

fn lines_in(file: [u8]) -> Text { decode(file).1.words.lines() }

test "words are read from anywhere in the header, and written below its first line" {
  (gray, found) =
    decode("P5# Date: 2028-02-29\r\n1 # Place: Ur\r1\n\t# Caption:  a # Credit: b \n255\nx")
  expect header(gray.shape, found.words)
    == "P5\n# Caption:  a # Credit: b \n# Place: Ur\n# Date: 2028-02-29\n1 1\n255\n"
}

test "of repeated comments, the last valid one counts" {
  expect lines_in("P5\n# Credit: A\n# Credit: B\n# Credit: C\tD\n# Credit: \n1 1 255 x")
    == "\nCredit: B"
}

test "other comments give no words, and nor do samples" {
  for comment in [
    "# CREATOR: scanner",
    "# Date: last Tuesday",
    "#Credit: A",
    "#  Credit: A",
    "# Credit:A",
    "# credit: A",
    "## Credit: A",
    "# by # Credit: A",
    "# Credit: {"x".repeat(2001)}",
  ] {
    expect lines_in("P5\n{comment}\n1 1 255 x") == ""
  }

  expect lines_in(concat(["P5\n# Place: S", [0xe3], "o\n1 1 255 x"])) == ""
  expect lines_in("P5 12 1 255\n# Credit: A\n") == ""
}

test "each problem is named" {
  expect decode(each("", "P", "P3 1 1 255 0 0 0")) fails :wrong_format
  expect decode(
    each("P5", "P51 1 255 a", "P5 -1 1 255 a", "P5 1 1 255", "P5 1 1 255a")
  ) fails :bad_header
  expect decode(each("P5 1 1 255#", "P5 1 1 255# a")) fails :bad_header
  expect decode("P5 99999999999999999999 1 255 a") fails :bad_header
  expect decode("P5 1 1 65535 aa") fails :wrong_depth
  expect decode(each("P5 0 1 255 ", "P5 65536 1 255 a", "P6 60000 60000 255 a")) fails :bad_size
  expect decode("P6 1 1 255 ab") fails :cut_short
  expect decode("P5 1 1 255 ab") fails :extra_data
  expect decode(each("P5 1 1 255\na\n\n", "P5 1 1 255 a\n", "P5 1 1 255#\r\n\n")) fails :extra_data
}

// What may stand between two parts of a header, or end it.
table Gap   | text: Str        | credit: Str {
  space     | " "              | ""
  tab       | "\t"             | ""
  lf        | "\n"             | ""
  cr        | "\r"             | ""
  note      | "#1 255\n"       | ""
  credit_lf | "# Credit: A\n"  | "A"
  credit_cr | "# Credit: B \r" | "B "
}

type Gaps = List<Gap> where 1 <= it.size <= 3

// Samples, and what follows them, that look like parts of a header.
table Byte | text: Str {
  lf       | "\n"
  cr       | "\r"
  space    | " "
  hash     | "#"
  digit    | "5"
}

type Row = List<Byte> where it.size > 0
type Tail = List<Byte> where it.size <= 2

test "however a header is spaced and ended, just the right samples and words are read" (
  gaps: [Gaps; 3],
  end: Gap,
  row: Row,
  tail: Tail,
) {
  spaces = gaps.map(each => each.map(gap => gap.text).join(""))
  head = "P5{spaces[0]}{row.size}{spaces[1]}1{spaces[2]}255{end.text}"
  file = head + (row + tail).map(byte => byte.text).join("")
  if not (tail.is_empty() or (tail == [Byte.lf] and head.ends_with("\n"))) {
    expect decode(file) fails :extra_data
    return
  }

  (found, comments) = decode(file)
  credited = (gaps[0] + gaps[1] + gaps[2] + [end]).last_where(gap => gap.credit != "")
  expect found.samples == row.map(byte => byte.text[0])
  expect comments.words.lines() == (credited.map(gap => "\nCredit: {gap.credit}") else "")
  expect decode(file[..head.size + row.size - 1]) fails :cut_short
}
