// The caption, credit, place and date that travel with a picture.
//
// In packets they're the sizes of the four texts, in two big-endian bytes each, and then the texts.
// One that wasn't given has the size 0.
import time

pub table Kind | heading: Str {
  caption      | "Caption"
  credit       | "Credit"
  place        | "Place"
  date         | "Date"
}

pub const max_text_size = 2000
const date_size = 10
const sizes_size = 8
pub const max_size = sizes_size + 3 * max_text_size + date_size

// The one rule for options, comments and packets.
pub fn Kind.accepts(self, text: Str) -> Bool {
  // No text can end its line, and so forge another line or spoil a picture's header.
  claim if result and self != :date { not text.chars.any(char => char is '\n' | '\r') }

  match self {
    :caption | :credit | :place =>
      1 <= text.size <= max_text_size and not text.chars.any(char => is_control(char))
    :date => time.Date.parse(text) is some(date) and date.year >= 1
  }
}

fn is_control(char: Char) -> Bool { Int(char) is 0..=0x1f | 0x7f..=0x9f }

pub fn Kind.rule(self) -> Str {
  match self {
    :caption | :credit | :place => "1 to 2,000 bytes of UTF-8, with no control characters"
    :date => "a real date, as YYYY-MM-DD"
  }
}

// A text that wasn't given is empty.
pub type Words { caption: Text = "", credit: Text = "", place: Text = "", date: Text = "" }
  // Wherever they came from, they're words that `send` accepts.
  claim @caption.is_empty() or Kind.caption.accepts(@caption)
  claim @credit.is_empty() or Kind.credit.accepts(@credit)
  claim @place.is_empty() or Kind.place.accepts(@place)
  claim @date.is_empty() or Kind.date.accepts(@date)

pub fn Words.new() -> Words { Words {} }

pub fn Words.text(self, kind: Kind) -> Str {
  match kind {
    :caption => @caption
    :credit => @credit
    :place => @place
    :date => @date
  }
}

// Returns false, and changes nothing, if the bytes aren't a valid text of this kind.
pub fn Words.set(edit self, kind: Kind, bytes: [u8]) -> Bool {
  claim result == (bytes.utf8() is some(text) and kind.accepts(text))
  claim every each: Kind {
    @text(each).bytes == if result and each == kind { bytes } else { (old self).text(each).bytes }
  }

  text = bytes.utf8() else return false
  if not kind.accepts(text) { return false }

  match kind {
    :caption => @caption = text
    :credit => @credit = text
    :place => @place = text
    :date => @date = text
  }

  true
}

// Lists the kinds that were given, in the order that they're shown.
pub fn Words.kinds(self) -> List<Kind> { Kind.all.filter(kind => not @text(kind).is_empty()) }

pub fn Words.is_empty(self) -> Bool {
  @caption.is_empty() and @credit.is_empty() and @place.is_empty() and @date.is_empty()
}

// Returns a line for each text. The line break goes before it, since the words always follow a
// first line.
pub fn Words.lines(self, prefix: Str = "") -> Text {
  @kinds().map(kind => "\n{prefix}{kind.heading}: {@text(kind)}").join("")
}

// How many bytes `encode` gives.
pub fn Words.size(self) -> Size {
  sizes_size + @caption.size + @credit.size + @place.size + @date.size
}

// Says that the message starts with these words, in the format above.
pub spec fn Words.starts(self, message: [u8]) -> Bool {
  (credit_at, place_at) = (8 + @caption.size, 8 + @caption.size + @credit.size)
  has_text(message, 0, 8, @caption)
    and has_text(message, 2, credit_at, @credit)
    and has_text(message, 4, place_at, @place)
    and has_text(message, 6, place_at + @place.size, @date)
}

spec fn has_text(message: [u8], size_at: Int, start: Int, text: [u8]) -> Bool {
  0 <= size_at <= start - 2
    and start + text.size <= message.size
    and big_endian(message[size_at..size_at + 2]) == text.size
    and message[start..start + text.size] == text
}

pub fn Words.encode(self) -> List<u8> {
  claim result.size == @size() and @starts(result)

  var bytes = List<u8>()
  for kind in Kind.all { bytes.put_be16(u16(@text(kind).size)) }
  for kind in Kind.all { bytes.extend(@text(kind)) }
  bytes
}

// Reads the words that a message starts with. Returns none if there aren't any, or if `send` would
// have refused them.
pub fn decode(message: [u8]) -> Words? {
  claim never panics
  claim every sent: Words {
    if not sent.is_empty() and sent.starts(message) { result == sent }
  }

  var found = Words {}, start = sizes_size
  for at, kind in Kind.all {
    end = start + Int(try message.be16(2 * at))
    if end > start and not found.set(kind, try message.slice(start, end)) { return none }
    start = end
  }

  if found.is_empty() { none } else { found }
}

// Words read back as they were written, whatever follows them.
pub proof fn reads_back(sent: Words, message: [u8]) {
  claim if not sent.is_empty() and message.starts_with(sent.encode()) { decode(message) == sent }
}

// What a photograph's comments give. `invalid` has each kind that had a text which was ignored.
pub data Comments { words: Words = Words.new(), invalid: Set<Kind> = Set() }

// Returns the text of a line such as "Credit: Pool", if it has this kind's heading.
fn Kind.text_in(self, line: [u8]) -> [u8]? { line.strip_prefix(@heading)?.strip_prefix(": ") }

// A line without a heading changes nothing.
pub fn Comments.read_line(edit self, line: [u8]) {
  // A text is either taken or noted as invalid, and no such note is lost.
  claim every kind: Kind {
    if kind.text_in(line) is some(text) { @words.text(kind).bytes == text or @invalid.has(kind) }
  }

  claim every kind: Kind {
    if (old @invalid).has(kind) { @invalid.has(kind) }
  }

  for kind in Kind.all {
    if kind.text_in(line) is some(text) and not @words.set(kind, text) { @invalid.add(kind) }
  }
}
