// Reads and writes binary PGM and PPM files, with 8 bits a sample.
must not panic

import ./picture { Color, Picture, Shape }
import ./words { Comments, Words }

pub table Problem | message: LogLine {
  wrong_format    | "it isn't a binary PGM or PPM picture"
  bad_header      | "its header is damaged"
  wrong_depth     | "its samples have to run from 0 to 255"
  bad_size        | "a picture has 1 to 65,535 pixels a side, and at most 268,435,456 in all"
  cut_short       | "it ends before its last pixel"
  extra_data      | "there's more data after its last pixel"
}

const digits = ascii_set("0123456789")
const line_ends = ascii_set("\r\n")

// Returns the picture, and what its header's comments give.
pub fn decode(file: [u8]) -> (Picture, Comments) fails Problem {
  color: Color = match file {
    ['P', '5', ..] => :gray
    ['P', '6', ..] => :rgb
    else => fail :wrong_format
  }

  (width, after_width) = read_number(file[2..])
  (height, after_height) = read_number(after_width)
  (white, rest) = read_number(after_height)
  shape = Shape.checked(width, height, color) else fail :bad_size
  if white != 255 { fail :wrong_depth }

  // Just one blank ends the header, since the first sample may look like another. If a comment
  // touches the 255, it's the one that ends the comment.
  end = if rest.starts_with("#") { rest.find_in(line_ends) else rest.size } else { 0 }
  if end == rest.size or not rest[end].is_space() { fail :bad_header }
  body = rest[end + 1..]
  if body.size < shape.sample_count() { fail :cut_short }

  // After a header that ends in CR LF, a last line feed would be a sample that was pushed out.
  (samples, extra) = (body[..shape.sample_count()], body[shape.sample_count()..])
  if not (extra.is_empty() or (extra is ['\n'] and rest[end] == '\n')) { fail :extra_data }
  (Picture { shape, samples }, comments_in(file[..file.size - body.size]))
}

// A comment runs from the first # on a line to its end.
fn comments_in(head: [u8]) -> Comments {
  var found = Comments {}
  for line in head.split('\n') {
    for part in line.split('\r') {
      if part.cut('#').1?.strip_prefix(" ") is some(comment) { found.read_line(comment) }
    }
  }

  found
}

// Skips blanks and comments, and returns the next number and the bytes after it.
fn read_number(bytes: [u8]) -> (Int, [u8]) fails Problem {
  start = blank_size(bytes)
  end = bytes.skip(start, digits)
  if start == 0 { fail :bad_header }
  number = bytes[start..end].to_int() else fail :bad_header
  (number, bytes[end..])
}

fn blank_size(bytes: [u8]) -> Size {
  claim result <= bytes.size

  var is_comment = false
  for at, byte in bytes {
    if byte == '#' { is_comment = true }
    if byte is '\n' | '\r' { is_comment = false }
    if not is_comment and not byte.is_space() { return at }
  }

  bytes.size
}

// Returns what goes before the samples in a file.
pub fn header(shape: Shape, comments: Words) -> Text {
  magic = match shape.color {
    :gray => "P5"
    :rgb => "P6"
  }

  "{magic}{comments.lines("# ")}\n{shape.width} {shape.height}\n255\n"
}
