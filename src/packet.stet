// The packet format. Numbers are big-endian.
//
//   2 bytes   "P1", or "P2" if the photograph has words
//   4 bytes   the transmission's id
//   2 bytes   how many packets it has
//   2 bytes   how many of them its first layer needs
//   2 bytes   this packet's number, from 0
//   2 bytes   in "P2" only, how many packets the words need
//   2 bytes   in "P2" only, how many pairs of bytes they take of each
//   the rest  the payload: the picture's share, and then the words'
//   4 bytes   the CRC-32C of all the bytes before
must not panic

import crc
import ./words

const header_size = 12
pub const words_header_size = 4
const checksum_size = 4
pub const overhead = header_size + checksum_size

// The smallest packet has just room to describe a picture of one layer.
pub const min_size = 32
pub const max_size = 65_535

pub type Count = Int where 1 <= it <= 65_535
pub type PacketSize = Int where min_size <= it <= max_size

// The most is what it takes to put the longest words in every packet.
pub type WordRows = Int where 0 <= it <= (words.max_size + 1) / 2

// What the user gave: how many packets may be sent, and the size of each.
pub data Allowance { count: Count, size: PacketSize }

// How an allowance's packets are divided. `word_rows` pairs of bytes in each are set aside for the
// words, if there are any. At least one pair is left for the picture.
pub data Layout { count: Count, size: PacketSize, word_rows: WordRows = 0 }
  where overhead + words_header_size + 2 * word_rows + 2 <= size

pub fn Layout.payload_size(self) -> Size {
  @size - overhead - if @word_rows == 0 { 0 } else { words_header_size }
}

// How many bytes of each payload are left for the picture.
pub fn Layout.picture_size(self) -> Size { @payload_size() - 2 * @word_rows }

// What all the packets of one transmission have in common. Any `first_need` of them give its first
// layer, and any `words_need` its words, if it has any.
pub data Label { id: u32, layout: Layout, first_need: Count, words_need: Count? = none }
  where first_need <= layout.count and match words_need {
    some(need) => need <= first_need and layout.word_rows > 0
    none => layout.word_rows == 0
  }

pub fn Label.has_words(self) -> Bool { @words_need is not none }

pub data Packet { label: Label, number: Size, payload: List<u8> }
  where number < label.layout.count and payload.size == label.layout.payload_size()

pub fn Packet.encode(self) -> List<u8> {
  claim result.size == @label.layout.size

  var bytes: List<u8> = ['P', if @label.has_words() { '2' } else { '1' }]
  bytes.put_be32(@label.id)
  bytes.put_be16(u16(@label.layout.count))
  bytes.put_be16(u16(@label.first_need))
  bytes.put_be16(u16(@number))
  if @label.words_need is some(need) {
    bytes.put_be16(u16(need))
    bytes.put_be16(u16(@label.layout.word_rows))
  }

  bytes.extend(@payload)
  bytes.put_be32(crc.crc32c(0, bytes))
  bytes
}

// Returns none unless the bytes are an intact packet.
pub fn decode(bytes: [u8]) -> Packet? {
  claim if result is not none {
    bytes.be32(bytes.size - 4) == crc.crc32c(0, bytes[..bytes.size - 4])
  }

  // It takes no other bytes than those that `encode` would write for the packet.
  claim if result is some(packet) { packet.encode() == bytes }

  size = try PacketSize.of(bytes.size)
  end = size - checksum_size
  if bytes[0] != 'P' or bytes[1] is not '1' | '2' { return none }
  if bytes.load_be32(end) != crc.crc32c(0, bytes[..end]) { return none }

  count = try Count.of(Int(bytes.load_be16(6)))
  first_need = try Count.of(Int(bytes.load_be16(8)))
  number = Int(bytes.load_be16(10))
  if first_need > count or number >= count { return none }

  var words_need: Count? = none, word_rows: WordRows = 0, start = header_size
  if bytes[1] == '2' {
    need = try Count.of(Int(bytes.load_be16(12)))
    words_need = need
    word_rows = try WordRows.of(Int(bytes.load_be16(14)))
    start += words_header_size
    if need > first_need { return none }
    if word_rows == 0 or start + 2 * word_rows + 2 > end { return none }
  }

  layout = Layout { count, size, word_rows }
  label = Label { id: bytes.load_be32(2), layout, first_need, words_need }
  Packet { label, number, payload: bytes[start..end] }
}

// An intact packet is never refused, and says what the sender put in it.
pub proof fn reads_back(packet: Packet) { claim decode(packet.encode()) == packet }
