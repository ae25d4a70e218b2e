// The packet format. Numbers are big-endian.
//
//   2 bytes   "P1"
//   4 bytes   the transmission's id
//   2 bytes   how many packets it has
//   2 bytes   how many of them its first layer needs
//   2 bytes   this packet's number, from 0
//   the rest  the payload
//   4 bytes   the CRC-32C of all the bytes before
must not panic

import crc

const header_size = 12
const checksum_size = 4
pub const overhead = header_size + checksum_size

// The smallest packet has just room to describe a picture of one layer.
pub const min_size = 32
pub const max_size = 65_535

pub type Count = Int where 1 <= it <= 65_535
pub type PacketSize = Int where min_size <= it <= max_size

pub data Allowance { count: Count, size: PacketSize }

pub fn Allowance.payload_size(self) -> Size { @size - overhead }

// What all the packets of one transmission have in common.
pub data Label { id: u32, allowance: Allowance, first_need: Count }
  where first_need <= allowance.count

pub data Packet { label: Label, number: Size, payload: List<u8> }
  where number < label.allowance.count and payload.size == label.allowance.payload_size()

pub fn Packet.encode(self) -> List<u8> {
  claim result.size == @label.allowance.size

  var bytes: List<u8> = ['P', '1']
  bytes.put_be32(@label.id)
  bytes.put_be16(u16(@label.allowance.count))
  bytes.put_be16(u16(@label.first_need))
  bytes.put_be16(u16(@number))
  bytes.extend(@payload)
  bytes.put_be32(crc.crc32c(0, bytes))
  bytes
}

// Returns none unless the bytes are an intact packet.
pub fn decode(bytes: [u8]) -> Packet? {
  claim if result is not none {
    bytes.be32(bytes.size - 4) == crc.crc32c(0, bytes[..bytes.size - 4])
  }

  // It takes no other bytes than those that `encode` would write for the packet.
  claim if result is some(packet) { packet.encode() == bytes }

  size = try PacketSize.of(bytes.size)
  end = size - checksum_size
  if bytes[0] != 'P' or bytes[1] != '1' { return none }
  if bytes.load_be32(end) != crc.crc32c(0, bytes[..end]) { return none }

  count = try Count.of(Int(bytes.load_be16(6)))
  first_need = try Count.of(Int(bytes.load_be16(8)))
  number = Int(bytes.load_be16(10))
  if first_need > count or number >= count { return none }
  label = Label { id: bytes.load_be32(2), allowance: Allowance { count, size }, first_need }
  Packet { label, number, payload: bytes[header_size..end] }
}

// An intact packet is never refused, and says what the sender put in it.
pub proof fn reads_back(packet: Packet) { claim decode(packet.encode()) == packet }
