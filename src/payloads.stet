// Spreads a message and its repair data across the payloads of all the packets, and gathers it
// again.
//
// A layer's bytes go across its first `need` packets a row at a time. So the start of the message
// can be read without knowing how many rows the first layer has.
import ./erasure
import ./packet { Allowance }
import ./plan { Layer, Plan, row_bytes }

// Each packet's rows, one packet after another.
pub type Payloads { allowance: Allowance, bytes: List<u8> }

fn width_of(allowance: Allowance) -> Size { row_bytes * plan.rows_in(allowance) }

fn blank_bytes(allowance: Allowance) -> List<u8> {
  List.filled(allowance.count * width_of(allowance), u8(0))
}

// Visits where each of a layer's bytes is in the payloads, in the message's order.
inline fn each_place(allowance: Allowance, first_row: Size, layer: Layer, visit: fn(Int)) {
  width = width_of(allowance)
  for row in first_row..first_row + layer.rows {
    for number in 0..layer.need {
      for byte in 0..row_bytes { visit(number * width + row_bytes * row + byte) }
    }
  }
}

// A message that's shorter than the plan's layers is followed by zeros.
pub fn Payloads.spread(chosen: Plan, message: [u8]) -> Payloads {
  require message.size <= chosen.layers.sum(layer => layer.message_bytes())

  allowance = chosen.allowance
  var bytes = blank_bytes(allowance), row = 0, position = 0
  for layer in chosen.layers {
    each_place(allowance, row, layer, place => {
      if position < message.size { bytes[place] = message[position] }
      position += 1
    })

    is_message = List.filled_by(allowance.count, number => number < layer.need)
    erasure.fill_missing(edit bytes, is_message, row_bytes * row, row_bytes * (row + layer.rows))
    row += layer.rows
  }

  Payloads { allowance, bytes }
}

// A packet of an odd size has a spare byte, which is zero.
pub fn Payloads.payload(self, number: Size) -> List<u8> {
  var payload = copy @bytes.chunk(number, width_of(@allowance))
  payload.grow_to(@allowance.payload_size(), 0)
  payload
}

// Rebuilds the payloads from those that arrived, by number. Only the layers that need no more than
// that many come out right.
pub fn Payloads.repaired(allowance: Allowance, arrived: Map<Int, List<u8>>) -> Payloads {
  require arrived.size > 0

  width = width_of(allowance)
  var bytes = blank_bytes(allowance)
  for number, payload in arrived { bytes.chunk(number, width).copy_from(payload[..width]) }
  is_known = List.filled_by(allowance.count, number => arrived.has(number))
  erasure.fill_missing(edit bytes, is_known, 0, width)
  Payloads { allowance, bytes }
}

// Returns the part of the message that's in these layers, which have to be the first ones.
pub fn Payloads.gather(self, layers: [Layer]) -> List<u8> {
  require layers.sum(layer => layer.rows) <= plan.rows_in(@allowance)

  var message = List<u8>(), row = 0
  for layer in layers {
    each_place(@allowance, row, layer, place => message.push(@bytes[place]))
    row += layer.rows
  }

  message
}
