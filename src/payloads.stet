// Spreads a message and its repair data across the payloads of all the packets, and gathers it
// again.
//
// A layer's bytes go across its first `need` packets a row at a time. So the start of the message
// can be read without knowing how many rows the first layer has.
part proofs/payloads

import ./erasure
import ./packet { Count, Label, Layout }
import ./plan { Layer, Plan, bytes_before, row_bytes, rows_before }

// Each packet's rows, one packet after another.
pub type Payloads { pub readonly layout: Layout, bytes: List<u8> }

fn width_of(layout: Layout) -> Size { row_bytes * plan.rows_in(layout) }

fn blank_bytes(layout: Layout) -> List<u8> { List.filled(layout.count * width_of(layout), u8(0)) }

// Where byte `at` of a layer's part of the message is in the payloads.
spec fn place_of(width: Int, first_row: Int, need: Count, at: Int) -> Int {
  opaque

  at / 2 % need * width + 2 * (first_row + at / 2 / need) + at % 2
}

// Says that a layer's first `size` bytes are those of the message from `start` on, or zeros past
// its end.
spec fn has_part(
  bytes: [u8],
  width: Int,
  first_row: Int,
  need: Count,
  size: Int,
  message: [u8],
  start: Int,
) -> Bool {
  every at in 0..size {
    bytes.get(place_of(width, first_row, need, at)) == padded(message, start + at)
  }
}

pub spec fn padded(message: [u8], at: Int) -> u8 { message.get(at) else 0 }

// Says that the first `count` of these layers hold their parts of the message.
pub spec fn Payloads.carries(self, layers: [Layer], count: Int, message: [u8]) -> Bool {
  0 <= count <= layers.size
    and every at in 0..count { has_layer(@bytes, width_of(@layout), layers, at, message) }
}

spec fn has_layer(bytes: [u8], width: Int, layers: [Layer], at: Int, message: [u8]) -> Bool {
  0 <= at < layers.size
    and has_part(
      bytes,
      width,
      rows_before(layers, at),
      layers[at].need,
      layers[at].message_bytes(),
      message,
      bytes_before(layers, at),
    )
}

// A message that's shorter than the plan's layers is followed by zeros.
pub fn Payloads.spread(chosen: Plan, message: [u8]) -> Payloads {
  require message.size <= chosen.layers.sum(layer => layer.message_bytes())

  claim result.layout == chosen.layout
  claim result.carries(chosen.layers, chosen.layers.size, message)

  (layout, width) = (chosen.layout, width_of(chosen.layout))
  var bytes = blank_bytes(layout), row = 0, position = 0
  for at, layer in chosen.layers {
    invariant row == rows_before(chosen.layers, at) and position == bytes_before(chosen.layers, at)

    spec earlier = bytes
    spread_layer(edit bytes, layout.count, width, row, layer, message, position)
    prove every done in 0..at { has_layer(bytes, width, chosen.layers, done, message) } by {
      layer_is_kept(earlier, bytes, width, chosen.layers, done, message)
    }

    row += layer.rows
    position += layer.message_bytes()
  }

  Payloads { layout, bytes }
}

// Writes a layer's part of the message, from `start` on, to its rows of the first packets, and its
// repair data to the same rows of the others.
fn spread_layer(
  edit bytes: [u8],
  count: Count,
  width: Size,
  first_row: Size,
  layer: Layer,
  message: [u8],
  start: Size,
) {
  proved require bytes.size == count * width and 2 * (first_row + layer.rows) <= width
  claim has_part(bytes, width, first_row, layer.need, layer.message_bytes(), message, start)
  claim same_above(old bytes, bytes, width, first_row)

  write_layer(edit bytes, width, first_row, layer, message, start)
  is_message = List.filled_by(count, number => number < layer.need)
  (from, to) = (row_bytes * first_row, row_bytes * (first_row + layer.rows))
  erasure.fill_missing(edit bytes, is_message, from, to)
}

fn write_layer(
  edit bytes: [u8],
  width: Size,
  first_row: Size,
  layer: Layer,
  message: [u8],
  start: Size,
) {
  proved require 2 * (first_row + layer.rows) <= width
  claim has_part(bytes, width, first_row, layer.need, layer.message_bytes(), message, start)
  claim same_above(old bytes, bytes, width, first_row)

  for row in 0..layer.rows {
    for at in 0..row_bytes * layer.need {
      invariant has_part(
        bytes,
        width,
        first_row,
        layer.need,
        2 * row * layer.need + at,
        message,
        start,
      )

      place = place_in_row(width, first_row + row, at)
      bytes[place] = message.get(start + row_bytes * row * layer.need + at) else 0
    }
  }
}

// Returns where a row's byte `at` is. A row takes two bytes of each packet in turn.
inline fn place_in_row(width: Size, row: Size, at: Size) -> Int {
  at / row_bytes * width + row_bytes * row + at % row_bytes
}

// Returns the picture's share of a payload. A packet of an odd size has a spare byte, which is
// zero.
pub fn Payloads.payload(self, number: Size) -> List<u8> {
  var payload = copy @bytes.chunk(number, width_of(@layout))
  payload.grow_to(@layout.picture_size(), 0)
  payload
}

// Rebuilds the payloads from those that arrived, by number. Only the layers that need no more than
// that many come out right.
pub fn Payloads.repaired(layout: Layout, arrived: Map<Int, List<u8>>) -> Payloads {
  require arrived.size > 0

  claim result.layout == layout

  Payloads { layout, bytes: repair(layout.count, arrived, 0, width_of(layout)) }
}

// Rebuilds the `width` bytes from `start` on of every payload, one packet after another.
fn repair(count: Count, arrived: Map<Int, List<u8>>, start: Size, width: Size) -> List<u8> {
  var bytes = List.filled(count * width, u8(0))
  for number, payload in arrived {
    bytes.chunk(number, width).copy_from(payload[start..start + width])
  }

  is_known = List.filled_by(count, number => arrived.has(number))
  erasure.fill_missing(edit bytes, is_known, 0, width)
  bytes
}

// What `repaired` has to achieve: each layer that needs no more than `arrivals` packets is as it
// was sent.
pub spec fn Payloads.restores(self, sent: Payloads, chosen: Plan, arrivals: Int) -> Bool {
  @layout == sent.layout and every at, layer in chosen.layers {
    layer.need > arrivals
      or same_in_layer(sent.bytes, @bytes, width_of(@layout), rows_before(chosen.layers, at), layer)
  }
}

// Returns the part of the message that's in these layers, which have to be the first ones.
pub fn Payloads.gather(self, layers: [Layer]) -> List<u8> {
  require layers.sum(layer => layer.rows) <= plan.rows_in(@layout)

  claim result.size == bytes_before(layers, layers.size) and @carries(layers, layers.size, result)

  width = width_of(@layout)
  var message = List<u8>(), row = 0
  for at, layer in layers {
    invariant row == rows_before(layers, at) and message.size == bytes_before(layers, at)

    read_layer(@bytes, width, row, layer, edit message)
    row += layer.rows
  }

  message
}

fn read_layer(bytes: [u8], width: Size, first_row: Size, layer: Layer, edit message: List<u8>) {
  claim message.size == old message.size + layer.message_bytes()
    and (old message).is_prefix_of(message)
  claim has_part(
    bytes,
    width,
    first_row,
    layer.need,
    layer.message_bytes(),
    message,
    old message.size,
  )

  for row in 0..layer.rows {
    invariant message.size == old message.size + 2 * row * layer.need
      and (old message).is_prefix_of(message)

    for at in 0..row_bytes * layer.need {
      invariant has_part(
        bytes,
        width,
        first_row,
        layer.need,
        2 * row * layer.need + at,
        message,
        old message.size,
      )

      message.push(bytes[place_in_row(width, first_row + row, at)])
    }
  }
}

// The words' rows of each packet, one packet after another. They're spread as a layer is, but apart
// from the picture's, so that they can be repaired without those.
pub type WordShares { pub readonly layer: Layer, bytes: List<u8> }

fn words_layer(label: Label) -> Layer {
  need = label.words_need else panic("the photograph has words")
  Layer { need, rows: label.layout.word_rows }
}

// Says that the shares hold this message, and zeros after it.
pub spec fn WordShares.carries(self, message: [u8]) -> Bool {
  message.size <= @layer.message_bytes()
    and has_part(@bytes, 2 * @layer.rows, 0, @layer.need, @layer.message_bytes(), message, 0)
}

pub fn WordShares.spread(label: Label, message: [u8]) -> WordShares {
  require label.has_words(), message.size <= words_layer(label).message_bytes()

  claim result.carries(message)

  layer = words_layer(label)
  width = row_bytes * layer.rows
  var bytes = List.filled(label.layout.count * width, u8(0))
  spread_layer(edit bytes, label.layout.count, width, 0, layer, message, 0)
  WordShares { layer, bytes }
}

pub fn WordShares.share(self, number: Size) -> [u8] {
  @bytes.chunk(number, row_bytes * @layer.rows)
}

// They only come out right if as many payloads arrived as the words need.
pub fn WordShares.repaired(label: Label, arrived: Map<Int, List<u8>>) -> WordShares {
  require label.has_words(), arrived.size > 0

  (layout, layer) = (label.layout, words_layer(label))
  bytes = repair(layout.count, arrived, layout.picture_size(), row_bytes * layer.rows)
  WordShares { layer, bytes }
}

pub fn WordShares.gather(self) -> List<u8> {
  claim every sent: List<u8> {
    if @carries(sent) { result.starts_with(sent) }
  }

  var message = List<u8>()
  read_layer(@bytes, row_bytes * @layer.rows, 0, @layer, edit message)
  message
}

// Gathering undoes spreading, for any number of the first layers.
pub proof fn gather_undoes_spread(chosen: Plan, message: [u8], count: Int) {
  require 0 <= count <= chosen.layers.size
  require message.size <= chosen.layers.sum(layer => layer.message_bytes())

  claim if Payloads.spread(chosen, message) returns spread {
    if spread.gather(chosen.layers[..count]) returns gathered {
      gathered.size == bytes_before(chosen.layers, count)
        and every at, byte in gathered { byte == padded(message, at) }
    }
  }

  if Payloads.spread(chosen, message) returns spread {
    if spread.gather(chosen.layers[..count]) returns gathered {
      only_one_message(spread, chosen.layers, count, message, gathered)
    }
  }
}
