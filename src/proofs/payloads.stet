// Lemmas about where a message's bytes are in the payloads.
part of payloads

// Says that the rows above `first_row` are as they were, in every packet.
spec fn same_above(before: [u8], after: [u8], width: Int, first_row: Int) -> Bool {
  width > 0 and after.size == before.size and every place in 0..before.size {
    if place % width < 2 * first_row { after[place] == before[place] }
  }
}

proof fn divides(quotient: Int, divisor: Int, remainder: Int) {
  require quotient >= 0, 0 <= remainder < divisor

  claim (quotient * divisor + remainder) / divisor == quotient
  claim (quotient * divisor + remainder) % divisor == remainder
}

proof fn place_by_row(width: Int, first_row: Int, need: Count, row: Int, at: Int) {
  require row >= 0, 0 <= at < 2 * need

  claim place_of(width, first_row, need, 2 * row * need + at)
    == at / 2 * width + 2 * (first_row + row) + at % 2

  prove (2 * row * need + at) / 2 == row * need + at / 2 and (2 * row * need + at) % 2 == at % 2

  divides(row, need, at / 2)
}

// A layer's bytes are in its own rows of its first `need` packets.
proof fn place_is_inside(width: Int, first_row: Int, layer: Layer, at: Int) {
  require first_row >= 0, 2 * (first_row + layer.rows) <= width, 0 <= at < layer.message_bytes()

  spec place = place_of(width, first_row, layer.need, at)
  claim place >= 0 and place / width == at / 2 % layer.need
  claim place % width == 2 * (first_row + at / 2 / layer.need) + at % 2
  claim 2 * first_row <= place % width < 2 * (first_row + layer.rows) and place / width < layer.need

  prove 0 <= at / 2 / layer.need < layer.rows
  divides(at / 2 % layer.need, width, 2 * (first_row + at / 2 / layer.need) + at % 2)
}

proof fn places_differ(width: Int, first_row: Int, layer: Layer, a: Int, b: Int) {
  require first_row >= 0, 2 * (first_row + layer.rows) <= width, 0 <= a < b < layer.message_bytes()

  claim place_of(width, first_row, layer.need, a) != place_of(width, first_row, layer.need, b)

  place_is_inside(width, first_row, layer, a)
  place_is_inside(width, first_row, layer, b)
}

// Writing a layer's next byte overwrites no earlier one, and nothing in an earlier layer.
proof fn place_is_new(width: Int, first_row: Int, layer: Layer, row: Int, at: Int) {
  require first_row >= 0,
    2 * (first_row + layer.rows) <= width,
    0 <= row < layer.rows,
    0 <= at < 2 * layer.need

  spec position = 2 * row * layer.need + at
  spec place = place_of(width, first_row, layer.need, position)
  claim place == at / 2 * width + 2 * (first_row + row) + at % 2 and place % width >= 2 * first_row
  claim every earlier in 0..position {
    place_of(width, first_row, layer.need, earlier) != place
  } by {
    places_differ(width, first_row, layer, earlier, position)
  }

  prove 0 <= position < layer.message_bytes()
  place_by_row(width, first_row, layer.need, row, at)
  place_is_inside(width, first_row, layer, position)
}

// Says that a layer's own rows of its first `need` packets are the same in both.
spec fn same_in_layer(a: [u8], b: [u8], width: Int, first_row: Int, layer: Layer) -> Bool {
  width > 0 and a.size == b.size and every place in 0..a.size {
    if 2 * first_row <= place % width < 2 * (first_row + layer.rows)
        and place / width < layer.need {
      a[place] == b[place]
    }
  }
}

proof fn layer_is_kept(
  before: [u8],
  after: [u8],
  width: Int,
  layers: [Layer],
  at: Int,
  message: [u8],
) {
  require has_layer(before, width, layers, at, message)
  require 2 * (rows_before(layers, at) + layers[at].rows) <= width
  require same_in_layer(before, after, width, rows_before(layers, at), layers[at])

  claim has_layer(after, width, layers, at, message)

  spec first_row = rows_before(layers, at)
  prove every byte in 0..layers[at].message_bytes() {
    after.get(place_of(width, first_row, layers[at].need, byte))
      == before.get(place_of(width, first_row, layers[at].need, byte))
  } by {
    place_is_inside(width, first_row, layers[at], byte)
  }
}

// Payloads that carry a message give back no other.
pub proof fn only_one_message(
  payloads: Payloads,
  layers: [Layer],
  count: Int,
  sent: [u8],
  gathered: [u8],
) {
  require payloads.carries(layers, count, sent), payloads.carries(layers[..count], count, gathered)

  claim every at in 0..bytes_before(layers, count) { padded(gathered, at) == padded(sent, at) }

  spec width = width_of(payloads.allowance)
  prove every done in 0..=count {
    every at in 0..bytes_before(layers, done) { padded(gathered, at) == padded(sent, at) }
  } by {
    if done > 0 {
      prove layers[..count][..done - 1] == layers[..done - 1]
      spec start = bytes_before(layers, done - 1)
      prove bytes_before(layers, done) == start + layers[done - 1].message_bytes()
      prove has_layer(payloads.bytes, width, layers, done - 1, sent)
      prove has_layer(payloads.bytes, width, layers[..count], done - 1, gathered)
      same_part(
        payloads.bytes,
        width,
        rows_before(layers, done - 1),
        layers[done - 1].need,
        layers[done - 1].message_bytes(),
        sent,
        gathered,
        start,
      )
    }
  }
}

proof fn same_part(
  bytes: [u8],
  width: Int,
  first_row: Int,
  need: Count,
  size: Int,
  a: [u8],
  b: [u8],
  start: Int,
) {
  require has_part(bytes, width, first_row, need, size, a, start),
    has_part(bytes, width, first_row, need, size, b, start)

  claim every at in start..start + size { padded(a, at) == padded(b, at) } by {
    prove bytes.get(place_of(width, first_row, need, at - start)) == padded(a, at)
  }
}

// The start of the message can be read without knowing how many rows the first layer has.
pub proof fn same_start(
  payloads: Payloads,
  real: [Layer],
  guessed: [Layer],
  sent: [u8],
  gathered: [u8],
  size: Int,
) {
  require payloads.carries(real, 1, sent), payloads.carries(guessed, 1, gathered)
  require real[0].need == guessed[0].need,
    size <= min(real[0].message_bytes(), guessed[0].message_bytes())

  claim every at in 0..size { padded(gathered, at) == padded(sent, at) }

  spec width = width_of(payloads.allowance)
  prove has_layer(payloads.bytes, width, real, 0, sent)
    and has_layer(payloads.bytes, width, guessed, 0, gathered)
  same_part(payloads.bytes, width, 0, real[0].need, size, sent, gathered, 0)
}

pub proof fn restored_layers_carry(
  repaired: Payloads,
  sent: Payloads,
  chosen: Plan,
  arrivals: Int,
  message: [u8],
) {
  require sent.allowance == chosen.allowance,
    sent.carries(chosen.layers, chosen.layers.size, message)
  require repaired.restores(sent, chosen, arrivals)

  claim every at, layer in chosen.layers {
    layer.need > arrivals or repaired.carries(chosen.layers, at + 1, message)
  }

  spec width = width_of(chosen.allowance)
  prove every at in 0..chosen.layers.size {
    if chosen.layers[at].need <= arrivals {
      has_layer(repaired.bytes, width, chosen.layers, at, message)
    }
  } by {
    layer_is_kept(sent.bytes, repaired.bytes, width, chosen.layers, at, message)
  }
}
