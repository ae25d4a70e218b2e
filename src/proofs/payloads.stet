// Lemmas about where a message's bytes are in the payloads.
part of payloads

// Says that the rows above `first_row` are as they were, in every packet.
spec fn same_above(before: [u8], after: [u8], width: Int, first_row: Int) -> Bool {
  width > 0 and after.size == before.size and every place in 0..before.size {
    if place % width < 2 * first_row { after[place] == before[place] }
  }
}

// Says that a layer's own rows of its first `need` packets are the same in both.
spec fn same_in_layer(a: [u8], b: [u8], width: Int, first_row: Int, layer: Layer) -> Bool {
  width > 0 and a.size == b.size and every place in 0..a.size {
    if 2 * first_row <= place % width < 2 * (first_row + layer.rows)
        and place / width < layer.need {
      a[place] == b[place]
    }
  }
}

proof fn layer_is_kept(
  before: [u8],
  after: [u8],
  width: Int,
  layers: [Layer],
  at: Int,
  message: [u8],
) {
  require has_layer(before, width, layers, at, message)
  require 2 * (rows_before(layers, at) + layers[at].rows) <= width
  require same_in_layer(before, after, width, rows_before(layers, at), layers[at])

  claim has_layer(after, width, layers, at, message)
}

// Payloads that carry a message give back no other.
pub proof fn only_one_message(
  payloads: Payloads,
  layers: [Layer],
  count: Int,
  sent: [u8],
  gathered: [u8],
) {
  require payloads.carries(layers, count, sent), payloads.carries(layers[..count], count, gathered)

  claim every at in 0..bytes_before(layers, count) { padded(gathered, at) == padded(sent, at) }

  prove every done in 0..=count {
    every at in 0..bytes_before(layers, done) { padded(gathered, at) == padded(sent, at) }
  }
}

pub proof fn restored_layers_carry(
  repaired: Payloads,
  sent: Payloads,
  chosen: Plan,
  arrivals: Int,
  message: [u8],
) {
  require sent.layout == chosen.layout, sent.carries(chosen.layers, chosen.layers.size, message)
  require repaired.restores(sent, chosen, arrivals)

  claim every at, layer in chosen.layers {
    layer.need > arrivals or repaired.carries(chosen.layers, at + 1, message)
  }

  spec width = width_of(chosen.layout)
  prove every at in 0..chosen.layers.size {
    if chosen.layers[at].need <= arrivals {
      has_layer(repaired.bytes, width, chosen.layers, at, message)
    }
  } by {
    layer_is_kept(sent.bytes, repaired.bytes, width, chosen.layers, at, message)
  }
}
