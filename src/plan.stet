// How a transmission's packets are divided among its layers.
//
// Picture the payloads side by side as columns, cut into rows of two bytes. A layer takes some rows
// of every packet. It fills `need` of the columns with its own bytes and the others with repair
// data, so any `need` packets recover it. The layers' own bytes, in order, are the message: a
// manifest, and then the picture's stream.
//
// Any words have rows of their own below those, and the plan divides what's left.
import ./packet { Allowance, Count, Layout, WordRows }
import ./words

pub const row_bytes = 2

// The manifest's sizes, which manifest.stet explains.
pub const max_layers = 24
pub const manifest_header_size = 6
pub const manifest_entry_size = 10

pub fn manifest_size(layer_count: Size) -> Int {
  manifest_header_size + manifest_entry_size * layer_count
}

pub fn rows_in(layout: Layout) -> Size {
  claim result >= 1

  layout.picture_size() / row_bytes
}

// Says that all the packets together can describe a picture of one layer, if only a flat gray one.
pub spec fn holds_picture(layout: Layout) -> Bool {
  2 * rows_in(layout) * layout.count >= manifest_size(1)
}

pub type WordsSize = Int where 1 <= it <= words.max_size

// Says that any `need` packets can give the words, and still leave room for a flat gray picture.
pub spec fn fits_words(allowance: Allowance, size: WordsSize, need: Count) -> Bool {
  rows_left = (allowance.size - 20) / 2 - size.ceil_div(2 * need)
  2 * rows_left * allowance.count >= 16
}

// Sets aside the fewest rows with which any `need` packets give the words, if they fit.
pub fn beside_words(allowance: Allowance, size: WordsSize, need: Count) -> Layout? {
  claim (result is not none) == fits_words(allowance, size, need)
  claim if result is some(left) {
    left.count == allowance.count
      and left.size == allowance.size
      and 2 * left.word_rows * need >= size
      and holds_picture(left)
  }

  word_rows = WordRows(size.ceil_div(row_bytes * need))
  rows = (allowance.size - packet.overhead - packet.words_header_size) / row_bytes - word_rows
  if row_bytes * rows * allowance.count < manifest_size(1) { return none }
  Layout { count: allowance.count, size: allowance.size, word_rows }
}

// Returns the fewest packets that the words can be made to need, or none if they can't fit at all.
pub fn fewest_for_words(allowance: Allowance, size: WordsSize) -> Count? {
  claim if result is some(fewest) {
    fewest <= allowance.count and fits_words(allowance, size, fewest)
  }

  claim every need in 1..=allowance.count {
    if fits_words(allowance, size, need) { result is some(fewest) and fewest <= need }
  }

  for need in 1..=allowance.count {
    if beside_words(allowance, size, need) is not none { return need }
  }

  none
}

pub type Rows = Int where 1 <= it <= 65_535

pub data Layer { need: Count, rows: Rows }

pub fn Layer.message_bytes(self) -> Size { row_bytes * @rows * @need }
pub fn Layer.repair_bytes(self, count: Count) -> Int { row_bytes * @rows * (count - @need) }

// What the first `count` layers take of each packet, and what they hold of the message.
pub spec fn rows_before(layers: [Layer], count: Int) -> Int {
  require 0 <= count <= layers.size

  layers[..count].sum(layer => layer.rows)
}

pub spec fn bytes_before(layers: [Layer], count: Int) -> Int {
  require 0 <= count <= layers.size

  layers[..count].sum(layer => layer.message_bytes())
}

// Whoever gets the first layer has to learn where the others are.
pub fn holds_manifest(layers: [Layer]) -> Bool {
  layers.size > 0 and layers[0].message_bytes() >= manifest_size(layers.size)
}

// Returns how many bytes of the picture's stream there are up to the end of each layer.
pub fn stream_sizes(layers: [Layer]) -> List<Int> {
  claim result.size == layers.size
  claim every at, size in result {
    size == bytes_before(layers, at + 1) - manifest_size(layers.size)
  }

  var sizes = List<Int>(), size = -manifest_size(layers.size)
  for layer in layers {
    size += layer.message_bytes()
    sizes.push(size)
  }

  sizes
}

pub type Plan { pub readonly layout: Layout, pub readonly layers: List<Layer> }
  claim 1 <= @layers.size <= max_layers and holds_manifest(@layers)

  // An earlier layer needs fewer packets than a later one, and none needs more than are sent.
  claim every later in 0..@layers.size {
    every earlier in 0..later { @layers[earlier].need < @layers[later].need }
  }
  claim every layer in @layers { layer.need <= @layout.count }

  // The layers fit in a packet, beside any words.
  claim packet.overhead + 2 * @layers.sum(layer => layer.rows)
    <= @layout.size - if @layout.word_rows == 0 { 0 } else { 4 + 2 * @layout.word_rows }

// Plan's rules, for layers that aren't in one yet.
pub spec fn is_valid(layout: Layout, layers: [Layer]) -> Bool {
  1 <= layers.size <= max_layers
    and layers[0].message_bytes() >= manifest_size(layers.size)
    and every at in 1..layers.size { layers[at - 1].need < layers[at].need }
    and every layer in layers { layer.need <= layout.count }
    and layers.sum(layer => layer.rows) <= rows_in(layout)
}

// Returns none if the layers break a rule. Both the planner's proposals and the manifests that are
// received come through here.
pub fn Plan.checked(layout: Layout, layers: [Layer]) -> Plan? {
  claim (result is not none) == is_valid(layout, layers)
  claim if result is some(plan) { plan.layout == layout and plan.layers == layers }

  if layers.size > max_layers or not holds_manifest(layers) { return none }
  for at in 1..layers.size {
    if layers[at - 1].need >= layers[at].need { return none }
  }

  if layers.any(layer => layer.need > layout.count) { return none }
  if layers.sum(layer => layer.rows) > rows_in(layout) { return none }
  Plan { layout, layers }
}
