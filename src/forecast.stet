// The table that shows the editor what each number of arrivals would yield.
import unicode
import ./loss { Odds }
import ./manifest { Manifest }
import ./plan

// From `fewest` to `most` arrivals recover `layer`, which is none if they give no picture.
data Span { fewest: Int, most: Int, layer: Size? }

// Divides all the numbers of arrivals, from none to every packet, by the last layer that they
// recover.
fn spans(described: Manifest) -> List<Span> {
  claim result[0].fewest == 0 and result[result.size - 1].most == described.plan.allowance.count
  claim every at in 1..result.size { result[at].fewest == result[at - 1].most + 1 }

  // No layer starts inside a span, so one quality is right for all of it.
  claim every span in result {
    span.fewest <= span.most and every layer in described.plan.layers {
      layer.need <= span.fewest or layer.need > span.most
    }
  }

  layers = described.plan.layers
  List.filled_by(layers.size + 1, at => Span {
    fewest: if at == 0 { 0 } else { layers[at - 1].need },
    most: if at == layers.size { described.plan.allowance.count } else { layers[at].need - 1 },
    layer: if at == 0 { none } else { at - 1 },
  })
}

pub fn title(id: u32, described: Manifest) -> Text {
  (shape, allowance) = (described.shape, described.plan.allowance)
  color = match shape.color {
    :gray => "gray"
    :rgb => "color"
  }

  packets = "{allowance.count.with_noun("packet", "packets")} of {allowance.size} bytes"
  "Photograph {id.hex(8)}: {shape.width} x {shape.height}, {color}, in {packets}"
}

// Returns the picture's quality with this many arrivals.
pub fn quality(described: Manifest, arrivals: Int) -> Text {
  layer = described.shown_layer(arrivals) else return "no picture"
  decibels = described.shape.decibels(described.errors[layer]) else return "exact"
  "{decibels.to_fixed(2)} dB"
}

// The caller adds the last column, which is the odds for the sender and a marker for the receiver.
fn table_text(described: Manifest, last_heading: Str, last_cell: fn(Span) -> Text) -> Text {
  sizes = plan.stream_sizes(described.plan.layers)
  var rows: List<List<Text>> = [
    ["Arrivals", "Layer", "Picture bytes", "Repair bytes", "Quality", last_heading],
  ]
  for span in spans(described) {
    var row: List<Text> = [
      if span.fewest == span.most { "{span.fewest}" } else { "{span.fewest}-{span.most}" },
    ]
    if span.layer is some(layer) {
      added = sizes[layer] - if layer == 0 { 0 } else { sizes[layer - 1] }
      repair = described.plan.layers[layer].repair_bytes(described.plan.allowance.count)
      row.append(["{layer + 1}", added.with_commas(), repair.with_commas()])
    } else {
      row.append(["", "", ""])
    }

    row.append([quality(described, span.fewest), last_cell(span)])
    rows.push(row)
  }

  unicode.format_table(rows, List.filled(6, unicode.Align.right))
}

// The sender's table, with the chance of doing at least as well as each row.
pub fn with_odds(described: Manifest, odds: Odds) -> Text {
  table_text(described, "This or better", span => {
    if span.layer is none { "" } else { percentage(odds.of_at_least(span.fewest)) }
  })
}

// It rounds down, so that a small risk isn't shown as none.
fn percentage(chance: F64) -> Text { "{((chance * 10_000.0).floor() / 100.0).to_fixed(2)}%" }

// The receiver's table, with a mark on the row that it got.
pub fn with_arrivals(described: Manifest, arrivals: Int) -> Text {
  table_text(described, "Arrived", span => {
    if span.fewest <= arrivals <= span.most { "{arrivals}" } else { "" }
  })
}
