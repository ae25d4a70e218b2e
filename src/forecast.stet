// The table that shows the editor what each number of arrivals would yield.
import unicode
import ./loss { Odds }
import ./manifest { Manifest, SquaredError }
import ./packet { Label }
import ./picture { Shape }
import ./plan
import ./words { Words }

// From `fewest` to `most` arrivals recover `layer`, which is none if they give no picture.
data Span { fewest: Int, most: Int, layer: Size? }

// No layer starts inside the span, and nor do the words, so one quality is right for all of it.
spec fn Span.is_unbroken(self, described: Manifest, words_need: Size) -> Bool {
  @fewest <= @most
    and (words_need <= @fewest or words_need > @most or @fewest >= described.plan.layers[0].need)
    and every layer in described.plan.layers { layer.need <= @fewest or layer.need > @most }
}

// Divides all the numbers of arrivals, from none to every packet, by the last layer that they
// recover. Here and below, `words_need` is 0 if there are no words.
fn spans(described: Manifest, words_need: Size) -> List<Span> {
  claim result[0].fewest == 0 and result[result.size - 1].most == described.plan.layout.count
  claim every at in 1..result.size { result[at].fewest == result[at - 1].most + 1 }

  claim every span in result { span.is_unbroken(described, words_need) }

  layers = described.plan.layers
  var all = List.filled_by(layers.size + 1, at => Span {
    fewest: if at == 0 { 0 } else { layers[at - 1].need },
    most: if at == layers.size { described.plan.layout.count } else { layers[at].need - 1 },
    layer: if at == 0 { none } else { at - 1 },
  })

  if 0 < words_need < layers[0].need {
    all.insert(1, Span { ..all[0], fewest: words_need })
    all[0].most = words_need - 1
  }

  all
}

// The lines of any words follow the title's own.
pub fn title(id: u32, described: Manifest, attached: Words) -> Text {
  (shape, layout) = (described.shape, described.plan.layout)
  color = match shape.color {
    :gray => "gray"
    :rgb => "color"
  }

  packets = "{layout.count.with_noun("packet", "packets")} of {layout.size} bytes"
  "Photograph {id.hex(8)}: {shape.width} x {shape.height}, {color}, in {packets}" + attached.lines()
}

// The whole report on a photograph that has too few packets for a table.
pub fn words_only(label: Label, arrivals: Size, attached: Words) -> Text {
  used = arrivals.with_noun("packet", "packets")
  needed = label.first_need.with_commas()
  "Photograph {label.id.hex(8)}: words only, from {used} (the picture needs {needed})"
    + attached.lines()
}

// The line that follows the sender's table once a preview has been saved.
pub fn preview_line(described: Manifest, words_need: Size, arrivals: Int) -> Text {
  used = arrivals.with_noun("packet", "packets")
  "Preview from {used}: {quality(described, words_need, arrivals)}"
}

// Returns the picture's quality with this many arrivals.
pub fn quality(described: Manifest, words_need: Size, arrivals: Int) -> Text {
  claim result == match described.shown_layer(arrivals) {
    none => if words_need != 0 and arrivals >= words_need { "words only" } else { "no picture" }
    some(shown) => quality_of(described.shape, described.errors[shown])
  }

  layer = described.shown_layer(arrivals) else {
    return if 0 < words_need <= arrivals { "words only" } else { "no picture" }
  }

  quality_of(described.shape, described.errors[layer])
}

fn quality_of(shape: Shape, error: SquaredError) -> Text {
  claim (result == "exact") == (error == 0)

  decibels = shape.decibels(error) else return "exact"
  "{decibels.to_fixed(2)} dB"
}

// Returns a span's row of the table, without its last column.
fn cells(described: Manifest, words_need: Size, span: Span) -> List<Text> {
  proved require span.is_unbroken(described, words_need)

  // The quality is right for every number of arrivals that the row names.
  claim result.size == 5
  claim result[0]
    == if span.fewest == span.most { "{span.fewest}" } else { "{span.fewest}-{span.most}" }
  claim every arrivals in span.fewest..=span.most {
    result[4] == quality(described, words_need, arrivals)
  }

  var row: List<Text> = [
    if span.fewest == span.most { "{span.fewest}" } else { "{span.fewest}-{span.most}" },
  ]
  if span.layer is some(layer) {
    sizes = plan.stream_sizes(described.plan.layers)
    added = sizes[layer] - if layer == 0 { 0 } else { sizes[layer - 1] }
    repair = described.plan.layers[layer].repair_bytes(described.plan.layout.count)
    row.append(["{layer + 1}", added.with_commas(), repair.with_commas()])
  } else {
    row.append(["", "", ""])
  }

  row.push(quality(described, words_need, span.fewest))
  row
}

// The caller adds the last column, which is the odds for the sender and a marker for the receiver.
fn table_text(
  described: Manifest,
  words_need: Size,
  last_heading: Str,
  last_cell: fn(Span) -> Text,
) -> Text {
  var rows: List<List<Text>> = [
    ["Arrivals", "Layer", "Picture bytes", "Repair bytes", "Quality", last_heading],
  ]
  for span in spans(described, words_need) {
    rows.push(cells(described, words_need, span) + [last_cell(span)])
  }

  unicode.format_table(rows, List.filled(6, unicode.Align.right))
}

// The sender's table, with the chance of doing at least as well as each row.
pub fn with_odds(described: Manifest, words_need: Size, odds: Odds) -> Text {
  table_text(described, words_need, "This or better", span => {
    if span.fewest == 0 { "" } else { percentage(odds.of_at_least(span.fewest)) }
  })
}

// It rounds down, so that a small risk isn't shown as none.
fn percentage(chance: F64) -> Text { "{((chance * 10_000.0).floor() / 100.0).to_fixed(2)}%" }

// The receiver's table, with a mark on the row that it got.
pub fn with_arrivals(described: Manifest, words_need: Size, arrivals: Int) -> Text {
  table_text(described, words_need, "Arrived", span => {
    if span.fewest <= arrivals <= span.most { "{arrivals}" } else { "" }
  })
}
