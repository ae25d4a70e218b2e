// The table that shows the editor what each number of arrivals would yield.
import unicode
import ./loss { Odds }
import ./manifest { Manifest, SquaredError }
import ./packet { Count, Label }
import ./picture { Shape }
import ./plan
import ./receiver { Reception }
import ./sender { Transmission }
import ./words { Words }

// All that a table is made from, which is the same at both ends. Any `words_need` packets give the
// words, if there are any.
pub data Forecast { id: u32, manifest: Manifest, words: Words, words_need: Count? }

pub fn Forecast.of_transmission(sent: Transmission) -> Forecast {
  label = sent.label
  Forecast {
    id: label.id,
    manifest: sent.manifest,
    words: sent.words,
    words_need: label.words_need,
  }
}

pub fn Forecast.of_reception(got: Reception) -> Forecast {
  label = got.label
  Forecast { id: label.id, manifest: got.manifest, words: got.words, words_need: label.words_need }
}

// Says that this is the forecast for the photograph that has these.
pub spec fn Forecast.is_for(self, label: Label, described: Manifest, attached: Words) -> Bool {
  @id == label.id
    and @words_need == label.words_need
    and @manifest == described
    and @words == attached
}

// From `fewest` to `most` arrivals recover `layer`, which is none if they give no picture.
data Span { fewest: Int, most: Int, layer: Size? }

// No layer starts inside the span, and nor do the words, so one quality is right for all of it.
spec fn Span.is_unbroken(self, forecast: Forecast) -> Bool {
  layers = forecast.manifest.plan.layers
  @fewest <= @most
    and if forecast.words_need is some(need) {
      need <= @fewest or need > @most or @fewest >= layers[0].need
    }
    and every layer in layers { layer.need <= @fewest or layer.need > @most }
}

// Divides all the numbers of arrivals, from none to every packet, by the last layer that they
// recover.
fn Forecast.spans(self) -> List<Span> {
  claim result[0].fewest == 0 and result[result.size - 1].most == @manifest.plan.layout.count
  claim every at in 1..result.size { result[at].fewest == result[at - 1].most + 1 }

  claim every span in result { span.is_unbroken(self) }

  layers = @manifest.plan.layers
  var all = List.filled_by(layers.size + 1, at => Span {
    fewest: if at == 0 { 0 } else { layers[at - 1].need },
    most: if at == layers.size { @manifest.plan.layout.count } else { layers[at].need - 1 },
    layer: if at == 0 { none } else { at - 1 },
  })

  if @words_need is some(need) and need < layers[0].need {
    all.insert(1, Span { ..all[0], fewest: need })
    all[0].most = need - 1
  }

  all
}

// The lines of any words follow the title's own.
pub fn Forecast.title(self) -> Text {
  (shape, layout) = (@manifest.shape, @manifest.plan.layout)
  color = match shape.color {
    :gray => "gray"
    :rgb => "color"
  }

  packets = "{layout.count.with_noun("packet", "packets")} of {layout.size} bytes"
  "Photograph {@id.hex(8)}: {shape.width} x {shape.height}, {color}, in {packets}" + @words.lines()
}

// The line that follows the sender's table once a preview has been saved.
pub fn Forecast.preview_line(self, arrivals: Int) -> Text {
  used = arrivals.with_noun("packet", "packets")
  "Preview from {used}: {@quality(arrivals)}"
}

// Returns the picture's quality with this many arrivals.
pub fn Forecast.quality(self, arrivals: Int) -> Text {
  claim result == match @manifest.shown_layer(arrivals) {
    none => if @words_need is some(need) and arrivals >= need { "words only" } else { "no picture" }
    some(shown) => quality_of(@manifest.shape, @manifest.errors[shown])
  }

  layer = @manifest.shown_layer(arrivals) else {
    return if @words_need is some(need) and need <= arrivals { "words only" } else { "no picture" }
  }

  quality_of(@manifest.shape, @manifest.errors[layer])
}

fn quality_of(shape: Shape, error: SquaredError) -> Text {
  claim (result == "exact") == (error == 0)

  decibels = shape.decibels(error) else return "exact"
  "{decibels.to_fixed(2)} dB"
}

// Returns a span's row of the table, without its last column.
fn Forecast.cells(self, span: Span) -> List<Text> {
  proved require span.is_unbroken(self)

  // The quality is right for every number of arrivals that the row names.
  claim result.size == 5
  claim result[0]
    == if span.fewest == span.most { "{span.fewest}" } else { "{span.fewest}-{span.most}" }
  claim every arrivals in span.fewest..=span.most { result[4] == @quality(arrivals) }

  var row: List<Text> = [
    if span.fewest == span.most { "{span.fewest}" } else { "{span.fewest}-{span.most}" },
  ]
  if span.layer is some(layer) {
    sizes = plan.stream_sizes(@manifest.plan.layers)
    added = sizes[layer] - if layer == 0 { 0 } else { sizes[layer - 1] }
    repair = @manifest.plan.layers[layer].repair_bytes(@manifest.plan.layout.count)
    row.append(["{layer + 1}", added.with_commas(), repair.with_commas()])
  } else {
    row.append(["", "", ""])
  }

  row.push(@quality(span.fewest))
  row
}

// The caller adds the last column, which is the odds for the sender and a marker for the receiver.
fn Forecast.table_text(self, last_heading: Str, last_cell: fn(Span) -> Text) -> Text {
  var rows: List<List<Text>> = [
    ["Arrivals", "Layer", "Picture bytes", "Repair bytes", "Quality", last_heading],
  ]
  for span in @spans() { rows.push(@cells(span) + [last_cell(span)]) }

  unicode.format_table(rows, List.filled(6, unicode.Align.right))
}

// The sender's table, with the chance of doing at least as well as each row.
pub fn Forecast.with_odds(self, odds: Odds) -> Text {
  @table_text("This or better", span => {
    if span.fewest == 0 { "" } else { percentage(odds.of_at_least(span.fewest)) }
  })
}

// It rounds down, so that a small risk isn't shown as none.
fn percentage(chance: F64) -> Text { "{((chance * 10_000.0).floor() / 100.0).to_fixed(2)}%" }

// The receiver's table, with a mark on the row that it got.
pub fn Forecast.with_arrivals(self, arrivals: Int) -> Text {
  @table_text("Arrived", span => {
    if span.fewest <= arrivals <= span.most { "{arrivals}" } else { "" }
  })
}

// The whole report on a photograph that has too few packets for a table.
pub fn words_only(label: Label, arrivals: Size, attached: Words) -> Text {
  used = arrivals.with_noun("packet", "packets")
  needed = label.first_need.with_commas()
  "Photograph {label.id.hex(8)}: words only, from {used} (the picture needs {needed})"
    + attached.lines()
}
