// Turns a photograph into the packets of one transmission.
import crc
import ./loss { Odds }
import ./manifest { Manifest, SquaredError }
import ./packet { Allowance, Count, Label, Layout, Packet }
import ./payloads { Payloads, WordShares }
import ./picture { Picture }
import ./plan
import ./planner
import ./receiver { Reception }
import ./stream
import ./words { Words }

// The message is the manifest, and then as much of the picture's stream as the layers hold.
pub data Transmission { label: Label, manifest: Manifest, message: List<u8>, words: Words }
  where label.layout == manifest.plan.layout and label.has_words() != words.is_empty()

// Says that the label, the manifest and the message belong together.
pub spec fn Transmission.is_whole(self) -> Bool {
  @label.first_need == @manifest.plan.layers[0].need
    and @manifest.starts(@message)
    and @message.size <= plan.bytes_before(@manifest.plan.layers, @manifest.plan.layers.size)
}

// Any `words_in` packets give the words, and so do those of the first layer.
pub fn prepare(
  original: Picture,
  allowance: Allowance,
  odds: Odds,
  attached: Words,
  words_in: Count,
) -> Transmission {
  proved require odds.covers(allowance.count)
  proved require attached.is_empty()
    or (words_in <= allowance.count
      and any need in 1..=words_in { plan.fits_words(allowance, attached.size(), need) })
  claim result.label.layout.count == allowance.count and result.label.layout.size == allowance.size
  claim result.label.id
    == id_of(result.label.layout, result.label.words_need, attached, result.message)
  claim result.is_whole() and result.manifest.shape == original.shape

  // The words are never shortened, and need just the packets that were asked for.
  claim result.words == attached
  claim attached.is_empty()
    or (result.label.words_need is some(need)
      and need == min(words_in, result.label.first_need)
      and attached.size() <= 2 * result.label.layout.word_rows * need)

  without_words = Layout { count: allowance.count, size: allowance.size }
  coded = stream.encode(original, allowance.count * without_words.payload_size())
  chosen = if attached.is_empty() {
    planner.choose(without_words, odds, coded.gains)
  } else {
    planner.choose_with_words(allowance, odds, coded.gains, attached.size(), words_in)
  }

  // The planner goes by the coefficients. The manifest has the errors of the pictures themselves.
  sizes = plan.stream_sizes(chosen.layers)
  errors = coded.measure(original, sizes).map(error => SquaredError(error))
  described = Manifest { shape: original.shape, plan: chosen, errors }
  message = concat([described.encode(), coded.bytes.first_items(sizes[sizes.size - 1])])

  first_need = chosen.layers[0].need
  words_need: Count? = if attached.is_empty() { none } else { min(words_in, first_need) }
  id = id_of(chosen.layout, words_need, attached, message)
  label = Label { id, layout: chosen.layout, first_need, words_need }
  Transmission { label, manifest: described, message, words: attached }
}

// The id depends on all that the packets do, so the receiver only mixes identical transmissions.
fn id_of(layout: Layout, words_need: Count?, attached: Words, message: [u8]) -> u32 {
  var start = concat([u16(layout.count).be_bytes(), u16(layout.size).be_bytes()])
  if words_need is some(need) {
    start.put_be16(u16(need))
    start.put_be16(u16(layout.word_rows))
    start.extend(attached.encode())
  }

  crc.crc32c(crc.crc32c(0, start), message)
}

pub fn Transmission.payloads(self) -> Payloads { Payloads.spread(@manifest.plan, @message) }

pub fn Transmission.word_shares(self) -> WordShares? {
  if @label.has_words() { WordShares.spread(@label, @words.encode()) } else { none }
}

fn payload_of(spread: Payloads, shares: WordShares?, number: Size) -> List<u8> {
  if shares is some(each) {
    spread.payload(number) + each.share(number)
  } else {
    spread.payload(number)
  }
}

pub fn Transmission.packets(self) -> List<List<u8>> {
  // The allowance is never exceeded, and the packets are all the same size.
  claim result.size == @label.layout.count
  claim every bytes in result { bytes.size == @label.layout.size }

  // Each is intact, and has its own number and that number's payload.
  claim every number, bytes in result {
    packet.decode(bytes) is some(read)
      and read.label == @label
      and read.number == number
      and read.payload == payload_of(@payloads(), @word_shares(), number)
  }

  (spread, shares) = (@payloads(), @word_shares())
  List.filled_by(@label.layout.count, number => {
    whole = Packet { label: @label, number, payload: payload_of(spread, shares, number) }
    proof packet.reads_back(whole)
    whole.encode()
  })
}

// Returns what the receiver makes of any `arrivals` of the packets. It's drawn straight from the
// message, so there's nothing to spread or repair.
pub fn Transmission.preview(self, arrivals: Int) -> Reception {
  require arrivals >= @label.first_need

  claim result.label == @label and result.manifest == @manifest and result.words == @words
  claim @manifest.shown_layer(arrivals) is some(layer)
    and result.picture == stream.decode(@manifest.shape, @manifest.stream_up_to(layer, @message))

  shown = @manifest.shown_layer(arrivals) else panic("that's enough for the first layer")
  layers = @manifest.plan.layers
  (start, size) = (plan.manifest_size(layers.size), plan.stream_sizes(layers)[shown])

  // The packets have zeros where a layer is longer than the message.
  var prefix = copy @message[start..].first_items(size)
  prefix.grow_to(size, 0)
  drawn = stream.decode(@manifest.shape, prefix)
  Reception { label: @label, manifest: @manifest, picture: drawn, words: @words }
}
