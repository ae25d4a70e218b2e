// Turns a photograph into the packets of one transmission.
import crc
import ./loss { Odds }
import ./manifest { Manifest, SquaredError }
import ./packet { Allowance, Label, Packet }
import ./payloads { Payloads }
import ./picture { Picture }
import ./plan
import ./planner
import ./stream

// The message is the manifest, and then as much of the picture's stream as the layers hold.
pub data Transmission { label: Label, manifest: Manifest, message: List<u8> }
  where label.allowance == manifest.plan.allowance

// Says that the label, the manifest and the message belong together.
pub spec fn Transmission.is_whole(self) -> Bool {
  @label.first_need == @manifest.plan.layers[0].need
    and @manifest.starts(@message)
    and @message.size <= plan.bytes_before(@manifest.plan.layers, @manifest.plan.layers.size)
}

pub fn prepare(original: Picture, allowance: Allowance, odds: Odds) -> Transmission {
  proved require odds.covers(allowance.count)
  claim result.label.allowance == allowance
  claim result.label.id == id_of(allowance, result.message)
  claim result.is_whole() and result.manifest.shape == original.shape

  coded = stream.encode(original, allowance.count * allowance.payload_size())
  chosen = planner.choose(allowance, odds, coded.gains)

  // The planner goes by the coefficients. The manifest has the errors of the pictures themselves.
  sizes = plan.stream_sizes(chosen.layers)
  errors = coded.measure(original, sizes).map(error => SquaredError(error))
  described = Manifest { shape: original.shape, plan: chosen, errors }
  message = concat([described.encode(), coded.bytes.first_items(sizes[sizes.size - 1])])

  label = Label { id: id_of(allowance, message), allowance, first_need: chosen.layers[0].need }
  Transmission { label, manifest: described, message }
}

// The id depends on all that the packets do, so the receiver only mixes identical transmissions.
fn id_of(allowance: Allowance, message: [u8]) -> u32 {
  sizes = concat([u16(allowance.count).be_bytes(), u16(allowance.size).be_bytes()])
  crc.crc32c(crc.crc32c(0, sizes), message)
}

pub fn Transmission.payloads(self) -> Payloads { Payloads.spread(@manifest.plan, @message) }

pub fn Transmission.packets(self) -> List<List<u8>> {
  // The allowance is never exceeded, and the packets are all the same size.
  claim result.size == @label.allowance.count
  claim every bytes in result { bytes.size == @label.allowance.size }

  // Each is intact, and has its own number and that number's payload.
  claim every number, bytes in result {
    packet.decode(bytes) is some(read)
      and read.label == @label
      and read.number == number
      and read.payload == @payloads().payload(number)
  }

  spread = @payloads()
  List.filled_by(@label.allowance.count, number => {
    Packet { label: @label, number, payload: spread.payload(number) }.encode()
  })
}
