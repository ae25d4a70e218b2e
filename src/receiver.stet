// Sorts whatever arrived, and builds the best picture that it allows.
import ./manifest { Manifest }
import ./packet { Label, Packet }
import ./payloads { Payloads }
import ./picture { Picture }
import ./plan { Layer }
import ./stream

// The distinct intact packets of one transmission. If two packets with the same number differ, one
// has a right checksum by accident or by design. There's no telling which, so neither is used.
pub type Arrivals {
  pub readonly label: Label,
  payloads: Map<Int, List<u8>> = Map(),
  disputed: Set<Int> = Set(),
}

pub fn Arrivals.count(self) -> Size { @payloads.size }
fn Arrivals.is_enough(self) -> Bool { @count() >= @label.first_need }

fn Arrivals.add(edit self, number: Int, take payload: List<u8>) {
  if @disputed.has(number) { return }

  if not @payloads.has(number) {
    @payloads[number] = payload
  } else if @payloads.get(number) != payload {
    _ = @payloads.swap_remove(number)
    @disputed.add(number)
  }
}

pub type Inbox { transmissions: Map<Label, Arrivals> = Map() }

pub fn Inbox.new() -> Inbox { Inbox {} }

pub fn Inbox.add(edit self, take intact: Packet) {
  Packet { label, number, payload } = take intact
  @transmissions.get_or_insert(label, Arrivals { label }).add(number, payload)
}

pub type Problem =
  | no_packets
  | too_few(arrived: Size, needed: Size)
  | several(ids: List<u32>)
  | bad_manifest

pub fn Problem.message(self) -> Text {
  match self {
    :no_packets => "no intact packet of the photograph arrived"
    :too_few(arrived, needed) =>
      "the roughest picture needs {needed} packets, and only {arrived} arrived"
    :several(ids) =>
      "several photographs arrived, so choose one with --id: {ids.map(id => id.hex(8)).join(", ")}"
    :bad_manifest => "the packets are intact, but they don't describe a picture"
  }
}

// Picks the transmission to draw, from those with this id if there is one. Stray packets are passed
// over. But it doesn't guess between two photographs, since the wrong one might be published.
pub fn Inbox.choose(self, id: u32?) -> read Arrivals fails Problem {
  var usable = List<Label>(), fullest: Label? = none, most = 0
  for label, arrivals in @transmissions {
    if id is some(wanted) and label.id != wanted { continue }
    if arrivals.is_enough() { usable.push(label) }
    if arrivals.count() > most { (fullest, most) = (label, arrivals.count()) }
  }

  match usable {
    [label] => @transmissions.get(label) else panic("the label is one of the keys")
    [] => fail if fullest is some(label) { :too_few(most, label.first_need) } else { :no_packets }
    else => fail :several(usable.map(label => label.id).sorted())
  }
}

pub data Reception { manifest: Manifest, picture: Picture }

pub fn Arrivals.reconstruct(self) -> Reception fails Problem {
  require @is_enough()

  repaired = Payloads.repaired(@label.allowance, @payloads)
  described = read_manifest(@label, repaired) else fail :bad_manifest
  shown = described.shown_layer(@count()) else panic("the first layer's packets have arrived")
  message = repaired.gather(described.plan.layers[..shown + 1])
  prefix = message[plan.manifest_size(described.plan.layers.size)..]
  Reception { manifest: described, picture: stream.decode(described.shape, prefix) }
}

// This reads enough rows for the longest manifest. Any past the first layer are noise, but a valid
// manifest ends before them.
fn read_manifest(label: Label, repaired: Payloads) -> Manifest? {
  enough = plan.manifest_size(plan.max_layers).ceil_div(plan.row_bytes * label.first_need)
  start = Layer { need: label.first_need, rows: min(enough, plan.rows_in(label.allowance)) }
  described = try manifest.decode(label.allowance, repaired.gather([start]))
  if described.plan.layers[0].need != label.first_need { return none }
  described
}
