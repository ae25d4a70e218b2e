// Sorts whatever arrived, and builds the best picture that it allows.
part proofs/receiver

import ./counting { arrival_count }
import ./manifest { Manifest }
import ./packet { Label, Packet }
import ./payloads { Payloads, WordShares }
import ./picture { Picture }
import ./plan { Layer }
import ./stream
import ./words { Words }

// The distinct intact packets of one transmission. If two packets with the same number differ, one
// has a right checksum by accident or by design. There's no telling which, so neither is used.
pub type Arrivals {
  pub readonly label: Label,
  payloads: Map<Int, List<u8>> = Map(),
  disputed: Set<Int> = Set(),
}
  claim every number, payload in @payloads {
    0 <= number < @label.layout.count and payload.size == @label.layout.payload_size()
  }
  claim every number in @disputed { not @payloads.has(number) }
  claim @payloads.size == range_list(0, @label.layout.count).count(each => @payloads.has(each))

// Says that these are the packets that count, of those with this label.
pub spec fn Arrivals.are_from(self, packets: [Packet]) -> Bool {
  every number: Int {
    @payloads.has(number) == counting.counts(packets, @label, number)
      and @disputed.has(number) == counting.is_disputed(packets, @label, number)
  }
    and every packet in packets {
      if packet.label == @label and @payloads.get(packet.number) is some(held) {
        held == packet.payload
      }
    }
}

pub fn Arrivals.count(self) -> Size { @payloads.size }
fn Arrivals.is_enough(self) -> Bool { @count() >= @label.first_need }
fn Arrivals.gives_words(self) -> Bool { @label.words_need is some(need) and @count() >= need }

// Says that these are the arrivals after one more packet with their label.
spec fn Arrivals.follows(self, before: Arrivals, number: Int, payload: [u8]) -> Bool {
  is_disputed =
    before.disputed.has(number) or (before.payloads.get(number) is some(held) and held != payload)
  @label == before.label
    and @disputed.has(number) == is_disputed
    and if is_disputed {
      not @payloads.has(number)
    } else {
      @payloads.get(number) is some(now) and now == payload
    }
    and every other: Int {
      other == number
        or (@payloads.get(other) == before.payloads.get(other)
          and @disputed.has(other) == before.disputed.has(other))
    }
}

fn Arrivals.add(edit self, number: Int, take payload: List<u8>) {
  proved require 0 <= number < @label.layout.count and payload.size == @label.layout.payload_size()
  claim @follows(old self, number, old payload)

  if @disputed.has(number) { return }

  if not @payloads.has(number) {
    @payloads[number] = payload
  } else if @payloads.get(number) != payload {
    _ = @payloads.swap_remove(number)
    @disputed.add(number)
  }

  proof counting.count_differs_at(
    @label.layout.count,
    number,
    each => (old @payloads).has(each),
    each => @payloads.has(each),
  )
}

// `given` is every packet that was added.
pub type Inbox {
  transmissions: Map<Label, Arrivals> = Map(),
  pub readonly given: ProofOnly<List<Packet>> = proof_only([]),
}
  claim every label, arrivals in @transmissions {
    arrivals.label == label and arrivals.are_from(@given)
  }
  claim every packet in @given { @transmissions.has(packet.label) }

pub fn Inbox.new() -> Inbox {
  claim result.given.size == 0

  Inbox {}
}

pub fn Inbox.add(edit self, take intact: Packet) {
  claim @given == old @given + [old intact]

  spec earlier = @given
  spec extra = intact
  prove every label, arrivals in @transmissions {
    if label != extra.label { arrivals.are_from(earlier + [extra]) }
  }

  @given = proof_only(@given + [intact])
  Packet { label, number, payload } = take intact
  edit arrivals = @transmissions.get_or_insert(label, Arrivals { label })
  spec before = arrivals
  arrivals.add(number, payload)
  proof own_packet(before, arrivals, earlier, extra)
}

pub type Problem =
  | no_packets
  | too_few(arrived: Size, needed: Size)
  | shared_id(ids: List<u32>)  // It has the id once for each photograph.
  | bad_manifest
  | bad_words

pub fn Problem.message(self) -> Text {
  match self {
    :no_packets => "no intact packet of the photograph arrived"
    :too_few(arrived, needed) =>
      "the roughest picture needs {needed} packets, and only {arrived} arrived"
    :shared_id(ids) =>
      "several photographs arrived, and --id can't choose: {ids.map(id => id.hex(8)).join(", ")}"
    :bad_manifest | :bad_words => "the packets are intact, but they don't describe a picture"
  }
}

// Says that the editor may want this photograph, and that its first layer's packets are there.
pub spec fn is_usable(packets: [Packet], label: Label, id: u32?) -> Bool {
  (id is none or id == label.id) and arrival_count(packets, label) >= label.first_need
}

// Says that the editor may want this photograph, and that only its words' packets are there.
pub spec fn has_only_words(packets: [Packet], label: Label, id: u32?) -> Bool {
  (id is none or id == label.id)
    and label.words_need is some(need)
    and need <= arrival_count(packets, label) < label.first_need
}

pub spec fn has_several(packets: [Packet]) -> Bool {
  any a: Label {
    is_usable(packets, a, none) and any b: Label { b != a and is_usable(packets, b, none) }
  }
}

// Says that no other photograph with enough packets has this one's id.
pub spec fn has_own_id(packets: [Packet], label: Label) -> Bool {
  every other: Label { other == label or not is_usable(packets, other, label.id) }
}

// Lists the photographs that have enough packets, of those with this id if there is one.
pub fn Inbox.usable(self, id: u32?) -> List<Label> {
  claim every label: Label { result.has(label) == is_usable(@given, label, id) }
  claim result.all_distinct(label => label) and is_in_id_order(result)

  proof counts_are_right(self)
  @labels_where(id, arrivals => arrivals.is_enough())
}

// Lists the photographs that have enough packets for their words but not for a picture, of those
// with this id if there is one.
pub fn Inbox.words_only(self, id: u32?) -> List<Label> {
  claim every label: Label { result.has(label) == has_only_words(@given, label, id) }
  claim result.all_distinct(label => label) and is_in_id_order(result)

  proof counts_are_right(self)
  @labels_where(id, arrivals => arrivals.gives_words() and not arrivals.is_enough())
}

// Lists the photographs that have conflicting packets, of those with this id if there is one.
pub fn Inbox.conflicting(self, id: u32?) -> List<Label> {
  claim every label: Label {
    result.has(label)
      == ((id is none or id == label.id)
        and any number: Int { counting.is_disputed(@given, label, number) })
  }

  claim result.all_distinct(label => label)

  @labels_where(id, arrivals => not arrivals.disputed.is_empty())
}

// Lists the photographs whose arrivals pass the test, of those with this id if there is one.
fn Inbox.labels_where(self, id: u32?, test: fn(Arrivals) -> Bool) -> List<Label> {
  claim every label: Label {
    result.has(label)
      == (is_wanted(label, id) and @transmissions.get(label) is some(arrivals) and test(arrivals))
  }

  claim result.all_distinct(label => label) and is_in_id_order(result)

  var labels = List<Label>()
  for label, arrivals in @transmissions {
    invariant every each: Label {
      labels.has(each)
        == (is_wanted(each, id)
          and @transmissions.get(each) is some(held)
          and test(held)
          and not _rest.has(each))
    }

    invariant labels.all_distinct(each => each)

    if is_wanted(label, id) and test(arrivals) { labels.push(label) }
  }

  labels.sorted_by(label => label.id)
}

fn is_wanted(label: Label, id: u32?) -> Bool { id is none or id == label.id }

pub spec fn is_in_id_order(labels: [Label]) -> Bool {
  every later in 0..labels.size {
    every earlier in 0..later { labels[earlier].id <= labels[later].id }
  }
}

// Returns true if another of these photographs has the same id as the one at `at`.
pub fn shares_id(labels: [Label], at: Size) -> Bool {
  proved require at < labels.size and is_in_id_order(labels)
  claim result == any other in 0..labels.size { other != at and labels[other].id == labels[at].id }

  labels.get(at - 1)?.id == labels[at].id or labels.get(at + 1)?.id == labels[at].id
}

// Some packet has to have arrived with this label.
pub fn Inbox.arrivals_of(self, label: Label) -> read Arrivals {
  // It has just the packets that were given with its label, and counts each number once.
  claim result.label == label and result.are_from(@given)
  claim result.count() == arrival_count(@given, label)

  @transmissions.get(label) else panic("the label is one of the keys")
}

// `several` means that all the usable photographs are wanted, since any might be the editor's.
pub type Choice = one(Label) | several

// Says what to draw, from the photographs with this id if there is one. Stray packets are passed
// over. It doesn't guess between two that share that id, since the wrong one might be published.
pub fn Inbox.choose(self, id: u32?) -> Choice fails Problem {
  // It chooses one photograph exactly when no other could be drawn.
  claim if succeeds and result is :one(chosen) {
    every label: Label { is_usable(@given, label, id) == (label == chosen) }
  }

  claim (succeeds and result is :several) == (id is none and has_several(@given))
  claim if fails {
    every label: Label {
      if is_usable(@given, label, id) {
        fails :shared_id(_) and any other: Label {
          other != label and other.id == label.id and is_usable(@given, other, id)
        }
      }
    }
  }

  usable = @usable(id)
  prove usable.size < 2
    or (usable[0] != usable[1]
      and is_usable(@given, usable[0], id)
      and is_usable(@given, usable[1], id))
  match usable {
    [] => fail @shortfall(id)
    [label] => :one(label)
    _ if id is none => :several
    else => fail :shared_id(usable.map(label => label.id))
  }
}

// Says what's missing from the photograph that has the most packets.
fn Inbox.shortfall(self, id: u32?) -> Problem {
  var problem = Problem.no_packets, most = 0
  for label, arrivals in @transmissions {
    if is_wanted(label, id) and arrivals.count() > most {
      most = arrivals.count()
      problem = :too_few(most, label.first_need)
    }
  }

  problem
}

pub data Reception { label: Label, manifest: Manifest, picture: Picture, words: Words }

// Returns the photograph's words, which are empty if it has none. Returns none if it has words that
// `send` would have refused.
pub fn Arrivals.words(self) -> Words? {
  require @count() >= (@label.words_need else 0)

  shares = @repaired_words() else return Words.new()
  words.decode(shares.gather())
}

pub fn Arrivals.repaired_words(self) -> WordShares? {
  if @label.has_words() { WordShares.repaired(@label, @payloads) } else { none }
}

pub fn Arrivals.repaired(self) -> Payloads {
  require @count() > 0

  Payloads.repaired(@label.layout, @payloads)
}

// Says that the payloads have this message, in each layer that this many packets should recover.
pub spec fn recovers(
  repaired: Payloads,
  label: Label,
  arrivals: Int,
  sent: Manifest,
  message: [u8],
) -> Bool {
  sent.starts(message)
    and sent.plan.layout == label.layout
    and sent.plan.layers[0].need == label.first_need
    and every at, layer in sent.plan.layers {
      layer.need > arrivals or repaired.carries(sent.plan.layers, at + 1, message)
    }
}

pub fn Arrivals.reconstruct(self) -> Reception fails Problem {
  require @is_enough()

  // It reads the manifest that was sent.
  claim every sent: Manifest {
    every message: List<u8> {
      if recovers(@repaired(), @label, @count(), sent, message) and @words() is not none {
        succeeds and result.manifest == sent
      }
    }
  }

  // It draws the layer that the manifest shows for this many arrivals.
  claim every sent: Manifest {
    every message: List<u8> {
      if recovers(@repaired(), @label, @count(), sent, message) and @words() is not none {
        succeeds
          and sent.shown_layer(@count()) is some(layer)
          and result.picture == stream.decode(sent.shape, sent.stream_up_to(layer, message))
      }
    }
  }

  // There's no picture without its own label and words.
  claim if succeeds { result.label == @label and result.words == @words() }

  attached = @words() else fail :bad_words
  repaired = @repaired()
  described = read_manifest(@label, repaired) else fail :bad_manifest
  shown = described.shown_layer(@count()) else panic("the first layer's packets have arrived")
  gathered = repaired.gather(described.plan.layers[..shown + 1])
  prefix = gathered[plan.manifest_size(described.plan.layers.size)..]
  prove every message: List<u8> {
    if repaired.carries(described.plan.layers, shown + 1, message) {
      prefix == described.stream_up_to(shown, message)
    }
  } by {
    payloads.only_one_message(repaired, described.plan.layers, shown + 1, message, gathered)
  }

  Reception {
    label: @label,
    manifest: described,
    picture: stream.decode(described.shape, prefix),
    words: attached,
  }
}

// This reads enough rows for the longest manifest. Any past the first layer are noise, but a valid
// manifest ends before them.
fn read_manifest(label: Label, repaired: Payloads) -> Manifest? {
  proved require repaired.layout == label.layout
  claim every sent: Manifest {
    every message: List<u8> {
      if recovers(repaired, label, label.first_need, sent, message) { result == sent }
    }
  }

  enough = plan.manifest_size(plan.max_layers).ceil_div(plan.row_bytes * label.first_need)
  start = Layer { need: label.first_need, rows: min(enough, plan.rows_in(label.layout)) }
  gathered = repaired.gather([start])
  prove every sent: Manifest {
    every message: List<u8> {
      if recovers(repaired, label, label.first_need, sent, message) { sent.starts(gathered) }
    }
  } by {
    manifest_is_gathered(repaired, start, gathered, sent, message)
  }

  described = try manifest.decode(label.layout, gathered)
  if described.plan.layers[0].need != label.first_need { return none }
  described
}
