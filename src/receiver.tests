import crc
import random
import ./packet { Allowance }
import ./picture { squared_error }
import ./samples { Sample, painted, words_of }
import ./sender { Transmission }
import ./transmissions { drawn_from, layered, prepared, with_worse_layer }

type Few = Int where 1 <= it <= 14
type SmallSize = Int where 32 <= it <= 120
type WholePercent = Int where 0 <= it <= 99

fn sent(transmission: Transmission) -> (Manifest, List<Packet>) {
  (transmission.manifest, transmission.packets().filter_map(bytes => packet.decode(bytes)))
}

fn inbox_of(packets: [Packet]) -> Inbox {
  var inbox = Inbox.new()
  for each in packets { inbox.add(each) }
  inbox
}

fn received(packets: [Packet], id: u32? = none) -> Reception { drawn_from(inbox_of(packets), id) }

fn picture_from(packets: [Packet]) -> Picture? {
  reception = received(packets) catch e {
    expect e is :no_packets | :too_few(_, _)
    return none
  }

  reception.picture
}

test "each number of arrivals gives one picture, as promised and no worse than the last" (
  sample: Sample,
  count: Few,
  size: SmallSize,
  percent: WholePercent,
  seed: u8,
) {
  original = sample.picture()
  (described, packets) = sent(prepared(original, count, size, percent))
  var rng = random.new(seed), last_error: Int? = none
  for arrivals in 0..=count {
    var shuffled = copy packets
    rng.shuffle(edit shuffled)
    with_repeats = shuffled[..arrivals] + shuffled[..arrivals / 2]
    drawn = picture_from(with_repeats)
    expect drawn == picture_from(packets[..arrivals])

    error = drawn.map(each => squared_error(each, original))
    expect error == described.shown_layer(arrivals).map(layer => Int(described.errors[layer]))
    if last_error is some(before) { expect error is some(now) and now <= before }
    last_error = error
  }

  expect last_error is not none
}

test "every subset of eight packets gives the picture for its size" {
  set_time_limit(120s)
  (described, packets) = sent(layered())
  expect described.plan.layers.size >= 3
  pictures = List.filled_by(9, arrivals => picture_from(packets[..arrivals]))
  for subset in 0..256 {
    arrived = packets.filter(each => (subset >> each.number) & 1 == 1)
    expect picture_from(arrived) == pictures[arrived.size]
  }
}

test "a generous allowance gives the photograph exactly, and its manifest" {
  original = painted(12, 9, :rgb, :noise)
  (described, packets) = sent(prepared(original, 10, 200, 10))
  expect received(packets[3..]) == Reception {
    label: packets[0].label,
    manifest: described,
    picture: original,
    words: Words.new(),
  }
}

// Each of these needs all four of its packets.
fn noise_packets(seed: u8) -> List<Packet> {
  sent(prepared(painted(16, 16, :gray, :noise, seed), 4, 64, 0)).1
}

test "too few packets are reported, and repeats don't count" {
  packets = noise_packets(1)
  expect received([]) fails :no_packets
  expect received(packets[1..] + packets[1..]) fails :too_few(3, 4)
}

test "another photograph's packets never get in" {
  (ours, theirs) = (noise_packets(1), noise_packets(2))
  expect received(theirs[1..] + ours) == received(ours)
  expect received(each(theirs[..1] + ours[1..], ours[1..] + theirs[..1])) fails :too_few(3, 4)
}

test "two photographs have to be told apart by id" {
  (ours, theirs) = (noise_packets(1), noise_packets(2))
  ids = [ours[0].label.id, theirs[0].label.id]
  both = inbox_of(each(ours + theirs, theirs + ours))
  expect both.choose(none) == :several and both.usable(none).map(label => label.id) == ids.sorted()
  expect received(ours + theirs, ids[1]) == received(theirs)
  expect received(ours, ids[1]) fails :no_packets
}

test "packets that contradict each other are both left out, in any order" {
  packets = noise_packets(1)
  forged = Packet { ..packets[0], payload: packets[1].payload }
  expect received(each(packets + [forged], [forged] + packets + packets)) fails :too_few(3, 4)
}

// The next two tests mark where "one more packet never hurts" stops. See README.md.
test "a packet that contradicts another costs one arrival, and no more" {
  (described, packets) = sent(layered())
  forged = Packet { ..packets[0], payload: packets[0].payload.map(byte => ~byte) }
  for arrivals in 1..=8 {
    expect picture_from(packets[..arrivals] + [forged, forged])
      == picture_from(packets[1..arrivals])
  }

  just_enough = packets[..described.plan.layers[0].need]
  expect picture_from(just_enough) is not none and picture_from(just_enough + [forged]) is none
}

test "a forged packet with a new number is believed" {
  (_, packets) = sent(layered())
  forged = Packet { ..packets[7], payload: packets[7].payload.map(byte => ~byte) }
  expect received(packets[1..7]) succeeds
  expect received(packets[1..7] + [forged]) fails :bad_manifest
}

test "one photograph is only chosen if it has no rival, or an id rules that out" {
  (ours, theirs) = (noise_packets(1), noise_packets(2))
  expect received(ours + theirs[..3]) == received(ours)
  expect inbox_of(ours + theirs).choose(none) == :several
  expect received(ours + theirs, ours[0].label.id) == received(ours)

  // An id can't choose between two labels that share it.
  twins = theirs.map(each => Packet { ..each, label: Label { ..ours[0].label, first_need: 3 } })
  expect received(ours + twins, ours[0].label.id) fails :shared_id(_)
}

test "intact packets with an impossible manifest are refused" {
  packets = noise_packets(1)
  blank = packets.map(each => Packet { ..each, payload: List.filled(48, u8(0)) })
  expect received(blank) fails :bad_manifest

  // The manifest is sound, but it isn't the one that the label describes.
  (described, _) = sent(prepared(painted(16, 16, :gray, :noise), 4, 64, 0))
  label = Label { ..packets[0].label, first_need: 1 }
  payload = described.encode() + List.filled(32, u8(0))
  expect received([Packet { label, number: 0, payload }]) fails :bad_manifest
}

test "a layer that was measured to be worse isn't drawn" {
  (described, packets) = sent(with_worse_layer())
  [first, second, third, ..] = described.plan.layers.map(
    layer => picture_from(packets[..layer.need])
  ) else panic("there are three layers")
  expect second == first and third != first
}

type Short = Int where 1 <= it <= 150

test "the words come whole from as many packets as the label says, and with every picture" (
  sample: Sample,
  count: Few,
  size: SmallSize,
  percent: WholePercent,
  caption_size: Short,
  most: Few,
  seed: u8,
) {
  set_time_limit(120s)
  (original, allowance) = (sample.picture(), Allowance { count, size })
  attached = words_of("Caption: {"Sé, #2 ".repeat(20).first_bytes(caption_size)}\nCredit: {seed}")
  words_in = max(min(most, count), plan.fewest_for_words(allowance, attached.size()) else return)
  transmission = prepared(original, count, size, percent, attached, words_in)
  (label, described) = (transmission.label, transmission.manifest)
  words_need = min(words_in, described.plan.layers[0].need)
  expect label.words_need == words_need

  var rng = random.new(seed), packets = transmission.packets(), inbox = Inbox.new()
  expect packets.size == count and packets.all(bytes => bytes.size == size)
  rng.shuffle(edit packets)
  for at, bytes in packets {
    for _ in 0..=at % 2 { inbox.add(packet.decode(bytes) else panic("it's intact")) }
    if at + 1 >= words_need { expect inbox.arrivals_of(label).words() == attached }
    expect inbox.words_only(none).has(label) == (words_need <= at + 1 < label.first_need)
    layer = described.shown_layer(at + 1) else continue
    reception = drawn_from(inbox)
    expect reception.words == attached and reception.manifest == described
    expect squared_error(reception.picture, original) == described.errors[layer]
  }
}

test "packets with words that send would refuse don't describe a picture" {
  attached = words_of("Caption: Dam breached\nDate: 2028-02-29")
  bytes = prepared(painted(4, 4, :gray, :noise), 1, 200, 0, attached).packets()
  honest = packet.decode(bytes[0]) else panic("it's intact")
  expect received([honest]).words == attached

  (valid, invalid) = each(("m b", "m\nb"), ("Dam", "\u{1b}[H"), ("2028", "2027"))
  forged = Packet { ..honest, payload: honest.payload.replace(valid, invalid) }
  expect received([forged]) fails :bad_words
}

// A panic here would cost the other photographs their pictures.
test "however little of a forged packet its words leave, it's refused without a panic" {
  (count, picture_size) = (each(1, 9), each(0..16))
  header = concat(["P2", [0, 0, 0, 1, 0, u8(count), 0, 1, 0, 0, 0, 1, 0, 8]])
  body = concat([header, List.filled(picture_size, u8(1)), words_of("Caption: Dam gone").encode()])
  forged = packet.decode(concat([body, crc.crc32c(0, body).be_bytes()])) else return
  expect received([forged]) fails :bad_manifest
}
