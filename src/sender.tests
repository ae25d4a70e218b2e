import random
import ./receiver { Inbox }
import ./samples { Sample, painted, words_of }
import ./transmissions { drawn_from, prepared, with_worse_layer }

type Few = Int where 1 <= it <= 40
type SmallSize = Int where 32 <= it <= 120
type WholePercent = Int where 0 <= it <= 99

test "the allowance is filled with distinct intact packets" (
  sample: Sample,
  count: Few,
  size: SmallSize,
  percent: WholePercent,
) {
  transmission = prepared(sample.picture(), count, size, percent)
  packets = transmission.packets()
  expect packets.size == count
  for number, bytes in packets {
    expect bytes.size == size
    expect packet.decode(bytes) is some(read)
      and read.number == number
      and read.label == transmission.label
  }
}

test "a photograph gets several layers, each better than the last" {
  described = prepared(painted(96, 64, :rgb, :scene), 30, 200, 20).manifest
  expect described.errors.size >= 3
  for at in 1..described.errors.size { expect described.errors[at] < described.errors[at - 1] }
}

fn id_for(seed: u8, size: Int) -> u32 {
  prepared(painted(8, 8, :gray, :noise, seed), 4, size, 10).label.id
}

test "another photograph or another allowance gets another id" {
  expect id_for(1, 64) == id_for(1, 64)
  expect id_for(1, 64) != id_for(2, 64) and id_for(1, 64) != id_for(1, 65)
}

test "the id depends on every byte of the message, and on the number of packets" {
  layout = Layout { count: 4, size: 200 }
  message = List.filled_by(700, at => u8.wrap(at))
  id = id_of(layout, none, Words.new(), message)
  expect id_of(Layout { ..layout, count: 5 }, none, Words.new(), message) != id
  for at in 0..message.size {
    var changed = copy message
    changed[at] ^= 1
    expect id_of(layout, none, Words.new(), changed) != id
  }
}

test "other words, or another number of packets for them, get another id" {
  original = painted(40, 40, :gray, :noise)
  ids = [
    ("", 12),
    ("Caption: AB", 12),
    ("Caption: AC", 12),
    ("Credit: AB", 12),
    ("Place: AB", 12),
    ("Caption: A\nCredit: B", 12),
    ("Caption: AB", 11),
    ("Caption: AB", 10),
    ("Caption: AB", 1),
  ].map(((lines, words_in)) => {
    prepared(original, 12, 100, 0, words_of(lines), words_in).label.id
  })

  expect Set.of(ids).size == ids.size
}

// Expects the preview for each count to be what the receiver makes of a random choice of that many.
fn expect_true_previews(sent: Transmission, seed: u8) {
  var packets = sent.packets(), inbox = Inbox.new(), rng = random.new(seed)
  rng.shuffle(edit packets)
  for at, bytes in packets {
    inbox.add(packet.decode(bytes) else panic("the packet is intact"))
    if at + 1 >= sent.label.first_need { expect sent.preview(at + 1) == drawn_from(inbox) }
  }
}

type Several = Int where 3 <= it <= 14

test "a preview is what the receiver makes of that many packets" (
  sample: Sample,
  count: Several,
  size: SmallSize,
  percent: WholePercent,
  has_words: Bool,
  seed: u8,
) {
  attached = words_of(if has_words { "Credit: Al" } else { "" })
  expect_true_previews(prepared(sample.picture(), count, size, percent, attached), seed)
}

test "a preview is true with room for only flat gray, or for far more than the stream" {
  (count, size) = (each(1, 2), each(32, 5001))
  expect_true_previews(prepared(painted(9, 7, :rgb, :noise), count, size, 0), 0)
}

test "a preview passes over a layer that was measured to be worse, as the receiver does" {
  worse = with_worse_layer()
  layers = worse.manifest.plan.layers
  expect worse.preview(layers[1].need).picture == worse.preview(layers[0].need).picture
  expect_true_previews(worse, 0)
}
