import ./samples { Sample, painted, words_of }

type Few = Int where 1 <= it <= 40
type SmallSize = Int where 32 <= it <= 120
type WholePercent = Int where 0 <= it <= 99

test "the allowance is filled with distinct intact packets" (
  sample: Sample,
  count: Few,
  size: SmallSize,
  percent: WholePercent,
) {
  transmission = prepare(sample.picture(), Allowance { count, size }, Odds.new(count, F64(percent)))
  packets = transmission.packets()
  expect packets.size == count
  for number, bytes in packets {
    expect bytes.size == size
    expect packet.decode(bytes) is some(read)
      and read.number == number
      and read.label == transmission.label
  }
}

test "a photograph gets several layers, each better than the last" {
  described = prepare(
    painted(96, 64, :rgb, :scene),
    Allowance { count: 30, size: 200 },
    Odds.new(30, 20.0),
  ).manifest
  expect described.errors.size >= 3
  for at in 1..described.errors.size { expect described.errors[at] < described.errors[at - 1] }
}

fn id_for(seed: u8, size: Int) -> u32 {
  original = painted(8, 8, :gray, :noise, seed)
  prepare(original, Allowance { count: 4, size }, Odds.new(4, 10.0)).label.id
}

test "another photograph or another allowance gets another id" {
  expect id_for(1, 64) == id_for(1, 64)
  expect id_for(1, 64) != id_for(2, 64) and id_for(1, 64) != id_for(1, 65)
}

test "the id depends on every byte of the message, and on the number of packets" {
  allowance = Allowance { count: 4, size: 200 }
  message = List.filled_by(700, at => u8.wrap(at))
  id = id_of(allowance, 0, Words.new(), message)
  expect id_of(Allowance { ..allowance, count: 5 }, 0, Words.new(), message) != id
  for at in 0..message.size {
    var changed = copy message
    changed[at] ^= 1
    expect id_of(allowance, 0, Words.new(), changed) != id
  }
}

test "other words, or another number of packets for them, get another id" {
  (original, allowance) = (painted(40, 40, :gray, :noise), Allowance { count: 12, size: 100 })
  ids = [
    ("", 12),
    ("Caption: AB", 12),
    ("Caption: AC", 12),
    ("Credit: AB", 12),
    ("Place: AB", 12),
    ("Caption: A\nCredit: B", 12),
    ("Caption: AB", 11),
    ("Caption: AB", 10),
    ("Caption: AB", 1),
  ].map(((lines, words_in)) => {
    prepare(original, allowance, Odds.new(12, 0.0), words_of(lines), words_in).label.id
  })

  expect Set.of(ids).size == ids.size
}
