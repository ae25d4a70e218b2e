import random

const layout = Layout { count: 5, size: 16 + 2 * 24 + 1 }
const layers = [Layer { need: 1, rows: 18 }, Layer { need: 3, rows: 4 }, Layer { need: 5, rows: 2 }]

fn spread_out(message: [u8]) -> Payloads {
  Payloads.spread(Plan.checked(layout, layers) else panic("it fits"), message)
}

test "the layout, worked by hand" {
  payloads = spread_out(List.filled_by(75, at => u8(at + 1)))

  // The first layer is in every packet. The second starts at byte 37, and the third at 61.
  expect payloads.payload(each(0..5))[..36] == List.filled_by(36, at => u8(at + 1))
  expect payloads.payload(0)[36..] == [37, 38, 43, 44, 49, 50, 55, 56, 61, 62, 71, 72, 0]
  expect payloads.payload(2)[36..] == [41, 42, 47, 48, 53, 54, 59, 60, 65, 66, 75, 0, 0]
}

test "any packets give back each layer that needs no more than that many" (message: [u8; 80]) {
  sent = spread_out(message)
  for subset in 1..32 {
    var arrived = Map<Int, List<u8>>()
    for number in 0..5 {
      if (subset >> number) & 1 == 1 { arrived[number] = sent.payload(number) }
    }

    recovered = layers.filter(layer => layer.need <= arrived.size)
    size = [36, 60, 80][recovered.size - 1]
    expect Payloads.repaired(layout, arrived).gather(recovered) == message[..size]
  }
}

type Few = Int where 1 <= it <= 70
type SmallRows = Int where 1 <= it <= 40
type Parts = List<(Few, SmallRows)> where it.size <= 5

// This is `restores`, which the proofs in delivery.stet suppose, on whole payloads.
test "for any plan, any packets restore each layer that needs no more than that many" (
  count: Few,
  parts: Parts,
  is_odd: Bool,
  seed: u8,
) {
  var planned = parts.map(((need, rows)) => Layer { need: 1 + (need - 1) % count, rows })
  planned.insert(0, Layer { need: 1 + Int(seed) % count, rows: 33 })
  planned.sort_by(layer => layer.need)
  planned.dedup_by(layer => layer.need)
  planned[0].rows = max(planned[0].rows, 33)  // This holds the manifest of six layers.

  size = packet.overhead + 2 * planned.sum(layer => layer.rows) + Int(is_odd)
  chosen = Plan.checked(Layout { count, size }, planned) else panic("it fits")
  var rng = random.new(seed), numbers = List.filled_by(count, number => number)
  message = List.filled_by(planned.sum(layer => layer.message_bytes()), _ => u8(rng.below(256)))
  sent = Payloads.spread(chosen, message)
  for arrivals in planned.map(layer => layer.need) + [1 + rng.below(count)] {
    rng.shuffle(edit numbers)
    arrived = Map.of(numbers[..arrivals], number => (number, sent.payload(number)))
    repaired = Payloads.repaired(chosen.layout, arrived)
    end = 2 * planned.filter(layer => layer.need <= arrivals).sum(layer => layer.rows)
    for number in 0..count {
      expect repaired.payload(number)[..end] == sent.payload(number)[..end]
    }
  }
}

fn label_for(count: Count, words_need: Count, word_rows: SmallRows, size: Int) -> Label {
  Label { id: 0, layout: Layout { count, size, word_rows }, first_need: count, words_need }
}

test "the words' layout, worked by hand" {
  shares = WordShares.spread(label_for(3, words_need: 2, word_rows: 2, size: 32), "ABCDEFG")
  expect shares.share(0) == "ABEF".bytes and shares.share(1) == "CDG\0".bytes
}

test "any packets restore the words if there are as many as they need" (
  count: Few,
  rows: SmallRows,
  is_odd: Bool,
  seed: u8,
) {
  var rng = random.new(seed), numbers = List.filled_by(count, number => number)
  need = 1 + rng.below(count)
  label = label_for(count, need, rows, 32 + 2 * rows + Int(is_odd))
  message = List.filled_by(2 * rows * need, _ => u8(rng.below(256)))
  sent = WordShares.spread(label, message)
  picture_share = List.filled(12 + Int(is_odd), u8(0xff))
  for arrivals in [need, need + rng.below(count - need + 1), count] {
    rng.shuffle(edit numbers)
    arrived = Map.of(numbers[..arrivals], number => (number, picture_share + sent.share(number)))
    repaired = WordShares.repaired(label, arrived)
    expect repaired == sent and repaired.gather() == message
  }
}
