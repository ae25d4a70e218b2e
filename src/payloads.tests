const allowance = Allowance { count: 5, size: 16 + 2 * 24 + 1 }
const layers = [Layer { need: 1, rows: 18 }, Layer { need: 3, rows: 4 }, Layer { need: 5, rows: 2 }]

fn spread_out(message: [u8]) -> Payloads {
  Payloads.spread(Plan.checked(allowance, layers) else panic("it fits"), message)
}

test "the layout, worked by hand" {
  payloads = spread_out(List.filled_by(75, at => u8(at + 1)))

  // The first layer is in every packet. The second starts at byte 37, and the third at 61.
  expect payloads.payload(each(0..5))[..36] == List.filled_by(36, at => u8(at + 1))
  expect payloads.payload(0)[36..] == [37, 38, 43, 44, 49, 50, 55, 56, 61, 62, 71, 72, 0]
  expect payloads.payload(2)[36..] == [41, 42, 47, 48, 53, 54, 59, 60, 65, 66, 75, 0, 0]
}

test "any packets give back each layer that needs no more than that many" (message: [u8; 80]) {
  sent = spread_out(message)
  for subset in 1..32 {
    var arrived = Map<Int, List<u8>>()
    for number in 0..5 {
      if (subset >> number) & 1 == 1 { arrived[number] = sent.payload(number) }
    }

    recovered = layers.filter(layer => layer.need <= arrived.size)
    size = [36, 60, 80][recovered.size - 1]
    expect Payloads.repaired(allowance, arrived).gather(recovered) == message[..size]
  }
}
