// Each of these packets has 50 rows.
const ten_packets = Layout { count: 10, size: 117 }

fn is_accepted(layers: [(Count, Rows)]) -> Bool {
  Plan.checked(ten_packets, layers.map(((need, rows)) => Layer { need, rows })) is not none
}

test "a plan may use every row and every packet, and no more" {
  expect is_accepted([(2, 20), (10, 30)])
  expect not is_accepted([(2, 20), (10, 31)])
  expect not is_accepted([(2, 20), (11, 30)])
}

test "each layer needs more packets than the one before" {
  expect not is_accepted([(5, 20), (each(4, 5), 30)])
}

test "the first layer holds the manifest" {
  expect is_accepted([(1, 13), (2, 1)])
  expect not is_accepted([(1, 12), (2, 1)])
  expect not is_accepted([])
}

test "the smallest allowance has a plan" {
  expect Plan.checked(Layout { count: 1, size: packet.min_size }, [Layer { need: 1, rows: 8 }])
    is not none
}

test "a layer's bytes are message or repair data" {
  layers = [Layer { need: 2, rows: 20 }, Layer { need: 10, rows: 30 }]
  expect layers.map(layer => layer.repair_bytes(10)) == [320, 0]
  expect stream_sizes(layers) == [80 - 26, 80 - 26 + 600]
}

test "words take their rows, and two for their header, from the picture" {
  layout = Layout { ..ten_packets, word_rows: 8 }
  expect Plan.checked(layout, [Layer { need: 2, rows: 40 }]) is not none
  expect Plan.checked(layout, [Layer { need: 2, rows: 41 }]) is none
}

test "words fit if they leave the 16 bytes of a flat gray picture" {
  allowance = Allowance { count: 10, size: 117 }

  // Beside the header there are 48 rows, and the picture needs one of them.
  for (size, fewest) in [(94, 1), (95, 2), (188, 2), (189, 3), (940, 10)] {
    expect fewest_for_words(allowance, size) == fewest
  }

  expect fewest_for_words(allowance, 941) is none
  expect fewest_for_words(Allowance { count: 1, size: 46 }, 10) == 1
  expect fewest_for_words(Allowance { count: 1, size: each(32, 45) }, 10) is none
}
