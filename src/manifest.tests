const layout = Layout { count: 300, size: 1200 }

type Errors = List<SquaredError> where 1 <= it.size <= plan.max_layers

// The layers need 10, 20, 30… packets.
fn manifest_of(
  errors: Errors,
  shape: Shape = Shape { width: 640, height: 2, color: :rgb },
) -> Manifest {
  layers = List.filled_by(errors.size, at => Layer { need: 10 * (at + 1), rows: 20 })
  Manifest { shape, plan: Plan.checked(layout, layers) else panic("it fits"), errors }
}

test "the format, worked by hand" {
  expect manifest_of([0x0102_0304_0506]).encode()
    == [2, 128, 0, 2, 3, 1, 0, 10, 0, 20, 1, 2, 3, 4, 5, 6]
}

test "a manifest reads back, whatever follows it" (errors: Errors, shape: Shape, stream: List<u8>) {
  manifest = manifest_of(errors, shape)
  expect decode(layout, manifest.encode() + stream) == manifest
}

test "a manifest that's cut short or impossible is refused" {
  bytes = manifest_of([9, 5]).encode()
  for size in 0..bytes.size { expect decode(layout, bytes[..size]) is none }

  // No height, two channels, no layers, no need, no rows, too many rows, and needs out of order.
  for (at, value) in [(3, 0), (4, 2), (5, 0), (7, 0), (9, 0), (8, 3), (17, 10)] {
    var damaged = copy bytes
    damaged[at] = u8(value)
    expect decode(layout, damaged) is none
  }
}

test "a layer that doesn't help isn't shown" {
  manifest = manifest_of([90, 50, 51, 50, 20])
  expect manifest.shown_layer(each(0, 9)) is none
  expect manifest.shown_layer(each(10, 19)) == 0
  expect manifest.shown_layer(each(20, 30, 49)) == 1
  expect manifest.shown_layer(each(50, 300)) == 4
}
