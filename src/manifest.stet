// The start of the first layer, which describes the picture and all the layers. Both the receiver
// and the table go by it, to say what a number of arrivals yields. Numbers are big-endian.
//
//   2 bytes   the width
//   2 bytes   the height
//   1 byte    the number of channels, 1 or 3
//   1 byte    the number of layers, and then for each:
//     2 bytes   how many packets it needs
//     2 bytes   its rows
//     6 bytes   the squared error of the picture that's drawn from the stream up to its end
import cursor
import ./packet { Count, Layout }
import ./payloads
import ./picture { Color, Shape }
import ./plan { Layer, Plan, Rows }

// The largest picture's error is below 2^46.
pub type SquaredError = Int where 0 <= it < 1 << 48

pub data Manifest { shape: Shape, plan: Plan, errors: List<SquaredError> }
  where errors.size == plan.layers.size

// Returns the layer at whose end the picture is drawn, or none if too few packets have arrived.
// That's the last one that they recover, except that a few more bytes can make a picture slightly
// worse. Such a layer is only shown as part of a later one.
pub fn Manifest.shown_layer(self, arrivals: Int) -> Size? {
  claim (result is none) == (arrivals < @plan.layers[0].need)
  claim if result is some(shown) {
    shown < @errors.size
      and @plan.layers[shown].need <= arrivals
      and every other in 0..@errors.size {
        if @plan.layers[other].need <= arrivals { @errors[shown] <= @errors[other] }
      }
  }

  // Of equally good layers, it's the earliest.
  claim if result is some(shown) {
    every earlier in 0..shown { @errors[earlier] > @errors[shown] }
  }

  if arrivals < @plan.layers[0].need { return none }

  var shown: Size = 0
  for at in 1..@errors.size {
    if @plan.layers[at].need <= arrivals and @errors[at] < @errors[shown] { shown = at }
  }

  shown
}

// The picture's stream up to the end of a layer, in a message that starts with this manifest.
pub spec fn Manifest.stream_up_to(self, layer: Size, message: [u8]) -> [u8] {
  require layer < @plan.layers.size

  range_list(plan.manifest_size(@plan.layers.size), plan.bytes_before(@plan.layers, layer + 1))
    .map(at => payloads.padded(message, at))
}

// More packets never lose the picture, and never give one that was measured to be worse.
pub proof fn more_packets_never_hurt(manifest: Manifest, fewer: Int, more: Int) {
  require fewer <= more

  claim if manifest.shown_layer(fewer) is some(before) {
    manifest.shown_layer(more) is some(after) and manifest.errors[after] <= manifest.errors[before]
  }
}

// Says that the message starts with this manifest, in the format above.
pub spec fn Manifest.starts(self, message: [u8]) -> Bool {
  message.size >= 6 + 10 * @errors.size
    and has_header(message, self)
    and every at in 0..@errors.size { has_entry(message, at, @plan.layers[at], @errors[at]) }
}

spec fn has_header(message: [u8], manifest: Manifest) -> Bool {
  message.size >= 6
    and big_endian(message[0..2]) == manifest.shape.width
    and big_endian(message[2..4]) == manifest.shape.height
    and message[4] == manifest.shape.color.channels
    and message[5] == manifest.errors.size
}

spec fn has_entry(message: [u8], at: Int, layer: Layer, error: Int) -> Bool {
  start = 6 + 10 * at
  0 <= at
    and start + 10 <= message.size
    and big_endian(message[start..start + 2]) == layer.need
    and big_endian(message[start + 2..start + 4]) == layer.rows
    and big_endian(message[start + 4..start + 10]) == error
}

pub fn Manifest.encode(self) -> List<u8> {
  claim result.size == plan.manifest_size(@plan.layers.size)
  claim @starts(result)

  var bytes = List<u8>()
  bytes.put_be16(u16(@shape.width))
  bytes.put_be16(u16(@shape.height))
  bytes.push(u8(@shape.color.channels))
  bytes.push(u8(@plan.layers.size))
  for at, layer in @plan.layers {
    invariant bytes.size == 6 + 10 * at and has_header(bytes, self)
    invariant every done in 0..at { has_entry(bytes, done, @plan.layers[done], @errors[done]) }

    bytes.put_be16(u16(layer.need))
    bytes.put_be16(u16(layer.rows))
    bytes.extend(u64(@errors[at]).be_bytes()[2..])
  }

  bytes
}

// Reads the manifest that a message starts with. Returns none if it isn't one that could be sent.
pub fn decode(layout: Layout, message: [u8]) -> Manifest? {
  claim never panics
  claim every sent: Manifest {
    if sent.plan.layout == layout and sent.starts(message) { result == sent }
  }

  var input = cursor.new(message)
  read(layout, edit input) catch _ { none }  // The message ended too soon.
}

fn read(layout: Layout, edit input: cursor.Cursor) -> Manifest? {
  claim every sent: Manifest {
    if sent.plan.layout == layout and sent.starts(old input.rest) { succeeds and result == sent }
  }

  (width, height, channels) = (input.be16(), input.be16(), input.u8())
  color = try Color.all.first_where(each => each.channels == channels)
  shape = try Shape.checked(width, height, color)
  var layers = List<Layer>(), errors = List<SquaredError>()
  count = input.u8()
  for at in 0..Int(count) {
    invariant 6 + 10 * at <= old input.rest.size and input.rest == (old input.rest)[6 + 10 * at..]
    invariant every sent: Manifest {
      if sent.starts(old input.rest) {
        count == sent.errors.size
          and layers == sent.plan.layers[..at]
          and errors == sent.errors[..at]
      }
    }

    (need, rows, error) = (Int(input.be16()), Int(input.be16()), input.be_uint(6))
    prove every sent: Manifest {
      if sent.starts(old input.rest) {
        has_entry(old input.rest, at, sent.plan.layers[at], sent.errors[at])
          and need == sent.plan.layers[at].need
          and rows == sent.plan.layers[at].rows
          and error == sent.errors[at]
      }
    }

    layers.push(Layer { need: try Count.of(need), rows: try Rows.of(rows) })
    errors.push(try SquaredError.of(error))
  }

  Manifest { shape, plan: try Plan.checked(layout, layers), errors }
}

// A manifest reads back as it was written, whatever follows it.
pub proof fn reads_back(sent: Manifest, message: [u8]) {
  claim if message.starts_with(sent.encode()) { decode(sent.plan.layout, message) == sent }
}
