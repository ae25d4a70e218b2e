// The start of the first layer, which describes the picture and all the layers. Both the receiver
// and the table go by it, to say what a number of arrivals yields. Numbers are big-endian.
//
//   2 bytes   the width
//   2 bytes   the height
//   1 byte    the number of channels, 1 or 3
//   1 byte    the number of layers, and then for each:
//     2 bytes   how many packets it needs
//     2 bytes   its rows
//     6 bytes   the squared error of the picture that's drawn from the stream up to its end
import cursor
import ./packet { Allowance, Count }
import ./picture { Color, Shape }
import ./plan { Layer, Plan, Rows }

// The largest picture's error is below 2^46.
pub type SquaredError = Int where 0 <= it < 1 << 48

pub data Manifest { shape: Shape, plan: Plan, errors: List<SquaredError> }
  where errors.size == plan.layers.size

// Returns the layer at whose end the picture is drawn, or none if too few packets have arrived.
// That's the last one that they recover, except that a few more bytes can make a picture slightly
// worse. Such a layer is only shown as part of a later one.
pub fn Manifest.shown_layer(self, arrivals: Int) -> Size? {
  claim (result is none) == (arrivals < @plan.layers[0].need)
  claim if result is some(shown) {
    shown < @errors.size
      and @plan.layers[shown].need <= arrivals
      and every other in 0..@errors.size {
        if @plan.layers[other].need <= arrivals { @errors[shown] <= @errors[other] }
      }
  }

  if arrivals < @plan.layers[0].need { return none }

  var shown: Size = 0
  for at in 1..@errors.size {
    if @plan.layers[at].need <= arrivals and @errors[at] < @errors[shown] { shown = at }
  }

  shown
}

// More packets never lose the picture, and never give one that was measured to be worse.
pub proof fn more_packets_never_hurt(manifest: Manifest, fewer: Int, more: Int) {
  require fewer <= more

  claim if manifest.shown_layer(fewer) is some(before) {
    manifest.shown_layer(more) is some(after) and manifest.errors[after] <= manifest.errors[before]
  }
}

pub fn Manifest.encode(self) -> List<u8> {
  claim result.size == plan.manifest_size(@plan.layers.size)

  var bytes = List<u8>()
  bytes.put_be16(u16(@shape.width))
  bytes.put_be16(u16(@shape.height))
  bytes.push(u8(@shape.color.channels))
  bytes.push(u8(@plan.layers.size))
  for at, layer in @plan.layers {
    bytes.put_be16(u16(layer.need))
    bytes.put_be16(u16(layer.rows))
    bytes.extend(u64(@errors[at]).be_bytes()[2..])
  }

  bytes
}

// Reads the manifest that a message starts with. Returns none if it isn't one that could be sent.
pub fn decode(allowance: Allowance, message: [u8]) -> Manifest? {
  claim never panics

  var input = cursor.new(message)
  read(allowance, edit input) catch _ { none }  // The message ended too soon.
}

fn read(allowance: Allowance, edit input: cursor.Cursor) -> Manifest? {
  (width, height, channels) = (input.be16(), input.be16(), input.u8())
  color = try Color.all.first_where(each => each.channels == channels)
  shape = try Shape.checked(width, height, color)
  var layers = List<Layer>(), errors = List<SquaredError>()
  for _ in 0..input.u8() {
    need = try Count.of(Int(input.be16()))
    rows = try Rows.of(Int(input.be16()))
    layers.push(Layer { need, rows })
    errors.push(try SquaredError.of(input.be_uint(6)))
  }

  Manifest { shape, plan: try Plan.checked(allowance, layers), errors }
}
