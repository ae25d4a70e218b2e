// Turns a picture into bands of wavelet coefficients, from its rough form to its finest detail.
//
// Each level is a grid half as wide and high as the one before, and all of them share one list. A
// row of a level holds each channel in turn, with its low half first:
//
//   even rows   smooth     vertical     smooth     vertical   …
//   odd rows    horizontal diagonal     horizontal diagonal   …
//
// A level's smooth part is the picture that the next level splits, so only the last one is a band.
// The others are working space, and drawing a picture allocates little but the picture.
import ./colors
import ./lifting { Strip, low_size }
import ./picture { Picture, Shape }

// Levels are added until the smooth part is no more than this wide and high.
const smallest_side = 4

// Each thread takes this many rows at a time.
const strip_height = 64

// The direction of the edges that a band holds, and where it is in its level.
pub table Orientation | is_right_half: Bool | is_odd_row: Bool {
  smooth              | false               | false
  vertical            | true                | false
  horizontal          | false               | true
  diagonal            | true                | true
}

// Coefficient (x, y) is at `start + y * stride + x`. Level 0 is the finest. An error of 1 in a
// coefficient adds about the square of `weight` to the picture's squared error.
pub data Band {
  channel: Int,
  level: Int,
  orientation: Orientation,
  width: Size,
  height: Size,
  start: Size,
  stride: Size,
  weight: F64,
}

data Level { start: Size, width: Size, height: Size, channels: Size }

fn Level.row_size(self) -> Size { @width * @channels }
fn Level.end(self) -> Size { @start + @row_size() * @height }

fn levels_of(shape: Shape) -> List<Level> {
  var levels = List<Level>()
  var start: Size = 0
  var width: Size = shape.width
  var height: Size = shape.height
  loop {
    level = Level { start, width, height, channels: shape.color.channels }
    levels.push(level)
    (start, width, height) = (level.end(), low_size(width), low_size(height))
    if max(width, height) <= smallest_side { return levels }
  }
}

// Lists the bands that aren't empty, coarsest first.
pub fn bands_of(shape: Shape) -> List<Band> {
  levels = levels_of(shape)
  var bands = List<Band>()
  for number in reverse 0..levels.size {
    for orientation in Orientation.all {
      if orientation == :smooth and number < levels.size - 1 { continue }
      for channel in 0..shape.color.channels {
        bands.push(band_at(levels, number, orientation, channel))
      }
    }
  }

  bands.retain(band => band.width > 0 and band.height > 0)
  bands
}

fn band_at(levels: [Level], number: Int, orientation: Orientation, channel: Int) -> Band {
  level = levels[number]
  left = if orientation.is_right_half { low_size(level.width) } else { 0 }
  top = Int(orientation.is_odd_row)

  // A side that's one pixel long isn't filtered. Each high pass takes the place of a low one.
  passes = levels[..number + 1].sum(each => Int(each.width > 1) + Int(each.height > 1))
  high_passes = Int(orientation.is_right_half) + top
  Band {
    channel,
    level: number,
    orientation,
    width: if orientation.is_right_half { level.width - left } else { low_size(level.width) },
    height: low_size(level.height - top),
    start: level.start + top * level.row_size() + channel * level.width + left,
    stride: 2 * level.row_size(),
    weight: F64(
      power(1.0 / lifting.low_gain, high_passes) * power(lifting.low_gain, passes - high_passes)
    ),
  }
}

// Plain multiplication gives the same bits on every machine, which the sender and receiver need.
fn power(base: F64, exponent: Int) -> F64 {
  var product = 1.0
  for _ in 0..exponent { product *= base }
  product
}

pub type Pyramid { pub readonly shape: Shape, levels: List<Level>, pub values: List<F32> }

// Returns the coefficients of a picture that's all middle gray.
pub fn Pyramid.blank(shape: Shape) -> Pyramid {
  levels = levels_of(shape)
  Pyramid { shape, levels, values: List.filled(levels[levels.size - 1].end(), F32(0)) }
}

pub fn Pyramid.of(original: Picture) -> Pyramid {
  Pyramid { shape, levels, values: blank } = Pyramid.blank(original.shape)
  var values = blank
  analyze(levels[0], edit values[..levels[0].end()], (y, edit row) => {
    colors.split(shape.color, original.samples.chunk(y, row.size), edit row)
  })

  for number in 1..levels.size {
    (finer, level) = (levels[number - 1], levels[number])
    analyze_smooth_part(
      finer,
      values[finer.start..level.start],
      level,
      edit values[level.start..level.end()],
    )
  }

  Pyramid { shape, levels, values }
}

// Returns the picture that the bands describe. It leaves the bands as they were.
pub fn Pyramid.draw(edit self) -> Picture {
  for number in reverse 1..@levels.size {
    (finer, level) = (@levels[number - 1], @levels[number])
    restore_smooth_part(
      finer,
      edit @values[finer.start..level.start],
      level,
      @values[level.start..level.end()],
    )
  }

  (finest, color) = (@levels[0], @shape.color)
  var samples = List.filled(@shape.sample_count(), u8(0))
  synthesize(finest, @values[..finest.end()], edit samples, finest.row_size(), (row, edit out) => {
    colors.join(color, row, edit out)
  })

  Picture { shape: @shape, samples }
}

fn analyze_smooth_part(finer: Level, finer_values: [F32], level: Level, edit values: [F32]) {
  analyze(level, edit values, (y, edit row) => {
    source = finer_values.chunk(2 * y, finer.row_size())
    for channel in 0..level.channels {
      row.chunk(channel, level.width).copy_from(source.chunk(channel, finer.width)[..level.width])
    }
  })
}

fn restore_smooth_part(finer: Level, edit finer_values: [F32], level: Level, values: [F32]) {
  synthesize(level, values, edit finer_values, 2 * finer.row_size(), (row, edit out) => {
    for channel in 0..level.channels {
      out.chunk(channel, finer.width)[..level.width].copy_from(row.chunk(channel, level.width))
    }
  })
}

fn Level.strip(self, first: Size) -> Strip {
  Strip { first, end: min(first + strip_height, @height), height: @height, row_size: @row_size() }
}

// Fills in a level from the rows that `load` gives.
inline fn analyze(level: Level, edit values: [F32], load: pure fn(Int, edit [F32])) {
  row_size = level.row_size()
  values.parallel_chunks(strip_height * row_size, (start, edit rows) => {
    strip = level.strip(start / row_size)
    var source = List.filled(row_size, F32(0))
    lifting.analysis.down(
      strip,
      (y, edit row) => {
        load(y, edit source)
        for channel in 0..level.channels {
          lifting.separate(source.chunk(channel, level.width), edit row.chunk(channel, level.width))
          lifting.analysis.along(edit row.chunk(channel, level.width))
        }
      },
      (y, row) => rows.chunk(y - strip.first, row_size).copy_from(row),
    )
  })
}

// Undoes `analyze`. `store` gets each row, and that row's `stride` items of `out`.
inline fn synthesize<T: Plain>(
  level: Level,
  values: [F32],
  edit out: [T],
  stride: Size,
  store: pure fn([F32], edit [T]),
) {
  row_size = level.row_size()
  out.parallel_chunks(strip_height * stride, (start, edit rows) => {
    strip = level.strip(start / stride)
    var restored = List.filled(row_size, F32(0))
    lifting.synthesis.down(
      strip,
      (y, edit row) => {
        row.copy_from(values.chunk(y, row_size))
        for channel in 0..level.channels {
          lifting.synthesis.along(edit row.chunk(channel, level.width))
        }
      },
      (y, row) => {
        for channel in 0..level.channels {
          lifting.interleave(
            row.chunk(channel, level.width),
            edit restored.chunk(channel, level.width),
          )
        }

        store(restored, edit rows.chunk_up_to(y - strip.first, stride))
      },
    )
  })
}
