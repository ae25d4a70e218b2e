// Pictures and words for other modules' tests.
import random
import ./picture { Color, Picture, Shape, Side }
import ./words { Comments, Words }

pub type SmallSide = Int where 1 <= it <= 20
pub type Subject = scene | noise | checks | white | middle_gray
pub data Sample { width: SmallSide, height: SmallSide, color: Color, subject: Subject, seed: u8 }

pub fn Sample.picture(self) -> Picture { painted(@width, @height, @color, @subject, @seed) }

pub fn painted(width: Side, height: Side, color: Color, subject: Subject, seed: u8 = 0) -> Picture {
  shape = Shape { width, height, color }
  var rng = random.new(seed)
  samples = List.filled_by(shape.sample_count(), at => {
    (x, y, channel) = (at / color.channels % width, at / shape.row_size(), at % color.channels)
    u8(match subject {
      :scene => {
        is_sun = (3 * x - width).pow(2) + (3 * y - height).pow(2) < width * height / 2
        sky = 30 + 40 * channel + 90 * y / height + 30 * x / width
        rng.below(12) + if is_sun { 240 - 70 * channel } else { sky }
      }
      :noise => rng.below(256)
      :checks => 255 * ((x + y + channel) % 2)
      :white => 255
      :middle_gray => 128
    })
  })

  Picture { shape, samples }
}

// Takes lines such as "Credit: Pool".
pub fn words_of(lines: Str) -> Words {
  var found = Comments {}
  for line in lines.lines() { found.read_line(line) }
  expect found.words.kinds().size == lines.lines().size
  found.words
}
