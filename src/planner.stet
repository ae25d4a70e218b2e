// Decides where the layers end and how much repair data each gets, so that the error that the
// receiver can expect is as small as the search can make it.
//
// It starts from the best plan that protects everything equally. Around that plan's need it sets up
// a ladder of other needs, and moves rows between the rungs for as long as that helps. Each rung
// that ends up with rows is a layer.
import ./loss { Odds }
import ./packet { Allowance, Count, Layout }
import ./plan { Layer, Plan, WordsSize }

// `gains[n]` is how much the stream's first n bytes improve the picture. The last is for all of it.
// No layer needs fewer packets than `least_need`.
pub fn choose(layout: Layout, odds: Odds, gains: [F64], least_need: Count = 1) -> Plan {
  require gains.size > 0
  proved require odds.covers(layout.count) and plan.holds_picture(layout)
  proved require least_need <= layout.count

  // There's only one chance to send, so no gains or odds, even NaNs, may leave it without a plan.
  claim never panics
  claim terminates
  claim result.layout == layout
  claim result.layers.sum(layer => layer.rows) == plan.rows_in(layout)
  claim result.layers[0].need >= least_need

  // Words may have left too few rows for one packet to hold a manifest.
  rows = plan.rows_in(layout)
  bottom = max(least_need, plan.manifest_size(1).ceil_div(plan.row_bytes * rows))
  all_needs = List.filled_by(layout.count - bottom + 1, at => bottom + at)
  equal_need = all_needs.min_by(need => expected_shortfall([Layer { need, rows }], odds, gains))
    else panic("there's at least one packet")

  prove every need in all_needs { bottom <= need <= layout.count }

  // Past this need, a row is expected to deliver fewer bytes, and less surely too.
  fullest_need = all_needs.max_by(need => F64(need) * odds.of_at_least(need))
    else panic("there's at least one packet")

  var ladder = Ladder.new(bottom, equal_need, max(equal_need, fullest_need), rows)
  while ladder.improve(layout, odds, gains) {
    invariant ladder.is_valid(layout)
    decreases rank(expected_shortfall(ladder.layers(), odds, gains))
  }

  Plan.checked(layout, ladder.layers()) else panic("the search only moves between valid plans")
}

// Plans the picture beside `size` bytes of words, which its first layer's packets have to give, and
// so do any `words_in`. The fewer rows the words get, the more packets that layer has to need, so
// this tries each number of rows that could be of use.
pub fn choose_with_words(
  allowance: Allowance,
  odds: Odds,
  gains: [F64],
  size: WordsSize,
  words_in: Count,
) -> Plan {
  require gains.size > 0
  proved require odds.covers(allowance.count) and words_in <= allowance.count
  proved require any need in 1..=words_in { plan.fits_words(allowance, size, need) }

  claim never panics
  claim terminates
  claim result.layout.count == allowance.count and result.layout.size == allowance.size
  claim 2 * result.layout.word_rows * min(words_in, result.layers[0].need) >= size

  var plans = List<Plan>()
  for need in 1..=words_in {
    invariant every each in plans {
      2 * each.layout.word_rows * min(words_in, each.layers[0].need) >= size
    }

    left = plan.beside_words(allowance, size, need) else continue
    if plans.last()?.layout != left { plans.push(choose(left, odds, gains, least_need: need)) }
  }

  plans.min_by(each => (expected_shortfall(each.layers, odds, gains), each.layers[0].need))
    else panic("the words fit")
}

// Returns how much of the whole stream's gain the receiver can expect to miss.
fn expected_shortfall(layers: [Layer], odds: Odds, gains: [F64]) -> F64 {
  proved require gains.size > 0 and layers.size <= plan.max_layers and plan.holds_manifest(layers)
  proved require any count: Count {
    odds.covers(count) and every layer in layers { layer.need <= count }
  }

  claim never panics

  var shortfall = 0.0, gain_so_far = 0.0
  for at, size in plan.stream_sizes(layers) {
    gain = gains[min(size, gains.size - 1)]
    shortfall += (gain - gain_so_far) * odds.of_fewer_than(layers[at].need)
    gain_so_far = gain
  }

  shortfall + (gains[gains.size - 1] - gain_so_far)
}

// Numbers the floats in order. There are only so many, so a search that always improves has to end.
spec fn rank(value: F64) -> Int {
  bits = Int(value.bits())
  if bits < 1 << 63 { (1 << 63) + bits } else { (1 << 64) - 1 - bits }
}

type RungRows = Int where 0 <= it <= 65_535
data Rung { need: Count, rows: RungRows }

type Ladder { rungs: List<Rung> }
  claim @rungs.size <= plan.max_layers
  claim every later in 0..@rungs.size {
    every earlier in 0..later { @rungs[earlier].need < @rungs[later].need }
  }

// Says that the rungs share out all of a packet's rows.
spec fn Ladder.fills(self, layout: Layout) -> Bool {
  @rungs.sum(rung => rung.rows) == plan.rows_in(layout)
    and every rung in @rungs { rung.need <= layout.count }
}

spec fn Ladder.is_valid(self, layout: Layout) -> Bool {
  @fills(layout) and plan.holds_manifest(@layers())
}

// Spaces the rungs evenly from `bottom` to `top`, with one at `start`, which gets all the rows.
fn Ladder.new(bottom: Count, start: Count, top: Count, rows: Size) -> Ladder {
  proved require bottom <= start <= top and 1 <= rows <= 65_535
  claim never panics
  claim every rung in result.rungs { bottom <= rung.need <= top }
  claim result.rungs.sum(rung => rung.rows) == rows
  claim result.layers() == [Layer { need: start, rows }]

  spacing = (top - bottom + 1).ceil_div(plan.max_layers)
  (below, above) = ((start - bottom) / spacing, (top - start) / spacing)
  var rungs =
    List.filled_by(below + 1 + above, at => Rung { need: start + (at - below) * spacing, rows: 0 })
  rungs[below].rows = rows
  proof one_rung(rungs, below)
  Ladder { rungs }
}

proof fn one_rung(rungs: [Rung], at: Int) {
  require 0 <= at < rungs.size,
    every other in 0..rungs.size { (rungs[other].rows > 0) == (other == at) }
  claim rungs.filter(rung => rung.rows > 0) == [rungs[at]]
}

fn Ladder.layers(self) -> List<Layer> {
  claim never panics
  claim result.size <= @rungs.size
  claim result.sum(layer => layer.rows) == @rungs.sum(rung => rung.rows)
  claim every layer in result {
    any rung in @rungs { rung.need == layer.need }
  }

  claim every at in 1..result.size { result[at - 1].need < result[at].need }

  @rungs.filter(rung => rung.rows > 0).map(rung => Layer { need: rung.need, rows: rung.rows })
}

// Makes every move that helps, large ones first, and returns whether there was any.
fn Ladder.improve(edit self, layout: Layout, odds: Odds, gains: [F64]) -> Bool {
  proved require @is_valid(layout) and odds.covers(layout.count) and gains.size > 0
  claim never panics
  claim @is_valid(layout)
  claim if result {
    rank(expected_shortfall(@layers(), odds, gains))
      < rank(expected_shortfall((old self).layers(), odds, gains))
  }

  start = expected_shortfall(@layers(), odds, gains)
  var best = start, step = plan.rows_in(layout)
  while step > 0 {
    // The ladder is always a valid plan, and `best` is its shortfall.
    invariant @is_valid(layout)
    invariant identical(best, expected_shortfall(@layers(), odds, gains))

    for from in 0..@rungs.size {
      for to in 0..@rungs.size {
        invariant @is_valid(layout) and @rungs.size == old @rungs.size
        invariant identical(best, expected_shortfall(@layers(), odds, gains))

        moved = min(step, @rungs[from].rows)
        if moved == 0 or from == to { continue }

        @move(moved, from, to)
        layers = @layers()
        shortfall = if plan.holds_manifest(layers) {
          expected_shortfall(layers, odds, gains)
        } else {
          F64.infinity()
        }

        if shortfall < best { best = shortfall } else { @move(moved, to, from) }
      }
    }

    step = step * 2 / 3
  }

  best < start
}

fn Ladder.move(edit self, rows: Size, from: Int, to: Int) {
  proved require 0 <= from < @rungs.size and 0 <= to < @rungs.size and from != to
  proved require rows <= @rungs[from].rows and @rungs.sum(rung => rung.rows) <= 65_535
  claim never panics

  @rungs[from].rows -= rows
  @rungs[to].rows += rows
}
