// Decides where the layers end and how much repair data each gets, so that the error that the
// receiver can expect is as small as the search can make it.
//
// It starts from the best plan that protects everything equally. Around that plan's need it sets up
// a ladder of other needs, and moves rows between the rungs for as long as that helps. Each rung
// that ends up with rows is a layer.
import ./loss { Odds }
import ./packet { Allowance, Count }
import ./plan { Layer, Plan }

// `gains[n]` is how much the stream's first n bytes improve the picture. The last is for all of it.
pub fn choose(allowance: Allowance, odds: Odds, gains: [F64]) -> Plan {
  require gains.size > 0

  claim result.allowance == allowance

  rows = plan.rows_in(allowance)
  all_needs = List.filled_by(allowance.count, at => at + 1)
  equal_need = all_needs.min_by(need => expected_shortfall([Layer { need, rows }], odds, gains))
    else panic("there's at least one packet")

  // Past this need, a row is expected to deliver fewer bytes, and less surely too.
  fullest_need = all_needs.max_by(need => F64(need) * odds.of_at_least(need))
    else panic("there's at least one packet")

  var ladder = Ladder.new(equal_need, max(equal_need, fullest_need), rows)
  while ladder.improve(rows, odds, gains) {}
  Plan.checked(allowance, ladder.layers()) else panic("the search only moves between valid plans")
}

// Returns how much of the whole stream's gain the receiver can expect to miss.
fn expected_shortfall(layers: [Layer], odds: Odds, gains: [F64]) -> F64 {
  var shortfall = 0.0, gain_so_far = 0.0
  for at, size in plan.stream_sizes(layers) {
    gain = gains[min(size, gains.size - 1)]
    shortfall += (gain - gain_so_far) * odds.of_fewer_than(layers[at].need)
    gain_so_far = gain
  }

  shortfall + (gains[gains.size - 1] - gain_so_far)
}

data Rung { need: Count, rows: Size }
type Ladder { rungs: List<Rung> }

// Spaces the rungs evenly from 1 to `top`, with one at `start`, which gets all the rows.
fn Ladder.new(start: Count, top: Count, rows: Size) -> Ladder {
  spacing = top.ceil_div(plan.max_layers)
  var rungs = List<Rung>()
  for need in (start - 1) % spacing + 1..=top by spacing {
    rungs.push(Rung { need, rows: if need == start { rows } else { 0 } })
  }

  Ladder { rungs }
}

fn Ladder.layers(self) -> List<Layer> {
  @rungs.filter(rung => rung.rows > 0).map(rung => Layer { need: rung.need, rows: rung.rows })
}

// Makes every move that helps, large ones first, and returns whether there was any.
fn Ladder.improve(edit self, rows: Size, odds: Odds, gains: [F64]) -> Bool {
  start = expected_shortfall(@layers(), odds, gains)
  var best = start, step = rows
  while step > 0 {
    for from in 0..@rungs.size {
      for to in 0..@rungs.size {
        moved = min(step, @rungs[from].rows)
        if moved == 0 or from == to { continue }

        @move(moved, from, to)
        layers = @layers()
        shortfall = if plan.holds_manifest(layers) {
          expected_shortfall(layers, odds, gains)
        } else {
          F64.infinity()
        }

        if shortfall < best { best = shortfall } else { @move(moved, to, from) }
      }
    }

    step = step * 2 / 3
  }

  best < start
}

fn Ladder.move(edit self, rows: Size, from: Int, to: Int) {
  @rungs[from].rows -= rows
  @rungs[to].rows += rows
}
