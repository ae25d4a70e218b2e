type Few = Int where 1 <= it <= 80
type SmallSize = Int where 32 <= it <= 160
type WholePercent = Int where 0 <= it <= 99

// As in a photograph, the first bytes are worth far more than the last.
fn falling_gains(size: Int) -> List<F64> {
  List.filled_by(size + 1, bytes => 1000.0 - 1000.0 / (1.0 + F64(bytes) / 4.0).pow(0.8))
}

// The plain version goes through each number of arrivals, and sees what it would yield.
fn expected_gain(layers: [Layer], count: Int, odds: Odds, gains: [F64]) -> F64 {
  var total = 0.0
  for arrivals in 0..=count {
    message =
      layers.filter(layer => layer.need <= arrivals).sum(layer => 2 * layer.rows * layer.need)
    size = (message - 6 - 10 * layers.size).clamp(0, gains.size - 1)
    total += gains[size] * (odds.of_fewer_than(arrivals + 1) - odds.of_fewer_than(arrivals))
  }

  total
}

test "for any gains, the plan is as good as every equal protection" (
  count: Few,
  size: SmallSize,
  percent: WholePercent,
  steps: List<i8>,
) {
  var gains: List<F64> = [0.0]
  for step in steps {
    for _ in 0..20 { gains.push(gains[gains.size - 1] + F64(step) + 100.0) }
  }

  odds = Odds.new(count, F64(percent))
  layers = choose(Layout { count, size }, odds, gains).layers
  rows = (size - 16) / 2
  expect layers.sum(layer => layer.rows) == rows
  gain = expected_gain(layers, count, odds, gains)
  for need in 1..=count {
    expect gain >= expected_gain([Layer { need, rows }], count, odds, gains) - 1e-6
  }
}

test "on four packets, the expected error is within 1% of the best of all plans" {
  set_time_limit(120s)
  layout = Layout { count: 4, size: 96 }
  (odds, gains) = (Odds.new(4, each(2.0, 10.0, 30.0, 60.0)), falling_gains(320))
  var best = 0.0
  for a in 0..=40 {
    for b in 0..=40 - a {
      for c in 0..=40 - a - b {
        var layers = List<Layer>()
        for at, rows in [a, b, c, 40 - a - b - c] {
          if rows > 0 { layers.push(Layer { need: at + 1, rows }) }
        }

        if plan.holds_manifest(layers) { best = max(best, expected_gain(layers, 4, odds, gains)) }
      }
    }
  }

  chosen = expected_gain(choose(layout, odds, gains).layers, 4, odds, gains)
  expect 1000.0 - chosen <= 1.01 * (1000.0 - best)
}

fn layers_for(percent: F64, stream_size: Int) -> List<Layer> {
  choose(
    Layout { count: 100, size: 516 },
    Odds.new(100, percent),
    falling_gains(stream_size),
  ).layers
}

test "with no loss there's no repair data" {
  expect layers_for(0.0, 50_000) == [Layer { need: 100, rows: 250 }]
}

test "the rough form survives far more than the estimated loss" {
  layers = layers_for(10.0, 50_000)
  expect layers.size >= 3 and layers[0].need <= 60

  // A row's expected bytes peak at a need of 78 here, and the rungs are 4 apart.
  expect 74 < layers[layers.size - 1].need <= 78
}

test "more loss buys more repair data" {
  repair = [5.0, 20.0, 50.0].map(
    percent => layers_for(percent, 50_000).sum(layer => layer.repair_bytes(100))
  )
  expect repair[0] < repair[1] < repair[2]
}

test "room that a short stream doesn't need goes to repair data" {
  expect layers_for(each(0.0, 10.0), 400) == [Layer { need: 1, rows: 250 }]
}

// That it ends is proved, but not that it ends soon.
test "the search ends, for any estimate and any floats as gains" (
  count: Few,
  size: SmallSize,
  percent: loss.Percent,
  steps: List<F64>,
) {
  odd = each(0.0, F64.infinity(), -F64.infinity(), F64.infinity() * 0.0)
  gains = (steps + [odd] + steps).flat_map(gain => List.filled(20, gain))
  expect choose(Layout { count, size }, Odds.new(count, percent), gains).layers.size > 0
}

type ShortWords = Int where 9 <= it <= 300

test "beside words, the plan is as good as every equal protection that lets them arrive in time" (
  count: Few,
  size: SmallSize,
  percent: WholePercent,
  words_size: ShortWords,
  most: Few,
) {
  set_time_limit(120s)
  (allowance, words_in) = (Allowance { count, size }, min(most, count))
  if plan.beside_words(allowance, words_size, words_in) is none { return }

  (odds, gains) = (Odds.new(count, F64(percent)), falling_gains(2000))
  chosen = choose_with_words(allowance, odds, gains, words_size, words_in)
  word_rows = chosen.layout.word_rows
  expect 2 * word_rows * min(words_in, chosen.layers[0].need) >= words_size
  expect chosen.layers.sum(layer => layer.rows) + word_rows == (size - 20) / 2

  gain = expected_gain(chosen.layers, count, odds, gains)
  for need in 1..=count {
    rows = (size - 20) / 2 - words_size.ceil_div(2 * min(need, words_in))
    if rows * need < 8 { continue }
    expect gain >= expected_gain([Layer { need, rows }], count, odds, gains) - 1e-6
  }
}

test "room that a short stream doesn't need protects the words too" {
  odds = Odds.new(100, each(0.0, 10.0))
  chosen = choose_with_words(Allowance { count: 100, size: 516 }, odds, falling_gains(400), 60, 100)
  expect chosen.layers == [Layer { need: 1, rows: 218 }]
}

test "words may leave the picture just its manifest" {
  allowance = Allowance { count: 4, size: 32 }
  chosen = choose_with_words(allowance, Odds.new(4, 50.0), falling_gains(400), 32, 4)
  expect chosen.layers == [Layer { need: 4, rows: 2 }]
}
