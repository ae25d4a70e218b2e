type Few = Int where 1 <= it <= 30
type WholePercent = Int where 0 <= it <= 99

// The plain version sends a packet at a time. Each is lost as often as those before it were,
// counting the 20 trial packets.
fn chances_of_arrivals(count: Int, percent: Int) -> List<F64> {
  var chances: List<F64> = [1.0]
  for sent in 0..count {
    var next = List.filled(sent + 2, 0.0)
    for arrived, chance in chances {
      rate = (F64(sent - arrived) + F64(percent) / 5.0) / F64(sent + 20)
      next[arrived] += chance * rate
      next[arrived + 1] += chance * (1.0 - rate)
    }

    chances = next
  }

  chances
}

test "the odds match a packet-by-packet model" (count: Few, percent: WholePercent) {
  odds = Odds.new(count, F64(percent))
  chances = chances_of_arrivals(count, percent)
  for arrivals in 0..=count + 1 {
    expect (odds.of_fewer_than(arrivals) - chances[..arrivals].sum()).abs() < 1e-9
  }
}

test "the mean loss is the estimate, even at the extremes" {
  (count, percent) = (each(1, 65_535), each(0.0, 1e-300, 10.0, 99.99999999999999))
  odds = Odds.new(count, percent)
  var mean = 0.0
  for arrivals in 1..=count { mean += odds.of_at_least(arrivals) }
  expect (100.0 * mean / F64(count) - (100.0 - percent)).abs() < 1e-6
}
