// How many packets are likely to arrive, given an estimate of the loss.
//
// The true rate is seldom the estimate, and it's the bad days that a rough picture is protected
// for. So the rate is itself uncertain, which makes the count of lost packets beta-binomial.
import ./packet { Count }

pub type Percent = F64 where 0.0 <= it < 100.0, "has to be at least 0 and below 100"

// The estimate is trusted as much as a count over this many packets would be.
const trial_packets = 20.0

// `fewer_than[n]` is the chance that fewer than n packets arrive. Tiny chances keep their
// precision.
pub type Odds { fewer_than: List<F64> }

pub fn Odds.new(count: Count, loss: Percent) -> Odds {
  claim result.covers(count)

  weights = arrival_weights(count, loss)
  total = weights.sum()
  var fewer_than: List<F64> = [0.0], sum = 0.0
  for weight in weights {
    sum += weight
    fewer_than.push(sum / total)
  }

  Odds { fewer_than }
}

// Says that these are the odds for a transmission of this many packets.
pub spec fn Odds.covers(self, count: Int) -> Bool { @fewer_than.size == count + 2 }

pub fn Odds.of_fewer_than(self, arrivals: Int) -> F64 { @fewer_than[arrivals] }
pub fn Odds.of_at_least(self, arrivals: Int) -> F64 { 1.0 - @fewer_than[arrivals] }

// Returns a multiple of the chance of each number of arrivals, from 0 to `count`. Each is worked
// out from the next, in logarithms, since they can differ by more than a float's range.
fn arrival_weights(count: Count, loss: Percent) -> List<F64> {
  claim result.size == count + 1

  lost_trials = trial_packets * loss / 100.0
  kept_trials = trial_packets * (100.0 - loss) / 100.0
  var logarithms = List.filled(count + 1, 0.0)
  for arrived in reverse 0..count {
    (kept, lost) = (F64(arrived), F64(count - arrived))
    ratio = (kept + 1.0) / lost * (lost - 1.0 + lost_trials) / (kept + kept_trials)
    logarithms[arrived] = logarithms[arrived + 1] + ratio.ln()
  }

  var peak = 0.0
  for logarithm in logarithms { peak = max(peak, logarithm) }
  logarithms.map(logarithm => (logarithm - peak).exp())
}
