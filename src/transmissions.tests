// Transmissions for other modules' tests.
import ./loss { Odds }
import ./manifest { Manifest }
import ./packet { Allowance, Count }
import ./picture { Picture }
import ./receiver { Inbox, Reception }
import ./samples { painted }
import ./sender { Transmission }
import ./words { Words }

// The defaults are those of the command line.
pub fn prepared(
  original: Picture,
  count: Int,
  size: Int,
  percent: Int,
  attached: Words = Words.new(),
  words_in: Count? = none,
) -> Transmission {
  odds = Odds.new(count, F64(percent))
  sender.prepare(original, Allowance { count, size }, odds, attached, words_in else count)
}

// It has eight packets and at least three layers.
pub fn layered() -> Transmission { prepared(painted(48, 32, :rgb, :scene), 8, 240, 30) }

// The same, but its manifest says that the second layer was measured to be worse than the first.
pub fn with_worse_layer() -> Transmission {
  honest = layered()
  var errors = copy honest.manifest.errors
  errors[1] = errors[0] + 1
  described = Manifest { ..honest.manifest, errors }
  start = described.encode()
  Transmission { ..honest, manifest: described, message: start + honest.message[start.size..] }
}

// Returns what the receiver makes of the one photograph that it chooses.
pub fn drawn_from(inbox: Inbox, id: u32? = none) -> Reception {
  :one(label) = inbox.choose(id) else panic("only one photograph has enough packets")
  inbox.arrivals_of(label).reconstruct()
}
