// The rules that span the sender and the receiver. Nothing here runs.
//
// They all suppose that the repair code works: that it gives back the bytes that were sent, in each
// layer that needs no more packets than arrived, and likewise in the words' rows. That's only
// tested, in payloads.tests.
import ./payloads
import ./receiver { Arrivals }
import ./sender { Transmission }
import ./stream
import ./words

// From as many packets as the words need, and from any more, the editor gets the sender's own.
pub proof fn gets_the_words(sent: Transmission, arrivals: Arrivals) {
  require arrivals.label == sent.label, arrivals.count() >= (sent.label.words_need else 0)

  claim if sent.word_shares() returns shares
      and arrivals.repaired_words() returns restored
      and restored == shares
      and arrivals.words() returns read {
    read == sent.words
  }

  if sent.word_shares() returns some(shares) and shares.gather() returns gathered {
    words.reads_back(sent.words, gathered)
  }
}

// The editor gets the sender's own table and words, and the picture of the layer that it shows.
pub proof fn draws_what_the_table_shows(sent: Transmission, arrivals: Arrivals) {
  require sent.is_whole(), arrivals.label == sent.label, arrivals.count() >= sent.label.first_need

  spec (described, count) = (sent.manifest, arrivals.count())
  claim if sent.payloads() returns spread
      and arrivals.repaired() returns repaired
      and repaired.restores(spread, described.plan, count)
      and sent.word_shares() returns shares
      and arrivals.repaired_words() returns restored
      and restored == shares {
    (if arrivals.reconstruct() fails _ { false })
      and if arrivals.reconstruct() returns reception {
        reception.manifest == described
          and reception.words == sent.words
          and described.shown_layer(count) is some(layer)
          and reception.picture
            == stream.decode(described.shape, described.stream_up_to(layer, sent.message))
      }
  }

  gets_the_words(sent, arrivals)
  if sent.payloads() returns spread
      and arrivals.repaired() returns repaired
      and repaired.restores(spread, described.plan, count) {
    payloads.restored_layers_carry(repaired, spread, described.plan, count, sent.message)
    prove receiver.recovers(repaired, arrivals.label, count, described, sent.message)
  }
}

// It doesn't matter which packets arrived, but only how many.
pub proof fn same_count_same_picture(sent: Transmission, a: Arrivals, b: Arrivals) {
  require sent.is_whole(), a.label == sent.label, b.label == sent.label
  require a.count() == b.count() >= sent.label.first_need

  claim if sent.payloads() returns spread
      and a.repaired() returns from_a
      and from_a.restores(spread, sent.manifest.plan, a.count())
      and b.repaired() returns from_b
      and from_b.restores(spread, sent.manifest.plan, b.count())
      and sent.word_shares() returns shares
      and a.repaired_words() returns words_from_a
      and b.repaired_words() returns words_from_b
      and words_from_a == shares
      and words_from_b == shares
      and a.reconstruct() returns first
      and b.reconstruct() returns second {
    first == second
  }

  draws_what_the_table_shows(sent, a)
  draws_what_the_table_shows(sent, b)
}

// A preview has the picture and the words that the editor gets from any that many packets.
pub proof fn preview_is_what_arrives(sent: Transmission, arrivals: Arrivals) {
  require sent.is_whole(), arrivals.label == sent.label, arrivals.count() >= sent.label.first_need

  claim if sent.payloads() returns spread
      and arrivals.repaired() returns repaired
      and repaired.restores(spread, sent.manifest.plan, arrivals.count())
      and sent.word_shares() returns shares
      and arrivals.repaired_words() returns restored
      and restored == shares
      and arrivals.reconstruct() returns reception
      and sent.preview(arrivals.count()) returns preview {
    preview == reception
  }

  draws_what_the_table_shows(sent, arrivals)
}
