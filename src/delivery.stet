// The rules that span the sender and the receiver. Nothing here runs.
//
// They all suppose that the repair code works: that it gives back the bytes that were sent, in each
// layer that needs no more packets than arrived. That's only tested, in payloads.tests.
import ./payloads
import ./receiver { Arrivals }
import ./sender { Transmission }
import ./stream

// The editor gets the sender's own table, and the picture of the layer that it shows.
pub proof fn draws_what_the_table_shows(sent: Transmission, arrivals: Arrivals) {
  require sent.is_whole(), arrivals.label == sent.label, arrivals.count() >= sent.label.first_need

  spec (described, count) = (sent.manifest, arrivals.count())
  claim if sent.payloads() returns spread
      and arrivals.repaired() returns repaired
      and repaired.restores(spread, described.plan, count) {
    (if arrivals.reconstruct() fails _ { false })
      and if arrivals.reconstruct() returns reception {
        reception.manifest == described
          and described.shown_layer(count) is some(layer)
          and reception.picture
            == stream.decode(described.shape, described.stream_up_to(layer, sent.message))
      }
  }

  if sent.payloads() returns spread
      and arrivals.repaired() returns repaired
      and repaired.restores(spread, described.plan, count) {
    payloads.restored_layers_carry(repaired, spread, described.plan, count, sent.message)
    prove receiver.recovers(repaired, arrivals.label, count, described, sent.message)
  }
}

// It doesn't matter which packets arrived, but only how many.
pub proof fn same_count_same_picture(sent: Transmission, a: Arrivals, b: Arrivals) {
  require sent.is_whole(), a.label == sent.label, b.label == sent.label
  require a.count() == b.count() >= sent.label.first_need

  claim if sent.payloads() returns spread
      and a.repaired() returns from_a
      and from_a.restores(spread, sent.manifest.plan, a.count())
      and b.repaired() returns from_b
      and from_b.restores(spread, sent.manifest.plan, b.count())
      and a.reconstruct() returns first
      and b.reconstruct() returns second {
    first == second
  }

  draws_what_the_table_shows(sent, a)
  draws_what_the_table_shows(sent, b)
}
