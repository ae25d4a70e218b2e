// Lemmas for the receiver's claims.
part of receiver

proof fn own_packet(before: Arrivals, after: Arrivals, packets: [Packet], extra: Packet) {
  require before.are_from(packets),
    before.label == extra.label,
    after.follows(before, extra.number, extra.payload)
  claim after.are_from(packets + [extra])

  prove every number: Int {
    after.payloads.has(number) == counting.counts(packets + [extra], after.label, number)
      and after.disputed.has(number) == counting.is_disputed(packets + [extra], after.label, number)
  } by {
    counting.after_one_more(packets, extra, after.label, number)
  }
}

proof fn stray_packet(arrivals: Arrivals, packets: [Packet], extra: Packet) {
  require arrivals.are_from(packets), arrivals.label != extra.label
  claim arrivals.are_from(packets + [extra])

  prove every number: Int {
    arrivals.payloads.has(number) == counting.counts(packets + [extra], arrivals.label, number)
      and arrivals.disputed.has(number)
        == counting.is_disputed(packets + [extra], arrivals.label, number)
  } by {
    counting.after_one_more(packets, extra, arrivals.label, number)
  }
}

proof fn count_is_right(inbox: Inbox, label: Label) {
  claim arrival_count(inbox.given, label)
    == if inbox.transmissions.get(label) is some(arrivals) { arrivals.count() } else { 0 }
}
