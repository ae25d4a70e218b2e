// Lemmas for the receiver's claims.
part of receiver

proof fn own_packet(before: Arrivals, after: Arrivals, packets: [Packet], extra: Packet) {
  require before.are_from(packets),
    before.label == extra.label,
    after.follows(before, extra.number, extra.payload)
  claim after.are_from(packets + [extra])
}

proof fn count_is_right(inbox: Inbox, label: Label) {
  claim arrival_count(inbox.given, label)
    == if inbox.transmissions.get(label) is some(arrivals) { arrivals.count() } else { 0 }
}

proof fn counts_are_right(inbox: Inbox) {
  claim every label: Label {
    arrival_count(inbox.given, label)
      == if inbox.transmissions.get(label) is some(arrivals) { arrivals.count() } else { 0 }
  } by {
    count_is_right(inbox, label)
  }
}

proof fn manifest_is_gathered(
  repaired: Payloads,
  start: Layer,
  gathered: [u8],
  sent: Manifest,
  message: [u8],
) {
  require sent.starts(message), repaired.carries(sent.plan.layers, 1, message)
  require start.need == sent.plan.layers[0].need
  require start.message_bytes() >= plan.manifest_size(plan.max_layers)
    or start.rows == plan.rows_in(sent.plan.layout)
  require gathered.size == start.message_bytes(), repaired.carries([start], 1, gathered)

  claim sent.starts(gathered)

  spec size = plan.manifest_size(sent.plan.layers.size)
  prove gathered[..size] == message[..size]
}
