// What "how many distinct intact packets arrived" means, for a list of all the intact packets that
// were read. Nothing here runs. The receiver is proved to count in this way.
import ./packet { Label, Packet }

pub spec fn has_number(packets: [Packet], label: Label, number: Int) -> Bool {
  any packet in packets { packet.label == label and packet.number == number }
}

// Says that two packets have this label and number, but different payloads.
pub spec fn is_disputed(packets: [Packet], label: Label, number: Int) -> Bool {
  any a in packets {
    a.label == label and a.number == number and any b in packets { contradicts(a, b) }
  }
}

pub spec fn contradicts(a: Packet, b: Packet) -> Bool {
  a.label == b.label and a.number == b.number and a.payload != b.payload
}

pub spec fn counts(packets: [Packet], label: Label, number: Int) -> Bool {
  has_number(packets, label, number) and not is_disputed(packets, label, number)
}

pub spec fn arrival_count(packets: [Packet], label: Label) -> Int {
  range_list(0, label.layout.count).count(number => counts(packets, label, number))
}

// Order, repeats and other photographs' packets leave the count alone.
pub proof fn only_the_set_matters(a: [Packet], b: [Packet], label: Label) {
  require every packet in a { packet.label != label or b.has(packet) }
  require every packet in b { packet.label != label or a.has(packet) }

  claim arrival_count(a, label) == arrival_count(b, label)
}

// One more packet adds one to its own photograph's count if its number is new. It only lowers the
// count if it contradicts another, and then by one.
pub proof fn one_more(packets: [Packet], extra: Packet, label: Label) {
  spec change = arrival_count(packets + [extra], label) - arrival_count(packets, label)
  claim change
    == if extra.label != label {
      0
    } else if not has_number(packets, label, extra.number) {
      1
    } else if counts(packets, label, extra.number)
        and any packet in packets { contradicts(packet, extra) } {
          -1
        } else {
          0
        }

  count_differs_at(
    label.layout.count,
    extra.number,
    number => counts(packets, label, number),
    number => counts(packets + [extra], label, number),
  )
}

// Two tests that only disagree at one number have counts that only differ by that one.
pub proof fn count_differs_at(size: Int, at: Int, before: fn(Int) -> Bool, after: fn(Int) -> Bool) {
  require size >= 0, every other in 0..size { other == at or before(other) == after(other) }

  claim range_list(0, size).count(after) - range_list(0, size).count(before)
    == if 0 <= at < size { Int(after(at)) - Int(before(at)) } else { 0 }
}
