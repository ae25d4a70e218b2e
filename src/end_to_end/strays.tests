// `receive` among other photographs' packets, and packets that conflict.
import server/scenarios { CommandResult, read_file, read_file_bytes, run_command, write_file }
import /src/packet { Packet }
import /src/samples { Subject, painted }
import /src/transmissions { prepared }
import ./printouts { id_in, one_id, receiver_report, send_one_and_two, sender_table, two_id }
import ./tool { one_file, packet_at, refusal, two_file, usual_link, with_tool, write_twin }

fn conflict_warning(id: Str) -> Text {
  "onepass: photograph {id} has conflicting packets, which weren't used\n"
}

test "one stray packet doesn't cost the picture, and both are saved" with scenarios {
  with_tool(() => {
    send_one_and_two()
    stdout = "{receiver_report(two_id, 1, 0, 4)}Saved as desk-01c8b858.pgm\n"
      + "{receiver_report(one_id, 4, 0, 1)}Saved as desk-2c2c6f53.pgm\n"
    expect run_command("receive a b/00000.pkt -o desk.pgm")
      == CommandResult { exit_code: 4, stdout }
    expect read_file("desk-2c2c6f53.pgm") == one_file and read_file("desk-01c8b858.pgm") == two_file
    expect read_file("desk.pgm") is none
    expect run_command("plan desk-2c2c6f53.pgm -n 4 -s 100 -l 10")
      == CommandResult { stdout: sender_table(one_id) }
  })
}

test "--id chooses between two photographs" with scenarios {
  with_tool(() => {
    ids = [
      run_command("send sun.ppm -o a {usual_link}"),
      run_command("send static.pgm -o b {usual_link}"),
    ].map(result => id_in(result.stdout))
    expect run_command("receive a b -o got --id {ids[1]}").stdout
      .ends_with("(0 damaged, 8 repeated or stray): exact\n")
    expect read_file_bytes("got") == read_file_bytes("static.pgm")
    expect run_command("receive a b -o got --id 1234567g").exit_code == 2
  })
}

test "with --id, the one picture is saved at --out" with scenarios {
  with_tool(() => {
    send_one_and_two()
    expect run_command("receive a b --id 2c2c6f53 -o chosen.pgm")
      == CommandResult { stdout: receiver_report(one_id, 4, 0, 4) }
    expect read_file("chosen.pgm") == one_file and read_file("chosen-{one_id}.pgm") is none
  })
}

test "photographs that share an id aren't saved, and don't stop the others" with scenarios {
  with_tool(() => {
    send_one_and_two()
    write_twin(0x01c8b858, first_need: 1)
    stderr =
      "onepass: photograph 01c8b858 wasn't saved: another photograph has the same id\n".repeat(2)
    stdout = "{receiver_report(one_id, 4, 0, 5)}Saved as got-2c2c6f53\n"
    expect run_command("receive b a twin -o got") == CommandResult { exit_code: 3, stdout, stderr }
    expect run_command("receive b twin -o got") == CommandResult { exit_code: 3, stderr }
    expect run_command("receive a b twin -o got --id 01c8b858")
      == refusal(1, "several photographs arrived, and --id can't choose: 01c8b858, 01c8b858")
    expect read_file("got-01c8b858") is none and read_file("got") is none

    // One that hasn't enough packets is just a stray.
    write_twin(0x01c8b858, first_need: 2)
    expect run_command("receive a b twin -o got").exit_code == 4
    expect read_file("got-01c8b858") == two_file
  })
}

test "conflicting packets are reported, and neither is used" with scenarios {
  with_tool(() => {
    send_one_and_two()
    write_file("other.pkt", concat(["P1,,oS", [0, 4, 0, 1, 0, 2], "x".repeat(81), "aqnKYRO"]))
    expect run_command("receive a other.pkt -o disputed.pgm") == CommandResult {
      stdout: receiver_report(one_id, 3, 0, 2),
      stderr: conflict_warning(one_id),
    }

    expect read_file("disputed.pgm") == one_file
  })
}

test "each photograph that may be wanted gets one warning, saved or not" with scenarios {
  with_tool(() => {
    send_one_and_two()
    for name in ["a/00000.pkt", "a/00001.pkt", "b/00000.pkt"] {
      sent = packet.decode(packet_at(name)) else panic("the packet is intact")
      write_file("forged/{name}", Packet { ..sent, payload: sent.payload.reversed() }.encode())
    }

    (one, two) = (conflict_warning(one_id), conflict_warning(two_id))
    no_packets = "onepass: no intact packet of the photograph arrived\n"
    for (arguments, exit_code, stderr) in [
      ("a b forged/a forged/b forged/a", 4, two + one),
      ("a b forged/a forged/b --id {one_id}", 0, one),
      ("a b forged/a --id {two_id}", 0, ""),
      ("a b/00000.pkt forged/b", 0, two),
      ("b/00000.pkt forged/b", 1, two + no_packets),
      ("a a b b", 4, ""),
    ] {
      result = run_command("receive {arguments} -o got")
      expect result.exit_code == exit_code and result.stderr == stderr
    }
  })
}

// What became of one photograph's four packets. `arrived` has a bit for each.
data Pass { subject: Subject, loss: Loss, arrived: Bits, flaw: Flaw }

type Loss = Int where 0 <= it <= 60
type Bits = Int where 0 <= it < 16
type Flaw = sound | undrawable | contradicted
type Passes = List<Pass> where 2 <= it.size <= 4

// Puts the packets in the folder in`number`, and returns their id. Each number has its own width,
// and so its own id.
fn Pass.arrive(self, number: Int) -> Text {
  original = painted(5 + number, 4, :gray, @subject)
  sent = prepared(original, 4, 48, @loss)
  write_file("in{number}/noise", "")
  for at, bytes in sent.packets() {
    if (@arrived >> at) & 1 == 0 { continue }
    blank = Packet { label: sent.label, number: at, payload: List.filled(32, u8(0)) }.encode()
    write_file("in{number}/{at}", if @flaw == :undrawable { blank } else { bytes })
    if @flaw == :contradicted and at == 0 { write_file("in{number}/forged", blank) }
  }

  sent.label.id.hex(8)
}

test "whatever else arrived, each photograph gives the picture that it would alone" (passes: Passes)
    with scenarios {
  set_time_limit(120s)
  with_tool(() => {
    var ids = List<Text>(), folders = "", enough = List<Int>()
    for number, pass in passes {
      ids.push(pass.arrive(number))
      folders += " in{number}"
      alone = run_command("receive in{number} -o alone{number}")
      if alone.exit_code == 0 or alone.stderr.contains("don't describe") { enough.push(number) }
    }

    write_file("got", "old")
    result = run_command("receive{folders} -o got")
    var stdout = "", failures = 0
    for number in enough.sorted_by(number => ids[number][..]) {
      picture = read_file_bytes("alone{number}")
      name = if enough.size == 1 { "got" } else { "got-{ids[number]}" }
      if picture is none {
        failures += 1
        expect enough.size == 1 or result.stderr.contains("photograph {ids[number]} wasn't saved")
        continue
      }

      expect read_file_bytes(name) == picture
      stdout += run_command("receive{folders} --id {ids[number]} -o chosen").stdout
      expect read_file_bytes("chosen") == picture
      if enough.size > 1 { stdout += "Saved as {name}\n" }
    }

    expect result.stdout == stdout
    expect result.exit_code == match (enough.size, failures) {
      (1, 0) => 0
      (0 | 1, _) => 1
      (_, 0) => 4
      else => 3
    }

    // A forged packet is reported once, if the real one with its number arrived too.
    for number, pass in passes {
      is_conflicting = pass.flaw == :contradicted and pass.arrived & 1 == 1
      expect result.stderr.count(conflict_warning(ids[number])) == Int(is_conflicting)
    }

    // Nothing else is written.
    expect (read_file("got") == "old") == (result.exit_code != 0)
    for id in ids {
      expect (read_file_bytes("got-{id}") is none) != stdout.contains("as got-{id}")
    }
  })
}
