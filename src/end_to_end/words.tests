// The words, from their options to the saved picture, and on their own.
import server/scenarios { CommandResult, read_file, read_file_bytes, run_command, write_file }
import /src/netpbm
import /src/packet { Packet }
import /src/samples { painted, words_of }
import /src/transmissions { prepared }
import ./printouts { id_in, one_id, receiver_report, send_one_and_two, two_id }
import ./tool { expect_refusal, file_of, one_file, packet_at, refusal, with_tool, write_twin }

const flood_link = "-n 8 -s 200 -l 10"
const flood_words = `--date 2028-02-29 --credit "Pool" --caption "Flood at São Félix, #2 bridge"`
const flood_file = """
  P5
  # Caption: Flood at São Félix, #2 bridge
  # Credit: Pool
  # Date: 2028-02-29
  4 4
  255
  ABCDEFGHIJKLMNcL
  """

const long_caption = "Villagers carry sacks of grain across the last footbridge over the river on "
  + "Friday, hours before a second flood wave swept it away and cut off 4,300 people in the upper "
  + "valley from food, fuel and medicine."

// Sends noise to `folder`. Its picture needs all 40 packets, and its words `words_in`. Returns the
// table.
fn send_noise(folder: Str, caption: Str, words_in: Int) -> Text {
  write_file("noise.pgm", file_of(painted(100, 100, :gray, :noise)))
  options = "-n 40 -s 200 -l 0 --caption '{caption}' --words-in {words_in}"
  run_command("send noise.pgm {options} -o {folder}").stdout
}

fn words_report(id: Str, used: Str, caption: Str) -> Text {
  "Photograph {id}: words only, from {used} (the picture needs 40)\nCaption: {caption}\n"
}

test "a bad text or date is refused by its option's name" with scenarios {
  with_tool(() => {
    expect_refusal("-n 4 -s 100 --date 2027-02-29", "--date has to be a real date, as YYYY-MM-DD")
    for name in ["--caption", "--credit", "--place"] {
      for text in ["Flood\n9 9", "", "\u{85}", "x".repeat(2001)] {
        expect_refusal(
          "-n 4 -s 100 {name} '{text}'",
          "{name} has to be 1 to 2,000 bytes of UTF-8, with no control characters",
        )
      }
    }
  })
}

test "--words-in needs words, and runs from 1 to the number of packets" with scenarios {
  with_tool(() => {
    expect_refusal("-n 4 --words-in 2", "--words-in needs a caption, a credit, a place or a date")
    expect_refusal(
      "-n 4 --credit Pool --words-in 5",
      "--words-in has to be from 1 to the number of packets",
    )
    for value in ["0", "-1", "65536", "two"] {
      result = run_command("plan one.pgm -n 4 -l 10 --credit Pool --words-in {value}")
      expect result.exit_code == 2 and result.stdout == "" and result.stderr.contains("--words-in")
    }
  })
}

test "words that don't fit are refused, with the smallest --words-in that would" with scenarios {
  with_tool(() => {
    options = "-s 100 --caption '{long_caption}'"
    for words_in in 1..=2 {
      expect_refusal(
        "-n 4 {options} --words-in {words_in}",
        "the words (--caption) need more packets: the smallest that fits is --words-in 3",
      )
    }

    expect run_command("send one.pgm -n 4 -l 10 {options} --words-in 3 -o c").exit_code == 0
    expect run_command("receive c/00001.pkt c/00002.pkt c/00003.pkt -o got").exit_code == 0
    expect read_file_bytes("got") is some(saved)
      and saved.starts_with("P5\n# Caption: {long_caption}\n4 4\n")

    too_long = "the words (--caption, --place) don't fit beside even a flat gray picture"
    expect_refusal("-n 2 {options} --place Ur", too_long)
    expect_refusal("-n 2 {options} --place Ur --words-in 1", "{too_long}, whatever --words-in is")
  })
}

test "the words are shown, saved with the picture, and passed on with it" with scenarios {
  with_tool(() => {
    sent = run_command("send one.pgm {flood_link} {flood_words} -o c").stdout
    result = run_command("receive c -o desk.pgm")
    expect sent.lines()[1..4]
      == ["Caption: Flood at São Félix, #2 bridge", "Credit: Pool", "Date: 2028-02-29"]
    expect sent.lines()[4].starts_with("Arrivals") and not sent.contains("words only")
    expect result.stdout.lines()[..4] == sent.lines()[..4] and not result.stdout.contains("Place")
    expect result.exit_code == 0 and result.stdout.ends_with(": exact\n")
    expect read_file("desk.pgm") == flood_file

    expect run_command("plan desk.pgm {flood_link}") == CommandResult { stdout: sent }
    staff = run_command("plan desk.pgm {flood_link} --credit Staff").stdout
    expect id_in(staff) != id_in(sent)
    expect staff.lines()[1..4] == [sent.lines()[1], "Credit: Staff", sent.lines()[3]]

    // A comment is enough for --words-in, and doesn't excuse a bad option.
    expect run_command("plan desk.pgm {flood_link} --words-in 1").exit_code == 0
    expect run_command("plan desk.pgm {flood_link} --credit ''").exit_code == 2
  })
}

test "a text is carried exactly, whatever it looks like" with scenarios {
  text = each("-30 C", "--help", " a  b ", "# Credit: x", "\u{202e}\u{2028}\u{feff}")
  with_tool(() => {
    sent = run_command("send one.pgm {flood_link} --place '{text}' -o c").stdout
    expect sent.lines()[1] == "Place: {text}"
    expect run_command("receive c -o got").stdout.lines()[1] == "Place: {text}"
    expect run_command("plan got {flood_link}").stdout == sent
  })
}

test "each of several pictures is saved and reported with its own words" with scenarios {
  // U+10FE80 is also how the byte 0x80 is escaped in a file's name.
  sent = ["Caption: \u{10fe80}", "Credit: Pool\nPlace: Ur "].map(lines => {
    prepared(netpbm.decode(one_file).0, 1, 100, 0, words_of(lines))
  })

  with_tool(() => {
    for at, each in sent { write_file("in/{at}", each.packets()[0]) }
    result = run_command("receive in -o got")
    (first, second) = (sent[0].label.id.hex(8), sent[1].label.id.hex(8))
    title = "4 x 4, gray, in 1 packet of 100 bytes"
    expect result.exit_code == 4
    expect result.stdout.contains("{first}: {title}\nCaption: \u{10fe80}\nArrivals")
    expect result.stdout.contains("{second}: {title}\nCredit: Pool\nPlace: Ur \nArrivals")
    expect read_file("got-{first}") == "P5\n# Caption: \u{10fe80}{one_file[2..]}"
    expect read_file("got-{second}") == "P5\n# Credit: Pool\n# Place: Ur {one_file[2..]}"
  })
}

test "two packets give the words, though the picture needs forty" with scenarios {
  with_tool(() => {
    sent = send_noise("dam", "Dam breached", words_in: 2)
    [_, _, _, nothing, only_words, first] = sent.lines() else panic("there are three rows")
    expect nothing.words().list() == ["0-1", "no", "picture"]
    expect only_words.words().list() == ["2-39", "words", "only", "100.00%"]
    expect first.words().list()[..2] == ["40", "1"]

    for (a, b) in [("00", "01"), ("39", "00"), ("17", "38")] {
      expect run_command("receive dam/000{a}.pkt dam/000{a}.pkt -o got")
        == refusal(1, "the roughest picture needs 40 packets, and only 1 arrived")
      expect run_command("receive dam/000{a}.pkt dam/000{b}.pkt -o got") == CommandResult {
        ..refusal(1, "the roughest picture needs 40 packets, and only 2 arrived"),
        stdout: words_report(id_in(sent), "2 packets", "Dam breached"),
      }
    }

    expect read_file_bytes("got") is none
    whole = run_command("receive dam -o got").stdout
    expect whole.lines().size == 7 and whole.lines()[4].words().list() == ["2-39", "words", "only"]
  })
}

test "another photograph's words follow the report, unless --id rules them out" with scenarios {
  with_tool(() => {
    flood = run_command("send one.pgm {flood_link} {flood_words} -o flood").stdout
    dam = send_noise("dam", "Dam breached", words_in: 2)
    receive_both = "receive dam/00003.pkt flood dam/00021.pkt"
    alone = run_command("{receive_both} -o chosen.pgm --id {id_in(flood)}")
    expect alone.stdout.ends_with("(0 damaged, 2 repeated or stray): exact\n")

    only_words = words_report(id_in(dam), "2 packets", "Dam breached")
    expect run_command("{receive_both} -o desk.pgm")
      == CommandResult { stdout: alone.stdout + only_words }
    expect read_file("desk.pgm") == flood_file and read_file("chosen.pgm") == flood_file

    other = run_command("{receive_both} -o none.pgm --id {id_in(dam)}")
    expect other.exit_code == 1 and other.stdout == only_words and read_file("none.pgm") is none
  })
}

test "whatever becomes of the pictures, words alone only add their reports, in order of id"
    with scenarios {
  set_time_limit(120s)
  with_tool(() => {
    send_one_and_two()
    reports = ["A", "B", "C"].map(
      caption => words_report(id_in(send_noise(caption, caption, 1)), "1 packet", caption)
    )
    write_twin(0x01c8b858, first_need: 1)
    write_file("busy-{two_id}/keep", "x")
    for (arguments, exit_code) in [
      ("a -o got", 0),
      ("a b -o got", 4),
      ("a b -o busy", 3),
      ("a -o nowhere/got", 3),
      ("twin -o got", 1),
      ("b twin -o got", 3),
    ] {
      // Three repeats count in a report as the three strays do.
      first = if arguments.starts_with("a") { "a/00000.pkt" } else { "twin" }
      without = run_command("receive {first} {first} {first} {arguments}")
      expect without.exit_code == exit_code
      for strays in ["A/00001.pkt B/00002.pkt C/00003.pkt", "C/00000.pkt B/00039.pkt A/00007.pkt"] {
        expect run_command("receive {strays} {arguments}")
          == CommandResult { ..without, stdout: without.stdout + reports.sorted().join("") }
      }
    }
  })
}

test "words that send would refuse aren't printed, and don't cost another picture" with scenarios {
  with_tool(() => {
    send_one_and_two()
    id = id_in(send_noise("dam", "Dam breached", words_in: 1))
    sent = packet.decode(packet_at("dam/00000.pkt")) else panic("the packet is intact")
    write_file("forged", Packet { ..sent, payload: sent.payload.replace("m b", "m\nb") }.encode())
    stderr = "onepass: photograph {id} has packets that don't describe a picture\n"
    expect run_command("receive forged a -o got")
      == CommandResult { stdout: receiver_report(one_id, 4, 0, 1), stderr }
    alone = run_command("receive forged -o got")
    expect alone.exit_code == 1 and alone.stdout == "" and read_file("got") == one_file
  })
}
