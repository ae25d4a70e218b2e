// `receive` with one photograph: which files count, and where its picture may be saved.
import server/scenarios {
  CommandResult, check_all_or_nothing, main_host, read_file_bytes, remove_file, run_command,
  write_file,
}
import /src/packet { Label, Layout, Packet }
import ./tool { make_link, packet_at, refusal, usual_link, with_each_failing_call, with_tool }

test "a photograph comes back exactly, past damaged and repeated packets" with scenarios {
  with_tool(() => {
    sent = run_command("send static.pgm -o out -n 4 -s 128 -l 10").stdout
    write_file("out/00000.pkt", packet_at("out/00000.pkt").reversed())
    write_file("out/again", packet_at("out/00001.pkt"))
    write_file("out/huge", List.filled(70_000, u8(0)))
    write_file("out/below/ignored", "")
    report = """
      {sent.lines()[0]}
      Arrivals  Layer  Picture bytes  Repair bytes     Quality  Arrived
             0                                      no picture
           1-4      1             96           336       exact        3
      Saved from 3 packets (2 damaged, 1 repeated or stray): exact

      """
    expect run_command("receive out -o got.pgm") == CommandResult { stdout: report }
    expect read_file_bytes("got.pgm") == read_file_bytes("static.pgm")
  })
}

test "without enough packets, nothing is saved" with scenarios {
  with_tool(() => {
    _ = run_command("send sun.ppm -o out -n 3 -s 64 -l 0")
    expect run_command("receive out/00001.pkt -o got")
      == refusal(1, "the roughest picture needs 3 packets, and only 1 arrived")
    expect run_command("receive sun.ppm -o got")
      == refusal(1, "no intact packet of the photograph arrived")
    expect run_command("receive out x -o got") == refusal(2, "\"x\": no such file or folder")
    expect read_file_bytes("got") is none
  })
}

test "an intact packet that describes no picture is refused" with scenarios {
  label = Label { id: 1, layout: Layout { count: 1, size: 32 }, first_need: 1 }
  with_tool(() => {
    write_file("odd.pkt", Packet { label, number: 0, payload: List.filled(16, u8(0)) }.encode())
    expect run_command("receive odd.pkt -o got")
      == refusal(1, "the packets are intact, but they don't describe a picture")
  })
}

test "a packet that can't be looked up doesn't cost the picture" with scenarios {
  sources = each("out", "out/00000.pkt out/00001.pkt out/00002.pkt")
  with_tool(() => {
    _ = run_command("send static.pgm -o out -n 3 -s 128 -l 10")
    main_host().edit_disk(disk => { disk.denied = ["out/00001.pkt"] })
    result = run_command("receive {sources} -o got.pgm")
    expect result.stdout.ends_with("2 packets (1 damaged, 0 repeated or stray): exact\n")
    expect result.stderr == "onepass: counted as damaged: \"out/00001.pkt\": access is denied\n"
    expect read_file_bytes("got.pgm") == read_file_bytes("static.pgm")
  })
}

table Fate    | is_intact: Bool | is_reported: Bool {
  intact      | true            | false
  linked      | true            | false
  garbled     | false           | false
  denied      | false           | true
  broken_link | false           | true
  looped_link | false           | true
}

// Puts what became of the packet out/NAME at in/NAME.
fn arrive(name: Str, fate: Fate) {
  bytes = packet_at("out/{name}")
  write_file("in/kept/{name}", bytes)
  match fate {
    :intact => write_file("in/{name}", bytes)
    :linked => make_link("kept/{name}", "in/{name}")
    :garbled => write_file("in/{name}", bytes.reversed())
    :denied => {
      write_file("in/{name}", bytes)
      main_host().edit_disk(disk => disk.denied.push("in/{name}"))
    }
    :broken_link => make_link("nowhere", "in/{name}")
    :looped_link => make_link("./{name}", "in/{name}")
  }
}

test "whatever became of the other files, the intact packets give their picture" (
  fates: [Fate; 3],
  names_folder: Bool,
) with scenarios {
  set_time_limit(120s)
  with_tool(() => {
    _ = run_command("send static.pgm -o out -n 4 -s 48 -l 30")
    var every_file = "", intact_files = ""
    for number, fate in fates[..] + [Fate.intact] {
      name = "0000{number}.pkt"
      arrive(name, fate)
      every_file += " in/{name}"
      if fate.is_intact { intact_files += " out/{name}" }
    }

    alone = run_command("receive{intact_files} -o alone.pgm")
    result = run_command("receive{if names_folder { " in" } else { every_file }} -o got.pgm")
    damaged = fates.count(fate => not fate.is_intact)
    expect result.exit_code == if damaged <= 2 { 0 } else { 1 }  // The first layer needs two.
    expect read_file_bytes("got.pgm") == read_file_bytes("alone.pgm")
    expect result.stdout == alone.stdout.replace("(0 damaged", "({damaged} damaged")
    expect result.stderr.count("counted as damaged") == fates.count(fate => fate.is_reported)
  })
}

test "the picture never overwrites a packet" with scenarios {
  with_tool(() => {
    _ = run_command("send static.pgm -o out {usual_link}")
    expect run_command("receive out -o out/00002.pkt")
      == refusal(2, "out/00002.pkt: --out is one of the packets")
    expect run_command("receive out -o out").exit_code == 3
    make_link("loop", "loop")
    expect run_command("receive out -o loop")
      == refusal(3, "couldn't save the picture: \"loop\": the path or the operation is invalid")

    // But it may be saved beside them, again and again.
    for _ in 0..2 {
      expect run_command("receive out -o out/got.pgm").exit_code == 0
    }
  })
}

// That's what the shell makes of `receive --out out/*`, when the picture's name is left out.
test "the picture never overwrites a packet that receive wasn't asked to read" with scenarios {
  with_tool(() => {
    _ = run_command("send static.pgm -o out -n 3 -s 128 -l 10")
    sent = packet_at("out/00000.pkt")
    result = run_command("receive --out out/00000.pkt out/00001.pkt out/00002.pkt")
    expect packet_at("out/00000.pkt") == sent
    expect result == refusal(2, "out/00000.pkt: --out is one of the packets")
  })
}

test "whatever is named, and whichever disk call fails, receive keeps every packet" with scenarios {
  set_time_limit(120s)
  sources = each("a", "a/00001.pkt", "a b")
  out = each("a/00000.pkt", "./a/../a/00000.pkt", "link", "b/00000.pkt")
  with_tool(() => {
    _ = run_command("send static.pgm -o a -n 2 -s 128 -l 10")
    _ = run_command("send static.pgm -o b -n 2 -s 32 -l 0")
    make_link("a/00000.pkt", "link")
    remove_file("b/00001.pkt")
    paths = ["a/00000.pkt", "a/00001.pkt", "b/00000.pkt"]
    sent = paths.map(path => packet_at(path))

    with_each_failing_call("receive {sources} -o {out}", () => {
      expect paths.map(path => packet_at(path)) == sent
    })
  })
}

test "whatever fails, the saved picture is the old one or the new one" with scenarios {
  with_tool(() => {
    _ = run_command("send static.pgm -o out -n 2 -s 128 -l 10")
    write_file("got.pgm", "an earlier picture")
    check_all_or_nothing("receive out -o got.pgm")
  })
}
