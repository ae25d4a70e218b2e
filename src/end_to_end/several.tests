// Where `receive` saves several pictures, and what it does if one can't be saved.
import server/scenarios { CommandResult, check_concurrent, read_file, run_command, write_file }
import ./printouts { one_id, receiver_report, send_one_and_two, two_id }
import ./tool {
  make_link, one_file, packet_at, refusal, two_file, with_each_failing_call, with_tool,
}

// What `receive a b -o busy.pgm` gives if only the second picture can be saved.
fn first_not_saved(why: Str) -> CommandResult {
  CommandResult {
    ..refusal(3, "photograph {two_id} wasn't saved: {why}"),
    stdout: "{receiver_report(one_id, 4, 0, 4)}Saved as busy-2c2c6f53.pgm\n",
  }
}

test "several pictures go in the folder of --out, and replace ordinary files" with scenarios {
  with_tool(() => {
    send_one_and_two()
    for name in ["keep", "desk", "desk-{one_id}"] { write_file("v1.2/{name}", "x") }
    stdout = "{receiver_report(two_id, 4, 1, 2)}Saved as v1.2/desk-01c8b858\n"
      + "{receiver_report(one_id, 2, 1, 4)}Saved as v1.2/desk-2c2c6f53\n"
    expect run_command("receive b a/00003.pkt a/00001.pkt v1.2/keep -o v1.2/desk")
      == CommandResult { exit_code: 4, stdout }
    expect read_file("v1.2/desk-{one_id}") == one_file and read_file("v1.2/desk") == "x"
  })
}

test "a picture that can't be saved doesn't stop the next" with scenarios {
  with_tool(() => {
    send_one_and_two()
    write_file("busy-01c8b858.pgm/keep", "x")
    expect run_command("receive a b -o busy.pgm")
      == first_not_saved("couldn't save the picture: \"busy-01c8b858.pgm\": it's a folder")
    expect read_file("busy-{one_id}.pgm") == one_file
  })
}

test "if none of several pictures can be saved, each is reported" with scenarios {
  folder = each("nowhere", "one.pgm")
  with_tool(() => {
    send_one_and_two()
    result = run_command("receive a b -o {folder}/got")
    expect result.exit_code == 3 and result.stdout == ""
    expect result.stderr.lines().map(line => copy line.cut_text(" wasn't saved").0)
      == ["onepass: photograph {two_id}", "onepass: photograph {one_id}"]
  })
}

test "a packet at --out stops all the pictures" with scenarios {
  with_tool(() => {
    send_one_and_two()
    expect run_command("receive a b -o a/00000.pkt")
      == refusal(2, "a/00000.pkt: --out is one of the packets")
    for id in [one_id, two_id] { expect read_file("a/00000-{id}.pkt") is none }
  })
}

test "no packet is replaced by one of several pictures, whichever disk call fails" with scenarios {
  set_time_limit(120s)
  is_linked = each(false, true)
  with_tool(() => {
    send_one_and_two()
    (name, sent) = ("busy-01c8b858.pgm", packet_at("a/00000.pkt"))
    if is_linked { make_link("a/00000.pkt", name) } else { write_file(name, sent) }
    expect run_command("receive a b -o busy.pgm") == first_not_saved("{name} is a packet")
    with_each_failing_call("receive a b -o busy.pgm", () => {
      expect packet_at(if is_linked { "a/00000.pkt" } else { name }) == sent
    })
  })
}

test "a link at a picture's name is followed, as one at --out is" with scenarios {
  with_tool(() => {
    send_one_and_two()
    write_file("front/page", "old")
    make_link("front/page", "got-{two_id}")

    // The link that is --out is left alone, though the picture that it leads to is new.
    write_file("got-{one_id}", "old")
    make_link("got-{one_id}", "got")
    expect run_command("receive a b -o got").exit_code == 4
    expect read_file("front/page") == two_file and read_file("got-{one_id}") == one_file
  })
}

test "one of several pictures doesn't follow a link to the file at --out" with scenarios {
  with_tool(() => {
    send_one_and_two()
    write_file("busy.pgm", "old")
    make_link("busy.pgm", "busy-{two_id}.pgm")
    expect run_command("receive a b -o busy.pgm")
      == first_not_saved("busy-01c8b858.pgm is the same file as --out or another picture")
    expect read_file("busy.pgm") == "old"
  })
}

test "one of several pictures doesn't follow a link onto another" with scenarios {
  (target, at) = each((one_id, two_id), (two_id, one_id))
  with_tool(() => {
    send_one_and_two()
    make_link("got-{target}", "got-{at}")
    why = "got-2c2c6f53 is the same file as --out or another picture"
    expect run_command("receive a b -o got") == CommandResult {
      ..refusal(3, "photograph {one_id} wasn't saved: {why}"),
      stdout: "{receiver_report(two_id, 4, 0, 4)}Saved as got-01c8b858\n",
    }

    expect read_file("got-{target}") == two_file
  })
}

test "two desks can save the same pictures at once" with scenarios {
  with_tool(() => {
    send_one_and_two()
    check_concurrent("receive a b -o got", "receive b a/00000.pkt -o got")
  })
}
