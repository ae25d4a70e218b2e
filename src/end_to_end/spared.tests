// What a preview has to spare: the photograph, the packets and --out.
import io
import sim
import system
import server/scenarios {
  CommandResult, main_host, read_file, read_file_bytes, remove_file, run_command, write_file,
}
import ./printouts { face, face_packets, face_table, preview_not_saved }
import ./tool {
  exists, face_file, make_link, names_in, one_file, packets_in, refusal, with_each_failing_call,
  with_tool,
}

test "a preview at the photograph is refused, by any spelling or link" with scenarios {
  (photo, file) = each(
    ("face.pgm", "face.pgm"),
    ("face.pgm", "./face.pgm"),
    ("face.pgm", "././face.pgm"),
    ("face.pgm", "link"),
    ("link", "face.pgm"),
  )
  with_tool(() => {
    make_link("face.pgm", "link")
    for command in ["send -o b", "plan"] {
      expect run_command("{command} {photo} -n 8 -s 48 -l 30 --preview {file}")
        == refusal(2, "{file}: --preview is the photograph")
    }

    expect read_file("face.pgm") == face_file and not exists("b")
  })
}

test "a preview never replaces a photograph that comes through -" with scenarios {
  with_tool(() => {
    for command in ["send -o d", "plan"] {
      expect run_command("{command} - -n 8 -s 48 -l 30 --preview face.pgm", input: face_file)
        == refusal(2, "face.pgm: --preview is the photograph")
    }

    expect read_file("face.pgm") == face_file and not exists("d")

    late = run_command("send - -n 8 -s 48 -l 30 -o d --preview d/../face.pgm", input: face_file)
    expect late == preview_not_saved("d/../face.pgm is the photograph")
    expect read_file("face.pgm") == face_file and names_in("d") == face_packets
  })
}

test "with -, an earlier preview is replaced unless it's exactly what came in" with scenarios {
  with_tool(() => {
    piped = "plan - -n 8 -s 48 -l 30 --preview d.pgm"
    _ = run_command(piped, input: face_file)
    expect run_command("{piped} --arrivals 4", input: face_file)
      == CommandResult { stdout: face_table + "Preview from 4 packets: 37.92 dB\n" }

    exact = "plan - -n 4 -s 100 -l 10 --preview d.pgm"
    expect run_command(exact, input: one_file).exit_code == 0 and read_file("d.pgm") == one_file
    expect run_command(exact, input: one_file) == refusal(2, "d.pgm: --preview is the photograph")
  })
}

test "a preview replaces a file that differs from what came in, or a copy of a named photograph"
    with scenarios {
  (photo, held) = each(
    ("-", one_file.replace("L", "M")),
    ("-", one_file + "\n"),
    ("-", ""),
    ("one.pgm", copy one_file),
  )
  with_tool(() => {
    write_file("look", held)
    expect run_command("plan {photo} -n 1 -s 32 -l 0 --preview look", input: one_file).exit_code
      == 0
    expect read_file_bytes("look") != held.bytes
  })
}

test "with -, a file that can't be read to compare it costs only the preview" with scenarios {
  with_tool(() => {
    main_host().edit_disk(disk => { disk.denied = ["face.pgm"] })
    expect run_command("send - -n 8 -s 48 -l 30 -o d --preview face.pgm", input: face_file)
      == preview_not_saved("\"face.pgm\": access is denied")
    expect names_in("d") == face_packets
  })
}

test "a preview spares a packet or the photograph that its name only leads to after sending"
    with scenarios {
  (file, what) = each(("c/../c/00003.pkt", "a packet"), ("c/../face.pgm", "the photograph"))
  with_tool(() => {
    _ = run_command("send {face} -o a")
    expect run_command("send {face} -o c --preview {file}") == preview_not_saved("{file} is {what}")
    expect packets_in("c") == packets_in("a") and read_file("face.pgm") == face_file
  })
}

test "whichever disk call fails, a preview spares the photograph and the packets" with scenarios {
  file = each("./face.pgm", "a/00000.pkt")
  with_tool(() => {
    _ = run_command("send {face} -o a")
    sent = packets_in("a")
    with_each_failing_call("plan {face} --preview {file}", () => {
      expect read_file("face.pgm") == face_file and packets_in("a") == sent
    })
  })
}

test "a preview inside --out is refused, and one beside it isn't" with scenarios {
  with_tool(() => {
    expect run_command("send {face} -o d --preview ./d/look.pgm")
      == refusal(2, "./d/look.pgm: --preview has to be outside --out")
    expect not exists("d")

    expect run_command("send {face} -o d --preview d/../d.pgm")
      == CommandResult { stdout: face_table + "Preview from 2 packets: 28.10 dB\n" }
    expect names_in("d") == face_packets and exists("d.pgm")
  })
}

test "a preview that only leads inside --out once that's made isn't saved" with scenarios {
  with_tool(() => {
    expect run_command("send {face} -o d --preview d/../d/look.pgm")
      == preview_not_saved("d/../d/look.pgm has to be outside --out")
    expect names_in("d") == face_packets
  })
}

test "a preview stays out of --out on a disk that ignores case" with scenarios {
  with_tool(() => {
    main_host().edit_disk(disk => { disk.ignores_case = true })
    expect run_command("send {face} -o d --preview D/look.pgm")
      == preview_not_saved("D/look.pgm has to be outside --out")
    expect names_in("d") == face_packets
  })
}

test "whichever disk call fails, no preview is saved in --out" with scenarios {
  set_time_limit(120s)
  file = each("link", "d/../link")
  with_tool(() => {
    make_link("d/look", "link")
    with_each_failing_call("send one.pgm -n 1 -s 48 -l 0 -o d --preview {file}", () => {
      expect not exists("d/look")
      for name in names_in("d") { remove_file("d/{name}") }
    })
  })
}

// `to_d` is a link to the folder d, and `to_look` and `to_link` lead to a file in it.
table Step | spelling: Str {
  here     | "./"
  up       | "../here/"
  into_d   | "d/"
  past_d   | "d/../"
  other    | "other/"
  to_d     | "to_d/"
}

table Last | spelling: Str {
  look     | "look"
  d        | "d"
  dot      | "."
  to_d     | "to_d"
  to_look  | "to_look"
  to_link  | "to_link"
}

type Steps = List<Step> where it.size <= 2

// Asks the disk itself whether a file that's saved at this path ends up in d. Returns none if no
// file can be saved there.
fn lands_in_d(path: Str) -> Bool? {
  write_file("d/made", "")
  is_saved = main_host().run_function(() => {
    io.save(system.any_path(path), "probe") catch _ { return false }
    true
  })

  if not is_saved { return none }
  names_in("d").any(name => read_file_bytes("d/{name}") == "probe".bytes)
}

test "wherever the preview's path leads, --out gets the packets or nothing" (
  steps: Steps,
  last: Last,
  is_made: Bool,
) with scenarios {
  set_time_limit(120s)
  file = steps.map(step => step.spelling).join("") + last.spelling
  out = sim.one_of(["d", "./d/", "d/.", "other/../d/.", "other/../d", "/here/d"])
  with_tool(() => {
    write_file("other/kept", "")
    if is_made {
      write_file("d/made", "")
      remove_file("d/made")
    }

    for (target, at) in [
      ("d", "to_d"),
      ("d/look", "to_look"),
      ("to_look", "to_link"),
      ("/here/d", "other/to_d"),
      ("../to_d/look", "other/to_look"),
      ("../to_link", "other/to_link"),
    ] {
      make_link(target, at)
    }

    exit_code = run_command("send {face} -o {out} --preview {file}").exit_code
    expect if exit_code == 2 {
      names_in("d").is_empty() and exists("d") == is_made
    } else {
      names_in("d") == face_packets
    }

    // Only a path that climbs out of a missing folder has to wait for it to be made.
    is_plain = is_made or not steps.has(:past_d)
    match lands_in_d(file) {
      some(true) => expect exit_code == if is_plain { 2 } else { 3 }
      some(false) => expect exit_code == 0
      none => expect exit_code is 2 | 3
    }
  })
}
