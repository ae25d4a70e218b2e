// What a preview holds, and what happens if it can't be saved.
import server/scenarios {
  CommandResult, check_all_or_nothing, check_concurrent, main_host, read_file, read_file_bytes,
  run_command, write_file,
}
import ./printouts { face, face_table, one_id, preview_not_saved, sender_table }
import ./tool {
  exists, expect_refusal, face_file, files_changed_by, make_link, one_file, packets_in, refusal,
  with_tool,
}

const pool = "face.pgm -n 8 -s 60 -l 25 --credit Pool --words-in 1"

test "a preview is the roughest picture, and replaces an earlier one" with scenarios {
  with_tool(() => {
    expect run_command("plan one.pgm -n 4 -s 100 -l 10 --preview look.pgm")
      == CommandResult { stdout: sender_table(one_id) + "Preview from 1 packet: exact\n" }
    expect read_file("look.pgm") == one_file

    shown = CommandResult { stdout: face_table + "Preview from 2 packets: 28.10 dB\n" }
    expect run_command("plan {face} --preview look.pgm") == shown
    expect run_command("plan - -n 8 -s 48 -l 30 --preview piped.pgm", input: face_file) == shown
    expect run_command("send {face} -o a --preview sent.pgm") == shown
    expect run_command("receive a/00002.pkt a/00007.pkt -o desk.pgm").exit_code == 0
    for name in ["look.pgm", "piped.pgm", "sent.pgm"] {
      expect read_file_bytes(name) == read_file_bytes("desk.pgm")
    }
  })
}

test "with --arrivals, the preview is the desk's file from that many packets" with scenarios {
  with_tool(() => {
    write_file("look.pgm", "an earlier preview")
    sent = """
      Photograph 80e61b13: 16 x 12, gray, in 8 packets of 60 bytes
      Credit: Pool
      Arrivals  Layer  Picture bytes  Repair bytes     Quality  This or better
             0                                      no picture
             1                                      words only          99.97%
           2-3      1             14           120    28.10 dB          99.75%
           4-8      2             32            32    34.25 dB          94.76%
      Preview from 5 packets: 34.25 dB

      """
    expect run_command("send {pool} -o a --preview look.pgm --arrivals 5")
      == CommandResult { stdout: sent }

    report = """
      Photograph 80e61b13: 16 x 12, gray, in 8 packets of 60 bytes
      Credit: Pool
      Arrivals  Layer  Picture bytes  Repair bytes     Quality  Arrived
             0                                      no picture
             1                                      words only
           2-3      1             14           120    28.10 dB
           4-8      2             32            32    34.25 dB        5
      Saved from 5 packets (0 damaged, 0 repeated or stray): 34.25 dB

      """
    files = "a/00001.pkt a/00003.pkt a/00004.pkt a/00006.pkt a/00007.pkt"
    expect run_command("receive {files} -o desk.pgm") == CommandResult { stdout: report }
    expect read_file_bytes("look.pgm") == read_file_bytes("desk.pgm")

    passed_on = """
      Photograph 78621215: 16 x 12, gray, in 4 packets of 400 bytes
      Credit: Pool
      Arrivals  Layer  Picture bytes  Repair bytes     Quality  This or better
             0                                      no picture
           1-4      1            352         1,104       exact          99.94%

      """
    expect run_command("plan look.pgm -n 4 -s 400 -l 10") == CommandResult { stdout: passed_on }
  })
}

test "at every count, a preview is what receive saves, and changes no table or packet"
    with scenarios {
  set_time_limit(120s)
  options = "sun.ppm -n 8 -s 140 -l 10 {each("", "--place Ur --words-in 1")}"
  with_tool(() => {
    plain = run_command("send {options} -o out").stdout
    var files = ""
    for count in 1..=8 {
      files += " out/0000{8 - count}.pkt"
      desk = run_command("receive{files} -o desk{count}")
      result = run_command("send {options} -o out{count} --preview look{count} --arrivals {count}")
      expect read_file_bytes("look{count}") == read_file_bytes("desk{count}")
      if desk.exit_code == 0 {
        quality = desk.stdout.cut_last(':').1 else panic("the report ends with the quality")
        expect result == CommandResult { stdout: "{plain}Preview from {count} packets:{quality}" }
        expect packets_in("out{count}") == packets_in("out")
      } else {
        expect result.exit_code == 2 and result.stdout == "" and not exists("out{count}")
      }
    }

    expect not exists("look1") and exists("look8")
  })
}

test "--arrivals needs --preview, and runs from 1 to the number of packets" with scenarios {
  with_tool(() => {
    expect_refusal("-n 4 --arrivals 2", "--arrivals needs --preview")
    expect_refusal(
      "-n 4 --preview look --arrivals 5",
      "--arrivals has to be from 1 to the number of packets",
    )
    for value in ["0", "-1", "65536", "two"] {
      result = run_command("send one.pgm -n 4 -l 10 -o b --preview look --arrivals {value}")
      expect result.exit_code == 2 and result.stdout == "" and result.stderr.contains("--arrivals")
    }

    expect not exists("look") and not exists("b")
  })
}

test "too few arrivals for a picture are refused, even if they give the words" with scenarios {
  command = each("plan {pool}", "send {pool} -o b", "send {face} -o b")
  with_tool(() => {
    write_file("look.pgm", "an earlier preview")
    expect run_command("{command} --preview look.pgm --arrivals 1")
      == refusal(2, "--arrivals is too few: the picture needs 2 packets")
    expect read_file("look.pgm") == "an earlier preview" and not exists("b")
  })
}

test "a preview adds just its own file, and may be among the folders that send makes"
    with scenarios {
  with_tool(() => {
    options = "one.pgm -n 2 -s 48 -l 0 --preview"
    expect files_changed_by("plan {options} look") == ["look"]
    expect files_changed_by("send {options} a/look -o a/b")
      == ["a/b/00000.pkt", "a/b/00001.pkt", "a/look"]
    expect files_changed_by("send {options} c/look -o c").is_empty()
  })
}

test "a preview that can't be saved costs neither the packets nor the table" with scenarios {
  (file, why) = each(
    ("missing/look.pgm", "\"missing/look.pgm\": no such file or folder"),
    ("a", "\"a\": it's a folder"),
    ("loop", "\"loop\": the path or the operation is invalid"),
    ("denied", "\"denied\": access is denied"),
    ("a/00003.pkt", "a/00003.pkt is a packet"),
    ("link", "link is a packet"),
  )
  with_tool(() => {
    expect run_command("send {face} -o a") == CommandResult { stdout: face_table }
    sent = packets_in("a")
    make_link("loop", "loop")
    make_link("a/00003.pkt", "link")
    write_file("denied", "old")
    main_host().edit_disk(disk => { disk.denied = ["denied"] })
    for command in ["send -o c", "plan"] {
      expect run_command("{command} {face} --preview {file}") == preview_not_saved(why)
    }

    expect packets_in("a") == sent and packets_in("c") == sent and not exists("missing")
  })
}

test "there's no preview if the packets weren't written" with scenarios {
  with_tool(() => {
    write_file("c/old", "")
    expect run_command("send {face} -o c --preview look.pgm")
      == refusal(3, "couldn't write the packets: \"c\": the folder isn't empty")
    expect not exists("look.pgm")
  })
}

test "whatever fails, the preview is the old one or the new one" with scenarios {
  with_tool(() => {
    write_file("look.pgm", "an earlier preview")
    check_all_or_nothing("plan {face} --preview look.pgm")
  })
}

test "two runs can save a preview under one name at once" with scenarios {
  with_tool(
    () => check_concurrent("plan {face} --preview look", "plan one.pgm -n 4 -l 10 --preview look")
  )
}
