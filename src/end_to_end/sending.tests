// `plan` and `send`: their options, the table and the folder of packets.
import server/scenarios {
  CommandResult, check_concurrent, read_file_bytes, run_command, write_file,
}
import ./tool { names_in, refusal, usual_link, with_tool }

test "send writes exactly the allowance, and prints the table that plan does" with scenarios {
  with_tool(() => {
    planned = run_command("plan sun.ppm {usual_link}")
    expect planned.stdout.contains("48 x 32, color, in 8 packets of 240 bytes\nArrivals")
    expect run_command("send sun.ppm -o out {usual_link}")
      == CommandResult { stdout: planned.stdout }
    for number in 0..8 { expect read_file_bytes("out/0000{number}.pkt")?.size == 240 }
    expect read_file_bytes("out/00008.pkt") is none
  })
}

test "an option that's missing or out of range is refused by its name" with scenarios {
  with_tool(() => {
    for (options, name) in [
      ("-l 5", "--packets"),
      ("-n 0 -l 5", "--packets"),
      ("-n 65536 -l 5", "--packets"),
      ("-n 8 -s 31 -l 5", "--size"),
      ("-n 8 -s 65536 -l 5", "--size"),
      ("-n 8", "--loss"),
      ("-n 8 -l 100", "--loss"),
      ("-n 8 -l -1", "--loss"),
      ("-n 8 -l nan", "--loss"),
    ] {
      result = run_command("plan sun.ppm {options}")
      expect result.exit_code == 2 and result.stdout == "" and result.stderr.contains(name)
    }
  })
}

test "send leaves a folder that's in use alone" with scenarios {
  with_tool(() => {
    write_file("out/00000.pkt", "old")
    expect run_command("send sun.ppm -o out {usual_link}")
      == refusal(3, "couldn't write the packets: \"out\": the folder isn't empty")
    expect read_file_bytes("out/00000.pkt") == "old".bytes
    expect run_command("send sun.ppm -o static.pgm {usual_link}").exit_code == 3
  })
}

test "--out may end in a dot or a slash" with scenarios {
  with_tool(() => {
    out = each("out/.", "out/./.", "out//.", "out/", "out/./")
    expect run_command("send static.pgm -o {out} -n 1 -l 0").exit_code == 0
    expect names_in("out") == ["00000.pkt"]
  })
}

test "two sends to one folder act as if one ran after the other" with scenarios {
  with_tool(
    () => check_concurrent(
      "send static.pgm -o out -n 3 -s 64 -l 30",
      "send static.pgm -o out -n 2 -s 64 -l 0",
    )
  )
}
