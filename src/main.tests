// These tests run the real main on a simulated machine.
import server/scenarios {
  CommandResult, check_concurrent, read_file_bytes, run_command, write_file,
}
import ./samples { painted }

const link = "-n 8 -s 240 -l 30"

fn file_of(original: Picture) -> List<u8> {
  concat([netpbm.header(original.shape), original.samples])
}

// Runs a test's commands on a machine that starts with two photographs.
fn with_tool(scene: fn()) {
  scenarios.run(main, autostart: false, () => {
    write_file("sun.ppm", file_of(painted(48, 32, :rgb, :scene)))
    write_file("static.pgm", file_of(painted(9, 7, :gray, :noise)))
    scene()
  })
}

fn refusal(exit_code: u8, message: Str) -> CommandResult {
  CommandResult { exit_code, stderr: "onepass: {message}\n" }
}

test "send writes exactly the allowance, and prints the table that plan does" with scenarios {
  with_tool(() => {
    planned = run_command("plan sun.ppm {link}")
    expect planned.stdout.contains("48 x 32, color, in 8 packets of 240 bytes\nArrivals")
    expect run_command("send sun.ppm -o out {link}") == CommandResult { stdout: planned.stdout }
    for number in 0..8 { expect read_file_bytes("out/0000{number}.pkt")?.size == 240 }
    expect read_file_bytes("out/00008.pkt") is none
  })
}

test "the photograph can come from standard input" with scenarios {
  with_tool(() => {
    expect run_command("plan - {link}", input: file_of(painted(9, 7, :gray, :noise)))
      == run_command("plan static.pgm {link}")
  })
}

test "send leaves a folder that's in use alone" with scenarios {
  with_tool(() => {
    write_file("out/00000.pkt", "old")
    expect run_command("send sun.ppm -o out {link}") == refusal(2, "out: the folder isn't empty")
    expect read_file_bytes("out/00000.pkt") == "old".bytes
    expect run_command("send sun.ppm -o static.pgm {link}").exit_code == 3
  })
}

test "two sends to one folder act as if one ran after the other" with scenarios {
  with_tool(
    () => check_concurrent(
      "send static.pgm -o out -n 3 -s 64 -l 30",
      "send static.pgm -o out -n 2 -s 64 -l 0",
    )
  )
}

test "a bad photograph is refused" with scenarios {
  with_tool(() => {
    write_file("cut.ppm", "P6 2 2 255 abc")
    expect run_command("plan cut.ppm {link}")
      == refusal(2, "cut.ppm: it ends before its last pixel")
    expect run_command("plan x {link}") == refusal(2, "\"x\": no such file or folder")
  })
}

test "so is an option that's missing or out of range" with scenarios {
  with_tool(() => {
    for (options, name) in [
      ("-l 5", "--packets"),
      ("-n 0 -l 5", "--packets"),
      ("-n 65536 -l 5", "--packets"),
      ("-n 8 -s 31 -l 5", "--size"),
      ("-n 8 -s 65536 -l 5", "--size"),
      ("-n 8", "--loss"),
      ("-n 8 -l 100", "--loss"),
      ("-n 8 -l -1", "--loss"),
      ("-n 8 -l nan", "--loss"),
    ] {
      result = run_command("plan sun.ppm {options}")
      expect result.exit_code == 2 and result.stdout == "" and result.stderr.contains(name)
    }
  })
}
