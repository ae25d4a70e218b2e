// Reading the photograph, and the comments in its header.
import server/scenarios { CommandResult, read_file, read_file_bytes, run_command, write_file }
import /src/words { Kind }
import ./printouts { one_id, receiver_report, sender_table }
import ./tool { one_file, refusal, static_file, usual_link, with_tool }

fn comment_warning(heading: Str) -> Text {
  "onepass: an invalid {heading} comment was ignored; give --{heading.lower_ascii()}\n"
}

test "the photograph can come from standard input" with scenarios {
  with_tool(() => {
    expect run_command("plan - {usual_link}", input: static_file)
      == run_command("plan static.pgm {usual_link}")
  })
}

test "a bad photograph is refused" with scenarios {
  with_tool(() => {
    write_file("cut.ppm", "P6 2 2 255 abc")
    expect run_command("plan cut.ppm {usual_link}")
      == refusal(2, "cut.ppm: it ends before its last pixel")
    expect run_command("plan x {usual_link}") == refusal(2, "\"x\": no such file or folder")
  })
}

test "a comment may touch the 255, and a line feed may follow the last pixel" with scenarios {
  with_tool(() => {
    write_file("touch.pgm", "P5\n4 4\n255# Credit: A\nABCDEFGHIJKLMNcL")
    stdout = """
      Photograph 8368f377: 4 x 4, gray, in 4 packets of 100 bytes
      Credit: A
      Arrivals  Layer  Picture bytes  Repair bytes     Quality  This or better
             0                                      no picture
           1-4      1             54           210       exact          99.94%

      """
    expect run_command("plan touch.pgm -n 4 -s 100 -l 10") == CommandResult { stdout }

    write_file("tail.pgm", one_file + "\n")
    expect run_command("plan tail.pgm -n 4 -s 100 -l 10")
      == CommandResult { stdout: sender_table(one_id) }
  })
}

test "a header that ends in CR LF is refused, and doesn't shift the samples" with scenarios {
  with_tool(() => {
    write_file("crlf.pgm", "P5\r\n4 4\r\n255\r\nABCDEFGHIJKLMNc\n")
    expect run_command("plan crlf.pgm -n 4 -s 100 -l 10")
      == refusal(2, "crlf.pgm: there's more data after its last pixel")
  })
}

test "comments that aren't words change neither the table nor the picture" with scenarios {
  with_tool(() => {
    write_file("noted.pgm", "P5\n# CREATOR: scanner\n# Date: last Tuesday{one_file[2..]}")
    expect run_command("send noted.pgm -n 4 -s 100 -l 10 -o c")
      == CommandResult { stdout: sender_table(one_id), stderr: comment_warning("Date") }
    expect run_command("receive c/00002.pkt -o desk.pgm")
      == CommandResult { stdout: receiver_report(one_id, 1, 0, 0) }
    expect read_file("desk.pgm") == one_file
  })
}

test "an invalid comment is ignored with a warning, unless its option is given" with scenarios {
  with_tool(() => {
    write_file(
      "tab.pgm",
      "P5\n# Credit: Pool\tWire\n# Place: Harbor\n# Date: last Tuesday{one_file[2..]}",
    )
    stdout = """
      Photograph 1e7e591f: 4 x 4, gray, in 4 packets of 100 bytes
      Place: Harbor
      Date: 2027-01-09
      Arrivals  Layer  Picture bytes  Repair bytes     Quality  This or better
             0                                      no picture
           1-4      1             40           168       exact          99.94%

      """
    stderr = "onepass: an invalid Credit comment was ignored; give --credit\n"
    expect run_command("plan tab.pgm -n 4 -s 100 -l 10 --date 2027-01-09")
      == CommandResult { stdout, stderr }

    write_file("latin.pgm", concat(["P5\n# Credit: Jos", [0xe9], one_file[2..]]))
    expect run_command("send latin.pgm -n 4 -s 100 -l 10 -o d")
      == CommandResult { stdout: sender_table(one_id), stderr }
  })
}

// What follows a comment's heading.
type Remark = valid | empty | tabbed | latin | overlong | misspelled

fn Remark.line(self, kind: Kind) -> List<u8> {
  text = if kind == :date { "2027-01-09" } else { "Pool" }
  rest: List<u8> = match self {
    :valid => concat([": ", text])
    :empty => concat([": "])
    :tabbed => concat([": ", text, "\t"])
    :latin => concat([": ", text, [0xe9]])
    :overlong => concat([": ", text.repeat(501)])
    :misspelled => concat([":\t", text])
  }

  concat(["\n# ", kind.heading, rest])
}

// How a run that reads the comments goes on.
type RunKind = table_alone | with_preview | preview_failed | refused

test "with each table, every heading that lost words gets one warning, and nothing else changes" (
  comments: List<(Kind, Remark)>,
  options: List<Kind>,
  is_sent: Bool,
  ending: RunKind,
) with scenarios {
  set_time_limit(120s)
  var noted = concat(["P5"]), clean = concat(["P5"]), lost = List<Kind>()
  for (kind, remark) in comments {
    noted.append(remark.line(kind))
    if remark == :valid { clean.append(remark.line(kind)) }
    if remark is not :valid | :misspelled and not options.has(kind) { lost.push(kind) }
  }

  warnings = [(Kind.caption, "Caption"), (:credit, "Credit"), (:place, "Place"), (:date, "Date")]
    .filter(((kind, _)) => lost.has(kind) and ending != :refused)
    .map(((_, heading)) => comment_warning(heading))
  arguments = options.map(kind => "--{kind.name} 2028-02-29 ").join("") + match ending {
    :table_alone => "-n 1 -s 100 -l 0"
    :with_preview => "-n 1 -s 100 -l 0 --preview look"
    :preview_failed => "-n 1 -s 100 -l 0 --preview missing/look"
    :refused => "-n 1 -s 100 -l 0 --words-in 2"
  }

  with_tool(() => {
    [without, result] = [("clean", clean), ("noted", noted)].map(((name, head)) => {
      write_file("{name}.pgm", concat([head, one_file[2..]]))
      run_command("{if is_sent { "send -o {name}" } else { "plan" }} {name}.pgm {arguments}")
    }) else panic("there are two runs")

    expect result == CommandResult { ..without, stderr: warnings.join("") + without.stderr }
    expect result.stdout.is_empty() == (ending == :refused)
    expect read_file_bytes("noted/00000.pkt") == read_file_bytes("clean/00000.pkt")
  })
}
