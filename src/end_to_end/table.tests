// The sender's table is a promise about what `receive` gives.
import server/scenarios { CommandResult, read_file_bytes, run_command }
import /src/netpbm
import ./tool { sun, with_tool }

// A row of the sender's table. Its quality may also be "no picture" or "words only".
data Row { fewest: Int, most: Int, quality: Text }

fn row_in(line: Str) -> Row? {
  cells = line.words().list()
  (fewest, most) = cells[0].cut('-')
  quality = match cells {
    [_, "no" | "words", _, ..] => cells[1..3]
    else => cells[4..cells.size - 1]  // It's between a layer's bytes and its odds.
  }

  Row {
    fewest: try fewest.to_int(),
    most: try (most else fewest).to_int(),
    quality: quality.join(" "),
  }
}

// Sends sun.ppm in eight packets, and receives the last one, the last two and so on as got.ppm.
// `check` gets each count, the quality that the table gives for it, and how `receive` ended.
fn with_each_count(options: Str, check: fn(Int, Str, CommandResult)) {
  sent = run_command("send sun.ppm -o out -n 8 -s 140 -l 10 {options}").stdout
  below_headings = sent.cut_text("This or better\n").1 else panic("there's a table")
  var files = "", checked = List<Int>()
  for line in below_headings.lines() {
    row = row_in(line) else panic("a row starts with its arrivals")
    for count in max(row.fewest, 1)..=row.most {
      files += " out/0000{8 - count}.pkt"
      check(count, row.quality, run_command("receive{files} -o got.ppm"))
      checked.push(count)
    }
  }

  expect checked == [1, 2, 3, 4, 5, 6, 7, 8]
}

test "each number of packets gives the quality in the sender's table" with scenarios {
  with_tool(() => {
    with_each_count("", (_, quality, result) => {
      if quality == "no picture" {
        expect result.exit_code == 1 and read_file_bytes("got.ppm") is none
        return
      }

      drawn = netpbm.decode(read_file_bytes("got.ppm") else []).0
      size = sun.samples.size
      gaps = List.filled_by(size, at => Int(drawn.samples[at]) - Int(sun.samples[at]))
      decibels = 10.0 * (255.0 * 255.0 * F64(size) / F64(gaps.sum(gap => gap * gap))).log10()
      expect quality == "{decibels.to_fixed(2)} dB"
      expect result.stdout.ends_with(": {quality}\n")
    })
  })
}

test "each number of packets gives the words if the sender's table says so" with scenarios {
  set_time_limit(120s)
  words_in = each(1, 2, 5, 8)
  with_tool(() => {
    with_each_count("--credit 'Ann Lee / Pool' --words-in {words_in}", (count, quality, result) => {
      (has_words, is_words_only) = (quality != "no picture", quality == "words only")
      expect has_words or count < words_in
      expect result.stdout.contains("\nCredit: Ann Lee / Pool\n") == has_words
      expect result.stdout.contains("words only, from {count} packet") == is_words_only
      expect (result.exit_code == 0) == (has_words and not is_words_only)
    })
  })
}
