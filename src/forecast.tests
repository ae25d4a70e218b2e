import ./packet { Layout }
import ./plan { Layer, Plan }
import ./samples { words_of }

// The third layer was measured to be worse than the second.
fn sample() -> Manifest {
  layers = [(2, 50), (5, 100), (6, 10), (10, 340)].map(((need, rows)) => Layer { need, rows })
  Manifest {
    shape: Shape { width: 20, height: 5, color: :gray },
    plan: Plan.checked(Layout { count: 10, size: 1016 }, layers) else panic("it fits"),
    errors: [65_025, 100, 101, 0],
  }
}

test "the title" {
  expect title(0xbeef, sample(), Words.new())
    == "Photograph 0000beef: 20 x 5, gray, in 10 packets of 1016 bytes"
}

test "the receiver's table" {
  expect with_arrivals(sample(), 0, 4) == """
    Arrivals  Layer  Picture bytes  Repair bytes     Quality  Arrived
         0-1                                      no picture
         2-4      1            154           800    20.00 dB        4
           5      2          1,000         1,000    48.13 dB
         6-9      3            120            80    48.13 dB
          10      4          6,800             0       exact

    """
}

test "each number of arrivals marks its own row, and no other" {
  for arrivals, row in [1, 1, 2, 2, 2, 3, 4, 4, 4, 4, 5] {
    for at, line in with_arrivals(sample(), 0, arrivals).lines() {
      expect line.ends_with("  {arrivals}") == (at == row)
    }
  }
}

test "the sender's table has the odds" {
  // All ten arrive with a chance of 18/20 * 19/21 * … * 27/29, which is 342/812.
  lines = with_odds(sample(), 0, Odds.new(10, 10.0)).lines().map(line => copy line)
  expect lines[0].ends_with("Quality  This or better") and lines[1].ends_with("no picture")
  expect lines[2].ends_with(" 99.99%") and lines[5].ends_with(" 42.11%")
}

test "the words follow the title" {
  expect title(0xbeef, sample(), words_of("Date: 2027-01-09\nCredit: Pool")).lines()[1..]
    == ["Credit: Pool", "Date: 2027-01-09"]
}

test "words that need fewer packets than the first layer get a row in both tables" {
  expect with_arrivals(sample(), 1, 4).starts_with("""
    Arrivals  Layer  Picture bytes  Repair bytes     Quality  Arrived
           0                                      no picture
           1                                      words only
         2-4      1            154           800    20.00 dB        4
    """)
  expect with_odds(sample(), 1, Odds.new(10, 10.0)).lines()[2]
    == "       1                                      words only          99.99%"
}

test "words that come with the first layer add no row" {
  expect with_arrivals(sample(), 2, 4) == with_arrivals(sample(), 0, 4)
}

test "large counts have commas in the report on words alone, as in a picture's" {
  layout = Layout { count: 3000, size: 32, word_rows: 1 }
  label = Label { id: 0xbeef, layout, first_need: 2000, words_need: 10 }
  expect words_only(label, 1500, words_of("Place: Ur"))
    == "Photograph 0000beef: words only, from 1,500 packets (the picture needs 2,000)\nPlace: Ur"
}

test "a preview's line has the table's quality, and commas in a large count" {
  expect preview_line(sample(), 0, 7) == "Preview from 7 packets: 48.13 dB"

  layers = [(1, 20), (1000, 1), (2000, 1)].map(((need, rows)) => Layer { need, rows })
  chosen = Plan.checked(Layout { count: 3000, size: 64 }, layers) else panic("it fits")
  large = Manifest { ..sample(), plan: chosen, errors: [65_025, 100, 0] }
  expect preview_line(large, 0, 1) == "Preview from 1 packet: 20.00 dB"
  expect preview_line(large, 0, 1000) == "Preview from 1,000 packets: 48.13 dB"
  expect preview_line(large, 0, 3000) == "Preview from 3,000 packets: exact"
}

test percentage {
  1.0      => "100.00%"
  0.999999 => "99.99%"
  0.0      => "0.00%"
}
