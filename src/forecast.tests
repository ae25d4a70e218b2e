import ./packet { Layout }
import ./plan { Layer, Plan }
import ./samples { words_of }

// The third layer was measured to be worse than the second.
fn sample(words_need: Count? = none) -> Forecast {
  layers = [(2, 50), (5, 100), (6, 10), (10, 340)].map(((need, rows)) => Layer { need, rows })
  described = Manifest {
    shape: Shape { width: 20, height: 5, color: :gray },
    plan: Plan.checked(Layout { count: 10, size: 1016 }, layers) else panic("it fits"),
    errors: [65_025, 100, 101, 0],
  }

  Forecast { id: 0xbeef, manifest: described, words: Words.new(), words_need }
}

test "the title" {
  expect sample().title() == "Photograph 0000beef: 20 x 5, gray, in 10 packets of 1016 bytes"
}

test "the receiver's table" {
  expect sample().with_arrivals(4) == """
    Arrivals  Layer  Picture bytes  Repair bytes     Quality  Arrived
         0-1                                      no picture
         2-4      1            154           800    20.00 dB        4
           5      2          1,000         1,000    48.13 dB
         6-9      3            120            80    48.13 dB
          10      4          6,800             0       exact

    """
}

test "each number of arrivals marks its own row, and no other" {
  for arrivals, row in [1, 1, 2, 2, 2, 3, 4, 4, 4, 4, 5] {
    for at, line in sample().with_arrivals(arrivals).lines() {
      expect line.ends_with("  {arrivals}") == (at == row)
    }
  }
}

test "the sender's table has the odds" {
  // All ten arrive with a chance of 18/20 * 19/21 * … * 27/29, which is 342/812.
  lines = sample().with_odds(Odds.new(10, 10.0)).lines().map(line => copy line)
  expect lines[0].ends_with("Quality  This or better") and lines[1].ends_with("no picture")
  expect lines[2].ends_with(" 99.99%") and lines[5].ends_with(" 42.11%")
}

test "the words follow the title" {
  worded = Forecast { ..sample(), words: words_of("Date: 2027-01-09\nCredit: Pool") }
  expect worded.title().lines()[1..] == ["Credit: Pool", "Date: 2027-01-09"]
}

test "words that need fewer packets than the first layer get a row in both tables" {
  expect sample(words_need: 1).with_arrivals(4).starts_with("""
    Arrivals  Layer  Picture bytes  Repair bytes     Quality  Arrived
           0                                      no picture
           1                                      words only
         2-4      1            154           800    20.00 dB        4
    """)
  expect sample(words_need: 1).with_odds(Odds.new(10, 10.0)).lines()[2]
    == "       1                                      words only          99.99%"
}

test "words that come with the first layer add no row" {
  expect sample(words_need: 2).with_arrivals(4) == sample().with_arrivals(4)
}

test "large counts have commas in the report on words alone, as in a picture's" {
  layout = Layout { count: 3000, size: 32, word_rows: 1 }
  label = Label { id: 0xbeef, layout, first_need: 2000, words_need: 10 }
  expect words_only(label, 1500, words_of("Place: Ur"))
    == "Photograph 0000beef: words only, from 1,500 packets (the picture needs 2,000)\nPlace: Ur"
}

test "a preview's line has the table's quality, and commas in a large count" {
  expect sample().preview_line(7) == "Preview from 7 packets: 48.13 dB"

  layers = [(1, 20), (1000, 1), (2000, 1)].map(((need, rows)) => Layer { need, rows })
  chosen = Plan.checked(Layout { count: 3000, size: 64 }, layers) else panic("it fits")
  described = Manifest { ..sample().manifest, plan: chosen, errors: [65_025, 100, 0] }
  large = Forecast { ..sample(), manifest: described }
  expect large.preview_line(1) == "Preview from 1 packet: 20.00 dB"
  expect large.preview_line(1000) == "Preview from 1,000 packets: 48.13 dB"
  expect large.preview_line(3000) == "Preview from 3,000 packets: exact"
}

test percentage {
  1.0      => "100.00%"
  0.999999 => "99.99%"
  0.0      => "0.00%"
}
