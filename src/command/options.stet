// The commands' options, and the rules for them that need no file. The comments on their fields are
// the text of --help.
import cli
import system
import /src/packet { Allowance, Count, PacketSize }
import /src/loss { Percent }
import /src/plan
import /src/words { Kind, Words }
import ./outcome { Failure }

pub type Sources = List<cli.File> where it.size > 0

pub data Link {
  packets: Count,           // how many packets may be sent
  size: PacketSize = 1200,  // the size of each, with its header
  loss: Percent,            // how many in a hundred are likely to be lost
}

pub data Wording {
  caption: cli.AnyText?,  // what the picture shows
  credit: cli.AnyText?,   // whose it is
  place: cli.AnyText?,    // where it was taken
  date: cli.AnyText?,     // when it was taken
  words_in: Count?,       // let any K packets give these words, even with no picture
}

pub data Preview {
  file: cli.File?,   // save the roughest picture that the desk could get
  arrivals: Count?,  // preview the picture from K packets instead
}

pub data Destination {
  out: cli.File,  // a new or empty folder for the packets
}

pub data Output {
  out: cli.File,  // where to save the picture, as PGM or PPM
  id: Id?,        // the one photograph to build, if several arrived
}

pub type Id = Text where it.size == 8 and it.parse_digits(16) is not none, "has to be 8 hex digits"

pub Output is cli.Cli { out as "-o --out PICTURE", id as "--id HEX" }
pub Preview is cli.Cli { file as "--preview FILE", arrivals as "--arrivals K" }
pub Destination is cli.Cli { out as "-o --out FOLDER" }

pub Link is cli.Cli {
  packets as "-n --packets", size as "-s --size BYTES", loss as "-l --loss PERCENT"
}

pub Wording is cli.Cli {
  caption as "--caption TEXT",
  credit as "--credit TEXT",
  place as "--place TEXT",
  date as "--date YYYY-MM-DD",
  words_in as "--words-in K"
}

pub fn Wording.option(self, kind: Kind) -> read cli.AnyText? {
  match kind {
    :caption => @caption
    :credit => @credit
    :place => @place
    :date => @date
  }
}

// Each option takes the place of its comment.
pub fn Wording.words(self, comments: Words) -> Words {
  claim if succeeds {
    every kind: Kind {
      result.text(kind).bytes == match @option(kind) {
        some(argument) => system.raw_name_bytes(argument.text())
        none => comments.text(kind).bytes
      }
    }
  }

  var attached = copy comments
  for kind in Kind.all {
    argument = @option(kind) else continue
    if not attached.set(kind, system.raw_name_bytes(argument.text())) {
      fail Failure.bad_input("--{kind.name} has to be {kind.rule()}")
    }
  }

  attached
}

// Returns the most packets that the words may need. Without --words-in that's all of them, which
// leaves it to the first layer.
pub fn checked_words_in(given: Count?, attached: Words, allowance: Allowance) -> Count {
  // It refuses nothing that could be sent.
  claim succeeds
    == if attached.is_empty() {
      given is none
    } else {
      (given else 1) <= allowance.count and any need in 1..=(given else allowance.count) {
        plan.fits_words(allowance, attached.size(), need)
      }
    }

  words_in = given else allowance.count
  if attached.is_empty() {
    if given is none { return words_in }
    fail Failure.bad_input("--words-in needs a caption, a credit, a place or a date")
  }

  if words_in > allowance.count {
    fail Failure.bad_input("--words-in has to be from 1 to the number of packets")
  }

  named = "the words ({attached.kinds().map(kind => "--{kind.name}").join(", ")})"
  fewest = plan.fewest_for_words(allowance, attached.size()) else {
    whatever = if given is none { "" } else { ", whatever --words-in is" }
    fail Failure.bad_input("{named} don't fit beside even a flat gray picture{whatever}")
  }

  if words_in < fewest {
    fail Failure.bad_input(
      "{named} need more packets: the smallest that fits is --words-in {fewest}"
    )
  }

  words_in
}

// Refuses what can be known of --arrivals before there's a plan.
pub fn Preview.check_arrivals(self, packets: Count) {
  claim fails == (@arrivals is some(count) and (@file is none or count > packets))

  count = @arrivals else return
  if @file is none { fail Failure.bad_input("--arrivals needs --preview") }
  if count > packets {
    fail Failure.bad_input("--arrivals has to be from 1 to the number of packets")
  }
}

// Returns how many packets the preview is from, if the picture needs `first_need`.
pub fn Preview.count(self, first_need: Count) -> Count {
  claim if (@arrivals else first_need) < first_need {
    fails :bad_input(_)
  } else {
    succeeds and result == (@arrivals else first_need)
  }

  count = @arrivals else first_need
  if count < first_need {
    fail Failure.bad_input(
      "--arrivals is too few: the picture needs {first_need.with_noun("packet", "packets")}"
    )
  }

  count
}
