// The command line, and all the reading and writing of files.
import cli
import io
import system
import ./forecast
import ./loss { Odds, Percent }
import ./netpbm
import ./packet { Allowance, Count, PacketSize }
import ./picture { Picture }
import ./sender { Transmission }

// Sends a photograph in a fixed allowance of packets, protecting its rough form most strongly.
type Command =
  | plan(photo: cli.FileOrDash, Link)               // show what each number of arrivals would yield
  | send(photo: cli.FileOrDash, Link, Destination)  // write the packets to an empty folder

data Link {
  packets: Count,           // how many packets may be sent
  size: PacketSize = 1200,  // the size of each, with its header
  loss: Percent,            // how many in a hundred are likely to be lost
}

data Destination {
  out: cli.File,  // a new or empty folder for the packets
}

Command is cli.Cli
Destination is cli.Cli { out as "-o --out FOLDER" }

Link is cli.Cli {
  packets as "-n --packets", size as "-s --size BYTES", loss as "-l --loss PERCENT"
}

// The ways that a run can fail. Each one holds the message for the user.
type Failure = bad_input(Text) | write_failed(Text)

fn read_photo(photo: cli.FileOrDash) -> Picture {
  bytes = io.reader_or_stdin(photo.path()).read_all() catch e { fail Failure.bad_input("{e}") }
  netpbm.decode(bytes) catch e { fail Failure.bad_input("{photo.text()}: {e.message}") }
}

// Without a folder, this only prints the table.
fn send(photo: cli.FileOrDash, link: Link, folder: cli.File?) {
  odds = Odds.new(link.packets, link.loss)
  transmission =
    sender.prepare(read_photo(photo), Allowance { count: link.packets, size: link.size }, odds)
  if folder is some(named) {
    write_packets(transmission, named) catch io.Error(e) {
      fail Failure.write_failed("the packets weren't all written: {e}")
    }
  }

  Console.print(forecast.title(transmission.label.id, transmission.manifest))
  Console.print(forecast.with_odds(transmission.manifest, odds).trim_end())
}

// Whatever is in the folder will be sent, so anything that's already there would break the
// allowance.
fn write_packets(transmission: Transmission, folder: cli.File) {
  claim io.save.calls.size <= transmission.label.allowance.count
  claim before io.save(_, bytes, _) { bytes.size == transmission.label.allowance.size }

  path = folder.path()
  io.make_folders(path)
  _lock = io.lock("{path}/")
  if not io.list_names(path).is_empty() {
    fail Failure.bad_input("{folder.text()}: the folder isn't empty")
  }

  for number, bytes in transmission.packets() {
    io.save("{path}/{number.zero_pad(5)}.pkt", bytes, durable: false)
  }

  io.sync_tree(path)
}

fn run(command: Command) {
  match command {
    :plan(photo, link) => send(photo, link, none)
    :send(photo, link, destination) => send(photo, link, destination.out)
  }
}

// Prints the message on standard error, with any control characters escaped, and returns the code.
fn report_error(exit_code: u8, message: Str) -> u8 {
  io.report(exit_code, "onepass: {system.unquoted_line(message)}")
}

fn main() -> u8 {
  command = cli.read<Command>("onepass") catch e { return cli.report(e) }
  run(command) catch failure {
    return match failure {
      :bad_input(message) => report_error(2, message)
      :write_failed(message) => report_error(3, message)
    }
  }

  0
}
