// Reads the command line, runs its command, and gives the exit code.
import cli
import ./command/options { Destination, Link, Output, Preview, Sources, Wording }
import ./command/outcome { Ending }
import ./command/receiving { receive }
import ./command/sending { Request, plan, send }
import ./files/packet_files { write_packets }
import ./files/picture_files { write_picture }

// Sends a photograph in a fixed allowance of packets, protecting its rough form most strongly.
type Command =
  // show what each number of arrivals would yield
  | plan(photo: cli.FileOrDash, Link, Wording, Preview)
  // write the packets to an empty folder
  | send(photo: cli.FileOrDash, Link, Wording, Preview, Destination)
  // build the best picture from packet files or folders
  | receive(packets: Sources, Output)

Command is cli.Cli

// Nothing else writes a file, so the commands' claims cover all that's written.
claim never uses files except [files.read, write_packets, write_picture]

// Nor does anything else read one. The limits can't say which files may be touched, so these claims
// do, with those on `run`, `plan`, `send` and `receive`.
claim never uses files except [run]

claim before run(command) {
  last cli.read<Command> returned read and identical(command, read)
}

fn run(command: Command) -> Ending {
  // Each command gets the places that the command line names.
  claim never uses files except [plan, send, receive]
  claim before plan(request) {
    command is :plan(photo, link, wording, preview)
      and identical(request, Request { photo, link, wording, preview })
  }

  claim before send(request, folder) {
    command is :send(photo, link, wording, preview, destination)
      and identical(request, Request { photo, link, wording, preview })
      and identical(folder, destination.out.path())
  }

  claim before receive(sources, output) {
    command is :receive(named, asked) and identical(sources, named[..]) and identical(output, asked)
  }

  match command {
    :plan(photo, link, wording, preview) => plan(Request { photo, link, wording, preview })
    :send(photo, link, wording, preview, destination) =>
      send(Request { photo, link, wording, preview }, destination.out.path())
    :receive(sources, output) => return receive(sources, output)
  }

  :success
}

fn main() -> u8 {
  // However a command ends, lost output is looked for, and is never passed off as a success.
  claim after run(_) returned _ { Stdout.flush called }
  claim after run(_) failed _ { Stdout.flush called }
  claim if Stdout.flush returned :failed(_) { result != 0 and result != 4 }

  command = cli.read<Command>("onepass") catch e { return cli.report(e) }
  ending = run(command) catch failure { failure.report() }
  if Stdout.flush() is :done { return ending.exit_code }

  // The runtime says the same, as it does for --help, but only if the code is 0.
  Log.line("The program couldn't write its standard output.")
  if ending is :success | :several_saved { Ending.output_lost.exit_code } else { ending.exit_code }
}
