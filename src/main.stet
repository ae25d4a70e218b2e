// The command line, and all the reading and writing of files.
import cli
import io
import ./command/options { Destination, Link, Output, Preview, Sources, Wording, checked_words_in }
import ./command/outcome { Exit, Failure }
import ./command/preview { Site }
import ./command/receiving { receive }
import ./files/links { is_inside }
import ./files/packet_files { entry_path, is_packet, lock_path, write_packets }
import ./files/photo_file { Origin, PhotoFile }
import ./files/picture_files { write_picture }
import ./forecast
import ./loss { Odds }
import ./netpbm
import ./packet { Allowance, Count }
import ./sender { Transmission }
import ./words { Kind }

// Sends a photograph in a fixed allowance of packets, protecting its rough form most strongly.
type Command =
  // show what each number of arrivals would yield
  | plan(photo: cli.FileOrDash, Link, Wording, Preview)
  // write the packets to an empty folder
  | send(photo: cli.FileOrDash, Link, Wording, Preview, Destination)
  // build the best picture from packet files or folders
  | receive(packets: Sources, Output)

Command is cli.Cli

// Nothing else writes a file, so the claims on `send` and `receive` cover all that's written.
claim never uses files except [files.read, write_packets, write_picture]

// Nor does anything else read one. The limits can't say which files may be touched, so these claims
// do, with those on `run`, `send` and `receive`.
claim never uses files except [run]

claim before run(command) {
  last cli.read<Command> returned read and identical(command, read)
}

spec fn may_hold(stat: io.Stat?, size: Int) -> Bool {
  stat is some(found) and found.kind == :file and found.size == size
}

// Without a folder, this writes no packets.
fn send(photo: cli.FileOrDash, link: Link, wording: Wording, preview: Preview, folder: Path?) {
  // It looks only at the photograph, the folder and the preview, and writes only the last two.
  claim never uses files except [
    io.reader_or_stdin,
    io.Reader.read_all,
    io.make_folders,
    io.lock,
    io.list_names,
    io.save,
    io.sync_tree,
    io.is_same_file,
    is_inside,
    io.stat,
    io.read,
    io.save_with,
  ]
  claim before io.reader_or_stdin(path) { identical(path, photo.path()) }
  claim before io.make_folders(path, _) { folder is some(out) and identical(path, out) }
  claim before io.list_names(path) { folder is some(out) and identical(path, out) }
  claim before io.sync_tree(path) { folder is some(out) and identical(path, out) }
  claim before io.lock(path, _, _) { folder is some(out) and identical(path, lock_path(out)) }
  claim before io.save(path, _, _) {
    folder is some(out) and any name: Text { identical(path, entry_path(out, name)) }
  }

  claim before io.is_same_file(named, path) {
    identical(photo.path(), some(named)) and preview.is_at(path)
  }

  claim before is_inside(path, out) { preview.is_at(path) and identical(folder, some(out)) }
  claim before io.stat(path) { preview.is_at(path) or identical(photo.path(), some(path)) }
  claim before io.read(path, _) { preview.is_at(path) }
  claim before io.save_with(path, _, _) { preview.is_at(path) }

  // No more packets are written than the user allowed, and each has the size that they gave.
  claim io.save.calls.size <= link.packets
  claim before io.save(_, bytes, _) { bytes.size == link.size }
  claim if succeeds and folder is not none { io.save.calls.size == link.packets }

  // The plan and the forecast go by the user's estimate.
  claim before Odds.new(count, percent) { count == link.packets and identical(percent, link.loss) }

  // The words are those of the options and of this picture's comments, as soon as was asked for.
  claim before sender.prepare(original, _, _, attached, words_in) {
    last PhotoFile.decode returned read
      and original == read.0
      and last Wording.words(asked, comments) returned given
      and identical(asked, wording)
      and comments == read.1.words
      and attached == given
      and words_in == (wording.words_in else link.packets)
  }

  // Nor has the preview any part in the rest of what the packets and the table are made from.
  claim before sender.prepare(_, allowance, odds, _, _) {
    allowance == Allowance { count: link.packets, size: link.size }
      and last Odds.new returned estimated
      and identical(odds, estimated)
  }

  // With a table comes a warning for each kind of comment that was invalid and has no option.
  claim before print_table(_, _) {
    last PhotoFile.decode returned read and every kind: Kind {
      (warn_of_comment(kind) called) == (read.1.invalid.has(kind) and wording.option(kind) is none)
    }
  }

  // A refusal writes nothing.
  claim if fails :bad_input(_) { write_packets never called and write_picture never called }

  // The table is that of the packets that were written.
  claim before write_packets(written, _) {
    last sender.prepare returned prepared and identical(written, prepared)
  }

  claim before forecast.title(id, _, attached) {
    last sender.prepare returned prepared and id == prepared.label.id and attached == prepared.words
  }

  claim before forecast.with_odds(described, words_need, _) {
    last sender.prepare returned prepared
      and described == prepared.manifest
      and words_need == prepared.label.words_need
  }

  // The preview is of this transmission, from as many packets as were asked for, or the fewest.
  claim before write_picture(saved, _) {
    last sender.prepare returned prepared
      and last Transmission.preview(sent, count) returned drawn
      and identical(sent, prepared)
      and count == (preview.arrivals else prepared.label.first_need)
      and prepared.label.first_need <= count <= link.packets
      and saved == drawn
  }

  claim before netpbm.header(shape, comments) {
    last Transmission.preview returned drawn
      and shape == drawn.picture.shape
      and comments == drawn.words
  }

  // It never replaces a packet or the photograph, which it looks for once every packet is written.
  claim before Site.save(_, _) { folder is none or write_packets returned _ }
  claim before io.save_with(path, _, _) {
    last is_packet(path) returned false
      and if photo.path() is some(named) { last io.is_same_file(named, path) returned false }
  }

  // With -, it has seen that the file doesn't hold the bytes that came in.
  claim before io.save_with(path, _, _) {
    if photo.path() is none {
      last io.Reader.read_all returned bytes
        and ((last io.stat(path) returned stat and not may_hold(stat, bytes.size))
          or (last io.read(path, _) returned held and held != bytes))
    }
  }

  // Nor is it ever saved where it would go to the link with the packets.
  claim before io.save_with(path, _, _) {
    if folder is some(out) {
      last is_inside(path, out) returned false
        and after io.make_folders(_, _) returned _ { is_inside(path, out) returned false }
    }
  }

  // Its line is only for a preview that was saved, and the table is printed even if it wasn't.
  claim if succeeds and preview.file is not none { forecast.preview_line called }
  claim before forecast.preview_line(described, words_need, count) {
    write_picture returned _
      and print_table called
      and last Transmission.preview(sent, drawn_from) returned _
      and described == sent.manifest
      and words_need == sent.label.words_need
      and count == drawn_from
  }

  claim after Site.save(_, _) failed _ { print_table called }
  claim Site.save never called or succeeds or fails :write_failed(_)

  preview.check_arrivals(link.packets)
  var site = preview.file.map(file => Site { file, photo: Origin { source: photo }, folder })
  if site is some(each) { each.check() }

  input = photo_file.read(photo) catch e { fail Failure.bad_input("{e}") }
  if input.is_piped and edit site is some(each) { each.check_piped(input.bytes) }
  (original, comments) = input.decode() catch e {
    fail Failure.bad_input("{photo.text()}: {e.message}")
  }

  odds = Odds.new(link.packets, link.loss)
  allowance = Allowance { count: link.packets, size: link.size }
  attached = wording.words(comments.words)
  words_in = checked_words_in(wording.words_in, attached, allowance)
  transmission = sender.prepare(original, allowance, odds, attached, words_in)
  arrivals = preview.count(transmission.label.first_need)
  if folder is some(named) {
    write_packets(transmission, named) catch e {
      fail Failure.write_failed("couldn't write the packets: {e}")
    }
  }

  for kind in Kind.all {
    if comments.invalid.has(kind) and wording.option(kind) is none { warn_of_comment(kind) }
  }

  // Printing to a closed pipe ends the program, so the table has to wait for the preview.
  target = site else return print_table(transmission, odds)
  target.save(transmission.preview(arrivals)) catch failure {
    print_table(transmission, odds)
    fail failure
  }

  print_table(transmission, odds)
  Console.print(
    forecast.preview_line(transmission.manifest, transmission.label.words_need, arrivals)
  )
}

fn warn_of_comment(kind: Kind) {
  Log.line("onepass: an invalid {kind.heading} comment was ignored; give --{kind.name}")
}

fn print_table(transmission: Transmission, odds: Odds) {
  (label, described) = (transmission.label, transmission.manifest)
  Console.print(forecast.title(label.id, described, transmission.words))
  Console.print(forecast.with_odds(described, label.words_need, odds).trim_end())
}

fn run(command: Command) -> Exit {
  // Each command gets the places that the command line names, and `plan` gets no folder to write
  // in.
  claim never uses files except [send, receive]
  claim before send(photo, _, _, preview, folder) {
    match command {
      :plan(named, _, _, asked) =>
        identical(photo, named) and identical(preview, asked) and folder is none
      :send(named, _, _, asked, destination) => identical(photo, named)
        and identical(preview, asked)
        and folder is some(out)
        and identical(out, destination.out.path())
      :receive(_, _) => false
    }
  }

  claim before receive(sources, output) {
    command is :receive(named, asked) and identical(sources, named[..]) and identical(output, asked)
  }

  match command {
    :plan(photo, link, wording, preview) => send(photo, link, wording, preview, none)
    :send(photo, link, wording, preview, destination) =>
      send(photo, link, wording, preview, destination.out.path())
    :receive(sources, output) => return receive(sources, output)
  }

  :success
}

fn main() -> u8 {
  // However a command ends, lost output is looked for, and is never passed off as a success.
  claim after run(_) returned _ { Stdout.flush called }
  claim after run(_) failed _ { Stdout.flush called }
  claim if Stdout.flush returned :failed(_) { result != 0 and result != 4 }

  command = cli.read<Command>("onepass") catch e { return cli.report(e) }
  exit = run(command) catch failure { failure.report() }
  if Stdout.flush() is :done { return exit.code }

  // The runtime says the same, as it does for --help, but only if the code is 0.
  Log.line("The program couldn't write its standard output.")
  if exit is :success | :several_saved { Exit.output_lost.code } else { exit.code }
}
