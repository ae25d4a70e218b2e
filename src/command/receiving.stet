// The `receive` command.
import cli
import io
import system
import /src/counting
import /src/files/packet_files { is_packet, is_source, read_packets }
import /src/files/picture_files { Kept, is_output, path_with_id, write_picture }
import /src/forecast { Forecast }
import /src/netpbm
import /src/packet { Label }
import /src/receiver { Arrivals, Inbox, has_own_id, has_several, is_usable }
import ./options { Output }
import ./outcome { Ending, Failure }

// How many files were read, and how many of those weren't intact packets.
data Tally { files: Int, damaged: Int }

pub fn receive(sources: [cli.File], output: Output) -> Ending {
  // It looks only at the sources and the pictures' names, and writes only at those names.
  claim never uses files except [
    io.exists,
    io.stat,
    io.stat_no_follow,
    io.list_names,
    io.read,
    io.real_path,
    io.save_with,
  ]
  claim before io.exists(path) { is_source(path, sources) or is_output(path, output.out) }
  claim before io.stat(path) { is_source(path, sources) or is_output(path, output.out) }
  claim before io.stat_no_follow(path) { is_source(path, sources) or is_output(path, output.out) }
  claim before io.read(path, _) { is_source(path, sources) or is_output(path, output.out) }
  claim before io.list_names(path) {
    any source in sources { identical(path, source.path()) }
  }

  claim before io.real_path(path) { is_output(path, output.out) }
  claim before io.save_with(path, _, _) { is_output(path, output.out) }

  // A packet can't be sent again, so it's never overwritten.
  claim before write_picture(_, path) { is_packet(path) returned false }

  // Only a packet that has passed its checksum can get into the picture.
  claim before Inbox.add(_, intact) { last packet.decode returned decoded and decoded == intact }

  // It chooses among all the packets that were read, by the id that the editor gave.
  claim before Inbox.choose(inbox, id) {
    last read_packets returned read and identical(inbox, read.0) and match output.id {
      none => id is none
      some(digits) => id is some(number) and digits.parse_digits(16) == Int(number)
    }
  }

  // If it exits with 0, it has saved a picture where the editor asked.
  claim if succeeds and result.exit_code == 0 { write_picture(_, output.out.path()) returned _ }

  // Without --id, several photographs are all handed to `save_several`.
  claim read_packets never called or Inbox.choose called
  claim Inbox.choose never returned :several or save_several called
  claim if succeeds {
    every save_several(_, _, _) returned ending { result == ending }
  }

  claim before save_several(inbox, out, _) {
    last read_packets returned read
      and identical(inbox, read.0)
      and identical(out, output.out)
      and output.id is none
      and has_several(inbox.given)
  }

  // Each picture and its table come from all of one photograph's packets that count, and no others.
  claim before Arrivals.reconstruct(arrivals) {
    last read_packets returned read and arrivals.are_from(read.0.given)
  }

  // A picture is saved at --out if it was chosen, and otherwise under its own id.
  claim before write_picture(_, path) {
    last Arrivals.reconstruct(arrivals) returned _
      and last Inbox.choose returned choice
      and match choice {
        :one(chosen) => arrivals.label == chosen and identical(path, output.out.path())
        :several => identical(path, path_with_id(output.out, arrivals.label.id))
      }
  }

  claim before write_picture(saved, _) {
    last Arrivals.reconstruct returned reception and saved == reception
  }

  // A picture is saved and reported with its own words.
  claim before netpbm.header(shape, comments) {
    last Arrivals.reconstruct returned reception
      and shape == reception.picture.shape
      and comments == reception.words
  }

  claim before Forecast.title(told) {
    last Arrivals.reconstruct(arrivals) returned reception
      and told.is_for(arrivals.label, reception.manifest, reception.words)
  }

  claim before Forecast.with_arrivals(told, count) {
    last Arrivals.reconstruct(arrivals) returned reception
      and told.is_for(arrivals.label, reception.manifest, reception.words)
      and count == arrivals.count()
  }

  // Words alone are reported however the pictures end, and only once those have been saved.
  claim read_packets never called or report_words_only called
  claim before write_picture(_, _) { report_words_only never called }
  claim before report_words_only(inbox, id) {
    last read_packets returned read
      and identical(inbox, read.0)
      and save_one_or_several(id: id) called
  }

  files = packet_files.find_files(sources) catch e { fail Failure.bad_input("{e}") }
  is_taken = is_packet(output.out.path()) catch e { fail cant_save(e) }
  if is_taken {
    fail Failure.bad_input("{output.out.text()}: --out is one of the packets")
  }

  (inbox, damaged) = read_packets(files)
  tally = Tally { files: files.size, damaged }
  id = output.id.map(digits => u32(digits.parse_digits(16) else panic("an Id is hex digits")))
  warn_of_conflicts(inbox, id)
  ending = save_one_or_several(inbox, id, output, tally) catch failure {
    report_words_only(inbox, id)
    fail failure
  }

  report_words_only(inbox, id)
  ending
}

fn warn_of_conflicts(inbox: Inbox, id: u32?) {
  for label in inbox.conflicting(id) {
    Log.line("onepass: photograph {label.id.hex(8)} has conflicting packets, which weren't used")
  }
}

// This takes the whole of `output`, so that `stet needs` can trace the picture's path to --out.
fn save_one_or_several(inbox: Inbox, id: u32?, output: Output, tally: Tally) -> Ending {
  choice = inbox.choose(id) catch e { fail Failure.no_picture(e.message()) }
  match choice {
    :one(label) => {
      Console.print(draw_and_save(inbox.arrivals_of(label), output.out.path(), tally))
      :success
    }
    :several => save_several(inbox, output.out, tally)
  }
}

// Saves every photograph that has enough packets, each under its own name. The exit code is never
// 0, so that a script doesn't take an old file at --out for the new picture.
fn save_several(inbox: Inbox, out: cli.File, tally: Tally) -> Ending {
  claim if succeeds { result.exit_code == 3 or result.exit_code == 4 } else { Kept.new failed _ }

  // Whatever becomes of the others, it tries every photograph that has an id of its own.
  claim if succeeds {
    every label: Label {
      if is_usable(inbox.given, label, none) and has_own_id(inbox.given, label) {
        save_under_id(label: label) called
      }
    }
  }

  claim before save_under_id(from, label, beside, _, _) {
    identical(from, inbox) and identical(beside, out) and has_own_id(inbox.given, label)
  }

  // The code is only 4 if every photograph was saved.
  claim if succeeds and result.exit_code == 4 {
    every label: Label {
      if is_usable(inbox.given, label, none) { save_under_id(label: label) returned _ }
    }
  }

  var kept = Kept.new(out.path()) catch e { fail cant_save(e) }
  var reports = List<List<u8>>(), ending = Ending.several_saved
  labels = inbox.usable(none)
  for at, label in labels {
    invariant every done in 0..at {
      receiver.shares_id(labels, done) or save_under_id(label: labels[done]) called
    }

    invariant ending == :write_failed
      or (ending == :several_saved
        and every done in 0..at { save_under_id(label: labels[done]) returned _ })

    {
      if receiver.shares_id(labels, at) {
        fail Failure.no_picture("another photograph has the same id")
      }

      reports.push(save_under_id(inbox, label, out, edit kept, tally))
    } catch :no_picture(why) | :bad_input(why) | :write_failed(why) {
      ending = Failure.write_failed("photograph {label.id.hex(8)} wasn't saved: {why}").report()
    }
  }

  // Printing to a closed pipe ends the program, so it has to wait until every picture is saved.
  for report in reports { Stdout.write(report) }
  ending
}

// Saves one of several pictures beside --out, adds it to `kept` and returns its report.
fn save_under_id(
  inbox: Inbox,
  label: Label,
  out: cli.File,
  edit kept: Kept,
  tally: Tally,
) -> List<u8> {
  claim if succeeds { write_picture(_, path_with_id(out, label.id)) returned _ }

  (name, path) = (picture_files.name_with_id(out.text(), label.id), path_with_id(out, label.id))
  {
    if is_packet(path) { fail Failure.write_failed("{name} is a packet") }
    if kept.has(path) {
      fail Failure.write_failed("{name} is the same file as --out or another picture")
    }

    report = draw_and_save(inbox.arrivals_of(label), path, tally)
    kept.add(path)

    // Only the name has escaped bytes. The words may have characters that look like those.
    concat(["{report}\nSaved as ", system.raw_name_bytes(name), "\n"])
  } catch io.Error(e) {
    fail cant_save(e)
  }
}

// Returns the report for the editor.
fn draw_and_save(arrivals: Arrivals, path: Path, tally: Tally) -> Text {
  reception = arrivals.reconstruct() catch e { fail Failure.no_picture(e.message()) }
  write_picture(reception, path) catch e { fail cant_save(e) }

  (told, used) = (Forecast.of_reception(reception), arrivals.count())
  unused = "{tally.damaged} damaged, {tally.files - tally.damaged - used} repeated or stray"
  """
    {told.title()}
    {told.with_arrivals(used).trim_end()}
    Saved from {used.with_noun("packet", "packets")} ({unused}): {told.quality(used)}
    """
}

fn cant_save(cause: io.Error) -> Failure { :write_failed("couldn't save the picture: {cause}") }

// This comes after the pictures, whatever became of those, so that it can't cost one.
fn report_words_only(inbox: Inbox, id: u32?) {
  // Each report has one photograph's own count and words.
  claim before forecast.words_only(label, count, attached) {
    receiver.has_only_words(inbox.given, label, id)
      and count == counting.arrival_count(inbox.given, label)
      and last Arrivals.words(arrivals) returned read
      and arrivals.label == label
      and arrivals.are_from(inbox.given)
      and read == attached
  }

  for label in inbox.words_only(id) {
    arrivals = inbox.arrivals_of(label)
    if arrivals.words() is some(attached) {
      Console.print(forecast.words_only(label, arrivals.count(), attached))
    } else {
      Log.line("onepass: photograph {label.id.hex(8)} has packets that don't describe a picture")
    }
  }
}
