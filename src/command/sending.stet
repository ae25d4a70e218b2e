// The `plan` and `send` commands. Both `prepare` a transmission and `present` it, and `send` writes
// its packets in between.
import cli
import io
import /src/files/packet_files { write_packets }
import /src/files/photo_file { Origin, PhotoFile }
import /src/files/picture_files { write_picture }
import /src/forecast { Forecast }
import /src/loss { Odds }
import /src/netpbm
import /src/packet { Allowance, Count }
import /src/sender { Transmission }
import /src/words { Kind }
import ./options { Link, Preview, Wording, checked_words_in }
import ./outcome { Failure }
import ./preview { Site }

pub data Request { photo: cli.FileOrDash, link: Link, wording: Wording, preview: Preview }

// All that's worked out before anything is written.
data Draft {
  transmission: Transmission,
  odds: Odds,
  ignored: List<Kind>,  // the headings to warn of
  site: Site?,          // where the preview goes, if one was asked for
  arrivals: Count,      // how many packets the preview is from
}

pub fn plan(request: Request) {
  // It presents what it prepared for this request, and touches files in no other way.
  claim never uses files except [prepare, present]
  claim before prepare(asked, out) { identical(asked, request) and out is none }
  claim before present(draft) { is_prepared(draft) }
  claim if succeeds { present returned _ }

  // A refusal writes nothing.
  claim if fails :bad_input(_) { write_picture never called }

  present(prepare(request, none))
}

pub fn send(request: Request, folder: Path) {
  // It writes and presents what it prepared for this request, and touches files in no other way.
  claim never uses files except [prepare, write_packets, present]
  claim before prepare(asked, out) { identical(asked, request) and identical(out, some(folder)) }
  claim before write_packets(written, out) {
    last prepare returned draft
      and identical(written, draft.transmission)
      and identical(out, folder)
  }

  // The preview and the table only come once every packet is written.
  claim before present(draft) { is_prepared(draft) and write_packets returned _ }
  claim if succeeds { present returned _ }

  // No more packets are written than the user allowed, and each has the size that they gave.
  claim io.save.calls.size <= request.link.packets
  claim before io.save(_, bytes, _) { bytes.size == request.link.size }
  claim if succeeds { io.save.calls.size == request.link.packets }

  // A refusal writes nothing.
  claim if fails :bad_input(_) { write_packets never called and write_picture never called }

  draft = prepare(request, folder)
  write_packets(draft.transmission, folder) catch e {
    fail Failure.write_failed("couldn't write the packets: {e}")
  }

  present(draft)
}

spec fn is_prepared(draft: Draft) -> Bool {
  last prepare returned prepared and identical(draft, prepared)
}

// Says that the site has the places that the command line named.
spec fn is_named(site: Site, request: Request, folder: Path?) -> Bool {
  request.preview.file is some(file)
    and identical(site.path, file.path())
    and identical(site.photo.source, request.photo)
    and identical(site.folder, folder)
}

// Every refusal comes from here. The folder is only needed to keep the preview out of it.
fn prepare(request: Request, folder: Path?) -> Draft {
  // It prints and writes nothing, and looks only at the photograph, the preview and the folder.
  claim never uses Log
  claim never uses Console
  claim never uses files except [photo_file.read, Site.harms]
  claim before photo_file.read(source) { identical(source, request.photo) }
  claim before Site.harms(site, _) { is_named(site, request, folder) }

  // The plan and the forecast go by the user's estimate.
  claim before Odds.new(count, percent) {
    count == request.link.packets and identical(percent, request.link.loss)
  }

  // The words are those of the options and of this picture's comments, as soon as was asked for.
  claim before sender.prepare(original, _, _, attached, words_in) {
    last PhotoFile.decode returned read
      and original == read.0
      and last Wording.words(asked, comments) returned given
      and identical(asked, request.wording)
      and comments == read.1.words
      and attached == given
      and words_in == (request.wording.words_in else request.link.packets)
  }

  // The preview has no part in the rest of what the packets and the table are made from.
  claim before sender.prepare(_, allowance, odds, _, _) {
    allowance == Allowance { count: request.link.packets, size: request.link.size }
      and last Odds.new returned estimated
      and identical(odds, estimated)
  }

  // The draft has that transmission, whose allowance is the user's.
  claim if succeeds {
    last sender.prepare returned prepared
      and identical(result.transmission, prepared)
      and result.transmission.label.layout.count == request.link.packets
      and result.transmission.label.layout.size == request.link.size
  }

  // There's a warning for each kind of comment that was invalid and has no option.
  claim if succeeds {
    last PhotoFile.decode returned read and every kind: Kind {
      result.ignored.has(kind)
        == (read.1.invalid.has(kind) and request.wording.option(kind) is none)
    }
  }

  // The preview goes where it was asked for, from as many packets as were asked for, or the fewest.
  claim if succeeds {
    match result.site {
      some(site) => is_named(site, request, folder)
      none => request.preview.file is none
    }
  }

  claim if succeeds {
    first_need = result.transmission.label.first_need
    result.arrivals == (request.preview.arrivals else first_need)
      and first_need <= result.arrivals <= request.link.packets
  }

  // With -, its site has the bytes that came in, so that it spares any file that holds them.
  claim if succeeds and result.site is some(site) and request.photo.path() is none {
    last io.Reader.read_all returned bytes
      and site.photo.piped is some(piped)
      and piped[..] == bytes
  }

  Request { photo, link, wording, preview } = request
  preview.check_arrivals(link.packets)
  var site: Site? = none
  if preview.file is some(file) {
    asked = Site { path: file.path(), name: file.text(), photo: Origin { source: photo }, folder }
    asked.check()
    site = asked
  }

  input = photo_file.read(photo) catch e { fail Failure.bad_input("{e}") }
  if input.is_piped and edit site is some(asked) { asked.check_piped(input.bytes) }
  (original, comments) = input.decode() catch e {
    fail Failure.bad_input("{photo.text()}: {e.message}")
  }

  odds = Odds.new(link.packets, link.loss)
  allowance = Allowance { count: link.packets, size: link.size }
  attached = wording.words(comments.words)
  words_in = checked_words_in(wording.words_in, attached, allowance)
  transmission = sender.prepare(original, allowance, odds, attached, words_in)
  arrivals = preview.count(transmission.label.first_need)
  ignored = Kind.all.filter(kind => comments.invalid.has(kind) and wording.option(kind) is none)
  Draft { transmission, odds, ignored, site, arrivals }
}

spec fn is_forecast_of(told: Forecast, sent: Transmission) -> Bool {
  told.is_for(sent.label, sent.manifest, sent.words)
}

// Saves any preview, and prints the warnings and the table.
fn present(draft: Draft) {
  claim never uses files except [Site.save]
  claim before Site.save(site, _) { identical(draft.site, some(site)) }
  claim succeeds or fails :write_failed(_)

  // The table is this transmission's, and comes with its warnings.
  claim before Forecast.title(told) { is_forecast_of(told, draft.transmission) }
  claim before Forecast.with_odds(told, _) { is_forecast_of(told, draft.transmission) }
  claim before print_table(_, _) {
    every kind: Kind { (warn_of_comment(kind) called) == draft.ignored.has(kind) }
  }

  // The preview is of this transmission too, from the draft's number of packets.
  claim before write_picture(saved, _) {
    last Transmission.preview(sent, count) returned drawn
      and identical(sent, draft.transmission)
      and count == draft.arrivals
      and saved == drawn
  }

  claim before netpbm.header(shape, comments) {
    last Transmission.preview returned drawn
      and shape == drawn.picture.shape
      and comments == drawn.words
  }

  // Its line is only for a preview that was saved, and the table is printed even if it wasn't.
  claim if succeeds and draft.site is not none { Forecast.preview_line called }
  claim before Forecast.preview_line(told, count) {
    write_picture returned _
      and print_table called
      and last Transmission.preview(sent, drawn_from) returned _
      and is_forecast_of(told, sent)
      and count == drawn_from
  }

  claim after Site.save(_, _) failed _ { print_table called }

  Draft { transmission, odds, ignored, site, arrivals } = draft
  for kind in ignored { warn_of_comment(kind) }

  // Printing to a closed pipe ends the program, so the table has to wait for the preview.
  var failure: Failure? = none
  if site is some(asked) {
    asked.save(transmission.preview(arrivals)) catch e { failure = e }
  }

  told = Forecast.of_transmission(transmission)
  print_table(told, odds)
  if failure is some(e) { fail e }
  if site is not none { Console.print(told.preview_line(arrivals)) }
}

fn warn_of_comment(kind: Kind) {
  Log.line("onepass: an invalid {kind.heading} comment was ignored; give --{kind.name}")
}

fn print_table(told: Forecast, odds: Odds) {
  Console.print(told.title())
  Console.print(told.with_odds(odds).trim_end())
}
