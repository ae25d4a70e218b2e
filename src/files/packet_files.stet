// Packets on disk, one to a file.
import cli
import io
import system
import /src/packet { Packet }
import /src/receiver { Inbox }
import /src/sender { Transmission }

// A name that's interpolated into a Path can't lead out of the folder before it.
fn entry_path(folder: Path, name: Str) -> Path { "{folder}/{name}" }

// With a slash, `io.lock` never creates a file. A Path that ends in /. can only have a name
// interpolated after it, so the slash is added to its text.
fn lock_path(folder: Path) -> Path { system.any_path("{folder.display()}/") }

// Whatever is in the folder will be sent, so anything that's already there would break the
// allowance.
pub fn write_packets(transmission: Transmission, folder: Path) {
  // It touches only the folder, and the names directly inside it.
  claim never uses files except [io.make_folders, io.lock, io.list_names, io.save, io.sync_tree]
  claim before io.make_folders(path, _) { identical(path, folder) }
  claim before io.lock(path, _, _) { identical(path, lock_path(folder)) }
  claim before io.list_names(path) { identical(path, folder) }
  claim before io.sync_tree(path) { identical(path, folder) }
  claim before io.save(path, _, _) {
    any name: Text { identical(path, entry_path(folder, name)) }
  }

  claim io.save.calls.size <= transmission.label.layout.count
  claim before io.save(_, bytes, _) { bytes.size == transmission.label.layout.size }
  claim if succeeds { io.save.calls.size == transmission.label.layout.count }

  // Every one of the sender's packets is saved, as it is.
  claim if succeeds {
    last Transmission.packets(transmission) returned packets
      and every bytes in packets { io.save(_, bytes, _) returned _ }
  }

  // The packets aren't synced one at a time, so they have to be at the end.
  claim if succeeds {
    after io.save(_, _, _) returned _ { io.sync_tree returned _ }
  }

  io.make_folders(folder)
  _lock = io.lock(lock_path(folder))
  if not io.list_names(folder).is_empty() { fail io.error(folder, :not_empty) }

  for number, bytes in transmission.packets() {
    io.save(entry_path(folder, "{number.zero_pad(5)}.pkt"), bytes, durable: false)
  }

  io.sync_tree(folder)
}

// Says that the path was given as a source, or is directly inside one.
pub spec fn is_source(path: Path, sources: [cli.File]) -> Bool {
  any source in sources {
    identical(path, source.path())
      or any name: Text { identical(path, entry_path(source.path(), name)) }
  }
}

// Lists the files that were named, and those directly inside the folders that were. A name that
// can't be looked up is listed too, so that `read_packet` reports it and the others still count.
pub fn find_files(sources: [cli.File]) -> List<Path> {
  claim if succeeds {
    every file in result { is_source(file, sources) }
  }

  var files = List<Path>()
  for source in sources {
    path = source.path()
    exists = io.exists(path) catch _ { true }
    if not exists { fail io.error(path, :missing) }

    is_folder = (io.stat(path)?.kind == :folder) catch _ { false }
    if not is_folder {
      files.push(path)
      continue
    }

    for name in io.list_names(path) {
      file = entry_path(path, name)
      may_be_packet = (io.stat_no_follow(file)?.kind is some(:file | :link)) catch _ { true }
      if may_be_packet { files.push(file) }
    }
  }

  files
}

// Returns none for a damaged packet. One that can't be read is as good as lost, and shouldn't cost
// the editor the whole picture.
fn read_packet(file: Path) -> Packet? {
  // Once the file is read, only its bytes decide whether it counts.
  claim io.read(file, _) called
  claim every io.read(_, _) returned bytes { result == packet.decode(bytes) }

  bytes = io.read(file, max_bytes: packet.max_size) catch e {
    if e.reason != :too_large { Log.line("onepass: counted as damaged: {e}") }
    return none
  }

  packet.decode(bytes)
}

// Returns the intact packets, and how many files weren't.
pub fn read_packets(files: [Path]) -> (Inbox, Int) {
  // Every intact packet that is read goes in, and the other files are counted as damaged.
  claim read_packet.calls.size == files.size and result.0.given.size + result.1 == files.size
  claim every read_packet(_) returned read {
    if read is some(intact) { result.0.given.has(intact) }
  }

  var inbox = Inbox.new(), damaged = 0
  for file in files {
    if read_packet(file) is some(intact) { inbox.add(intact) } else { damaged += 1 }
  }

  (inbox, damaged)
}

// This fails for a file that can't be read, since that may be a packet too.
pub fn is_packet(path: Path) -> Bool {
  stat = io.stat(path) else return false
  stat.kind == :file and stat.size <= packet.max_size and packet.decode(io.read(path)) is not none
}
