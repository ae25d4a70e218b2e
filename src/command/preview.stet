// What a preview has to spare. It's refused at once if it can be seen to harm any of that, and is
// judged again just before it's saved.
import io
import /src/files/links { is_inside }
import /src/files/packet_files { is_packet }
import /src/files/photo_file { Origin }
import /src/files/picture_files { write_picture }
import /src/receiver { Reception }
import ./outcome { Failure }

// Whatever is in --out goes to the link with the packets, so a preview there would break the
// allowance.
table Spared | complaint: Str {
  packet     | "is a packet"
  photograph | "is the photograph"
  out_folder | "has to be outside --out"
}

// Where a preview is to be saved, and what's around it.
pub data Site {
  path: Path,  // not a cli.File, so that `stet needs` can trace it to --preview
  name: Text,  // the path as it was typed
  photo: Origin,
  folder: Path?,  // --out, which `plan` hasn't got
}

fn Site.harms(self, spared: Spared) -> Bool {
  // It only looks, and only at the preview's file, the photograph and the folder.
  claim never uses files except [io.is_same_file, is_inside, io.stat, io.read]
  claim before io.is_same_file(named, path) {
    identical(@photo.source.path(), some(named)) and identical(path, @path)
  }

  claim before is_inside(path, out) { identical(path, @path) and identical(@folder, some(out)) }

  claim before io.stat(path) {
    identical(path, @path) or identical(@photo.source.path(), some(path))
  }

  claim before io.read(path, _) { identical(path, @path) }

  match spared {
    :packet => is_packet(@path)
    :photograph => @photo.is_at(@path)
    :out_folder => @folder is some(out) and is_inside(@path, out)
  }
}

// A file that can't be looked at mustn't cost the packets, so that's left to `save`.
fn Site.refuse_if_harms(self, spared: Spared) {
  is_harmful = @harms(spared) catch _ { false }
  if is_harmful {
    fail Failure.bad_input("{@name}: --preview {spared.complaint}")
  }
}

// Refuses what can be known before the photograph is read. A packet is left to `save` too.
pub fn Site.check(self) {
  // It refuses nothing but the photograph itself, and a file that would go to the link.
  claim fails == (Origin.is_at returned true or is_inside returned true)

  @refuse_if_harms(:photograph)
  @refuse_if_harms(:out_folder)
}

// From now on, any file that holds these bytes is the photograph too.
pub fn Site.check_piped(edit self, bytes: Frozen<List<u8>>) {
  claim fails == (Origin.is_at returned true)

  @photo.piped = bytes
  @refuse_if_harms(:photograph)
}

spec fn may_hold(stat: io.Stat?, size: Int) -> Bool {
  stat is some(found) and found.kind == :file and found.size == size
}

// This looks at the file as it is once the packets are written. A folder that has just been made
// may lead it to a packet, to the photograph or into --out.
pub fn Site.save(self, reception: Reception) {
  // It looks only where `harms` does, and writes only the preview's file.
  claim never uses files except [Site.harms, io.save_with]
  claim before Site.harms(site, _) { identical(site, self) }
  claim before io.save_with(path, _, _) { identical(path, @path) }

  // It never replaces a packet or the photograph.
  claim before io.save_with(path, _, _) {
    last is_packet(path) returned false
      and if @photo.source.path() is some(named) {
        last io.is_same_file(named, path) returned false
      }
  }

  claim before io.save_with(path, _, _) {
    if @photo.piped is some(bytes) {
      (last io.stat(path) returned stat and not may_hold(stat, bytes.size))
        or (last io.read(path, _) returned held and held != bytes[..])
    }
  }

  // Nor is it ever saved where it would go to the link with the packets.
  claim before io.save_with(path, _, _) {
    if @folder is some(out) { last is_inside(path, out) returned false }
  }

  {
    for spared in Spared.all {
      if @harms(spared) { fail not_saved("{@path.display()} {spared.complaint}") }
    }

    write_picture(reception, @path)
  } catch io.Error(e) {
    fail not_saved("{e}")
  }
}

fn not_saved(why: Str) -> Failure { :write_failed("the preview wasn't saved: {why}") }
