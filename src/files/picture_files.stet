// Saved pictures on disk, and the names that they get when there are several.
import cli
import io
import system
import /src/netpbm
import /src/receiver { Reception }

// Previews and received pictures are both written here, so they can't differ.
pub fn write_picture(reception: Reception, path: Path) {
  io.save_with(path, add => {
    add(netpbm.header(reception.picture.shape, reception.words))
    add(reception.picture.samples)
  })
}

// Puts the id before the last dot of the file's own name, unless that only begins the name.
pub fn name_with_id(out: Str, id: u32) -> Text {
  // The name is in the same folder as --out.
  claim result.find_last('/') == out.find_last('/')
  claim if out.find_last('/') is some(slash) { result.bytes.starts_with(out.bytes[..slash]) }

  name_start = (out.find_last('/') else -1) + 1
  at = if out.find_last('.') is some(dot) and dot > name_start { dot } else { out.size }
  "{out[..at]}-{id.hex(8)}{out[at..]}"
}

// The editor chose all of the name but the id's digits, so it's trusted as --out is.
pub fn path_with_id(out: cli.File, id: u32) -> Path {
  system.any_path(name_with_id(out.text(), id))
}

// Says that the path is --out, or a picture's name beside it.
pub spec fn is_output(path: Path, out: cli.File) -> Bool {
  identical(path, out.path()) or any id: u32 { identical(path, path_with_id(out, id)) }
}

// The files that one of several pictures mustn't replace, which are the one at --out and the
// pictures saved so far. A link may lead anywhere, so they're known by their real paths.
pub type Kept { real_paths: Set<Text> }

// It starts with the file at --out, if there is one. A link there is never replaced.
pub fn Kept.new(out: Path) -> Kept {
  is_file = io.exists(out) and io.stat_no_follow(out)?.kind == :file
  Kept { real_paths: if is_file { Set.of([io.real_path(out)]) } else { Set() } }
}

pub fn Kept.has(self, path: Path) -> Bool {
  io.stat(path) is not none and @real_paths.has(io.real_path(path))
}

pub fn Kept.add(edit self, path: Path) { @real_paths.add(io.real_path(path)) }
