// The photograph that's to be sent, and how a file is known to be it.
import cli
import io
import /src/netpbm
import /src/picture { Picture }
import /src/words { Comments }

pub data PhotoFile { bytes: Frozen<List<u8>>, is_piped: Bool }

pub fn read(source: cli.FileOrDash) -> PhotoFile {
  claim never uses files except [io.reader_or_stdin, io.Reader.read_all]
  claim before io.reader_or_stdin(path) { identical(path, source.path()) }

  input = io.reader_or_stdin(source.path())
  is_piped = source.path() is none or input.size() is none
  PhotoFile { bytes: Frozen.of(input.read_all()), is_piped }
}

// This takes the file, so that its bytes don't stay in memory beside the picture.
pub fn PhotoFile.decode(take self) -> (Picture, Comments) { netpbm.decode(@bytes) }

// Where the photograph comes from. One that comes through - or a pipe can only be known by its
// bytes, so `piped` has those once they've been read.
pub data Origin { source: cli.FileOrDash, piped: Frozen<List<u8>>? = none }

pub fn Origin.is_at(self, path: Path) -> Bool {
  if @source.path() is some(named) and io.is_same_file(named, path) { return true }

  bytes = @piped else return false
  stat = io.stat(path) else return false
  stat.kind == :file and stat.size == bytes.size and io.read(path) == bytes[..]
}
