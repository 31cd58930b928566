// A file or a stream that a command reads. Someone may save a file again at any moment, so its end
// is only reported once what was read is known to be one whole version of it.
import crc
import io

// A mistake in what was read.
pub type BadInput { pub line_number: Int, pub reason: Text }

pub type FileChanged { pub name: Text }

// `file` is none for a stream. `checksum` covers what has been read so far.
pub type Input { reader: io.Reader, file: OpenedFile? = none, checksum: u64 = 0 }

type OpenedFile { file: io.File, when_opened: io.Stat }

// Opens standard input if there's no path. This doesn't wait for a pipe.
pub fn Input.open(path: Path?) -> Input {
  opened: io.File? = if path is some(named) { io.open(named) } else { io.open_stdin() }
  file = take opened else return Input { reader: io.stdin() }
  when_opened = file.stat()
  if when_opened.kind is not :file { return Input { reader: file.into_reader() } }
  Input { reader: file.reader(), file: OpenedFile { file, when_opened } }
}

pub fn Input.is_file(self) -> Bool { @file is not none }

// A Reader fails with `busy` if its file has become shorter.
fn next_chunk(edit reader: io.Reader, edit checksum: u64) -> List<u8>? {
  chunk = reader.next() catch io.Error { reason: :busy, .. } {
    fail FileChanged { name: reader.name }
  }

  if chunk is some(bytes) { checksum = crc.crc64(checksum, bytes) }
  chunk
}

// A change can keep a file's size and its time, as `cp -p` may, so this also reads it again.
fn Input.check_unchanged(self) {
  OpenedFile { file, when_opened } = @file else return
  var again = file.reader(max_bytes: @reader.position()), checksum: u64 = 0
  while next_chunk(edit again, edit checksum) is not none {}
  if checksum != @checksum or again.size() != @reader.size() or file.stat() != when_opened {
    fail FileChanged { name: file.name }
  }
}

fn Input.next(edit self) -> List<u8>? {
  chunk = next_chunk(edit @reader, edit @checksum)
  if chunk is none { @check_unchanged() }
  chunk
}

// Gives `parse` a source of chunks. It has to reach their end before it acts on any of them.
pub fn Input.read<E>(
  edit self,
  parse: fn(fn() -> List<u8>? fails io.Error | FileChanged) fails E | BadInput,
) {
  parse(() => @next()) catch BadInput(mistake) {
    // A mix of two versions can have a mistake that neither has.
    @check_unchanged()
    fail mistake
  }
}
