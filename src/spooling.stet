// Whoever is at the other end of a pipe may be slow, or waiting for the same table. So what passes
// through one is set aside, and the table is never locked while a command waits for it.
import file_changes { Spool }
import io
import ./input { FileChanged, Input }

// Anything longer goes to a temporary file that has no name.
const held_in_memory = 1 << 20

fn with_spool<E>(use: fn(edit Spool) fails E) {
  file_changes.spool_with(io.temp_folder(), held_in_memory, use)
}

// Prints what `fill` adds, once it has returned. If it fails, nothing is printed.
pub fn print_afterward<E>(fill: fn(fn([u8]) fails io.Error) fails E) {
  with_spool((edit spool) => {
    fill(bytes => spool.add(bytes))
    var at: Size = 0
    io.with_stdout(print => while spool.next(edit at) is some(chunk) { print(chunk) })
  })
}

// Waits for all of the input, and then gives `read` a source of its chunks.
pub fn read_beforehand<E>(
  take source: Input,
  read: fn(fn() -> List<u8>? fails io.Error | FileChanged) fails E,
) {
  if source.is_file() { return source.read(read) }

  with_spool((edit spool) => {
    source.read(next_chunk => while next_chunk() is some(chunk) { spool.add(chunk) })
    var at: Size = 0
    read(() => spool.next(edit at))
  })
}
