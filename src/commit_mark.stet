// A mark after a file's last page, which says how many commits the table has had.
//
// The journal can't show that it's an old copy of itself, so this shows it from outside. A mark is
// written only once its commit is durable, and is never synced. So a crash can leave it behind the
// journal, torn or missing, none of which is damage, but never ahead of the journal.
import crc
import io
import ./page_file { page_size }

// A count of eight bytes, and its checksum.
const mark_size = 12

pub fn write(file: io.File, page_count: Size, commits: Size) {
  var mark = List<u8>()
  mark.put_le64(u64(commits))
  mark.put_le32(crc.crc32c(0, mark))

  // The commit stands without its mark, and the next writer tries again.
  file.write_at(page_count * page_size, mark) catch _ {}
}

// Returns none if the file doesn't end in a whole mark.
pub fn read(file: io.File) -> Size? {
  size = file.size()
  if size % page_size != mark_size { return none }
  mark = try file.read_exact(size - mark_size, mark_size)
  if mark.load_le32(8) != crc.crc32c(0, mark[..8]) { return none }
  Size.of(mark.load_le64(0))
}
